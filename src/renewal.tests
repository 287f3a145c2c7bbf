import ./fixtures { enrolled, portals, span_of, withdrawn }

test "a renewal reaches a term past the current release, or the end of the trial" {
  site = enrolled("ann", :host, "a.com")
  expect renewed_span(portals(), 123, site, true) == span_of(120, 127)
  expect renewed_span(portals(), each(126..=130), site, true) == span_of(120, 130)
}

test "a renewal that's refused says why" {
  site = enrolled("ann", :host, "a.com")
  expect renewed_span(portals(), 123, site, false) fails :feedback_needed
  expect renewed_span(portals(), 119, site, true) fails :too_early
  expect renewed_span(portals(), 131, site, true) fails :trial_over
  expect renewed_span(portals(), 123, withdrawn(site), true) fails :ended
  to_the_end = Enrollment { ..site, span: span_of(120, 130) }
  expect renewed_span(portals(), 129, to_the_end, true) fails :at_last_release
}

test "enrolling a site again for other releases amounts to a renewal" {
  earlier = Enrollment { ..enrolled("ann", :host, "www.a.com"), span: span_of(124, 127) }
  expect amounts_to_renewal(earlier, enrolled("ann", :domain, "a.com"))
  expect amounts_to_renewal(enrolled("ann", :domain, "a.com"), earlier)
  expect amounts_to_renewal(earlier, enrolled("ann", :script, "www.a.com"))
  expect not amounts_to_renewal(earlier, enrolled("ann", :host, "blog.a.com"))
  expect not amounts_to_renewal(earlier, Enrollment { ..earlier, span: span_of(125, 127) })
}
