import ./fixtures { enrolled, portals, span_of, withdrawn }

test "a renewal reaches a term past the current release, or the end of the trial" {
  site = enrolled("ann", :host, "a.com")
  expect renewed_span(portals(), 123, site, true) == span_of(120, 127)
  expect renewed_span(portals(), each(126..=130), site, true) == span_of(120, 130)
}

test "a renewal that's refused says why" {
  site = enrolled("ann", :host, "a.com")
  expect renewed_span(portals(), 123, site, false) fails :feedback_needed
  expect renewed_span(portals(), 119, site, true) fails :too_early
  expect renewed_span(portals(), 131, site, true) fails :trial_over
  expect renewed_span(portals(), 123, withdrawn(site), true) fails :ended
  to_the_end = Enrollment { ..site, span: span_of(120, 130) }
  expect renewed_span(portals(), 129, to_the_end, true) fails :at_last_release
}

test "an enrollment extends a site if it has a release that none of the earlier ones has" {
  held = [span_of(128, 130), span_of(122, 123), span_of(120, 121), span_of(121, 121)]
  expect not extends([], span_of(120, 123))
  expect not extends(held, each(span_of(120, 123), span_of(121, 122), span_of(130, 130)))
  expect extends(held, each(span_of(119, 120), span_of(123, 124), span_of(123, 128)))
}
