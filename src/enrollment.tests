import ./fixtures { enrolled, portals, span_of }

test "a span starts now and lasts a term, unless the trial is shorter" {
  expect first_span(portals(), 1, none, none) == span_of(120, 123)
  expect first_span(portals(), 122, none, none) == span_of(122, 125)
  expect first_span(portals(), 130, none, none) == span_of(130, 130)
  expect first_span(portals(), 131, none, none) fails :trial_over
}

test "a span that's asked for is given exactly, or refused" {
  expect first_span(portals(), 120, 124, 125) == span_of(124, 125)
  expect first_span(portals(), 120, 120, 124) fails :span_too_long
  expect first_span(portals(), 120, 119, 121) fails :bad_span
  expect first_span(portals(), 120, 129, 131) fails :bad_span
  expect first_span(portals(), 120, 122, 121) fails :bad_span
  expect first_span(portals(), 124, 120, 123) fails :bad_span
}

test "an enrollment expires with its span, or with a trial that's cut short" {
  site = enrolled("ann", :host, "a.com")
  expect [119, 120, 123, 124].map(release => site.status(portals(), release))
    == [:upcoming, :active, :active, :expired]
  expect site.status(Trial { ..portals(), span: span_of(120, 121) }, 122) == :expired
}
