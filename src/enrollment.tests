import ./fixtures { enrolled, portals, span_of }

test "a span starts now and lasts a term, unless the trial is shorter" {
  expect first_span(portals(), 1, none, none) == span_of(120, 123)
  expect first_span(portals(), 122, none, none) == span_of(122, 125)
  expect first_span(portals(), 130, none, none) == span_of(130, 130)
  expect first_span(portals(), 131, none, none) fails :trial_over
}

test "a span that's asked for is given exactly, or refused" {
  expect first_span(portals(), 120, 124, 125) == span_of(124, 125)
  expect first_span(portals(), 120, 120, 124) fails :span_too_long
  expect first_span(portals(), 120, 119, 121) fails :bad_span
  expect first_span(portals(), 120, 129, 131) fails :bad_span
  expect first_span(portals(), 120, 122, 121) fails :bad_span
  expect first_span(portals(), 124, 120, 123) fails :bad_span
}

test "a span that starts in held releases stops with them, unless its end is asked for" {
  held = [span_of(125, 130), span_of(122, 123), span_of(120, 121)]
  expect first_span(portals(), 121, none, none, held) == span_of(121, 123)
  expect first_span(portals(), 124, none, none, held) == span_of(124, 127)
  expect first_span(portals(), 125, none, none, held) == span_of(125, 128)
  expect first_span(portals(), 121, none, 124, held) == span_of(121, 124)
  expect first_span(portals(), 124, 123, none, held) fails :bad_span
}

test "an enrollment expires with its span, or with a trial that's cut short" {
  site = enrolled("ann", :host, "a.com")
  expect [119, 120, 123, 124].map(release => site.status(portals(), release))
    == [:upcoming, :active, :active, :expired]
  expect site.status(Trial { ..portals(), span: span_of(120, 121) }, 122) == :expired
}
