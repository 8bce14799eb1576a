fn moment(text: Str) -> Moment { time.parse(text) else panic("that's a time") }

test "a time is rounded to five minutes, whatever its offset" {
  between = moment("2027-03-02T05:31:10+06:00")
  expect "{timestamp(at_or_before(between))}" == "2027-03-01T23:30:00Z"
  expect "{timestamp(at_or_after(between))}" == "2027-03-01T23:35:00Z"

  exact = moment("2027-03-02T10:00:00Z")
  expect moment_of(at_or_before(exact)) == exact and moment_of(at_or_after(exact)) == exact
}

test "spans overlap if they share a tick" {
  (a, b) = (Span { start: 3, end: 6 }, each(0..9))
  other = Span { start: b, end: b + each(1..9) }
  expect a.overlaps(other) == [3, 4, 5].any(tick => other.start <= tick < other.end)
}
