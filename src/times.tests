const half_past_noon = Moment.from_seconds(1_772_368_200)  // on 1 March 2026, in UTC

test "an offset is applied, and a time without one is in UTC" {
  cell = each("2026-03-01T12:30:00Z", "2026-03-01 12:30:00.000", "2026-03-01T14:30:00+02:00")
  expect of_reading(cell) == half_past_noon
  expect of_fitting(cell) == half_past_noon
}

test "only the table may leave out the seconds" {
  cell = each("2026-03-01 12:30", "2026-03-01T12:30Z", "2026-03-01T07:30-05:00")
  expect of_reading(cell) is none
  expect of_fitting(cell) == half_past_noon
}

test "only the table may give a date alone, which means the start of that day" {
  expect of_reading("2026-03-01") is none
  expect of_fitting("2026-03-01") == half_past_noon - 750m
}

test "what isn't a time is refused" {
  cell = each("", "soon", "01/03/2026", "2026-02-30", "2026-03-01 25:00", "2026-03-01 12:30:0")
  expect of_reading(cell) is none
  expect of_fitting(cell) is none
}

test "a fraction of a minute isn't taken for a fraction of a second" {
  expect of_fitting(each("2026-03-01 12:30.45", "2026-03-01T12:30.5Z")) is none
}

test "a reading a nanosecond before a handover stays before it" {
  expect of_reading("2026-03-01T12:29:59.999999999Z") == half_past_noon - 1us
}

type Padding = Int where 0 <= it <= 3

test "every time is counted, even at the very start or end of the text" (
  before: Padding,
  between: Padding,
  after: Padding,
) {
  for count in 0..=3 {
    times = List.filled(count, "2026-03-01 12:30:00").join(",".repeat(between))
    expect count_in("x".repeat(before) + times + "x".repeat(after)) == count
  }
}
