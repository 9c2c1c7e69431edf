const noon = "2026-03-01T12:00:00Z"

fn read(header: Str, line: [u8]) -> Line {
  (Header.parse(header, "timestamp") else panic("that's a header")).read(line)
}

fn is_at_noon(line: Line) -> Bool {
  line == :reading(times.of_reading(noon) else panic("a time"))
}

expect is_at_noon(read("timestamp", noon))
expect is_at_noon(read("\u{feff}Timestamp,lat\r", "{noon},61.2\r"))
expect is_at_noon(read("lat; timestamp\r", "61,2; {noon}\r"))
expect is_at_noon(read("received\ttimestamp", "2026-04-01T00:00:00Z\t{noon}"))
expect is_at_noon(read(`"note","timestamp"`, "\"a, \"\"b\"\"\",\"{noon}\""))

test "other cells needn't be UTF-8" {
  expect is_at_noon(read("heat,timestamp", concat([each("4", `"4"`), ",{noon},", [0xb0]])))
}

test "a blank line or a repeated header isn't a reading" {
  expect read("lat,timestamp", each("", " \r", "lat,timestamp\r")) == :filler
}

test "a damaged line is a reading with no time" {
  line = each("61.2", "61.2,", "61.2,2026-03-01T12", "\"61.2,{noon}", "1,{noon},\r2,{noon},")
  expect read("lat,timestamp,note", line) == :reading(none)
}

test "a reading that has run into a repeated header isn't taken for filler" {
  expect read("timestamp,lat", "timestamp,lat{noon},61.2") == :reading(none)
}

test "a column with a similar name isn't the column of times" {
  expect is_at_noon(read("timestamp_sent,gps_timestamp,timestamp", "2026-04-01T00:00:00Z,,{noon}"))
}

test "a header needs one column of times" {
  line = each("", "time,lat", "timestamp,timestamp", "timestamp,lat\r{noon},1\r")
  expect Header.parse(line, "timestamp") is none
}
