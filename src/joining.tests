// Readings and rows are written with commas between their values, and a row has its flag first.
fn rows(sound: [Str], has_damaged: Bool = false, is_recovering: Bool = false) -> List<Text> {
  readings = sound.map(line => line.split(',').map(cell => copy cell.bytes))
  rows_of(readings, has_damaged, is_recovering, 3)
    .map(row => { "{row.flag.text}:{row.values.join(",").utf8_lossy()}" })
}

test "readings that agree make one row with all their values" {
  expect rows(["1,,", ",2,", "1,2,", ",,"]) == [":1,2,"]
  expect rows([",,"]) == [":,,"]
}

test "if a column has two values, nothing is filled in, and each row appears once, as first met" {
  expect rows(["61.20,,3", ",2,", "61.2,,3", ",,", ",2,"])
    == ["conflict:61.20,,3", "conflict:,2,", "conflict:61.2,,3", "conflict:,,"]
}

test "damaged lines add one last row with no values" {
  expect rows([], has_damaged: true) == ["damaged:,,"]
  expect rows(["1,,", ",2,"], has_damaged: true) == [":1,2,", "damaged:,,"]
  expect rows(["1,,", "2,,"], has_damaged: true) == ["conflict:1,,", "conflict:2,,", "damaged:,,"]
}

test "in a recovery, only a row with no other flag is flagged as a capture" {
  expect rows(["1,,", ",2,"], has_damaged: true, is_recovering: true)
    == ["capture:1,2,", "damaged:,,"]
  expect rows(["1,,", "2,,"], is_recovering: true) == ["conflict:1,,", "conflict:2,,"]
  expect rows([], has_damaged: true, is_recovering: true) == ["damaged:,,"]
}
