import system { FakeDisk }
import ./fittings
import ./shares

with Fs, Disk, FileInfo, FileControl = FakeDisk.new()

const table = "collar,animal,fitted,removed\nC1,Luna,2026-03-02,2026-03-05\n"
const luna: periods.Place = :worn(periods.Wearing { animal: "Luna", number: 1 })

// Returns each place with the lines that it gets.
fn pieces(contents: Str) -> List<(periods.Place, Text)> {
  io.save("data", contents)
  schedules = fittings.parse(table)
  schedule = schedules.get("C1") else panic("it's in the table")
  division = of_file(io.open("data"), "timestamp", schedule).division
  division.places().map(place => {
    (place, division.runs_for(place).map(run => copy contents[run.start..run.end]).join(""))
  })
}

test "readings needn't be in order, and the last needs no newline" {
  expect pieces("timestamp\n2026-03-04 00:00:00\n2026-03-05 00:00:00\n\n??\n2026-03-02 00:00:00")
    == [
      (luna, "2026-03-04 00:00:00\n2026-03-02 00:00:00"),
      (:unworn, "2026-03-05 00:00:00\n\n"),
      (:undated, "??\n"),
    ]
}

test "a file with no column of times is undated as a whole" {
  expect pieces("firmware 2.1\nok\n") == [(:undated, "firmware 2.1\nok\n")]
}

test "a later header with no column of times is just a damaged line" {
  expect pieces("timestamp,lat\ntime,lat\n2026-03-04 00:00:00,61.2\n")
    == [(:undated, "time,lat\n"), (luna, "2026-03-04 00:00:00,61.2\n")]
}

test "a file with no readings goes nowhere" {
  expect pieces(each("", "timestamp", "timestamp\n\n")).is_empty()
}

test "a header may be a mebibyte long, with its newline, but no longer" {
  (extra, place) = each((0, luna), (1, periods.Place.undated))
  header = "timestamp,".pad_end((1 << 20) - 1 + extra, 'x')
  expect pieces("{header}\n2026-03-04 00:00:00,\n").map(piece => piece.0) == [place]
}

test "a line may be longer than the reader's buffer" {
  long = "2026-03-04 00:00:00,{"x".repeat(each(4060, 4061, 4062, 70_000))}\n"
  expect pieces("timestamp,note\n{long}2026-03-05 00:00:00,\n{long}")
    == [(luna, long + long), (:unworn, "2026-03-05 00:00:00,\n")]
}

// Otherwise a line that arrived after the survey would be taken for a rewrite.
test "the digest is the one that shares get from the same bytes, whatever has been appended" {
  filed = "timestamp\n" + each("", "2026-03-04 00:00:00", "??\n\n2026-03-04 00:00:00\n")
  io.save("data", filed)
  found = of_file(io.open("data"), "timestamp", Schedule.new())

  (later, is_same) = each((filed + "Z\n", true), (filed.replace("t", "T"), false))
  io.save("data", later)
  (_, digest) = shares.of_file(io.open("data"), filed.size, "timestamp", Schedule.new())
  expect (digest == found.digest) == is_same
}
