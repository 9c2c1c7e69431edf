import system { FakeDisk }
import ./access { Access }
import ./fittings

with Fs, Disk, FileInfo, FileControl = FakeDisk.new()

const noon = "2026-03-01T12:00:00Z"

// Returns the track of an animal that wore each collar until the 10th.
fn track_of(files: [(Str, [u8])], animal: Str = "Luna") -> List<u8> {
  schedules = fittings.parse("collar,animal,fitted,removed\nC,\"{animal}\",1960-01-01,2026-03-10")
  var track = Track.new(animal)
  for (collar, contents) in files {
    io.save("data", contents)
    file = io.open("data")
    scan = Scan.open(file, "timestamp") else panic("it has a header")
    var taken = Sums.new(Access.of(file), scan.header())
    track.add(collar, schedules["C"], scan, edit taken)
  }

  track.finish().0
}

test "names match in any case, a repeated one matches in order, and the first four never match" {
  expect track_of([
    ("C1", "x,timestamp,Höhe,X,flag\n1,{noon},2,3,4\n"),
    ("C1", "timestamp,HÖHE,X,Animal,x,x,\n{noon},2,1,5,3,6,7\n"),
  ]) == "animal,collar,time_utc,flag,x,Höhe,X,flag,Animal,x,\nLuna,C1,{noon},,1,2,3,4,5,6,7\n"
}

test "bytes that aren't UTF-8 are kept, and are told apart" {
  file = concat(["timestamp;", [0xb0], "C;", [0xb1], "C\n{noon};\"", [0xe6], ",\";", [0xf8]])
  expect track_of([("C1", file), ("C1", concat(["timestamp,", [0xb1], "c\n{noon},", [0xf8]]))])
    == concat([
      "animal,collar,time_utc,flag,",
      [0xb0],
      "C,",
      [0xb1],
      "C\n",
      "Luna,C1,{noon},,\"",
      [0xe6],
      ",\",",
      [0xf8],
      "\n",
    ])
}

test "rows go by time and then by collar, and different collars are never joined" {
  times = "timestamp\n{noon}\n2026-03-10 00:00:00\n2026-03-01T13:00:00.0000019+01:00\n"
    + "1969-12-31 23:59:59.5\n"
  expect track_of([("C9", times), ("C,1", "timestamp\n{noon}\n")], "L, 2") == """
    animal,collar,time_utc,flag
    "L, 2",C9,1969-12-31T23:59:59.500000Z,
    "L, 2","C,1",2026-03-01T12:00:00Z,
    "L, 2",C9,2026-03-01T12:00:00Z,
    "L, 2",C9,2026-03-01T12:00:00.000001Z,

    """
}

test "a first line that isn't the animal's still settles trailing separators" {
  (end, row) = each((",", ",61.2"), ("", "damaged,"))
  expect track_of([("C1", "timestamp,lat\n2026-03-11 00:00:00,60{end}\n{noon},61.2,\n")])
    == "animal,collar,time_utc,flag,lat\nLuna,C1,{noon},{row}\n"
}
