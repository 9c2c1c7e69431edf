import system { FakeDisk }

with Fs, Disk, FileInfo, FileControl = FakeDisk.new()

fn is_in(part: Str, whole: Str) -> Bool {
  io.save("part", part)
  io.save("whole", whole)
  is_excerpt(io.open("part"), io.open("whole"))
}

test "some of a file's lines, in order, are an excerpt" {
  expect is_in(each("", "time\n", "time\n20\n", "time\n10\n10\n", "30\n"), "time\n10\n20\n10\n30\n")
}

test "a line that's added, edited, repeated or moved is someone's work" {
  part =
    each("10\n20\nnote\n", "10,checked\n", "1\n", "0\n", "10\r\n", "20\n20\n", "20\n10\n", "\n")
  expect not is_in(part, "time\n10\n20\n")
}

test "only a last line with no newline may be the start of a longer one" {
  expect is_in("time\n2", "time\n10\n20\n")
  expect not is_in("time\n0", "time\n10\n20\n")
  expect not is_in("time\n2\n", "time\n10\n20\n")
}

test "the source may have lost its last newline, but nothing else" {
  expect is_in("time\n20\n", "time\n10\n20")
  expect not is_in("time\n20\n", each("time\n10\n2", "time\n", ""))
}
