import system { FakeDisk }

with Fs, Disk, FileInfo, FileControl = FakeDisk.new()

// An original may have been cut short since its shares were summed.
test "a scan that skips past the end of its file just ends" {
  io.save("data", "Timestamp\n2")
  file = io.open("data")
  var scan = Scan.open(file, "timestamp") else panic("it has a header")
  scan.skip_to(50)

  var count = 0
  scan.each_dated(_ => count += 1)
  expect count == 0
}
