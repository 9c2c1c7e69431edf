// Goes through the lines of an original that have a time, reading them as its survey did.
import io
import system
import xxh { Xxh64 }
import ./body { Body }
import ./line_reader { buffer_line }
import ./lines { Header }

pub type Scan { reader: io.Reader, body: Body, hash: Xxh64, start: Size = 0 }

// `start` is the line's offset, and `may_trail` is whether the file allows trailing separators.
pub data Dated { time: Moment, start: Size, line: [u8], may_trail: Bool }

// Returns none if the file has no header, and so no times. The file is taken to stop at `end`, even
// if that's in the middle of a line.
pub fn Scan.open(file: io.File, time_name: Str, end: Size = system.no_limit) -> Scan? {
  var reader = file.reader(max_bytes: end), hash = Xxh64.new()
  size = buffer_line(edit reader, limit: lines.max_header_size + 1)
  header = try Header.parse(reader.buffered()[..size], time_name)
  hash.add(reader.buffered()[..size])
  reader.skip(size)
  Scan { reader, body: Body.new(header), hash }
}

pub fn Scan.header(self) -> Header { @body.header }

// This covers every line that's been read, whether or not it has a time.
pub fn Scan.digest(self) -> u64 { @hash.digest() }

// Lets the scan leave out the lines before `start`, where a dated one begins.
pub fn Scan.skip_to(edit self, start: Size) { @start = start }

pub fn Scan.each_dated<E>(edit self, handle: fn(Dated) fails E) {
  loop {
    size = buffer_line(edit @reader)
    if size == 0 { return }

    line = @reader.buffered()[..size]
    @hash.add(line)
    if @body.read(line) is :reading(some(time)) {
      handle(Dated {
        time,
        start: @reader.position(),
        line,
        may_trail: @body.allows_trailing_separator == true,
      })
    }

    @reader.skip(size)

    // This is the state that a dated line is read in, so the lines in between have nothing to add.
    is_settled = @body.allows_trailing_separator is not none and not @body.has_changed_header
    if is_settled and @reader.position() < @start { _ = @reader.seek(@start) }
  }
}
