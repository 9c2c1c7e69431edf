// Goes through the lines of an original that have a time, reading them as its survey did.
import io
import system
import ./body { Body }
import ./line_reader { buffer_line }
import ./lines { Header }

pub type Scan { reader: io.Reader, body: Body, start: Size = 0, end: Size = system.no_limit }

// `start` is the line's offset, and `may_trail` is whether the file allows trailing separators.
pub data Dated { time: Moment, start: Size, line: [u8], may_trail: Bool }

// Returns none if the file has no header, and so no times.
pub fn Scan.open(file: io.File, time_name: Str) -> Scan? {
  var reader = file.reader()
  size = buffer_line(edit reader, limit: lines.max_header_size + 1)
  header = try Header.parse(reader.buffered()[..size], time_name)
  reader.skip(size)
  Scan { reader, body: Body.new(header, time_name) }
}

pub fn Scan.header(self) -> Header { @body.header }

// Lets the scan leave out the lines before `start`, where a dated one begins, and those from `end`
// on.
pub fn Scan.narrow(edit self, start: Size, end: Size) {
  @start = start
  @end = end
}

pub fn Scan.each_dated<E>(edit self, handle: fn(Dated) fails E) {
  while @reader.position() < @end {
    size = buffer_line(edit @reader)
    if size == 0 { return }

    line = @reader.buffered()[..size]
    if @body.read(line) is :reading(some(time)) {
      handle(Dated {
        time,
        start: @reader.position(),
        line,
        may_trail: @body.allows_trailing_separator == true,
      })
    }

    @reader.skip(size)

    // This is the state that a dated line is read in, so the lines in between have nothing to add.
    is_settled = @body.allows_trailing_separator is not none and not @body.has_changed_header
    if is_settled and @reader.position() < @start { _ = @reader.seek(@start) }
  }
}
