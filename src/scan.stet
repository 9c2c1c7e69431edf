// Goes through the lines of an original that have a time, reading them as its survey did.
import io
import ./body { Body }
import ./line_reader { buffer_line }
import ./lines { Header }

pub type Scan { reader: io.Reader, body: Body }

// `may_trail` is whether the file allows trailing separators.
pub data Dated { time: Moment, line: [u8], may_trail: Bool }

// Returns none if the file has no header, and so no times.
pub fn Scan.open(file: io.File, time_name: Str) -> Scan? {
  var reader = file.reader()
  size = buffer_line(edit reader, limit: lines.max_header_size + 1)
  header = try Header.parse(reader.buffered()[..size], time_name)
  reader.skip(size)
  Scan { reader, body: Body.new(header, time_name) }
}

pub fn Scan.header(self) -> Header { @body.header }

pub fn Scan.each_dated(edit self, handle: fn(Dated)) {
  loop {
    size = buffer_line(edit @reader)
    if size == 0 { return }

    line = @reader.buffered()[..size]
    if @body.read(line) is :reading(some(time)) {
      handle(Dated { time, line, may_trail: @body.allows_trailing_separator == true })
    }

    @reader.skip(size)
  }
}
