// Goes through the lines of an original. Filing and tracks both read with this, so they take each
// line to mean the same, and get the same digest from the same bytes.
import io
import system
import xxh { Xxh64 }
import ./body { Body, meaning_at, starts_line }
import ./line_reader { buffer_line, line_at, line_end }
import ./lines { Header, Line }

pub type Scan {
  reader: io.Reader,
  // The line that was read last stays at the front of the reader's buffer, and has this size.
  line_size: Size,
  body: Body,
  hash: Xxh64,
  start: Size = 0,
}

// `start` is the line's offset, and `may_trail` is whether the file allows trailing separators.
pub data Dated { time: Moment, start: Size, line: [u8], may_trail: Bool }

// Returns none if the file has no header, and so no times. The file is taken to stop at `end`, even
// if that's in the middle of a line.
pub fn Scan.open(file: io.File, time_name: Str, end: Size = system.no_limit) -> Scan? {
  claim if succeeds and result is some(scan) { scan.is_of(file.name, end) }
  claim every contents: List<u8> {
    if succeeds and io.holds(file.name, contents) and contents.size <= end {
      if result is some(scan) {
        identical(Header.parse(line_at(contents, 0), time_name), some(scan.header()))
          and scan.position() == line_end(contents, 0)
          and scan.is_in_step_with(contents)
      } else {
        Header.parse(line_at(contents, 0), time_name) is none
      }
    }
  }

  var reader = file.reader(max_bytes: end), hash = Xxh64.new()
  line_size = buffer_line(edit reader, limit: lines.max_header_size + 1)
  header = try Header.parse(reader.buffered()[..line_size], time_name)
  hash.add(reader.buffered()[..line_size])
  Scan { reader, line_size, body: Body.new(header), hash }
}

pub spec fn Scan.is_of(self, name: Text, end: Int) -> Bool {
  @reader.name == name and @reader.end == end
}

// Whether this has stopped between two lines, and knows what those above say about the rest.
pub spec fn Scan.is_in_step_with(self, contents: [u8]) -> Bool {
  contents.size <= @reader.end
    and (@position() == contents.size or starts_line(contents, @position()))
    and @body.is_up_to(contents, @position())
}

pub fn Scan.header(self) -> read Header { @body.header }

// The offset just past the line that was read last.
pub fn Scan.position(self) -> Int { @reader.position() + @line_size }

// This covers every line that's been read, whether or not it has a time.
pub fn Scan.digest(self) -> u64 { @hash.digest() }

// Reads the next line, or returns none at the end of the file.
pub fn Scan.next(edit self) -> Line? {
  claim @reader.name == old @reader.name and @reader.end == old @reader.end
  claim identical(@body.header, old @body.header)
  claim if succeeds { (result is none) == (@position() == (old self).position()) }
  claim every contents: List<u8> {
    if succeeds and io.holds(@reader.name, contents) and (old self).is_in_step_with(contents) {
      @is_in_step_with(contents)
        and @position() == line_end(contents, (old self).position())
        and if result is some(line) {
          line == meaning_at(contents, (old self).position(), @body.header)
        } else {
          @position() == contents.size
        }
    }
  }

  @reader.skip(@line_size)
  @line_size = buffer_line(edit @reader)
  if @line_size == 0 { return none }

  line = @reader.buffered()[..@line_size]
  @hash.add(line)
  @body.read(line)
}

// Lets `each_dated` leave out the lines before `start`, where a dated one begins.
pub fn Scan.skip_to(edit self, start: Size) { @start = start }

pub fn Scan.each_dated<E>(edit self, handle: fn(Dated) fails E) {
  while @next() is some(meaning) {
    if meaning is :reading(some(time)) {
      handle(Dated {
        time,
        start: @reader.position(),
        line: @reader.buffered()[..@line_size],
        may_trail: @body.allows_trailing_separator == true,
      })
    }

    // This is the state that a dated line is read in, so the lines in between have nothing to add.
    is_settled = @body.allows_trailing_separator is not none and not @body.has_changed_header
    if is_settled and @position() < @start {
      _ = @reader.seek(@start)  // This goes to the end, if the file has been cut short.
      @line_size = 0
    }
  }
}
