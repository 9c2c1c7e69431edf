// Reads the lines below a file's header in order, since what one means depends on those above it.
import ./line_reader { line_at, line_end }
import ./lines { Header, Line }

pub type Body {
  pub readonly header: Header,
  // A different header has come since the first was last seen, so the columns may have moved.
  pub readonly has_changed_header: Bool = false,
  // The first line that isn't filler settles this, and until then it's none.
  pub readonly allows_trailing_separator: Bool? = none,
}

pub fn Body.new(take header: Header) -> Body { Body { header } }

pub fn Body.read(edit self, line: [u8]) -> Line {
  claim identical(@header, old @header)

  // If it's given a file's lines in order, it reads each as the whole file says that it should.
  claim every contents: List<u8> {
    every start in 1..contents.size {
      if starts_line(contents, start)
          and line == line_at(contents, start)
          and (old self).is_up_to(contents, start) {
        result == meaning_at(contents, start, @header)
          and @is_up_to(contents, line_end(contents, start))
      }
    }
  } by {
    first_line_settles(contents, start, @header)
    line_changes_header(contents, start, start + 1, @header)
    line_changes_header(contents, start, line_end(contents, start), @header)
  }

  if @header.is_repeated_by(line) {
    @has_changed_header = false
    return :filler
  }

  if lines.is_blank(line) { return :filler }

  may_trail = @allows_trailing_separator else @header.has_trailing_separator(line)
  @allows_trailing_separator = may_trail
  if @has_changed_header { return :reading(none) }

  // A line with a changed header gets no time, so most lines needn't be tried as one.
  time = @header.time_in(line, may_trail)
  @has_changed_header = time is none and @header.is_changed_by(line)
  :reading(time)
}

pub spec fn starts_line(contents: [u8], at: Int) -> Bool {
  0 < at < contents.size and contents[at - 1] == '\n'
}

// The time on the line that begins at `start`, going by the file's first header.
spec fn time_at(contents: [u8], start: Int, header: Header) -> Moment? {
  header.time_in(line_at(contents, start), allows_trailing_separator(contents, header))
}

// Whether that line has another header, and no time of its own.
spec fn is_header_at(contents: [u8], start: Int, header: Header) -> Bool {
  opaque

  not lines.is_blank(line_at(contents, start))
    and time_at(contents, start, header) is none
    and header.is_changed_by(line_at(contents, start))
}

// Whether a line that begins before `end` is a header, and `header` isn't repeated from that line
// up to `end`.
pub spec fn has_changed_header(contents: [u8], end: Int, header: Header) -> Bool {
  opaque

  any changed in 1..end {
    starts_line(contents, changed)
      and is_header_at(contents, changed, header)
      and every later in changed..end {
        if starts_line(contents, later) { not header.is_repeated_by(line_at(contents, later)) }
      }
  }
}

// So it's enough to look at one line at a time. `end` is anywhere in the line, after its start.
proof fn line_changes_header(contents: [u8], start: Int, end: Int, header: Header) {
  require starts_line(contents, start), start < end <= line_end(contents, start)
  claim has_changed_header(contents, end, header)
    == (not header.is_repeated_by(line_at(contents, start))
      and (has_changed_header(contents, start, header) or is_header_at(contents, start, header)))
}

spec fn is_filler(line: [u8], header: Header) -> Bool {
  lines.is_blank(line) or header.is_repeated_by(line)
}

// Whether every line below the header that begins before `end` is filler.
spec fn has_only_filler(contents: [u8], end: Int, header: Header) -> Bool {
  opaque

  every start in 1..end {
    if starts_line(contents, start) { is_filler(line_at(contents, start), header) }
  }
}

// Whether the first line that isn't filler has a trailing separator.
spec fn allows_trailing_separator(contents: [u8], header: Header) -> Bool {
  opaque

  any first in 1..contents.size {
    starts_line(contents, first)
      and has_only_filler(contents, first, header)
      and not is_filler(line_at(contents, first), header)
      and header.has_trailing_separator(line_at(contents, first))
  }
}

// Only one line can be the first that isn't filler, and it's found by looking at each in turn.
proof fn first_line_settles(contents: [u8], start: Int, header: Header) {
  require starts_line(contents, start)
  claim has_only_filler(contents, line_end(contents, start), header)
    == (has_only_filler(contents, start, header) and is_filler(line_at(contents, start), header))
  claim if has_only_filler(contents, start, header)
      and not is_filler(line_at(contents, start), header) {
    allows_trailing_separator(contents, header)
      == header.has_trailing_separator(line_at(contents, start))
  }

  prove every at in start + 1..line_end(contents, start) { not starts_line(contents, at) }
}

// What the line that begins at `start` is, given the lines above it.
pub spec fn meaning_at(contents: [u8], start: Int, header: Header) -> Line {
  line = line_at(contents, start)
  if is_filler(line, header) { return :filler }
  if has_changed_header(contents, start + 1, header) { return :reading(none) }
  :reading(time_at(contents, start, header))
}

// Whether this knows what the lines before `end` say about the rest.
pub spec fn Body.is_up_to(self, contents: [u8], end: Int) -> Bool {
  @has_changed_header == has_changed_header(contents, end, @header)
    and match @allows_trailing_separator {
      some(allows) => allows == allows_trailing_separator(contents, @header)
      none => has_only_filler(contents, end, @header)
    }
}
