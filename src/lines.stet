// The rules for one line of a collar's file: what's a header, what's damaged, and what a reading's
// time and values are.
import unicode
import ./cells { Cell, Cells }
import ./name_search { has_name }
import ./times

// A reading's time is none if it can't be told. Filler is a blank line or a repeat of the header.
pub type Line = reading(Moment?) | filler

// What a file's first line says about the others.
pub type Header {
  pub readonly text: List<u8>,
  pub readonly time_name: Text,
  // The names of the other columns.
  pub readonly names: List<Cell>,
  separator: u8,
  time_column: Size,
  // The names that aren't empty, `loosened` and without outer spaces. These include the time's.
  loose_names: Set<Text>,
} where time_column <= names.size

// A line's cells take many times its size in memory, and some files are all one line. This is room
// for tens of thousands of columns.
pub const max_header_size = 1 << 20

const separators: [u8; 3] = [',', ';', '\t']
const any_separator = ascii_set_where(byte => separators.has(byte))

// Returns none unless `line` has exactly one column called `time_name`. A line with a time in it
// isn't a header, since a reading may have run into it.
pub fn Header.parse(line: [u8], time_name: Str) -> Header? {
  claim if line.size > max_header_size { result is none }
  claim if result is some(header) { header.time_name == time_name }

  if line.size > max_header_size { return none }

  // A header may have a second byte-order mark.
  text = content_of(line)
  unmarked = without_mark(text)
  if unmarked.is_empty() or not has_name(text, time_name) or times.count_in(text) > 0 {
    return none
  }

  for separator in separators {
    row = (cells.split(unmarked, separator) else continue).list()
    time_column = row.find_where(name => is_named(name, time_name)) else continue
    if row[time_column + 1..].any(name => is_named(name, time_name)) { return none }

    loose_names =
      Set.of(row.map(name => copy loosened(name).trim()).filter(name => not name.is_empty()))
    names = without_time(row, time_column)
    return Header { text, time_name, names, separator, time_column, loose_names }
  }

  none
}

fn is_named(cell: [u8], name: Str) -> Bool {
  unicode.equals_no_case(cell.trim().utf8_lossy(), name)
}

fn Header.columns(self) -> Int { @names.size + 1 }

pub fn is_blank(line: [u8]) -> Bool { content_of(line).trim_start().is_empty() }

pub fn Header.is_repeated_by(self, line: [u8]) -> Bool { content_of(line) == @text }

// Whether `line`, which has no time and isn't a repeat of this header, is a changed header.
pub fn Header.is_changed_by(self, line: [u8]) -> Bool {
  // It either would pass as a header on a file's first line, or has one that has run into it.
  claim result == (Header.parse(line, @time_name) is not none or @is_changed_within(line))

  Header.parse(line, @time_name) is not none or @is_changed_within(line)
}

// Whether a different header seems to have run into `line`, if that's undated or has too many
// cells. Its first name is then part of another cell, and its quotes may be out of step.
fn Header.is_changed_within(self, line: [u8]) -> Bool {
  text = content_of(line)
  if not has_name(text, @time_name) or text.ends_with(@text) { return false }

  // The new header may have another separator, but so may one of this header's names.
  loosened(text).split(@separator).any(cell => {
    @loose_names.has(cell.trim())
      or cell.split_in(any_separator).any(part => @loose_names.has(part.trim()))
  })
}

fn loosened(text: [u8]) -> Text { unicode.fold_simple(text.utf8_lossy()).replace(`"`, "") }

// Whether `line` has exactly one more cell than the header, and that last cell is empty.
pub fn Header.has_trailing_separator(self, line: [u8]) -> Bool {
  @cells_in(line) is some(row) and @is_trailing(row)
}

fn Header.is_trailing(self, row: Cells) -> Bool {
  row.size == @columns() + 1 and row.ends_in_separator()
}

// If `may_trail`, a trailing separator doesn't make the line too long.
fn Header.is_too_long(self, row: Cells, may_trail: Bool) -> Bool {
  row.size > @columns() and not (may_trail and @is_trailing(row))
}

// Whether the time on a line with too many cells can still be trusted. A stray separator may have
// moved any cell but the first, or have parted that one from its offset. And a line with another
// time may be two readings that ran together. A changed header never has a time.
fn Header.keeps_time(self, line: [u8], row: Cells) -> Bool {
  @time_column == 0
    and not (row.peek(1) is some(second) and second.any(byte => byte is '+' | '-' | ':'))
    and times.count_in(line) <= 1
    and not @is_changed_within(line)
}

pub fn Header.time_in(self, line: [u8], may_trail: Bool) -> Moment? {
  row = try @cells_in(line)
  if @is_too_long(row, may_trail) and not @keeps_time(line, row) { return none }
  times.of_reading((try row.peek(@time_column)).trim())
}

// Returns a value for each of `names`. It's none if the line can't be split, or if it has too many
// cells, since they may then be in the wrong columns.
pub fn Header.values_in(self, line: [u8], may_trail: Bool) -> List<Cell>? {
  row = try @cells_in(line)
  if @is_too_long(row, may_trail) { return none }

  var values = row.list()
  values.truncate(@columns())
  values.grow_to(@columns(), [])
  without_time(values, @time_column)
}

// This also drops the spaces around each cell.
fn without_time(take row: List<Cell>, time_column: Size) -> List<Cell> {
  _ = row.remove(time_column)
  for edit cell in row {
    if cell.first() == ' ' or cell.last() == ' ' { cell = copy cell.trim_chars(" ") }
  }

  row
}

// Splits a line below the header. If it has quotes, it may have a second byte-order mark.
inline fn Header.cells_in(self, line: [u8]) -> Cells? {
  from line

  text = content_of(line)
  unmarked = without_mark(text)
  cells.split(if unmarked.size < text.size and text.has('"') { unmarked } else { text }, @separator)
}

// Drops a byte-order mark, and the LF or CR LF that ends the line.
fn content_of(line: [u8]) -> [u8] {
  unmarked = without_mark(line)
  unended = unmarked.strip_suffix("\n") else unmarked
  unended.strip_suffix("\r") else unended
}

fn without_mark(text: [u8]) -> [u8] { text.strip_prefix("\u{feff}") else text }
