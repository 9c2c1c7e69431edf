// Understands the lines of a collar's file.
import csv
import unicode
import ./cells { Cell }
import ./times
import ./name_search

// A reading's time is none if it can't be told. Filler is a blank line or a repeat of the header.
pub type Line = reading(Moment?) | filler

// What a file's first line says about the others.
pub type Header {
  pub readonly text: List<u8>,
  separator: csv.Separator,
  columns: Size,
  time_column: Size,
  pub readonly time_name: Text,
  // The names that aren't empty, `loosened` and without outer spaces.
  loose_names: Set<Text>,
} where time_column < columns

// Parsing a line can take 45 times its size in memory, and some files are all one line. This is
// room for tens of thousands of columns.
pub const max_header_size = 1 << 20

const separators: [csv.Separator; 3] = [',', ';', '\t']
const any_separator = ascii_set_where(byte => separators.any(separator => separator == byte))

// Returns none unless `line` has exactly one column called `time_name`. A line with a time in it
// isn't a header, since a reading may have run into it.
pub fn Header.parse(line: [u8], time_name: Str) -> Header? {
  claim if line.size > max_header_size { result is none }
  claim if result is some(header) { header.time_name == time_name }

  if line.size > max_header_size { return none }

  text = content_of(line)
  if not name_search.has_name(text, time_name) or times.count_in(text) > 0 { return none }

  for separator in separators {
    names = cells_of(text, separator) else continue
    time_column = names.find_where(name => is_named(name, time_name)) else continue
    if names.count(name => is_named(name, time_name)) > 1 { return none }

    loose_names =
      Set.of(names.map(name => copy loosened(name).trim()).filter(name => not name.is_empty()))
    return Header { text, separator, columns: names.size, time_column, time_name, loose_names }
  }

  none
}

fn is_named(cell: Str, name: Str) -> Bool { unicode.equals_no_case(cell.trim(), name) }

pub fn is_blank(line: [u8]) -> Bool { content_of(line).trim().is_empty() }

pub fn Header.is_repeated_by(self, line: [u8]) -> Bool { content_of(line) == @text }

// Whether a different header seems to have run into `line`, if that's undated or has too many
// cells. Its first name is then part of another cell, and its quotes may be out of step.
pub fn Header.is_changed_within(self, line: [u8]) -> Bool {
  text = content_of(line)
  if not name_search.has_name(text, @time_name) or text.ends_with(@text) { return false }

  // The new header may have another separator, but so may one of this header's names.
  loose = loosened(text.utf8_lossy())
  loose.split(@separator).any(cell => {
    @loose_names.has(cell.trim())
      or cell.split_in(any_separator).any(part => @loose_names.has(part.trim()))
  })
}

fn loosened(text: Str) -> Text { unicode.fold_simple(text).replace(`"`, "") }

// Whether `line` has exactly one more cell than the header, and that last cell is empty.
pub fn Header.has_trailing_separator(self, line: [u8]) -> Bool {
  text = content_of(line)
  count = if needs_parsing(text) {
    (cells_of(text, @separator) else return false).size
  } else {
    @count_plain_cells(text)
  }

  @is_trailing(text, count)
}

// If `may_trail`, a trailing separator doesn't make the line too long.
pub fn Header.time_in(self, line: [u8], may_trail: Bool) -> Moment? {
  text = content_of(line)
  if needs_parsing(text) {
    row = try cells_of(text, @separator)
    if @is_too_long(text, row.size, may_trail) and not @keeps_time(line, row[1]) { return none }
    return times.of_reading((try row.get(@time_column)).trim())
  }

  if @is_too_long(text, @count_plain_cells(text), may_trail) {
    second_cell = text.split(@separator).get(1) else panic("a header has at least one cell")
    if not @keeps_time(line, second_cell) { return none }
  }

  times.of_reading((try text.split(@separator).get(@time_column)).trim())
}

// Returns the names of the columns, apart from the column of times.
pub fn Header.names(self) -> List<Cell> {
  @without_time(cells_as_bytes(@text.strip_prefix("\u{feff}") else @text, @separator))
}

// Returns a value for each of `names`, from a line that has a time. It's none if the line has too
// many cells, since they may then be in the wrong columns.
pub fn Header.values_in(self, line: [u8], may_trail: Bool) -> List<Cell>? {
  text = content_of(line)

  // The csv library drops a second byte-order mark, so do as it did when the time was found.
  unmarked = if needs_parsing(text) { text.strip_prefix("\u{feff}") else text } else { text }
  var found = cells_as_bytes(unmarked, @separator)
  if @is_too_long(text, found.size, may_trail) { return none }

  found.truncate(@columns)
  found.grow_to(@columns, [])
  @without_time(found)
}

fn cells_as_bytes(text: [u8], separator: csv.Separator) -> List<Cell> {
  cells.split(text, separator) else panic("a header, or a line with a time, is a whole row of CSV")
}

// This also drops the spaces around each cell.
fn Header.without_time(self, take row: List<Cell>) -> List<Cell> {
  _ = row.remove(@time_column)
  for edit cell in row {
    if cell.first() == ' ' or cell.last() == ' ' { cell = copy cell.trim_chars(" ") }
  }

  row
}

// Few lines have quotes, and the others are much quicker to split by hand.
fn needs_parsing(text: [u8]) -> Bool { text.has('"') or text.has('\r') }

fn Header.count_plain_cells(self, text: [u8]) -> Int { text.count(byte => byte == @separator) + 1 }

// An empty cell may be in quotes.
fn Header.is_trailing(self, text: [u8], cell_count: Int) -> Bool {
  cell_count == @columns + 1 and (text.strip_suffix(`""`) else text).ends_with([@separator])
}

fn Header.is_too_long(self, text: [u8], cell_count: Int, may_trail: Bool) -> Bool {
  cell_count > @columns and not (may_trail and @is_trailing(text, cell_count))
}

// Whether the time on a line with too many cells can still be trusted. A stray separator may have
// moved any cell but the first, or have parted that one from its offset. And a line with another
// time may be two readings that ran together. A changed header never has a time.
fn Header.keeps_time(self, line: [u8], second_cell: [u8]) -> Bool {
  @time_column == 0
    and not second_cell.any(byte => byte is '+' | '-' | ':')
    and times.count_in(line) <= 1
    and not @is_changed_within(line)
}

// Returns none unless `text` is one whole row of CSV.
fn cells_of(text: [u8], separator: csv.Separator) -> List<Text>? {
  rows = csv.rows(text.utf8_lossy(), separator) catch csv.ParseError(_) { return none }
  rows.first()
}

// Drops a byte-order mark, and the LF or CR LF that ends the line.
fn content_of(line: [u8]) -> [u8] {
  unmarked = line.strip_prefix("\u{feff}") else line
  unended = unmarked.strip_suffix("\n") else unmarked
  unended.strip_suffix("\r") else unended
}
