// Reads the text of the table of fittings and removals, and checks each row by itself.
import csv
import ./layout
import ./times

// Why the table can't be used.
pub data Refusal { line: Int, reason: Text }

pub data Row {
  line: Int,
  collar: Text,
  animal: Text,
  fitted: Moment,
  removed: Moment?,
  recovery: Duration,
} where not (removed is some(end) and end <= fitted)

pub spec fn Row.covers(self, time: Moment) -> Bool {
  @fitted <= time and not (@removed is some(end) and end <= time)
}

const required_columns: List<Text> = ["collar", "animal", "fitted", "removed"]
const hours_column = "recovery_hours"

type Cells = List<List<u8>>

// The lines that have something in them, divided into cells as the CSV library specifies.
spec fn filled_lines(text: [u8], separator: u8) -> List<Cells> {
  csv.table_of(text, separator).filter(cells => not is_blank_line(cells))
}

spec fn is_blank_line(cells: Cells) -> Bool {
  every cell in cells {
    every char in utf8_chars(cell) { is_blank_char(char) }
  }
}

spec fn cell_in(cells: Cells, names: [Text], column: Str) -> [u8] {
  at = names.find_where(name => name == column) else return []
  if at < cells.size { cells[at].trim() } else { [] }
}

spec fn time_in(cell: [u8]) -> Moment? {
  if cell.size <= Size.max_items() { times.of_fitting(cell) } else { none }
}

// Returns none if the cell isn't allowed.
spec fn hours_in(cells: Cells, names: [Text]) -> Int? {
  at = names.find_where(name => name == "recovery_hours") else return 0
  digits = (try cells.get(at)).trim_chars(" ")
  if digits.size == 0 { return 0 }
  if digits.size <= 4 and every byte in digits { '0' <= byte <= '9' } {
    value_of_digits(digits, 10)
  } else {
    none
  }
}

spec fn are_hours(duration: Duration, hours: Int?) -> Bool {
  hours is some(count) and duration.micros() == count * 3_600_000_000
}

spec fn Row.has_cells(self, cells: Cells, names: [Text]) -> Bool {
  opaque
  removed = cell_in(cells, names, "removed")
  @collar == cell_in(cells, names, "collar")
    and @animal == cell_in(cells, names, "animal")
    and time_in(cell_in(cells, names, "fitted")) == @fitted
    and if @removed is some(end) { time_in(removed) == end } else { removed.size == 0 }
    and are_hours(@recovery, hours_in(cells, names))
}

spec fn cells_in(reader: csv.Reader) -> Cells { reader.row.map(cell => cell.bytes) }

// Returns the one by which the header has the most of the required columns. The library's guess
// goes by the rows too, which may have anything in their notes, so it only breaks a tie.
fn separator_of(text: Str) -> csv.Separator {
  candidates: [csv.Separator; 5] = [csv.guess_separator(text), ',', ';', '\t', '|']
  candidates.max_by(separator => {
    var reader = csv.reader(text, separator)
    names = read_header(edit reader) catch csv.ParseError(_) { return 0 }
    required_columns.count(column => names.has(column))
  }) else panic("there are five")
}

fn read_header(edit reader: csv.Reader) -> List<Text> {
  if reader.next() { reader.row.map(name => name.trim().lower_ascii()) } else { [] }
}

pub fn read_rows(text: Str) -> List<Row> {
  // A `named_reader` would refuse a table for the columns and the blank lines that are ignored.
  var reader = csv.reader(text, separator_of(text))
  names = read_header(edit reader)
  for column in required_columns {
    if not names.has(column) {
      fail Refusal { line: 1, reason: "there's no column called {column}" }
    }

    refuse_if_repeated(names, column)
  }

  refuse_if_repeated(names, hours_column)
  rows_below_header(reader, names)
}

fn refuse_if_repeated(names: [Text], column: Str) {
  if names.count(name => name == column) > 1 {
    fail Refusal { line: 1, reason: "there's more than one column called {column}" }
  }
}

fn rows_below_header(take reader: csv.Reader, names: [Text]) -> List<Row> {
  proved require not reader.is_exact()
  spec lines = filled_lines((old reader).remaining(), (old reader).separator_byte())

  // No line is skipped or read twice, and no cell is taken from the wrong column.
  claim if succeeds {
    result.size == lines.size and every i, row in result { row.has_cells(lines[i], names) }
  }

  var rows = List<Row>()
  while reader.next() {
    invariant reader.separator_byte() == (old reader).separator_byte() and not reader.is_exact()
    invariant rows.size <= lines.size
      and lines[rows.size..] == filled_lines(reader.remaining(), reader.separator_byte())
    invariant every i, row in rows { i < lines.size and row.has_cells(lines[i], names) }

    prove is_blank_line(cells_in(reader)) == reader.row.all(cell => cell.is_blank())
    prove if not is_blank_line(cells_in(reader)) {
      rows.size < lines.size and lines[rows.size] == cells_in(reader)
    }

    // A spreadsheet saves an empty row as a line of separators.
    if not reader.row.all(cell => cell.is_blank()) { rows.push(read_row(reader, names)) }
  }

  rows
}

fn read_row(reader: csv.Reader, names: [Text]) -> Row {
  claim if succeeds { result.has_cells(cells_in(reader), names) }

  if reader.row.size != names.size {
    fail Refusal {
      line: reader.line,
      reason: "a row has a different number of cells than the header",
    }
  }

  collar = read_name(reader, names, "collar")
  animal = read_name(reader, names, "animal")
  fitted = read_time(reader, names, "fitted")
  removed = if cell(reader, names, "removed").is_empty() {
    none
  } else {
    some(read_time(reader, names, "removed"))
  }

  if removed is some(end) and end <= fitted {
    fail Refusal { line: reader.line, reason: "the removal isn't later than the fitting" }
  }

  Row { line: reader.line, collar, animal, fitted, removed, recovery: read_recovery(reader, names) }
}

fn cell(reader: csv.Reader, names: [Text], column: Str) -> Text {
  claim result == cell_in(cells_in(reader), names, column)

  at = names.find_where(name => name == column) else panic("the header was checked")
  reader.row[at].trim()
}

fn read_name(reader: csv.Reader, names: [Text], column: Str) -> Text {
  name = cell(reader, names, column)
  if not is_folder_name(name) {
    fail Refusal { line: reader.line, reason: "{column} '{name}' can't be a folder's name" }
  }

  name
}

fn is_folder_name(name: Str) -> Bool {
  1 <= name.size <= layout.max_name_bytes
    and not name.starts_with(".")
    and name.bytes.all(byte => byte >= ' ' and byte != '/')
}

fn read_time(reader: csv.Reader, names: [Text], column: Str) -> Moment {
  text = cell(reader, names, column)
  times.of_fitting(text) else fail Refusal {
    line: reader.line,
    reason: "{column} is '{text}', and not a time like 2026-03-01 or 2026-03-01 12:30",
  }
}

fn read_recovery(reader: csv.Reader, names: [Text]) -> Duration {
  claim fails == (hours_in(cells_in(reader), names) is none)
  claim if succeeds { are_hours(result, hours_in(cells_in(reader), names)) }

  at = names.find_where(name => name == hours_column) else return 0s

  // Only spaces may be around the digits, so this can't use `cell`, which drops tabs too.
  text = reader.row[at].trim_chars(" ")
  if text.is_empty() { return 0s }
  if text.size <= 4 and text.parse_digits(10) is some(hours) { return 1h * hours }

  fail Refusal {
    line: reader.line,
    reason: "{hours_column} is '{text}', and not a whole number of one to four digits",
  }
}
