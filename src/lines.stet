// Understands the lines of a collar's file.
import csv
import ./times

// A reading's time is none if it can't be read. Filler is a blank line or a repeat of the header.
pub type Line = reading(Moment?) | filler

// What a file's first line says about the others.
pub type Header { text: List<u8>, separator: csv.Separator, time_column: Size }

const separators: [csv.Separator; 3] = [',', ';', '\t']

// Returns none unless `line` has exactly one column called `time_name`.
pub fn Header.parse(line: [u8], time_name: Str) -> Header? {
  text = content_of(line)
  for separator in separators {
    names = cells_of(text, separator) else continue
    time_column = names.find_where(name => is_named(name, time_name)) else continue
    if names.count(name => is_named(name, time_name)) > 1 { return none }
    return Header { text, separator, time_column }
  }

  none
}

fn is_named(cell: Str, name: Str) -> Bool { cell.trim().equals_no_case_ascii(name) }

pub fn Header.read(self, line: [u8]) -> Line {
  text = content_of(line)
  if text.trim().is_empty() or text == @text { :filler } else { :reading(@time_in(text)) }
}

fn Header.time_in(self, text: [u8]) -> Moment? {
  // Few lines have quotes, and the others are much quicker to split by hand.
  if text.has('"') or text.has('\r') {
    cells = try cells_of(text, @separator)
    return times.of_reading((try cells.get(@time_column)).trim())
  }

  times.of_reading((try text.split(@separator).get(@time_column)).trim())
}

// Returns none unless `text` is one whole row of CSV.
fn cells_of(text: [u8], separator: csv.Separator) -> List<Text>? {
  rows = csv.rows(text.utf8_lossy(), separator) catch csv.ParseError(_) { return none }
  rows.first()
}

// Drops a byte-order mark, and the LF or CR LF that ends the line.
fn content_of(line: [u8]) -> [u8] {
  unmarked = line.strip_prefix("\u{feff}") else line
  unended = unmarked.strip_suffix("\n") else unmarked
  unended.strip_suffix("\r") else unended
}
