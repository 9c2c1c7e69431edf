// Reads the table of fittings and removals.
import csv
import time
import ./periods { Period, Schedule, Wearing }
import ./times

// Each collar's schedule, by its serial number.
pub type Fittings = Map<Text, Schedule>

// Why the table can't be used.
pub data Refusal { line: Int, reason: Text }

data Row { line: Int, collar: Text, animal: Text, fitted: Moment, removed: Moment? }

const columns: List<Text> = ["collar", "animal", "fitted", "removed"]
const max_name_bytes = 255  // This is Linux's limit for the name of a folder.

pub fn parse(text: Str) -> Fittings fails Refusal {
  rows = read_rows(text) catch csv.ParseError(e) {
    fail Refusal { line: e.line, reason: "{e.kind.message()}" }
  }

  var fittings = Fittings()
  for collar, own_rows in rows.group_by(row => row.collar) {
    fittings[collar] = schedule_of(own_rows.sorted_by(row => row.fitted))
  }

  fittings
}

// `rows` are those of one collar, with the earliest fitting first.
fn schedule_of(rows: [Row]) -> Schedule {
  var schedule = Schedule.new(), times_worn = Map<Text, Int>()
  for row in rows {
    edit number = times_worn.get_or_insert(row.animal, 0)
    number += 1

    wearing = Wearing { animal: row.animal, number }
    schedule.add(Period { wearing, fitted: row.fitted, removed: row.removed }) catch clash {
      other = rows[clash.earlier]
      fail Refusal {
        line: row.line,
        reason: "collar {row.collar} is fitted to {row.animal} at {time.Timestamp.of(clash.time)}, "
          + "while line {other.line} still has it on {other.animal}",
      }
    }
  }

  schedule
}

fn read_rows(text: Str) -> List<Row> {
  var reader = csv.named_reader(text, csv.guess_separator(text)), rows = List<Row>()
  reader.rename_columns(name => name.trim().lower_ascii())
  for column in columns {
    if not reader.names.has(column) {
      fail Refusal { line: 1, reason: "there's no column called {column}" }
    }
  }

  while reader.next() {
    // A spreadsheet saves an empty row as a line of separators.
    if not reader.row.all(cell => cell.is_blank()) { rows.push(read_row(reader)) }
  }

  rows
}

fn read_row(reader: csv.Reader) -> Row {
  collar = read_name(reader, "collar")
  animal = read_name(reader, "animal")
  fitted = read_time(reader, "fitted")
  removed = if cell(reader, "removed").is_empty() {
    none
  } else {
    some(read_time(reader, "removed"))
  }

  if removed is some(end) and end <= fitted {
    fail Refusal { line: reader.line, reason: "the removal isn't later than the fitting" }
  }

  Row { line: reader.line, collar, animal, fitted, removed }
}

fn cell(reader: csv.Reader, column: Str) -> Text {
  (reader.get(column) else panic("the header was checked")).trim()
}

fn read_name(reader: csv.Reader, column: Str) -> Text {
  name = cell(reader, column)
  if not is_folder_name(name) {
    fail Refusal { line: reader.line, reason: "{column} '{name}' can't be a folder's name" }
  }

  name
}

fn is_folder_name(name: Str) -> Bool {
  1 <= name.size <= max_name_bytes
    and not name.starts_with(".")
    and name.bytes.all(byte => byte >= ' ' and byte != '/')
}

fn read_time(reader: csv.Reader, column: Str) -> Moment {
  text = cell(reader, column)
  times.of_fitting(text) else fail Refusal {
    line: reader.line,
    reason: "{column} is '{text}', and not a time like 2026-03-01 or 2026-03-01 12:30",
  }
}
