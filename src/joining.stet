// Turns one collar's readings at one instant into rows of a track.
import ./cells { Cell }

// A cell for each of the track's columns after the first four.
pub type Values = List<Cell>

pub table Flag | text: Str {
  joined       | ""
  capture      | "capture"
  conflict     | "conflict"
  damaged      | "damaged"
}

pub data Row { flag: Flag, values: Values }

// A reading is none if its line is damaged.
spec fn Row.accounts_for(self, reading: Values?) -> Bool {
  values = reading else return @flag == :damaged
  match @flag {
    :joined | :capture => is_part_of(values, @values)
    :conflict => values == @values
    :damaged => false
  }
}

spec fn is_part_of(part: Values, whole: Values) -> Bool {
  part.size == whole.size
    and every column in 0..part.size { part[column].size == 0 or part[column] == whole[column] }
}

// Whether `row` has no value that isn't in the same column of a reading.
spec fn comes_from(row: Values, readings: [Values]) -> Bool {
  every column in 0..row.size {
    row[column].size == 0 or any reading in readings { reading.get(column) == row[column] }
  }
}

spec fn disagree(a: Values, b: Values) -> Bool {
  any column in 0..min(a.size, b.size) {
    a[column].size > 0 and b[column].size > 0 and a[column] != b[column]
  }
}

spec fn have_conflict(readings: [Values]) -> Bool {
  any a in readings {
    any b in readings { disagree(a, b) }
  }
}

// `sound` has the readings that aren't damaged, in the order that they were met.
pub fn rows_of(sound: [Values], has_damaged: Bool, is_recovering: Bool, width: Size) -> List<Row> {
  require sound.all(reading => reading.size == width)

  // Each reading is accounted for by exactly one row.
  claim every reading in sound { result.count(row => row.accounts_for(reading)) == 1 }
  claim result.count(row => row.accounts_for(none)) == Int(has_damaged)

  // There's no other row, and no other value.
  claim every row in result {
    if row.flag == :damaged {
      every cell in row.values { cell.size == 0 }
    } else {
      comes_from(row.values, sound) and any reading in sound { row.accounts_for(reading) }
    }
  }

  claim every row in result {
    row.values.size == width
      and (row.flag == :damaged or (row.flag == :conflict) == have_conflict(sound))
  }

  // A row is flagged `capture` just when it's in a recovery and would otherwise have no flag.
  claim every row in result {
    (row.flag == :capture) == (is_recovering and row.flag != :damaged and not have_conflict(sound))
  }

  var rows = sound_rows(sound, is_recovering, width)
  if has_damaged {
    rows.push(Row { flag: :damaged, values: List.filled(width, Cell()) })
  }

  rows
}

// So a recovery never costs an analyst a row or a value, or hides a conflict or a damaged line.
pub proof fn recovery_changes_only_empty_flags(sound: [Values], has_damaged: Bool, width: Size) {
  require sound.all(reading => reading.size == width)
  claim rows_of(sound, has_damaged, true, width)
    == rows_of(sound, has_damaged, false, width)
      .map(row => if row.flag == :joined { Row { ..row, flag: :capture } } else { row })
}

fn sound_rows(readings: [Values], is_recovering: Bool, width: Size) -> List<Row> {
  proved require every reading in readings { reading.size == width }

  if readings.is_empty() { return [] }
  if joined(readings, width) is some(values) {
    return [Row { flag: if is_recovering { :capture } else { :joined }, values }]
  }

  Set.of(readings).map(values => Row { flag: :conflict, values })
}

// Returns none if a column has two different values.
fn joined(readings: [Values], width: Size) -> Values? {
  proved require every reading in readings { reading.size == width }
  claim (result is none) == have_conflict(readings)
  claim if result is some(row) {
    row.size == width
      and comes_from(row, readings)
      and every reading in readings { is_part_of(reading, row) }
  }

  var row = List.filled(width, Cell())
  for done, reading in readings {
    invariant every earlier in readings[..done] { is_part_of(earlier, row) }

    if not fill_in(edit row, reading) { return none }
  }

  row
}

// Returns false if `reading` has a value where `row` has another.
fn fill_in(edit row: Values, reading: Values) -> Bool {
  proved require row.size == reading.size
  claim result == not disagree(old row, reading)
  claim row.size == reading.size
  claim if result {
    every column in 0..row.size {
      row[column] == if reading[column].size == 0 { (old row)[column] } else { reading[column] }
    }
  }

  for column, value in reading {
    if value.is_empty() or value == row[column] { continue }
    if not row[column].is_empty() { return false }
    row[column] = value
  }

  true
}
