// Tells whether the originals still hold all that's in an outdated track.
import io
import ./cells { Cell }
import ./columns { Column, columns_of }
import ./joining { Flag }
import ./line_reader { buffer_line }
import ./periods { Span }
import ./scan { Scan }
import ./times
import ./track { first_columns }

pub type OldTrack {
  columns: Set<Column>,
  // What hasn't been found in an original yet, by collar.
  unfound: Map<Text, Set<Item>> = Map(),
}

// A value, in a column that's given by its position. A row with no values only says that there was
// a reading at its time.
data Item { time: Moment, value: (Int, Cell)? }

// Returns none if the file has anything that a track of this animal wouldn't.
pub fn OldTrack.read(file: io.File, animal: Str) -> OldTrack? {
  var reader = file.reader()

  // Someone's own file may be huge and have no lines.
  start = first_columns.join(",")
  _ = reader.fill(start.size)
  if not reader.buffered().starts_with(start) { return none }

  header = try next_row(edit reader)
  if header.first_items(first_columns.size).join(",") != start { return none }

  var old_track = OldTrack { columns: Set.of(columns_of(header[first_columns.size..])) }
  while reader.fill(1) > 0 {
    row = try next_row(edit reader)
    if row is [[]] { continue }  // An editor may have added a blank line.
    if row.size != header.size or not old_track.add_row(row, animal) { return none }
  }

  old_track
}

fn next_row(edit reader: io.Reader) -> List<Cell>? {
  size = buffer_line(edit reader)
  line = reader.buffered()[..size]
  row = cells.split(line.strip_suffix("\r\n") else line.strip_suffix("\n") else line, ',')?.list()
  reader.skip(size)
  row
}

// Returns false if the first four cells aren't ones that we'd write.
fn OldTrack.add_row(edit self, row: [Cell], animal: Str) -> Bool {
  [name, collar, instant, flag, ..] = row else return false
  time = times.of_reading(instant) else return false
  if name != animal or not Flag.all.any(known => known.text == flag) { return false }

  edit items = @unfound.get_or_insert(collar.utf8() else return false, Set())
  values = row[first_columns.size..]
  if values.all(value => value.is_empty()) { _ = items.put(Item { time, value: none }) }
  for column, value in values {
    if not value.is_empty() { _ = items.put(Item { time, value: (column, value) }) }
  }

  true
}

pub fn OldTrack.collars(self) -> List<Text> { @unfound.keys() }

pub fn OldTrack.is_found_for(self, collar: Str) -> Bool { @unfound[collar].is_empty() }

pub fn OldTrack.is_all_found(self) -> Bool { @unfound.all((_, items) => items.is_empty()) }

// The times of what's still to be found for one collar, in order.
pub type Sought { times: List<Moment> }

pub fn OldTrack.sought(self, collar: Str) -> Sought {
  Sought { times: @unfound[collar].map(item => item.time).sorted() }
}

pub fn Sought.meets(self, span: Span) -> Bool {
  // Most of a long original's lines are other animals', and needn't be searched for.
  [first, ..] = @times else return false
  if span.last < first or @times[@times.size - 1] < span.first { return false }

  @times[@times.partition_point(time => time < span.first)] <= span.last
}

type AllFound {}

// Crosses off what one of this collar's originals holds.
pub fn OldTrack.look_in(edit self, collar: Str, sought: Sought, take scan: Scan) {
  header = copy scan.header()
  positions = columns_of(header.names).map(column => @columns.position(column))
  edit items = @unfound[collar]
  scan.each_dated(dated => {
    if items.is_empty() { fail AllFound {} }

    time = dated.time
    if not sought.meets(Span { first: time, last: time }) { return }

    _ = items.swap_remove(Item { time, value: none })
    values = header.values_in(dated.line, dated.may_trail) else return
    for at, value in take values {
      if positions[at] is some(column) {
        _ = items.swap_remove(Item { time, value: (column, value) })
      }
    }
  }) catch AllFound(_) {}
}
