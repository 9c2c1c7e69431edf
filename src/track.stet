// Gathers one animal's readings from its originals, and writes them out in order of time.
import io
import time
import ./cells { Cell }
import ./columns { Column, columns_of }
import ./joining { Row, Values }
import ./lines { Header }
import ./periods { Schedule }
import ./scan { Scan }
import ./shares { Sums }

pub const first_columns: List<Text> = ["animal", "collar", "time_utc", "flag"]

pub type Track {
  animal: Text,
  // The columns after the first four, each with its first spelling.
  columns: Map<Column, Cell> = Map(),
  sources: List<Source> = [],
  readings: List<Reading> = [],
}

// What one original gave. `positions` says which of the track's columns each of its own is.
data Source {
  collar: Text,
  header: Header,
  positions: List<Int>,
  may_trail: Bool = false,
  text: List<u8> = [],
}

// A line of a source's `text`. It's only split when its rows are written, as cells take more room.
data Reading { time: Moment, source: Size, start: Size, end: Size, is_recovering: Bool }

pub data Tally { readings: Int, rows: Int = 0, flagged: Int = 0 }

pub fn Track.new(animal: Str) -> Track { Track { animal } }

// Adds the animal's readings from an original that has some, here and to `taken`. The order of
// these calls is the order in which columns and conflicting rows are met.
pub fn Track.add(edit self, collar: Str, schedule: Schedule, take scan: Scan, edit taken: Sums) {
  var source = Source {
    collar,
    header: scan.header(),
    positions: @add_columns(scan.header().names),
  }

  scan.each_dated(dated => {
    if schedule.wearer_at(dated.time) is some(wearer) and wearer.animal == @animal {
      taken.add(dated, wearer)
      start = source.text.size
      source.text.extend(dated.line)
      source.may_trail = dated.may_trail
      @readings.push(Reading {
        time: dated.time,
        source: @sources.size,
        start,
        end: source.text.size,
        is_recovering: wearer.is_recovering,
      })
    }
  })

  @sources.push(source)
}

fn Track.add_columns(edit self, names: [Cell]) -> List<Int> {
  var positions = List<Int>()
  for at, column in columns_of(names) {
    _ = @columns.get_or_insert(column, names[at])
    positions.push(@columns.position(column) else panic("it was just added"))
  }

  positions
}

// Returns the contents of the track's file.
pub fn Track.finish(take self) -> (List<u8>, Tally) {
  var contents = List<u8>(), tally = Tally { readings: @readings.size }
  cells.add_line(edit contents, first_columns.map(name => copy name.bytes) + @columns.values())

  var readings = take @readings
  readings.sort_by(reading => (reading.time, @sources[reading.source].collar[..]))
  for group in readings.chunks_by(reading => (reading.time, @sources[reading.source].collar[..])) {
    (collar, instant) = (@sources[group[0].source].collar[..], time_text(group[0].time))
    sound = group.filter_map(reading => @sources[reading.source].values_of(reading, @columns.size))
    has_damaged = sound.size < group.size
    for row in take joining.rows_of(sound, has_damaged, group[0].is_recovering, @columns.size) {
      tally.rows += 1
      tally.flagged += Int(row.flag != :joined)
      first: List<Cell> = [@animal.bytes, collar.bytes, instant.bytes, row.flag.text.bytes]
      cells.add_line(edit contents, first + row.values)
    }
  }

  (contents, tally)
}

// Returns none if the line is damaged.
fn Source.values_of(self, reading: Reading, width: Size) -> Values? {
  own = try @header.values_in(@text[reading.start..reading.end], @may_trail)
  var values = List.filled(width, Cell())
  for at, value in take own { values[@positions[at]] = value }
  values
}

fn time_text(instant: Moment) -> Text {
  time.Timestamp.of(instant).format_fixed(if instant.micros() % 1_000_000 == 0 { 0 } else { 6 })
}
