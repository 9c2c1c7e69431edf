// Generated times and originals for the model in refile.tests. Their text is worked out by hand, so
// that it shares nothing with the code that reads it.

// Ticks are 12 hours apart, and the even ones are midnights. With so few, handovers, clashes and
// readings on a boundary are all common.
pub type Tick = Int where 1 <= it <= 7

// A reading is at a tick, or a microsecond to either side.
pub type Nudge = at | before | after

pub table Zone | minutes: Int | suffix: Str {
  none_given   | 0            | ""
  utc          | 0            | "Z"
  india        | 330          | "+05:30"
  alaska       | -540         | "-09:00"
}

// Returns the date and the time of day, to the minute.
fn clock_text(utc_minutes: Int, zone: Zone) -> Text {
  minutes = utc_minutes + zone.minutes
  (day, hour, minute) = (2 + minutes / 1440, minutes / 60 % 24, minutes % 60)
  "2026-03-{day.zero_pad(2)} {hour.zero_pad(2)}:{minute.zero_pad(2)}"
}

// Returns the shortest way to write a tick in the table.
pub fn table_time(tick: Int, zone: Zone) -> Text {
  (clock_text(tick * 720, zone) + zone.suffix).trim_suffix(" 00:00")
}

// What a row has after the header's last column, with commas standing for its separator.
pub table Extra | text: Str {
  nothing       | ""
  empty_cell    | ","
  quoted_empty  | ",\"\""
  two_empty     | ",,"
  space         | ", "
  number        | ",7"
}

pub data Reading { tick: Tick, nudge: Nudge = :at, zone: Zone = :utc, extra: Extra = :nothing }

// A number that's in the same order as the readings' times. A tick's is three times the tick.
pub fn Reading.instant(self) -> Int {
  3 * @tick + match @nudge {
    :before => -1
    :at => 0
    :after => 1
  }
}

pub fn Reading.time(self) -> Text {
  local = match @nudge {
    :before => clock_text(@tick * 720 - 1, @zone) + ":59.999999"
    :at => clock_text(@tick * 720, @zone).replace(" ", "T") + ":00"
    :after => clock_text(@tick * 720, @zone) + ":00.000001"
  }

  local + @zone.suffix
}

// None of these is a format's own header. The last two have run into a reading, and the others
// would pass on a file's first line.
pub table Change | header: Str {
  columns        | "received,timestamp"
  separator      | "timestamp;lat"
  capitals       | "TIMESTAMP,LAT"
  quotes         | "\u{feff}\"timestamp\",\"lat\""
  run_in         | "2026-03-03T12:00:00Z,61.2lon,timestamp,lat,dop"
  run_in_quotes  | "2026-03-03T12:0\"lat\",\"Timestamp\""
}

pub type Line =
  | reading(Reading)
  | date_only
  | cut_off
  | blank
  | header_again
  | run_in_header_again
  | other_header(Change)

pub type Lines = List<Line> where it.size <= 8

pub table Format | header: Str           | separator: Str | newline: Str {
  plain          | "timestamp,lat"       | ","            | "\n"
  southern       | "timestamp,lat"       | ","            | "\n"
  spreadsheet    | "note;Timestamp"      | ";"            | "\r\n"
  tabs           | "lat\ttimestamp\tlon" | "\t"           | "\n"
  two_times      | "sent,timestamp"      | ","            | "\r\n"
  no_times       | "time,lat"            | ","            | "\n"
}

pub data Sample {
  format: Format = :plain,
  lines: List<Line> = [],
  lacks_last_newline: Bool = false,
}

fn has_one_empty_extra(line: Line?) -> Bool {
  line is some(:reading(reading)) and reading.extra is :empty_cell | :quoted_empty
}

pub fn Sample.may_trail(self) -> Bool {
  has_one_empty_extra(@lines.first_where(line => line is not (:blank | :header_again)))
}

pub fn Sample.is_too_long(self, reading: Reading) -> Bool {
  reading.extra is not :nothing
    and not (@may_trail() and has_one_empty_extra(some(:reading(reading))))
}

// Returns the reading on a line, unless the nearest header above it is a changed one. If it's too
// long, its only time has to come first, with no sign in the next cell, as only one format has it.
pub fn Sample.dated_reading(self, at: Int) -> Reading? {
  :reading(reading) = @lines[at] else return none
  if @format is not :plain and @is_too_long(reading) { return none }

  nearest = @lines[..at].last_where(line => line is :header_again | :other_header(_))
  if nearest is some(:other_header(_)) { none } else { reading }
}

fn Format.row(self, time: Str) -> Text {
  match self {
    :plain | :no_times => "{time},61.2"
    :southern => "{time},-61.2"
    :spreadsheet => "\"a;b\";\"{time}\""
    :two_times => "2026-04-01 00:00:00,{time}"
    :tabs => "61,2\t{time}\t11,4"
  }
}

// The name and the value of each of a row's cells, apart from its time.
pub fn Format.other_cells(self) -> List<(Text, Text)> {
  match self {
    :plain | :no_times => [("lat", "61.2")]
    :southern => [("lat", "-61.2")]
    :spreadsheet => [("note", "a;b")]
    :two_times => [("sent", "2026-04-01 00:00:00")]
    :tabs => [("lat", "61,2"), ("lon", "11,4")]
  }
}

pub fn Sample.header_text(self) -> Text {
  mark = if @format is :spreadsheet { "\u{feff}" } else { "" }
  mark + @format.header + @format.newline
}

pub fn Sample.line_text(self, at: Int) -> Text {
  text = match @lines[at] {
    :reading(reading) =>
      @format.row(reading.time()) + reading.extra.text.replace(",", @format.separator)
    :date_only => @format.row("2026-03-03")
    :cut_off => copy @format.row("2026-03-03T12:00:00Z")[..12]
    :blank => " "
    :header_again => copy @format.header
    :run_in_header_again => @format.row("2026-03-03T12:00:00?") + @format.header
    :other_header(change) => copy change.header
  }

  if @lacks_last_newline and at == @lines.size - 1 { text } else { text + @format.newline }
}

pub fn Sample.text(self) -> Text {
  @header_text() + List.filled_by(@lines.size, at => @line_text(at)).join("")
}
