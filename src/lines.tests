import ./body { Body }
import ./columns { columns_of }

const noon = "2026-03-01T12:00:00Z"

fn body_below(header: Str) -> Body {
  Body.new(Header.parse(header, "timestamp") else panic("that's a header"))
}

fn read(header: Str, line: [u8]) -> Line {
  var body = body_below(header)
  body.read(line)
}

fn is_at_noon(line: Line) -> Bool {
  line == :reading(times.of_reading(noon) else panic("a time"))
}

expect is_at_noon(read("timestamp", noon))
expect is_at_noon(read("\u{feff}Timestamp,lat\r", "{noon},61.2\r"))
expect is_at_noon(read("lat; timestamp\r", "61,2; {noon}\r"))
expect is_at_noon(read("received\ttimestamp", "2026-04-01T00:00:00Z\t{noon}"))
expect is_at_noon(read(`"note","timestamp"`, "\"a, \"\"b\"\"\",\"{noon}\""))

test "other cells needn't be UTF-8" {
  expect is_at_noon(read("heat,timestamp,unit", concat([each("4", `"4"`), ",{noon},", [0xb0]])))
  expect is_at_noon(read("timestamp,heat", concat(["{noon},", each("4", `"4"`), ",", [0xb0]])))
}

test "a reading may have one byte-order mark, or two if it has quotes" {
  (marks, rest, is_dated) =
    each((1, "61", true), (2, "61", false), (2, `"61"`, true), (3, `"61"`, false))
  expect is_at_noon(read("timestamp,lat", "{"\u{feff}".repeat(marks)}{noon},{rest}")) == is_dated
}

test "a blank line or a repeated header isn't a reading" {
  expect read("lat,timestamp", each("", " \r", "lat,timestamp\r")) == :filler
}

test "a damaged line is a reading with no time" {
  line = each("61.2", "61.2,", "61.2,2026-03-01T12", "\"61.2,{noon}", "1,{noon},\r2,{noon},")
  expect read("lat,timestamp,note", line) == :reading(none)
}

test "a reading that has run into a repeated header isn't taken for filler" {
  expect read("timestamp,lat", "timestamp,lat{noon},61.2") == :reading(none)
}

test "a line may have too few cells, or too many if its one time is first and is whole" {
  expect is_at_noon(read("timestamp,lat", each(noon, "{noon},61.2,", "{noon},61.2,11.4")))
  expect is_at_noon(read("timestamp,lat", each("{noon},61.2,-11.4", "{noon},\"a,b\",+1:")))
  expect is_at_noon(read("timestamp,lat", each("{noon},-61.2", "{noon},-61.2,")))
  expect is_at_noon(read("timestamp,received,lat", "{noon},2026-04-01T00:00:00Z"))
}

test "any other line with too many cells is undated" {
  (header, line) = each(
    ("lat,timestamp", "61.2,{noon},7"),
    ("timestamp,lat", "{noon},61.2,2026-04-01 00:00:00"),
    ("timestamp,lat", "{noon},-61.2,7"),
    ("timestamp,lat", "{noon},+02,7"),
    ("timestamp,lat", "{noon},\"a,b:c\",7"),
  )
  expect read(header, line) == :reading(none)
}

test "a column with a similar name isn't the column of times" {
  expect is_at_noon(read("timestamp_sent,gps_timestamp,timestamp", "2026-04-01T00:00:00Z,,{noon}"))
}

test "a header needs one column of times" {
  line = each("", "time,lat", "timestamp,timestamp", "timestamp,lat\r{noon},1\r")
  expect Header.parse(line, "timestamp") is none
}

test "the column of times is found in any case and place, however its name is quoted" {
  (line, name) = each(
    ("lat,TimeStamp", "timestamp"),
    ("Tilt,tilt,timestamp", "TIMESTAMP"),
    (`"time ""GMT""",lat`, `time "GMT"`),
    ("lat,время", "время"),
    ("lat,", ""),
  )
  expect Header.parse(line, name) is not none
}

test "an empty line isn't a header, even for a column of times with no name" {
  expect Header.parse(each("", "\r\n", "\u{feff}", "\u{feff}\u{feff}\n"), "") is none
}

// The Kelvin sign is a capital k, and a sharp s isn't two letters.
const spellings: List<List<Text>> = [
  ["t", "T"],
  ["č", "Č", "c"],
  ["k", "K", "\u{212a}"],
  ["σ", "ς", "Σ"],
  ["ß", "ẞ", "ss"],
]

// Each letter has its row of `spellings`, and then its choice in each of two names.
type Letters = List<(u8, [u8; 2])> where 1 <= it.size <= 3

test "the column of times matches just the names that a track's column would" (letters: Letters) {
  names = List.filled_by(
    2,
    name => letters
      .map(((letter, choices)) => {
        row = spellings[letter % spellings.size]
        copy row[choices[name] % row.size]
      })
      .join(""),
  )

  do_match = columns_of([names[0].bytes]) == columns_of([names[1].bytes])
  for others in [copy "lat".bytes, [0xb0]] {
    expect (Header.parse(concat([others, ",", names[0]]), names[1]) is not none) == do_match
  }
}

// A file's columns, apart from the one with the readings' times.
table Column | title: Str | cell: Str {
  number     | "lat"      | "61.25"
  empty      | "note"     | ""
  received   | "received" | "2026-04-01 00:00:00"
}

type Columns = List<Column> where it.size <= 3
type Separator = u8 where it is ',' | ';' | '\t'

data Layout {
  before: Columns,
  after: Columns,
  separator: Separator,
  is_quoted: Bool,
  rows_end_in_separator: Bool,
}

fn Layout.line(self, time: Str, cell: fn(Column) -> Text) -> Text {
  cells = @before.map(cell) + [copy time] + @after.map(cell)
  cells.map(text => if @is_quoted { "\"{text}\"" } else { copy text }).join("{Char(@separator)}")
}

fn Layout.header(self) -> Text { @line("timestamp", column => column.title) }

fn Layout.row(self, time: Str) -> Text {
  // A header with one column shows no separator, so its file is taken to have commas.
  separator = if @before.is_empty() and @after.is_empty() { u8(',') } else { @separator }
  @line(time, column => column.cell) + if @rows_end_in_separator { "{Char(separator)}" } else { "" }
}

// Reads a damaged line below a sound row. Unless it ends in an empty cell, which a file's first
// line is trusted about, it has to be read in the same way when it comes first.
fn Layout.read_damaged(self, line: Str) -> Line {
  var body = body_below(@header())
  expect is_at_noon(body.read(@row(noon)))
  result = body.read(line)

  if not line.trim_suffix(`""`).ends_with("{Char(@separator)}") {
    expect read(@header(), line) == result
  }

  result
}

test "a whole row is read at its own time, whatever its other columns hold" (layout: Layout) {
  expect is_at_noon(read(layout.header(), layout.row(noon)))
}

test "spaces around a time are ignored, with or without quotes on its line" (layout: Layout) {
  for padded in [" {noon}", "{noon} ", "  {noon}  "] {
    expect is_at_noon(read(layout.header(), layout.row(padded)))
  }
}

test "wherever a line is cut off, the next reading is never lost or given another's time" (
  layout: Layout,
) {
  earlier = layout.row("2026-02-01 08:00:00")
  for size in 1..=earlier.size {
    line = layout.read_damaged(earlier[..size] + layout.row(noon))
    expect line == :reading(none) or (is_at_noon(line) and not earlier[..size].contains("08:00:00"))
  }

  header = layout.header()
  for size in 1..=header.size {
    expect Header.parse(header[..size] + layout.row(noon), "timestamp") is none
  }
}

test "wherever a download is cut off, nothing below the next one's changed header is dated" (
  layout: Layout,
  position: u8,
  is_quoted: Bool,
  has_capitals: Bool,
) {
  // The next download has the same columns, but may put its time elsewhere.
  var names = (layout.before + layout.after).map(column => copy column.title)
  if names.is_empty() { return }  // A lone name is never a whole cell once it has run in.
  names.insert(position % (names.size + 1), if has_capitals { "TIMESTAMP" } else { "timestamp" })
  header =
    names.map(name => if is_quoted { "\"{name}\"" } else { name }).join("{Char(layout.separator)}")
  if header == layout.header() { return }

  (cut, sound) = (layout.row("2026-02-01 08:00:00"), layout.row(noon))
  for size in 1..=cut.size {
    var body = body_below(layout.header())
    expect is_at_noon(body.read(sound))
    for line in [cut[..size] + header, sound, cut[..size] + layout.header(), sound] {
      expect body.read(line) == :reading(none)
    }

    expect body.read(layout.header()) == :filler and is_at_noon(body.read(sound))
  }
}

test "a damaged line is a changed header if it has the time's name, and any name as a cell" {
  header = "čas,\"lat; deg\",lon,,Höhe"
  (line, is_changed) = each(
    ("{noon},1,2,3,4čas,lon", true),
    ("{noon},1,2,3,4ČAS,x, \" HÖHE\" \r\n", true),
    ("{noon},\"1,x,čas,y", true),
    ("{noon},1\"čas\",\"lat; deg\"", true),
    ("2026-03čas;x;lon", true),
    ("2026-03čas\tlon", true),
    ("{noon},1,2,3,4{header.upper_ascii()}", true),
    ("{noon},1,2,3,4{header},x", true),
    ("{noon},1,2,3,4{header}\r\n", false),
    ("{noon},1,2,3,4čas,,\"\", ", false),
    ("{noon},1,2,3,4čas,longitude,a lon", false),
    ("{noon},1,2,3,4time,lon", false),
    ("{noon},čas,lon,3,4", false),
    ("{noon},čas,lon,3,4,", false),
  )
  var body = Body.new(Header.parse(header, "Čas") else panic("that's a header"))
  expect is_at_noon(body.read("{noon},1,2,3,4,"))

  _ = body.read(line)
  expect is_at_noon(body.read("{noon},1,2,3,4")) != is_changed
}

test "a header that has run in is noticed among bytes that aren't UTF-8, and past a mebibyte" {
  var body = body_below("timestamp,lat")
  filling = List.filled(each(1, max_header_size), u8(0xff))
  expect body.read(concat(["{noon},", filling, "lat,timestamp"])) == :reading(none)
  expect body.read("{noon},61.2") == :reading(none)
}

// All of these are noon.
table Spelling | text: Str {
  utc          | "2026-03-01T12:00:00Z"
  ahead        | "2026-03-01T17:45:00+05:45"
  behind       | "2026-03-01T04:00:00-08"
  fraction     | "2026-03-01T14:00:00.000+02:00"
}

test "wherever a stray separator is, a reading is never given a wrong time" (layout: Layout) {
  for spelling in Spelling.all {
    row = layout.row(spelling.text)
    for at in 0..=row.size {
      line = layout.read_damaged("{row[..at]}{Char(layout.separator)}{row[at..]}")
      expect line == :reading(none) or is_at_noon(line)
    }
  }
}

test "neither a stray separator nor a cut-off line gives a failed fix a time" (layout: Layout) {
  // A line that has only tabs is filler.
  (earlier, failed) = (layout.row(noon), layout.row(""))
  for at in 0..=failed.size {
    line = layout.read_damaged("{failed[..at]}{Char(layout.separator)}{failed[at..]}")
    expect line is :reading(none) | :filler
  }

  for size in 1..=earlier.size {
    line = layout.read_damaged(earlier[..size] + failed)
    expect line is :reading(none) | :filler
      or (is_at_noon(line) and earlier[..size].contains("12:00:00"))
  }
}

test "a file's first line that isn't filler settles whether any may have one more, empty cell" {
  (header, row) = ("received,timestamp", "2026-04-01 00:00:00,{noon}")
  (first, allows) = each(
    ("{row},", true),
    ("{row},\r\n", true),
    (`"a,b",,""`, true),
    (row, false),
    ("{row},,", false),
    ("{row}, ", false),
    ("{row},7", false),
    (`"a,b",`, false),
    (`"a,b,`, false),
    ("timestamp,received", false),
    ("timestamp,received,", true),
  )
  var body = body_below(header)
  for line in [" ", header, first, header] { _ = body.read(line) }

  for extra in ["", ",", ",,", ",7", ", ", `,""`, `,""""`, `,","`, ""] {
    line = body.read("{row}{extra}")
    if extra == "" or (allows and extra is "," | `,""`) {
      expect is_at_noon(line)
    } else {
      expect line == :reading(none)
    }
  }
}

fn shown(row: [Cell]) -> Text { row.map(cell => cell.utf8_lossy()).join("|") }

test "a header's names leave out its column of times" {
  line = each("a;Timestamp; B \r\n", "\u{feff}\u{feff}\"a\",\" B\",timestamp")
  expect shown(body_below(line).header.names) == "a|B"
}

test "a line has a value for each name, unless it has too many cells" {
  (line, may_trail, values): (Text, Bool, Str?) = each(
    ("1,{noon},2\r\n", false, "1|2"),
    ("\u{feff}\u{feff}\" a,\"\"b\"\" \",{noon}, \t2 ", false, "a,\"b\"|\t2"),
    ("1,{noon}", false, "1|"),
    ("1,{noon},2,", true, "1|2"),
    ("1,{noon},2,\"\"", true, "1|2"),
    ("1,{noon},2,", false, none),
    ("1,{noon},2, ", true, none),
    ("1,{noon},2,,", true, none),
  )
  expect body_below("a,timestamp,b").header.values_in(line, may_trail).map(shown) == values
}

test "whatever is around a time, a line that's dated can be split" (before: Noise, after: Noise) {
  (names, cell) = each(("a,timestamp,b", ",{noon},"), ("timestamp,a,b", "{noon},"))
  header = body_below(names).header
  line = concat([before.flat_map(Odd.bytes), cell, after.flat_map(Odd.bytes)])
  if header.time_in(line, false) is not none {
    expect header.cells_in(line) is not none
    expect header.values_in(line, false) is none | some([_, _])
  }
}

type Odd = mark | quote | comma | cr | space | not_utf8
type Noise = List<Odd> where it.size <= 4

fn Odd.bytes(self) -> List<u8> {
  match self {
    :mark => [0xef, 0xbb, 0xbf]
    :quote => ['"']
    :comma => [',']
    :cr => ['\r']
    :space => [' ']
    :not_utf8 => [0xe2]
  }
}
