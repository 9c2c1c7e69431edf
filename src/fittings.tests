import ./times

const header = "collar,animal,fitted,removed\n"

// Returns who wore the collar at that time, and for which time, as in "Luna 2".
fn wearer(table: Str, collar: Str, at: Str) -> Text {
  fittings = parse(table)
  schedule = fittings.get(collar) else panic("the collar is in the table")
  time = times.of_fitting(at) else panic("that's a time")
  if schedule.place_at(time) is :worn(worn) { "{worn.animal} {worn.number}" } else { "nobody" }
}

fn refusal(table: Str) -> Text {
  _ = parse(table) catch e { return "{e.line}: {e.reason}" }
  "accepted"
}

test "an animal's periods with a collar are numbered by time, whatever the order of the rows" {
  table =
    header + "C1,Luna,2026-05-01,\nC1,Rex,2026-03-01,2026-04-01\nC1,Luna,2026-01-01,2026-03-01"
  expect wearer(table, "C1", "2026-02-01") == "Luna 1"
  expect wearer(table, "C1", "2026-03-01") == "Rex 1"
  expect wearer(table, "C1", "2026-04-01") == "nobody"
  expect wearer(table, "C1", "9999-12-31") == "Luna 2"
}

test "a spreadsheet's table is read" {
  table = "\u{feff}Animal;Notes; Collar;Fitted;Removed\r\n Åsa ;\"a;\nb\";007;2026-01-01 08:15;\r\n;;;;\r\n"
  expect wearer(table, "007", "2026-01-01 08:15") == "Åsa 1"
}

test "other columns may share a name" {
  table = "collar,animal,fitted,vet,removed,{each("vet", "Vet")}\nC1,Luna,2026-01-01,Ann,,Bo"
  expect refusal(table) == "accepted"
}

test "a blank line needn't have a cell for each column" {
  expect refusal(header + "C1,Luna,2026-01-01,\n{each(" ", ",,")}\n") == "accepted"
}

const long_note = "\"Female, adult\nZoletil, 5 ml\nLame, left leg\""

test "notes and blank lines don't settle the separator" {
  table = each(
    "collar;animal;fitted;removed;notes\nC1;Luna;2026-03-02;;{long_note}\n",
    "collar;animal;fitted;removed;notes (sex, age, weight, drug, dose, vet)\n"
      + "C1;Luna;2026-03-02;;F, 3, 35, Zoletil, 5 ml, Kari\n",
    header + "\t\n\t\nC1,Luna,2026-03-02,\n",
  )
  expect refusal(table) == "accepted" and wearer(table, "C1", "2026-03-05") == "Luna 1"
}

test "a table with notes is refused by the name of the column that it lacks" {
  expect refusal("collar;animal;fitted;notes\nC1;Luna;2026-03-02;{long_note}\n")
    == "1: there's no column called removed"
}

type OtherName = Text where ["", "vet", " Vet", "collar size"].has(it)
type OtherColumns = List<(u8, OtherName)> where it.size <= 4
type BlankLines = List<(u8, u8)> where it.size <= 3

test "other columns and blank lines make no difference" (others: OtherColumns, blanks: BlankLines) {
  plain = header + "C1,Luna,2026-01-01,2026-02-01\nC1,Rex,2026-02-01,"
  var rows = plain.lines().map(line => line.split(',').map(cell => copy cell))
  for (position, name) in others {
    for number, edit row in rows {
      row.insert(position % (row.size + 1), if number == 0 { name } else { "2026-01-15" })
    }
  }

  for (position, width) in blanks {
    rows.insert(1 + position % rows.size, List.filled(width % 8, copy " "))
  }

  expect parse(rows.map(row => row.join(",")).join("\n")) == parse(plain)
}

type Separator = u8 where it is ',' | ';' | '\t' | '|'
type Few = Int where 0 <= it <= 5

// Some lines of text, each with `marks` of what could be a separator.
data Note { mark: Separator, marks: Few, more_lines: Few }

fn Note.cell(self, separator: Separator) -> Text {
  line = "a{Char(@mark)}".repeat(@marks) + "b"
  text = List.filled(1 + @more_lines, line).join("\n")
  if text.has(separator) or text.has('\n') { "\"{text}\"" } else { text }
}

// `at` is the position of the column of notes, and `notes` has its name first.
data NotedTable { separator: Separator, at: Few, notes: [Note; 3], blank_lines: Few, tabs: Few }

fn NotedTable.text(self, without: Int?) -> Text {
  lines = ["collar,animal,fitted,removed", "C1,Luna,2026-01-01,2026-02-01", "C1,Rex,2026-02-01,"]
  var text = ""
  for number, line in lines {
    var cells = line.split(',').map(cell => copy cell)
    if without is some(column) { _ = cells.remove(column) }
    cells.insert(@at % (cells.size + 1), @notes[number].cell(@separator))
    text.add(cells.join("{Char(@separator)}") + "\n")
    text.add("{"\t".repeat(@tabs)}\n".repeat(@blank_lines))
  }

  text
}

test "whatever its separator, notes and blank lines, a table is read by its header" (
  table: NotedTable,
) {
  plain = header + "C1,Luna,2026-01-01,2026-02-01\nC1,Rex,2026-02-01,"
  expect parse(table.text(without: none)) == parse(plain)
  for at, column in ["collar", "animal", "fitted", "removed"] {
    expect refusal(table.text(without: at)) == "1: there's no column called {column}"
  }
}

test "a header that has its columns by two separators is accepted with either" {
  row = each("C1,Luna,2026-01-01,,", "a;C1;Luna;2026-01-01;")
  table = "collar,animal,fitted,removed,a;collar;animal;fitted;removed\n{row}\n"
  expect wearer(table, "C1", "2026-02-01") == "Luna 1"
}

expect refusal(header) == "accepted"
expect refusal(header + "C1,Luna,2026-01-01,\nC2,Luna,2026-01-01,") == "accepted"

test "a collar can't be on two animals at once, or twice on one" {
  animal = each("Rex", "Luna")
  expect refusal(header + "C1,{animal},2026-02-01,\nC1,Luna,2026-01-01,2026-02-01 00:00:01")
    == "2: collar C1 is fitted to {animal} at 2026-02-01T00:00:00Z, while line 3 still has it on Luna"
}

test "a removal has to come after its fitting" {
  expect refusal(header + "C1,Luna,2026-02-01,{each("2026-02-01", "2026-01-31")}")
    == "2: the removal isn't later than the fitting"
}

test "a name can't lead to another folder" {
  name = each("", "..", "../up", "a/b", "a\tb")
  expect refusal(header + "C1,{name},2026-01-01,") == "2: animal '{name}' can't be a folder's name"
  expect refusal(header + "{name},Rex,2026-01-01,") == "2: collar '{name}' can't be a folder's name"
}

test "a name is at most 255 bytes, and can't be hidden" {
  expect refusal(header + "C1,{"a".repeat(255)},2026-01-01,") == "accepted"
  name = each("å".repeat(128), ".Rex")
  expect refusal(header + "C1,{name},2026-01-01,") == "2: animal '{name}' can't be a folder's name"
}

test "names that differ in case are different animals and collars" {
  table = header + "C1,Rex,2026-01-01,2026-02-01\nC1,rex,2026-02-01,\nc1,Luna,2026-01-01,"
  expect wearer(table, "C1", "2026-02-01") == "rex 1"
  expect wearer(table, "c1", "2026-02-01") == "Luna 1"
}

test "a clash is found between rows that are far apart, identical or in other time zones" {
  rows = each(
    "C1,Luna,2026-01-01,\nC2,Bo,2026-01-02,\nC1,Rex,9999-12-30,9999-12-31",
    "C1,Luna,2026-01-01,\n\nC1,Luna,2026-01-01,",
    "C1,Luna,2026-01-01,2026-02-01 12:00\n,,,\n C1 ,Rex,2026-02-01 12:30+01:00,",
  )
  expect refusal(header + rows).starts_with("4: collar C1 is fitted to")
}

test "a malformed table is refused" {
  expect refusal("") == "1: there's no column called collar"
  expect refusal("collar,animal,fitted\n") == "1: there's no column called removed"
  expect refusal("collar,animal,fitted,removed,Removed\n").starts_with("1: ")
  expect refusal(header + "C1,Luna,2026-01-01\n").starts_with("2: ")
  expect refusal(header + "C1,Luna,2026-01-01,,2026-02-01\n").starts_with("2: ")
  expect refusal(header + "C1,Luna,2026-01-01,lost\n")
    == "2: removed is 'lost', and not a time like 2026-03-01 or 2026-03-01 12:30"
}

const header_with_hours = "collar,animal,fitted,removed,recovery_hours\n"

fn recoveries(table: Str) -> List<Duration> {
  parse(table)["C1"].periods.map(period => period.recovery)
}

test "the hours are one to four digits, and an empty cell means 0" {
  (cell, hours) =
    each(("", 0), ("  ", 0), ("0", 0), ("7", 7), (" 02 ", 2), (`"0024"`, 24), ("9999", 9999))
  expect recoveries(header_with_hours + "C1,Luna,2026-01-01,,{cell}") == [1h * hours]
}

test "a table with no column of hours has no recoveries" {
  expect recoveries(header + "C1,Luna,2026-01-01,") == [0s]
}

test "the column of hours is matched as the others are, and each row keeps its own" {
  table = "\u{feff} Recovery_HOURS ;collar;animal;fitted;removed\r\n"
    + "6;C1;Rex;2026-02-01;\r\n48;C1;Luna;2026-01-01;2026-02-01\r\n"
  expect recoveries(table) == [48h, 6h]
}

test "any other hours are refused" {
  cell =
    each("1.5", "10000", "00001", "-1", "-0", "+1", "1 2", "1_0", "1e2", "24h", "٢٤", "2\t", "\t")
  expect refusal(header_with_hours + "C1,Luna,2026-01-01,,24\n\nC2,Rex,2026-01-01,,{cell}")
    == "4: recovery_hours is '{cell}', and not a whole number of one to four digits"
}

test "the column of hours may appear only once" {
  expect refusal("collar,animal,fitted,removed,recovery_hours,RECOVERY_HOURS\n")
    == "1: there's more than one column called recovery_hours"
}
