import csv

table Part | text: Str {
  letter   | "a"
  accent   | "é"
  space    | " "
  comma    | ","
  tab      | "\t"
  quote    | "\""
  cr       | "\r"
}

fn text_of(parts: [Part]) -> Text { parts.map(part => part.text).join("") }

test "a line is split as the csv library splits it" (parts: List<Part>, has_tabs: Bool) {
  line = text_of(parts)
  if line.is_empty() { return }

  separator: csv.Separator = if has_tabs { '\t' } else { ',' }
  rows = csv.rows(line, separator) catch _ { [] }
  found = split(line, separator)
  expect found?.list() == rows.first().map(row => row.map(cell => copy cell.bytes))

  if found is some(cells) {
    expect cells.size == rows[0].size and cells.peek(cells.size) is none
    for at, cell in rows[0] { expect cells.peek(at) == cell.replace(`"`, `""`).bytes }
    expect cells.ends_in_separator() == (rows[0].size > 1 and rows[0].last() == "")
  }
}

test "any cells are read back as they were written" (first: Cell, others: List<Cell>) {
  var line = List<u8>()
  add_line(edit line, [first] + others)
  expect line.pop() == '\n'
  expect split(line, ',')?.list() == [first] + others
}

test "only a cell with a comma, a quote or a CR is quoted" {
  var line = List<u8>()
  add_line(edit line, ["", "\u{feff}a;\t b", "a,b", `a"b`, "a\rb"].map(cell => copy cell.bytes))
  expect line == ",\u{feff}a;\t b,\"a,b\",\"a\"\"b\",\"a\rb\"\n"
}
