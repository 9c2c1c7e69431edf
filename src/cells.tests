import csv

table Part | text: Str {
  letter   | "a"
  accent   | "é"
  space    | " "
  comma    | ","
  tab      | "\t"
  quote    | "\""
  cr       | "\r"
}

fn text_of(parts: [Part]) -> Text { parts.map(part => part.text).join("") }

// The library decides which lines are filed, so this has to be able to split all of those.
test "a line is split as the csv library splits it" (parts: List<Part>, has_tabs: Bool) {
  line = text_of(parts)
  if line.is_empty() { return }

  separator: csv.Separator = if has_tabs { '\t' } else { ',' }
  rows = csv.rows(line, separator) catch _ { [] }
  expect split(line, separator) == rows.first().map(row => row.map(cell => copy cell.bytes))
}

test "any cells are read back as they were written" (first: Cell, others: List<Cell>) {
  var line = List<u8>()
  add_line(edit line, [first] + others)
  expect line.pop() == '\n'
  expect split(line, ',') == [first] + others
}

test "only a cell with a comma, a quote or a CR is quoted" {
  var line = List<u8>()
  add_line(edit line, ["", "\u{feff}a;\t b", "a,b", `a"b`, "a\rb"].map(cell => copy cell.bytes))
  expect line == ",\u{feff}a;\t b,\"a,b\",\"a\"\"b\",\"a\rb\"\n"
}
