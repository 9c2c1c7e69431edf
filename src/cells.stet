// Reads and writes one line of CSV as bytes. The csv library only takes UTF-8, and collars needn't
// write that.

pub type Cell = List<u8>

// A line whose quotes are all in place. Most lines are only asked for their size and their time, so
// no cell is copied until it's needed.
pub type Cells { line: [u8], separator: u8, pub readonly size: Int }

const quote_or_cr = ascii_set("\"\r")

// Returns none if a quote or a CR is out of place.
pub inline fn split(line: [u8], separator: u8) -> Cells? {
  var size = 1, rest = line
  loop {
    unquoted = rest[..(rest.find_in(quote_or_cr) else rest.size)]
    size += unquoted.count(byte => byte == separator)
    if unquoted.size == rest.size { return Cells { line, separator, size } }

    // A CR has to be inside quotes, and those have to go around a whole cell.
    rest = rest[unquoted.size..]
    if rest[0] == '\r' or (unquoted.last() is some(before) and before != separator) { return none }
    rest = rest[(try quoted_size(rest))..]
    if rest.first() is some(after) and after != separator { return none }
  }
}

// Returns the size of the quoted cell that `text` starts with, or none if it's never closed.
fn quoted_size(text: [u8]) -> Int? {
  var size = 0
  while text.get(size) == '"' { size += 2 + try text[size + 1..].find('"') }
  size
}

// Returns the first cell without the quotes around it, and whatever follows its separator.
inline fn cut_cell(text: [u8], separator: u8) -> ([u8], [u8]?) {
  if text.first() != '"' { return text.cut(separator) }

  size = quoted_size(text) else panic("`split` has checked the quotes")
  (text[1..size - 1], text.slice(size + 1, text.size))
}

// Any quote inside the cell is still doubled.
pub inline fn Cells.peek(self, at: Int) -> [u8]? {
  var rest = @line
  for _ in 0..at { rest = try cut_cell(rest, @separator).1 }
  cut_cell(rest, @separator).0
}

pub fn Cells.list(self) -> List<Cell> {
  var list = List<Cell>(), rest = some(@line)
  list.reserve(@size)
  while rest is some(text) {
    (cell, after) = cut_cell(text, @separator)
    list.push(if text.first() == '"' { cell.replace(`""`, `"`) } else { copy cell })
    rest = after
  }

  list
}

// Whether there's more than one cell, and the last is empty. It may be in quotes.
pub fn Cells.ends_in_separator(self) -> Bool {
  (@line.strip_suffix(`""`) else @line).ends_with([@separator])
}

// Adds a line with commas between its cells, and an LF at its end.
pub fn add_line(edit out: List<u8>, cells: [Cell]) {
  for at, cell in cells {
    if at > 0 { out.push(',') }
    if cell.any(byte => byte is ',' | '"' | '\r') {
      out.extend(concat(["\"", cell.replace("\"", "\"\""), "\""]))
    } else {
      out.extend(cell)
    }
  }

  out.push('\n')
}
