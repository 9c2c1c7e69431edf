// Reads and writes one line of CSV as bytes. The csv library only takes UTF-8, and collars needn't
// write that.

pub type Cell = List<u8>

// Returns the cells without their quotes, or none if a quote or a CR is out of place.
pub fn split(line: [u8], separator: u8) -> List<Cell>? {
  var cells = List<Cell>(), rest = line
  loop {
    (cell, size) = try first_cell(rest, separator)
    cells.push(cell)
    if size == rest.size { return cells }
    if rest[size] != separator { return none }
    rest = rest[size + 1..]
  }
}

// Also returns how many bytes of `text` the cell takes up.
fn first_cell(text: [u8], separator: u8) -> (Cell, Int)? {
  if text.first() != '"' {
    size = text.find_where(byte => byte == separator or byte is '"' | '\r') else text.size
    return (copy text[..size], size)
  }

  var cell = Cell(), at = 1
  loop {
    quote = at + try text[at..].find('"')
    cell.extend(text[at..quote])
    if text.get(quote + 1) != '"' { return (cell, quote + 1) }
    cell.push('"')
    at = quote + 2
  }
}

// Adds a line with commas between its cells, and an LF at its end.
pub fn add_line(edit out: List<u8>, cells: [Cell]) {
  for at, cell in cells {
    if at > 0 { out.push(',') }
    if cell.any(byte => byte is ',' | '"' | '\r') {
      out.extend(concat(["\"", cell.replace("\"", "\"\""), "\""]))
    } else {
      out.extend(cell)
    }
  }

  out.push('\n')
}
