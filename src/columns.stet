// Matches up the columns of different headers.
import unicode
import ./cells { Cell }

// `repeats` counts the earlier columns of the same header that have this name.
pub data Column { folded_name: Cell, repeats: Int }

// Two headers' columns match if these are equal.
pub fn columns_of(names: [Cell]) -> List<Column> {
  var counts = Map<Cell, Int>()
  names.map(name => {
    folded_name = folded(name)
    repeats = counts.get(folded_name) else 0
    counts[folded_name] = repeats + 1
    Column { folded_name, repeats }
  })
}

fn folded(name: Cell) -> Cell {
  if name.utf8() is some(text) {
    unicode.fold_simple(text).into_bytes()
  } else {
    name.lower_ascii()
  }
}
