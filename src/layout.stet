// The names of the files in the output folder.
import ./periods { Place }

// A file as it came from a collar. `name` is its path below that collar's folder.
pub data Original { collar: Text, name: Text }

pub fn Original.path(self) -> Text { "{@collar}/{@name}" }

pub fn path_of(original: Original, place: Place) -> Text {
  match place {
    :worn(worn) => "animals/{worn.animal}/{original.collar}/period-{worn.number}/{original.name}"
    :unworn => "unworn/{original.path()}"
    :undated => "undated/{original.path()}"
  }
}

// Returns the folders that lead to `path`, outermost first.
pub fn folders_above(path: Str) -> List<Text> {
  var folders = List<Text>()
  for at, byte in path.bytes {
    if byte == '/' { folders.push(path[..at]) }
  }

  folders
}

expect folders_above("unworn/C1/a.csv") == ["unworn", "unworn/C1"]
