// The names of the files in the output folder.
import ./periods { Place }

// A file as it came from a collar. `name` is its path below that collar's folder.
pub data Original { collar: Text, name: Text }

pub fn Original.path(self) -> Text { "{@collar}/{@name}" }

// Where a link to this original leads, if `root` is the absolute path of the folder of originals.
pub fn Original.link_target(self, root: Str) -> Text { "{root}/{@path()}" }

pub const trees: List<Text> = ["animals", "unworn", "undated"]

pub fn path_of(original: Original, place: Place) -> Text {
  match place {
    :worn(worn) => "animals/{worn.animal}/{original.collar}/period-{worn.number}/{original.name}"
    :unworn => "unworn/{original.path()}"
    :undated => "undated/{original.path()}"
  }
}

// Undoes `path_of`. Returns none for a path that it couldn't have made.
pub fn original_of(path: Str) -> Original? {
  names = path.split('/').map(name => copy name)
  match names {
    ["animals", _, collar, period, _, ..] if period.starts_with("period-") => Original {
      collar,
      name: names[4..].join("/"),
    }
    ["unworn" | "undated", collar, _, ..] => Original { collar, name: names[2..].join("/") }
    else => none
  }
}

expect original_of("animals/Rex/C1/period-2/x/a.csv") == Original { collar: "C1", name: "x/a.csv" }
expect original_of("unworn/C1/a.csv") == Original { collar: "C1", name: "a.csv" }
expect original_of("animals/Rex/C1/photos/a.jpg") is none

pub fn parent_of(path: Str) -> Text { folders_above(path).last() else "" }

// Returns the folders that lead to `path`, outermost first.
pub fn folders_above(path: Str) -> List<Text> {
  var folders = List<Text>()
  for at, byte in path.bytes {
    if byte == '/' { folders.push(path[..at]) }
  }

  folders
}

expect folders_above("unworn/C1/a.csv") == ["unworn", "unworn/C1"]
