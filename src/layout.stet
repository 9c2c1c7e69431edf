// The names of the files in the output folder.
import ./periods { Place, Wearing }

// A file as it came from a collar. `name` is its path below that collar's folder.
pub data Original { collar: Text, name: Text } where not collar.has('/')

pub fn Original.path(self) -> Text { "{@collar}/{@name}" }

// Where a link to this original leads, if `root` is the absolute path of the folder of originals.
pub fn Original.link_target(self, root: Str) -> Text { "{root}/{@path()}" }

pub const trees: List<Text> = ["animals", "unworn", "undated"]
pub const tracks_folder = "tracks"
pub const max_name_bytes = 255  // This is Linux's limit for the name of a file or a folder.

// A slash in a name would let one animal's folder pass for another's.
fn has_folder(place: Place) -> Bool {
  not (place is :worn(worn) and (worn.animal.has('/') or worn.number < 1))
}

pub fn path_of(original: Original, place: Place) -> Text {
  require has_folder(place)

  match place {
    :worn(worn) => "animals/{worn.animal}/{original.collar}/period-{worn.number}/{original.name}"
    :unworn => "unworn/{original.path()}"
    :undated => "undated/{original.path()}"
  }
}

// Undoes `path_of`. Returns none for a path that it couldn't have made.
pub fn parse(path: Str) -> (Original, Place)? {
  claim if result is some((original, place)) { path_of(original, place) == path }

  (tree, below) = try first_name(path)
  if tree != "animals" {
    (collar, name) = try first_name(below)
    place: Place = match tree {
      "unworn" => :unworn
      "undated" => :undated
      else => return none
    }

    return (Original { collar, name }, place)
  }

  (animal, below_animal) = try first_name(below)
  (collar, below_collar) = try first_name(below_animal)
  (period, name) = try first_name(below_collar)
  number = try (try period.strip_prefix("period-")).to_int()
  if number < 1 or period != "period-{number}" { return none }
  (Original { collar, name }, :worn(Wearing { animal, number }))
}

// Splits a path at its first slash.
fn first_name(path: Str) -> (Str, Str)? {
  (name, rest) = path.cut('/')
  (name, try rest)
}

pub proof fn path_parses_back(original: Original, place: Place) {
  require has_folder(place)
  claim parse(path_of(original, place)) == (original, place)

  path = path_of(original, place)
  cut_join(original.collar, '/', original.name)
  match place {
    :worn(worn) => {
      period = "period-".bytes + signed_decimal(worn.number)
      below_collar = period + ['/'] + original.name.bytes
      below_animal = original.collar.bytes + ['/'] + below_collar
      below = worn.animal.bytes + ['/'] + below_animal
      prove path.bytes == "animals".bytes + ['/'] + below
      number_reads_back(worn.number, 0)
      prove not period.has('/')
      cut_join("animals", '/', below)
      cut_join(worn.animal, '/', below_animal)
      cut_join(original.collar, '/', below_collar)
      cut_join(period, '/', original.name)
    }
    :unworn => cut_join("unworn", '/', original.path())
    :undated => cut_join("undated", '/', original.path())
  }
}

// No two originals or places share a path in the trees, and no two originals share an entry in the
// index.
pub proof fn paths_differ(a: Original, a_place: Place, b: Original, b_place: Place) {
  require has_folder(a_place), has_folder(b_place)
  claim if path_of(a, a_place) == path_of(b, b_place) { a == b and a_place == b_place }
  claim if a.path() == b.path() { a == b }

  // Each path parses back to what it was made from, and one path can only parse one way.
  path_parses_back(a, a_place)
  path_parses_back(b, b_place)
}

pub fn track_path(animal: Str) -> Text { "{tracks_folder}/{animal}.csv" }

pub fn can_have_track(animal: Str) -> Bool { animal.size + ".csv".size <= max_name_bytes }

// Undoes `track_path`.
pub fn animal_of_track(path: Str) -> Str? {
  claim if result is some(animal) { track_path(animal) == path }

  name = try path.strip_prefix("{tracks_folder}/")
  if name.has('/') { none } else { name.strip_suffix(".csv") }
}

pub fn is_track(path: Str) -> Bool { animal_of_track(path) is not none }

pub fn parent_of(path: Str) -> Text { folders_above(path).last() else "" }

// Returns the folders that lead to `path`, outermost first.
pub fn folders_above(path: Str) -> List<Text> {
  var folders = List<Text>()
  for at, byte in path.bytes {
    if byte == '/' { folders.push(path[..at]) }
  }

  folders
}

expect folders_above("unworn/C1/a.csv") == ["unworn", "unworn/C1"]
