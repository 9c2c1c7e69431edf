// Sets up and inspects the simulated machine that the tests of the whole program run on.
import file_details
import io
import unix { FileControl }
import server/scenarios { CommandResult, main_host, read_file, run_command, write_file }

pub const command = "fittings.csv collars out"

pub const undated_warning = "refile: some lines have no readable time: see undated/C1/a.csv\n"

pub fn refile() -> CommandResult { run_command(command) }

pub fn refile_with_tracks() -> CommandResult { run_command("{command} --tracks") }

// This fails unless the run exits with 0 and has no warnings.
pub fn lines_of(result: CommandResult) -> List<Text> {
  expect result.exit_code == 0 and result.stderr == ""
  result.stdout.lines().map(line => copy line)
}

pub fn track_lines(animal: Str) -> List<Text> {
  text = read_file("out/tracks/{animal}.csv") else return []
  expect text.ends_with("\n") and not text.has('\r')
  text.lines().map(line => copy line)
}

pub fn flags_of(animal: Str) -> List<Text> {
  track_lines(animal)[1..].map(row => copy row.split(',').list()[3])
}

// Returns the tracks that a fresh start makes.
pub fn fresh_tracks(out: Str) -> Map<Text, Text> {
  expect run_command("fittings.csv collars {out} --tracks").exit_code == 0
  files_in("./{out}/tracks")
}

pub fn set_table(rows: [Str]) {
  write_file("fittings.csv", "collar,animal,fitted,removed\n{rows.join("\n")}")
}

// Each row ends with its hours of recovery.
pub fn set_table_with_hours(rows: [Str]) {
  write_file("fittings.csv", "collar,animal,fitted,removed,recovery_hours\n{rows.join("\n")}")
}

// Returns a file that has a reading at the start of each of these days in March.
pub fn readings(days: [Int]) -> Text {
  "timestamp,lat\n" + days.map(day => "2026-03-{day.zero_pad(2)}T00:00:00Z,61.{day}\n").join("")
}

pub fn link(original: Str) -> Text { "-> /here/collars/{original}" }

// Returns what's in each file below `folder`, or where it leads, leaving out refile's own files.
pub fn files_in(folder: Path) -> Map<Text, Text> {
  main_host().run_function(() => {
    var files = Map<Text, Text>()
    if not io.exists(folder) { return files }

    top = io.Folder.open_to_read(folder)
    for entry in top.walk("", below => below != ".refile") {
      if entry.stat.kind is :file {
        files[entry.name] = top.read_text(entry.name)
      } else if entry.stat.kind is not :folder {
        files[entry.name] = "-> {file_details.link_target_in(top, entry.name).utf8_lossy()}"
      }
    }

    files
  })
}

// Returns the user, the group and the mode of a piece or a track.
pub fn permissions_of(path: Path) -> (Int, Int, Int) {
  file = main_host().run_function(() => file_details.metadata(path, follow: false))
    else panic("it's been built")
  (file.user, file.group, file.mode)
}

// Unlike `scenarios.remove_file`, this can also remove a link.
pub fn remove(path: Path) { main_host().run_function(() => io.remove(path)) }

pub fn make_link(at: Path, target: Str) {
  main_host().run_function(() => {
    file_details.with_parent(at, (parent, name) => {
      expect FileControl.any_link_in(target, parent.handle, name) is :done
    })
  })
}

pub fn rename(from: Path, to: Path) { main_host().run_function(() => io.rename(from, to)) }

// Returns a text for each file and link below `folder`, which differs once that's been replaced or
// changed in any way.
pub fn identities_in(folder: Path) -> Map<Text, Text> {
  main_host().run_function(() => {
    if not io.exists(folder) { return Map<Text, Text>() }

    top = io.Folder.open_to_read(folder)
    entries =
      top.walk("", below => below != ".refile").filter(entry => entry.stat.kind is not :folder)
    Map.of(entries, entry => {
      file = file_details.metadata_in(top, entry.name) else panic("it was just listed")
      (entry.name, "{file.inode} {file.mode} {file.links} {file.modified} {file.changed}")
    })
  })
}

// This leaves out refile's own folder, where an empty drafts/ is harmless, and tracks/, which
// is never removed.
pub fn has_empty_folder(folder: Path) -> Bool {
  main_host().run_function(() => {
    top = io.Folder.open_to_read(folder)
    top.walk("", below => below != ".refile").any(entry => {
      entry.stat.kind is :folder
        and entry.name is not (".refile" | "tracks")
        and top.list_names(entry.name).is_empty()
    })
  })
}

pub fn trees_in(files: Map<Text, Text>) -> Map<Text, Text> {
  var trees = copy files
  trees.retain((path, _) => not path.starts_with("set-aside/"))
  trees
}
