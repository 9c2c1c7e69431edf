// The folder of originals, which is only ever read.
import file_details
import io
import ./index { Version }
import ./layout { Original }

// `root` is the folder's absolute path, which is what links lead to.
pub type Archive {
  folder: io.Folder,
  pub readonly root: Text,
  // The originals that this run has read for their readings.
  pub readonly read: Set<Original> = Set(),
}

pub fn Archive.open(path: Path) -> Archive {
  Archive { folder: io.Folder.open_to_read(path), root: io.real_path(path) }
}

// `strays` are the paths of whatever isn't a regular file in a collar's folder.
pub data Listing { originals: List<Original> = [], strays: List<Text> = [] }

pub fn Archive.list(self) -> Listing {
  var listing = Listing {}
  for entry in @folder.walk("", below => not is_ignored(below)) {
    if is_ignored(entry.name) or entry.stat.kind is :folder { continue }

    if entry.stat.kind is :file and entry.name.cut('/') is (collar, some(name)) {
      listing.originals.push(Original { collar, name })
    } else {
      listing.strays.push(entry.name)
    }
  }

  listing
}

// rsync and others use hidden names for transfers that are under way, and the folder may be the top
// of a disk.
fn is_ignored(path: Str) -> Bool {
  path.starts_with(".") or path.contains("/.") or path == "lost+found"
}

pub fn Archive.open_for_readings(edit self, original: Original) -> io.File {
  _ = @read.add(original)
  @open_file(original)
}

// This doesn't count the original as read, so it's only for comparing it with an outdated piece.
pub fn Archive.open_file(self, original: Original) -> io.File { @folder.open(original.path()) }

// Returns true if it's sure that nothing at all has this name, not even a folder or a hidden file.
pub fn Archive.lacks(self, original: Original) -> Bool {
  is_there = @folder.exists(original.path()) catch e {
    match e.reason {
      :not_folder | :link => false
      :denied => return false  // An ignored folder needn't be readable.
      else => fail e
    }
  }

  not is_there
}

pub fn Archive.version_of(self, original: Original) -> Version {
  path = original.path()
  Version.of(file_details.metadata_in(@folder, path) else fail @folder.error(path, :missing))
}
