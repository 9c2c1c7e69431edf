// The folder of originals, which is only ever read.
import file_details
import io
import ./index { Version }
import ./layout { Original }

// `root` is the folder's absolute path, which is what links lead to.
pub type Archive { folder: io.Folder, pub readonly root: Text }

pub fn Archive.open(path: Path) -> Archive {
  Archive { folder: io.Folder.open_to_read(path), root: io.real_path(path) }
}

// `strays` are the paths of whatever isn't a regular file in a collar's folder.
pub data Listing { originals: List<Original> = [], strays: List<Text> = [] }

// Hidden names are left out, since rsync and others use them for transfers that are under way.
pub fn Archive.list(self) -> Listing {
  var listing = Listing {}
  for entry in @folder.walk("", below => not is_hidden(below)) {
    if is_hidden(entry.name) or entry.stat.kind is :folder { continue }

    if entry.stat.kind is :file and entry.name.cut('/') is (collar, some(name)) {
      listing.originals.push(Original { collar, name })
    } else {
      listing.strays.push(entry.name)
    }
  }

  listing
}

fn is_hidden(path: Str) -> Bool { path.starts_with(".") or path.contains("/.") }

pub fn Archive.open_file(self, original: Original) -> io.File { @folder.open(original.path()) }

// Returns true if nothing at all has this name, not even a folder or a hidden file.
pub fn Archive.lacks(self, original: Original) -> Bool {
  not (@folder.exists(original.path()) catch io.Error { reason: :not_folder | :link, .. } { false })
}

pub fn Archive.version_of(self, original: Original) -> Version {
  path = original.path()
  Version.of(file_details.metadata_in(@folder, path) else fail @folder.error(path, :missing))
}
