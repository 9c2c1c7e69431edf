// The output folder. New files are drafted in a hidden folder, and only moved into the trees once
// all of them are ready.
import file_changes
import file_details
import io
import system
import unix { FileControl }
import ./layout
import ./piece { Piece }

// This folder also marks the output folder as ours.
const own_folder = ".refile"
const drafts_folder = ".refile/drafts"
const aside_folder = "set-aside"

// Pieces are read-only, because an edit would be lost when the piece is next rebuilt.
const piece_permissions = 0o444

pub type Kind = link | piece

// A finished file that's waiting under the name `name` to be moved to `path`.
pub data Draft { kind: Kind, name: Text, path: Text }

pub type Output {
  folder: io.Folder,
  // What was in the trees when the run began, by path.
  pub readonly files: Map<Text, io.Stat> = Map(),
  subfolders: List<Text> = [],
  pub readonly drafts: List<Draft> = [],
}

// The folder has someone else's files in it.
pub data NotOurs {}

pub fn Output.open(path: Path) -> Output {
  folder = io.Folder.open_or_create(path)
  if not folder.exists(own_folder) {
    if folder.list_names().any(name => name != "lost+found") { fail NotOurs {} }
    folder.make_folders(own_folder)
  }

  entries = folder.walk("", is_in_trees).filter(entry => is_in_trees(entry.name))
  var output = Output { folder }
  for entry in entries {
    if entry.stat.kind is :folder {
      output.subfolders.push(entry.name)
    } else {
      output.files[entry.name] = entry.stat
    }
  }

  output
}

fn is_in_trees(path: Str) -> Bool { layout.trees.has(path.cut('/').0) }

pub fn Output.kind_at(self, path: Str) -> Kind? {
  match (try @files.get(path)).kind {
    :link => :link
    :file => :piece
    else => none
  }
}

pub fn Output.open_file(self, path: Str) -> io.File { @folder.open(path) }

pub fn Output.has_link(self, path: Str, target: Str) -> Bool {
  @kind_at(path) == :link
    and file_details.link_target_in(@folder, path) == system.raw_name_bytes(target)
}

pub fn Output.has_piece(self, path: Str, piece: Piece) -> Bool {
  if @kind_at(path) != :piece { return false }

  file = @open_file(path)
  permissions = file_details.metadata_of(piece.source).mode & piece_permissions
  file_details.metadata_of(file).mode == permissions and piece.has_contents_of(file)
}

// Returns the name under which to write the new file for `path`.
fn Output.begin_draft(edit self, kind: Kind, path: Str) -> Text {
  if @drafts.is_empty() { @folder.make_folders(drafts_folder) }
  name = "{drafts_folder}/{@drafts.size}"
  @drafts.push(Draft { kind, name, path })
  name
}

pub fn Output.draft_link(edit self, path: Str, target: Str) {
  // An ordinary link may only lead where the program may write, and it mustn't write the originals.
  @folder.with_parent(@begin_draft(:link, path), (parent, name) => {
    match FileControl.any_link_in(system.raw_name_bytes(target), parent.handle, name) {
      :done => {}
      :failed(reason) => fail reason
    }
  })
}

pub fn Output.draft_piece(edit self, path: Str, piece: Piece) {
  name = @begin_draft(:piece, path)
  file = @folder.create_new(name, replacing: none, mode: 0o600)
  file_changes.write_from(file, 0, (edit writer) => piece.each_chunk(chunk => writer.add(chunk)))

  // Where animals are can be a secret, so a piece is no more widely readable than its original.
  _ = file_details.copy_permissions(piece.source, file, mask: piece_permissions)
  file.close()
}

// Moves files out of the trees, into a new numbered folder. Returns where each one now is.
pub fn Output.set_aside(self, paths: [Text]) -> List<Text> {
  if paths.is_empty() { return [] }

  var number = 1
  while @folder.exists("{aside_folder}/{number}") { number += 1 }

  paths.map(path => {
    new_path = "{aside_folder}/{number}/{path}"
    @folder.make_folders(layout.parent_of(new_path))
    @folder.rename_new(path, new_path)
    new_path
  })
}

pub fn Output.remove(self, paths: [Text]) {
  for path in paths { @folder.remove(path, durable: false) }
  @folder.sync_all(Set.of(paths.map(layout.parent_of)).keys())
}

// Removes the folders that none of `paths` is in.
pub fn Output.prune_folders(self, paths: [Text]) {
  needed = Set.of(paths.flat_map(layout.folders_above))
  for subfolder in @subfolders.sorted().reversed() {
    if not needed.has(subfolder) {
      _ = @folder.remove_folder_if_empty(subfolder, durable: false)
    }
  }
}

pub fn Output.install_drafts(self) {
  if @drafts.is_empty() { return }

  @folder.sync_tree(drafts_folder)
  folders = Set.of(@drafts.flat_map(draft => layout.folders_above(draft.path))).keys()
  for folder in folders { @folder.make_folders(folder, durable: false) }
  for draft in @drafts { @folder.rename_new(draft.name, draft.path, durable: false) }

  @folder.sync_all(folders + [""])
  @folder.remove_tree(drafts_folder)
}
