// The output folder. New files are drafted in a hidden folder, and only moved into the trees once
// all of them are ready.
import file_changes
import file_details
import io
import system
import unix { FileControl }
import ./layout
import ./piece { Piece }

// This folder also marks the output folder as ours.
const own_folder = ".refile"
const drafts_folder = ".refile/drafts"

// Pieces are read-only, because an edit would be lost when the piece is next rebuilt.
const piece_permissions = 0o444

pub type Kind = link | piece

// A finished file that's waiting under the name `name` to be moved to `path`.
pub data Draft { kind: Kind, name: Text, path: Text }

pub type Output { folder: io.Folder, pub readonly drafts: List<Draft> = [] }

// The folder has someone else's files in it.
pub data NotOurs {}

pub fn Output.open(path: Path) -> Output {
  folder = io.Folder.open_or_create(path)
  if folder.list_names().any(name => name != "lost+found") { fail NotOurs {} }
  folder.make_folders(own_folder)
  Output { folder }
}

// Returns the name under which to write the new file for `path`.
fn Output.begin_draft(edit self, kind: Kind, path: Str) -> Text {
  if @drafts.is_empty() { @folder.make_folders(drafts_folder) }
  name = "{drafts_folder}/{@drafts.size}"
  @drafts.push(Draft { kind, name, path })
  name
}

pub fn Output.draft_link(edit self, path: Str, target: Str) {
  // An ordinary link may only lead where the program may write, and it mustn't write the originals.
  @folder.with_parent(@begin_draft(:link, path), (parent, name) => {
    match FileControl.any_link_in(system.raw_name_bytes(target), parent.handle, name) {
      :done => {}
      :failed(reason) => fail reason
    }
  })
}

pub fn Output.draft_piece(edit self, path: Str, piece: Piece) {
  name = @begin_draft(:piece, path)
  file = @folder.create_new(name, replacing: none, mode: 0o600)
  file_changes.write_from(file, 0, (edit writer) => piece.each_chunk(chunk => writer.add(chunk)))

  // Where animals are can be a secret, so a piece is no more widely readable than its original.
  _ = file_details.copy_permissions(piece.source, file, mask: piece_permissions)
  file.close()
}

pub fn Output.commit(self) {
  if @drafts.is_empty() { return }

  @folder.sync_tree(drafts_folder)
  var made = Set<Text>()
  for draft in @drafts {
    for above in layout.folders_above(draft.path) {
      if made.add(above) { @folder.make_folders(above, durable: false) }
    }

    @folder.rename_new(draft.name, draft.path, durable: false)
  }

  @folder.sync_tree()
  @folder.remove_tree(drafts_folder)
}
