// The output folder. New files are drafted in a hidden folder, and only moved into the trees once
// all of them are ready.
import file_changes
import file_details
import io
import system
import unix { FileControl }
import ./access { Access }
import ./index { Index, Stamp }
import ./layout
import ./piece { Piece }

// This folder also marks the output folder as ours.
const own_folder = ".refile"

// This one is there from before a run's first change until all of its changes are on the disk.
const drafts_folder = ".refile/drafts"
const index_file = ".refile/index"
const aside_folder = "set-aside"

// Pieces and tracks are read-only, because the next run would take an edited one away.
const file_permissions = 0o444

pub type Kind = link | file

// A finished file that's waiting under the name `name` to be moved to `path`.
data Draft { name: Text, path: Text }

pub type Output {
  folder: io.Folder,
  lock: io.Lock,
  // If this is true, tracks/ is treated as one of the trees, except that it stays when it's empty.
  pub readonly keeps_tracks: Bool,
  lacks_tracks_folder: Bool,
  // What was in the trees and the tracks' folder when the run began, by path.
  pub readonly files: Map<Text, io.Stat> = Map(),
  subfolders: List<Text> = [],
  pub readonly kept: Set<Text> = Set(),  // those of `files` that are already right
  drafts: List<Draft> = [],
  // The access that a new file gets, by that of its model.
  trials: Map<Access?, Access> = Map(),
}

pub table Unavailable | message: Str {
  not_ours            | "OUT isn't empty, and wasn't made by refile"
  busy                | "another run is using OUT"
}

// Opens the folder and locks it. This doesn't wait for another run, because a run that had read an
// older table could then have the last word.
pub fn Output.open(path: Path, wants_tracks: Bool) -> Output {
  folder = io.Folder.open_or_create(path)
  lock = folder.lock(wait: 0s) catch io.Error { reason: :busy, .. } { fail Unavailable.busy }
  if not folder.exists(own_folder) {
    if folder.list_names().any(name => name != "lost+found") { fail Unavailable.not_ours }
    folder.make_folders(own_folder)
  }

  // The last run was interrupted, so what's in the trees may not be on the disk yet.
  if folder.exists(drafts_folder) {
    folder.sync_tree()
    folder.remove_tree(drafts_folder)
  }

  has_tracks = folder.stat(layout.tracks_folder)?.kind is some(:folder)
  keeps_tracks = wants_tracks or has_tracks
  entries = folder
    .walk("", below => is_in_trees(below, keeps_tracks))
    .filter(entry => is_in_trees(entry.name, keeps_tracks))
  var output = Output {
    folder,
    lock,
    keeps_tracks,
    lacks_tracks_folder: wants_tracks and not has_tracks,
  }

  for entry in entries {
    if entry.stat.kind is not :folder {
      output.files[entry.name] = entry.stat
    } else if entry.name != layout.tracks_folder {
      output.subfolders.push(entry.name)
    }
  }

  output
}

fn is_in_trees(path: Str, keeps_tracks: Bool) -> Bool {
  top = path.cut('/').0
  layout.trees.has(top) or (keeps_tracks and top == layout.tracks_folder)
}

pub fn Output.load_index(self, root: Str, time_name: Str) -> Index {
  saved = @folder.read(index_file) catch io.Error { reason: :missing, .. } { [] }
  Index.decode(saved, root, time_name)
}

pub fn Output.save_index(self, index: Index) { @folder.save(index_file, index.encode()) }

pub fn Output.kind_at(self, path: Str) -> Kind? {
  match (try @files.get(path)).kind {
    :link => :link
    :file => :file
    else => none
  }
}

pub fn Output.open_file(self, path: Str) -> io.File { @folder.open(path) }

pub fn Output.has_link(self, path: Str, target: Str) -> Bool {
  @kind_at(path) == :link
    and file_details.link_target_in(@folder, path) == system.raw_name_bytes(target)
}

pub fn Output.has_piece(edit self, path: Str, piece: Piece) -> Bool {
  if @kind_at(path) != :file { return false }

  file = @open_file(path)
  piece.has_contents_of(file) and Access.of(file) == @access_of_new_file(piece.source)
}

// Returns none unless `path` is a regular file that this user can read.
pub fn Output.open_track(self, path: Str) -> io.File? {
  if @kind_at(path) != :file { return none }
  some(@open_file(path)) catch io.Error { reason: :denied, .. } { none }
}

pub fn Output.has_track(edit self, path: Str, contents: [u8], model: read io.File?) -> Bool {
  file = @open_track(path) else return false
  file.size() == contents.size
    and file.read_all() == contents
    and Access.of(file) == @access_of_new_file(model)
}

// This depends on what the user and the disk allow, so it's found by trying it on an empty file.
pub fn Output.access_of_new_file(edit self, model: read io.File?) -> Access {
  wanted = model.map(file => Access.of(file))
  if @trials.get(wanted) is some(known) { return known }

  @folder.make_folders(drafts_folder)
  given = Access.of(@create_file("{drafts_folder}/trial-{@trials.size}", model))
  @trials[wanted] = given
  given
}

// Where animals are can be a secret, so a new file gets the same readers as `model`, which is an
// original of it. It stays private if there's no model, or if this user can't give it the model's
// group, and that matters.
fn Output.create_file(self, name: Str, model: read io.File?) -> io.File {
  file = @folder.create_new(name, replacing: none, mode: 0o400)
  if model is some(original) {
    _ = file_details.copy_permissions(original, file, mask: file_permissions)
  }

  file
}

// Returns the name under which to write the new file for `path`.
fn Output.begin_draft(edit self, path: Str) -> Text {
  if @drafts.is_empty() { @folder.make_folders(drafts_folder) }
  name = "{drafts_folder}/{@drafts.size}"
  @drafts.push(Draft { name, path })
  name
}

// A draft keeps its stamp when it's moved into the trees.
fn Output.stamp_of_draft(self, name: Str) -> Stamp {
  Stamp.of(@folder.stat(name) else fail @folder.error(name, :missing))
}

pub fn Output.draft_link(edit self, path: Str, target: Str) -> Stamp {
  name = @begin_draft(path)

  // An ordinary link may only lead where the program may write, and it mustn't write the originals.
  @folder.with_parent(name, (parent, last_name) => {
    match FileControl.any_link_in(system.raw_name_bytes(target), parent.handle, last_name) {
      :done => {}
      :failed(reason) => fail reason
    }
  })

  @stamp_of_draft(name)
}

pub fn Output.draft_piece(edit self, path: Str, piece: Piece) -> Stamp {
  @draft_file(path, piece.source, (edit writer) => piece.each_chunk(chunk => writer.add(chunk)))
}

pub fn Output.draft_track(edit self, path: Str, contents: [u8], model: read io.File?) -> Stamp {
  @draft_file(path, model, (edit writer) => writer.add(contents))
}

fn Output.draft_file(
  edit self,
  path: Str,
  model: read io.File?,
  write: fn(edit file_changes.Writer) fails io.Error,
) -> Stamp {
  name = @begin_draft(path)
  file = @create_file(name, model)
  file_changes.write_from(file, 0, write)
  file.close()
  @stamp_of_draft(name)
}

// Leaves a file where it is, since it's already right.
pub fn Output.keep(edit self, path: Str) -> Stamp {
  _ = @kept.add(path)
  Stamp.of(@files.get(path) else panic("only a file that's there can be kept"))
}

// Clears up after a run that failed before its commit, or had nothing to commit.
pub fn Output.discard_drafts(self) { @folder.remove_tree(drafts_folder) }

// The files that have to leave the trees.
pub data Outdated { to_remove: List<Text> = [], to_set_aside: List<Text> = [] }

// The files that have left the trees. `removed` leaves out those that a draft has replaced, and
// `set_aside` has the paths that the others were moved to.
pub data Gone { removed: List<Text> = [], set_aside: List<Text> = [] }

data Move { from: Text, to: Text }

// Changes the trees so that they hold just the drafts and the kept files.
pub fn Output.commit(self, outdated: Outdated) -> Gone {
  // Nothing old goes until all that's new is on the disk. And a reading is never in two places,
  // because nothing new appears until all that's old has gone.
  claim before Output.take_out(_, _) { io.Folder.sync_tree(_, drafts_folder) returned _ }
  claim before Output.install_drafts(_) { Output.take_out returned _ }

  claim before io.Folder.remove(_, path, _) { outdated.to_remove.has(path) }

  // Just before a file is deleted, it's seen to be the one that was there when the run began.
  claim before io.Folder.remove(_, path, _) {
    last io.Folder.stat(_, seen) returned found
      and seen == path
      and if found is some(now) {
        @files.get(path) is some(first) and Stamp.of(now) == Stamp.of(first)
      }
  }

  // An interrupted run may have left empty folders, and nothing else to do.
  unused = @folders_without(@kept.keys() + @drafts.map(draft => draft.path))
  if @drafts.is_empty()
      and outdated == Outdated {}
      and unused.is_empty()
      and not @lacks_tracks_folder {
    if not @trials.is_empty() { @discard_drafts() }
    return Gone {}
  }

  @folder.make_folders(drafts_folder)
  @folder.sync_tree(drafts_folder)
  moves = @take_out(outdated)
  @prune_folders(unused)
  if @lacks_tracks_folder { @folder.make_folders(layout.tracks_folder) }
  @install_drafts()
  @folder.remove_tree(drafts_folder)

  moved_or_replaced =
    Set.of(moves.map(move => move.from[..]) + @drafts.map(draft => draft.path[..]))
  Gone {
    removed: outdated.to_remove.filter(path => not moved_or_replaced.has(path)),
    set_aside: moves.map(move => move.to),
  }
}

fn Output.take_out(self, outdated: Outdated) -> List<Move> {
  claim if succeeds {
    (every path in outdated.to_remove {
      io.Folder.remove(_, path, _) returned _ or io.Folder.rename_new(_, path, _) returned _
    }) and every path in outdated.to_set_aside { io.Folder.rename_new(_, path, _) returned _ }
  }

  set_aside = @set_aside(outdated.to_set_aside)
  var changed = List<Text>()
  for done, path in outdated.to_remove {
    invariant every earlier in outdated.to_remove[..done] {
      changed.has(earlier) or io.Folder.remove(_, earlier, _) returned _
    }

    if @has_changed(path) { changed.push(path) } else { @folder.remove(path, durable: false) }
  }

  @folder.sync_all(Set.of(outdated.to_remove.map(layout.parent_of)).keys())
  set_aside + @set_aside(changed)
}

// Someone may have saved over a file since it was examined.
fn Output.has_changed(self, path: Str) -> Bool {
  now = @folder.stat(path) else return false
  Stamp.of(now) != Stamp.of(@files.get(path) else panic("an outdated file was in the trees"))
}

// Moves files out of the trees, into a new numbered folder.
fn Output.set_aside(self, paths: [Text]) -> List<Move> {
  claim if succeeds {
    every path in paths { io.Folder.rename_new(_, path, _) returned _ }
  }

  if paths.is_empty() { return [] }

  var number = 1
  while @folder.exists("{aside_folder}/{number}") { number += 1 }

  paths.map(path => {
    new_path = "{aside_folder}/{number}/{path}"
    @folder.make_folders(layout.parent_of(new_path))
    @folder.rename_new(path, new_path)
    Move { from: path, to: new_path }
  })
}

// Returns the folders that none of `paths` is in, each before the one that holds it.
fn Output.folders_without(self, paths: [Text]) -> List<Text> {
  needed = Set.of(paths.flat_map(layout.folders_above))
  @subfolders.filter(subfolder => not needed.has(subfolder)).sorted().reversed()
}

fn Output.prune_folders(self, unused: [Text]) {
  var removed = Set<Text>(), parents = Set<Text>()
  for subfolder in unused {
    if @folder.remove_folder_if_empty(subfolder, durable: false) {
      _ = removed.add(subfolder)
      _ = parents.add(layout.parent_of(subfolder))
    }
  }

  @folder.sync_all(parents.difference(removed).keys())
}

fn Output.install_drafts(self) {
  folders = Set.of(@drafts.flat_map(draft => layout.folders_above(draft.path))).keys()
  for folder in folders { @folder.make_folders(folder, durable: false) }
  for draft in @drafts { @folder.rename_new(draft.name, draft.path, durable: false) }

  @folder.sync_all(folders + [""])
}
