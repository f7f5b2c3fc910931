// The file that a run has opened as its store.
//
// A run can stay open for days, and its path may come to lead to another store. So the path is
// followed just once. From then on the file is reached through its open folder, wherever that's
// moved, and it's only replaced if its name there still leads to it.
//
// The file itself is locked, since it may have other names. A new one is locked before it's named.
import file_changes
import file_details
import file_trees
import io
import unix { FileControl }

const usual_name = "store"

// This has to spell the name out. A path takes `{usual_name}` for data, and then refuses some links
// that stay in the folder. As a Literal, it would hide the path from the check of our limits.
fn path_in(folder: Path) -> Path { "{folder}/store" }

expect path_in("db").display() == "db/{usual_name}"

// The file's name leads to another file or to none, or the file has been overwritten.
pub data Moved {}

// Some bytes that the run has left in its file. They show whether another was copied over it.
pub data Landmark { at: Size, bytes: List<u8> }

type Name = Text where not it.has('/')

pub type OwnFile {
  folder: io.Folder,  // where the file really is, if the store's folder only has a link to it
  name: Name,
  pub readonly handle: io.File,
}

// Makes the file from the bytes that `fill` adds, and fails if there already is one.
pub fn create(path: Path, fill: fn(fn([u8]) fails io.Error) fails io.Error) {
  folder = io.Folder.open_to_edit(path)
  if folder.exists(usual_name) { fail folder.error(usual_name, :exists) }  // even on a full disk

  options = file_changes.SaveOptions { mode: 0o666, overwrite: :nothing }
  file_changes.save_many(batch => batch.stage(folder, usual_name, options, fill))
}

// Fails with :busy if another run has the file.
pub fn OwnFile.open(path: Path) -> OwnFile {
  handle = io.open_to_write(path_in(path), create: false)
  handle.lock(0s)
  (folder, name) = locate(path)
  own = OwnFile { folder, name, handle }

  // Another run may have checkpointed before the lock was taken, and so have left this file behind.
  own.check_name() catch Moved(_) { fail own.handle.error(:busy) }
  own
}

fn locate(path: Path) -> (io.Folder, Name) {
  folder = io.Folder.open_to_edit(path)
  if folder.stat(usual_name)?.kind != :link { return (folder, usual_name) }

  // This program's limits refuse a link that leads out of the folder.
  target = io.real_path(path_in(path))
  inside = target.strip_prefix(io.real_path(path)) else fail folder.error(usual_name, :denied)
  match inside.trim_prefix("/").cut_last('/') {
    (below, some(name)) => (folder.subfolder(below), name)
    (name, none) => (folder, name)
  }
}

pub fn OwnFile.check_name(self) {
  claim if succeeds { @was_found_in_folder() }

  named = @folder.stat(@name) else fail Moved {}
  if not named.is_same_file(@handle.stat()) { fail Moved {} }
}

pub fn OwnFile.check_contents(self, landmarks: [Landmark]) {
  for landmark in landmarks {
    if @handle.read_exact(landmark.at, landmark.bytes.size) != landmark.bytes { fail Moved {} }
  }
}

// This fails if the file has no name left. Asking that before each write would slow the sync.
pub fn OwnFile.sync(self) {
  claim if succeeds { io.File.sync returned _ }

  @handle.sync() catch e {
    @check_name()
    fail e
  }
}

pub fn OwnFile.sync_name(self) {
  claim if succeeds { @was_folder_synced() }

  // A handle whose sync has failed never syncs again, so this opens another.
  match FileControl.reopen(@folder.handle) {
    :ok(handle) => file_details.folder_of(io.File.of(handle, @folder.name)).sync()
    :failed(reason) => fail @folder.error("", reason)
  }
}

// Puts a new file in this one's place. Even if that fails, this is whichever has the name.
pub fn OwnFile.replace(
  edit self,
  landmarks: [Landmark],
  fill: fn(fn([u8]) fails io.Error) fails io.Error,
) {
  @check_name()
  draft_name = ".{@name}.draft"
  @remove_drafts(draft_name)

  draft = @folder.create_new(draft_name, replacing: @name)
  {
    draft.lock(0s)
    fill(bytes => draft.add(bytes))
    draft.sync()
    @check_contents(landmarks)
    @check_name()  // No rename can test what it replaces, so this comes just before.
    @folder.rename(draft_name, @name, durable: false)
  } catch e {
    draft.close() catch _ {}  // It fails again after a failed write, which `e` reports.
    @folder.remove(draft_name, durable: false)
    fail e
  }

  @handle = io.File.of(draft.into_handle(), @handle.name)
  @sync_name()
}

// Removes what a crash has left, under this release's name for it or an earlier one's.
fn OwnFile.remove_drafts(self, draft_name: Str) {
  for name in @folder.list_names() {
    if name == draft_name or (name.starts_with(".{@name}.") and file_trees.is_unfinished(name)) {
      @folder.remove(name, durable: false)
    }
  }
}

// Whether the file has been seen directly in `@folder`, under its name.
pub spec fn OwnFile.was_found_in_folder(self) -> Bool {
  not @name.has('/') and any io.Folder.stat(folder, name) returned found {
    identical(folder, @folder) and name == @name and any io.File.stat(file) returned own {
      identical(file, @handle) and found is some(named) and named.is_same_file(own)
    }
  }
}

// Whether `@folder` itself has been synced, through a handle that was opened again from it.
pub spec fn OwnFile.was_folder_synced(self) -> Bool {
  any FileControl.reopen(opened) returned :ok(handle) {
    identical(opened, @folder.handle) and any file_details.folder_of(file) returned folder {
      identical(file.handle, handle) and any io.Folder.sync(synced, below) returned _ {
        identical(synced, folder) and below == ""
      }
    }
  }
}
