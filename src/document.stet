// The file that's being edited.
import file_changes { Snapshot }
import file_details { metadata_in, metadata_of }
import io
import system

// `name` is the file's name in `folder`.
pub type Document { path: Path, pub readonly folder: io.Folder, pub readonly name: Text }

// The file needn't exist, but its folder has to. A symbolic link is resolved first, so that every
// way to name a document leads to the same folder and name.
pub fn Document.locate(named: Path) -> Document {
  if named.display().ends_with("/") { fail io.error(named, :is_folder) }
  path = file_details.resolve_link(named)
  name = path.name() else fail io.error(named, :is_folder)
  Document {
    path,
    folder: io.Folder.open_to_edit(path.parent() else "."),
    name: system.decode_file_name(name.bytes),
  }
}

// A save goes by the path, so all else has to follow that if another folder has taken this one's
// place. If none can be opened there, as after a move, edits are still recorded in this one.
pub fn Document.follow_path(edit self) {
  claim @name == old @name and @path.display() == (old @path).display()

  @folder = io.Folder.open_to_edit(@path.parent() else ".") catch _ { return }
}

// Whether saving under one name replaces what has the other. That isn't so of two hard links, but
// it is of two spellings on a disk that ignores case.
fn is_same_place(folder: io.Folder, name: Str, other_folder: io.Folder, other_name: Str) -> Bool {
  if not metadata_of(folder).is_same_file(metadata_of(other_folder)) { return false }
  if name == other_name { return true }

  (metadata_in(folder, name), metadata_in(folder, other_name)) is (some(file), some(other))
    and file.is_same_file(other)
    and file.links == 1
}

// Whether a file that's saved under this name would take the document's place, even if the document
// is missing or its folder has been moved.
pub fn Document.is_at(self, folder: io.Folder, name: Str) -> Bool {
  if is_same_place(folder, name, @folder, @name) { return true }

  // The document's name may have become a link. If its path leads nowhere, it doesn't lead here.
  path = file_details.resolve_link(@path) catch _ { return false }
  parent = io.Folder.open_to_read(path.parent() else ".") catch _ { return false }
  path.name() is some(last)
    and is_same_place(folder, name, parent, system.decode_file_name(last.bytes))
}

// Returns none if the file is missing.
pub fn Document.read(self) -> List<u8>? {
  claim before io.Folder.read(_, name, _) { name == @name }

  // A file that can't be read isn't taken for a missing one.
  claim if succeeds {
    if result is some(contents) {
      last io.Folder.read returned found and found == contents
    } else {
      io.Folder.read failed io.Error { reason: :missing, .. }
    }
  }

  @folder.read(@name) catch io.Error { reason: :missing, .. } { return none }
}

// Like `read`, but what it returns will survive a power cut. Whoever wrote the file may not have
// synced it, and then a recovery file is the only lasting copy.
pub fn Document.read_durably(self) -> List<u8>? {
  claim before io.Folder.open(_, name) { name == @name }
  claim if succeeds and result is some(contents) {
    last io.File.read_all returned found and found == contents
  }

  claim after io.File.read_all(file, _) returned _ {
    if succeeds {
      io.Folder.sync(path: "") returned _
        and any io.File.sync(synced) returned _ { synced.name == file.name }
    }
  }

  file = @folder.open(@name) catch io.Error { reason: :missing, .. } { return none }
  contents = file.read_all()
  file.sync()
  @sync_folder()
  contents
}

// Once a sync has failed, so does every later one by that handle. So this uses a new handle, unless
// the folder has been moved or can't be opened again.
pub fn Document.sync_folder(self) {
  reopened = io.Folder.open_to_read(@path.parent() else ".") catch _ { return @folder.sync() }
  if (reopened.stat(), @folder.stat()) is (some(now), some(ours)) and now.is_same_file(ours) {
    reopened.sync()
  } else {
    @folder.sync()
  }
}

pub fn Document.error(self, reason: system.FsError) -> io.Error { @folder.error(@name, reason) }

// Saves atomically and durably. Fails with `changed` unless the file still holds `expected`.
pub fn Document.replace(self, take expected: List<u8>?, text: [u8]) {
  claim if succeeds { Snapshot.replace_if_unchanged returned _ }
  claim before Snapshot.replace_if_unchanged(seen, path, written, _) {
    seen.bytes == old expected and path.display() == @path.display() and written == text
  }

  Snapshot { bytes: expected }.replace_if_unchanged(@path, text)
}
