// Writes the recovery file of the session that's being edited.
part of recovery

// `held` is none until the first edit. Its first `size` bytes are on the disk, and have every
// acknowledged edit. `checksum` is what the next record carries on from. It's none after a failure,
// since the file may then have more bytes, which read back but will never reach the disk.
pub type Recorder {
  held: Held? = none,
  size: Int = 0,
  checksum: u32? = none,
  stat: io.Stat? = none,  // the file's, just after this editor last wrote to it
  has_unsynced_name: Bool = false,
  // all that was added to the file, if there's a checksum
  written: ProofOnly<List<u8>> = proof_only([]),
}
  claim if @checksum is not none {
    @held is not none and not @has_unsynced_name and @size == @written.size
  }

pub spec fn Recorder.belongs_to(self, document: Document) -> Bool {
  if @held is some(held) { held.is_a(:recovery, document) } else { true }
}

// Whether what has been written and synced is exactly the journal of `work`.
pub spec fn Recorder.has_recorded(self, work: Session) -> Bool {
  @checksum is some(checksum) and journal.is_journal(@written, work, checksum)
}

// Whether the next edit of `work` can be given to this recorder: it has recorded the earlier ones,
// or else will write them all again.
pub spec fn Recorder.keeps_up_with(self, work: Session) -> Bool {
  @checksum is none or @has_recorded(work)
}

// Whether each file that was added to has been synced since.
spec fn writes_are_synced() -> Bool {
  after io.File.add(written, _) returned _ {
    any io.File.sync(synced) returned _ { synced.name == written.name }
  }
}

spec fn renames_are_synced() -> Bool {
  (after io.Folder.rename returned _ { io.Folder.sync(path: "") returned _ })
    and (after io.Folder.rename_new returned _ { io.Folder.sync(path: "") returned _ })
}

pub fn Recorder.new() -> Recorder { Recorder {} }

// Durably records `change` as the next edit of `work`.
pub fn Recorder.record(edit self, document: Document, work: Session, change: Edit) {
  proved require @belongs_to(document), @keeps_up_with(work)
  claim @belongs_to(document)
  claim if fails { @checksum is none }
  claim every next: Session {
    if succeeds and next.follows(work, change) { @has_recorded(next) }
  }

  claim if succeeds {
    last Recorder.append(change: appended) returned _ and appended == change
  }

  @append(document, proof_only(work), change) catch _ {
    // Whatever was wrong with that file, a new one doesn't depend on it.
    @rewrite(document, work)
    @append(document, proof_only(work), change)
  }
}

// Fails with `changed` if there's no sound file to add to.
fn Recorder.append(edit self, document: Document, work: ProofOnly<Session>, change: Edit) {
  proved require @keeps_up_with(work)
  claim every next: Session {
    if succeeds and next.follows(work, change) { @has_recorded(next) }
  }

  claim if fails { @checksum is none }

  // The file that's held gets just the bytes that `written` does.
  claim before io.File.add(file, _) {
    not io.File.add called
      and old @checksum is not none
      and old @held is some(held)
      and file.name == held.file.name
  }

  claim if succeeds {
    last io.File.add(_, added) returned _ and @written == old @written + added
  }

  claim if succeeds { writes_are_synced() }

  // No acknowledged edit is ever cut off.
  claim before Disk.truncate_and_reopen(_, size) { size == (old @written).size }

  // Once they're synced, the file is seen to have its name still, and no other bytes.
  claim after io.File.sync returned _ {
    if succeeds {
      Held.is_in_place returned true and last io.File.size returned size and size == @size
    }
  }

  (some(held), some(checksum)) = (@held, @checksum.take()) else fail document.error(:changed)

  // An edit can't be replayed unless all that comes before it is still there.
  if held.file.stat() != @stat { fail held.file.error(:changed) }

  added = journal.encode_edit(checksum, change)
  size = @size + added.bytes.size
  @stat = held.add_durably(document, added.bytes, size) catch e {
    @cut_back()
    fail e
  }

  prove every next: Session {
    if next.follows(work, change) {
      journal.is_journal(@written + added.bytes, next, added.checksum)
    }
  } by {
    journal.record_extends(@written, work, checksum, added, change, next)
  }

  (@size, @checksum) = (size, added.checksum)
  @written = proof_only(@written + added.bytes)
}

// Fails unless the file then has its name still, and is of this size. Returns its new stat.
fn Held.add_durably(self, document: Document, added: [u8], size: Int) -> io.Stat {
  @file.add(added)
  stat = @file.stat()
  @file.sync()
  if not @is_in_place(document.folder) or @file.size() != size { fail @file.error(:changed) }
  stat
}

// Drops the record of an edit that has failed, if the disk allows, or recovery would make the edit.
fn Recorder.cut_back(edit self) {
  edit held = @held else return
  if Disk.truncate_and_reopen(held.file.handle, @size) is :ok(reopened) {
    held.file = io.File.of(reopened, held.file.name)
  }
}

// Replaces the recovery file with a new one for all of `work`. That's locked, whole and synced
// before it gets its name, so nobody can take it for an abandoned or a damaged session.
fn Recorder.rewrite(edit self, document: Document, work: Session) {
  proved require @belongs_to(document)
  claim @belongs_to(document)
  claim before io.Folder.rename(folder, from, _, _, _) { is_ready(folder.name_of(from), work) }
  claim before io.Folder.rename_new(folder, from, _, _, _) { is_ready(folder.name_of(from), work) }

  // Nothing can be appended, and so no edit acknowledged, until the new name is durable.
  claim if succeeds { renames_are_synced() and @has_recorded(work) } else { @checksum is none }
  claim @has_unsynced_name or (renames_are_synced() and (succeeds or not old @has_unsynced_name))
  claim if succeeds {
    @held is some(held)
      and (io.Folder.rename(to: held.name) returned _
        or io.Folder.rename_new(to: held.name) returned _)
      and io.File.add.calls.size == 1
      and any io.File.add(file, added) returned _ {
        file.name == held.file.name and added == @written
      }
  }

  @checksum = none
  encoded = journal.encode(work)
  draft = new_draft(document)
  name = @publish(document, draft, encoded.bytes) catch e {
    draft.remove_draft(document) catch _ {}  // The next run tries again.
    fail e
  }

  @held = Held { name, file: take draft.file }
  (@size, @written) = (encoded.bytes.size, proof_only(encoded.bytes))
  @has_unsynced_name = true
  @stat = @held?.file.stat()
  document.sync_folder()
  (@checksum, @has_unsynced_name) = (encoded.checksum, false)
}

// Goes on with `work` in place of a session that had no edits either. A file is held then only if
// a first edit failed. It would have the old starting text, and be offered again if it stayed so.
pub fn Recorder.restart(edit self, document: Document, work: Session) {
  proved require @belongs_to(document)
  claim @belongs_to(document) and @keeps_up_with(work)

  // The first edit tries again.
  if @held is not none {
    @rewrite(document, work) catch _ {}
  }
}

// Whether the file of this name is new and locked, and was given just the journal of `work` and
// synced.
spec fn is_ready(name: Str, work: Session) -> Bool {
  (any io.Folder.create_new returned created { created.name == name })
    and (any io.File.lock(file, _, shared) returned _ { file.name == name and not shared })
    and io.File.add.calls.size == 1
    and (any io.File.add(file, contents) returned _ {
      file.name == name and journal.has_session(contents, work)
    })
    and writes_are_synced()
}

// A draft is private, whatever the document's mode, since it has typing that nobody has shared.
fn new_draft(document: Document) -> Held {
  claim before io.Folder.create_new(_, name, replacing, mode, _) {
    names.kind_of(document.name, name) == :draft and replacing is none and mode == 0o600
  }

  claim if succeeds { result.is_a(:draft, document) }

  loop {
    name = names.fresh(document.name, :draft)
    file = document.folder.create_new(name, replacing: none, mode: 0o600)
    file.lock()

    // Until it was locked, another editor could take it for a leftover and remove it.
    draft = Held { name, file }
    if draft.is_in_place(document.folder) { return draft }
  }
}

// Fills the draft, renames it, and returns its new name, which isn't yet durable.
fn Recorder.publish(self, document: Document, draft: Held, contents: [u8]) -> Text {
  proved require @belongs_to(document), draft.is_a(:draft, document)
  claim if succeeds { names.kind_of(document.name, result) == :recovery }

  // The only file that's ever replaced is the recovery file that this editor holds.
  claim before io.Folder.rename(_, from, to, _, into) {
    from == draft.name
      and into is none
      and @held is some(held)
      and to == held.name
      and is_seen_in_place(to)
  }

  claim before io.Folder.rename_new(_, from, to, _, into) {
    from == draft.name and into is none and names.kind_of(document.name, to) == :recovery
  }

  draft.file.add(contents)
  draft.file.sync()
  if @held is some(held) and held.is_in_place(document.folder) {
    document.folder.rename(draft.name, held.name, durable: false)
    return held.name
  }

  name = names.fresh(document.name, :recovery)
  document.folder.rename_new(draft.name, name, durable: false)
  name
}

// Whether the latest read was of this file, and found all of `work` in it and no other edit.
spec fn reads_back_as(name: Str, work: Session) -> Bool {
  last io.File.read_all(file) returned contents
    and file.name == name
    and ((any checksum: u32 { journal.is_journal(contents, work, checksum) })
      or (last journal.replay(replayed) returned some(found)
        and replayed == contents
        and found.session == work))
}

// Makes sure that the recovery file is still there with all of `work`, before it's left behind. If
// the disk allows, that also drops what a refused edit has left at its end.
pub fn Recorder.repair(edit self, document: Document, work: Session) {
  proved require @belongs_to(document), @keeps_up_with(work)
  claim @belongs_to(document) and @keeps_up_with(work)

  // It succeeds only if the file has just been written, or has been read back as this very session.
  claim if succeeds and not work.edits.is_empty() {
    not @has_unsynced_name
      and @held is some(held)
      and (Recorder.rewrite returned _
        or (is_seen_in_place(held.name) and reads_back_as(held.file.name, work)))
  }

  if work.edits.is_empty() or @is_as_written(document, work) { return }
  @rewrite(document, work) catch e {
    if not @can_recover(document, work) { fail e }
  }
}

// A file that can't be read has to be written again too.
fn Recorder.is_as_written(self, document: Document, work: Session) -> Bool {
  (some(held), some(_)) = (@held, @checksum) else return false
  if not held.is_in_place(document.folder) { return false }
  contents = held.file.read_all() catch _ { return false }
  contents == journal.encode(work).bytes
}

// A torn end does no harm, but the whole record of a refused edit could undo the others.
fn Recorder.can_recover(self, document: Document, work: Session) -> Bool {
  held = @held else return false
  if @has_unsynced_name or not held.is_in_place(document.folder) { return false }
  journal.replay(held.file.read_all())?.session == work
}

// Lets go of the recovery file, and returns whether it has been left for a later run to offer.
pub fn Recorder.finish(edit self, document: Document) -> Bool {
  proved require @belongs_to(document)
  claim @held is none

  @checksum = none
  held = @held.take() else return false
  if not held.is_in_place(document.folder) { return false }
  match held.discard_if_saved(document) {
    :discarded(_) => false
    :unreadable | :kept(_, none) => true
    :kept(_, some(problem)) => fail problem
  }
}

// Removes the recovery file, whatever it holds.
pub fn Recorder.discard(edit self, document: Document) {
  proved require @belongs_to(document)
  claim @belongs_to(document)
  claim before io.Folder.remove(_, name, _) {
    old @held is some(held) and name == held.name and is_seen_in_place(name)
  }

  if @held is some(held) { held.remove_if_in_place(document) }
  self = Recorder.new()
}
