// Writes the recovery file of the session that's being edited.
part of recovery

// `held` is none until the first edit. Its first `size` bytes are on the disk, and have every
// acknowledged edit. `checksum` is what the next record carries on from. It's none after a failure,
// since the file may then have more bytes, which read back but will never reach the disk.
pub type Recorder { held: Held? = none, size: Int = 0, checksum: u32? = none }

pub spec fn Recorder.belongs_to(self, document: Document) -> Bool {
  if @held is some(held) { held.is_a(:recovery, document) } else { true }
}

pub fn Recorder.new() -> Recorder { Recorder {} }

// Durably records `change` as the next edit of `work`.
pub fn Recorder.record(edit self, document: Document, work: Session, change: Edit) {
  proved require @belongs_to(document)
  claim @belongs_to(document)
  claim if succeeds {
    last Recorder.append(change: appended) returned _ and appended == change
  }

  @append(document, change) catch _ {
    // Whatever was wrong with that file, a new one doesn't depend on it.
    @rewrite(document, work)
    @append(document, change)
  }
}

// Fails with `changed` if there's no sound file to add to.
fn Recorder.append(edit self, document: Document, change: Edit) {
  claim if succeeds { io.File.add returned _ }
  claim after io.File.add(written, _) returned _ {
    if succeeds {
      any io.File.sync(synced) returned _ { synced.name == written.name }
    }
  }

  (some(held), some(checksum)) = (@held, @checksum.take()) else fail document.error(:changed)
  added = journal.encode_edit(checksum, change)
  held.file.add(added.bytes)
  held.file.sync()

  size = @size + added.bytes.size
  if not held.is_in_place(document.folder) or held.file.size() != size {
    fail held.file.error(:changed)
  }

  (@size, @checksum) = (size, added.checksum)
}

// Replaces the recovery file with a new one for all of `work`. That's locked, whole and synced
// before it gets its name, so nobody can take it for an abandoned or a damaged session.
fn Recorder.rewrite(edit self, document: Document, work: Session) {
  proved require @belongs_to(document)
  claim @belongs_to(document)

  @checksum = none
  encoded = journal.encode(work)
  draft = new_draft(document)
  name = @publish(document, draft, encoded.bytes) catch e {
    draft.remove_draft(document) catch _ {}  // The next run tries again.
    fail e
  }

  @held = Held { name, file: take draft.file }
  @size = encoded.bytes.size
  document.folder.sync()
  @checksum = encoded.checksum
}

// A draft is private, whatever the document's mode, since it has typing that nobody has shared.
fn new_draft(document: Document) -> Held {
  claim before io.Folder.create_new(_, name, replacing, mode, _) {
    names.kind_of(document.name, name) == :draft and replacing is none and mode == 0o600
  }

  claim if succeeds { result.is_a(:draft, document) }

  loop {
    name = names.fresh(document.name, :draft)
    file = document.folder.create_new(name, replacing: none, mode: 0o600)
    file.lock()

    // Until it was locked, another editor could take it for a leftover and remove it.
    draft = Held { name, file }
    if draft.is_in_place(document.folder) { return draft }
  }
}

// Fills the draft, renames it, and returns its new name, which isn't yet durable.
fn Recorder.publish(self, document: Document, draft: Held, contents: [u8]) -> Text {
  proved require @belongs_to(document), draft.is_a(:draft, document)
  claim if succeeds { names.kind_of(document.name, result) == :recovery }

  // The only file that's ever replaced is the recovery file that this editor holds.
  claim before io.Folder.rename(_, from, to, _, into) {
    from == draft.name
      and into is none
      and @held is some(held)
      and to == held.name
      and last Held.is_in_place(checked, _) returned true
      and checked.name == to
  }

  claim before io.Folder.rename_new(_, from, to, _, into) {
    from == draft.name and into is none and names.kind_of(document.name, to) == :recovery
  }

  draft.file.add(contents)
  draft.file.sync()
  if @held is some(held) and held.is_in_place(document.folder) {
    document.folder.rename(draft.name, held.name, durable: false)
    return held.name
  }

  name = names.fresh(document.name, :recovery)
  document.folder.rename_new(draft.name, name, durable: false)
  name
}

// Makes sure that the recovery file is still there with all of `work`, before it's left behind. If
// the disk allows, that also drops what a refused edit has left at its end.
pub fn Recorder.repair(edit self, document: Document, work: Session) {
  proved require @belongs_to(document)
  claim @belongs_to(document)

  if work.edits.is_empty() { return }
  extra = if @held is some(held) and held.is_in_place(document.folder) {
    Size.of(held.file.size() - @size)
  } else {
    none
  }

  if extra == 0 and @checksum is not none { return }
  @rewrite(document, work) catch e {
    if extra is none { fail e }
  }
}

// Lets go of the recovery file, and returns whether it has been left for a later run to offer.
pub fn Recorder.finish(edit self, document: Document) -> Bool {
  proved require @belongs_to(document)
  claim @held is none

  @checksum = none
  held = @held.take() else return false
  if not held.is_in_place(document.folder) { return false }
  replay = journal.replay(held.file.read_all()) else return true
  not held.discard_if_saved(document, replay)
}

// Removes the recovery file, whatever it holds.
pub fn Recorder.discard(edit self, document: Document) {
  proved require @belongs_to(document)
  claim @belongs_to(document)
  claim before io.Folder.remove(_, name, _) {
    old @held is some(held)
      and name == held.name
      and last Held.is_in_place(checked, _) returned true
      and checked.name == name
  }

  if @held is some(held) and held.is_in_place(document.folder) { document.folder.remove(held.name) }
  self = Recorder.new()
}
