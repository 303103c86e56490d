// Recovery files. An editor holds an exclusive flock on its own for as long as it runs. The kernel
// lets go of that however the editor ends, so a file that can be locked has been abandoned.
part recorder, abandoned

import io
import ./document { Document }
import ./journal
import ./names
import ./session { Edit, Session }

// A recovery file or a draft that this editor has locked.
type Held { name: Text, file: io.File }

spec fn Held.is_a(self, kind: names.Kind, document: Document) -> Bool {
  names.kind_of(document.name, @name) == kind
}

// Whether the name still leads to this file. Anyone may have removed or replaced it.
fn Held.is_in_place(self, folder: io.Folder) -> Bool {
  folder.stat(@name) is some(named) and named.is_same_file(@file.stat())
}

// Removes the file if `replay`, which was read from it, has all of its edits and gives exactly what
// the document holds. This is the only way in which a session is discarded unasked.
fn Held.discard_if_saved(self, document: Document, replay: journal.Replay) -> Bool {
  proved require @is_a(:recovery, document)
  claim before io.Folder.remove(_, name, _) {
    name == @name
      and replay.ending is not :damaged
      and last Document.read_durably returned some(saved)
      and saved == session.replayed(replay.session.start else [], replay.session.edits)
  }

  if replay.ending is :damaged { return false }
  if replay.session.verdict(document.read_durably()) is not :already_saved { return false }

  document.folder.remove(@name)
  true
}

// A draft has no edit that isn't also in a recovery file, or in a running editor.
fn Held.remove_draft(self, document: Document) {
  proved require @is_a(:draft, document)
  claim before io.Folder.remove(_, name, _) { name == @name }

  document.folder.remove(@name, durable: false)
}
