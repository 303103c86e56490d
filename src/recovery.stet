// Recovery files. An editor holds an exclusive flock on its own for as long as it runs. The kernel
// lets go of that however the editor ends, so a file that can be locked has been abandoned.
part recorder

import io
import ./document { Document }
import ./journal
import ./names
import ./session { Edit, Session }

// A recovery file that this editor has locked.
type Held { name: Text, file: io.File }

// Whether the name still leads to this file. Anyone may have removed or replaced it.
fn Held.is_in_place(self, folder: io.Folder) -> Bool {
  folder.stat(@name) is some(named) and named.is_same_file(@file.stat())
}

// Removes the file if replaying all of it gives exactly what the document holds. This is the only
// way in which a session is discarded without the user's asking.
fn Held.discard_if_saved(self, document: Document) -> Bool {
  replay = journal.replay(@file.read_all()) else return false
  if replay.ending is :damaged { return false }
  if replay.session.verdict(document.read_durably()) is not :already_saved { return false }

  document.folder.remove(@name)
  true
}
