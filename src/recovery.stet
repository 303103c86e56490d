// Recovery files. An editor holds an exclusive flock on its own for as long as it runs. The kernel
// lets go of that however the editor ends, so a file that can be locked has been abandoned.
part recorder, abandoned

import file_details
import io
import system { Disk }
import unix { Process }
import ./document { Document }
import ./journal
import ./names
import ./session { Edit, Session }

// A recovery file or a draft that this editor has locked.
type Held { name: Text, file: io.File }

spec fn Held.is_a(self, kind: names.Kind, document: Document) -> Bool {
  names.kind_of(document.name, @name) == kind
}

// Whether the name still leads to this file. Anyone may have removed or replaced it.
fn Held.is_in_place(self, folder: io.Folder) -> Bool {
  claim if succeeds and result {
    any io.Folder.stat(_, name) returned some(named) {
      any io.File.stat(file) returned opened {
        name == @name
          and file.name == @file.name
          and (named.device, named.inode) == (opened.device, opened.inode)
      }
    }
  }

  folder.stat(@name) is some(named) and named.is_same_file(@file.stat())
}

// Returns the user that the file belongs to, or none if that's the one that jot runs as.
fn Held.other_owner(self) -> Int? {
  owner = file_details.metadata_of(@file).user
  if owner == Process.user() { none } else { owner }
}

// Whether the latest look found that this name still leads to the file that's held.
spec fn is_seen_in_place(name: Str) -> Bool {
  last Held.is_in_place(checked, _) returned true and checked.name == name
}

// Whether the file of this name was opened and locked, and then seen to have that name still. An
// editor's own lock is exclusive, so either kind shows that no other editor has the file open.
spec fn is_locked(name: Str, exclusively: Bool) -> Bool {
  is_seen_in_place(name)
    and (after io.File.lock returned _ { Held.is_in_place returned true })
    and any io.Folder.open(_, asked) returned opened {
      asked == name and any io.File.lock(file, _, shared) returned _ {
        file.name == opened.name and not (shared and exclusively)
      }
    }
}

// What became of a recovery file. `problem` is why it couldn't be compared or removed.
type Fate = unreadable | discarded(began: Moment) | kept(journal.Replay, problem: io.Error?)

// Replays the file, and removes it if that has all of its edits and gives exactly what the document
// holds. This is the only way in which a session is discarded unasked.
fn Held.discard_if_saved(self, document: Document) -> Fate {
  proved require @is_a(:recovery, document)
  claim before io.Folder.remove(_, name, _) {
    name == @name
      and is_seen_in_place(name)
      and last journal.replay returned some(replay)
      and replay.ending is not :damaged
      and last Document.read_durably returned some(saved)
      and saved == session.replayed(replay.session.start else [], replay.session.edits)
  }

  // The replay is this file's own.
  claim before journal.replay(contents) {
    any io.File.read_all(file, _) returned found { file.name == @file.name and found == contents }
  }

  claim if succeeds and result is :kept(replay, _) {
    last journal.replay returned some(own) and own == replay
  }

  claim if succeeds and result is :kept(_, none) | :unreadable { io.Folder.remove never called }

  replay = journal.replay(@file.read_all()) else return :unreadable
  if replay.ending is :damaged { return :kept(replay, none) }

  saved = document.read_durably() catch e { return :kept(replay, e) }
  if replay.session.verdict(saved) is not :already_saved { return :kept(replay, none) }

  @remove_if_in_place(document) catch e { return :kept(replay, e) }
  :discarded(replay.session.began)
}

fn Held.remove_if_in_place(self, document: Document) {
  if @is_in_place(document.folder) { document.folder.remove(@name) }
}

// A draft has no edit that isn't also in a recovery file, or in a running editor.
fn Held.remove_draft(self, document: Document) {
  proved require @is_a(:draft, document)
  claim before io.Folder.remove(_, name, _) { name == @name }

  document.folder.remove(@name, durable: false)
}
