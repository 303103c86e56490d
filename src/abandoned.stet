// Finds the sessions that other runs have left behind.
part of recovery

// A session that no editor had open when it was found. `stat` is its file's at that time.
pub type Abandoned {
  name: Text,
  stat: io.Stat,
  pub readonly other_owner: Int?,
  pub readonly replay: journal.Replay,
}

pub spec fn Abandoned.belongs_to(self, document: Document) -> Bool {
  names.kind_of(document.name, @name) == :recovery
}

pub data Survey {
  abandoned: List<Abandoned> = [],  // the oldest first
  discarded: List<Moment> = [],     // when each of the sessions that were already saved began
  open_elsewhere: Size = 0,
  problems: List<Text> = [],  // files that have been left as they are, and why
}

pub spec fn Survey.belongs_to(self, document: Document) -> Bool {
  every offer in @abandoned { offer.belongs_to(document) }
}

// Returns none if the file has gone. Fails with `busy` if another editor has it.
fn hold(document: Document, name: Str, shared: Bool, wait: Duration) -> Held? {
  file = document.folder.open(name) catch io.Error { reason: :missing, .. } { return none }
  file.lock(wait, shared)

  // Its owner may have saved and removed it, just before letting go.
  held = Held { name, file }
  if held.is_in_place(document.folder) { held } else { none }
}

// Replays every abandoned session of the document, and discards those that are already saved.
pub fn survey(document: Document, own: Recorder) -> Survey {
  claim if succeeds { result.belongs_to(document) }
  claim never uses files except [files.read, Survey.examine]

  var found = Survey {}
  for name in document.folder.list_names() {
    invariant found.belongs_to(document)

    kind = names.kind_of(document.name, name) else continue
    if own.held is some(held) and held.name == name { continue }

    found.examine(document, name, kind) catch e {
      if e.reason is not :busy {
        found.problems.push(e.unquoted())
      } else if kind is :recovery {
        found.open_elsewhere += 1
      }
    }
  }

  found.abandoned.sort_by(each_one => each_one.replay.session.began)
  found
}

fn Survey.examine(edit self, document: Document, name: Str, kind: names.Kind) {
  proved require names.kind_of(document.name, name) == kind

  // A file that another editor has open is neither removed nor offered.
  claim before io.Folder.remove(_, removed, _) {
    removed == name and is_locked(name, exclusively: false)
  }

  claim @abandoned == old @abandoned
    or (@abandoned.last() is some(offer)
      and @abandoned == old @abandoned + [offer]
      and offer.name == name
      and io.File.lock returned _
      and last journal.replay returned some(replay)
      and replay == offer.replay)

  // The lock is shared, so that two editors which open at once don't take each other for its owner.
  held = hold(document, name, shared: true, wait: 0s) else return
  match kind {
    :draft => held.remove_draft(document)
    :recovery => @examine_session(document, held)
  }
}

fn Survey.examine_session(edit self, document: Document, held: Held) {
  proved require held.is_a(:recovery, document)

  match take held.discard_if_saved(document) {
    :unreadable =>
      @problems.push("{document.folder.name_of(held.name)}: it's damaged, or isn't a recovery file")
    :discarded(began) => @discarded.push(began)
    :kept(replay, problem) => {
      if problem is some(e) { @problems.push(e.unquoted()) }
      (stat, other_owner) = (held.file.stat(), held.other_owner())
      @abandoned.push(Abandoned { name: held.name, stat, other_owner, replay })
    }
  }
}

// An editor that's only looking holds its lock briefly, so it's worth waiting for.
const take_over_wait = 2s

// Another editor has the session, or has had it since the user was shown it.
pub data Taken {}

// Whether this editor alone has locked the session's file, and found it as it was when it was
// shown.
spec fn Abandoned.is_taken_over(self) -> Bool {
  is_locked(@name, exclusively: true) and last io.File.stat returned stat and stat == @stat
}

// Locks the session's file, provided that it's still as it was found.
fn Abandoned.take_over(self, document: Document) -> Held {
  locked = hold(
    document,
    @name,
    shared: false,
    wait: take_over_wait,
  ) catch io.Error { reason: :busy, .. } {
    none
  }

  held = take locked else fail Taken {}
  if held.file.stat() != @stat { fail Taken {} }
  held
}

pub fn Abandoned.discard(self, document: Document) {
  proved require @belongs_to(document)
  claim before io.Folder.remove(_, name, _) { name == @name and @is_taken_over() }
  claim if succeeds { io.Folder.remove returned _ }

  held = @take_over(document)
  document.folder.remove(held.name)
}

// Whether the latest look found that this file belongs to the user that jot runs as.
spec fn Abandoned.is_seen_as_mine(self) -> Bool {
  last file_details.metadata_of<io.File>(file) returned details
    and last Process.user returned user
    and details.user == user
    and any io.Folder.open(_, name) returned opened { name == @name and opened.name == file.name }
}

// Returns a recorder that carries the session on. If that holds the same file, it has no checksum,
// so it copies the file before it adds to it: the run that was cut off may have left bytes that
// never reached the disk.
pub fn Abandoned.resume(self, document: Document) -> Recorder {
  claim if succeeds {
    @is_taken_over() or Recorder.repair called or Recorder.rewrite called
  }

  claim before Recorder.repair(_, _, _) { @is_taken_over() }
  claim before Recorder.rewrite(_, _, _) { @is_taken_over() }
  claim io.Folder.rename never called

  // A recorder replaces and removes the file that it holds, so that's never another user's.
  claim if succeeds and result.held is some(held) {
    @is_seen_as_mine() or io.Folder.rename_new(to: held.name) returned _
  }

  // Their session is copied whole, to a new file.
  claim if succeeds and not @is_seen_as_mine() { result.has_recorded(@replay.session) }

  claim if succeeds and @is_seen_as_mine() and @replay.ending is not :damaged {
    result.held is some(held) and held.name == @name
  }

  claim if succeeds and @replay.ending is :damaged and not @replay.session.edits.is_empty() {
    result.held is not none
      and (Recorder.repair(work: @replay.session) returned _
        or Recorder.rewrite(work: @replay.session) returned _)
  }

  held = @take_over(document)
  is_mine = held.other_owner() is none
  if is_mine and @replay.ending is not :damaged { return Recorder { held, size: @stat.size } }

  // Another user's file stays, unlocked, and so does a damaged one, whose end only the user may
  // drop. Anyone may then discard it, so the session needs a file of its own at once.
  var recorder = Recorder.new()
  if is_mine {
    recorder.repair(document, @replay.session)
  } else {
    recorder.rewrite(document, @replay.session)
  }

  recorder
}
