// A session is the text that someone started from, and the edits that they have made to it since.
import bytes { Bytes }

// Deletes `deleted` bytes at the offset `at`, and inserts `inserted` in their place. If it's a
// merge, `merged` is the file as it was merged, so that a crash can't keep one without the other.
pub data Edit { at: Size, deleted: Size, inserted: List<u8>, merged: List<u8>? = none }
pub Edit is Bytes { is_saved = true }

// Whether the bytes that this deletes are all within a text of that size.
pub fn Edit.fits(self, text_size: Size) -> Bool { @at + @deleted <= text_size }

pub spec fn edited(text: [u8], change: Edit) -> [u8] {
  end = change.at + change.deleted
  if end > text.size { text } else { text[..change.at] + change.inserted + text[end..] }
}

// The text that comes of making each edit in turn.
pub spec fn replayed(start: [u8], edits: [Edit]) -> [u8] {
  latest = edits.last() else return start
  edited(replayed(start, edits[..edits.size - 1]), latest)
}

// `start` is what the file held when the session began, or none if there was no file.
pub type Session {
  pub readonly began: Moment,
  pub readonly start: List<u8>?,
  pub readonly edits: List<Edit>,
  pub readonly text: List<u8>,
}
  claim @text == replayed(@start else [], @edits)

  // Each edit was within the text as it then stood, so none is skipped.
  claim every i, change in @edits {
    change.at + change.deleted <= replayed(@start else [], @edits[..i]).size
  }

pub fn Session.new(began: Moment, take start: List<u8>?) -> Session {
  claim result.began == began and result.start == old start and result.edits.is_empty()
  claim result.base() == old start

  text = copy start else []
  Session { began, start, edits: [], text }
}

// Whether this is `earlier` with one more edit.
pub spec fn Session.follows(self, earlier: Session, change: Edit) -> Bool {
  @began == earlier.began and @start == earlier.start and @edits == earlier.edits + [change]
}

// Whether this began as `earlier` did, and has all of its edits in order, before any others.
pub spec fn Session.includes(self, earlier: Session) -> Bool {
  @began == earlier.began and @start == earlier.start and earlier.edits.is_prefix_of(@edits)
}

pub fn Session.apply(edit self, take change: Edit) {
  require change.fits(@text.size)
  claim @follows(old self, old change)
  claim @base()
    == if (old change).merged is some(file) { some(file[..]) } else { (old self).base() }

  @text.replace_range(change.at, change.at + change.deleted, change.inserted)
  @edits.push(change)
}

// The starting text that now counts: the file as it was last merged, or else as the session began.
pub fn Session.base(self) -> [u8]? {
  for change in reverse @edits {
    if change.merged is some(file) { return file }
  }

  @start
}

pub table Verdict | description: Str {
  already_saved   | "already saved"
  safe_to_resume  | "safe to resume"
  in_conflict     | "in conflict"
}

// Compares the session with what the file holds now, which is none if it's missing.
pub fn Session.verdict(self, file: [u8]?) -> Verdict {
  claim (result is :already_saved)
    == (file is some(saved) and saved == replayed(@start else [], @edits))
  claim (result is :safe_to_resume) == (result is not :already_saved and file == @base())

  // Saving a session that isn't in conflict loses nothing that it hasn't seen.
  claim if result is not :in_conflict and file is some(saved) {
    saved == @text or saved == (@base() else [])
  }

  if file is some(saved) and saved == @text {
    :already_saved
  } else if file == @base() {
    :safe_to_resume
  } else {
    :in_conflict
  }
}
