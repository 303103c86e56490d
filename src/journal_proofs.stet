// What a recovery file's bytes mean. The writer and the reader are each proved against this.
part of journal

// A place between records, and the checksum that the next one carries on from.
pub spec data Mark { at: Int, checksum: u32 }

spec data Record { payload: List<u8>, end: Mark }

// The record at `from`, if it's whole and its checksums are right.
spec fn record_at(contents: [u8], from: Mark) -> Record? {
  opaque

  claim if result is some(record) { 0 <= from.at < record.end.at <= contents.size }

  if from.at < 0 or from.at + 12 > contents.size { return none }
  head = contents[from.at..from.at + 12]
  size = Int(try head.le64(0))
  end = from.at + 12 + size
  if end + 4 > contents.size { return none }

  payload = contents[from.at + 12..end]
  size_checksum = crc.crc32c_of(from.checksum, head[..8])
  checksum = crc.crc32c_of(size_checksum, payload)
  if head.le32(8) != size_checksum or contents[end..end + 4].le32(0) != checksum { return none }
  Record { payload, end: Mark { at: end + 4, checksum } }
}

// Where the records end, if `contents` starts with those of this beginning and these edits.
spec fn end_of(contents: [u8], beginning: Beginning, edits: [Edit]) -> Mark? {
  claim if result is some(end) { 0 <= end.at <= contents.size }

  if edits.last() is some(change) {
    record = try record_at(contents, try end_of(contents, beginning, edits[..edits.size - 1]))
    if bytes.spells(record.payload, change) { record.end } else { none }
  } else {
    record = try record_at(contents, Mark { at: signature.size, checksum: 0 })
    if contents.starts_with(signature) and bytes.spells(record.payload, beginning) {
      record.end
    } else {
      none
    }
  }
}

spec fn beginning_of(work: Session) -> Beginning {
  Beginning { began: work.began, start: work.start }
}

// Whether `contents` has all of `work`, whatever follows that.
pub spec fn has_session(contents: [u8], work: Session) -> Bool {
  end_of(contents, beginning_of(work), work.edits) is not none
}

// Whether `contents` has all of `work` and nothing more, and its last checksum is `checksum`.
pub spec fn is_journal(contents: [u8], work: Session, checksum: u32) -> Bool {
  end_of(contents, beginning_of(work), work.edits) == Mark { at: contents.size, checksum }
}

// Whether `added` is exactly the record of `change`, for a journal whose last checksum is
// `checksum`.
pub spec fn is_record(added: Encoded, checksum: u32, change: Edit) -> Bool {
  record_at(added.bytes, Mark { at: 0, checksum }) is some(record)
    and bytes.spells(record.payload, change)
    and record.end == Mark { at: added.bytes.size, checksum: added.checksum }
}

proof fn record_in_rest(contents: [u8], from: Mark) {
  require 0 <= from.at <= contents.size
  claim if record_at(contents[from.at..], Mark { ..from, at: 0 }) is some(record) {
    record_at(contents, from)
      == Record { ..record, end: Mark { ..record.end, at: from.at + record.end.at } }
  } else {
    record_at(contents, from) is none
  }
}

proof fn records_stay(contents: [u8], more: [u8], beginning: Beginning, edits: [Edit]) {
  require end_of(contents, beginning, edits) is not none
  claim end_of(contents + more, beginning, edits) == end_of(contents, beginning, edits)

  if not edits.is_empty() {
    records_stay(contents, more, beginning, edits[..edits.size - 1])
  }
}

// Adding an edit's record to a session's journal gives the journal of the session with that edit.
pub proof fn record_extends(
  contents: [u8],
  work: Session,
  checksum: u32,
  added: Encoded,
  change: Edit,
  next: Session,
) {
  require is_journal(contents, work, checksum),
    is_record(added, checksum, change),
    next.follows(work, change)
  claim is_journal(contents + added.bytes, next, added.checksum)

  records_stay(contents, added.bytes, beginning_of(work), work.edits)

  // The new record reads after them as it does by itself.
  record_in_rest(contents + added.bytes, Mark { at: contents.size, checksum })
}

// Whatever a crash or a failed write leaves at the end of a journal, its session is still there.
pub proof fn outlasts_any_tail(contents: [u8], work: Session, checksum: u32, tail: [u8]) {
  require is_journal(contents, work, checksum)
  claim has_session(contents + tail, work)

  records_stay(contents, tail, beginning_of(work), work.edits)
}

proof fn has_earlier_records(contents: [u8], beginning: Beginning, edits: [Edit], n: Int) {
  require end_of(contents, beginning, edits) is not none, 0 <= n <= edits.size
  claim end_of(contents, beginning, edits[..n]) is not none

  if n < edits.size {
    has_earlier_records(contents, beginning, edits[..edits.size - 1], n)
  }
}

// Whether a reader that has made `work` and got to `mark` is on course to return all of `made`.
spec fn is_on_course(contents: [u8], made: Session, work: Session, mark: Mark) -> Bool {
  beginning_of(work) == beginning_of(made)
    and if work.edits.size <= made.edits.size {
      work.edits == made.edits[..work.edits.size]
        and end_of(contents, beginning_of(made), work.edits) == mark
    } else {
      work.includes(made) and end_of(contents, beginning_of(made), made.edits)?.at != contents.size
    }
}

proof fn next_record(contents: [u8], made: Session, work: Session, mark: Mark) {
  about is_on_course(contents, made, work, mark)

  require has_session(contents, made), is_on_course(contents, made, work, mark)

  claim if work.edits.size < made.edits.size {
    record_at(contents, mark) is some(record)
      and bytes.spells(record.payload, made.edits[work.edits.size])
      and end_of(contents, beginning_of(made), made.edits[..work.edits.size + 1]) == record.end
  }

  if work.edits.size < made.edits.size {
    has_earlier_records(contents, beginning_of(made), made.edits, work.edits.size + 1)
  }
}
