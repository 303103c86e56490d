// The format of a recovery file: a signature, a record of how the session began, and then a record
// for each edit. A record is:
//
//     the payload's size (8 bytes) | checksum (4) | the payload | checksum (4)
//
// Each checksum carries on from the one before, so a record counts only in its own place in its own
// journal. The size has a checksum of its own, which tells a record that was never finished from
// one whose size has been damaged.
part journal_proofs

import bytes { Bytes }
import crc
import ./session { Edit, Session }
import ./stopping

const signature = "jot recovery file 1\n"
const head_size = 12
const tail_size = 4

data Beginning { began: Moment, start: List<u8>? }
Beginning is Bytes { is_saved = true }

// Bytes for a journal, and the checksum that the next record carries on from.
pub data Encoded { bytes: List<u8>, checksum: u32 }

fn Encoded.add_record(edit self, payload: [u8]) {
  claim (old @bytes).is_prefix_of(@bytes)
  claim record_at(@bytes, Mark { at: old @bytes.size, checksum: old @checksum })
    == Record { payload, end: Mark { at: @bytes.size, checksum: @checksum } }

  size = u64(payload.size).le_bytes()
  size_checksum = crc.crc32c(@checksum, size)
  @checksum = crc.crc32c(size_checksum, payload)
  @bytes.extend(size)
  @bytes.put_le32(size_checksum)
  @bytes.extend(payload)
  @bytes.put_le32(@checksum)

  spec from = Mark { at: old @bytes.size, checksum: old @checksum }
  prove @bytes[from.at..from.at + 12][..8] == size
  prove @bytes[from.at..from.at + 12].le64(0) == u64(payload.size)
}

// Returns the whole of a session's journal.
pub fn encode(work: Session) -> Encoded {
  claim is_journal(result.bytes, work, result.checksum)

  var encoded = Encoded { bytes: copy signature.bytes, checksum: 0 }
  encoded.add_record(bytes.encode(Beginning { began: work.began, start: work.start }))
  for done, change in work.edits {
    invariant end_of(encoded.bytes, beginning_of(work), work.edits[..done])
      == Mark { at: encoded.bytes.size, checksum: encoded.checksum }

    spec earlier = encoded.bytes
    encoded.add_record(bytes.encode(change))
    proof records_stay(
      earlier,
      encoded.bytes[earlier.size..],
      beginning_of(work),
      work.edits[..done],
    )
  }

  encoded
}

// Returns what to append to a journal whose last checksum is `checksum`.
pub fn encode_edit(checksum: u32, change: Edit) -> Encoded {
  claim is_record(result, checksum, change)

  var encoded = Encoded { bytes: [], checksum }
  encoded.add_record(bytes.encode(change))
  encoded
}

// What follows the last good record.
pub type Ending =
  | whole      // nothing
  | cut_short  // part of one record, which can't have been acknowledged
  | damaged    // bytes that can't be read, and may have held acknowledged edits

pub data Replay { session: Session, ending: Ending }

type Reader { rest: [u8], checksum: u32 = 0 }

// Fails with how the journal ends if there's no further record.
fn Reader.next_payload(edit self) -> List<u8> {
  claim if record_at(old @rest, Mark { at: 0, checksum: old @checksum }) is some(record) {
    succeeds
      and result == record.payload
      and @rest == (old @rest)[record.end.at..]
      and @checksum == record.end.checksum
  } else {
    fails
  }

  claim (fails :whole) == (old @rest).is_empty()

  if @rest.is_empty() { fail Ending.whole }
  size = @rest.le64(0) else fail Ending.cut_short
  size_checksum = @rest.le32(8) else fail Ending.cut_short
  if size_checksum != crc.crc32c(@checksum, @rest[..8]) { fail Ending.damaged }

  payload_size = Size.of(size) else fail Ending.damaged
  end = head_size + payload_size
  checksum = @rest.le32(end) else fail Ending.cut_short
  payload = copy @rest[head_size..end]
  if checksum != crc.crc32c(size_checksum, payload) { fail Ending.damaged }

  self = Reader { rest: @rest[end + tail_size..], checksum }
  payload
}

// Makes a journal's edits in order, up to the first that can't be read. Returns none if not even
// the beginning can be.
pub fn replay(contents: [u8]) -> Replay? {
  // Every edit that was recorded comes back in order, whatever follows it in the file.
  claim every made: Session {
    if succeeds and has_session(contents, made) {
      result is some(found) and found.session.includes(made)
    }
  }

  // If nothing follows, nothing else comes back.
  claim every made: Session {
    every checksum: u32 {
      if succeeds and is_journal(contents, made, checksum) {
        result == Replay { session: made, ending: :whole }
      }
    }
  }

  // Only a signal stops it. Many edits of a large text can take seconds.
  claim succeeds == (stopping.check never failed)

  prove every made: Session {
    if has_session(contents, made) { end_of(contents, beginning_of(made), []) is not none }
  } by {
    has_earlier_records(contents, beginning_of(made), made.edits, 0)
  }

  var reader = Reader { rest: try contents.strip_prefix(signature) }
  proof record_in_rest(contents, Mark { at: signature.size, checksum: 0 })
  first = reader.next_payload() catch _ { return none }
  Beginning { began, start } = try bytes.try_decode<Beginning>(first)

  var work = Session.new(began, start)
  loop {
    spec mark = Mark { at: contents.size - reader.rest.size, checksum: reader.checksum }

    invariant mark.at >= 0 and reader.rest == contents[mark.at..]
    invariant every made: Session {
      if has_session(contents, made) { is_on_course(contents, made, work, mark) }
    }

    stopping.check()
    proof record_in_rest(contents, mark)
    payload = reader.next_payload() catch ending { return Replay { session: work, ending } }
    if bytes.try_decode<Edit>(payload) is some(change) and change.fits(work.text.size) {
      work.apply(change)
    } else {
      return Replay { session: work, ending: :damaged }
    }
  }
}
