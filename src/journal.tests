import codec

data DrawnEdit { at: u8, deleted: u8, inserted: List<u8>, merged: List<u8>? = none }

// Returns a session as it was at first, and then after each edit.
fn stages(start: List<u8>?, drawn: [DrawnEdit]) -> List<Session> {
  var work = Session.new(Moment.from_ms(1_800_000_000_000), start)
  var all: List<Session> = [work]
  for each_edit in drawn {
    at = Int(each_edit.at) % (work.text.size + 1)
    deleted = Int(each_edit.deleted) % (work.text.size - at + 1)
    work.apply(Edit { at, deleted, inserted: each_edit.inserted, merged: each_edit.merged })
    all.push(work)
  }

  all
}

fn sample_stages() -> List<Session> {
  stages(copy "one\ntwo\n".bytes, [
    DrawnEdit { at: 4, deleted: 0, inserted: copy "new\n".bytes },
    DrawnEdit { at: 0, deleted: 4, inserted: [], merged: copy "two\n".bytes },
    DrawnEdit { at: 4, deleted: 4, inserted: copy "2\n".bytes },
  ])
}

// The latest stage whose journal lies within the first `size` bytes.
fn stage_within(all: [Session], size: Int) -> Session? {
  all.filter(stage => encode(stage).bytes.size <= size).last()
}

test "a journal that's written an edit at a time replays as its session" (
  start: List<u8>?,
  drawn: List<DrawnEdit>,
) {
  all = stages(start, drawn)
  work = all[drawn.size]
  var written = encode(all[0])
  for change in work.edits {
    added = encode_edit(written.checksum, change)
    written = Encoded { bytes: written.bytes + added.bytes, checksum: added.checksum }
  }

  expect written == encode(work)
  expect replay(written.bytes) == Replay { session: work, ending: :whole }
}

test "a journal that's cut anywhere keeps every whole edit" {
  all = sample_stages()
  contents = encode(all[3]).bytes
  for size in 0..=contents.size {
    expected = stage_within(all, size).map(stage => Replay {
      session: stage,
      ending: if encode(stage).bytes.size == size { :whole } else { :cut_short },
    })

    expect replay(contents[..size]) == expected
  }
}

test "a flipped bit is seen as damage, and the edits before it are kept" {
  all = sample_stages()
  contents = encode(all[3]).bytes
  for at in 0..contents.size {
    expected = stage_within(all, at).map(stage => Replay { session: stage, ending: :damaged })
    for bit in 0..8 {
      var flipped = copy contents
      flipped[at] ^= u8(1 << bit)
      expect replay(flipped) == expected
    }
  }
}

test "a record that's out of its place is damage" {
  all = sample_stages()
  (one_edit, two_edits) = (encode(all[1]).bytes, encode(all[2]).bytes)
  repeated = concat([two_edits, two_edits[one_edit.size..]])
  expect replay(repeated) == Replay { session: all[2], ending: :damaged }
}

test "an edit outside the text is damage, even with a good checksum" {
  work = sample_stages()[0]
  written = encode(work)
  outside = encode_edit(written.checksum, Edit { at: 8, deleted: 1, inserted: [] })
  expect replay(written.bytes + outside.bytes) == Replay { session: work, ending: :damaged }
}

test "whatever follows a journal, its edits are kept" (junk: List<u8>) {
  work = sample_stages()[3]
  expect replay(encode(work).bytes + junk) is some(found) and found.session == work
}

// The writer and the reader could change together, and strand the files that users already have.
test "a recovery file from the first version still replays" {
  records = codec.from_hex(
    [
      "16000000000000001dc33bbb82f461e76a486f6e650a74776f0a1eb9430bd8606406b67bc6670c0000000000",
      "000009ea793383ad42faa6bbd00442320a049c0a9d8c0a000000000000005e5256bb83ad42faa6bbd0004004",
      "a0f3f508",
    ].join("")
  ) else panic("that isn't hex")

  expect replay(concat(["jot recovery file 1\n", records])) is some(found)
    and found.ending == :whole
    and found.session.start == "one\ntwo\n".bytes
    and found.session.base() == found.session.start
    and found.session.text == "2\n".bytes
}
