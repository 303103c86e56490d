fn session_from(start: List<u8>?, edits: [Edit]) -> Session {
  var session = Session.new(Moment.epoch(), start)
  for change in edits { session.apply(change) }
  session
}

fn insertion(at: Size, text: Str) -> Edit { Edit { at, deleted: 0, inserted: copy text.bytes } }
fn deletion(at: Size, deleted: Size) -> Edit { Edit { at, deleted, inserted: [] } }

test "edits are made in order" {
  session = session_from(none, [insertion(0, "world"), insertion(0, "hello "), deletion(0, 1)])
  expect session.text == "ello world".bytes
}

test "an edit fits up to the end of the text, and no further" {
  expect deletion(1, 2).fits(3)
  expect not deletion(1, 3).fits(3)
  expect not insertion(4, "a").fits(3)
}

test "each verdict" {
  session = session_from(copy "a\n".bytes, [insertion(2, "b\n")])
  expect session.verdict("a\nb\n".bytes) == :already_saved
  expect session.verdict("a\n".bytes) == :safe_to_resume
  expect session.verdict(each("a\nb", "a\r\nb\r\n", "a\nb\nc\n", "").bytes) == :in_conflict
  expect session.verdict(none) == :in_conflict
}

test "a missing file isn't an empty one" {
  session = session_from(none, [insertion(0, "a"), deletion(0, 1)])
  expect session.verdict(none) == :safe_to_resume
  expect session.verdict("".bytes) == :already_saved
}

test "edits that cancel out are in conflict once the file has changed" {
  session = session_from(copy "a".bytes, [insertion(0, "b"), deletion(0, 1)])
  expect session.verdict("a".bytes) == :already_saved
  expect session.verdict("c".bytes) == :in_conflict
}

test "after a merge, the verdict goes by the file as it was last merged" {
  first = Edit { ..insertion(0, "1"), merged: copy "1a".bytes }
  second = Edit { ..insertion(0, "2"), merged: copy "21a".bytes }
  session = session_from(each(none, copy "a".bytes), [first, second, insertion(0, "mine")])
  expect session.verdict("21a".bytes) == :safe_to_resume
  expect session.verdict(each("a", "1a").bytes) == :in_conflict
  expect session.verdict(none) == :in_conflict
}
