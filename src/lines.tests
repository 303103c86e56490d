import ./session { Session }

fn after(text: Str, change: Edit) -> Text {
  var edited = Session.new(Moment.epoch(), copy text.bytes)
  edited.apply(change)
  edited.text.utf8_lossy()
}

table Line | text: Str {
  word     | "word"
  accented | "é"
  blank    | ""
}

table Ending | text: Str {
  unix       | "\n"
  windows    | "\r\n"
}

fn joined(lines: [Text], ending: Ending) -> Text {
  lines.map(line => "{line}{ending.text}").join("")
}

test "edits match the same changes to a list of lines" (
  drawn: List<Line>,
  ending: Ending,
  from: u8,
  length: u8,
) {
  lines: List<Text> = ["top"] + drawn.map(line => "{line.text}")
  text = joined(lines, ending)
  start = Int(from) % lines.size
  end = start + 1 + Int(length) % (lines.size - start)
  range = Range { first: start + 1, last: end }
  (above, below) = (joined(lines[..start], ending), joined(lines[end..], ending))
  named = joined(lines[start..end], ending)

  expect count(text) == lines.size
  expect slice(text, range) == named.bytes
  expect after(text, deletion(text, range)) == "{above}{below}"
  expect after(text, replacement(text, range, "new")) == "{above}new{ending.text}{below}"
  expect after(text, insertion(text, start, "new")) == "{above}new{ending.text}{named}{below}"
  expect after(text, insertion(text, end, "new")) == "{above}{named}new{ending.text}{below}"
}

test "an empty text has no lines, and takes a first one" {
  expect count("") == 0
  expect after("", insertion("", 0, "a")) == "a\n"
}

test "an unfinished last line gets an ending only when it's changed or followed" {
  text = "a\nb"
  second = Range { first: 2, last: 2 }
  expect count(text) == 2
  expect after(text, insertion(text, 1, "c")) == "a\nc\nb"
  expect after(text, insertion(text, 2, "c")) == "a\nb\nc\n"
  expect after(text, replacement(text, second, "")) == "a\n\n"
  expect after(text, deletion(text, second)) == "a\n"
}
