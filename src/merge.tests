fn merged(start: Str, mine: Str, theirs: Str, choice: Choice? = none) -> Text {
  text(start, mine, theirs, choice).utf8_lossy()
}

test "a clash takes a choice, and the other changes are taken whichever it is" {
  (start, mine, theirs) = ("a\nb\nc\n", "A\nb\nc\nmine\n", "a\nc\ntheirs\n")
  expect merged(start, mine, theirs) fails Unsettled { clashes: 1 }
  expect merged(start, mine, theirs, :mine) == "A\nc\nmine\n"
  expect merged(start, mine, theirs, :theirs) == "A\nc\ntheirs\n"
  expect merged(start, mine, theirs, :both) == "A\nc\ntheirs\nmine\n"
}

test "a line with no ending gets the usual one only if a line follows it" {
  expect merged("a\nb\n", "A\nb\n", "a\nB") == "A\nB"
  expect merged("a\nb\n", "a\nb\nc\n", "a\nB") == "a\nB\nc\n"
  expect merged("a\r\nb\r\n", "a\r\nb\r\nc\r\n", "a\r\nB") == "a\r\nB\r\nc\r\n"
  expect merged("", "mine\n", "theirs", :both) == "theirs\nmine\n"
  expect merged("a\nb\n", "a\n", "a\nB", :both) == "a\nB"
}

test "a last line with no ending clashes with that line with one" {
  end = each("\n", "\r\n")
  (start, finished, unfinished) = ("rice{end}", "rice{end}bread{end}", "brown rice{end}bread")
  (mine, theirs) = if each(true, false) { (finished, unfinished) } else { (unfinished, finished) }
  expect merged(start, mine, theirs) fails Unsettled { clashes: 1 }
  expect merged(start, mine, theirs, :mine) == mine
  expect merged(start, mine, theirs, :theirs) == theirs
}

test "otherwise, lines that differ only at their ends aren't equal, as in diff" {
  expect merged("a\n", "a\nb\n", "a\nb") fails Unsettled { clashes: 1 }
  expect merged("a\n", "a\nb\n", "A\nb\r\n") == "A\nb\r\nb\n"
  expect merged("a\n", "a\nbc\n", "A\nb") == "A\nb\nbc\n"
}

test "a text with any bytes is merged by lines" {
  expect text([0, '\n', 1, '\n'], [255, '\n', 1, '\n'], [0, '\n', 2], none) == [255, '\n', 2]
}

// diff has me take out the first `a`, and the file the second.
test "among repeated lines, one deletion on each side may count as two" {
  expect merged("x\na\na\n", "X\na\n", "x\na\n") == "X\n"
}

// The model below is written from the ticket's words. The starting lines are all different, and no
// side adds one of them, so there's just one way to match the lines, and it needs no diff.
table Addition | added: List<Text> {
  nothing      | []
  x            | ["x\n"]
  y            | ["y\n"]
  two          | ["z\n", "x\n"]
}

// What one side does above a starting line, and to it. The last slot has no line.
data Slot { addition: Addition, is_removed: Bool }

data Hunk { from: Int, to: Int, added: List<Text> }

fn hunks_of(slots: [Slot], is_unfinished: Bool) -> List<Hunk> {
  var hunks = List<Hunk>(), open = Hunk { from: 0, to: 0, added: [] }
  for at, slot in slots {
    open.added += slot.addition.added
    if is_unfinished and at == slots.size - 1 {
      if open.added.pop() is some(line) { open.added.push(line.trim_suffix("\n")) }
    }

    if slot.is_removed and at < slots.size - 1 {
      open.to = at + 1
    } else {
      if open.from < open.to or not open.added.is_empty() { hunks.push(open) }
      open = Hunk { from: at + 1, to: at + 1, added: [] }
    }
  }

  hunks
}

fn Hunk.removes(self, line: Int) -> Bool { @from <= line < @to }
fn Hunk.only_adds(self) -> Bool { @from == @to }
fn Hunk.adds_inside(self, other: Hunk) -> Bool { @only_adds() and other.from < @from < other.to }

fn finished(shown: Str) -> Text {
  if shown.is_empty() { "" } else { "{shown.trim_suffix("\n")}\n" }
}

fn joined(above: Str, below: Str) -> Text {
  if below.is_empty() { above } else { finished(above) + below }
}

fn Hunk.clashes_with(self, other: Hunk) -> Bool {
  for line in @from..@to {
    if other.removes(line) { return true }
  }

  @added.any(line => other.added.any(theirs => finished(theirs) == finished(line)))
    or (@only_adds() and other.only_adds() and @from == other.from)
    or @adds_inside(other)
    or other.adds_inside(self)
}

// The starting lines from `from` to `to`, with these changes made.
fn patched(from: Int, to: Int, hunks: [Hunk]) -> Text {
  var shown = ""
  for at in from..=to {
    for hunk in hunks {
      if hunk.from == at and hunk.only_adds() { shown = joined(shown, hunk.added.join("")) }
    }

    for hunk in hunks {
      if hunk.from == at and hunk.removes(at) { shown.add(hunk.added.join("")) }
    }

    if at < to and not hunks.any(hunk => hunk.removes(at)) { shown.add("{at}\n") }
  }

  shown
}

// Returns the merged text, and the file's lines and mine at each clash.
fn model(size: Int, mine: [Hunk], theirs: [Hunk], choice: Choice) -> (Text, List<(Text, Text)>) {
  var shown = "", clashes = List<(Text, Text)>(), from = 0
  for to in 0..=size {
    if (mine + theirs).any(hunk => hunk.removes(to)) { continue }

    my_group = mine.filter(hunk => from <= hunk.from <= to)
    their_group = theirs.filter(hunk => from <= hunk.from <= to)
    (my_lines, their_lines) = (patched(from, to, my_group), patched(from, to, their_group))
    if my_lines == their_lines {
      shown.add(my_lines)
    } else if my_group.any(a => their_group.any(b => a.clashes_with(b))) {
      clashes.push((their_lines, my_lines))
      shown.add(match choice {
        :mine => my_lines
        :theirs => their_lines
        :both => joined(their_lines, my_lines)
      })
    } else {
      shown.add(patched(from, to, my_group + their_group))
    }

    if to < size { shown.add("{to}\n") }
    from = to + 1
  }

  (shown, clashes)
}

// `unfinished` says whose last line has no ending, if it's one that they put in.
fn expect_as_modeled(my_slots: [Slot], their_slots: [Slot], unfinished: Choice?) {
  size = my_slots.size - 1
  my_hunks = hunks_of(my_slots, unfinished is some(:mine | :both))
  their_hunks = hunks_of(their_slots, unfinished is some(:theirs | :both))
  start = patched(0, size, [])
  (mine, theirs) = (patched(0, size, my_hunks), patched(0, size, their_hunks))
  found = parts(start, mine, theirs).filter(Part.is_clash)
  for choice in Choice.all {
    (expected, clashes) = model(size, my_hunks, their_hunks, choice)
    expect merged(start, mine, theirs, choice) == expected
    expect found.map(part => (part.theirs.utf8_lossy(), part.mine.utf8_lossy())) == clashes
    if clashes.is_empty() {
      expect merged(start, mine, theirs) == expected
    } else {
      expect merged(start, mine, theirs) fails Unsettled { clashes: clashes.size }
    }
  }
}

// Most slots are left alone, or nearly every text would be one clash.
fn sparse(slot: Slot, roll: u8) -> Slot {
  Slot {
    addition: if roll % 3 == 0 { slot.addition } else { :nothing },
    is_removed: slot.is_removed and roll % 2 == 0,
  }
}

test "a merge agrees with the model" (
  drawn: List<(Slot, u8, Slot, u8)>,
  last: (Slot, Slot),
  unfinished: Choice?,
) {
  expect_as_modeled(
    drawn.map(row => sparse(row.0, row.1)) + [last.0],
    drawn.map(row => sparse(row.2, row.3)) + [last.1],
    unfinished,
  )
}

test "every way to change two lines merges as in the model" {
  var sides = List<List<Slot>>()
  few: List<Addition> = [:nothing, :x, :y]
  for number in 0..108 {
    sides.push([
      Slot { addition: few[number % 3], is_removed: number / 27 % 2 == 1 },
      Slot { addition: few[number / 3 % 3], is_removed: number / 54 == 1 },
      Slot { addition: few[number / 9 % 3], is_removed: false },
    ])
  }

  unfinished: Choice? = if each(true, false) { each(Choice.all) } else { none }
  for mine in sides {
    for theirs in sides { expect_as_modeled(mine, theirs, unfinished) }
  }
}

// With so few pieces, lines repeat, move and lack their endings.
table Piece | text: Str {
  a         | "a\n"
  b         | "b\n"
  crlf      | "a\r\n"
  blank     | "\n"
  bare      | "a"
}

fn text_of(pieces: [Piece]) -> Text { pieces.map(piece => "{piece.text}").join("") }

test "if only one side has changed, or both alike, that's the merge" (
  before: List<Piece>,
  after: List<Piece>,
) {
  (start, changed) = (text_of(before), text_of(after))
  expect merged(start, changed, start) == changed
  expect merged(start, start, changed) == changed
  expect merged(start, changed, changed) == changed
}

test "however lines repeat, a merge invents none, and loses no new one unless I choose to" (
  drawn: (List<Piece>, List<Piece>, List<Piece>),
  choice: Choice,
) {
  (start, mine, theirs) = (text_of(drawn.0), text_of(drawn.1), text_of(drawn.2))
  result_text = merged(start, mine, theirs, choice)
  (before, my_lines, their_lines) = (start.lines(), mine.lines(), theirs.lines())
  after = result_text.lines()
  for line in after {
    copies = (my_lines + their_lines).count(other => other == line)
    expect after.count(other => other == line) <= copies
  }

  has_clashes = parts(start, mine, theirs).any(Part.is_clash)
  if not has_clashes or choice != :theirs {
    expect my_lines.all(line => before.has(line) or after.has(line))
  }

  if not has_clashes or choice != :mine {
    expect their_lines.all(line => before.has(line) or after.has(line))
  }
}
