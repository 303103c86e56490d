// Lays out text for the user.
import cores
import diff
import ./lines
import ./merge
import ./session { Session }
import ./stopping

// Escapes whatever a terminal would act on or couldn't show, apart from tabs.
pub fn visible(text: [u8]) -> Text {
  var shown = "", at = 0
  while at < text.size {
    if text.decode_char(at) is some((char, size))
        and (char == '\t' or not char.is_unsafe_to_print()) {
      shown.push_char(char)
      at += size
    } else {
      shown.add("\\x{text[at].hex(2)}")
      at += 1
    }
  }

  shown
}

fn numbered_line(number: Int, line: [u8]) -> Text { "{"{number}".pad_start(4)}  {visible(line)}" }

// Shows each line with its number, counting from `first`.
pub fn listing(text: [u8], first: Int) -> Text {
  var shown = "", rest = text, number = first
  while not rest.is_empty() {
    (line, following) = rest.cut('\n')
    shown.add("{numbered_line(number, line.strip_suffix("\r") else line)}\n")
    rest = following else []
    number += 1
  }

  shown
}

// Shows each line that only one of the texts has, with its number there. A line's ending is shown
// unless it's a plain LF, since that may be all that differs. If the texts are excerpts,
// `lines_above` says how many lines come before them.
fn differing_lines(before: [u8], after: [u8], lines_above: Size) -> Text {
  var shown = ""
  for row in diff.lines(before, after, 0) {
    number = match row.kind {
      :removed => row.old_line
      :added => row.new_line
      :same | :collapsed => continue
    }

    (line, following) = row.text.cut('\n')
    note = if following is none { " (no line ending)" } else { "" }
    shown.add("  {row.kind.mark()}{numbered_line(lines_above + number, line)}{note}\n")
  }

  shown
}

// This, `history` and `clashes` can take seconds, so they're worked out where a signal can stop
// them.
pub fn differences(before: [u8], after: [u8]) -> Text {
  cores.compute(() => differing_lines(before, after, 0)) else fail stopping.error()
}

pub fn history(work: Session) -> Text {
  cores.compute(() => each_edit(work)) else fail stopping.error()
}

pub fn clashes(work: Session, file: [u8]) -> Text {
  cores.compute(() => each_clash(work, file)) else fail stopping.error()
}

// Shows all of the file's lines at each clash and then all of mine, even those that both have.
fn each_clash(work: Session, file: [u8]) -> Text {
  var shown = "", number = 0, theirs_above = 0, mine_above = 0
  for part in merge.parts(work.base() else [], work.text, file) {
    if part.is_clash() {
      number += 1
      shown.add("clash {number}:\n")
      shown.add(differing_lines(part.theirs, [], theirs_above))
      shown.add(differing_lines([], part.mine, mine_above))
    }

    theirs_above += lines.count(part.theirs)
    mine_above += lines.count(part.mine)
  }

  shown
}

// Shows the lines that each edit deleted and inserted, as they were numbered at the time.
fn each_edit(work: Session) -> Text {
  if work.edits.is_empty() { return "no edits\n" }

  var shown = "", then = Session.new(work.began, work.start)
  for index, change in work.edits {
    // An edit begins inside a line if it finishes one that had no ending.
    from = then.text[..change.at].find_last('\n').map(at => at + 1) else 0
    before = then.text[from..change.at + change.deleted]
    after = concat([then.text[from..change.at], change.inserted])
    shown.add("edit {index + 1}{if change.merged is none { "" } else { " (merge)" }}:\n")
    shown.add(differing_lines(before, after, lines.count(then.text[..from])))
    then.apply(change)
  }

  shown
}

pub fn line_count(text: [u8]) -> Text { lines.count(text).with_noun("line", "lines") }

pub fn clash_count(count: Size) -> Text {
  if count == 0 { "no clashes" } else { count.with_noun("clash", "clashes") }
}

pub fn line_range(range: lines.Range) -> Text {
  if range.first == range.last { "line {range.first}" } else { "lines {range.first},{range.last}" }
}
