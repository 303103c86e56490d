// An edit is defined by offsets, but the user sees a list of lines. These say that no line of that
// list is joined to another, split, lost or changed unless it was named.
part of lines

// The lines of a text, each with its ending.
spec fn listed(text: [u8]) -> [[u8]] {
  claim result.size == number_of_lines(text)

  byte = text.last() else return []
  above = listed(text[..text.size - 1])
  if is_finished(text[..text.size - 1]) { return above + [[byte]] }
  above[..above.size - 1] + [above[above.size - 1] + [byte]]
}

proof fn lists_join(above: [u8], below: [u8]) {
  require is_finished(above) or below.is_empty()
  claim listed(above + below) == listed(above) + listed(below)

  if not below.is_empty() { lists_join(above, below[..below.size - 1]) }
}

proof fn lists_split(text: [u8], n: Int, at: Int) {
  require is_past_lines(text, n, at), n <= number_of_lines(text)
  claim listed(text[..at]) == listed(text)[..n] and listed(text[at..]) == listed(text)[n..]
}

proof fn is_one_line(line: [u8]) {
  require not line.is_empty(), not line[..line.size - 1].has('\n')
  claim listed(line) == [line]

  if line.size > 1 { is_one_line(line[..line.size - 1]) }
}

proof fn splices_lines(text: [u8], from: Int, to: Int, change: Edit) {
  require from <= to <= number_of_lines(text)
  require is_past_lines(text, from, change.at), is_past_lines(text, to, change.at + change.deleted)
  require is_finished(text[..change.at]), is_finished(change.inserted)
  claim listed(edited(text, change))
    == listed(text)[..from] + listed(change.inserted) + listed(text)[to..]

  lists_split(text, from, change.at)                 // the lines above the edit
  lists_split(text, to, change.at + change.deleted)  // the lines below it
  lists_join(text[..change.at], change.inserted)
  lists_join(text[..change.at] + change.inserted, text[change.at + change.deleted..])
}

pub proof fn deleting_keeps_other_lines(text: [u8], range: Range, change: Edit) {
  require range.last <= number_of_lines(text), deletes(text, range, change)
  claim listed(edited(text, change)) == listed(text)[..range.first - 1] + listed(text)[range.last..]

  splices_lines(text, range.first - 1, range.last, change)
}

pub proof fn replacing_keeps_other_lines(text: [u8], range: Range, line: [u8], change: Edit) {
  require range.last <= number_of_lines(text),
    not line.has('\n'),
    replaces(text, range, line, change)
  claim listed(edited(text, change))
    == listed(text)[..range.first - 1] + [line + ending_of(text)] + listed(text)[range.last..]

  is_one_line(line + ending_of(text))
  splices_lines(text, range.first - 1, range.last, change)
}

pub proof fn inserting_keeps_other_lines(text: [u8], n: Int, line: [u8], change: Edit) {
  require 0 <= n <= line_feeds(text), not line.has('\n'), inserts(text, n, line, change)
  claim listed(edited(text, change))
    == listed(text)[..n] + [line + ending_of(text)] + listed(text)[n..]

  is_one_line(line + ending_of(text))
  splices_lines(text, n, n, change)
}

// This is the one place to insert that the lemma above leaves out.
pub proof fn inserting_finishes_the_last_line(text: [u8], line: [u8], change: Edit) {
  require not is_finished(text),
    not line.has('\n'),
    inserts(text, number_of_lines(text), line, change)
  claim listed(edited(text, change)) == listed(text + ending_of(text)) + [line + ending_of(text)]

  is_one_line(line + ending_of(text))
  lists_join(text + ending_of(text), line + ending_of(text))
  prove edited(text, change) == (text + ending_of(text)) + (line + ending_of(text))
}

pub spec fn is_ending(ending: [u8]) -> Bool { ending == ['\n'] or ending == ['\r', '\n'] }

spec fn ended(text: [u8], ending: [u8]) -> [u8] {
  if is_finished(text) { text } else { text + ending }
}

// The lines of a text, once a last one that has no ending has been given this one.
pub spec fn ended_lines(text: [u8], ending: [u8]) -> [[u8]] { listed(ended(text, ending)) }

proof fn ended_lines_join(above: [u8], below: [u8], ending: [u8]) {
  require is_ending(ending), is_finished(above) or below.is_empty()
  claim ended_lines(above + below, ending)
    == ended_lines(above, ending) + ended_lines(below, ending)

  if not below.is_empty() { lists_join(above, ended(below, ending)) }
}
