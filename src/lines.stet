// Finds lines in a text, and turns changes to lines into edits. A text is any bytes. A line ends
// with LF, which the last one may lack.
part lines_proofs

import ./session { Edit, edited }

pub type LineNumber = Int where it >= 1

// The lines from `first` to `last`, both included.
pub data Range { first: LineNumber, last: LineNumber } where first <= last

spec fn line_feeds(text: [u8]) -> Int { text.count(byte => byte == '\n') }

// Whether `at` is just past the first `n` lines, or is the end of a text with no more than that.
spec fn is_past_lines(text: [u8], n: Int, at: Int) -> Bool {
  0 <= at <= text.size
    and if line_feeds(text[..at]) == n {
      at == 0 or text[at - 1] == '\n'
    } else {
      at == text.size and line_feeds(text) < n
    }
}

// Whether the text is empty or ends with a line's ending.
spec fn is_finished(text: [u8]) -> Bool { text.size == 0 or text[text.size - 1] == '\n' }

pub spec fn number_of_lines(text: [u8]) -> Int {
  line_feeds(text) + if is_finished(text) { 0 } else { 1 }
}

// CR LF if the first line ends with that, or else LF.
pub spec fn ending_of(text: [u8]) -> [u8] {
  is_crlf = any at in 1..text.size {
    text[at - 1] == '\r' and text[at] == '\n' and not text[..at].has('\n')
  }

  if is_crlf { ['\r', '\n'] } else { ['\n'] }
}

// Whether `change` deletes exactly these lines.
spec fn covers(text: [u8], range: Range, change: Edit) -> Bool {
  is_past_lines(text, range.first - 1, change.at)
    and is_past_lines(text, range.last, change.at + change.deleted)
}

// Whether `change` only adds `line` after the first `n` lines, and finishes the one above if need
// be.
pub spec fn inserts(text: [u8], n: Int, line: [u8], change: Edit) -> Bool {
  is_past_lines(text, n, change.at)
    and change.deleted == 0
    and change.inserted
      == if is_finished(text[..change.at]) {
        line + ending_of(text)
      } else {
        ending_of(text) + line + ending_of(text)
      }
}

pub spec fn deletes(text: [u8], range: Range, change: Edit) -> Bool {
  covers(text, range, change) and change.inserted.is_empty()
}

pub spec fn replaces(text: [u8], range: Range, line: [u8], change: Edit) -> Bool {
  covers(text, range, change) and change.inserted == line + ending_of(text)
}

fn has_unfinished_line(text: [u8]) -> Bool { text.last() is some(byte) and byte != '\n' }

pub fn count(text: [u8]) -> Size {
  claim result == number_of_lines(text)

  text.count(byte => byte == '\n') + if has_unfinished_line(text) { 1 } else { 0 }
}

const block_size = 4096

fn offset_past(text: [u8], n: Int) -> Size {
  require n >= 0
  claim is_past_lines(text, n, result)

  if n == 0 { return 0 }
  var from = 0, seen = 0

  // Counting is far quicker than searching, so skip the blocks that end too soon.
  while from + block_size <= text.size {
    invariant 0 <= from <= text.size and seen == line_feeds(text[..from]) and seen < n

    in_block = text[from..from + block_size].count(byte => byte == '\n')
    if seen + in_block >= n { break }
    (from, seen) = (from + block_size, seen + in_block)
  }

  for at in from..text.size {
    invariant seen == line_feeds(text[..at]) and seen < n

    if text[at] == '\n' {
      seen += 1
      if seen == n { return at + 1 }
    }
  }

  text.size
}

// A new line ends as the text's first line does.
pub fn line_ending(text: [u8]) -> Str {
  claim result.bytes == ending_of(text)

  if text.find('\n') is some(at) and text[..at].ends_with("\r") { "\r\n" } else { "\n" }
}

// Adds lines to the end of a text, and finishes its last line if any come after that.
pub fn extend(edit text: List<u8>, more: [u8], ending: [u8]) {
  proved require is_ending(ending)
  claim ended_lines(text, ending) == ended_lines(old text, ending) + ended_lines(more, ending)

  proof ended_lines_join(if more.is_empty() { text } else { ended(text, ending) }, more, ending)
  if has_unfinished_line(text) and not more.is_empty() { text.extend(ending) }
  text.extend(more)
}

// Returns the lines from one offset to another, neither of which is inside a line.
pub fn between(text: [u8], from: Size, to: Size) -> [u8] {
  require from <= to <= text.size
  require from == text.size or not has_unfinished_line(text[..from])
  claim every ending: [u8] {
    if is_ending(ending) {
      ended_lines(text[..to], ending)
        == ended_lines(text[..from], ending) + ended_lines(result, ending)
    }
  } by {
    ended_lines_join(text[..from], text[from..to], ending)
  }

  text[from..to]
}

pub fn slice(text: [u8], range: Range) -> [u8] {
  text[offset_past(text, range.first - 1)..offset_past(text, range.last)]
}

// Inserts a line after the first `n` lines.
pub fn insertion(text: [u8], n: Size, line: [u8]) -> Edit {
  claim inserts(text, n, line, result)

  at = offset_past(text, n)
  ending = line_ending(text)
  finish = if has_unfinished_line(text[..at]) { ending } else { "" }
  Edit { at, deleted: 0, inserted: concat([finish, line, ending]) }
}

pub fn deletion(text: [u8], range: Range) -> Edit {
  claim deletes(text, range, result)

  at = offset_past(text, range.first - 1)
  Edit { at, deleted: offset_past(text, range.last) - at, inserted: [] }
}

// This is one edit and not two, so that a crash can't keep the deletion without the insertion.
pub fn replacement(text: [u8], range: Range, line: [u8]) -> Edit {
  claim replaces(text, range, line, result)

  Edit { ..deletion(text, range), inserted: concat([line, line_ending(text)]) }
}
