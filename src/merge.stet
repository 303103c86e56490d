// Merges my text with the file, given the text that both began as.
import ./alignment { Cut }
import ./lines

// Whose lines settle a clash. `both` keeps the file's, and then mine.
pub type Choice = mine | theirs | both

// The same stretch of the three texts, in whole lines.
pub data Part { start: [u8], mine: [u8], theirs: [u8] }

pub fn Part.is_clash(self) -> Bool { @mine != @start and @theirs != @start and @mine != @theirs }

pub fn parts(start: [u8], mine: [u8], theirs: [u8]) -> List<Part> {
  var found = List<Part>(), from = Cut { start: 0, mine: 0, theirs: 0 }
  for to in alignment.cuts(start, mine, theirs) {
    found.push(Part {
      start: start[from.start..to.start],
      mine: mine[from.mine..to.mine],
      theirs: theirs[from.theirs..to.theirs],
    })

    from = to
  }

  found
}

// Returns whose lines the merged text has here, which is none at a clash if there's no choice.
fn Part.source(self, choice: Choice?) -> Choice? {
  if @is_clash() { choice } else if @mine == @start { :theirs } else { :mine }
}

// There are clashes, and no choice has been made.
pub data Unsettled { clashes: Size }

pub fn text(start: [u8], mine: [u8], theirs: [u8], choice: Choice?) -> List<u8> {
  all = parts(start, mine, theirs)
  ending = lines.line_ending(mine)
  var merged = List<u8>()
  for part in all {
    source = part.source(choice) else fail Unsettled { clashes: all.count(Part.is_clash) }
    if source is :theirs | :both { lines.extend(edit merged, part.theirs, ending) }
    if source is :mine | :both { lines.extend(edit merged, part.mine, ending) }
  }

  merged
}
