// Merges my text with the file, given the text that both began as.
part merge_proofs

import ./alignment { Cut }
import ./lines { ended_lines, ending_of }

// Whose lines settle a clash. `both` keeps the file's, and then mine.
pub type Choice = mine | theirs | both

// The same stretch of the three texts, in whole lines.
pub data Part { start: [u8], mine: [u8], theirs: [u8] }

pub fn Part.is_clash(self) -> Bool { @mine != @start and @theirs != @start and @mine != @theirs }

pub fn parts(start: [u8], mine: [u8], theirs: [u8]) -> List<Part> {
  claim make_up(result, start, mine, theirs, ending_of(mine))

  var found = List<Part>(), from = Cut { start: 0, mine: 0, theirs: 0 }
  for to in alignment.cuts(start, mine, theirs) {
    invariant make_up(
      found,
      start[..from.start],
      mine[..from.mine],
      theirs[..from.theirs],
      ending_of(mine),
    )

    found.push(Part {
      start: lines.between(start, from.start, to.start),
      mine: lines.between(mine, from.mine, to.mine),
      theirs: lines.between(theirs, from.theirs, to.theirs),
    })

    from = to
  }

  if from != Cut { start: start.size, mine: mine.size, theirs: theirs.size } {
    panic("the last cut leaves lines out")
  }

  found
}

// Returns whose lines the merged text has here, which is none at a clash if there's no choice.
fn Part.source(self, choice: Choice?) -> Choice? {
  if @is_clash() { choice } else if @mine == @start { :theirs } else { :mine }
}

// There are clashes, and no choice has been made.
pub data Unsettled { clashes: Size }

pub fn text(start: [u8], mine: [u8], theirs: [u8], choice: Choice?) -> List<u8> {
  claim fails == (choice is none and parts(start, mine, theirs).any(part => is_contested(part)))
  claim if succeeds {
    is_merge(result, parts(start, mine, theirs), choice, ending_of(mine))
  }

  all = parts(start, mine, theirs)
  ending = lines.line_ending(mine)
  var merged = List<u8>()
  for done, part in all {
    invariant is_merge(merged, all[..done], choice, ending_of(mine))
    invariant choice is not none or not all[..done].any(earlier => is_contested(earlier))

    source = part.source(choice) else fail Unsettled { clashes: all.count(Part.is_clash) }
    if source is :theirs | :both { lines.extend(edit merged, part.theirs, ending) }
    if source is :mine | :both { lines.extend(edit merged, part.mine, ending) }
  }

  merged
}
