// What a merge owes each side. This holds however the texts have been cut into parts.
part of merge

// Whether the parts have every line of the three texts, once and in order.
pub spec fn make_up(all: [Part], start: [u8], mine: [u8], theirs: [u8], ending: [u8]) -> Bool {
  all.flat_map(part => ended_lines(part.start, ending)) == ended_lines(start, ending)
    and all.flat_map(part => ended_lines(part.mine, ending)) == ended_lines(mine, ending)
    and all.flat_map(part => ended_lines(part.theirs, ending)) == ended_lines(theirs, ending)
}

// Whether no one version of the part has what each side did to it.
pub spec fn is_contested(part: Part) -> Bool {
  not (part.mine == part.theirs or part.start == part.mine or part.start == part.theirs)
}

// A side that has changed a part gets its way, unless the other has too and is chosen.
spec fn owed_lines(part: Part, choice: Choice?, ending: [u8]) -> [[u8]] {
  (mine, theirs) = (ended_lines(part.mine, ending), ended_lines(part.theirs, ending))
  if part.theirs == part.start or part.theirs == part.mine { return mine }
  if part.mine == part.start { return theirs }
  match choice {
    some(:mine) => mine
    some(:theirs) => theirs
    some(:both) | none => theirs + mine
  }
}

// Whether `merged` has the lines that each part is owed, in order, and no others.
pub spec fn is_merge(merged: [u8], all: [Part], choice: Choice?, ending: [u8]) -> Bool {
  ended_lines(merged, ending) == all.flat_map(part => owed_lines(part, choice, ending))
}

proof fn follow_line(line: [u8], all: [Part], choice: Choice?, ending: [u8]) {
  spec is_in_start = all.flat_map(part => ended_lines(part.start, ending)).has(line)
  spec is_mine = all.flat_map(part => ended_lines(part.mine, ending)).has(line)
  spec is_theirs = all.flat_map(part => ended_lines(part.theirs, ending)).has(line)
  spec is_owed = all.flat_map(part => owed_lines(part, choice, ending)).has(line)
  claim if is_owed { is_mine or is_theirs }
  claim if is_mine and not is_in_start and choice is not some(:theirs) { is_owed }
  claim if is_theirs and not is_in_start and choice is not some(:mine) { is_owed }

  if not all.is_empty() { follow_line(line, all[..all.size - 1], choice, ending) }
}

// A merge invents no line, and a line that a side has typed is dropped only by choosing the other.
pub proof fn does_no_harm(
  line: [u8],
  merged: [u8],
  all: [Part],
  start: [u8],
  mine: [u8],
  theirs: [u8],
  choice: Choice?,
  ending: [u8],
) {
  require make_up(all, start, mine, theirs, ending), is_merge(merged, all, choice, ending)

  spec is_new = not ended_lines(start, ending).has(line)
  spec is_mine = ended_lines(mine, ending).has(line)
  spec is_theirs = ended_lines(theirs, ending).has(line)
  spec is_merged = ended_lines(merged, ending).has(line)
  claim if is_merged { is_mine or is_theirs }
  claim if is_mine and is_new and choice is not some(:theirs) { is_merged }
  claim if is_theirs and is_new and choice is not some(:mine) { is_merged }

  follow_line(line, all, choice, ending)
}
