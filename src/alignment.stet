// Lines up my text and the file with the text that both began as, so that they can be merged a
// part at a time. `diff.merge` won't do, since it takes changes to neighbouring lines for a clash.
import diff

// The same place in the three texts, as an offset in each.
pub data Cut { start: Size, mine: Size, theirs: Size }

type Side = mine | theirs

// One side takes out the starting text's bytes from `from` to `to`, and puts in the lines `added`.
data Change { side: Side, from: Size, to: Size, added: List<[u8]> }

fn Change.growth(self) -> Int { @added.sum(line => line.size) - (@to - @from) }

fn is_changed(row: diff.Row) -> Bool { row.kind is :removed | :added }

fn changes(side: Side, start: [u8], text: [u8]) -> List<Change> {
  rows = diff.lines(start, text, 0)
  var found = List<Change>(), from = 0
  for run in rows.chunks_by(is_changed) {
    to = from + run.sum(row => if row.kind is :added { 0 } else { row.text.size })
    if is_changed(run[0]) {
      added = run.filter(row => row.kind is :added).map(row => row.text)
      found.push(Change { side, from, to, added })
    }

    from = to
  }

  found
}

// Splits changes that are in order wherever there's an untouched line between them.
fn groups(all: [Change]) -> List<[Change]> {
  var found = List<[Change]>(), first = 0, end = 0
  for index, change in all {
    end = max(end, change.to)
    if index + 1 == all.size or all[index + 1].from > end {
      found.push(all[first..index + 1])
      first = index + 1
    }
  }

  found
}

// Whether `next` begins inside what `change` takes out, or both only add lines at the same place.
fn Change.collides_with(self, next: Change) -> Bool {
  next.from < @to or (next.from, next.to) == (@from, @to)
}

fn lines_added(side: Side, group: [Change]) -> List<[u8]> {
  group.filter(change => change.side == side).flat_map(change => change.added)
}

// Whether the last of `added` has no ending, and `others` has that line with one.
fn is_finished_in(added: [[u8]], others: [[u8]]) -> Bool {
  last = added.last() else return false
  not last.ends_with("\n")
    and others.any(line => line.strip_prefix(last) is some(rest) and rest is "\n" | "\r\n")
}

fn has_clash(group: [Change]) -> Bool {
  // A side's own changes lie apart, so two that collide are from different sides.
  for index in 1..group.size {
    if group[index - 1].collides_with(group[index]) { return true }
  }

  (mine, theirs) = (lines_added(:mine, group), lines_added(:theirs, group))
  Set.of(mine).has_any(Set.of(theirs))
    or is_finished_in(mine, theirs)
    or is_finished_in(theirs, mine)
}

// Returns the cut at `to` in the starting text, given all of the changes on the way there.
fn Cut.advanced(self, to: Size, passed: [Change]) -> Cut {
  var (mine, theirs) = (@mine + to - @start, @theirs + to - @start)
  for change in passed {
    match change.side {
      :mine => mine += change.growth()
      :theirs => theirs += change.growth()
    }
  }

  Cut { start: to, mine, theirs }
}

// Returns where each part of a group ends, given that it begins at `from`.
fn group_cuts(group: [Change], from: Cut, mine: [u8], theirs: [u8]) -> List<Cut> {
  end = from.advanced(group.map(change => change.to).max() else panic("an empty group"), group)
  if mine[from.mine..end.mine] == theirs[from.theirs..end.theirs] or has_clash(group) {
    return [end]
  }

  var found = List<Cut>()
  for change in group {
    found.push((found.last() else from).advanced(change.to, [change]))
  }

  found
}

// Returns where each part ends. A part is untouched lines, or one side's change, or a whole group
// that clashes or reads the same on both sides.
pub fn cuts(start: [u8], mine: [u8], theirs: [u8]) -> List<Cut> {
  // In this order, lines that are only added come before a run that begins at the same place.
  var all = changes(:mine, start, mine) + changes(:theirs, start, theirs)
  all.sort_by(change => (change.from, change.to))

  var found = List<Cut>(), at = Cut { start: 0, mine: 0, theirs: 0 }
  for group in groups(all) {
    from = at.advanced(group[0].from, [])
    found += [from] + group_cuts(group, from, mine, theirs)
    at = found[found.size - 1]
  }

  found + [at.advanced(start.size, [])]
}
