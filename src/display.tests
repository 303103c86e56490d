import tasks
import ./session { Edit }

test "a listing numbers its lines, and hides their endings" {
  expect listing("a\r\n\nb", 9) == "   9  a\n  10  \n  11  b\n"
  expect listing("", 1) == ""
}

test "escapes and invalid bytes are spelled out" {
  expect visible(concat(["é\t", [0x1b, 0xff], "[2J"])) == "é\t\\x1b\\xff[2J"
}

test "no text can control the terminal" (text: List<u8>) {
  for char in visible(text).chars { expect char == '\t' or not char.is_unsafe_to_print() }
}

test "differences are numbered by the text that has them" {
  expect differences("a\nb\nc\n", "b\nx\ny\n") == "  -   1  a\n  -   3  c\n  +   2  x\n  +   3  y\n"
  expect differences("a\n", "a\n") == ""
}

test "a difference in line endings can be seen" {
  expect differences("a\r\n", "a") == "  -   1  a\\x0d\n  +   1  a (no line ending)\n"
}

test "history marks a merge, even one that changed no line" {
  var work = Session.new(Moment.epoch(), copy "a\nb\n".bytes)
  file = copy "a\nc\n".bytes
  for _ in 0..2 {
    work.apply(Edit { at: 0, deleted: 4, inserted: file, merged: file })
  }

  expect history(work) == "edit 1 (merge):\n  -   2  b\n  +   2  c\nedit 2 (merge):\n"
}

test "each clash has the file's lines and mine, with their own numbers" {
  var work = Session.new(Moment.epoch(), copy "a\nb\nc\nd\n".bytes)
  work.apply(Edit { at: 0, deleted: 8, inserted: copy "b\nc\nD\n".bytes })
  expect clashes(work, "x\r\ny\nb\nc\nz") == """
    clash 1:
      -   1  x\\x0d
      -   2  y
    clash 2:
      -   5  z (no line ending)
      +   3  D

    """
}

test "work that may take long gives up once it's canceled" {
  stopped = stopping.error()
  expect tasks.limit_waits(0s, () => differences("a\n", "b\n")) fails stopped
  expect tasks.limit_waits(0s, () => history(Session.new(Clock.now(), none))) fails stopped
  expect tasks.limit_waits(0s, () => clashes(Session.new(Clock.now(), none), "a\n")) fails stopped
}
