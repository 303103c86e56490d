test "commands have names and letters" {
  expect parse(each("print", "p", "  p ")) == :print(none)
  expect parse(each("print 2,5", "p 2,5 ")) == :print(Range { first: 2, last: 5 })
  expect parse(each("delete 3", "d 3")) == :delete(Range { first: 3, last: 3 })
  expect parse(each("merge", "merge ")) == :merge(none)
  expect parse("merge  theirs ") == :merge(Choice.theirs)
  expect parse(each("quit", "q")) == :quit
}

test "a line's text keeps its spaces, and may be empty" {
  expect parse("append   two  words ") == :append("  two  words ".bytes)
  expect parse("insert 2  x") == :insert(2, " x".bytes)
  expect parse("append") == :append([])
  expect parse("change 1") == :change(Range { first: 1, last: 1 }, [])
}

test "mistakes are refused" {
  expect parse(each("", "pr", "d3", "Delete 3")) fails :unknown_command
  expect parse(
    "delete {each("", "0", "-1", "3,2", "1,", "1 2", "x", "99999999999999999999")}"
  ) fails :bad_operands("delete LINES")
  expect parse("insert hello") fails :bad_operands("insert LINE TEXT")
  expect parse("merge {each("all", "Mine", "mine both")}") fails :bad_operands("merge [CHOICE]")
  expect parse(each("export", "export \t ")) fails :bad_operands("export NAME")
  expect parse("quit now") fails :bad_operands("quit")
}

test "any line can be appended as it was typed" (line: List<u8>) {
  expect parse(concat(["append ", line])) == :append(line)
}
