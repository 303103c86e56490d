test "a listing numbers its lines, and hides their endings" {
  expect listing("a\r\n\nb", 9) == "   9  a\n  10  \n  11  b\n"
  expect listing("", 1) == ""
}

test "escapes and invalid bytes are spelled out" {
  expect visible(concat(["é\t", [0x1b, 0xff], "[2J"])) == "é\t\\x1b\\xff[2J"
}

test "no text can control the terminal" (text: List<u8>) {
  for char in visible(text).chars { expect char == '\t' or not char.is_unsafe_to_print() }
}
