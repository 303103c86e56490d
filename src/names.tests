test "a fresh name is recognized, fits in a folder and isn't the document's" (
  stem: Text,
  is_long: Bool,
  kind: Kind,
) {
  document = if is_long { "{"é".repeat(99)}{stem}" } else { stem }
  name = fresh(document, kind)
  expect kind_of(document, name) == kind
  expect is_reserved(name)
  expect name.size <= 255 and name != document
  expect kind_of(document, document) is none
}

test "other documents' files aren't ours" {
  expect kind_of("a", fresh(each("ab", "a.b", ".a", "a.jot-0123456789abcdef"), :recovery)) is none
  expect kind_of("a", ".a.jot-0123456789abcdef{each("0", ".bak", "~")}") is none

  long = "x".repeat(250)
  expect kind_of("{long}1", fresh("{long}2", :recovery)) is none
}

test "a name that only resembles a recovery file's isn't reserved" {
  expect not is_reserved(each("", ".draft", ".a.jot-notes", "a.jot-0123456789abcdef"))
  expect not is_reserved(".a.jot-0123456789abcde{each("", "g", "f0", "f.bak", "f.draft.draft")}")
}
