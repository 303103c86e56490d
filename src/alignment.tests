// Shows each part that has lines as start/mine/theirs. A letter stands for a line.
fn aligned(start: Str, mine: Str, theirs: Str) -> Text {
  [s, m, t] = [start, mine, theirs].map(text => text.char_list().map(c => "{c}\n").join(""))
    else panic("there are three")
  var parts = List<Text>(), at = Cut { start: 0, mine: 0, theirs: 0 }
  for cut in cuts(s, m, t) {
    part = "{s[at.start..cut.start]}/{m[at.mine..cut.mine]}/{t[at.theirs..cut.theirs]}"
    if cut != at { parts.push(part.replace("\n", "")) }
    at = cut
  }

  parts.join(" ")
}

test "changes that lie apart, or only touch, are parts of their own" {
  expect aligned("", "", "") == ""
  expect aligned("abc", "Abc", "abC") == "a/A/a b/b/b c/c/C"
  expect aligned("abcd", "AbCd", "aBcD") == "a/A/a b/b/B c/C/c d/d/D"
  expect aligned("ab", "b", "a") == "a//a b/b/"
}

test "lines that are added at the edge of a run stay on their side of it" {
  expect aligned("abc", "axbyc", "aBc") == "a/a/a /x/ b/b/B /y/ c/c/c"
  expect aligned("abc", "ac", "axbyc") == "a/a/a //x b//b //y c/c/c"
}

test "a group that reads the same on both sides is one part" {
  expect aligned("abc", "aXYc", "aXYc") == "a/a/a b/XY/XY c/c/c"
}

// No short texts were found on which diff gives such a group, but it doesn't promise not to.
test "a group that reads the same is one part even if its changes don't clash" {
  first = Change { side: :mine, from: 0, to: 2, added: [] }
  second = Change { side: :theirs, from: 2, to: 4, added: [] }
  expect group_cuts([first, second], Cut { start: 0, mine: 0, theirs: 0 }, "a\n", "a\n")
    == [Cut { start: 4, mine: 2, theirs: 2 }]
}

test "a group that clashes is one part, with every change that it touches" {
  expect aligned("abcd", "Xcd", "aYd") == "abc/Xc/aY d/d/d"      // the same line taken out
  expect aligned("abc", "Xbc", "aXc") == "ab/Xb/aX c/c/c"        // an equal line put in
  expect aligned("ab", "axb", "ayb") == "a/a/a /x/y b/b/b"       // lines added at one place
  expect aligned("abc", "axbc", "c") == "ab/axb/ c/c/c"          // lines added inside a run
  expect aligned("abcd", "XbZd", "YWcd") == "abc/XbZ/YWc d/d/d"  // and a neighbour
}

test "an equal line is no clash if an untouched line lies between" {
  expect aligned("a", "xa", "ax") == "/x/ a/a/a //x"
}
