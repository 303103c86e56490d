test "a user's name is the first that has their number" {
  passwd = "#gone:x:7:7::/:\n\nshort:x\nann:x:70:7::/:\nbob:x:7:70::/:\nalias:x:7:7::/:"
  expect name_in(passwd, 7) == "bob".bytes
  expect name_in(passwd, 70) == "ann".bytes
  expect name_in(passwd, 0) is none
}
