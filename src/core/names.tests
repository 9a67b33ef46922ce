test "a plain space at either end is never part of a name" {
  expect Name.of(each(" A", "A ")) is none
}

test "another unseen character there only rules out a new name" {
  text = each("A\u{a0}", "\u{3000}A", "A\u{2060}", "\u{ad}A")
  expect Name.of(text) is not none and NewName.of(text) is none
}

test "any name may have one in the middle" {
  expect NewName.of(each("A B", "A\u{a0}B", "A\u{2060}B")) is not none
}
