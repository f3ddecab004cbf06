test "a tidied name has no stray spaces, and keeps its emoji whole" {
  expect tidied("\u{200b} Sir \u{feff} Gerald \u{200b}") == "Sir Gerald"
  expect tidied("\u{1f9d1}\u{200d}\u{1f373}") == "\u{1f9d1}\u{200d}\u{1f373}"
}

test "an ordinary name's key is just its lower case" {
  expect key("Sir GERALD") == "sir gerald"
  expect key("Zoe\u{308}") == "zo\u{eb}"
}
