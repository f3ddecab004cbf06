test "a tidied name has no stray spaces, and keeps its emoji whole" {
  expect tidied("\u{200b} Sir \u{feff} Gerald \u{200b}") == "Sir Gerald"
  expect tidied("\u{1f9d1}\u{200d}\u{1f373}") == "\u{1f9d1}\u{200d}\u{1f373}"
}

test "an ordinary name's key is just its lower case" {
  expect key("Sir GERALD") == "sir gerald"
  expect key("Zoe\u{308}") == "zo\u{eb}"
  expect key("Żaneta") == "żaneta"
}

test "no letter of any alphabet makes another name by changing its case" {
  var changed = List<Text>()
  for code in 0..=0x1ffff {
    char = Char.of(u32(code)) else continue
    if not unicode.is_upper(char) and not unicode.is_lower(char) { continue }
    for accent in ["", "\u{301}", "\u{307}", "\u{323}"] {
      name = unicode.nfd("{char}{accent}")
      retyped = [
        unicode.nfc(name),
        unicode.upper(name),
        unicode.lower(name),
        unicode.lower_simple(unicode.nfc(name)),
      ]

      if retyped.any(other => key(other) != key(name)) { changed.push(name) }
    }
  }

  expect changed == []
}
