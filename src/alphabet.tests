test "letters and digits count, in any alphabet, and what joins them doesn't" {
  word = each("won't", "won’t", "so-so", "6,600", "B2B2", "море", "うみへび", "٦,٦٠٠")
  expect letter_count(word) == 4
}

test "an accent adds nothing" {
  expect letter_count(each("été", "e\u{301}te\u{323}\u{301}", "किताब", "ウナギ", "ｳﾅｷﾞ")) == 3
}

test "a Latin ligature counts as the letters that it joins, and any other letter as one" {
  expect letter_count(each("ﬀab", "aﬁb", "abﬂ", "ﬃa", "aﬄ", "ﬅﬆ", "ßæœĳ", "ǆևﬓﻻ")) == 4
}

test "every character counts the same, whole or taken apart" {
  for code in 0..=0x2ffff {
    char = Char.of(u32(code)) else continue
    expected = match char {
      '\u{fb00}'..='\u{fb06}' => unicode.nfkd("{char}").size
      else => if counts_as_letter(char) { 1 } else { 0 }
    }

    expect letter_count("{char}") == expected and letter_count(unicode.nfd("{char}")) == expected
  }
}

test "only the first letter becomes a capital, if it has one" {
  (typed, expected) = each(
    ("", ""),
    ("iPod, I", "IPod, I"),
    ("été", "Été"),
    ("e\u{301}te\u{301}", "E\u{301}te\u{301}"),
    ("мой", "Мой"),
    ("ǆep", "ǅep"),
    ("ﬁn", "Fin"),
    ("ǰa", "J\u{30c}a"),
    ("3rd", "3rd"),
    ("うなぎ", "うなぎ"),
    ("ზღვა", "ზღვა"),
  )

  expect capitalized(typed) == expected
}
