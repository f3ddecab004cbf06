test "letters and digits count, in any alphabet, and what joins them doesn't" {
  word = each("won't", "won’t", "so-so", "6,600", "B2B2", "море", "うみへび", "٦,٦٠٠")
  expect letter_count(word) == 4
}

test "an accent adds nothing" {
  expect letter_count(each("été", "e\u{301}te\u{323}\u{301}", "किताब", "ウナギ", "ｳﾅｷﾞ")) == 3
}

test "a Latin ligature counts as the letters that it joins, and any other letter as one" {
  expect letter_count(each("ﬀab", "aﬁb", "abﬂ", "ﬃa", "aﬄ", "ﬅﬆ", "ßæœĳ", "ǆևﬓﻻ")) == 4
}

test "every character counts the same, whole or taken apart" {
  for code in 0..=0x2ffff {
    char = Char.of(u32(code)) else continue
    expected = match char {
      '\u{fb00}'..='\u{fb06}' => unicode.nfkd("{char}").size
      else => if counts_as_letter(char) { 1 } else { 0 }
    }

    expect letter_count("{char}") == expected and letter_count(unicode.nfd("{char}")) == expected
  }
}

// The kinds of character that Unicode's rules for a Korean syllable tell apart (UAX #29, GB6 to
// GB8). A Korean one has a modern sample, and an old one from each block if there are any.
table Part     | samples: List<Text> {
  leading      | ["\u{1107}", "\u{1140}", "\u{a960}"]
  vowel        | ["\u{1161}", "\u{119e}", "\u{d7b0}"]
  trailing     | ["\u{11af}", "\u{11eb}", "\u{d7cb}"]
  open_whole   | ["가"]
  closed_whole | ["람"]
  other_letter | ["a", "\u{3131}", "\u{d4e}"]
  no_letter    | ["-", "\u{301}", "\u{302e}"]
}

table starts_letter(before: Part, next: Part) -> Bool {
  _                          | :no_letter          => false
  :leading                   | :leading or :vowel or :open_whole or :closed_whole => false
  :vowel or :open_whole      | :vowel or :trailing => false
  :trailing or :closed_whole | :trailing           => false
  _                          | _                   => true
}

fn expect_counted_by_syllables(parts: [(Part, u8)]) {
  var word = "", before = Part.no_letter, expected = 0
  for (kind, sample) in parts {
    word.add(kind.samples[Int(sample) % kind.samples.size])
    if starts_letter(before, kind) { expected += 1 }
    before = kind
  }

  expect letter_count(word) == expected
}

test "any three parts of Korean are counted by where Unicode ends a syllable" {
  choices = Part.all.flat_map(kind => List.filled_by(kind.samples.size, at => (kind, u8(at))))
  for first in choices {
    for second in choices {
      for third in choices { expect_counted_by_syllables([first, second, third]) }
    }
  }
}

test "Korean of any length is counted by where Unicode ends a syllable" (parts: List<(Part, u8)>) {
  expect_counted_by_syllables(parts)
}

test "letters of other alphabets count one by one, even where they're drawn as one" {
  expect letter_count(each("क्ष", "กำ", "\u{d4e}ക")) == 2
}
