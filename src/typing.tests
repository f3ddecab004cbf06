fn words_of(typed: Str) -> List<Text> { parse_line(typed).words }

test "a single apostrophe or hyphen stays inside a word, but not at its edge" {
  expect words_of("“Won’t the sea-dog's 4-by-4 go?”")
    == ["Won’t", "the", "sea-dog's", "4-by-4", "go"]
  expect words_of("'tis eels' -mud- a--b c''d e'-f g—h")
    == ["tis", "eels", "mud", "a", "b", "c", "d", "e", "f", "g", "h"]
}

test "a comma or a full stop stays only between two digits" {
  expect words_of("6,600. 3.5, ٣.٥ 1,,2 a.1 1,a")
    == ["6,600", "3.5", "٣.٥", "1", "2", "a", "1", "1", "a"]
}

test "an accent stays with its letter, and is lost without one" {
  expect words_of("cafe\u{301}'s e\u{200b}\u{301}") == ["cafe\u{301}'s", "e\u{301}"]
  expect words_of("\u{301}a-\u{301}b =\u{338}") == ["a", "b"]
}

test "invisible characters are dropped before anything else is decided" {
  expect words_of("mag\u{ad}nif\u{200e}icent so\u{ad}-\u{2060}so \u{3164}")
    == ["magnificent", "so-so"]
}

test "a Korean filler is invisible too, and isn't kept" {
  expect words_of("\u{1100}\u{1160}\u{1102}\u{1160} \u{115f}\u{1161}")
    == ["\u{1100}\u{1102}", "\u{1161}"]
}

test "anything else parts words" {
  gap = each("\u{0}", "\u{7}", "\r", "\u{85}", "\u{2028}", "\u{a0}", "\u{fffd}", "_", "🐟", "²")
  expect words_of("mud{gap}pie") == ["mud", "pie"]
}

test "a line is a question if a question mark comes anywhere after its last word" {
  expect parse_line(each("Me?", "“Me?!”", "Moi ? 🐟", "うみ？", "بحر؟")).is_question
  expect not parse_line(each("Me? No.", "?Me", "Me?2")).is_question
}

test "no character that could control a terminal gets into a word" {
  for code in 0..=0x10ffff {
    char = Char.of(u32(code)) else continue
    if char.is_unsafe_to_print() or char.is_space() { expect words_of("a{char}b").join("") == "ab" }
  }
}

// One of each kind of character that the rules tell apart.
table Key    | text: Str {
  letter     | "ж"
  digit      | "7"
  accent     | "\u{301}"
  invisible  | "\u{ad}"
  apostrophe | "’"
  comma      | ","
  question   | "?"
}

// The model asks of each character by itself whether it's in a word.
fn is_in_word(keys: [Key], at: Int) -> Bool {
  before = keys[..at].last_where(key => key != :accent) else Key.question
  after = keys.get(at + 1) else Key.question
  match keys[at] {
    :letter | :digit => true
    :accent => before is :letter | :digit
    :apostrophe => before is :letter | :digit and after is :letter | :digit
    :comma => before == :digit and after == :digit
    :invisible | :question => false
  }
}

fn model(typed: [Key]) -> BareLine {
  keys = typed.filter(key => key != :invisible)
  spaced = List.filled_by(keys.size, at => if is_in_word(keys, at) { keys[at].text } else { " " })
  BareLine {
    words: spaced.join("").words().map(word => copy word),
    is_question: keys.last_where(key => key is :letter | :digit | :question) is some(:question),
  }
}

test "every line of up to six characters is read as the model reads it" {
  kinds = Key.all.size
  for number in 0..kinds.pow(6) {
    keys = List.filled_by(6, at => Key.all[number / kinds.pow(at) % kinds])
    expect parse_line(keys.map(key => key.text).join("")) == model(keys)
  }
}

test "a line of any length is read as the model reads it" (keys: List<Key>) {
  expect parse_line(keys.map(key => key.text).join("")) == model(keys)
}
