import unicode
import ./verse { eel_line }

fn downstream(written: Str) -> Text { let_through(eel_line(written).bare()).text() }

test "the spec's example" {
  written = "I certainly never miss my miserable provincial mud"
  expect downstream(written) == "I miss my mud."
  expect hold_back([eel_line(written).bare()]) == ["certainly", "never", "miserable", "provincial"]
}

test "punctuation doesn't make a word long, and doesn't go downstream" {
  expect downstream("I care, frankly; nothing matters!") == "I care."
}

test "an apostrophe isn't a letter, and stays in its word" {
  expect downstream("I mustn't, won't go.") == "I won't go."
}

test "a small line starts with a capital, and a question stays one" {
  expect downstream("Frankly, will you wave banners?") == "Will you wave?"
  expect downstream("Will you wave banners!?") == "Will you wave?"
  expect downstream("Will you wave banners?!") == "Will you wave?"
}

test "other marks around a question mark neither hide it nor stand in for it" {
  others = ["", ",", ";", ":", ".", "!", "!!", "..."]
  (before, after) = (each(others), each(others))
  expect downstream("Will you wave banners{before}?{after}") == "Will you wave?"
  expect downstream("You will wave banners{before}{after}") == "You will wave."
}

test "a word that's caught twice is in the haul twice" {
  expect hold_back([eel_line("Never go").bare(), eel_line("never, never stay").bare()])
    == ["Never", "never", "never"]
}

test "words in any alphabet are measured by their letters, and not their bytes" {
  line = BareLine { words: ["прощай", "моё", "море", "10,000"], is_question: false }
  expect let_through(line).text() == "Моё море." and hold_back([line]) == ["прощай", "10,000"]
}

test "a line gets no capital if that would make its first word long" {
  (first, expected) = each(
    ("ßeta", "ßeta mud."),
    ("ßet", "Sset mud."),
    ("ß'e-t", "Ss'e-t mud."),
    ("ﬁne", "Fine mud."),
    ("ǰack", "J\u{30c}ack mud."),
    ("ևabc", "ևabc mud."),
  )

  expect SmallLine { words: [first, "mud"], is_question: false }.text() == expected
}

test "a line whose words are all caught is a ripple, even if it was a question" {
  expect downstream(each("Farewell, minnows!", "Really?")) == "~"
}

// Counts the letters that a reader sees, without the trap's help. It doesn't suit Korean.
fn letters_seen(word: Str) -> Int {
  word.char_list().sum(char => {
    spelled = if char is '\u{fb00}'..='\u{fb06}' { unicode.nfkd("{char}") } else { "{char}" }
    spelled.char_list().count(part => unicode.is_letter(part) and part != '\u{2bc}')
  })
}

// Only a letter that has a case can be printed as another, so this tries each of those.
test "no long word is printed in a small line, and no short one in the haul" {
  (before, after) = each(("", "a"), ("", "aa"), ("", "aaa"), ("", "aaaa"), ("a", "a"), ("aaa", ""))
  for code in 0..=0x1ffff {
    char = Char.of(u32(code)) else continue
    if unicode.category(char).label is not "Lu" | "Ll" | "Lt" { continue }
    word = "{before}{char}{after}"
    line = BareLine { words: [word, "go"], is_question: false }
    printed = let_through(line).text()
    expect printed.words().filter(each_word => letters_seen(each_word) >= 5) == []
    expect hold_back([line]).filter(caught => letters_seen(unicode.lower(caught)) <= 4) == []

    // A word that swims on goes without its capital only where it has to.
    if letters_seen(word) <= 4 {
      has_room = letters_seen(capitalized(word)) <= 4
      expect printed == if has_room { "{capitalized(word)} go." } else { "{word} go." }
    }
  }
}
