import unicode
import ./sentence { capitalized, downstream, small_line }
import ./verse { eel_line }

test "the spec's example" {
  written = "I certainly never miss my miserable provincial mud"
  expect downstream(written) == "I miss my mud."
  expect hold_back([eel_line(written).bare()]) == ["certainly", "never", "miserable", "provincial"]
}

test "punctuation doesn't make a word long, and doesn't go downstream" {
  expect downstream("I care, frankly; nothing matters!") == "I care."
}

test "an apostrophe isn't a letter, and stays in its word" {
  expect downstream("I mustn't, won't go.") == "I won't go."
}

test "a word that's caught twice is in the haul twice" {
  expect hold_back([eel_line("Never go").bare(), eel_line("never, never stay").bare()])
    == ["Never", "never", "never"]
}

test "words in any alphabet are measured by their letters, and not their bytes" {
  line = BareLine { words: ["прощай", "моё", "море", "10,000"], is_question: false }
  expect small_line(line) == "Моё море." and hold_back([line]) == ["прощай", "10,000"]
}

// Counts the letters that a reader sees, without the trap's help. It doesn't suit Korean.
fn letters_seen(word: Str) -> Int {
  word.char_list().sum(char => {
    spelled = if char is '\u{fb00}'..='\u{fb06}' { unicode.nfkd("{char}") } else { "{char}" }
    spelled.char_list().count(part => unicode.is_letter(part) and part != '\u{2bc}')
  })
}

// Only a letter that has a case can be printed as another, so this tries each of those.
test "no long word is printed in a small line, and no short one in the haul" {
  (before, after) = each(("", "a"), ("", "aa"), ("", "aaa"), ("", "aaaa"), ("a", "a"), ("aaa", ""))
  for code in 0..=0x1ffff {
    char = Char.of(u32(code)) else continue
    if unicode.category(char).label is not "Lu" | "Ll" | "Lt" { continue }
    word = "{before}{char}{after}"
    line = BareLine { words: [word, "go"], is_question: false }
    printed = small_line(line)
    expect printed.words().filter(each_word => letters_seen(each_word) >= 5) == []
    expect hold_back([line]).filter(caught => letters_seen(unicode.lower(caught)) <= 4) == []

    // A word that swims on goes without its capital only where it has to.
    if letters_seen(word) <= 4 {
      has_room = letters_seen(capitalized(word)) <= 4
      expect printed == if has_room { "{capitalized(word)} go." } else { "{word} go." }
    }
  }
}
