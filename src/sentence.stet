// Makes a sentence of the words that get through the trap, with a capital and a last mark.
part proofs/sentence

import unicode
import ./reading { is_word, words_in }
import ./trap { BareLine }

pub fn capitalized(text: Str) -> Text {
  claim if text.is_empty() or text[0] < 128 { words_in(result) == words_in(text) } by {
    // Only the case of one byte changes, and words are read without their capitals.
    reading.capitals_are_ignored(result, text)
  }

  if text.size > 0 and text[0] < 128 { return text[..1].upper_ascii() + text[1..] }
  initial = text.chars.first() else return ""
  capital(initial) + text[initial.utf8_size()..]
}

fn capital(letter: Char) -> Text {
  title = unicode.title_char(letter)
  if not unicode.is_lower(title) { return "{title}" }

  // A ligature such as ﬁ has no capital of its own, and has to be spelled out.
  spelled = unicode.fold_full("{letter}").char_list()
  "{unicode.title_char(spelled[0])}" + spelled[1..].map(char => "{char}").join("")
}

// Joins a small line's words, and gives the first a capital unless that would make it long. A
// capital that's spelled out adds letters, so "ßet" becomes "Sset", but "ßeta" stays as it is.
fn joined_with_capital(words: [Text]) -> Text {
  require words.size > 0
  claim if words.all(word => is_word(word)) {
    words_in(result) == words.map(word => word.bytes.lower_ascii())
  }

  proof joining_keeps_words(words)
  joined = words.join(" ")
  if trap.slips_through(capitalized(words[0])) { capitalized(joined) } else { joined }
}

// What a line of any verse says downstream. The large line's punctuation doesn't come with it.
pub fn small_line(line: BareLine) -> Text {
  spec short_words = trap.short_words(line)
  claim if short_words.all(word => is_word(word)) {
    words_in(result) == short_words.map(word => word.bytes.lower_ascii())
  }

  words = trap.let_through(line)
  if words.is_empty() { return "~" }
  joined = joined_with_capital(words)
  stop = if line.is_question { "?" } else { "." }
  proof reading.gap_adds_no_word(joined, stop)
  joined + stop
}
