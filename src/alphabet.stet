// The kinds of character in a word, and how many letters it has, in any alphabet.
import unicode
import ./reading { is_word, letters }

pub fn is_visible(char: Char) -> Bool { not unicode.is_default_ignorable(char) }

pub fn counts_as_letter(char: Char) -> Bool {
  (unicode.is_letter(char) or unicode.is_digit(char))
    and not is_accent(char)
    and not is_apostrophe(char)
}

// People type all of these for an apostrophe. Unicode files U+02BC under letters.
pub fn is_apostrophe(char: Char) -> Bool {
  char is '\'' | '’' | '\u{2018}' | '\u{2bc}' | '\u{b4}' | '`'
}

pub fn is_hyphen(char: Char) -> Bool { char is '-' | '\u{2010}' | '\u{2011}' }

// Unicode files the two voicing marks of half-width kana under letters, though they're accents.
pub fn is_accent(char: Char) -> Bool {
  unicode.category(char) is :nonspacing_mark | :spacing_mark | :enclosing_mark
    or char is '\u{ff9e}' | '\u{ff9f}'
}

fn letters_in(char: Char) -> Int {
  match char {
    'ﬀ' | 'ﬁ' | 'ﬂ' | 'ﬅ' | 'ﬆ' => 2
    'ﬃ' | 'ﬄ' => 3
    else => if counts_as_letter(char) { 1 } else { 0 }
  }
}

// A consonant or a vowel that Korean syllables are built from. Old ones can only be typed that way.
fn is_jamo(char: Char) -> Bool {
  char is '\u{1100}'..='\u{11ff}' | '\u{a960}'..='\u{a97f}' | '\u{d7b0}'..='\u{d7ff}'
}

// A Korean syllable is one grapheme. In other alphabets, a grapheme may hold several letters.
fn share_syllable(before: Char, char: Char) -> Bool {
  // is_jamo is only for speed. Two whole syllables never join, so most Korean needs no lookup.
  (is_jamo(before) or is_jamo(char))
    and unicode.script(char) == :hangul
    and unicode.script(before) == :hangul
    and unicode.grapheme_count("{before}{char}") == 1
}

// This stands apart for the prover. With the loop inside letter_count, it can't see that a call
// returns for an eel's words, which the proofs of an eel's page need.
fn composed_letter_count(word: Str) -> Int {
  var count = 0, before: Char = ' '
  for char in word.chars {
    if not share_syllable(before, char) { count += letters_in(char) }
    before = char
  }

  count
}

pub fn letter_count(word: Str) -> Int {
  claim if is_word(word) { result == letters(word) }

  if word.is_ascii() {
    return word.bytes.count(byte => byte.is_letter() or byte.is_digit())
  }

  // A letter counts the same whether it was typed whole or in parts.
  composed_letter_count(unicode.nfc(word))
}
