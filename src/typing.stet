// Finds the words in a line that a reader typed or pasted. Nothing is refused.
import unicode
import ./alphabet { counts_as_letter, is_accent, is_apostrophe, is_hyphen, is_visible }
import ./trap { BareLine }

fn is_question_mark(char: Char) -> Bool { char is '?' | '\u{ff1f}' | '\u{61f}' }  // wide, Arabic

// Whether a mark that follows the letter or digit `before` stays in its word.
fn joins(before: Char, mark: Char, after: Char) -> Bool {
  if is_apostrophe(mark) or is_hyphen(mark) { return counts_as_letter(after) }
  mark is ',' | '.' and unicode.is_digit(before) and unicode.is_digit(after)
}

pub fn parse_line(typed: Str) -> BareLine {
  chars = typed.chars.filter(is_visible)
  var words = List<Text>(), is_question = false
  var last_letter: Char? = none  // This is none between words.
  for at, char in chars {
    if counts_as_letter(char) {
      if last_letter is none { words.push("") }
      words[words.size - 1].push_char(char)
      last_letter = char
      is_question = false
    } else if last_letter is some(before)
        and (is_accent(char) or (chars.get(at + 1) is some(after) and joins(before, char, after))) {
      words[words.size - 1].push_char(char)
    } else {
      last_letter = none
      if is_question_mark(char) { is_question = true }
    }
  }

  BareLine { words, is_question }
}
