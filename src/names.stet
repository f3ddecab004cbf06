// How a name that a reader typed is shown, and when two of them count as the same.
import printf
import unicode
import ./alphabet { is_visible }

const dotless_i: Char = '\u{131}'
const dot_above: Char = '\u{307}'

// The words that can be seen, one space apart and safe to print. An invisible character inside a
// word stays, since it may join an emoji or shape a letter.
pub fn tidied(typed: Str) -> Text {
  unicode.words(typed)
    .map(word => printf.replace_control_chars(word))
    .filter(word => word.chars.any(is_visible))
    .join(" ")
}

// Leaves out what a reader wouldn't count as a difference between tidied names: capitals, how an
// accent was typed, and characters that can't be seen.
pub fn key(name: Str) -> Text { simplified(unicode.name_key(name)) }

fn simplified(folded: Str) -> Text {
  var simple = ""
  for char in unicode.nfd(folded).chars {
    // Turkish pairs I with ı and İ with i, and English I with i, so all four have to be one letter.
    if char == dot_above and simple.ends_with("i") { continue }
    if is_visible(char) {
      simple.push_char(if char == dotless_i { 'i' } else { char })
    }
  }

  unicode.nfc(simple)
}
