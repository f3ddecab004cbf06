// A line of the large poem. Each word is kept apart from its punctuation, so that the trap
// measures only the word.

pub data Word { spelling: Text, punctuation: Text }
pub data Line { words: List<Word> }

const punctuation_marks = ascii_set(",;:.!?")

// Splits "mud;" into "mud" and ";".
pub fn Word.parse(written: Str) -> Word {
  at = written.find_in(punctuation_marks) else written.size
  Word { spelling: written[..at], punctuation: written[at..] }
}

pub fn Line.parse(written: Str) -> Line {
  Line { words: written.words().map(word => Word.parse(word)) }
}

pub fn Line.is_question(self) -> Bool { @words.last() is some(word) and word.punctuation == "?" }

pub fn Line.text(self) -> Text {
  capitalized(@words.map(word => word.spelling + word.punctuation).join(" "))
}

pub fn capitalized(text: Str) -> Text {
  initial = text.first_bytes(1)
  initial.upper_ascii() + text[initial.size..]
}

expect Word.parse("nobody's;") == Word { spelling: "nobody's", punctuation: ";" }
expect Line.parse("behold!  I go, friends.").text() == "Behold! I go, friends."
expect Line.parse("Will you wave?").is_question()
expect not Line.parse("Wave? Never!").is_question()
expect capitalized("") == ""
