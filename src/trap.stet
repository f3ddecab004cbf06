// The woven trap, which holds back long words and lets the little ones through. Every verse, an
// eel's or a reader's, gets its small lines from let_through and its haul from hold_back. They're
// separate calls because a peek needs no haul.
import ./alphabet { letter_count }

// The most letters that fit through the weave: "miss" does, and "never" doesn't.
const mesh = 4

// An eel's line or a reader's, without its punctuation. It's all that the trap needs.
pub data BareLine { words: List<Text>, is_question: Bool }

pub spec fn short_words(line: BareLine) -> [Text] {
  line.words.filter(word => letter_count(word) <= 4)
}

pub spec fn long_words(line: BareLine) -> [Text] {
  line.words.filter(word => letter_count(word) >= 5)
}

pub fn slips_through(word: Str) -> Bool {
  claim result == (letter_count(word) <= 4)

  letter_count(word) <= mesh
}

pub fn let_through(line: BareLine) -> List<Text> {
  // A small line is exactly the short words of its large line, in order.
  claim result == short_words(line)

  line.words.filter(word => slips_through(word))
}

pub fn hold_back(lines: [BareLine]) -> List<Text> {
  // The haul is exactly the long words, in order.
  claim result == lines.flat_map(line => long_words(line))

  // The trap neither loses a word nor makes one up.
  claim lines.sum(line => short_words(line).size) + result.size
    == lines.sum(line => line.words.size)

  lines.flat_map(line => line.words.filter(word => not slips_through(word)))
}
