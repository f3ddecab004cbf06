// The woven trap, which holds back long words and lets the little ones through. Every verse, an
// eel's or a reader's, gets its small lines from let_through and its haul from hold_back. They're
// separate calls because a peek needs no haul.
import ./alphabet { capitalized, letter_count }
import ./reading { is_word, words_in }

// The most letters that fit through the weave: "miss" does, and "never" doesn't.
const mesh = 4

// An eel's line or a reader's, without its punctuation. It's all that the trap needs.
pub data BareLine { words: List<Text>, is_question: Bool }

// A line of the small poem. The large line's punctuation doesn't come with it.
pub data SmallLine { words: List<Text>, is_question: Bool }

pub spec fn short_words(line: BareLine) -> [Text] {
  line.words.filter(word => letter_count(word) <= 4)
}

pub spec fn long_words(line: BareLine) -> [Text] {
  line.words.filter(word => letter_count(word) >= 5)
}

fn slips_through(word: Str) -> Bool {
  claim result == (letter_count(word) <= 4)

  letter_count(word) <= mesh
}

pub fn let_through(line: BareLine) -> SmallLine {
  // A small line is exactly the short words of its large line, in order.
  claim result.words == short_words(line)

  words = line.words.filter(word => slips_through(word))
  SmallLine { words, is_question: line.is_question }
}

pub fn hold_back(lines: [BareLine]) -> List<Text> {
  // The haul is exactly the long words, in order.
  claim result == lines.flat_map(line => long_words(line))

  // The trap neither loses a word nor makes one up.
  claim lines.sum(line => short_words(line).size) + result.size
    == lines.sum(line => line.words.size)

  lines.flat_map(line => line.words.filter(word => not slips_through(word)))
}

pub fn SmallLine.text(self) -> Text {
  claim if @words.all(word => is_word(word)) {
    words_in(result) == @words.map(word => word.bytes.lower_ascii())
  }

  if @words.is_empty() { return "~" }

  prove if @words.all(word => is_word(word)) {
    words_in(@words.join(" ")) == @words.map(word => word.bytes.lower_ascii())
      and @words.join(" ")[0] < 128
  } by {
    prove every word in @words { words_in(word) == [word.bytes.lower_ascii()] } by {
      reading.word_reads_as_itself(word)
    }

    reading.spaces_keep_words(@words, @words.map(word => word.bytes.lower_ascii()))
  }

  // A capital can add letters, as when ß is spelled out, and mustn't make a short word long.
  joined = @words.join(" ")
  sentence = if slips_through(capitalized(@words[0])) { capitalized(joined) } else { joined }
  stop = if @is_question { "?" } else { "." }
  proof reading.gap_adds_no_word(sentence, stop)
  sentence + stop
}
