// The woven trap, which holds back long words and lets the little ones through.
import ./reading { letters, words_in }
import ./verse { Line, Spelling, Word }

// The most letters that fit through the weave: "miss" does, and "never" doesn't.
const mesh = 4

// A line of the small poem. The large line's punctuation doesn't come with it.
pub data SmallLine { words: List<Spelling>, is_question: Bool }

pub data Sifted { poem: List<SmallLine>, haul: List<Spelling> }

pub spec fn short_words(line: Line) -> [Spelling] {
  line.words.filter(word => letters(word.spelling) <= 4).map(word => word.spelling)
}

pub spec fn long_words(line: Line) -> [Spelling] {
  line.words.filter(word => letters(word.spelling) >= 5).map(word => word.spelling)
}

fn slips_through(word: Word) -> Bool {
  claim result == (letters(word.spelling) <= 4)

  word.spelling.bytes.count(byte => byte.is_letter()) <= mesh
}

fn let_through(line: Line) -> SmallLine {
  claim result.words == short_words(line)

  words = line.words.filter(word => slips_through(word)).map(word => word.spelling)
  SmallLine { words, is_question: line.is_question() }
}

fn hold_back(line: Line) -> List<Spelling> {
  claim result == long_words(line)

  line.words.filter(word => not slips_through(word)).map(word => word.spelling)
}

pub fn sift(lines: [Line]) -> Sifted {
  // Each small line is exactly the short words of its large line, in order.
  claim result.poem.size == lines.size
  claim every at in 0..lines.size { result.poem[at].words == short_words(lines[at]) }

  // The haul is exactly the long words, in order.
  claim result.haul == lines.flat_map(line => long_words(line))

  // The trap neither loses a word nor makes one up.
  claim result.poem.sum(line => line.words.size) + result.haul.size
    == lines.sum(line => line.words.size)

  Sifted {
    poem: lines.map(line => let_through(line)),
    haul: lines.flat_map(line => hold_back(line)),
  }
}

pub fn SmallLine.text(self) -> Text {
  claim words_in(result) == @words.map(word => word.bytes.lower_ascii())

  prove every word in @words { words_in(word) == [word.bytes.lower_ascii()] } by {
    reading.word_reads_as_itself(word)
  }

  proof reading.spaces_keep_words(@words, @words.map(word => word.bytes.lower_ascii()))
  sentence = verse.capitalized(@words.join(" "))
  stop = if @is_question { "?" } else { "." }
  proof reading.gap_adds_no_word(sentence, stop)
  sentence + stop
}
