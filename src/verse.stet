// A line of an eel's large poem. Each word is kept apart from its punctuation, so that the trap
// measures only the word.
import ./reading { is_word, words_in }
import ./sentence { capitalized }
import ./trap { BareLine }

// An eel's word is the letters A to Z, which may have apostrophes among them.
pub type Spelling = Text where is_spelling(it)
pub type Punctuation = Text where it.bytes.all(byte => is_mark(byte))

pub data Word { spelling: Spelling, punctuation: Punctuation }
pub data Line { words: List<Word> }
pub data NotAWord { written: Text }

fn is_spelling(text: Str) -> Bool {
  text.size > 0
    and text[0].is_letter()
    and text[text.size - 1].is_letter()
    and text.bytes.all(byte => byte.is_letter() or byte == '\'')
}

fn is_mark(byte: u8) -> Bool { byte is ',' | ';' | ':' | '.' | '!' | '?' }

pub fn parse_spelling(written: Str) -> Spelling {
  Spelling.of(written) else fail NotAWord { written }
}

// Splits "mud;" into "mud" and ";".
pub fn cut_punctuation(written: Str) -> (Str, Punctuation) {
  at = written.bytes.find_where(byte => is_mark(byte)) else written.size
  (written[..at], Punctuation.of(written[at..]) else fail NotAWord { written })
}

pub fn Line.is_question(self) -> Bool { @words.last() is some(word) and word.punctuation.has('?') }

pub fn Line.bare(self) -> BareLine {
  claim result.words == @words.map(word => word.spelling)
  claim result.words.all(word => is_word(word))

  BareLine { words: @words.map(word => word.spelling), is_question: @is_question() }
}

fn Word.text(self) -> Text {
  claim words_in(result) == [@spelling.bytes.lower_ascii()]
  claim result.size > 0 and result[0].is_letter()

  proof reading.word_reads_as_itself(@spelling)
  proof reading.gap_adds_no_word(@spelling, @punctuation)
  @spelling + @punctuation
}

pub fn Line.text(self) -> Text {
  claim words_in(result) == @words.map(word => word.spelling.bytes.lower_ascii())

  pieces = @words.map(word => word.text())
  proof reading.spaces_keep_words(pieces, @words.map(word => word.spelling.bytes.lower_ascii()))
  capitalized(pieces.join(" "))
}
