// How a reader takes a text apart into words. Only claims use this, and it shares nothing with the
// code that parses and prints a verse.
//
// There are two ways, and neither can do the other's job. words_in sees past capitals and
// punctuation, so it can match an eel's small line or haul with its large line, but it knows only
// A to Z. pieces_in suits a reader's verse in any alphabet, but can only say that two texts differ
// in nothing but their spacing.

pub spec fn is_in_word(byte: u8) -> Bool { byte is 'a'..='z' | 'A'..='Z' | '\'' }

// The runs of letters and apostrophes in a text, in order and in lower case.
pub spec fn words_in(text: [u8]) -> [[u8]] {
  text.map(byte => as_read(byte)).parts(' ').filter(part => part.size > 0)
}

pub spec fn as_read(byte: u8) -> u8 {
  if is_in_word(byte) { byte.lower_ascii() } else { ' ' }
}

pub spec fn letters(word: [u8]) -> Int { word.count(byte => byte is 'a'..='z' | 'A'..='Z') }

pub spec fn is_word(text: [u8]) -> Bool {
  text.size > 0 and every byte in text { is_in_word(byte) }
}

pub spec fn is_gap(text: [u8]) -> Bool {
  every byte in text { not is_in_word(byte) }
}

// What lies between the spaces of a text, byte for byte.
pub spec fn pieces_in(text: [u8]) -> [[u8]] { text.parts(' ').filter(part => part.size > 0) }

pub spec fn has_no_capitals(row: [u8]) -> Bool {
  every byte in row { byte is not 'A'..='Z' }
}

pub proof fn word_reads_as_itself(word: [u8]) {
  require is_word(word)

  claim words_in(word) == [word.lower_ascii()]

  prove word.map(byte => as_read(byte)) == word.lower_ascii()
}

proof fn byte_parts_words(before: [u8], byte: u8, after: [u8]) {
  require not is_in_word(byte)

  claim words_in(before + [byte] + after) == words_in(before) + words_in(after)

  spec left = before.map(each => as_read(each))
  spec right = after.map(each => as_read(each))
  prove (before + [byte] + after).map(each => as_read(each)) == left + [' '] + right
}

pub proof fn gap_adds_no_word(text: [u8], gap: [u8]) {
  require is_gap(gap)
  decreases gap.size

  claim words_in(text + gap) == words_in(text)

  if gap.last() is some(last) {
    gap_adds_no_word(text, gap[..gap.size - 1])
    byte_parts_words(text + gap[..gap.size - 1], last, [])
  }
}

pub proof fn gap_parts_words(before: [u8], gap: [u8], after: [u8]) {
  require is_gap(gap), gap.size > 0

  claim words_in(before + gap + after) == words_in(before) + words_in(after)

  gap_adds_no_word(before, gap[..gap.size - 1])
  byte_parts_words(before + gap[..gap.size - 1], gap[gap.size - 1], after)
}

// If each piece reads as one word, then the pieces with spaces between them read as those words.
pub proof fn spaces_keep_words(pieces: [[u8]], words: [[u8]]) {
  require pieces.size == words.size
  require every at in 0..pieces.size { words_in(pieces[at]) == [words[at]] }
  decreases pieces.size

  claim words_in(pieces.join(" ")) == words

  if pieces.size > 1 {
    spec last = pieces.size - 1
    spaces_keep_words(pieces[..last], words[..last])
    gap_parts_words(pieces[..last].join(" "), " ", pieces[last])
  }
}

pub proof fn capitals_are_ignored(text: [u8], other: [u8]) {
  require text.size == other.size
  require every at in 0..text.size { text[at].lower_ascii() == other[at].lower_ascii() }

  claim words_in(text) == words_in(other)

  prove text.map(byte => as_read(byte)) == other.map(byte => as_read(byte))
}

pub proof fn lower_case_keeps_letters(word: [u8]) {
  claim letters(word.lower_ascii()) == letters(word)
}

pub proof fn spaces_part_pieces(before: [u8], spaces: [u8], after: [u8]) {
  require spaces.size > 0, every byte in spaces { byte == ' ' }
  decreases spaces.size

  claim pieces_in(before + spaces + after) == pieces_in(before) + pieces_in(after)

  if spaces.size > 1 { spaces_part_pieces(before, spaces[..spaces.size - 1], []) }
}

pub proof fn parts_read_as_themselves(parts: [[u8]]) {
  require every part in parts { not part.has(' ') }
  decreases parts.size

  claim parts.flat_map(part => pieces_in(part)) == parts.filter(part => part.size > 0)

  if parts.size > 0 { parts_read_as_themselves(parts[..parts.size - 1]) }
}
