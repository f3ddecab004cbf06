// Both poems and the haul, as the rows of text that the reader sees. The claims here are about
// that text alone, as a reader would take it apart.
part proofs/page

import unicode
import ./alphabet
import ./draft { Draft }
import ./layout { indented }
import ./reading { has_no_capitals, is_word, letters, pieces_in, words_in }
import ./trap { BareLine }
import ./verse { Line }

const hanging_indent = "        "

pub data Page { large: List<Text>, small: List<Text>, haul_heading: Text, haul: List<Text> }

spec fn short_words_in(row: [u8]) -> [[u8]] { words_in(row).filter(word => letters(word) <= 4) }
spec fn long_words_in(row: [u8]) -> [[u8]] { words_in(row).filter(word => letters(word) >= 5) }

spec fn as_listed(words: [Text], at: Int) -> [u8] {
  word = words.get(at) else return []
  if at == words.size - 1 { unicode.lowered(word) } else { unicode.lowered(word) + [','] }
}

pub fn haul_heading(words: [Text]) -> Text {
  "The day's haul, {words.size.with_noun("long word")}:"
}

// Lists the words in lower case, with commas between them.
pub fn haul_rows(words: [Text]) -> List<Text> {
  claim result.flat_map(row => pieces_in(row))
    == range_list(0, words.size).flat_map(at => pieces_in(as_listed(words, at)))
  claim if words.all(word => is_word(word)) {
    result.flat_map(row => words_in(row)) == words.map(word => word.bytes.lower_ascii())
      and every row in result { has_no_capitals(row) }
  }

  items = List.filled_by(words.size, at => {
    unicode.lower(words[at]) + if at + 1 < words.size { "," } else { "" }
  })

  prove if words.all(word => is_word(word)) {
    items.flat_map(item => words_in(item)) == words.map(word => word.bytes.lower_ascii())
      and items.all(item => has_no_capitals(item))
  } by {
    prove every at, word in words {
      items[at].bytes
        == word.bytes.lower_ascii() + if at + 1 < words.size { ",".bytes } else { "".bytes }
    }

    prove every at, word in words { words_in(items[at]) == [word.bytes.lower_ascii()] } by {
      reading.word_reads_as_itself(word.bytes.lower_ascii())
      reading.gap_adds_no_word(word.bytes.lower_ascii(), ",")
    }
  }

  proof listed_in_order(items, words)
  layout.wrapped(items, layout.indent)
}

// An eel's lines always fit, but a reader's may be any length.
fn small_rows(line: BareLine) -> List<Text> {
  claim result.flat_map(row => pieces_in(row)) == pieces_in(trap.let_through(line).text())

  sentence = trap.let_through(line).text()
  items = sentence.split(' ').map(item => copy item)
  proof reading.parts_read_as_themselves(items)
  layout.wrapped(items, hanging_indent)
}

pub fn small_poem(draft: Draft) -> List<Text> {
  var rows = List<Text>()
  for at, entry in draft.kept {
    if at > 0 and entry.follows_gap { rows.push("") }
    rows.append(small_rows(entry.line))
  }

  rows
}

pub fn typeset(farewell: [Line]) -> Page {
  // The large poem has the farewell's words, line for line.
  claim result.large.size == farewell.size
  claim every at, line in farewell {
    words_in(result.large[at]) == line.words.map(word => word.spelling.bytes.lower_ascii())
  }

  // Each small line is exactly the short words of its large line, in order.
  claim result.small.size == result.large.size
  claim every at, row in result.large { words_in(result.small[at]) == short_words_in(row) }

  // The haul is exactly the long words, in order and in lower case, and its heading counts them.
  spec long_words = result.large.flat_map(row => long_words_in(row))
  claim result.haul.flat_map(row => words_in(row)) == long_words
  claim every row in result.haul { has_no_capitals(row) }
  claim result.haul_heading
    == "The day's haul, "
      + decimal_with_commas(long_words.size)
      + if long_words.size == 1 { " long word:" } else { " long words:" }

  bare = farewell.map(line => line.bare())
  sifted = trap.sift(bare)
  large = farewell.map(line => indented(line.text()))

  prove every at, line in bare {
    short_words_in(large[at]) == trap.short_words(line).map(word => word.bytes.lower_ascii())
      and long_words_in(large[at]) == trap.long_words(line).map(word => word.bytes.lower_ascii())
  } by {
    case_leaves_sorting_alone(line.words)
  }

  prove every line in sifted.poem { line.words.all(word => is_word(word)) }
  proof haul_is_gathered(bare, large)

  Page {
    large,
    small: sifted.poem.map(line => indented(line.text())),
    haul_heading: haul_heading(sifted.haul),
    haul: haul_rows(sifted.haul),
  }
}
