// Both poems and the haul, as the rows of text that the reader sees. The claims here are about
// that text alone, as a reader would take it apart.
part proofs/page

import ./reading { letters, words_in }
import ./trap
import ./verse { Line, Word }

pub const width = 76
const indent = "    "

pub data Page { large: List<Text>, small: List<Text>, haul_heading: Text, haul: List<Text> }

spec fn short_words_in(row: [u8]) -> [[u8]] { words_in(row).filter(word => letters(word) <= 4) }
spec fn long_words_in(row: [u8]) -> [[u8]] { words_in(row).filter(word => letters(word) >= 5) }

spec fn has_no_capitals(row: [u8]) -> Bool {
  every byte in row { byte is not 'A'..='Z' }
}

fn indented(text: Str) -> Text {
  claim words_in(result) == words_in(text) by { reading.gap_parts_words([], indent, text) }

  indent + text
}

// Lists the words with commas between them, in as few rows as they fit.
fn haul_rows(words: [Text]) -> List<Text> {
  claim result.flat_map(row => words_in(row)) == words.map(word => word.bytes.lower_ascii())
  claim every row in result { has_no_capitals(row) }

  var rows = List<Text>()
  for at, word in words {
    invariant rows.flat_map(row => words_in(row))
      == words[..at].map(each => each.bytes.lower_ascii())
    invariant every row in rows { has_no_capitals(row) }

    comma = if at + 1 < words.size { "," } else { "" }
    item = word.lower_ascii() + comma
    proof reading.word_reads_as_itself(word.lower_ascii())
    proof reading.gap_adds_no_word(word.lower_ascii(), comma)
    prove words_in(item) == [word.bytes.lower_ascii()]
    if rows.last() is some(row) and row.size + 1 + item.size <= width {
      proof reading.gap_parts_words(row, " ", item)
      longer = row + " " + item
      _ = rows.pop()
      rows.push(longer)
    } else {
      rows.push(indented(item))
    }
  }

  rows
}

pub fn typeset(farewell: [Line]) -> Page {
  // The large poem has the farewell's words, line for line.
  claim result.large.size == farewell.size
  claim every at, line in farewell {
    words_in(result.large[at]) == line.words.map(word => word.spelling.bytes.lower_ascii())
  }

  // Each small line is exactly the short words of its large line, in order.
  claim result.small.size == result.large.size
  claim every at, row in result.large { words_in(result.small[at]) == short_words_in(row) }

  // The haul is exactly the long words, in order and in lower case, and its heading counts them.
  spec long_words = result.large.flat_map(row => long_words_in(row))
  claim result.haul.flat_map(row => words_in(row)) == long_words
  claim every row in result.haul { has_no_capitals(row) }
  claim result.haul_heading
    == "The day's haul, "
      + decimal_with_commas(long_words.size)
      + if long_words.size == 1 { " long word:" } else { " long words:" }

  sifted = trap.sift(farewell.map(line => line.bare()))
  large = farewell.map(line => indented(line.text()))
  prove every at, line in farewell {
    short_words_in(large[at]) == trap.short_words(line.bare()).map(word => word.bytes.lower_ascii())
      and long_words_in(large[at])
        == trap.long_words(line.bare()).map(word => word.bytes.lower_ascii())
  } by {
    case_leaves_sorting_alone(line.words)
  }

  proof haul_is_gathered(farewell, large)

  Page {
    large,
    small: sifted.poem.map(line => indented(line.text())),
    haul_heading: "The day's haul, {sifted.haul.size.with_noun("long word")}:",
    haul: haul_rows(sifted.haul),
  }
}
