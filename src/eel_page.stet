// An eel's two poems and its haul, as the rows of text that the reader sees. The claims here are
// about that text alone, as a reader would take it apart.
//
// An eel's poems have no stanzas, and phrasebook.tests shows that every line fits a terminal. So
// they aren't wrapped as a reader's small poem is, which lets the claims match them row for row.
part proofs/eel_page

import ./alphabet
import ./haul { Haul }
import ./layout { indented }
import ./reading { has_no_capitals, is_word, letters, words_in }
import ./sentence { small_line }
import ./trap { BareLine }
import ./verse { Line }

pub data Page { large: List<Text>, small: List<Text>, haul: Haul }

spec fn short_words_in(row: [u8]) -> [[u8]] { words_in(row).filter(word => letters(word) <= 4) }
spec fn long_words_in(row: [u8]) -> [[u8]] { words_in(row).filter(word => letters(word) >= 5) }

pub fn typeset(farewell: [Line]) -> Page {
  // The large poem has the farewell's words, line for line.
  claim result.large.size == farewell.size
  claim every at, line in farewell {
    words_in(result.large[at]) == line.words.map(word => word.spelling.bytes.lower_ascii())
  }

  // Each small line is exactly the short words of its large line, in order.
  claim result.small.size == result.large.size
  claim every at, row in result.large { words_in(result.small[at]) == short_words_in(row) }

  // The haul is exactly the long words, in order and in lower case, and its heading counts them.
  spec long_words = result.large.flat_map(row => long_words_in(row))
  claim result.haul.rows.flat_map(row => words_in(row)) == long_words
  claim every row in result.haul.rows { has_no_capitals(row) }
  claim result.haul.heading
    == "The day's haul, "
      + decimal_with_commas(long_words.size)
      + if long_words.size == 1 { " long word:" } else { " long words:" }

  bare = farewell.map(line => line.bare())
  large = farewell.map(line => indented(line.text()))

  prove every at, line in bare {
    short_words_in(large[at]) == trap.short_words(line).map(word => word.bytes.lower_ascii())
      and long_words_in(large[at]) == trap.long_words(line).map(word => word.bytes.lower_ascii())
  } by {
    case_leaves_sorting_alone(line.words)
  }

  prove every line in bare { trap.short_words(line).all(word => is_word(word)) }
  proof haul_is_gathered(bare, large)

  Page { large, small: bare.map(line => indented(small_line(line))), haul: Haul.new(bare) }
}
