// The words that the trap caught from an eel or a reader, as they're printed under the small poem.
part proofs/haul

import unicode
import ./layout
import ./reading { has_no_capitals, is_word, pieces_in, words_in }
import ./trap { BareLine }

pub data Haul { heading: Text, rows: List<Text> }

// How the word at this place should be printed: in lower case, with a comma unless it's the last.
// A spec function needs an answer for every place, so one outside the list gives nothing.
spec fn as_listed(words: [Text], at: Int) -> [u8] {
  word = words.get(at) else return []
  if at == words.size - 1 { unicode.lowered(word) } else { unicode.lowered(word) + [','] }
}

pub fn listed(words: [Text]) -> List<Text> {
  // In any alphabet, the rows have just these words, in order and each as it should be listed.
  claim result.flat_map(row => pieces_in(row))
    == range_list(0, words.size).flat_map(at => pieces_in(as_listed(words, at)))

  // An eel's words can also be read back without their commas, to be matched with its poem.
  claim if words.all(word => is_word(word)) {
    result.flat_map(row => words_in(row)) == words.map(word => word.bytes.lower_ascii())
      and every row in result { has_no_capitals(row) }
  }

  items = List.filled_by(words.size, at => {
    unicode.lower(words[at]) + if at + 1 < words.size { "," } else { "" }
  })

  proof listed_in_order(items, words)
  proof listing_reads_back(items, words)
  layout.wrapped(items, layout.indent)
}

pub fn Haul.new(lines: [BareLine]) -> Haul {
  // The rows list exactly the long words of these lines, whoever wrote them.
  spec caught = lines.flat_map(line => trap.long_words(line))
  claim result.rows.flat_map(row => pieces_in(row))
    == range_list(0, caught.size).flat_map(at => pieces_in(as_listed(caught, at)))

  words = trap.hold_back(lines)
  Haul { heading: "The day's haul, {words.size.with_noun("long word")}:", rows: listed(words) }
}
