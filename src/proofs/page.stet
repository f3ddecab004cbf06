part of page

// Sorting words by length and then lowering their case is the same as the other way round.
proof fn case_leaves_sorting_alone(words: [Word]) {
  decreases words.size

  spec as_read = words.map(word => word.spelling.bytes.lower_ascii())
  claim as_read.filter(word => letters(word) <= 4)
    == words
      .filter(word => letters(word.spelling) <= 4)
      .map(word => word.spelling)
      .map(word => word.bytes.lower_ascii())
  claim as_read.filter(word => letters(word) >= 5)
    == words
      .filter(word => letters(word.spelling) >= 5)
      .map(word => word.spelling)
      .map(word => word.bytes.lower_ascii())

  if words.last() is some(last) {
    case_leaves_sorting_alone(words[..words.size - 1])
    reading.lower_case_keeps_letters(last.spelling)
  }
}

proof fn haul_is_gathered(lines: [Line], rows: [Text]) {
  require lines.size == rows.size
  require every at, line in lines {
    long_words_in(rows[at]) == trap.long_words(line.bare()).map(word => word.bytes.lower_ascii())
  }

  decreases lines.size

  claim rows.flat_map(row => long_words_in(row))
    == lines.flat_map(line => trap.long_words(line.bare())).map(word => word.bytes.lower_ascii())

  if lines.size > 0 {
    haul_is_gathered(lines[..lines.size - 1], rows[..rows.size - 1])
  }
}
