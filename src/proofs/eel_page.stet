part of eel_page

// Sorting words by length and then lowering their case is the same as the other way round.
proof fn case_leaves_sorting_alone(words: [Text]) {
  require every word in words { is_word(word) }
  decreases words.size

  spec as_read = words.map(word => word.bytes.lower_ascii())
  claim as_read.filter(word => letters(word) <= 4)
    == words.filter(word => alphabet.letter_count(word) <= 4).map(word => word.bytes.lower_ascii())
  claim as_read.filter(word => letters(word) >= 5)
    == words.filter(word => alphabet.letter_count(word) >= 5).map(word => word.bytes.lower_ascii())

  if words.last() is some(last) {
    case_leaves_sorting_alone(words[..words.size - 1])
    reading.lower_case_keeps_letters(last)
  }
}

proof fn haul_is_gathered(lines: [BareLine], rows: [Text]) {
  require lines.size == rows.size
  require every line in lines { line.words.all(word => is_word(word)) }
  require every at, line in lines {
    long_words_in(rows[at]) == trap.long_words(line).map(word => word.bytes.lower_ascii())
  }

  decreases lines.size

  spec caught = lines.flat_map(line => trap.long_words(line))
  claim rows.flat_map(row => long_words_in(row)) == caught.map(word => word.bytes.lower_ascii())
  claim caught.all(word => is_word(word))

  if lines.size > 0 {
    haul_is_gathered(lines[..lines.size - 1], rows[..rows.size - 1])
  }
}
