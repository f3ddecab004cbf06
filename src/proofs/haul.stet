part of haul

// If each item is its word as listed, then together they are the whole list.
proof fn listed_in_order(items: [Text], words: [Text]) {
  require every at, item in items { item.bytes == as_listed(words, at) }
  decreases items.size

  claim items.flat_map(item => pieces_in(item))
    == range_list(0, items.size).flat_map(at => pieces_in(as_listed(words, at)))

  if items.size > 0 { listed_in_order(items[..items.size - 1], words) }
}

// An eel's word still reads as itself when it's in lower case and has a comma after it.
proof fn listing_reads_back(items: [Text], words: [Text]) {
  require items.size == words.size
  require every at, word in words {
    if is_word(word) {
      items[at].bytes
        == word.bytes.lower_ascii() + if at + 1 < words.size { ",".bytes } else { "".bytes }
    }
  }

  claim if words.all(word => is_word(word)) {
    items.flat_map(item => words_in(item)) == words.map(word => word.bytes.lower_ascii())
      and items.all(item => has_no_capitals(item))
  } by {
    prove every at, word in words {
      items[at].bytes
        == word.bytes.lower_ascii() + if at + 1 < words.size { ",".bytes } else { "".bytes }
    }

    prove every at, word in words { words_in(items[at]) == [word.bytes.lower_ascii()] } by {
      reading.word_reads_as_itself(word.bytes.lower_ascii())
      reading.gap_adds_no_word(word.bytes.lower_ascii(), ",")
    }
  }
}
