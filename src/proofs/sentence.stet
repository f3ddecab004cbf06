part of sentence

// An eel's words read the same when they're joined. They start in ASCII, as capitalized's claim
// needs.
proof fn joining_keeps_words(words: [Text]) {
  require words.size > 0

  claim if words.all(word => is_word(word)) {
    words_in(words.join(" ")) == words.map(word => word.bytes.lower_ascii())
      and words.join(" ")[0] < 128
  } by {
    prove every word in words { words_in(word) == [word.bytes.lower_ascii()] } by {
      reading.word_reads_as_itself(word)
    }

    reading.spaces_keep_words(words, words.map(word => word.bytes.lower_ascii()))
  }
}
