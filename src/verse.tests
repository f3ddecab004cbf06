fn parse_word(written: Str) -> Word {
  (spelling, punctuation) = cut_punctuation(written)
  Word { spelling: parse_spelling(spelling), punctuation }
}

// Lets a test write out an eel's line. The program only makes them from patterns.
pub fn eel_line(written: Str) -> Line {
  Line { words: written.words().map(word => parse_word(word)) }
}

expect parse_word("nobody's;") == Word { spelling: "nobody's", punctuation: ";" }
expect eel_line("behold!  I go, friends.").text() == "Behold! I go, friends."
expect eel_line("Will you wave?").is_question()
expect not eel_line("Wave? Never!").is_question()

test "a dash, a quotation mark or anything else that an eel doesn't write is refused" {
  written = each(
    "sea-dog",
    "I - alas",
    "mud\u{2014}alas",
    `"mud"`,
    "'mud'",
    `mud,"`,
    "\u{201c}mud\u{201d}",
    "won\u{2019}t",
    "(mud)",
    "mud,alas",
    "mud !",
    "caf\u{e9}",
    "7",
  )

  expect eel_line(written) fails NotAWord { .. }
}
