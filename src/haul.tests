import unicode/wrapping

const letters_of_each_width: List<Text> = ["e", "é", "e\u{301}", "鰻"]

type WordSize = Int where 1 <= it <= 20

test "the haul wraps as the narration does" (sizes: List<WordSize>) {
  letter = each(letters_of_each_width)
  words = sizes.map(size => letter.repeat(size))
  expected = wrapping.at_spaces(words.join(", "), 72.0, word => F64(unicode.display_width(word)))
  expect listed(words) == expected.filter(row => not row.is_empty()).map(row => "    {row}")
}

test "the haul is in lower case in any alphabet" {
  expect listed(["ÆRØSKØBING", "ΠΟΤΑΜΌΣ", "E\u{301}CLAIR"])
    == ["    ærøskøbing, ποταμός, e\u{301}clair"]
}

test "a word that's wider than a row is left whole" {
  wide = "e".repeat(80)
  expect listed([wide, "never", wide]) == ["    {wide},", "    never,", "    {wide}"]
}
