import unicode/wrapping

test "a page shows both poems and the haul" {
  expect typeset([Line.parse("Never! I won't go."), Line.parse("Mustn't you wave?")]) == Page {
    large: ["    Never! I won't go.", "    Mustn't you wave?"],
    small: ["    I won't go.", "    You wave?"],
    haul_heading: "The day's haul, 2 long words:",
    haul: ["    never, mustn't"],
  }
}

type WordSize = Int where 1 <= it <= 20

test "the haul wraps as the narration does" (sizes: List<WordSize>) {
  words = sizes.map(size => verse.parse_spelling("e".repeat(size)))
  rows = wrapping.at_spaces(words.join(", "), 72.0, word => F64(word.size))
  expect haul_rows(words) == rows.filter(row => not row.is_empty()).map(row => "    {row}")
}
