import unicode/wrapping
import ./typing
import ./verse { eel_line }

test "a page shows both poems and the haul" {
  expect typeset([eel_line("Never! I won't go."), eel_line("Mustn't you wave?")]) == Page {
    large: ["    Never! I won't go.", "    Mustn't you wave?"],
    small: ["    I won't go.", "    You wave?"],
    haul_heading: "The day's haul, 2 long words:",
    haul: ["    never, mustn't"],
  }
}

const letters_of_each_width: List<Text> = ["e", "é", "e\u{301}", "鰻"]

type WordSize = Int where 1 <= it <= 20

test "the haul wraps as the narration does" (sizes: List<WordSize>) {
  letter = each(letters_of_each_width)
  words = sizes.map(size => letter.repeat(size))
  rows = wrapping.at_spaces(words.join(", "), 72.0, word => F64(unicode.display_width(word)))
  expect haul_rows(words) == rows.filter(row => not row.is_empty()).map(row => "    {row}")
}

test "the haul is in lower case in any alphabet" {
  expect haul_rows(["ÆRØSKØBING", "ΠΟΤΑΜΌΣ", "E\u{301}CLAIR"])
    == ["    ærøskøbing, ποταμός, e\u{301}clair"]
}

test "a word that's wider than a row is left whole" {
  wide = "e".repeat(80)
  expect haul_rows([wide, "never", wide]) == ["    {wide},", "    never,", "    {wide}"]
}

test "a small line's full stop has to fit too" {
  start = "Mud" + " mud".repeat(16)
  expect small_rows(typing.parse_line("{start} pie")) == ["    {start} pie."]
  expect small_rows(typing.parse_line("{start} pies")) == ["    {start}", "        pies."]
}

test "a small line wraps by columns, and its later rows have less room" {
  expect small_rows(typing.parse_line("うみ ".repeat(28)))
    == ["   " + " うみ".repeat(14), "       " + " うみ".repeat(13), "        うみ."]
}

test "stanzas are one blank line apart, with none before the first or after the last" {
  var verse = Draft.new()
  for line in ["", "* * *", "mud", "pie?", "", "---", "Farewell", "", ""] {
    verse.add(typing.parse_line(line))
  }

  expect small_poem(verse) == ["    Mud.", "    Pie?", "", "    ~"]
}

// The small line and the haul that a typed line gives.
fn outcome(typed: Str) -> Text {
  line = typing.parse_line(typed)
  (small_rows(line) + haul_rows(trap.hold_back(line))).join("\n")
}

test "every kind of apostrophe or hyphen does just what the plain one does, and stays as typed" {
  (plain, other) = each(
    ("'", "’"),
    ("'", "\u{2018}"),
    ("'", "\u{2bc}"),
    ("'", "\u{b4}"),
    ("'", "`"),
    ("-", "\u{2010}"),
    ("-", "\u{2011}"),
  )

  // These make words on both sides of the mesh, with the mark inside, doubled or at an edge.
  pieces = ["mu", "ΟΣ", "7", "\u{301}", " ", "'", "-"]
  for number in 0..pieces.size.pow(4) {
    line = List.filled_by(4, at => pieces[number / pieces.size.pow(at) % pieces.size]).join("")
    expect outcome(line.replace(plain, other)) == outcome(line).replace(plain, other)
  }
}
