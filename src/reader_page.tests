import ./haul { Haul }
import ./typing

test "a small line's full stop has to fit too" {
  start = "Mud" + " mud".repeat(16)
  expect small_rows(typing.parse_line("{start} pie")) == ["    {start} pie."]
  expect small_rows(typing.parse_line("{start} pies")) == ["    {start}", "        pies."]
}

test "a small line wraps by columns, and its later rows have less room" {
  expect small_rows(typing.parse_line("うみ ".repeat(28)))
    == ["   " + " うみ".repeat(14), "       " + " うみ".repeat(13), "        うみ."]
}

test "stanzas are one blank line apart, with none before the first or after the last" {
  var verse = Draft.new()
  for line in ["", "* * *", "mud", "pie?", "", "---", "Farewell", "", ""] {
    verse.add(typing.parse_line(line))
  }

  expect small_poem(verse) == ["    Mud.", "    Pie?", "", "    ~"]
}

// The small line and the haul that a typed line gives.
fn outcome(typed: Str) -> Text {
  line = typing.parse_line(typed)
  (small_rows(line) + Haul.new([line]).rows).join("\n")
}

test "every kind of apostrophe or hyphen does just what the plain one does, and stays as typed" {
  (plain, other) = each(
    ("'", "’"),
    ("'", "\u{2018}"),
    ("'", "\u{2bc}"),
    ("'", "\u{b4}"),
    ("'", "`"),
    ("-", "\u{2010}"),
    ("-", "\u{2011}"),
  )

  // These make words on both sides of the mesh, with the mark inside, doubled or at an edge.
  pieces = ["mu", "ΟΣ", "7", "\u{301}", " ", "'", "-"]
  for number in 0..pieces.size.pow(4) {
    line = List.filled_by(4, at => pieces[number / pieces.size.pow(at) % pieces.size]).join("")
    expect outcome(line.replace(plain, other)) == outcome(line).replace(plain, other)
  }
}
