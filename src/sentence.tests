import ./verse { eel_line }

pub fn downstream(written: Str) -> Text { small_line(eel_line(written).bare()) }

test "a small line starts with a capital, and a question stays one" {
  expect downstream("Frankly, will you wave banners?") == "Will you wave?"
  expect downstream("Will you wave banners!?") == "Will you wave?"
  expect downstream("Will you wave banners?!") == "Will you wave?"
}

test "other marks around a question mark neither hide it nor stand in for it" {
  others = ["", ",", ";", ":", ".", "!", "!!", "..."]
  (before, after) = (each(others), each(others))
  expect downstream("Will you wave banners{before}?{after}") == "Will you wave?"
  expect downstream("You will wave banners{before}{after}") == "You will wave."
}

test "a line whose words are all caught is a ripple, even if it was a question" {
  expect downstream(each("Farewell, minnows!", "Really?")) == "~"
}

test "only the first letter becomes a capital, if it has one" {
  (typed, expected) = each(
    ("", ""),
    ("iPod, I", "IPod, I"),
    ("été", "Été"),
    ("e\u{301}te\u{301}", "E\u{301}te\u{301}"),
    ("мой", "Мой"),
    ("ǆep", "ǅep"),
    ("ﬁn", "Fin"),
    ("ǰa", "J\u{30c}a"),
    ("3rd", "3rd"),
    ("うなぎ", "うなぎ"),
    ("ზღვა", "ზღვა"),
  )

  expect capitalized(typed) == expected
}

test "a line gets no capital if that would make its first word long" {
  (first, expected) = each(
    ("ßeta", "ßeta mud."),
    ("ßet", "Sset mud."),
    ("ß'e-t", "Ss'e-t mud."),
    ("ﬁne", "Fine mud."),
    ("ǰack", "J\u{30c}ack mud."),
    ("ևabc", "ևabc mud."),
  )

  expect small_line(BareLine { words: [first, "mud"], is_question: false }) == expected
}
