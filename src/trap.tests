import ./verse { Line }

fn downstream(written: Str) -> Text { sift([Line.parse(written).bare()]).poem[0].text() }

test "the spec's example" {
  written = "I certainly never miss my miserable provincial mud"
  expect downstream(written) == "I miss my mud."
  expect sift([Line.parse(written).bare()]).haul
    == ["certainly", "never", "miserable", "provincial"]
}

test "punctuation doesn't make a word long, and doesn't go downstream" {
  expect downstream("I care, frankly; nothing matters!") == "I care."
}

test "an apostrophe isn't a letter, and stays in its word" {
  expect downstream("I mustn't, won't go.") == "I won't go."
}

test "a small line starts with a capital, and a question stays one" {
  expect downstream("Frankly, will you wave banners?") == "Will you wave?"
  expect downstream("Will you wave banners!?") == "Will you wave?"
  expect downstream("Will you wave banners?!") == "Will you wave?"
}

test "other marks around a question mark neither hide it nor stand in for it" {
  others = ["", ",", ";", ":", ".", "!", "!!", "..."]
  (before, after) = (each(others), each(others))
  expect downstream("Will you wave banners{before}?{after}") == "Will you wave?"
  expect downstream("You will wave banners{before}{after}") == "You will wave."
}

test "a word that's caught twice is in the haul twice" {
  expect sift([Line.parse("Never go").bare(), Line.parse("never, never stay").bare()]).haul
    == ["Never", "never", "never"]
}

test "words in any alphabet are measured by their letters, and not their bytes" {
  sifted = sift([BareLine { words: ["прощай", "моё", "море", "10,000"], is_question: false }])
  expect sifted.poem[0].text() == "Моё море." and sifted.haul == ["прощай", "10,000"]
}

test "a line whose words are all caught is a ripple, even if it was a question" {
  expect downstream(each("Farewell, minnows!", "Really?")) == "~"
}
