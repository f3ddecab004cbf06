fn verse_of(name: Str, seed: Int) -> List<Text> {
  Eel.new(name, seed).farewell.map(line => line.text())
}

test "a farewell has eight lines, which end on eight different words" (name: Text, seed: Int) {
  endings = Eel.new(name, seed).farewell.map(line => line.words[line.words.size - 1].spelling)
  expect endings.size == 8 and Set.of(endings).size == 8
}

test "each theme has a couplet to offer, whichever couplets came before" {
  theme = each(Theme.all)
  others = Theme.all.filter(other => other != theme).flat_map(other => other.couplets())
  expect theme.couplets().any(couplet => not others.any(other => other.ends_like(couplet)))
}

test "capitals, and how an accent was typed, don't change the eel" {
  expect verse_of("GERALD", 7) == verse_of("gerald", 7)
  expect verse_of("Zo\u{eb}", 7) == verse_of("Zoe\u{308}", 7)
}

test "another name or another seed brings another farewell" {
  by_name = List.filled_by(40, number => verse_of("Eel {number}", 7))
  by_seed = List.filled_by(40, seed => verse_of("Gerald", seed))
  expect Set.of(by_name + by_seed).size == 80
}
