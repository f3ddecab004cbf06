fn filled(written: Str, seed: Int) -> Text {
  var dealer = Dealer.new(random.new(seed))
  dealer.fill(Pattern.parse(written)).text()
}

test "each choice gets made, and keeps its punctuation" {
  lines = List.filled_by(50, seed => filled("I feel sad/shy, friends.", seed))
  expect Set.of(lines) == Set.of(["I feel sad, friends.", "I feel shy, friends."])
}

test "a bank is used up before a word comes round again" (seed: Int) {
  bank = Bank.drab.words()
  dealt = filled("$drab ".repeat(2 * bank.size), seed).lower_ascii().words().map(word => copy word)
  expect dealt[..bank.size].sorted() == bank.sorted()
  expect dealt[bank.size..].sorted() == bank.sorted()
}

test "an eel's home and friend are the same in every line" (seed: Int) {
  var dealer = Dealer.new(random.new(seed))
  pattern = Pattern.parse("the $friend in my $home")
  first = dealer.fill(pattern)
  expect dealer.fill(pattern) == first
}

test "each choice has to be a word" {
  expect Pattern.parse(each("sad/sea-sick", "sad/", `"sad/shy"`)) fails verse.NotAWord { .. }
}
