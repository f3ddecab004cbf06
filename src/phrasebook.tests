// These tests try every line that the phrasebook can make.
import ./trap
import ./verse { Line, Word }

// What each couplet should say downstream. No test can judge grammar, so every small line is
// written out in these files, where a reader can.
const opening_meanings: Str = embed "../test/meanings/opening.txt"
const home_meanings: Str = embed "../test/meanings/home.txt"
const channel_meanings: Str = embed "../test/meanings/channel.txt"
const sea_meanings: Str = embed "../test/meanings/sea.txt"
const parting_meanings: Str = embed "../test/meanings/parting.txt"

fn meanings(theme: Theme) -> List<Couplet> {
  parse_couplets(match theme {
    :opening => opening_meanings
    :home => home_meanings
    :channel => channel_meanings
    :sea => sea_meanings
    :parting => parting_meanings
  })
}

fn options(slot: pattern.Slot) -> List<Text> {
  match slot.choice {
    :from_bank(bank) => bank.words()
    :one_of(words) => words
  }
}

fn every_line(from: Pattern) -> List<Line> {
  var lines: List<Line> = [Line { words: [] }]
  for slot in from.slots {
    words = options(slot).map(spelling => Word { spelling, punctuation: slot.punctuation })
    lines = lines.flat_map(line => words.map(word => Line { words: line.words + [word] }))
  }

  lines
}

fn patterns(couplets: [Couplet]) -> List<Pattern> {
  couplets.flat_map(couplet => [couplet.first, couplet.second])
}

test "every line comes out of the trap as the sentence that was meant" {
  theme = each(Theme.all)
  boasts = patterns(theme.couplets())
  meant = patterns(meanings(theme))
  expect boasts.size == meant.size
  for at, boast in boasts {
    downstream = trap.sift(every_line(boast)).poem.map(line => line.text())
    expect Set.of(downstream) == Set.of(every_line(meant[at]).map(line => line.text()))
  }
}

// This goes by spelling, so the phrasebook has to do without "an hour" and "a unique".
fn has_wrong_article(text: Str) -> Bool {
  words = text.lower_ascii().words().map(word => copy word)
  for at in 1..words.size {
    wrong = if "aeiou".has(words[at][0]) { "a" } else { "an" }
    if words[at - 1] == wrong { return true }
  }

  false
}

expect has_wrong_article("I am a eel.") and has_wrong_article("An duck")

test "in both poems, a and an suit the word that follows" {
  lines = patterns(each(Theme.all).couplets()).flat_map(boast => every_line(boast))
  texts = lines.map(line => line.text()) + trap.sift(lines).poem.map(line => line.text())
  expect texts.filter(text => has_wrong_article(text)) == []
}

test "every line loses a word to the trap, and fits a terminal" {
  for line in patterns(each(Theme.all).couplets()).flat_map(boast => every_line(boast)) {
    expect trap.sift([line]).haul.size > 0
    expect line.text().size <= 72
  }
}
