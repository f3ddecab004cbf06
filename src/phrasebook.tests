// These tests try every line that the phrasebook can make.
import ./sentence { small_line }
import ./trap
import ./typing
import ./verse { Line, Spelling, Word, eel_line }

// No test can judge grammar, or how the families are shown, so both poems are written out in files
// where a reader can. Read a line aloud, with each of its choices, before you change it there.

// What each couplet should say upstream. The banks are spelled out, since a new word has to suit
// every line that it can land in.
const opening_boasts: Str = embed "../test/boasts/opening.txt"
const home_boasts: Str = embed "../test/boasts/home.txt"
const channel_boasts: Str = embed "../test/boasts/channel.txt"
const sea_boasts: Str = embed "../test/boasts/sea.txt"
const parting_boasts: Str = embed "../test/boasts/parting.txt"

fn proofread_boasts(theme: Theme) -> List<Text> {
  written = match theme {
    :opening => opening_boasts
    :home => home_boasts
    :channel => channel_boasts
    :sea => sea_boasts
    :parting => parting_boasts
  }

  written.lines().filter(line => not line.is_empty()).map(line => copy line)
}

// What each couplet should say downstream.
const opening_meanings: Str = embed "../test/meanings/opening.txt"
const home_meanings: Str = embed "../test/meanings/home.txt"
const channel_meanings: Str = embed "../test/meanings/channel.txt"
const sea_meanings: Str = embed "../test/meanings/sea.txt"
const parting_meanings: Str = embed "../test/meanings/parting.txt"

fn meanings(theme: Theme) -> List<Couplet> {
  parse_couplets(match theme {
    :opening => opening_meanings
    :home => home_meanings
    :channel => channel_meanings
    :sea => sea_meanings
    :parting => parting_meanings
  })
}

// This doesn't call Choice.words, since the code that these tests check relies on that.
fn options(slot: pattern.Slot) -> List<Spelling> {
  match slot.choice {
    :from_bank(bank) => bank.words()
    :one_of(words) => words
  }
}

fn every_line(from: Pattern) -> List<Line> {
  var lines: List<Line> = [Line { words: [] }]
  for slot in from.slots {
    words = options(slot).map(spelling => Word { spelling, punctuation: slot.punctuation })
    lines = lines.flat_map(line => words.map(word => Line { words: line.words + [word] }))
  }

  lines
}

fn patterns(couplets: [Couplet]) -> List<Pattern> {
  couplets.flat_map(couplet => [couplet.first, couplet.second])
}

// Every large line that a theme's couplets can make.
fn lines_about(theme: Theme) -> List<Line> {
  patterns(theme.couplets()).flat_map(boast => every_line(boast))
}

fn downstream(line: Line) -> Text { small_line(line.bare()) }

fn spelled_out(boast: Pattern) -> Text {
  boast.slots.map(slot => options(slot).join("/") + slot.punctuation).join(" ")
}

test "every large line is one that has been proofread" {
  theme = each(Theme.all)
  boasts = patterns(theme.couplets())
  proofread = proofread_boasts(theme)
  expect boasts.size == proofread.size
  for at, boast in boasts { expect spelled_out(boast) == proofread[at] }
}

test "every line comes out of the trap as the sentence that was meant" {
  theme = each(Theme.all)
  boasts = patterns(theme.couplets())
  meant = patterns(meanings(theme))
  expect boasts.size == meant.size
  for at, boast in boasts {
    downstream = every_line(boast).map(downstream)
    expect Set.of(downstream) == Set.of(every_line(meant[at]).map(line => line.text()))
  }
}

// Otherwise two couplets could count as different, and still sound like a repeat.
test "no line can be made in two ways" {
  lines = Theme.all.flat_map(theme => lines_about(theme)).map(line => line.text())
  expect Set.of(lines).size == lines.size
}

// This goes by spelling, so the phrasebook has to do without "an hour" and "a unique".
fn has_wrong_article(text: Str) -> Bool {
  words = text.lower_ascii().words().map(word => copy word)
  for at in 1..words.size {
    wrong = if "aeiou".has(words[at][0]) { "a" } else { "an" }
    if words[at - 1] == wrong { return true }
  }

  false
}

expect has_wrong_article("I am a eel.") and has_wrong_article("An duck")

test "in both poems, a and an suit the word that follows" {
  lines = lines_about(each(Theme.all))
  texts = lines.map(line => line.text()) + lines.map(downstream)
  expect texts.filter(text => has_wrong_article(text)) == []
}

test "every line loses a word to the trap, and fits a terminal" {
  for line in lines_about(each(Theme.all)) {
    expect trap.hold_back([line.bare()]).size > 0
    expect line.text().size <= 72
  }
}

test "every line is the same to the trap when a reader types it" {
  for line in lines_about(each(Theme.all)) {
    expect small_line(typing.parse_line(line.text())) == downstream(line)
    expect trap.hold_back([typing.parse_line(line.text())]).join(" ").lower_ascii()
      == trap.hold_back([line.bare()]).join(" ").lower_ascii()
  }
}

// Each row is a rhythm, with / for the stressed syllable, and then the words that have it.
const stress_rows: Str = embed "../test/stresses.txt"

// Each row is words that rhyme in an Australian accent.
const rhyme_rows: Str = embed "../test/rhymes.txt"

fn read_rhythms() -> Map<Text, Text> {
  var by_word = Map<Text, Text>()
  for row in stress_rows.lines() {
    words = row.words().list()
    for word in words[1..] { by_word[word] = words[0] }
  }

  by_word
}

const rhythms: Map<Text, Text> = read_rhythms()

// A word that isn't listed must plainly have one syllable, by having one run of vowels.
fn rhythm(word: Word) -> Text {
  spelling = word.spelling.lower_ascii()
  if rhythms.get(spelling) is some(listed) { return listed }
  runs = spelling.bytes.chunks_by(byte => "aeiouy".has(byte)).list()
  if runs.count(run => "aeiouy".has(run[0])) != 1 { panic("list {spelling} in stresses.txt") }
  "/"
}

// The metre is anapaestic tetrameter, "da da DUM" four times, and a line may drop its first "da".
// A word that takes a beat must take it on its stressed syllable.
fn scans(line: Line) -> Bool {
  word_rhythms = line.words.map(word => rhythm(word))
  syllables = word_rhythms.sum(stresses => stresses.size)
  if syllables is not 11 | 12 { return false }
  var beats = "xx/xx/xx/xx/".last_bytes(syllables)
  for stresses in word_rhythms {
    spoken = beats[..stresses.size]
    if spoken.has('/') and spoken.find('/') != stresses.find('/') { return false }
    beats = beats[stresses.size..]
  }

  true
}

expect scans(eel_line("I never shall miss my deplorable mud"))
expect not scans(eel_line("My deplorable mud I shall miss never"))
expect not scans(eel_line("I never shall miss my mud"))

test "every line scans" {
  lines = lines_about(each(Theme.all))
  expect lines.filter(line => not scans(line)).map(line => line.text()) == []
}

fn last_words(from: Pattern) -> List<Text> {
  options(from.slots[from.slots.size - 1]).map(word => word.lower_ascii())
}

// A farewell relies on this, to keep two of its lines from ending on the same word.
test "couplets that can end on the same word are known to" {
  couplets = Theme.all.flat_map(theme => theme.couplets())
  ends = couplets.map(couplet => Set.of(last_words(couplet.first) + last_words(couplet.second)))
  for at, couplet in couplets {
    for other_at, other in couplets {
      expect couplet.ends_like(other) == ends[at].has_any(ends[other_at])
    }
  }
}

test "every couplet rhymes, and not by repeating a word" {
  for couplet in each(Theme.all).couplets() {
    for first in last_words(couplet.first) {
      for second in last_words(couplet.second) {
        row = rhyme_rows.lines().first_where(words => words.words().has(first)) else ""
        expect first != second and row.words().has(second)
      }
    }
  }
}
