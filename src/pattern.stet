// A pattern is a line with choices left in it. "$drab" stands for any word of that bank, and
// "sad/shy" for either word.
import random { Rng }
import ./verse { Line, Punctuation, Spelling, Word, cut_punctuation, parse_spelling }
import ./vocabulary { Bank }

pub type Choice = from_bank(Bank) | one_of(List<Spelling>)
pub data Slot { choice: Choice, punctuation: Punctuation }
pub data Pattern { slots: List<Slot> }

fn Choice.parse(written: Str) -> Choice {
  name = written.strip_prefix("$")
    else return :one_of(written.split('/').map(word => parse_spelling(word)))
  :from_bank(Bank.from_name(name) else panic("a pattern names a bank that doesn't exist"))
}

pub fn Choice.words(self) -> List<Spelling> {
  match self {
    :from_bank(bank) => bank.words()
    :one_of(options) => options
  }
}

pub fn Pattern.parse(written: Str) -> Pattern {
  slots = written.words().map(word => {
    (choice, punctuation) = cut_punctuation(word)
    Slot { choice: Choice.parse(choice), punctuation }
  })

  Pattern { slots }
}

pub spec fn Choice.offers(self, word: Spelling) -> Bool {
  match self {
    :from_bank(bank) => bank.words().has(word)
    :one_of(options) => options.has(word)
  }
}

// Whether the line is the pattern, with one of its choices in each slot.
pub spec fn Pattern.can_make(self, line: Line) -> Bool {
  line.words.size == @slots.size and every at, slot in @slots {
    slot.choice.offers(line.words[at].spelling) and line.words[at].punctuation == slot.punctuation
  }
}

// Makes the choices for one poem. It deals each bank like a deck of cards, so that the eel doesn't
// repeat itself until it has used the whole bank.
pub type Dealer { rng: Rng, decks: Map<Bank, List<Spelling>> }
  claim every bank, deck in @decks {
    every word in deck { bank.words().has(word) }
  }

pub fn Dealer.new(take rng: Rng) -> Dealer { Dealer { rng, decks: Map() } }

pub fn Dealer.pick<T: Copy>(edit self, options: [T]) -> T {
  require options.size > 0
  claim any option in options { identical(option, result) }

  options[@rng.below(options.size)]
}

fn Dealer.deal(edit self, bank: Bank) -> Spelling {
  claim bank.words().has(result)

  edit deck = @decks.get_or_insert(bank, [])
  if deck.is_empty() {
    deck = bank.words()
    @rng.shuffle(edit deck)
  }

  if bank.is_personal() { deck[0] } else { deck.remove(0) }
}

pub fn Dealer.fill(edit self, pattern: Pattern) -> Line {
  claim pattern.can_make(result)

  var words = List<Word>()
  for slot in pattern.slots {
    spelling = match slot.choice {
      :from_bank(bank) => @deal(bank)
      :one_of(options) => @pick(options)
    }

    words.push(Word { spelling, punctuation: slot.punctuation })
  }

  Line { words }
}
