// A pattern is a line with choices left in it. "$drab" stands for any word of that bank, and
// "sad/shy" for either word.
import random { Rng }
import ./verse { Line, Punctuation, Spelling, Word, cut_punctuation, parse_spelling }
import ./vocabulary { Bank }

pub type Choice = from_bank(Bank) | one_of(List<Spelling>)
pub data Slot { choice: Choice, punctuation: Punctuation }
pub data Pattern { slots: List<Slot> }

fn Choice.parse(written: Str) -> Choice {
  name = written.strip_prefix("$")
    else return :one_of(written.split('/').map(word => parse_spelling(word)))
  :from_bank(Bank.from_name(name) else panic("a pattern names a bank that doesn't exist"))
}

pub fn Pattern.parse(written: Str) -> Pattern {
  slots = written.words().map(word => {
    (choice, punctuation) = cut_punctuation(word)
    Slot { choice: Choice.parse(choice), punctuation }
  })

  Pattern { slots }
}

// Makes the choices for one poem. It deals each bank like a deck of cards, so that the eel doesn't
// repeat itself until it has used the whole bank.
pub type Dealer { rng: Rng, decks: Map<Bank, List<Spelling>> }

pub fn Dealer.new(take rng: Rng) -> Dealer { Dealer { rng, decks: Map() } }

pub fn Dealer.pick<T: Copy>(edit self, options: [T]) -> T {
  require options.size > 0

  options[@rng.below(options.size)]
}

fn Dealer.deal(edit self, bank: Bank) -> Spelling {
  edit deck = @decks.get_or_insert(bank, [])
  if deck.is_empty() {
    deck = bank.words()
    @rng.shuffle(edit deck)
  }

  if bank.is_personal() { deck[0] } else { deck.remove(0) }
}

pub fn Dealer.fill(edit self, pattern: Pattern) -> Line {
  var words = List<Word>()
  for slot in pattern.slots {
    spelling = match slot.choice {
      :from_bank(bank) => @deal(bank)
      :one_of(options) => @pick(options)
    }

    words.push(Word { spelling, punctuation: slot.punctuation })
  }

  Line { words }
}
