// Eels that name themselves.
import server/scenarios
import ../eel { Eel }
import ../main { bare_words, expect_transcript, session, with_program }
import ../phrasebook { Couplet, Theme }

test "next brings an eel that names itself" with scenarios { expect_transcript("next/algernon") }

test "ten eels in a row name themselves" with scenarios { expect_transcript("next/ten_in_a_row") }

test "an eel doesn't take a name that the reader has given" with scenarios {
  expect_transcript("next/names_taken")
}

test "within a verse, next is just a line and a name isn't met" with scenarios {
  expect_transcript("next/after_verse")
}

const all_couplets: List<Couplet> = Theme.all.flat_map(theme => theme.couplets())

// Tells a couplet by its first line as it's printed, whichever words are in its gaps.
fn couplet_number(row: Str) -> Int {
  words = bare_words(row)
  found = all_couplets.find_where(couplet => {
    slots = couplet.first.slots
    if slots.size != words.size { return false }
    for at, slot in slots {
      if not slot.choice.words().any(word => word.lower_ascii() == words[at]) { return false }
    }

    true
  })

  found else panic("no couplet starts with that line")
}

fn couplets_of(name: Str, seed: Int) -> List<Int> {
  lines = Eel.new(name, seed).farewell
  [0, 2, 4, 6].map(at => couplet_number(lines[at].text()))
}

// Whether an eel may give itself this name, after eels with those names.
fn is_allowed(name: Str, met: [Text], seed: Int) -> Bool {
  heard = met.last_items(10).flat_map(earlier => couplets_of(earlier, seed))
  not met.any(earlier => earlier.lower_ascii() == name.lower_ascii())
    and not couplets_of(name, seed).any(couplet => heard.has(couplet))
}

table Turn | typed: Str {
  next     | "next"
  maud     | "Maud"
  beatrix  | "BEATRIX"
  florence | "florence"
  godfrey  | "Godfrey"
  verse    | "write\nAlgernon\nnext\nsend"
}

type Turns = List<Turn> where it.size <= 16

test "each next takes the earliest name allowed, and that name would bring the same eel" (
  turns: Turns,
  seed: Int,
) with scenarios {
  set_time_limit(120s)
  with_program(() => {
    // Each sitting ends with a few, so that they follow all that the reader did.
    all_turns = turns + List.filled(4, Turn.next)
    output = session(seed, all_turns.map(turn => "{turn.typed}\n\n").join(""))
    shown = output.lines().filter_map(row => row.strip_prefix("What ")?.strip_suffix(" meant:"))
    preferred = ["Algernon", "Beatrix", "Cuthbert", "Dorothea", "Eustace", "Florence"]
    var met = List<Text>(), retyped = ""
    for at, turn in all_turns {
      name = shown[at]
      if turn == :next {
        expect is_allowed(name, met, seed)
        if preferred.first_where(other => is_allowed(other, met, seed)) is some(earliest) {
          expect name == earliest
        }
      }

      retyped.add(if turn == :next { "{name}\n\n" } else { "{turn.typed}\n\n" })
      if turn != :verse { met.push(name) }
    }

    expect session(seed, retyped) == output
  })
}
