// An eel and its farewell, which follow from nothing but a name and a seed.
import fnv
import random
import unicode
import ./names
import ./pattern { Dealer }
import ./phrasebook { Couplet, Theme }
import ./verse { Line }

pub data Eel {
  name: Text,
  title: Text,
  engineering: Text,  // what the families are doing as the eel arrives
  conceit: Text,      // what the eel makes of that
  farewell: List<Line>,
  couplets: List<Couplet>,  // what the farewell was made from, before its gaps were filled
}

const ranks: List<Text> = [
  "Archduke", "Dowager Empress", "High Admiral", "Poet Laureate", "Grand Vizier", "Viscountess",
  "Professor Emeritus", "Lord Protector", "Supreme Custodian", "Acting Monarch",
]

const realms: List<Text> = [
  "the Shallow End",
  "the Lesser Puddle",
  "Both Banks",
  "the Third Reed Along",
  "the Damp Bit",
  "Most of a Log",
  "the Upper Ooze",
  "All It Surveys (Murky)",
  "the Near Side of a Rock",
  "Several Bubbles",
]

// These say only what anyone could watch: stonework, weaving and the managing of water.
const engineering_works: List<Text> = [
  "A Gunditjmara family is resetting a stone in the weir, to hold the water at just the right depth.",
  "A Gunditjmara family has opened one channel and closed another, and the water turns as planned.",
  "A Gunditjmara family is fitting a newly woven trap into the weir, with no gap on either side.",
  "A Gunditjmara family has judged last night's rain, and knows just when the eels will move.",
  "A Gunditjmara family is clearing a channel, so that the current runs true again.",
  "A Gunditjmara family is showing its youngest how to set basalt so that it stands a flood.",
]

const conceits: List<Text> = [
  "takes them for an audience",
  "assumes that they have come about the poetry",
  "nods to let them know that they may carry on",
  "is glad to see its ideas catching on",
  "arrives exactly where expected, and congratulates itself",
  "waits for the applause to start, and then forgives them",
  "is touched that they have built it a stage",
  "decides, quite freely, to go the only way there is",
]

// A farewell has four couplets. It always claims the channel and ends on a parting, and has two of
// the other three themes.
const outlines: List<[Theme; 4]> = [
  [:opening, :home, :channel, :parting],
  [:opening, :channel, :sea, :parting],
  [:home, :channel, :sea, :parting],
]

// Whether a couplet on this theme can make these two lines together.
spec fn is_about(theme: Theme, first: Line, second: Line) -> Bool {
  any couplet in theme.couplets() {
    couplet.first.can_make(first) and couplet.second.can_make(second)
  }
}

spec fn is_couplet(first: Line, second: Line) -> Bool {
  any theme: Theme { is_about(theme, first, second) }
}

// The phrasebook's tests try every line that it can make, so they cover any such farewell.
spec fn is_four_couplets(lines: [Line]) -> Bool {
  lines.size == 8 and every at in 0..4 { is_couplet(lines[2 * at], lines[2 * at + 1]) }
}

// Every eel takes credit for the route, and says goodbye last.
spec fn claims_channel_and_parts(lines: [Line]) -> Bool {
  lines.size == 8
    and is_about(:parting, lines[6], lines[7])
    and any at in 0..3 { is_about(:channel, lines[2 * at], lines[2 * at + 1]) }
}

// Whether the lines are these couplets, in order and with their gaps filled.
pub spec fn is_made_of(lines: [Line], couplets: [Couplet]) -> Bool {
  lines.size == 2 * couplets.size and every at, couplet in couplets {
    couplet.first.can_make(lines[2 * at]) and couplet.second.can_make(lines[2 * at + 1])
  }
}

data Composition { farewell: List<Line>, couplets: List<Couplet> }

fn compose_farewell(edit dealer: Dealer) -> Composition {
  claim is_four_couplets(result.farewell)
  claim claims_channel_and_parts(result.farewell)
  claim is_made_of(result.farewell, result.couplets)

  outline = dealer.pick(outlines)
  var chosen = List<Couplet>()
  for at, theme in outline {
    invariant chosen.size == at
      and every done in 0..at { outline[done].couplets().has(chosen[done]) }

    // Filtering the couplets themselves would copy them all.
    offered = theme.couplets()
    fresh = List
      .filled_by(offered.size, place => place)
      .filter(place => not chosen.any(used => used.ends_like(offered[place])))
    chosen.push(offered[dealer.pick(fresh)])
  }

  var lines = List<Line>()
  for at, couplet in chosen {
    invariant lines.size == 2 * at
    invariant is_made_of(lines, chosen[..at])

    // Each couplet's lines go in side by side, which is what makes the farewell rhyme.
    invariant every done in 0..at {
      is_about(outline[done], lines[2 * done], lines[2 * done + 1])
    }

    first = dealer.fill(couplet.first)
    second = dealer.fill(couplet.second)
    prove outline[at].couplets().has(couplet)
    lines.push(first)
    lines.push(second)
  }

  Composition { farewell: lines, couplets: chosen }
}

// With no ports, this can't depend on the clock, on chance or on the eels that came before.
pub fn Eel.new(name: Str, seed: Int) -> Eel uses nothing {
  claim is_four_couplets(result.farewell)
  claim claims_channel_and_parts(result.farewell)
  claim is_made_of(result.farewell, result.couplets)
  claim result.name == name

  var dealer = Dealer.new(random.new(fnv.hash_64("{seed} {names.key(name)}")))
  title = "{dealer.pick(ranks)} of {dealer.pick(realms)}"
  engineering = dealer.pick(engineering_works)
  conceit = dealer.pick(conceits)
  Composition { farewell, couplets } = compose_farewell(edit dealer)
  Eel { name, title, engineering, conceit, farewell, couplets }
}

// Names that are alike bring the same scene, title and farewell. The library's key is named too, so
// that a slip in ours can't leave this covering fewer names.
pub proof fn same_eel_comes_back(name: Str, retyped: Str, seed: Int) {
  require unicode.name_key(name) == unicode.name_key(retyped)
    or names.key(name) == names.key(retyped)

  claim if Eel.new(name, seed) returns first and Eel.new(retyped, seed) returns again {
    again == Eel { ..first, name: retyped }
  }
}
