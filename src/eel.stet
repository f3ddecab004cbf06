// An eel and its farewell, which follow from nothing but a name and a seed.
import fnv
import random
import unicode
import ./pattern { Dealer }
import ./phrasebook { Couplet, Theme }
import ./verse { Line }

pub data Eel {
  name: Text,
  title: Text,
  engineering: Text,  // what the families are doing as the eel arrives
  conceit: Text,      // what the eel makes of that
  farewell: List<Line>,
}

const ranks: List<Text> = [
  "Archduke", "Dowager Empress", "High Admiral", "Poet Laureate", "Grand Vizier", "Viscountess",
  "Professor Emeritus", "Lord Protector", "Supreme Custodian", "Acting Monarch",
]

const realms: List<Text> = [
  "the Shallow End",
  "the Lesser Puddle",
  "Both Banks",
  "the Third Reed Along",
  "the Damp Bit",
  "Most of a Log",
  "the Upper Ooze",
  "All It Surveys (Murky)",
  "the Near Side of a Rock",
  "Several Bubbles",
]

// These say only what anyone could watch: stonework, weaving and the managing of water.
const engineering_works: List<Text> = [
  "A Gunditjmara family is resetting a stone in the weir, to hold the water at just the right depth.",
  "A Gunditjmara family has opened one channel and closed another, and the water turns as planned.",
  "A Gunditjmara family is fitting a newly woven trap into the weir, with no gap on either side.",
  "A Gunditjmara family has judged last night's rain, and knows just when the eels will move.",
  "A Gunditjmara family is clearing a channel, so that the current runs true again.",
  "A Gunditjmara family is showing its youngest how to set basalt so that it stands a flood.",
]

const conceits: List<Text> = [
  "takes them for an audience",
  "assumes that they have come about the poetry",
  "nods to let them know that they may carry on",
  "is glad to see its ideas catching on",
  "arrives exactly where expected, and congratulates itself",
  "waits for the applause to start, and then forgives them",
  "is touched that they have built it a stage",
  "decides, quite freely, to go the only way there is",
]

// A farewell has four couplets. It always claims the channel and ends on a parting, and has two of
// the other three themes.
const outlines: List<[Theme; 4]> = [
  [:opening, :home, :channel, :parting],
  [:opening, :channel, :sea, :parting],
  [:home, :channel, :sea, :parting],
]

fn compose_farewell(edit dealer: Dealer) -> List<Line> {
  var chosen = List<Couplet>()
  for theme in dealer.pick(outlines) {
    fresh = theme.couplets().filter(couplet => not chosen.any(used => used.ends_like(couplet)))
    chosen.push(dealer.pick(fresh))
  }

  chosen.flat_map(couplet => [dealer.fill(couplet.first), dealer.fill(couplet.second)])
}

// With no ports, this can't depend on the clock, on chance or on the eels that came before.
pub fn Eel.new(name: Str, seed: Int) -> Eel uses nothing {
  var dealer = Dealer.new(random.new(fnv.hash_64("{seed} {unicode.name_key(name)}")))
  Eel {
    name,
    title: "{dealer.pick(ranks)} of {dealer.pick(realms)}",
    engineering: dealer.pick(engineering_works),
    conceit: dealer.pick(conceits),
    farewell: compose_farewell(edit dealer),
  }
}

// Names that are alike bring the same scene, title and farewell.
pub proof fn same_eel_comes_back(name: Str, retyped: Str, seed: Int) {
  require unicode.name_key(name) == unicode.name_key(retyped)

  claim if Eel.new(name, seed) returns first and Eel.new(retyped, seed) returns again {
    again == Eel { ..first, name: retyped }
  }
}
