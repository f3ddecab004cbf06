// The rhyming couplets that farewells are made of, by theme. Each line is written to be read two
// ways: whole, as a boast, and by its short words alone, as one honest sentence.
import ./pattern { Pattern }

pub type Theme = opening | home | channel | sea | parting
pub data Couplet { first: Pattern, second: Pattern }

const opening_text: Str = embed "couplets/opening.txt"
const home_text: Str = embed "couplets/home.txt"
const channel_text: Str = embed "couplets/channel.txt"
const sea_text: Str = embed "couplets/sea.txt"
const parting_text: Str = embed "couplets/parting.txt"

// These are parsed as the program is built, so a mistake in one can't reach a reader.
const opening: List<Couplet> = parse_couplets(opening_text)
const home: List<Couplet> = parse_couplets(home_text)
const channel: List<Couplet> = parse_couplets(channel_text)
const sea: List<Couplet> = parse_couplets(sea_text)
const parting: List<Couplet> = parse_couplets(parting_text)

// Reads pairs of lines that have a blank line between them.
pub fn parse_couplets(written: Str) -> List<Couplet> {
  written.split_text("\n\n").map(pair => {
    [first, second] = pair.lines() else panic("a couplet doesn't have two lines")
    Couplet { first: Pattern.parse(first), second: Pattern.parse(second) }
  })
}

pub fn Theme.couplets(self) -> List<Couplet> {
  match self {
    :opening => opening
    :home => home
    :channel => channel
    :sea => sea
    :parting => parting
  }
}

// The words that a line can end on, in lower case.
fn endings(line: Pattern) -> List<Text> {
  line.slots[line.slots.size - 1].choice.words().map(word => word.lower_ascii())
}

// Whether the two couplets lean on the same word for a rhyme.
pub fn Couplet.ends_like(self, other: Couplet) -> Bool {
  taken = endings(other.first) + endings(other.second)
  (endings(@first) + endings(@second)).any(ending => taken.has(ending))
}
