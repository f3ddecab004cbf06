// All that the program says. Each passage is a list of whole lines.
import unicode/wrapping
import ./eel { Eel }
import ./trap { Sifted }

const width = 76
const indent = "    "
const channel = "~~~~~~~~~~~~~~~~~~~~~~~~~~~~~~~~~<XXXXXXXX> ~  ~   ~    ~     ~      ~"

fn wrapped(text: Str, margin: Str = "") -> List<Text> {
  rows = wrapping.at_spaces(text, F64(width - margin.size), word => F64(word.char_count()))
  rows.map(row => "{margin}{row}")
}

// Puts a blank line before each paragraph.
fn passage(paragraphs: [List<Text>]) -> List<Text> {
  paragraphs.flat_map(paragraph => [""] + paragraph)
}

pub fn welcome(seed: Int) -> List<Text> {
  setting = "At Budj Bim, Gunditjmara families have guided eels through stone channels for "
    + "thousands of years. The eels believe the route was their own idea."
  ["WHAT THE EEL MEANT"] + passage([
    wrapped(setting),
    ["To meet today's eels again, use their names and --seed {seed}"],
    ["An eel clears its throat. Name it, or type quit."],
  ])
}

pub const name_needed = "It will not perform unannounced. Name it, or type quit."

pub fn performance(speaker: Eel) -> List<Text> {
  passage([
    wrapped("{speaker.engineering} {speaker.name} {speaker.conceit}."),
    wrapped("{speaker.name}, {speaker.title}, bids you farewell:"),
    speaker.farewell.map(line => indent + line.text()),
    ["Press Enter to send the verse down the channel."],
  ])
}

// The Enter that sent the verse has already left a blank line above this.
pub fn downstream(speaker: Eel, sifted: Sifted) -> List<Text> {
  haul = sifted.haul.map(word => word.lower_ascii()).join(", ")
  [channel] + passage([
    wrapped("What {speaker.name} meant:"),
    sifted.poem.map(line => indent + line.text()),
    ["The day's haul, {sifted.haul.size.with_noun("long word")}:"],
    wrapped(haul, indent),
    wrapped("{speaker.name} swims on to the sea, a good deal lighter."),
    ["The next eel clears its throat. Name it, or type quit."],
  ])
}

pub fn closing() -> List<Text> {
  passage([["The families check the weir for tomorrow. The eel takes this as a triumph."]])
}
