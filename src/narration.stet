// All that the program says. Each passage is a list of whole lines.
import unicode
import unicode/wrapping
import ./eel { Eel }
import ./page { Page, width }

const channel = "~~~~~~~~~~~~~~~~~~~~~~~~~~~~~~~~~<XXXXXXXX> ~  ~   ~    ~     ~      ~"

fn wrapped(text: Str) -> List<Text> {
  wrapping.at_spaces(text, F64(width), word => F64(unicode.display_width(word)))
}

// Puts a blank line before each paragraph.
fn passage(paragraphs: [List<Text>]) -> List<Text> {
  paragraphs.flat_map(paragraph => [""] + paragraph)
}

pub fn welcome(seed: Int) -> List<Text> {
  setting = "At Budj Bim, Gunditjmara families have guided eels through stone channels for "
    + "thousands of years. The eels believe the route was their own idea."
  ["WHAT THE EEL MEANT"] + passage([
    wrapped(setting),
    ["To meet today's eels again, use their names and --seed {seed}"],
    ["An eel clears its throat. Name it, or type quit."],
  ])
}

pub const name_needed = "It will not perform unannounced. Name it, or type quit."

pub fn performance(speaker: Eel, poems: Page) -> List<Text> {
  passage([
    wrapped("{speaker.engineering} {speaker.name} {speaker.conceit}."),
    wrapped("{speaker.name}, {speaker.title}, bids you farewell:"),
    poems.large,
    ["Press Enter to send the verse down the channel."],
  ])
}

// The Enter that sent the verse has already left a blank line above this.
pub fn downstream(speaker: Eel, poems: Page) -> List<Text> {
  [channel] + passage([
    wrapped("What {speaker.name} meant:"),
    poems.small,
    [poems.haul_heading],
    poems.haul,
    wrapped("{speaker.name} swims on to the sea, a good deal lighter."),
    ["The next eel clears its throat. Name it, or type quit."],
  ])
}

pub fn closing() -> List<Text> {
  passage([["The families check the weir for tomorrow. The eel takes this as a triumph."]])
}
