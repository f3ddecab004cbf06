// All that the program says. Each passage is a list of whole lines.
import unicode
import unicode/wrapping
import ./draft { Draft }
import ./eel { Eel }
import ./eel_page { Page }
import ./haul { Haul }
import ./layout
import ./reader_page

const channel = "~~~~~~~~~~~~~~~~~~~~~~~~~~~~~~~~~<XXXXXXXX> ~  ~   ~    ~     ~      ~"
const name_prompt = "The next eel clears its throat. Name it, or type quit."

// Wraps a paragraph of narration. A haul or a reader's small line goes by layout.wrapped instead,
// since the library's wrapping claims nothing about the words.
fn prose(text: Str) -> List<Text> {
  wrapping.at_spaces(text, F64(layout.width), word => F64(unicode.display_width(word)))
}

// Puts a blank line before each paragraph. It takes them, so that a long poem isn't copied.
fn passage(take paragraphs: List<List<Text>>) -> List<Text> {
  var lines = List<Text>()
  for paragraph in take paragraphs {
    lines.push("")
    lines.append(paragraph)
  }

  lines
}

pub fn welcome(seed: Int) -> List<Text> {
  setting = "At Budj Bim, Gunditjmara families have guided eels through stone channels for "
    + "thousands of years. The eels believe the route was their own idea."
  ["WHAT THE EEL MEANT"] + passage([
    prose(setting),
    ["To meet today's eels again, use their names and --seed {seed}"],
    [
      "To put a verse of your own through the trap, type write.",
      "To let an eel name itself, type next.",
    ],
    ["An eel clears its throat. Name it, or type quit."],
  ])
}

pub const name_needed = "It will not perform unannounced. Name it, or type quit."

pub fn performance(speaker: Eel, poems: Page) -> List<Text> {
  passage([
    prose("{speaker.engineering} {speaker.name} {speaker.conceit}."),
    prose("{speaker.name}, {speaker.title}, bids you farewell:"),
    poems.large,
    ["Press Enter to send the verse down the channel."],
  ])
}

// Only a reader can leave the trap empty, since every line of an eel's has a long word.
fn haul_report(haul: Haul) -> List<Text> {
  if haul.rows.is_empty() { return ["The trap is empty. You meant every word."] }
  [haul.heading, ""] + haul.rows
}

// What's said when any verse has gone down the channel.
fn downstream(
  take heading: List<Text>,
  take small_poem: List<Text>,
  haul: Haul,
  take ending: List<Text>,
) -> List<Text> {
  passage([[channel], heading, small_poem, haul_report(haul), ending, [name_prompt]])
}

pub fn eel_downstream(speaker: Eel, poems: Page) -> List<Text> {
  heading = prose("What {speaker.name} meant:")
  ending = prose("{speaker.name} swims on to the sea, a good deal lighter.")
  var lines = downstream(heading, poems.small, poems.haul, ending)

  // The Enter that sent the verse has already left the first blank line.
  _ = lines.remove(0)
  lines
}

// Sets a paragraph apart from the lines that the reader types above and below it.
fn aside(paragraph: [Text]) -> List<Text> { [""] + paragraph + [""] }

pub fn invitation() -> List<Text> {
  instructions = "The eel lends you its rock. Type your verse. On a line of its own, type peek to "
    + "see what gets through, undo to take back a line, or send to finish."
  aside(prose(instructions))
}

pub fn nothing_written() -> List<Text> { aside(["Nothing is written yet."]) }

pub fn peek(verse: Draft) -> List<Text> { aside(reader_page.small_poem(verse)) }

pub fn taken_back(lines_left: Int) -> List<Text> {
  aside(["Taken back. {lines_left.with_noun("line")} left."])
}

pub fn reader_downstream(verse: Draft) -> List<Text> {
  if verse.lines.is_empty() {
    return passage([["The eel applauds your brevity."], [name_prompt]])
  }

  small_poem = reader_page.small_poem(verse)
  ending = "The eel tells everyone that it taught you."
  downstream(["What you meant:"], small_poem, Haul.new(verse.lines), [ending])
}

pub fn closing() -> List<Text> {
  passage([["The families check the weir for tomorrow. The eel takes this as a triumph."]])
}
