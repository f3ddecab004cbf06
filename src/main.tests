// Runs the real main on a simulated machine, and reads what it prints. The tests that do so are in
// end_to_end/, which has a file for each subject.
import json
import server/scenarios { run_command }
import ./eel { Eel }
import ./phrasebook { Couplet, Theme }

pub fn with_program(scene: fn()) { scenarios.run(main, autostart: false, scene) }

pub fn session(seed: Int, input: [u8]) -> Text {
  run = run_command("--seed={seed}", input: input)
  expect run.exit_code == 0 and run.stderr == ""
  run.stdout
}

// A whole sitting. Its file has a line for the seed, a JSON string for each line that was typed,
// and then all that was printed.
pub data Transcript { seed: Int, typed: Text, printed: Text }

const transcript_files = embed "../test/transcripts/"

pub fn transcript(name: Str) -> Transcript {
  (_, bytes) = transcript_files.first_where(((path, _)) => path == "{name}.txt")
    else panic("there's no transcript named {name}")
  text = bytes.utf8() else panic("a transcript isn't UTF-8")
  (heading, some(printed)) = text.cut_text("\nprinted:\n") else panic("a transcript has no output")
  rows = heading.lines()
  seed = rows[0].strip_prefix("seed: ")?.to_int() else panic("a transcript has no seed")
  lines = rows[1..].map(row => json.decode<Text>(row.trim_prefix("typed: ")))
  Transcript { seed, typed: lines.join(""), printed }
}

pub fn expect_transcript(name: Str) {
  recorded = transcript(name)
  with_program(() => {
    expect session(recorded.seed, recorded.typed) == recorded.printed
  })
}

// Each eel has three indented paragraphs: its large poem, its small poem and the haul.
pub fn indented(output: Str) -> List<Text> {
  output.split_text("\n\n").filter(block => block.starts_with("    ")).map(block => copy block)
}

pub fn bare_words(text: Str) -> List<Text> {
  text.words().map(word => word.trim_chars(ascii_set(",;:.!?")).lower_ascii())
}

table Invisible    | text: Str {
  zero_width_space | "\u{200b}"
  joiner           | "\u{200d}"
  word_joiner      | "\u{2060}"
  byte_order_mark  | "\u{feff}"
  soft_hyphen      | "\u{ad}"
  emoji_style      | "\u{fe0f}"
  hangul_filler    | "\u{3164}"
  tag              | "\u{e0067}"
}

fn visible_words(output: Str) -> List<Text> {
  var visible = copy output
  for invisible in Invisible.all { visible = visible.replace(invisible.text, "") }
  visible.words().map(word => copy word)
}

type Insertions = List<(u8, Invisible)> where it.size <= 12

test "what can't be seen in a reply makes no difference to a sitting" (insertions: Insertions)
    with scenarios {
  with_program(() => {
    typed = each("\n \nMaud\n\nquit\n", "Sir Gerald\n\n Zoe\u{308} \nquit\n")
    var pieces = typed.char_list().map(char => "{char}")
    for (place, invisible) in insertions {
      pieces.insert(Int(place) % typed.char_count(), invisible.text)
    }

    expect visible_words(session(7, pieces.join(""))) == visible_words(session(7, typed))
  })
}

test "no input can stop the program or control the terminal" (input: List<u8>) with scenarios {
  with_program(() => {
    output = session(7, concat([[0x1b, 0xff], input]))
    expect output.chars.all(char => char == '\n' or not char.is_unsafe_to_print())
  })
}

test "next brings an eel that names itself" with scenarios { expect_transcript("next/algernon") }

test "an eel doesn't take a name that the reader has given" with scenarios {
  expect_transcript("next/names_taken")
}

test "within a verse, next is just a line and a name isn't met" with scenarios {
  expect_transcript("next/after_verse")
}

// Tells a couplet by its first line as it's printed, whichever words are in its gaps.
fn couplet_number(row: Str) -> Int {
  words = bare_words(row)
  found = all_couplets.find_where(couplet => {
    slots = couplet.first.slots
    if slots.size != words.size { return false }
    for at, slot in slots {
      if not slot.choice.words().any(word => word.lower_ascii() == words[at]) { return false }
    }

    true
  })

  found else panic("no couplet starts with that line")
}

const all_couplets: List<Couplet> = Theme.all.flat_map(theme => theme.couplets())

fn couplets_of(name: Str, seed: Int) -> List<Int> {
  lines = Eel.new(name, seed).farewell
  [0, 2, 4, 6].map(at => couplet_number(lines[at].text()))
}

// Whether an eel may give itself this name, after eels with those names.
fn is_allowed(name: Str, met: [Text], seed: Int) -> Bool {
  heard = met.last_items(10).flat_map(earlier => couplets_of(earlier, seed))
  not met.any(earlier => earlier.lower_ascii() == name.lower_ascii())
    and not couplets_of(name, seed).any(couplet => heard.has(couplet))
}

table Turn | typed: Str {
  next     | "next"
  maud     | "Maud"
  beatrix  | "BEATRIX"
  florence | "florence"
  godfrey  | "Godfrey"
  verse    | "write\nAlgernon\nnext\nsend"
}

type Turns = List<Turn> where it.size <= 16

test "each next takes the earliest name allowed, and that name would bring the same eel" (
  turns: Turns,
  seed: Int,
) with scenarios {
  set_time_limit(120s)
  with_program(() => {
    // Each sitting ends with a few, so that they follow all that the reader did.
    all_turns = turns + List.filled(4, Turn.next)
    output = session(seed, all_turns.map(turn => "{turn.typed}\n\n").join(""))
    shown = output.lines().filter_map(row => row.strip_prefix("What ")?.strip_suffix(" meant:"))
    preferred = ["Algernon", "Beatrix", "Cuthbert", "Dorothea", "Eustace", "Florence"]
    var met = List<Text>(), retyped = ""
    for at, turn in all_turns {
      name = shown[at]
      if turn == :next {
        expect is_allowed(name, met, seed)
        if preferred.first_where(other => is_allowed(other, met, seed)) is some(earliest) {
          expect name == earliest
        }
      }

      retyped.add(if turn == :next { "{name}\n\n" } else { "{turn.typed}\n\n" })
      if turn != :verse { met.push(name) }
    }

    expect session(seed, retyped) == output
  })
}

test "an arrow key or a colour leaves nothing in a verse" with scenarios {
  expect_transcript("noise/arrows_in_verse")
}

test "an arrow key leaves nothing in a name or a command" with scenarios {
  expect_transcript("noise/arrows_in_replies")
}

test "codes are dropped once, and before a line's bytes are read as text" with scenarios {
  with_program(() => {
    expect session(7, "\u{1b}\u{1b}[D[A\n\n").contains("What \u{fffd}[A meant:")
    expect indented(session(7, "write\nmud\u{1b}\u{1b}[D[A\n")) == ["    Mud A."]
    expect session(7, concat(["Zo", [0xc3], "\u{1b}[D", [0xab]])) == session(7, "Zo\u{eb}")
  })
}

test "a direction mark doesn't stop a command" with scenarios {
  expect_transcript("noise/marked_commands")
}

test "a direction mark is no part of a name" with scenarios {
  expect_transcript("noise/marked_names")
}

// Every prompt and every command is here, and so is each way for two characters to be in one word.
const busy_sitting =
  "\n Sir Zoe\u{308}\n\nnext\nquite\nwrite\nI won't wave 6,600 e\u{301}te\u{301}?\n"
    + "\nso-so [D OH sea-dog\r\npeek\nundo\nsend\nMaud\nquit\nGerald\n"

// Puts some noise before each character, and starts the list again whenever it runs out.
fn strewn(typed: Str, noise: [Text]) -> Text {
  if noise.is_empty() { return typed }
  chars = typed.char_list()
  List.filled_by(chars.size, at => "{noise[at % noise.size]}{chars[at]}").join("")
}

const capitals = "ABCDEFGHIJKLMNOPQRSTUVWXYZ"

fn one_of(choices: Str, number: u8) -> Char { Char(choices[Int(number) % choices.size]) }

// The numbers choose its characters.
type TerminalCode = with_bracket(List<u8>, u8) | with_o(u8)

fn TerminalCode.typed(self) -> Text {
  match self {
    :with_bracket(middle, last) => {
      numbers = Text.from_chars(middle.map(number => one_of("0123456789;", number)))
      "\u{1b}[{numbers}{one_of("~" + capitals + capitals.lower_ascii(), last)}"
    }
    :with_o(last) => "\u{1b}O{one_of(capitals, last)}"
  }
}

test "terminal codes make no difference to a sitting, wherever they are" (
  runs: List<List<TerminalCode>>,
) with scenarios {
  with_program(() => {
    noise = runs.map(run => run.map(code => code.typed()).join(""))
    expect session(7, strewn(busy_sitting, noise)) == session(7, busy_sitting)
  })
}

const direction_marks: List<Text> = [
  "\u{61c}",
  "\u{200e}",
  "\u{200f}",
  "\u{202a}",
  "\u{202b}",
  "\u{202c}",
  "\u{202d}",
  "\u{202e}",
  "\u{2066}",
  "\u{2067}",
  "\u{2068}",
  "\u{2069}",
]

test "no direction mark makes a difference to a sitting, wherever it is" with scenarios {
  with_program(() => {
    expect session(7, strewn(busy_sitting, [each(direction_marks)])) == session(7, busy_sitting)
  })
}

type Noise = code(TerminalCode) | mark(u8)

fn Noise.typed(self) -> Text {
  match self {
    :code(code) => code.typed()
    :mark(number) => direction_marks[Int(number) % direction_marks.size]
  }
}

test "codes and marks together make no difference, whatever else was typed" (
  text: Text,
  runs: List<List<Noise>>,
) with scenarios {
  set_time_limit(120s)
  with_program(() => {
    // An Escape could join up with what follows it, or be parted from it.
    line = text.replace("\u{1b}", "")
    typed = "Maud{line}\n\nwrite\n{line}\nsend\n{busy_sitting}"
    noise = runs.map(run => run.map(piece => piece.typed()).join(""))
    expect session(7, strewn(typed, noise)) == session(7, typed)
  })
}
