// Runs the real main on a simulated machine, and reads what it prints. The tests that do so are in
// end_to_end/, which has a file for each subject.
import json
import server/scenarios { becomes_true, run_command, start_command }
import ./eel { Eel }
import ./narration
import ./page
import ./phrasebook { Couplet, Theme }

pub fn with_program(scene: fn()) { scenarios.run(main, autostart: false, scene) }

pub fn session(seed: Int, input: [u8]) -> Text {
  run = run_command("--seed={seed}", input: input)
  expect run.exit_code == 0 and run.stderr == ""
  run.stdout
}

// A whole sitting. Its file has a line for the seed, a JSON string for each line that was typed,
// and then all that was printed.
pub data Transcript { seed: Int, typed: Text, printed: Text }

const transcript_files = embed "../test/transcripts/"

pub fn transcript(name: Str) -> Transcript {
  (_, bytes) = transcript_files.first_where(((path, _)) => path == "{name}.txt")
    else panic("there's no transcript named {name}")
  text = bytes.utf8() else panic("a transcript isn't UTF-8")
  (heading, some(printed)) = text.cut_text("\nprinted:\n") else panic("a transcript has no output")
  rows = heading.lines()
  seed = rows[0].strip_prefix("seed: ")?.to_int() else panic("a transcript has no seed")
  lines = rows[1..].map(row => json.decode<Text>(row.trim_prefix("typed: ")))
  Transcript { seed, typed: lines.join(""), printed }
}

pub fn expect_transcript(name: Str) {
  recorded = transcript(name)
  with_program(() => {
    expect session(recorded.seed, recorded.typed) == recorded.printed
  })
}

// Each eel has three indented paragraphs: its large poem, its small poem and the haul.
pub fn indented(output: Str) -> List<Text> {
  output.split_text("\n\n").filter(block => block.starts_with("    ")).map(block => copy block)
}

pub fn bare_words(text: Str) -> List<Text> {
  text.words().map(word => word.trim_chars(ascii_set(",;:.!?")).lower_ascii())
}

table Invisible    | text: Str {
  zero_width_space | "\u{200b}"
  joiner           | "\u{200d}"
  word_joiner      | "\u{2060}"
  byte_order_mark  | "\u{feff}"
  soft_hyphen      | "\u{ad}"
  emoji_style      | "\u{fe0f}"
  hangul_filler    | "\u{3164}"
  tag              | "\u{e0067}"
}

fn visible_words(output: Str) -> List<Text> {
  var visible = copy output
  for invisible in Invisible.all { visible = visible.replace(invisible.text, "") }
  visible.words().map(word => copy word)
}

type Insertions = List<(u8, Invisible)> where it.size <= 12

test "what can't be seen in a reply makes no difference to a sitting" (insertions: Insertions)
    with scenarios {
  with_program(() => {
    typed = each("\n \nMaud\n\nquit\n", "Sir Gerald\n\n Zoe\u{308} \nquit\n")
    var pieces = typed.char_list().map(char => "{char}")
    for (place, invisible) in insertions {
      pieces.insert(Int(place) % typed.char_count(), invisible.text)
    }

    expect visible_words(session(7, pieces.join(""))) == visible_words(session(7, typed))
  })
}

test "no input can stop the program or control the terminal" (input: List<u8>) with scenarios {
  with_program(() => {
    output = session(7, concat([[0x1b, 0xff], input]))
    expect output.chars.all(char => char == '\n' or not char.is_unsafe_to_print())
  })
}

test "a reader's verse goes through the trap, and then an eel can be named" with scenarios {
  expect_transcript("verses/verse_then_slippy")
}

test "a verse can be peeked at and taken back, and any other line joins it" with scenarios {
  expect_transcript("verses/revised")
}

test "pasted text is parted into words" with scenarios { expect_transcript("words/pasted") }

test "stanzas are kept, a long line wraps, and the end of the input sends" with scenarios {
  expect_transcript("verses/stanzas")
}

test "a verse may have no word, one long word or none" with scenarios {
  expect_transcript("verses/brief")
}

test "the haul is laid out by columns of the screen" with scenarios {
  expect_transcript("verses/alphabets")
}

test "a farewell that's typed in gives the eel's own small poem and haul" (seed: Int)
    with scenarios {
  with_program(() => {
    [large, small, haul] = indented(session(seed, "Maud\n\n")) else panic("a part is missing")
    expect indented(session(seed, "write\n{large}\nsend\n")) == [small, haul]
  })
}

test "invalid UTF-8 parts a reader's words, and is never printed" with scenarios {
  with_program(() => {
    expect session(7, concat(["write\nmud", [0xe2, 0x80], "pie\n", [0xff], "\nsea"]))
      == session(7, "write\nmud pie\n\nsea")
  })
}

test "no verse can stop the program or control the terminal" (bytes: List<u8>, text: Text)
    with scenarios {
  with_program(() => {
    output = session(7, concat(["write\nmud", bytes, text]))
    expect output.chars.all(char => char == '\n' or not char.is_unsafe_to_print())
  })
}

test "a verse's lines join it silently, and a peek is answered at once" with scenarios {
  with_program(() => {
    process = start_command("--seed 7")
    process.type_text("write\nI never go\n")
    expect becomes_true(1s, () => process.stdout().ends_with("send to finish.\n\n"))
    process.type_text("peek\n")
    expect becomes_true(1s, () => process.stdout().ends_with("to finish.\n\n\n    I go.\n\n"))
    process.type_text("quit\n")
    expect process.wait_for_exit(1s) == 0
  })
}

// Lines that a writer might type. Only one that has a word has a small line.
table Step | typed: Str               | small: Str       | caught: Str {
  honest   | "i miss you"             | "I miss you."    | ""
  mixed    | "Will you EVER-so wave?" | "Will you wave?" | "ever-so"
  pompous  | "write"                  | "~"              | "write"
  blank    | ""                       | ""               | ""
  stars    | "* * *"                  | ""               | ""
  peek     | "peek"                   | ""               | ""
  undo     | "undo"                   | ""               | ""
}

fn expected_small_poem(lines: [Step]) -> Text {
  lines
    .split_where(line => line.small == "")
    .filter(stanza => not stanza.is_empty())
    .map(stanza => stanza.map(line => "    {line.small}").join("\n"))
    .join("\n\n")
}

// What should be said between the invitation and the next request for a name.
fn expected_writing(steps: [Step]) -> Text {
  var lines = List<Step>(), said = ""
  for step in steps {
    if step is not :peek | :undo {
      lines.push(step)
      continue
    }

    answer = match lines.find_last_where(line => line.small != "") {
      none => "Nothing is written yet."
      some(_) if step == :peek => expected_small_poem(lines)
      some(last) => {
        lines.truncate(last)
        left = lines.count(line => line.small != "")
        if left == 1 { "Taken back. 1 line left." } else { "Taken back. {left} lines left." }
      }
    }

    said.add("\n{answer}\n\n")
  }

  if lines.all(line => line.small == "") { return said + "\nThe eel applauds your brevity.\n" }

  // How a haul's rows wrap is tested in page.tests.
  caught = lines.filter(line => line.caught != "").map(line => copy line.caught)
  haul = match caught.size {
    0 => "The trap is empty. You meant every word."
    1 => "The day's haul, 1 long word:\n\n    {caught[0]}"
    else => "The day's haul, {caught.size} long words:\n\n" + page.haul_rows(caught).join("\n")
  }

  said
    + "\n~~~~~~~~~~~~~~~~~~~~~~~~~~~~~~~~~<XXXXXXXX> ~  ~   ~    ~     ~      ~\n\n"
    + "What you meant:\n\n{expected_small_poem(lines)}\n\n{haul}\n\n"
    + "The eel tells everyone that it taught you.\n"
}

type Verses = List<List<Step>> where it.size <= 3

test "verses are answered as the model says, and leave the next eel alone" (
  verses: Verses,
  seed: Int,
) with scenarios {
  with_program(() => {
    (welcome, some(maud)) = session(seed, "Maud\n\n").cut_text("Name it, or type quit.\n")
      else panic("no name is asked for")
    var typed = "", expected = welcome + "Name it, or type quit.\n"
    for steps in verses {
      typed.add("write\n" + steps.map(step => "{step.typed}\n").join("") + "send\n")
      expected.add(narration.invitation().join("\n") + "\n" + expected_writing(steps))
      expected.add("\nThe next eel clears its throat. Name it, or type quit.\n")
    }

    expect session(seed, typed + "Maud\n\n") == expected + maud
  })
}

test "next brings an eel that names itself" with scenarios { expect_transcript("next/algernon") }

test "an eel doesn't take a name that the reader has given" with scenarios {
  expect_transcript("next/names_taken")
}

test "within a verse, next is just a line and a name isn't met" with scenarios {
  expect_transcript("next/after_verse")
}

// Tells a couplet by its first line as it's printed, whichever words are in its gaps.
fn couplet_number(row: Str) -> Int {
  words = bare_words(row)
  found = all_couplets.find_where(couplet => {
    slots = couplet.first.slots
    if slots.size != words.size { return false }
    for at, slot in slots {
      if not slot.choice.words().any(word => word.lower_ascii() == words[at]) { return false }
    }

    true
  })

  found else panic("no couplet starts with that line")
}

const all_couplets: List<Couplet> = Theme.all.flat_map(theme => theme.couplets())

fn couplets_of(name: Str, seed: Int) -> List<Int> {
  lines = Eel.new(name, seed).farewell
  [0, 2, 4, 6].map(at => couplet_number(lines[at].text()))
}

// Whether an eel may give itself this name, after eels with those names.
fn is_allowed(name: Str, met: [Text], seed: Int) -> Bool {
  heard = met.last_items(10).flat_map(earlier => couplets_of(earlier, seed))
  not met.any(earlier => earlier.lower_ascii() == name.lower_ascii())
    and not couplets_of(name, seed).any(couplet => heard.has(couplet))
}

table Turn | typed: Str {
  next     | "next"
  maud     | "Maud"
  beatrix  | "BEATRIX"
  florence | "florence"
  godfrey  | "Godfrey"
  verse    | "write\nAlgernon\nnext\nsend"
}

type Turns = List<Turn> where it.size <= 16

test "each next takes the earliest name allowed, and that name would bring the same eel" (
  turns: Turns,
  seed: Int,
) with scenarios {
  set_time_limit(120s)
  with_program(() => {
    // Each sitting ends with a few, so that they follow all that the reader did.
    all_turns = turns + List.filled(4, Turn.next)
    output = session(seed, all_turns.map(turn => "{turn.typed}\n\n").join(""))
    shown = output.lines().filter_map(row => row.strip_prefix("What ")?.strip_suffix(" meant:"))
    preferred = ["Algernon", "Beatrix", "Cuthbert", "Dorothea", "Eustace", "Florence"]
    var met = List<Text>(), retyped = ""
    for at, turn in all_turns {
      name = shown[at]
      if turn == :next {
        expect is_allowed(name, met, seed)
        if preferred.first_where(other => is_allowed(other, met, seed)) is some(earliest) {
          expect name == earliest
        }
      }

      retyped.add(if turn == :next { "{name}\n\n" } else { "{turn.typed}\n\n" })
      if turn != :verse { met.push(name) }
    }

    expect session(seed, retyped) == output
  })
}

test "an arrow key or a colour leaves nothing in a verse" with scenarios {
  expect_transcript("noise/arrows_in_verse")
}

test "an arrow key leaves nothing in a name or a command" with scenarios {
  expect_transcript("noise/arrows_in_replies")
}

test "codes are dropped once, and before a line's bytes are read as text" with scenarios {
  with_program(() => {
    expect session(7, "\u{1b}\u{1b}[D[A\n\n").contains("What \u{fffd}[A meant:")
    expect indented(session(7, "write\nmud\u{1b}\u{1b}[D[A\n")) == ["    Mud A."]
    expect session(7, concat(["Zo", [0xc3], "\u{1b}[D", [0xab]])) == session(7, "Zo\u{eb}")
  })
}

test "a pasted hyphen or apostrophe keeps its word whole" with scenarios {
  expect_transcript("words/joined")
}

test "a ligature doesn't get a long word through, and a capital doesn't make one" with scenarios {
  expect_transcript("words/ligatures")
}

test "a direction mark doesn't stop a command" with scenarios {
  expect_transcript("noise/marked_commands")
}

test "a direction mark is no part of a name" with scenarios {
  expect_transcript("noise/marked_names")
}

test "an old Korean syllable is one letter" with scenarios { expect_transcript("words/old_korean") }

// Every prompt and every command is here, and so is each way for two characters to be in one word.
const busy_sitting =
  "\n Sir Zoe\u{308}\n\nnext\nquite\nwrite\nI won't wave 6,600 e\u{301}te\u{301}?\n"
    + "\nso-so [D OH sea-dog\r\npeek\nundo\nsend\nMaud\nquit\nGerald\n"

// Puts some noise before each character, and starts the list again whenever it runs out.
fn strewn(typed: Str, noise: [Text]) -> Text {
  if noise.is_empty() { return typed }
  chars = typed.char_list()
  List.filled_by(chars.size, at => "{noise[at % noise.size]}{chars[at]}").join("")
}

const capitals = "ABCDEFGHIJKLMNOPQRSTUVWXYZ"

fn one_of(choices: Str, number: u8) -> Char { Char(choices[Int(number) % choices.size]) }

// The numbers choose its characters.
type TerminalCode = with_bracket(List<u8>, u8) | with_o(u8)

fn TerminalCode.typed(self) -> Text {
  match self {
    :with_bracket(middle, last) => {
      numbers = Text.from_chars(middle.map(number => one_of("0123456789;", number)))
      "\u{1b}[{numbers}{one_of("~" + capitals + capitals.lower_ascii(), last)}"
    }
    :with_o(last) => "\u{1b}O{one_of(capitals, last)}"
  }
}

test "terminal codes make no difference to a sitting, wherever they are" (
  runs: List<List<TerminalCode>>,
) with scenarios {
  with_program(() => {
    noise = runs.map(run => run.map(code => code.typed()).join(""))
    expect session(7, strewn(busy_sitting, noise)) == session(7, busy_sitting)
  })
}

const direction_marks: List<Text> = [
  "\u{61c}",
  "\u{200e}",
  "\u{200f}",
  "\u{202a}",
  "\u{202b}",
  "\u{202c}",
  "\u{202d}",
  "\u{202e}",
  "\u{2066}",
  "\u{2067}",
  "\u{2068}",
  "\u{2069}",
]

test "no direction mark makes a difference to a sitting, wherever it is" with scenarios {
  with_program(() => {
    expect session(7, strewn(busy_sitting, [each(direction_marks)])) == session(7, busy_sitting)
  })
}

type Noise = code(TerminalCode) | mark(u8)

fn Noise.typed(self) -> Text {
  match self {
    :code(code) => code.typed()
    :mark(number) => direction_marks[Int(number) % direction_marks.size]
  }
}

test "codes and marks together make no difference, whatever else was typed" (
  text: Text,
  runs: List<List<Noise>>,
) with scenarios {
  set_time_limit(120s)
  with_program(() => {
    // An Escape could join up with what follows it, or be parted from it.
    line = text.replace("\u{1b}", "")
    typed = "Maud{line}\n\nwrite\n{line}\nsend\n{busy_sitting}"
    noise = runs.map(run => run.map(piece => piece.typed()).join(""))
    expect session(7, strewn(typed, noise)) == session(7, typed)
  })
}
