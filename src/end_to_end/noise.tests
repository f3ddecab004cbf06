// What a reader doesn't mean to type: terminal codes, direction marks and invisible characters.
import server/scenarios
import ../main { expect_transcript, indented, session, with_program }

test "no input can stop the program or control the terminal" (input: List<u8>) with scenarios {
  with_program(() => {
    output = session(7, concat([[0x1b, 0xff], input]))
    expect output.chars.all(char => char == '\n' or not char.is_unsafe_to_print())
  })
}

// Every prompt and every command is here, and so is each way for two characters to be in one word.
const busy_sitting =
  "\n Sir Zoe\u{308}\n\nnext\nquite\nwrite\nI won't wave 6,600 e\u{301}te\u{301}?\n"
    + "\nso-so [D OH sea-dog\r\npeek\nundo\nsend\nMaud\nquit\nGerald\n"

// Puts some noise before each character, and starts the list again whenever it runs out.
fn strewn(typed: Str, noise: [Text]) -> Text {
  if noise.is_empty() { return typed }
  chars = typed.char_list()
  List.filled_by(chars.size, at => "{noise[at % noise.size]}{chars[at]}").join("")
}

test "an arrow key or a colour leaves nothing in a verse" with scenarios {
  expect_transcript("noise/arrows_in_verse")
}

test "an arrow key leaves nothing in a name or a command" with scenarios {
  expect_transcript("noise/arrows_in_replies")
}

test "codes are dropped once, and before a line's bytes are read as text" with scenarios {
  with_program(() => {
    expect session(7, "\u{1b}\u{1b}[D[A\n\n").contains("What \u{fffd}[A meant:")
    expect indented(session(7, "write\nmud\u{1b}\u{1b}[D[A\n")) == ["    Mud A."]
    expect session(7, concat(["Zo", [0xc3], "\u{1b}[D", [0xab]])) == session(7, "Zo\u{eb}")
  })
}

const capitals = "ABCDEFGHIJKLMNOPQRSTUVWXYZ"

fn one_of(choices: Str, number: u8) -> Char { Char(choices[Int(number) % choices.size]) }

// The numbers choose its characters.
type TerminalCode = with_bracket(List<u8>, u8) | with_o(u8)

fn TerminalCode.typed(self) -> Text {
  match self {
    :with_bracket(middle, last) => {
      numbers = Text.from_chars(middle.map(number => one_of("0123456789;", number)))
      "\u{1b}[{numbers}{one_of("~" + capitals + capitals.lower_ascii(), last)}"
    }
    :with_o(last) => "\u{1b}O{one_of(capitals, last)}"
  }
}

test "terminal codes make no difference to a sitting, wherever they are" (
  runs: List<List<TerminalCode>>,
) with scenarios {
  with_program(() => {
    noise = runs.map(run => run.map(code => code.typed()).join(""))
    expect session(7, strewn(busy_sitting, noise)) == session(7, busy_sitting)
  })
}

test "a direction mark doesn't stop a command" with scenarios {
  expect_transcript("noise/marked_commands")
}

test "a direction mark is no part of a name" with scenarios {
  expect_transcript("noise/marked_names")
}

const direction_marks: List<Text> = [
  "\u{61c}",
  "\u{200e}",
  "\u{200f}",
  "\u{202a}",
  "\u{202b}",
  "\u{202c}",
  "\u{202d}",
  "\u{202e}",
  "\u{2066}",
  "\u{2067}",
  "\u{2068}",
  "\u{2069}",
]

test "no direction mark makes a difference to a sitting, wherever it is" with scenarios {
  with_program(() => {
    expect session(7, strewn(busy_sitting, [each(direction_marks)])) == session(7, busy_sitting)
  })
}

type Noise = code(TerminalCode) | mark(u8)

fn Noise.typed(self) -> Text {
  match self {
    :code(code) => code.typed()
    :mark(number) => direction_marks[Int(number) % direction_marks.size]
  }
}

test "codes and marks together make no difference, whatever else was typed" (
  text: Text,
  runs: List<List<Noise>>,
) with scenarios {
  set_time_limit(120s)
  with_program(() => {
    // An Escape could join up with what follows it, or be parted from it.
    line = text.replace("\u{1b}", "")
    typed = "Maud{line}\n\nwrite\n{line}\nsend\n{busy_sitting}"
    noise = runs.map(run => run.map(piece => piece.typed()).join(""))
    expect session(7, strewn(typed, noise)) == session(7, typed)
  })
}

table Invisible    | text: Str {
  zero_width_space | "\u{200b}"
  joiner           | "\u{200d}"
  word_joiner      | "\u{2060}"
  byte_order_mark  | "\u{feff}"
  soft_hyphen      | "\u{ad}"
  emoji_style      | "\u{fe0f}"
  hangul_filler    | "\u{3164}"
  tag              | "\u{e0067}"
}

fn visible_words(output: Str) -> List<Text> {
  var visible = copy output
  for invisible in Invisible.all { visible = visible.replace(invisible.text, "") }
  visible.words().map(word => copy word)
}

type Insertions = List<(u8, Invisible)> where it.size <= 12

test "what can't be seen in a reply makes no difference to a sitting" (insertions: Insertions)
    with scenarios {
  with_program(() => {
    typed = each("\n \nMaud\n\nquit\n", "Sir Gerald\n\n Zoe\u{308} \nquit\n")
    var pieces = typed.char_list().map(char => "{char}")
    for (place, invisible) in insertions {
      pieces.insert(Int(place) % typed.char_count(), invisible.text)
    }

    expect visible_words(session(7, pieces.join(""))) == visible_words(session(7, typed))
  })
}
