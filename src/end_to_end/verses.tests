// A reader's own verse: writing it, revising it and sending it downstream.
import server/scenarios { becomes_true, start_command }
import ../haul
import ../main { expect_transcript, indented, session, with_program }
import ../narration

test "a reader's verse goes through the trap, and then an eel can be named" with scenarios {
  expect_transcript("verses/verse_then_slippy")
}

test "a verse can be peeked at and taken back, and any other line joins it" with scenarios {
  expect_transcript("verses/revised")
}

test "stanzas are kept, a long line wraps, and the end of the input sends" with scenarios {
  expect_transcript("verses/stanzas")
}

test "a verse may have no word, one long word or none" with scenarios {
  expect_transcript("verses/brief")
}

test "the haul is laid out by columns of the screen" with scenarios {
  expect_transcript("verses/alphabets")
}

test "the haul keeps its repeats, and a word that's wider than a row" with scenarios {
  expect_transcript("verses/wide_word")
}

test "a farewell that's typed in gives the eel's own small poem and haul" (seed: Int)
    with scenarios {
  with_program(() => {
    [large, small, haul] = indented(session(seed, "Maud\n\n")) else panic("a part is missing")
    expect indented(session(seed, "write\n{large}\nsend\n")) == [small, haul]
  })
}

test "no verse can stop the program or control the terminal" (bytes: List<u8>, text: Text)
    with scenarios {
  with_program(() => {
    output = session(7, concat(["write\nmud", bytes, text]))
    expect output.chars.all(char => char == '\n' or not char.is_unsafe_to_print())
  })
}

test "a verse's lines join it silently, and a peek is answered at once" with scenarios {
  with_program(() => {
    process = start_command("--seed 7")
    process.type_text("write\nI never go\n")
    expect becomes_true(1s, () => process.stdout().ends_with("send to finish.\n\n"))
    process.type_text("peek\n")
    expect becomes_true(1s, () => process.stdout().ends_with("to finish.\n\n\n    I go.\n\n"))
    process.type_text("quit\n")
    expect process.wait_for_exit(1s) == 0
  })
}

// Lines that a writer might type. Only one that has a word has a small line.
table Step | typed: Str               | small: Str       | caught: Str {
  honest   | "i miss you"             | "I miss you."    | ""
  mixed    | "Will you EVER-so wave?" | "Will you wave?" | "ever-so"
  pompous  | "write"                  | "~"              | "write"
  blank    | ""                       | ""               | ""
  stars    | "* * *"                  | ""               | ""
  peek     | "peek"                   | ""               | ""
  undo     | "undo"                   | ""               | ""
}

fn expected_small_poem(lines: [Step]) -> Text {
  lines
    .split_where(line => line.small == "")
    .filter(stanza => not stanza.is_empty())
    .map(stanza => stanza.map(line => "    {line.small}").join("\n"))
    .join("\n\n")
}

// What should be said between the invitation and the next request for a name.
fn expected_writing(steps: [Step]) -> Text {
  var lines = List<Step>(), said = ""
  for step in steps {
    if step is not :peek | :undo {
      lines.push(step)
      continue
    }

    answer = match lines.find_last_where(line => line.small != "") {
      none => "Nothing is written yet."
      some(_) if step == :peek => expected_small_poem(lines)
      some(last) => {
        lines.truncate(last)
        left = lines.count(line => line.small != "")
        if left == 1 { "Taken back. 1 line left." } else { "Taken back. {left} lines left." }
      }
    }

    said.add("\n{answer}\n\n")
  }

  if lines.all(line => line.small == "") { return said + "\nThe eel applauds your brevity.\n" }

  // How a haul's rows wrap is tested in haul.tests.
  caught = lines.filter(line => line.caught != "").map(line => copy line.caught)
  report = match caught.size {
    0 => "The trap is empty. You meant every word."
    1 => "The day's haul, 1 long word:\n\n    {caught[0]}"
    else => "The day's haul, {caught.size} long words:\n\n" + haul.listed(caught).join("\n")
  }

  said
    + "\n~~~~~~~~~~~~~~~~~~~~~~~~~~~~~~~~~<XXXXXXXX> ~  ~   ~    ~     ~      ~\n\n"
    + "What you meant:\n\n{expected_small_poem(lines)}\n\n{report}\n\n"
    + "The eel tells everyone that it taught you.\n"
}

type Verses = List<List<Step>> where it.size <= 3

test "verses are answered as the model says, and leave the next eel alone" (
  verses: Verses,
  seed: Int,
) with scenarios {
  with_program(() => {
    (welcome, some(maud)) = session(seed, "Maud\n\n").cut_text("Name it, or type quit.\n")
      else panic("no name is asked for")
    var typed = "", expected = welcome + "Name it, or type quit.\n"
    for steps in verses {
      typed.add("write\n" + steps.map(step => "{step.typed}\n").join("") + "send\n")
      expected.add(narration.invitation().join("\n") + "\n" + expected_writing(steps))
      expected.add("\nThe next eel clears its throat. Name it, or type quit.\n")
    }

    expect session(seed, typed + "Maud\n\n") == expected + maud
  })
}
