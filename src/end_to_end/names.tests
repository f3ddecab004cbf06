// How a name is read and shown, and which eel it brings.
import fnv
import server/scenarios
import ../main { expect_transcript, indented, session, with_program }
import ../narration

test "a blank name is asked for again" with scenarios {
  with_program(() => {
    output = session(7, "\n \t\nMaud\n\n")
    expect output.count(narration.name_needed) == 2 and output.contains("What Maud meant:")
  })
}

test "a name that can't be seen is blank" with scenarios {
  with_program(() => { expect session(7, "\u{200b}\n") == session(7, "\n") })
}

test "invalid UTF-8 in a name is shown as U+FFFD" with scenarios {
  with_program(() => {
    expect session(7, concat(["Ma", [0xff], "ud\n\n"])).contains("What Ma\u{fffd}ud meant:")
  })
}

test "a control character in a name is shown as U+FFFD" with scenarios {
  expect_transcript("names/control_character")
}

test "a Turkish name in capitals brings the same eel, and is shown as typed" with scenarios {
  expect_transcript("names/turkish")
}

// The reader of standard input drops a byte-order mark, but only from the first line.
test "a name with a byte-order mark brings the same eel the second time" with scenarios {
  with_program(() => {
    parts = indented(session(7, "\u{feff}Maud\n\n".repeat(2)))
    expect parts[3..] == parts[..3]
  })
}

// Each has something that a verse reads as other characters, or an Escape that starts no code.
const odd_names: List<Text> = [
  "O'Hara",
  "O’Hara",
  "O\u{2018}Hara",
  "O\u{2bc}Hara",
  "O\u{b4}Hara",
  "O`Hara",
  "\u{2bc}",
  "Sea-dog",
  "Sea\u{2010}dog",
  "Sea\u{2011}dog",
  "ﬁnn",
  "Cliﬀ",
  "ßeta",
  "바라매",
  "\u{1107}\u{119e}\u{1105}\u{119e}\u{b9e4}",
  "Maud[D",
  "Maud\u{1b}",
  "Ma\u{1b}ud",
  "Maud\u{1b}[1;",
  "\u{1b}[?25hMaud",
  "\u{1b}Oona",
  "Ma\u{9b}Dud",
  "Ma\u{206a}ud",
]

test "odd names bring the eels that are pinned for them" with scenarios {
  with_program(() => {
    output = session(7, odd_names.map(name => "{name}\n\n").join(""))
    expect fnv.hash_64(output) == 13980733159357458913
  })
}
