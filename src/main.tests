// Runs the real main on a simulated machine, and reads what it prints. The tests that do so are in
// end_to_end/, which has a file for each subject.
import json
import server/scenarios { run_command }

pub fn with_program(scene: fn()) { scenarios.run(main, autostart: false, scene) }

pub fn session(seed: Int, input: [u8]) -> Text {
  run = run_command("--seed={seed}", input: input)
  expect run.exit_code == 0 and run.stderr == ""
  run.stdout
}

// A whole sitting. Its file has a line for the seed, a JSON string for each line that was typed,
// and then all that was printed.
pub data Transcript { seed: Int, typed: Text, printed: Text }

const transcript_files = embed "../test/transcripts/"

pub fn transcript(name: Str) -> Transcript {
  (_, bytes) = transcript_files.first_where(((path, _)) => path == "{name}.txt")
    else panic("there's no transcript named {name}")
  text = bytes.utf8() else panic("a transcript isn't UTF-8")
  (heading, some(printed)) = text.cut_text("\nprinted:\n") else panic("a transcript has no output")
  rows = heading.lines()
  seed = rows[0].strip_prefix("seed: ")?.to_int() else panic("a transcript has no seed")
  lines = rows[1..].map(row => json.decode<Text>(row.trim_prefix("typed: ")))
  Transcript { seed, typed: lines.join(""), printed }
}

pub fn expect_transcript(name: Str) {
  recorded = transcript(name)
  with_program(() => {
    expect session(recorded.seed, recorded.typed) == recorded.printed
  })
}

// Each eel has three indented paragraphs: its large poem, its small poem and the haul.
pub fn indented(output: Str) -> List<Text> {
  output.split_text("\n\n").filter(block => block.starts_with("    ")).map(block => copy block)
}

pub fn bare_words(text: Str) -> List<Text> {
  text.words().map(word => word.trim_chars(ascii_set(",;:.!?")).lower_ascii())
}
