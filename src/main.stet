import cli
import io
import ./eel { Eel }
import ./names
import ./narration
import ./page

// Name an eel, hear its farewell, and press Enter to find out what it meant.
data Options {
  seed: Int?,  // with the same name, brings back the same eel (default: chosen at random)
}

Options is cli.Cli { seed as "--seed N" }

// A seed that's chosen for you is short enough to remember.
const random_seeds = 10_000

fn say(lines: [Text]) {
  for line in lines { Console.print(line) }
}

// Returns the next line, tidied and safe to print, or none if the reader has finished.
fn read_reply(edit input: io.Reader) -> Text? {
  line = try input.read_line()
  reply = names.tidied(line.utf8_lossy())
  if names.key(reply) == "quit" { none } else { reply }
}

fn read_name(edit input: io.Reader) -> Text? {
  loop {
    name = try read_reply(edit input)
    if not name.is_empty() { return name }
    Console.print(narration.name_needed)
  }
}

fn hear_eels(seed: Int) {
  var input = io.stdin()
  while read_name(edit input) is some(name) {
    speaker = Eel.new(name, seed)
    poems = page.typeset(speaker.farewell)
    say(narration.performance(speaker, poems))
    if read_reply(edit input) is none { return }
    say(narration.downstream(speaker, poems))
  }
}

fn main() -> u8 {
  options = cli.read<Options>("eel") catch e { return cli.report(e) }
  seed = options.seed else Random.below(random_seeds)
  say(narration.welcome(seed))
  hear_eels(seed) catch e { return io.report(1, "eel: {e}") }
  say(narration.closing())
  0
}
