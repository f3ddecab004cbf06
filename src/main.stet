import cli
import io
import ./draft { Draft }
import ./names
import ./narration
import ./noise
import ./page
import ./sitting { Sitting }
import ./typing

// Name an eel, hear its farewell, and press Enter to find out what it meant.
data Options {
  seed: Int?,  // with the same name, brings back the same eel (default: chosen at random)
}

Options is cli.Cli { seed as "--seed N" }

// A seed that's chosen for you is short enough to remember.
const random_seeds = 10_000

type Command = next | write | peek | undo | send | quit
type AfterVerse = next_eel | stop

fn say(lines: [Text]) {
  for line in lines { Console.print(line) }
}

// A tidied reply is matched to a command as one name is to another.
fn as_command(reply: Str) -> Command? { Command.from_name(names.key(reply)) }

// Every line comes through here, whether it turns out to be verse, a name or a command.
fn read_typed(edit input: io.Reader) -> Text? { noise.cleaned(try input.read_line()) }

// Returns the next line, tidied and safe to print, or none if the reader has finished.
fn read_reply(edit input: io.Reader) -> Text? {
  reply = names.tidied(try read_typed(edit input))
  if as_command(reply) == :quit { none } else { reply }
}

fn read_name(edit input: io.Reader) -> Text? {
  loop {
    name = try read_reply(edit input)
    if not name.is_empty() { return name }
    Console.print(narration.name_needed)
  }
}

fn hear_reader(edit input: io.Reader) -> AfterVerse {
  say(narration.invitation())
  var verse = Draft.new()
  while read_typed(edit input) is some(typed) {
    match as_command(names.tidied(typed)) {
      some(:peek | :undo) if verse.kept.is_empty() => say(narration.nothing_written())
      some(:peek) => say(narration.peek(verse))
      some(:undo) => {
        verse.undo()
        say(narration.taken_back(verse.kept.size))
      }
      some(:send) => {
        say(narration.sent(verse))
        return :next_eel
      }
      some(:quit) => return :stop
      some(:next | :write) | none => verse.add(typing.read_line(typed))
    }
  }

  // A terminal can be read again after Ctrl-D, so the caller has to be told to stop.
  say(narration.sent(verse))
  :stop
}

fn hear_eels(seed: Int) {
  var input = io.stdin(), sitting = Sitting.new(seed)
  while read_name(edit input) is some(name) {
    command = as_command(name)
    if command == :write {
      if hear_reader(edit input) == :stop { return }
      continue
    }

    speaker = if command == :next { sitting.meet_next() } else { sitting.meet(name) }
    poems = page.typeset(speaker.farewell)
    say(narration.performance(speaker, poems))
    if read_reply(edit input) is none { return }
    say(narration.downstream(speaker, poems))
  }
}

fn main() -> u8 {
  options = cli.read<Options>("eel") catch e { return cli.report(e) }
  seed = options.seed else Random.below(random_seeds)
  say(narration.welcome(seed))
  hear_eels(seed) catch e { return io.report(1, "eel: {e}") }
  say(narration.closing())
  0
}
