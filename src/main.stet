import cli
import io
import ./draft { Draft }
import ./eel { Eel }
import ./eel_page
import ./names
import ./narration
import ./noise
import ./sitting { Sitting }
import ./typing

// Name an eel, hear its farewell, and press Enter to find out what it meant.
data Options {
  seed: Int?,  // with the same name, brings back the same eel (default: chosen at random)
}

Options is cli.Cli { seed as "--seed N" }

// A seed that's chosen for you is short enough to remember.
const random_seeds = 10_000

type Command = next | write | peek | undo | send | quit
type Request = named_eel(Text) | self_named_eel | own_verse
type AfterVerse = carry_on | stop

fn say(lines: [Text]) {
  for line in lines { Console.print(line) }
}

// A tidied reply is matched to a command as one name is to another.
fn as_command(reply: Str) -> Command? { Command.from_name(names.key(reply)) }

// Every line comes through here, whether it turns out to be verse, a name or a command.
fn read_typed(edit input: io.Reader) -> Text? { noise.cleaned(try input.read_line()) }

// Returns the next line, tidied and safe to print, or none if the reader has finished.
fn read_reply(edit input: io.Reader) -> Text? {
  reply = names.tidied(try read_typed(edit input))
  if as_command(reply) == :quit { none } else { reply }
}

// Reads the answer to "Name it, or type quit", and asks again while that's blank.
fn read_request(edit input: io.Reader) -> Request? {
  loop {
    reply = try read_reply(edit input)
    if reply.is_empty() {
      Console.print(narration.name_needed)
      continue
    }

    return match as_command(reply) {
      some(:write) => :own_verse
      some(:next) => :self_named_eel
      else => :named_eel(reply)
    }
  }
}

fn hear_eel(edit input: io.Reader, speaker: Eel) -> AfterVerse {
  poems = eel_page.typeset(speaker.farewell)
  say(narration.performance(speaker, poems))
  if read_reply(edit input) is none { return :stop }
  say(narration.eel_downstream(speaker, poems))
  :carry_on
}

fn hear_reader(edit input: io.Reader) -> AfterVerse {
  say(narration.invitation())
  var verse = Draft.new()
  while read_typed(edit input) is some(typed) {
    match as_command(names.tidied(typed)) {
      some(:peek | :undo) if verse.lines.is_empty() => say(narration.nothing_written())
      some(:peek) => say(narration.peek(verse))
      some(:undo) => {
        verse.undo()
        say(narration.taken_back(verse.lines.size))
      }
      some(:send) => {
        say(narration.reader_downstream(verse))
        return :carry_on
      }
      some(:quit) => return :stop
      some(:next | :write) | none => verse.add(typing.parse_line(typed))
    }
  }

  // A terminal can be read again after Ctrl-D, so the caller has to be told to stop.
  say(narration.reader_downstream(verse))
  :stop
}

fn converse(seed: Int) {
  var input = io.stdin(), sitting = Sitting.new(seed)
  while read_request(edit input) is some(request) {
    after = match request {
      :named_eel(name) => hear_eel(edit input, sitting.meet(name))
      :self_named_eel => hear_eel(edit input, sitting.meet_next())
      :own_verse => hear_reader(edit input)
    }

    if after == :stop { return }
  }
}

fn main() -> u8 {
  options = cli.read<Options>("eel") catch e { return cli.report(e) }
  seed = options.seed else Random.below(random_seeds)
  say(narration.welcome(seed))
  converse(seed) catch e { return io.report(1, "eel: {e}") }
  say(narration.closing())
  0
}
