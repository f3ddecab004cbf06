// An eel that the reader names: its scene, both of its poems and its haul.
import unicode
import server/scenarios
import ../eel { Eel }
import ../main { bare_words, expect_transcript, indented, session, with_program }

test "the README's eel is printed exactly as it was proofread" with scenarios {
  expect_transcript("eels/slippy")
}

test "an eel performs and is sent downstream, and then quit closes the sitting" with scenarios {
  expect_transcript("eels/percival")
}

test "the care in laying each rock is credited to the engineers" with scenarios {
  expect_transcript("eels/nigel")
}

test "the families' planning goes over the eel's head, whichever eel came first" with scenarios {
  expect_transcript("eels/gerald")
  expect_transcript("eels/slippy_then_gerald")
}

test "the families turn the flow by moving a rock" with scenarios {
  expect_transcript("eels/horace")
}

// An apostrophe isn't a letter, so "won't" is short.
fn is_short(word: Str) -> Bool { word.replace("'", "").size <= 4 }

expect is_short("won't") and not is_short("mustn't")

// What should be said about one eel, apart from where the lines break.
fn expected_turn(name: Str, seed: Int) -> Text {
  speaker = Eel.new(name, seed)
  large = speaker.farewell.map(line => line.text())
  small = large.map(line => {
    sentence = line.words().map(word => word.trim_chars(ascii_set(",;:.!?"))).filter(is_short)
    words = sentence.join(" ")
    words[..1].upper_ascii() + words[1..] + if line.ends_with("?") { "?" } else { "." }
  })

  haul = bare_words(large.join(" ")).filter(word => not is_short(word))
  """
    {speaker.engineering} {name} {speaker.conceit}.
    {name}, {speaker.title}, bids you farewell: {large.join(" ")}
    Press Enter to send the verse down the channel.
    ~~~~~~~~~~~~~~~~~~~~~~~~~~~~~~~~~<XXXXXXXX> ~  ~   ~    ~     ~      ~
    What {name} meant: {small.join(" ")}
    The day's haul, {haul.size} long words: {haul.join(", ")}
    {name} swims on to the sea, a good deal lighter.
    The next eel clears its throat. Name it, or type quit.
    """
}

fn expected_session(names: [Text], seed: Int) -> Text {
  """
    WHAT THE EEL MEANT
    At Budj Bim, Gunditjmara families have guided eels through stone channels for thousands of
    years. The eels believe the route was their own idea.
    To meet today's eels again, use their names and --seed {seed}
    To put a verse of your own through the trap, type write.
    To let an eel name itself, type next.
    An eel clears its throat. Name it, or type quit.
    {names.map(name => expected_turn(name, seed)).join(" ")}
    The families check the weir for tomorrow. The eel takes this as a triumph.
    """
}

// There are few of these, so that a name often comes back within a sitting.
table Guest  | typed: Str               | shown: Str {
  maud       | "Maud"                   | "Maud"
  loud_maud  | "MAUD"                   | "MAUD"
  sir_gerald | " Sir \t Gerald\u{a0}\r" | "Sir Gerald"
  zoe        | "Zoe\u{308}"             | "Zoe\u{308}"
  quitter    | "quit it"                | "quit it"
  code       | "\u{1b}[2JMaud"          | "Maud"
  escape     | "\u{1b}[?2J"             | "\u{fffd}[?2J"
}

type Guests = List<Guest> where it.size <= 4

test "a sitting says just what it should, word for word" (guests: Guests, seed: Int)
    with scenarios {
  with_program(() => {
    output = session(seed, guests.map(guest => "{guest.typed}\n\n").join(""))
    expected = expected_session(guests.map(guest => copy guest.shown), seed)
    expect output.words().list() == expected.words().list()
  })
}

test "what's printed downstream is the printed verse, sorted by length" (seed: Int) with scenarios {
  with_program(() => {
    [large, small, haul] = indented(session(seed, "Gerald\n\n")) else panic("a part is missing")
    expect large.lines().size == small.lines().size
    for at, line in large.lines() {
      expect bare_words(small.lines()[at]) == bare_words(line).filter(word => is_short(word))
    }

    expect bare_words(haul) == bare_words(large).filter(word => not is_short(word))
  })
}

test "an eel is the same in any run, whichever eels came first" (seed: Int) with scenarios {
  with_program(() => {
    alone = session(seed, "Maud\n\n")
    expect session(seed, "Maud\n\n") == alone
    expect indented(session(seed, "Gerald\n\n  maud \r\n\r\n"))[3..] == indented(alone)

    // So are its scene and its title. Only its name is shown as it was typed.
    later = session(seed, "Gerald\n\nMaud\n\n  MAUD \r\n\r\n").replace("MAUD", "Maud")
    turn = alone.cut_text("type quit.\n").1 else panic("no name is asked for")
    expect later.ends_with(turn)
  })
}

test "the narration fits a terminal, though a name's letters are wide" (seed: Int) with scenarios {
  with_program(() => {
    name = each("Unagi うなぎ ウナギ 鰻", "うなぎ ".repeat(20), "\u{1f41f} ".repeat(40))
    rows = session(seed, "{name}\n\n").lines().map(row => copy row)
    expect rows.filter(row => unicode.display_width(row) > 76) == []
  })
}
