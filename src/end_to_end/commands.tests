// What counts as a command, and what each prompt waits for.
import server/scenarios { becomes_true, start_command }
import ../main { expect_transcript, indented, session, transcript, with_program }

test "the small poem waits for Enter, and then the next eel clears its throat" with scenarios {
  with_program(() => {
    process = start_command("--seed 7")
    expect becomes_true(1s, () => process.stdout().ends_with("Name it, or type quit.\n"))
    process.type_text("Maud\n")
    expect becomes_true(1s, () => process.stdout().ends_with("down the channel.\n"))
    expect not becomes_true(1s, () => process.stdout().contains("What Maud meant"))
    process.type_text("\n")
    expect becomes_true(1s, () => process.stdout().contains("The next eel clears its throat."))
    process.type_text("Quit\n")
    expect process.wait_for_exit(1s) == 0
  })
}

test "quitting or ending the input leaves the verse unsent" with scenarios {
  with_program(() => {
    expect indented(session(7, each("", "quit\nMaud\n\n"))).size == 0
    expect indented(session(7, each("Maud", "Maud\nquit\n\n"))).size == 1
  })
}

test "any line but quit sends the verse" with scenarios {
  with_program(() => {
    reply = each("Maud\n", " \n", "quite\n", "no")
    expect session(7, "Slippy\n{reply}") == transcript("eels/slippy").printed
  })
}

test "quit is understood in any capitals, and with spaces around it" with scenarios {
  with_program(() => {
    quit = each("QUIT", " qUit\t\r")
    expect session(7, "{quit}\nMaud\n\n") == session(7, "")
    expect session(7, "Maud\n{quit}\nGerald\n\n") == session(7, "Maud\n")
  })
}

test "write, peek, undo and send are matched as quit is" with scenarios {
  with_program(() => {
    expect session(7, " WRITE\r\nmud\npie\n\tun\u{ad}do\nPeek\u{a0}\nsEnd \u{200b}\u{200e}\nMaud\n")
      == session(7, "write\nmud\npie\nundo\npeek\nsend\nMaud\n")
    expect indented(session(7, "write\nquit.\nun do\npeek\u{7}\nsend\u{1b}\n"))
      == ["    Quit.\n    Un do.\n    Peek.\n    Send."]
  })
}

test "next is matched as write is" with scenarios { expect_transcript("commands/next_retyped") }

test "only write itself starts a verse" with scenarios {
  with_program(() => {
    name = each("Peek", "Undo", "Send", "Write!", "write on")
    expect session(7, "{name}\n\n").contains("What {name} meant:")
  })
}

test "only next itself lets an eel name itself" with scenarios {
  expect_transcript("commands/named_next")
}

test "an eel may be named Peek and sent by write, and quit leaves a verse unsent" with scenarios {
  expect_transcript("commands/named_peek")
}

test "at an eel's Enter prompt, next only sends its verse" with scenarios {
  expect_transcript("commands/next_sends")
}
