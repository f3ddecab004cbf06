// Where the words of a reader's verse begin and end, and how many letters they have. The models
// of both are in typing.tests and alphabet.tests, and reader_page.tests tries every kind of
// apostrophe and hyphen.
import server/scenarios
import ../main { expect_transcript, session, with_program }

test "pasted text is parted into words" with scenarios { expect_transcript("words/pasted") }

test "invalid UTF-8 parts a reader's words, and is never printed" with scenarios {
  with_program(() => {
    expect session(7, concat(["write\nmud", [0xe2, 0x80], "pie\n", [0xff], "\nsea"]))
      == session(7, "write\nmud pie\n\nsea")
  })
}

test "a pasted hyphen or apostrophe keeps its word whole" with scenarios {
  expect_transcript("words/joined")
}

test "a ligature doesn't get a long word through, and a capital doesn't make one" with scenarios {
  expect_transcript("words/ligatures")
}

test "an old Korean syllable is one letter" with scenarios { expect_transcript("words/old_korean") }

test "only a line feed ends a line, and a question mark may be wide or Arabic" with scenarios {
  expect_transcript("words/line_endings")
}

test "Korean fillers are dropped before a word is measured" with scenarios {
  expect_transcript("words/korean_fillers")
}
