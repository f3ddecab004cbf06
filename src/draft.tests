import ./typing

fn written(lines: Str) -> Draft {
  var draft = Draft.new()
  for line in lines.lines() { draft.add(typing.parse_line(line)) }
  draft
}

test "a run of lines with no word is one gap" {
  expect written("mud\n\n* * *\n?\npie\nsea").follows_gap == [false, true, false, false]
}

test "undo leaves a draft as it was before its last line with a word" {
  before = each("", "\n", "mud\n", "mud\n\n")
  var draft = written(before + "pie\n" + each("", "\n", "---\n\n"))
  draft.undo()
  expect draft == written(before)
}

test "undo does nothing to a draft with no word" {
  var draft = written("---")
  draft.undo()
  expect draft == written("---")
}
