// The small poem of a reader's verse, as rows of text. Unlike an eel's, it may have stanzas and
// lines of any length, so its rows don't match its lines one for one. There's no large poem to set,
// since the reader has just typed that.
import ./draft { Draft }
import ./layout
import ./reading { pieces_in }
import ./sentence { small_line }
import ./trap { BareLine }

const hanging_indent = "        "

fn small_rows(line: BareLine) -> List<Text> {
  claim result.flat_map(row => pieces_in(row)) == pieces_in(small_line(line))

  text = small_line(line)
  items = text.split(' ').map(item => copy item)
  proof reading.parts_read_as_themselves(items)
  layout.wrapped(items, hanging_indent)
}

pub fn small_poem(draft: Draft) -> List<Text> {
  var rows = List<Text>()
  for at, line in draft.lines {
    if draft.starts_new_stanza(at) { rows.push("") }
    rows.append(small_rows(line))
  }

  rows
}
