// Sets text in indented rows that fit a terminal.
import unicode
import ./reading { has_no_capitals, pieces_in, words_in }

pub const width = 76
pub const indent = "    "

pub fn indented(text: Str) -> Text {
  claim words_in(result) == words_in(text) by { reading.gap_parts_words([], indent, text) }

  indent + text
}

// Sets the items a space apart, in as few rows as they fit. One that's too wide has its own row.
pub fn wrapped(items: [Text], later_indent: Str) -> List<Text> {
  require later_indent.size > 0 and later_indent.bytes.all(byte => byte == ' ')

  // Only the spacing changes. This is for a reader's verse, which may be in any alphabet.
  claim result.flat_map(row => pieces_in(row)) == items.flat_map(item => pieces_in(item))

  // These are for an eel's haul, which is matched with its poem apart from commas and capitals.
  claim result.flat_map(row => words_in(row)) == items.flat_map(item => words_in(item))
  claim if items.all(item => has_no_capitals(item)) { result.all(row => has_no_capitals(row)) }

  var rows = List<Text>(), columns = 0
  for at, item in items {
    invariant rows.flat_map(row => pieces_in(row)) == items[..at].flat_map(each => pieces_in(each))
    invariant rows.flat_map(row => words_in(row)) == items[..at].flat_map(each => words_in(each))
    invariant if items.all(each => has_no_capitals(each)) { rows.all(row => has_no_capitals(row)) }

    item_columns = unicode.display_width(item)
    if rows.size > 0 and columns + 1 + item_columns <= width {
      spec row = rows[rows.size - 1]
      proof reading.gap_parts_words(row, " ", item)
      proof reading.spaces_part_pieces(row, " ", item)
      rows[rows.size - 1] += " " + item
      columns += 1 + item_columns
    } else {
      margin = if rows.is_empty() { indent } else { later_indent }
      proof reading.gap_parts_words([], margin, item)
      proof reading.spaces_part_pieces([], margin, item)
      rows.push(margin + item)
      columns = margin.size + item_columns
    }
  }

  rows
}
