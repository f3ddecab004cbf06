// What gets into a line without the reader meaning it, and is dropped before the line is read.

const escape: u8 = 0x1b
const parameters = ascii_set("0123456789;")

// Where the terminal code that begins at `start` ends, if one does.
fn code_end(line: [u8], start: Size) -> Size? {
  match line[start..] {
    [noise.escape, 'O', 'A'..='Z', ..] => start + 3
    [noise.escape, '[', ..] => {
      last = line.skip(start + 2, parameters)
      if line.get(last) is some('A'..='Z' | 'a'..='z' | '~') { last + 1 } else { none }
    }
    else => none
  }
}

// Drops the codes that a terminal sends for keys such as the arrows, or is sent for colours. It
// makes one pass, so what's on each side of a code never joins up into another.
fn without_codes(line: [u8]) -> List<u8> {
  var kept = List<u8>(), at = 0
  while at < line.size {
    if code_end(line, at) is some(end) {
      at = end
    } else {
      kept.push(line[at])
      at += 1
    }
  }

  kept
}

fn is_direction_mark(char: Char) -> Bool {
  char is '\u{61c}' | '\u{200e}' | '\u{200f}' | '\u{202a}'..='\u{202e}' | '\u{2066}'..='\u{2069}'
}

// The codes go first, so an Escape that a direction mark parts from its `[` starts no code.
pub fn cleaned(line: [u8]) -> Text {
  // A line with no Escape and no direction mark is read just as it was typed.
  claim if not line.has(escape) and not line.utf8_lossy().chars.any(is_direction_mark) {
    result == line.utf8_lossy()
  }

  // The tests on these two lines are only for speed. They spare an ordinary line from being rebuilt
  // twice, and one in ASCII from being searched for marks.
  text = if line.has(escape) { without_codes(line).utf8_lossy() } else { line.utf8_lossy() }
  if text.is_ascii() or not text.chars.any(is_direction_mark) { return text }
  Text.from_chars(text.chars.filter(char => not is_direction_mark(char)))
}
