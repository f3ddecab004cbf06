// What gets into a line without the reader meaning it, and is dropped before the line is read.

const escape: u8 = 0x1b
const parameters = ascii_set("0123456789;")

// Where the terminal code that begins at `start` ends, if one does.
fn code_end(line: [u8], start: Size) -> Size? {
  match line[start..] {
    [noise.escape, 'O', 'A'..='Z', ..] => start + 3
    [noise.escape, '[', ..] => {
      last = line.skip(start + 2, parameters)
      if line.get(last) is some('A'..='Z' | 'a'..='z' | '~') { last + 1 } else { none }
    }
    else => none
  }
}

// Drops the codes that a terminal sends for keys such as the arrows, or is sent for colours. It
// makes one pass, so what's on each side of a code never joins up into another.
pub fn without_codes(line: [u8]) -> List<u8> {
  claim if not line.has(escape) { result == line }

  var kept = List<u8>(), at = 0
  while at < line.size {
    if code_end(line, at) is some(end) {
      at = end
    } else {
      kept.push(line[at])
      at += 1
    }
  }

  kept
}
