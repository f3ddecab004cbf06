// The verse that a reader is writing.
import ./trap { BareLine }

// Lines with no word aren't kept, and a run of them is a gap. The gaps are noted apart from the
// lines, so that the trap can take those just as it takes an eel's.
pub type Draft {
  pub readonly lines: List<BareLine>,
  follows_gap: List<Bool>,  // for each line, and then for the one to come
}
  claim every line in @lines { line.words.size > 0 }
  claim @follows_gap.size == @lines.size + 1

pub fn Draft.new() -> Draft {
  claim result.lines.is_empty()

  Draft { lines: [], follows_gap: [false] }
}

pub fn Draft.add(edit self, take line: BareLine) {
  claim @lines == old @lines + if (old line).words.is_empty() { [] } else { [old line] }

  if line.words.is_empty() {
    @follows_gap[@lines.size] = true
  } else {
    @lines.push(line)
    @follows_gap.push(false)
  }
}

// Takes back the last line and any gap after it. A gap before it stays.
pub fn Draft.undo(edit self) {
  claim @lines == (old @lines)[..max((old @lines).size - 1, 0)]

  if @lines.pop() is not none { _ = @follows_gap.pop() }
}

// Whether a gap parts this line from an earlier one.
pub fn Draft.starts_new_stanza(self, at: Size) -> Bool { at > 0 and @follows_gap[at] }
