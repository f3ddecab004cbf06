// The verse that a reader is writing.
import ./trap { BareLine }

// Lines with no word aren't kept. A run of them is a gap, which is noted on the line after it.
pub data KeptLine { line: BareLine, follows_gap: Bool }

pub type Draft { pub readonly kept: List<KeptLine>, ends_in_gap: Bool }
  claim every entry in @kept { entry.line.words.size > 0 }

pub fn Draft.new() -> Draft {
  claim result.kept.is_empty()

  Draft { kept: [], ends_in_gap: false }
}

pub fn Draft.add(edit self, take line: BareLine) {
  claim @kept.map(entry => entry.line)
    == (old @kept).map(entry => entry.line)
      + if (old line).words.is_empty() { [] } else { [old line] }

  is_gap = line.words.is_empty()
  if not is_gap { @kept.push(KeptLine { line, follows_gap: @ends_in_gap }) }
  @ends_in_gap = is_gap
}

// Takes back the last line and any gap after it. A gap before it stays.
pub fn Draft.undo(edit self) {
  claim @kept == (old @kept)[..max((old @kept).size - 1, 0)]

  if @kept.pop() is some(last) { @ends_in_gap = last.follows_gap }
}

pub fn Draft.haul(self) -> List<Text> {
  claim result == @kept.flat_map(entry => trap.long_words(entry.line))

  @kept.flat_map(entry => trap.hold_back(entry.line))
}
