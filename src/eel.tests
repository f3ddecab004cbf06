fn verse_of(name: Str, seed: Int) -> List<Text> {
  Eel.new(name, seed).farewell.map(line => line.text())
}

test "a farewell has eight lines, which end on eight different words" (name: Text, seed: Int) {
  endings =
    Eel.new(name, seed).farewell.map(line => line.words[line.words.size - 1].spelling.lower_ascii())
  expect endings.size == 8 and Set.of(endings).size == 8
}

test "an eel's couplets are the ones in its farewell" (name: Text, seed: Int) {
  speaker = Eel.new(name, seed)
  expect speaker.couplets.size == 4
  claim every at, couplet in speaker.couplets {
    couplet.first.can_make(speaker.farewell[2 * at])
      and couplet.second.can_make(speaker.farewell[2 * at + 1])
  }
}

test "each theme has a couplet to offer, whichever couplets came before" {
  theme = each(Theme.all)
  others = Theme.all.filter(other => other != theme).flat_map(other => other.couplets())
  expect theme.couplets().any(couplet => not others.any(other => other.ends_like(couplet)))
}

test "capitals, and how an accent was typed, don't change the eel" (seed: Int) {
  (name, retyped) = each(("gerald", "GERALD"), ("Zo\u{eb}", "Zoe\u{308}"), ("zo\u{eb}", "ZO\u{cb}"))
  expect Eel.new(retyped, seed) == Eel { ..Eel.new(name, seed), name: retyped }
}

test "a Turkish name brings the same eel in capitals" {
  (name, retyped) = each(("Işık", "IŞIK"), ("ipek", "İPEK"))
  expect Eel.new(retyped, 7).farewell == Eel.new(name, 7).farewell
}

test "another name or another seed brings another farewell" {
  by_name = List.filled_by(40, number => verse_of("Eel {number}", 7))
  by_seed = List.filled_by(40, seed => verse_of("Gerald", seed))
  expect Set.of(by_name + by_seed).size == 80
}

// All that can be said of the families or of an eel as it arrives. No test can judge whether the
// joke is on the eel, so read a line against rule 6 in NOTES.md before you change it in this file.
const scenes: Str = embed "../test/scenes.txt"

test "an eel's scene and title are in words that have been proofread" (name: Text, seed: Int) {
  [read_works, read_conceits, read_ranks, read_realms] = scenes.split_text("\n\n")
      .map(list => list.lines().map(line => copy line))
    else panic("scenes.txt doesn't have four lists")

  expect engineering_works == read_works and conceits == read_conceits
  expect ranks == read_ranks and realms == read_realms

  speaker = Eel.new(name, seed)
  expect read_works.has(speaker.engineering) and read_conceits.has(speaker.conceit)
  expect read_ranks.any(rank => read_realms.any(realm => speaker.title == "{rank} of {realm}"))
}
