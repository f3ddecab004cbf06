import ./phrasebook { Theme }

fn sitting_of(guests: [Text], seed: Int) -> Sitting {
  var sitting = Sitting.new(seed)
  for name in guests { _ = sitting.meet(name) }
  sitting
}

fn shares_couplet(speaker: Eel, other: Eel) -> Bool {
  speaker.couplets.any(couplet => other.couplets.has(couplet))
}

// The first of "Eel 0", "Eel 1" and so on that brings such an eel.
fn name_where(seed: Int, is_wanted: fn(Eel) -> Bool) -> Text {
  var number = 0
  while not is_wanted(Eel.new("Eel {number}", seed)) { number += 1 }
  "Eel {number}"
}

test "the first eel to name itself is Algernon" (seed: Int) {
  var sitting = Sitting.new(seed)
  expect sitting.meet_next() == Eel.new("Algernon", seed)
}

test "an eel is remembered for exactly ten meetings, even if they're all with one eel" (seed: Int) {
  algernon = Eel.new("Algernon", seed)
  rival = name_where(seed, other => shares_couplet(algernon, other))
  stranger = name_where(seed, other => not shares_couplet(algernon, other))
  var sitting = sitting_of([rival] + List.filled(9, stranger), seed)
  expect sitting.meet_next().name != "Algernon"

  sitting = sitting_of([rival] + List.filled(10, stranger), seed)
  expect sitting.meet_next().name == "Algernon"
}

test "a name stays taken after its couplets are forgotten, however it was typed" {
  stranger = name_where(7, other => not shares_couplet(Eel.new("Algernon", 7), other))
  typed = each("Algernon", "ALGERNON", "alger\u{200b}non")
  var sitting = sitting_of([copy typed] + List.filled(10, stranger), 7)
  expect sitting.meet_next().name != "Algernon"
}

test "full names that the reader has taken are passed over too" {
  taken = peerage.first_names + List.filled_by(600, number => peerage.full_name(number))
  var sitting = sitting_of(taken.map(name => name.upper_ascii()), 7)
  expect not taken.has(sitting.meet_next().name)
}

// The most couplets on a theme that one couplet on an earlier theme can rule out by its rhyme.
fn most_ruled_out(theme: Theme, earlier: Theme) -> Int {
  counts =
    earlier.couplets().map(used => theme.couplets().count(couplet => used.ends_like(couplet)))
  counts.max() else panic("a theme has no couplet")
}

// With too few couplets, the search for a name would never end. An eel speaks at most one couplet
// on a theme, and takes its themes in this order.
test "whatever ten eels have said, each theme has a new couplet to offer" {
  at = each(0..Theme.all.size)
  theme = Theme.all[at]
  ruled_out = Theme.all[..at].sum(earlier => most_ruled_out(theme, earlier))
  expect theme.couplets().size > eels_remembered + ruled_out
}
