// The eels that a reader has met in one run, so that an eel that names itself can be new.
import ./eel { Eel }
import ./names
import ./peerage
import ./phrasebook { Couplet }

const eels_remembered = 10

pub type Sitting {
  seed: Int,
  name_keys: Set<Text> = Set(),
  recent: List<List<Couplet>> = [],  // what each of the last few eels spoke, oldest first
  // None is tried twice, or those that were passed over could pile up and slow each search.
  full_names_tried: Size = 0,
}

pub fn Sitting.new(seed: Int) -> Sitting { Sitting { seed } }

fn Sitting.remember(edit self, speaker: Eel) {
  @name_keys.add(names.key(speaker.name))
  @recent.push(speaker.couplets)
  if @recent.size > eels_remembered { _ = @recent.remove(0) }
}

pub fn Sitting.meet(edit self, name: Str) -> Eel {
  speaker = Eel.new(name, @seed)
  @remember(speaker)
  speaker
}

// The eel of this name, unless the name has been met or the eel would repeat a recent couplet.
fn Sitting.newcomer(self, name: Str) -> Eel? {
  if @name_keys.has(names.key(name)) { return none }
  speaker = Eel.new(name, @seed)
  repeats = @recent.any(spoken => speaker.couplets.any(couplet => spoken.has(couplet)))
  if repeats { none } else { speaker }
}

// A name and a seed decide the whole eel, so a new farewell is found by trying names. After ten
// eels, about one name in twenty will do.
fn Sitting.find_newcomer(edit self) -> Eel {
  for name in peerage.first_names {
    if @newcomer(name) is some(speaker) { return speaker }
  }

  loop {
    name = peerage.full_name(@full_names_tried)
    @full_names_tried += 1
    if @newcomer(name) is some(speaker) { return speaker }
  }
}

// Brings an eel that names itself.
pub fn Sitting.meet_next(edit self) -> Eel {
  speaker = @find_newcomer()
  @remember(speaker)
  speaker
}
