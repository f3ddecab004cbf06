// The eels that a reader has met in one run, so that an eel that names itself can be new.
import unicode
import ./eel { Eel }
import ./names
import ./peerage
import ./phrasebook { Couplet }

const eels_remembered = 10

pub type Sitting {
  seed: Int,
  name_keys: Set<Text> = Set(),
  recent: List<List<Couplet>> = [],  // what each of the last few eels spoke, oldest first
  // None is tried twice, or those that were passed over could pile up and slow each search.
  full_names_tried: Size = 0,
  met: ProofOnly<List<Eel>> = proof_only([]),  // every meeting so far, in order
}
  claim every earlier in @met { @name_keys.has(names.key(earlier.name)) }
  claim every key in @name_keys {
    any earlier in @met { names.key(earlier.name) == key }
  }
  claim @recent.size == min(@met.size, 10)
  claim every at, spoken in @recent { spoken == @met[@met.size - @recent.size + at].couplets }

// The library's key is named too, so that a slip in ours can't let other capitals make a new name.
spec fn has_new_name(speaker: Eel, met: [Eel]) -> Bool {
  every earlier in met {
    names.key(earlier.name) != names.key(speaker.name)
      and unicode.name_key(earlier.name) != unicode.name_key(speaker.name)
  }
}

spec fn has_new_couplets(speaker: Eel, met: [Eel]) -> Bool {
  every at in max(met.size - 10, 0)..met.size {
    every couplet in speaker.couplets { not met[at].couplets.has(couplet) }
  }
}

spec fn is_new(speaker: Eel, met: [Eel]) -> Bool {
  has_new_name(speaker, met) and has_new_couplets(speaker, met)
}

pub fn Sitting.new(seed: Int) -> Sitting {
  claim result.seed == seed and result.met.is_empty()

  Sitting { seed }
}

fn Sitting.remember(edit self, speaker: Eel) {
  claim @met == old @met + [speaker] and @seed == old @seed

  @met = proof_only(@met + [speaker])
  @name_keys.add(names.key(speaker.name))
  @recent.push(speaker.couplets)
  if @recent.size > eels_remembered { _ = @recent.remove(0) }
}

pub fn Sitting.meet(edit self, name: Str) -> Eel {
  claim result == Eel.new(name, @seed)
  claim @met == old @met + [result] and @seed == old @seed

  speaker = Eel.new(name, @seed)
  @remember(speaker)
  speaker
}

// The eel of this name, unless the name has been met or the eel would repeat a recent couplet.
fn Sitting.newcomer(self, name: Str) -> Eel? {
  claim if result is some(found) { found == Eel.new(name, @seed) and is_new(found, @met) }
  claim if Eel.new(name, @seed) returns other {
    if is_new(other, @met) { result is not none }
  }

  if @name_keys.has(names.key(name)) { return none }
  speaker = Eel.new(name, @seed)
  repeats = @recent.any(spoken => speaker.couplets.any(couplet => spoken.has(couplet)))
  prove every earlier in @met { names.key(earlier.name) != names.key(name) }
  prove has_new_name(speaker, @met)
  prove every at in max(@met.size - 10, 0)..@met.size {
    @met[at].couplets == @recent[at - (@met.size - @recent.size)]
  }

  prove repeats == not has_new_couplets(speaker, @met)
  if repeats { none } else { speaker }
}

// A name and a seed decide the whole eel, so a new farewell is found by trying names. After ten
// eels, about one name in twenty will do.
fn Sitting.find_newcomer(edit self) -> Eel {
  claim is_new(result, @met) and result == Eel.new(result.name, @seed)
  claim @met == old @met and @seed == old @seed
  claim every at, name in peerage.first_names {
    if Eel.new(name, @seed) returns other {
      if is_new(other, old @met) { peerage.first_names[..=at].has(result.name) }
    }
  }

  for at, name in peerage.first_names {
    invariant every passed in 0..at {
      if Eel.new(peerage.first_names[passed], @seed) returns other { not is_new(other, @met) }
    }

    if @newcomer(name) is some(speaker) { return speaker }
  }

  loop {
    name = peerage.full_name(@full_names_tried)
    @full_names_tried += 1
    if @newcomer(name) is some(speaker) { return speaker }
  }
}

// Brings an eel that names itself.
pub fn Sitting.meet_next(edit self) -> Eel {
  claim has_new_name(result, old @met)
  claim has_new_couplets(result, old @met)

  // Typing its name brings it back.
  claim result == Eel.new(result.name, @seed)
  claim @met == old @met + [result] and @seed == old @seed

  // It takes the earliest first name that it can.
  claim every at, name in peerage.first_names {
    if Eel.new(name, @seed) returns other {
      if is_new(other, old @met) { peerage.first_names[..=at].has(result.name) }
    }
  }

  speaker = @find_newcomer()
  @remember(speaker)
  speaker
}
