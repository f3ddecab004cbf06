// The words that can fill a gap in a line. Any word of a bank must do in place of any other, so
// they share a part of speech and a rhythm, and are all long or all short.
import ./verse { Spelling }

pub type Bank = grand | drab | petty | shabby | rabble | gossips | home | friend

pub fn Bank.words(self) -> List<Spelling> {
  match self {
    :grand => [
      "magnificent", "illustrious", "superlative", "unparalleled", "spectacular", "imperial",
      "impeccable", "exceptional", "phenomenal", "incredible",
    ]
    :drab => [
      "deplorable", "contemptible", "ridiculous", "unspeakable", "inferior", "regrettable",
      "inadequate", "forgettable", "preposterous", "parochial",
    ]
    :petty => ["insignificant", "unremarkable", "unexceptional"]
    :shabby => [
      "miserable", "tedious", "pitiful", "mouldering", "horrible", "trivial", "laughable",
      "commonplace",
    ]
    :rabble => [
      "yabbies", "tadpoles", "herons", "egrets", "minnows", "leeches", "beetles", "spoonbills",
      "midges",
    ]
    :gossips => ["pelicans", "cormorants", "dragonflies", "waterfowl", "damselflies", "tortoises"]
    :home => ["mud", "pond", "pool", "bog", "hole", "nook"]
    :friend => ["frog", "duck", "swan", "coot", "wren", "moth"]
  }
}

// Such a bank gives one word for a whole poem, though a couplet may spell out another, like "pool".
pub fn Bank.is_personal(self) -> Bool { self is :home | :friend }
