// The names that eels choose for themselves.

// In order of preference. The owner chose the first six.
pub const first_names: List<Text> = [
  "Algernon", "Beatrix", "Cuthbert", "Dorothea", "Eustace", "Florence", "Godfrey", "Hildegard",
  "Ignatius", "Jemima", "Kenelm", "Lavinia", "Montague", "Nerissa", "Octavius", "Philippa",
  "Quentin", "Rosamund", "Septimus", "Theodora", "Ulric", "Verity", "Wilberforce", "Xanthe",
  "Yorick", "Zenobia",
]

const surnames: List<Text> = [
  "Ashpool", "Bogworthy", "Brackish", "Dankworth", "Elverton", "Fenwick", "Finchley", "Gillingham",
  "Marshby", "Mirefield", "Mudlington", "Oozeley", "Pondsonby", "Puddlesby", "Reedham", "Rushmere",
  "Sedgwick", "Siltby", "Slitherton", "Wriggleton",
]

// Each number has a name of its own. The surname's barrels are the digits of a count, so it gains
// another whenever the shorter ones run out.
pub fn full_name(number: Size) -> Text {
  first = number % first_names.size
  var barrels = List<Text>(), rest = number / first_names.size
  while rest >= 0 {
    // Shifting by the first name keeps eels that come together from sharing a surname.
    barrels.push(surnames[(rest + first) % surnames.size])
    rest = rest / surnames.size - 1
  }

  "{first_names[first]} {barrels.join("-")}"
}
