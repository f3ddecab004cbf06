import ./names

expect first_names[..6] == ["Algernon", "Beatrix", "Cuthbert", "Dorothea", "Eustace", "Florence"]

test "a surname gains a barrel when the shorter ones run out" {
  expect full_name(0) == "Algernon Ashpool" and full_name(1) == "Beatrix Bogworthy"
  expect full_name(519) == "Zenobia Elverton" and full_name(520) == "Algernon Ashpool-Ashpool"
  expect full_name(10_920) == "Algernon Ashpool-Ashpool-Ashpool"
}

test "no two names are alike" {
  all_names = first_names + List.filled_by(12_000, number => full_name(number))
  expect Set.of(all_names.map(name => names.key(name))).size == all_names.size
}

test "a reader can type any of these names just as it's shown" (number: Size) {
  for name in first_names + [full_name(number)] { expect names.tidied(name) == name }
}
