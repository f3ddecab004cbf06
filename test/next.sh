#!/bin/sh
# Runs the built program on long sittings of eels that name themselves, and reads what it prints.
set -e
. "$(dirname "$0")/helpers.sh"

# Counts the eels, the different couplets, and the names and couplets that an eel other than Maud
# repeats. A couplet is told by the lengths and the outer words of its lines, where there's no gap.
tally() {
  awk '
    /farewell:$/ { in_poem = 1; lines = 0; eels++ }
    /^Press Enter/ { in_poem = 0 }
    in_poem && /^    / { shape[++lines] = $1 " " NF " " $NF }
    /^What .* meant:$/ {
      names_itself = $0 != "What Maud meant:"
      if (met[tolower($0)]++ && names_itself) repeats++
      for (at = 1; at < lines; at += 2) {
        couplet = shape[at] " " shape[at + 1]
        if (!(couplet in last_spoken)) couplets++
        else if (names_itself && eels - last_spoken[couplet] <= 10) repeats++
        last_spoken[couplet] = eels
      }
    }
    END { print eels " eels, " couplets " couplets, " repeats + 0 " repeats" }
  ' "$1"
}

repeat 1000 'next\n\n' | "$PROGRAM" --seed 7 > alone
test "$(tally alone)" = "1000 eels, 78 couplets, 0 repeats"
fits_terminal alone

# Each eel's name brings it back.
sed -n 's/^What \(.*\) meant:$/\1/p' alone | sed G | "$PROGRAM" --seed 7 | cmp - alone

# Maud's couplets are never forgotten, so some names are passed over for good.
repeat 1000 'Maud\n\nnext\n\n' | "$PROGRAM" --seed 8 > with_maud
test "$(tally with_maud)" = "2000 eels, 78 couplets, 0 repeats"
