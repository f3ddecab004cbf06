#!/bin/sh
# Runs the built program on very large verses, and counts the words that come out.
set -e
. "$(dirname "$0")/helpers.sh"

# Many lines, half of which are taken back.
{ echo write; repeat 100000 'I never go\n\n'; repeat 50000 'undo\n'; } | "$PROGRAM" > many
grep -qx 'Taken back\. 50,000 lines left\.' many
test "$(grep -cx '    I go\.' many)" -eq 50000
grep -qx "The day's haul, 50,000 long words:" many

# One long line.
{ echo write; repeat 200000 'oh miserable mud '; } | "$PROGRAM" > long
test "$(grep -ow mud long | wc -l)" -eq 200000
test "$(grep -ow miserable long | wc -l)" -eq 200000
fits_terminal long

# One long word, and a short one with a great many accents.
accents=$(printf '\314\201\314\243')
{ echo write; repeat 1000000 e; printf ' I'; repeat 250000 "$accents"; } | "$PROGRAM" > wide
test "$(grep '^    ee' wide | wc -c)" -eq 1000005
test "$(grep '^    I' wide | wc -c)" -eq 1000007

# A word with a million terminal codes in it, and a code that never ends.
{ echo write; printf m; repeat 1000000 '\033[1;5D'; printf 'ud\033['; repeat 1000000 ';'; } \
  | "$PROGRAM" > codes
grep -qx '    Mud\.' codes
