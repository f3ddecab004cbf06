#!/bin/sh
# Runs the built program on the README's example, a long day of eels, a very long name and
# input that can't be read.
set -e
. "$(dirname "$0")/helpers.sh"

printf 'Slippy\n\n' | "$PROGRAM" --seed 7 > slippy
grep -qx '    I act nobly: big gestures, unparalleled poise\.' slippy
grep -qx '    I am just some tube\.' slippy
grep -qx '    I want to come home\.' slippy

awk 'BEGIN { for (n = 0; n < 2000; n++) print "Eel " n "\n" }' > names
"$PROGRAM" < names > day
test "$(grep -c '^What Eel [0-9]* meant:$' day)" -eq 2000
fits_terminal day

# Pins which eel each of those names brings, since a change to one couplet can shift the choices in
# the lines after it.
"$PROGRAM" --seed 7 < names > pinned
test "$(cksum < pinned)" = "3961390051 2675309"

{ head -c 1000000 /dev/zero | tr '\0' e; printf '\n\n'; } | "$PROGRAM" > long
grep -q '^The next eel clears its throat' long

# A folder can be opened, but not read.
status=0
"$PROGRAM" < . > /dev/null 2> complaint || status=$?
test "$status" -eq 1
grep -q '^eel: .*standard input' complaint
