# What the scripts in this folder share.

# `repeat TIMES TEXT` prints the text that many times. It may have escapes such as \n.
repeat() { awk -v times="$1" -v text="$2" 'BEGIN { while (times--) printf "%s", text }'; }

# Whether every row of a file of ASCII text fits in 76 columns.
fits_terminal() { test "$(awk 'length > 76' "$1" | wc -l)" -eq 0; }
