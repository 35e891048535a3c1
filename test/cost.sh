#!/bin/sh
# Checks that the built program, $PROGRAM, spends little on what it doesn't list. Each limit on
# processor time is ten or more times what's needed, so that a slow machine still passes.
set -eu

recordings='recording v = "v.wav" 20s recording t = "t.wav" 3min recording m = "m.wav" 1000h'

# Prints a line COUNT times.
repeat() { seq "$1" | sed "s/.*/$2/"; }

# Compiles the recordings and standard input within SECONDS, and saves the list in FILE.
list_within() {
  { echo "$recordings"; cat; } > script
  (ulimit -c 0; ulimit -t "$1"; exec "$PROGRAM" script) > "$2" ||
    { echo "there was no list within $1 s"; exit 1; }
}

tracks=$(repeat 1999 't crossfade 2s'; echo t)

# A show that uses `lit` at 10,000 lengths.
links_over_lit() {
  echo 'show s = sequence {'; seq 4001 14000 | sed 's/.*/overlay { v for &ms, lit }/'; echo '}'
}

echo 'a long music bed costs no more than if its tracks were a segment of their own'
{
  echo "segment rotation = sequence { $tracks } segment lit = rotation looped"; links_over_lit
} | list_within 2 expected
{ echo "segment lit = sequence { $tracks } looped"; links_over_lit; } | list_within 2 out
cmp expected out
