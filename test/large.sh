#!/bin/sh
# Runs very long and very deep scripts through the built program, $PROGRAM.
set -eu

recordings='recording voix = "voix.wav" 1:40 recording tapis = "tapis.wav" 30s'

# Prints a line COUNT times, with its number for the first %d, and the number before for any others.
repeat() {
  seq "$1" | awk -v text="$2" '{ printf text "\n", $1, $1 - 1, $1 - 1 }'
}

# Compiles the recordings and standard input, and checks the exit code.
expect_exit() {
  code=0
  { echo "$recordings"; cat; } | "$PROGRAM" > out 2> err || code=$?
  [ "$code" = "$1" ] || { echo "expected exit code $1, but got $code: $(cat err)"; exit 1; }
}

expect_excerpts() {
  expect_exit 0
  count=$(grep -c '\.wav$' out)
  [ "$count" = "$1" ] || { echo "expected $1 excerpts, but got $count"; exit 1; }
}

expect_too_deep() {
  expect_exit 1
  grep -q 'nests more than 4,000 levels deep' err
}

echo 'three weeks of voices over music, crossfaded'
{
  echo 'segment lit = tapis looped volume 25% fade in 2s fade out 3s'
  repeat 20000 'segment s%d = overlay { voix, lit }'
  echo 'show all = sequence { voix'
  repeat 20000 'crossfade 1s s%d'
  echo '}'
} | expect_excerpts 100001

echo 'one minute from the end of a billion excerpts'
{
  echo 'segment s0 = tapis'
  repeat 30 'segment s%d = sequence { s%d, s%d }'
  echo 'show all = s30 from length(s30) - 1min'
} | expect_excerpts 2

echo 'the deepest edit, and one more'
{ echo 'show all = voix'; repeat 3998 'from 1ms'; } | expect_excerpts 1
{ echo 'show all = voix'; repeat 3999 'from 1ms'; } | expect_too_deep

echo 'the deepest groups'
{ echo 'show all ='; repeat 3998 'sequence {'; echo voix; repeat 3998 '}'; } | expect_excerpts 1

echo 'the longest chain of lengths, measured from inside the deepest groups'
{
  echo 'show all ='; repeat 3995 'sequence {'; echo 'voix for length(s3998)'; repeat 3995 '}'
  # These play the show, so it's built before any is measured. That makes them 4,000 levels deep.
  repeat 3998 'segment s%d = all for length(s%d)'
  echo 'segment s0 = voix'
} | expect_excerpts 1

echo 'a long ring of lengths'
{
  repeat 3000 'segment s%d = voix for length(s%d)'
  echo 'segment s0 = voix for length(s3000) show all = voix'
} | expect_exit 1
grep -q 'these lengths depend on each other' err

echo 'each way to nest far too deep'
{ echo 'show all = voix'; repeat 200000 'from 0s'; } | expect_too_deep
{ echo 'show all ='; repeat 200000 'sequence {'; } | expect_too_deep
{ repeat 20000 'segment s%d = s%d'; echo 'show s0 = voix'; } | expect_too_deep
{ repeat 20000 'segment s%d = voix for length(s%d)' | tac; echo 'show s0 = voix'; } | expect_too_deep
