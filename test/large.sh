#!/bin/sh
# Runs very long and very deep scripts through the built program, $PROGRAM.
set -eu

recordings='recording voix = "voix.wav" 1:40 recording tapis = "tapis.wav" 30s'

# Prints a line COUNT times, with its number for the first %d, and the number before for any others.
repeat() {
  seq "$1" | awk -v text="$2" '{ printf text "\n", $1, $1 - 1, $1 - 1 }'
}

# Compiles the recordings and standard input, and checks the exit code.
expect_exit() {
  code=0
  { echo "$recordings"; cat; } | "$PROGRAM" > out 2> err || code=$?
  [ "$code" = "$1" ] || { echo "expected exit code $1, but got $code: $(cat err)"; exit 1; }
}

expect_excerpts() {
  expect_exit 0
  count=$(grep -c '\.wav$' out)
  [ "$count" = "$1" ] || { echo "expected $1 excerpts, but got $count"; exit 1; }
}

expect_curves() {
  count=$(grep -c "× $1" out || true)
  [ "$count" = "$2" ] || { echo "expected $2 curves of $1, but got $count"; exit 1; }
}

expect_too_deep() {
  expect_exit 1
  grep -q 'nests more than 4,000 levels deep' err
}

echo 'three weeks of voices over music, crossfaded'
{
  echo 'segment lit = tapis looped volume 25% fade in 2s fade out 3s'
  repeat 20000 'segment s%d = overlay { voix, lit }'
  echo 'show all = sequence { voix'
  repeat 20000 'crossfade 1s s%d'
  echo '}'
} | expect_excerpts 100001

echo 'one minute from the end of a billion excerpts'
{
  echo 'segment s0 = tapis'
  repeat 30 'segment s%d = sequence { s%d, s%d }'
  echo 'show all = s30 from length(s30) - 1min'
} | expect_excerpts 2

echo 'a day of 10,000 links over one ducked loop'
{
  echo 'show all = overlay { sequence {'
  repeat 10000 'silence for 2s, voix for 4s, silence for 2640ms'
  echo '} tapis for 1080ms looped duck 25% down 920ms up 1560ms }'
} | expect_excerpts 90000
# Each link lasts 8 repeats. It falls during one of them, is low in five, and rises during two.
expect_curves 'linear fade from 1 to' 10000
expect_curves 'volume 25%' 50000
expect_curves 'linear fade' 30000

echo 'many glimpses of a ducked loop, each with hours of a busy voice trimmed away on both sides'
{
  echo 'segment years = overlay { voix for 1ms looped, tapis looped duck 25% down 1h up 1h }'
  echo 'show all = years for 100000h from 50000h for 1ms looped for 10s'
} | expect_excerpts 20000
expect_curves 'volume 25%' 10000

echo 'a duck under a voice that is silent for years'
{
  echo 'recording long = "long.wav" 100000h'
  echo 'show all = overlay { silence for 1ms looped, long duck 0% down 1h up 1h } from 50000h'
} | expect_excerpts 1
expect_curves '' 0

echo 'a duck under the end of a billion excerpts'
{
  echo 'segment s0 = voix for 1ms'
  repeat 30 'segment s%d = sequence { s%d, s%d }'
  echo 'show all = overlay { s30, tapis looped duck 0% down 1h up 1h } from length(s30) - 1ms'
} | expect_excerpts 2
expect_curves 'volume 0%' 1

echo 'a day of 10,000 muted stand-ins over one ducked recording'
{
  echo 'recording long = "long.wav" 24h show all = overlay { sequence {'
  repeat 10000 'silence for 2s, voix for 100ms looped for 4s volume 0%%, silence for 2640ms'
  echo '} long duck 25% down 1s up 2s }'
} | expect_excerpts 1
expect_curves 'volume 25%' 10000

echo 'a billion muted excerpts, and a muted millisecond that loops for years'
{
  echo 'segment s0 = tapis'
  repeat 30 'segment s%d = sequence { s%d, s%d }'
  echo 'show all = sequence { s30 volume 0%, voix for 1ms volume 0% looped for 100000h, voix }'
} | expect_excerpts 1

echo 'the deepest ducks, nested in the music and in the voice'
{
  echo 'recording bip = "bip.wav" 1ms show all ='; repeat 3997 'overlay { bip'; echo tapis
  repeat 3997 'duck 50%% down 1s up 1s }'; echo 'from 1ms'
} | expect_excerpts 1
expect_curves 'linear fade from 1/2 to 1' 3997
{
  echo 'show all ='; repeat 3997 'overlay {'; echo voix
  repeat 3997 'tapis duck 50%% down 1s up 1s }'; echo 'from 1s to 2s'
} | expect_excerpts 3998
expect_curves 'volume 50%' 3997

echo 'the deepest edit, and one more'
{ echo 'show all = voix'; repeat 3998 'from 1ms'; } | expect_excerpts 1
{ echo 'show all = voix'; repeat 3999 'from 1ms'; } | expect_too_deep

echo 'the deepest groups'
{ echo 'show all ='; repeat 3998 'sequence {'; echo voix; repeat 3998 '}'; } | expect_excerpts 1

echo 'a long chain of lengths, measured from inside the deepest groups'
{
  echo 'show all ='; repeat 3995 'sequence {'; echo 'voix for length(s20000)'; repeat 3995 '}'
  # These play the show, so it's built before any is measured. That makes them 4,000 levels deep.
  repeat 20000 'segment s%d = all for length(s%d)'
  echo 'segment s0 = voix'
} | expect_excerpts 1

echo 'a long chain of lengths, by each way to need one, in each order'
for link in \
  'voix for length(s%d)' \
  'voix for length(s%d) fade in 1s fade out 1s volume 50%%' \
  'voix looped for 200s from length(s%d)' \
  'overlay { tapis looped, sequence { voix for length(s%d) } }' \
  'sequence { voix, crossfade length(s%d), voix }'
do
  {
    echo 'segment s0 = voix'; repeat 20000 "segment s%d = $link"
    echo 'segment last = s20000 show all = voix for length(last)'
  } > chain
  echo 'show all = voix' | expect_exit 0
  mv out expected
  for reorder in cat tac sort; do
    $reorder chain | expect_exit 0
    cmp expected out
  done
done

echo 'a long ring of lengths'
{
  repeat 100000 'segment s%d = voix for length(s%d)'
  echo 'segment s0 = voix for length(s100000) show all = voix'
} | expect_exit 1
grep -q 'these lengths depend on each other' err

echo 'each way to nest far too deep'
{ echo 'show all = voix'; repeat 200000 'from 0s'; } | expect_too_deep
{ echo 'show all ='; repeat 200000 'sequence {'; } | expect_too_deep
{ repeat 20000 'segment s%d = s%d'; echo 'show s0 = voix'; } | expect_too_deep
