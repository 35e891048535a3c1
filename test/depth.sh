#!/bin/sh
# Checks that the built program accepts the deepest nesting and any chain of lengths, and rejects
# deeper nesting without running out of stack.
set -eu
. "$(dirname "$0")/helpers.sh"

expect_too_deep() {
  expect_exit 1 compile
  expect_text err 'nests more than 4,000 levels deep'
}

echo 'the deepest ducks, nested in the music and in the voice'
{
  echo 'recording bip = "bip.wav" 1ms show all ='; repeat 3997 'overlay { bip'; echo tapis
  repeat 3997 'duck 50%% down 1s up 1s }'; echo 'from 1ms'
} | expect_exit 0 compile
expect_excerpts 1
expect_curves 3997 'linear fade from 1/2 to 1'
{
  echo 'show all ='; repeat 3997 'overlay {'; echo voix
  repeat 3997 'tapis duck 50%% down 1s up 1s }'; echo 'from 1s to 2s'
} | expect_exit 0 compile
expect_excerpts 3998
expect_curves 3997 'volume 50%'

echo 'the deepest edit, and one more'
{ echo 'show all = voix'; repeat 3998 'from 1ms'; } | expect_exit 0 compile
expect_excerpts 1
{ echo 'show all = voix'; repeat 3999 'from 1ms'; } | expect_too_deep

echo 'the deepest groups'
{ echo 'show all ='; repeat 3998 'sequence {'; echo voix; repeat 3998 '}'; } | expect_exit 0 compile
expect_excerpts 1

echo 'the deepest flexible sequences, with just enough room and with too little'
{ repeat 3997 'sequence { v crossfade 1s'; echo silence; repeat 3997 '}'; } > nested
{ echo 'show all ='; cat nested; echo 'for 21:05:44'; } | expect_exit 0 compile
expect_excerpts 3997
{ echo 'show all ='; cat nested; echo 'for 1s'; } | expect_exit 1 compile
expect_text err 'needs at least 21:05:44.000'

echo 'a long chain of lengths, measured from inside the deepest groups'
{
  echo 'show all ='; repeat 3995 'sequence {'; echo 'voix for length(s20000)'; repeat 3995 '}'
  # These play the show, so it's built before any is measured. That makes them 4,000 levels deep.
  repeat 20000 'segment s%d = all for length(s%d)'
  echo 'segment s0 = voix'
} | expect_exit 0 compile
expect_excerpts 1

echo 'a long chain of lengths, by each way to need one, in each order'
for link in \
  'voix for length(s%d)' \
  'voix for length(s%d) fade in 1s fade out 1s volume 50%%' \
  'voix looped for 200s from length(s%d)' \
  'overlay { tapis looped, sequence { voix for length(s%d) } }' \
  'sequence { voix, crossfade length(s%d), voix }'
do
  {
    echo 'segment s0 = voix'; repeat 20000 "segment s%d = $link"
    echo 'segment last = s20000 show all = voix for length(last)'
  } > chain
  echo 'show all = voix' | expect_exit 0 compile
  mv out expected
  for reorder in cat tac sort; do
    $reorder chain | expect_exit 0 compile
    cmp expected out
  done
done

echo 'a long ring of lengths'
{
  repeat 100000 'segment s%d = voix for length(s%d)'
  echo 'segment s0 = voix for length(s100000) show all = voix'
} | expect_exit 1 compile
expect_text err 'these lengths depend on each other'

echo 'each way to nest far too deep'
{ echo 'show all = voix'; repeat 200000 'from 0s'; } | expect_too_deep
{ echo 'show all ='; repeat 200000 'sequence {'; } | expect_too_deep
{ repeat 20000 'segment s%d = s%d'; echo 'show s0 = voix'; } | expect_too_deep
