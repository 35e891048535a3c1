#!/bin/sh
# Checks that the built program lists long shows quickly, and spends little on what it doesn't list.
# Each limit on processor time is many times what's needed, so that a slow machine still passes.
set -eu
. "$(dirname "$0")/helpers.sh"

compile_within() { (ulimit -c 0; ulimit -t "$1"; compile); }

# list_within SECONDS FILE compiles standard input, and saves its list in the file.
list_within() {
  expect_exit 0 compile_within "$1"
  [ "$2" = out ] || mv out "$2"
}

tracks=$(repeat 1999 't crossfade 2s'; echo t)

# A show that uses `lit` at 10,000 lengths.
links_over_lit() {
  echo 'show s = sequence {'; seq 4001 14000 | sed 's/.*/overlay { v for &ms, lit }/'; echo '}'
}

echo 'a long music bed costs no more than if its tracks were a segment of their own'
{
  echo "segment rotation = sequence { $tracks } segment lit = rotation looped"; links_over_lit
} | list_within 2 expected
{ echo "segment lit = sequence { $tracks } looped"; links_over_lit; } | list_within 2 out
cmp expected out

# These beds are muted, so all that they cost is being assembled.
{ echo 'segment lit = silence'; links_over_lit; } | list_within 2 voices

layers=$(repeat 2000 't fade in 1s fade out 1s volume 50%%')
edits=$(repeat 2000 'from 1ms')

# Puts each kind of long fixed part between BEFORE and AFTER, in a flexible segment.
expect_cheap_between() {
  for part in "sequence { $tracks }" "overlay { $layers }" "t $edits"; do
    echo "a fixed part isn't built for each length of: $1 ${part%% *} … $2"
    { echo "segment lit = $1 $part $2 volume 0%"; links_over_lit; } | list_within 2 out
    cmp voices out
  done
}

expect_cheap_between '' 'looped from 1s fade in 1s fade out 2s'
expect_cheap_between 'overlay { silence,' 'looped duck 25% down 1s up 1s }'
expect_cheap_between 'sequence { v for 1s, crossfade 1s,' 'looped }'
expect_cheap_between 'sequence {' 'for 2s, crossfade 1s, t looped }'
expect_cheap_between 'sequence { silence,' 'for 2s }'
expect_cheap_between 'overlay { sequence {' 'silence } from 100h }'

echo "nor are a flexible sequence's own items, on either side of the flexible one"
{
  echo "segment lit = sequence { t looped, crossfade 2s, t } from 200h"; links_over_lit
} | list_within 2 expected
{
  echo "segment lit = sequence { $tracks, crossfade 2s, t looped, crossfade 2s, $tracks } from 200h"
  links_over_lit
} | list_within 2 out
cmp expected out

ducked='t looped duck 25% down 1s up 2s'
link='silence for 4640ms, v for 4s'

# Defines `all` as COUNT links over a ducked loop, written out or as one loop.
all_written_out() { echo "segment all = overlay { sequence { $(repeat "$1" "$link") } $ducked }"; }
all_looped() {
  echo "segment all = overlay { sequence { $link } looped for $(($1 * 8640))ms $ducked }"
}

first_8s_of_each_link() {
  echo 'show s = sequence {'; seq 0 8640 604791360 | sed 's/.*/all from &ms for 8s/'; echo '}'
}

echo "each of a week's links is shortened"
{ all_looped 70000; first_8s_of_each_link; } | list_within 10 expected
{ all_written_out 70000; first_8s_of_each_link; } | list_within 10 out
cmp expected out

echo 'one second of a day is looped for a day'
show='show s = all from 8640ms for 1s looped for 24h'
{ all_looped 10000; echo "$show"; } | list_within 3 expected
{ all_written_out 10000; echo "$show"; } | list_within 3 out
cmp expected out

# Loops a glimpse of the start, the middle and the end of SEGMENT, which plays `long`. That has to
# give the same list, about as quickly, whether `long` has 10,000 seconds or 100,000.
expect_quick_glimpses() {
  for from in 0s '5000s + 750ms' 'length(long) - 5000s + 750ms' 'length(long) - 1ms'; do
    echo "100,000 glimpses from $from of: $1"
    for seconds in 10000 100000; do
      {
        echo "segment long = sequence { $(repeat $seconds 'word pause') word }"
        echo 'segment word = v for 500ms segment pause = silence for 500ms'
        echo "show s = $1 from $from for 1ms looped for 100s"
      } | list_within 5 "list$seconds"
    done
    cmp list10000 list100000
  done
}

expect_quick_glimpses 'long'
expect_quick_glimpses 'overlay { long, t for 1s looped duck 25% down 1h up 1h }'
expect_quick_glimpses 'overlay { long volume 0%, long duck 25% down 100ms up 400ms }'

echo 'a muted stand-in loops a millisecond for 1,000 hours'
under='volume 0%, m duck 25% down 1s up 1s'
echo "show s = overlay { m $under }" | list_within 1 expected
echo "show s = overlay { v for 1ms looped for 1000h $under }" | list_within 1 out
cmp expected out

echo 'and so do 33 loops inside each other, each of which starts partway through the last'
{
  echo 'show s = overlay { v for 2ms'
  for power in $(seq 2 34); do echo "looped from 1ms for $((1 << power))ms"; done
  echo "for 1000h $under }"
} | list_within 1 out
cmp expected out

echo "the work doesn't double at each of 100 loops with pauses, inside each other"
{
  echo 'show s = overlay { sequence { v for 1ms, silence for 1min }'
  repeat 100 'looped for 2min + %dms'; echo "$under }"
} | list_within 1 out
expect_curves 3 'volume 25%'

echo 'three weeks of voices over music, crossfaded'
{
  echo 'segment lit = tapis looped volume 25% fade in 2s fade out 3s'
  repeat 20000 'segment s%d = overlay { voix, lit }'
  echo 'show all = sequence { voix'
  repeat 20000 'crossfade 1s s%d'
  echo '}'
} | list_within 10 out
expect_excerpts 100001

echo 'one minute from the end of a billion excerpts'
{
  echo 'segment s0 = tapis'
  repeat 30 'segment s%d = sequence { s%d, s%d }'
  echo 'show all = s30 from length(s30) - 1min'
} | list_within 10 out
expect_excerpts 2

echo 'a day of 10,000 links over one ducked loop'
{
  echo 'show all = overlay { sequence {'
  repeat 10000 'silence for 2s, voix for 4s, silence for 2640ms'
  echo '} tapis for 1080ms looped duck 25% down 920ms up 1560ms }'
} | list_within 10 out
expect_excerpts 90000
# Each link lasts 8 repeats. It falls during one of them, is low in five, and rises during two.
expect_curves 10000 'linear fade from 1 to'
expect_curves 50000 'volume 25%'
expect_curves 30000 'linear fade'

echo 'many glimpses of a ducked loop, each with hours of a busy voice trimmed away on both sides'
{
  echo 'segment years = overlay { voix for 1ms looped, tapis looped duck 25% down 1h up 1h }'
  echo 'show all = years for 100000h from 50000h for 1ms looped for 10s'
} | list_within 10 out
expect_excerpts 20000
expect_curves 10000 'volume 25%'

echo 'a duck under a voice that is silent for years'
{
  echo 'recording long = "long.wav" 100000h'
  echo 'show all = overlay { silence for 1ms looped, long duck 0% down 1h up 1h } from 50000h'
} | list_within 10 out
expect_excerpts 1
expect_curves 0 ''

echo 'a duck under the end of a billion excerpts'
{
  echo 'segment s0 = voix for 1ms'
  repeat 30 'segment s%d = sequence { s%d, s%d }'
  echo 'show all = overlay { s30, tapis looped duck 0% down 1h up 1h } from length(s30) - 1ms'
} | list_within 10 out
expect_excerpts 2
expect_curves 1 'volume 0%'

echo 'a day of 10,000 muted stand-ins over one ducked recording'
{
  echo 'recording long = "long.wav" 24h show all = overlay { sequence {'
  repeat 10000 'silence for 2s, voix for 100ms looped for 4s volume 0%%, silence for 2640ms'
  echo '} long duck 25% down 1s up 2s }'
} | list_within 10 out
expect_excerpts 1
expect_curves 10000 'volume 25%'

echo 'a billion muted excerpts, and a muted millisecond that loops for years'
{
  echo 'segment s0 = tapis'
  repeat 30 'segment s%d = sequence { s%d, s%d }'
  echo 'show all = sequence { s30 volume 0%, voix for 1ms volume 0% looped for 100000h, voix }'
} | list_within 10 out
expect_excerpts 1
