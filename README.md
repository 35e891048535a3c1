# Radio Edits to Playlists

`playout` is for the producers of a French streaming station, who put shows together from segments
that are themselves edits of other recordings. You describe a show in a short script: what follows
what, where it's trimmed and faded, and which music loops beneath a voice until it ends.

A playout system can't follow edits of edits, and working them out by hand is easy to get wrong. So
`playout` turns the script into a flat list, which says when to start each original recording, how far
into it, and with which volume curves. It goes by the durations that the script declares, and never
opens an audio file.

## Listing a show

This is the script in examples/matinale.radio. A jingle crossfades into an editorial, which is read
over quiet music.

```
recording jingle = "habillage/jingle.wav" 6s
recording voix = "voix/édito.wav" 1:12.500
recording tapis = "musique/tapis.flac" 30s

# This has no length of its own, so it fits whatever it's put beneath.
segment lit = tapis looped volume 25% fade out 6s

segment édito = overlay { voix from 4s to 1:08, lit }

show matinale = sequence {
  jingle
  crossfade 1.5s equal-power
  édito to length(édito) - 2s  # This cuts through the music's fade.
}
```

Run these commands from the top of this repository, to build the program and list that show:

    stet build -o tmp/playout
    tmp/playout examples/matinale.radio

The second prints this table. Each row that names a file is an excerpt, which plays from START to END
in the show, beginning at OFFSET in its recording. The rows below it are its volume curves.

```
matinale lasts 1:06.500
   START       END    OFFSET  SOURCE
0:00.000  0:06.000  0:00.000  habillage/jingle.wav
0:04.500  0:06.000              × equal-power fade from 1 to 0
0:04.500  1:06.500  0:04.000  voix/édito.wav
0:04.500  0:06.000              × equal-power fade from 0 to 1
0:04.500  0:34.500  0:00.000  musique/tapis.flac
0:04.500  0:06.000              × equal-power fade from 0 to 1
0:04.500  0:34.500              × volume 25%
0:34.500  1:04.500  0:00.000  musique/tapis.flac
1:02.500  1:04.500              × linear fade from 1 to 2/3
0:34.500  1:04.500              × volume 25%
1:04.500  1:06.500  0:00.000  musique/tapis.flac
1:04.500  1:06.500              × linear fade from 2/3 to 1/3
1:04.500  1:06.500              × volume 25%
```

You can also write the list as JSON for a playout system, or list one segment in place of the show:

    tmp/playout --json examples/matinale.radio
    tmp/playout --segment édito examples/matinale.radio

With no file, the program reads standard input. If the script has a mistake, it says what's wrong,
prints no list and exits with 1. It exits with 2 for a wrong option or a script that can't be read as
UTF-8, and with 3 if its output is lost.

## Scripts

A script has these definitions, in any order. Line breaks mean nothing, commas between items are
optional, and `#` begins a comment, which runs to the end of its line. A name is a letter, and then
letters, digits, `_` or `-`. Names may be in French, while keywords and messages are in English.

| Definition | |
|-|-|
| `recording NAME = "FILE" DURATION` | An original recording. |
| `segment NAME = …` | An edit, which other segments can use. |
| `show NAME = …` | The one segment that's compiled. |

| What to play | |
|-|-|
| `NAME` | A recording or a segment. |
| `silence` | Nothing, for as long as is needed. |
| `sequence { A, B }` | One after another. |
| `sequence { A, crossfade TIME, B }` | B starts TIME early, and fades in as A fades out. |
| `overlay { A, B }` | All starting together, until the longest ends. |

Any of those can be followed by edits, which apply from left to right. So `a fade in 4s from 1s`
starts a quarter of the way up its fade, while `a from 1s fade in 4s` starts from silence.

| Edit | |
|-|-|
| `from TIME`, `to TIME`, `from TIME to TIME` | An excerpt. Both times count from the same beginning. |
| `for TIME` | The first TIME of it, as in `a from 10s for 5s` or `silence for 2s`. |
| `looped` | Repeated for as long as is needed. The last repeat is cut short. |
| `fade in TIME`, `fade out TIME` | A fade at its beginning or its end. |
| `volume 25%` | A constant gain, in whole percent. `volume 0%` [mutes](#whats-left-out). |

A fade or a crossfade is `linear`, unless its time is followed by `equal-power`.

A time is written `250ms`, `1.5s`, `1,5s`, `2min`, `1h`, `3:12.500` or `1:00:00`. Apart from a
recording's duration, it can also add and subtract lengths, as in `length(voix) - 2s`.

### Flexible lengths

A loop or a silence is *flexible*: it has no length of its own. So is a sequence with a flexible
item, an overlay of only flexible layers, and an edit of any of them that has no `to` or `for`.

- In an overlay, flexible layers last as long as the longest fixed one.
- `to` and `for` say where something flexible ends, so its fade out finishes there.
- In a sequence, the one flexible item takes what the others leave. So
  `sequence { journal, tapis looped, jingle } for 1h` fills the hour exactly.

A script is rejected if nothing settles a length: two loops that are only overlaid on each other,
two flexible items in one sequence, or segments that each need the other's `length`. A chain of
lengths that isn't circular may be as long as you like. If a sequence is told that it "needs at least"
some time, that's the shortest at which all of it fits.

### Ducking

A layer of an overlay may end with `duck PERCENT down TIME up TIME`. It's then full in the intro, low
while someone speaks, and back up in the pauses.

```
recording voix = "voix.wav" 20s
recording tapis = "tapis.flac" 15s

show édito = overlay {
  sequence { silence for 5s, voix, silence for 4s }
  tapis looped fade out 3s duck 25% down 1s up 2s
}
```

```
édito lasts 0:29.000
   START       END    OFFSET  SOURCE
0:00.000  0:15.000  0:00.000  tapis.flac
0:04.000  0:05.000              × linear fade from 1 to 1/4
0:05.000  0:15.000              × volume 25%
0:05.000  0:25.000  0:00.000  voix.wav
0:15.000  0:29.000  0:00.000  tapis.flac
0:15.000  0:25.000              × volume 25%
0:25.000  0:27.000              × linear fade from 1/4 to 1
0:26.000  0:29.000              × linear fade from 1 to 0
```

PERCENT is whole, from 0% to 99%, and each TIME is from 0 to 1h. The duck comes once, after all of the
layer's edits, directly inside the overlay's braces, and at least one layer mustn't duck. It changes
no length, and the layer stays fixed or flexible as it was.

The *voice* is on whenever a layer of that overlay that doesn't duck plays an excerpt, however deeply
nested, and even at 0%. Silence isn't voice, and ducked layers don't affect each other.

- The layer's gain is PERCENT while the voice is on, and through any pause that's shorter than the two
  times added together.
- It falls linearly over the `down` time, arriving just as such a low stretch starts. It rises over
  the `up` time, from when the stretch ends.
- A ramp that crosses the layer's start or end is cut there, and keeps its slope.
- A flexible overlay knows of no voice past the length that it's given.
- Edits around the overlay work on the result. A trim keeps what's left of each ramp, even if it
  removes the voice that caused it. Each repeat of a looped overlay is the same, and ducks in nested
  overlays multiply.
- Where a ducked overlay repeats, the join is a cut, and the gain may jump there. Looping the voice
  inside the overlay gives a ramp instead, as in
  `overlay { sequence { voix, silence for 3s } looped, tapis looped duck 25% down 1s up 1s } for 30s`.

## The list

Excerpts are in order of their start times. An excerpt's gain is the product of its curves. A curve's
times are times in the show, from its start up to but not including its end, and outside them its
gain is 1. Within them, a fade's *level* moves steadily from one exact fraction to another. A linear
fade's gain is its level, and an equal-power fade's is sin(level × 90°).

| In JSON | Fields |
|-|-|
| the list | `name`, `length_ms`, `excerpts` |
| an excerpt | `start_ms`, `length_ms`, `recording`, `file`, `offset_ms`, `curves` |
| a curve of `"type":"volume"` | `start_ms`, `length_ms`, `percent` |
| a curve of `"type":"fade"` | `start_ms`, `length_ms`, `shape`, and the levels `from` and `to`, each to be divided by `out_of` |

Ducking splits no excerpt. Each low stretch is one volume curve on each excerpt that it meets, and
each ramp is a linear fade whose `out_of` is 100 times its whole time in milliseconds. So
`25% down 1s` goes from 100000 to 25000 out of 100000, and a ramp of no time has no curve. A duck's
curves are in time order, after those from outside its overlay, and before the layer's own.

### What's left out

An excerpt is *muted* if `volume 0%` is on its recording or on anything around it. It's left out of
the table and the JSON with all of its curves, and no other volume brings it back.

- What's muted keeps its time, so nothing moves up, and a neighbor keeps its own side of a crossfade.
  If nothing is left, the list is that of a silence of the same length.
- It's still voice, so music ducks under a muted stand-in. It's still checked for mistakes too.
- An excerpt that's only quiet stays, even at 1% of 1%. So does one that fades from or to silence.
- A duck never changes which excerpts are listed, so one stays even if a `duck 0%` holds it at 0% from
  its start to its end.

## Time and memory

The program sets no limit on the size of a list or the work that a script asks for. In general, you
pay for what's listed. What's trimmed away, muted or never used isn't worked through, and a flexible
segment's fixed parts are built once, however many lengths it's used at. These things can be costly:

- **A long list.** It's built in memory, at about 600 bytes for an excerpt with one curve. So a 1 ms
  loop takes 1 GB for each hour.
- **A duck's voice, even if it's muted.** A loop without pauses costs no more for more repeats, but
  any other voice takes about 16 bytes for each excerpt, in each repeat. So 1 ms of voice and 1 ms of
  silence take 30 MB for each hour, and 1,000 hours of them can use up the memory. A duck also looks
  for the nearest voice on each side of a trim, as far as its two times added together.
- **Many cuts of an overlay that has thousands of layers.** Each cut may look at every layer.
- **Thousands of flexible parts that are each used at many lengths.** They and their edits take time
  and memory at each length.
- **Segments that each play the one before twice.** The work can double at each level, even if they
  list nothing.

## What's proved, and what's tested

What's *proved* holds for every input, while what's *tested* has only been tried on examples and
generated scripts. `stet prove` checks the proofs, and `stet test --scripts` runs the tests.

The proofs cover a show's lengths, what each edit does to the sound, and that the list plays the result.
They don't reach all the way back to your script: it's only tested that the edits that get made are the
ones that you wrote. Nor do they limit time or memory, or rule out a crash.

**Lengths** are proved for every script that's accepted. src/timing.stet defines them.

- Each segment lasts as long as its definition comes to, and `length(x)` gives that same length.
  Sums and differences of times are exact.
- A script is rejected if a fixed segment's length depends on itself, directly or through others,
  even if that segment isn't played.
- A flexible part exactly fills the time that it's given, and is never used without one. Beneath a
  voice, it ends just when the longest fixed layer does.

**Each edit** is proved for whatever it's given. src/meaning.stet defines how edits sound.

- A trim is accepted just when it lies inside what it trims, and what it keeps sounds as it did
  before, fades and ducks included.
- A loop repeats without gaps for the length that it's given.
- A fade is accepted just when it fits. A fade or a volume adds its gain to all that's heard, and
  moves nothing.
- An overlay plays each layer once from its start, and lasts as long as the longest.
- A sequence's next item starts just when the others end, or earlier by the length of its crossfade.
  A crossfade fades its two neighbors in step, and nothing else. Both rules also hold when one of the
  items is flexible, whatever length it's given.

**A duck** is proved for any layer and any voice. src/meaning.stet defines its gain.

- It adds that gain to all that's heard of its layer, and changes no time, offset, length or other
  gain.
- Whenever anything of the voice is heard, the gain is exactly PERCENT. It's never below that or above
  full, and from one millisecond to the next it moves no faster than its ramp in that direction.
- When an overlay's layers are ducked, each gets the percentage and times that are written on it, and
  the voice is just the layers that don't duck.

**The list** is proved for any show or segment, however its edits are nested.

- No excerpt reaches outside its recording's declared duration, and no curve outside its excerpt.
- At every millisecond, the list plays all of the show that isn't muted, and nothing else. Each
  recording is at the right offset and the right point of each fade and duck, however it was trimmed.
- Nothing that can be heard is left out: whatever is missing from a millisecond is at volume 0% then.
- The list is in order of start times.
- The JSON states that list exactly. Moving steadily between a curve's printed levels gives the
  original fade's level at each millisecond, however it was trimmed.

**Two things are checked each time that they're used.** The proofs about lengths rely on taking each
definition once, after those that it plays, and the program checks that order. And before it tells you
what a sequence "needs at least", it tries the sequence at that length.

**The rest is only tested.** The tests check these things:

- Scripts, times and the command line are read correctly, and each name finds its definition.
- The list is of the show or segment that you asked for, and is headed by its name and length.
- A correct script is accepted, and a wrong one gets the right message. A sequence fits nothing
  shorter than it's said to need.
- The order of definitions changes neither whether a script is accepted nor its list.
- Flexible segments whose lengths depend on each other are rejected.
- Each edit, sequence and crossfade gets the parts, times, shape and volume that you wrote, and a
  flexible part's fade out finishes at its `to` or `for`. Here the proofs only show that the lengths
  come out right.
- Every overlay that asks for a duck gets one, and plays its ducked layers.
- The list splits its excerpts in the right places, and those that start together are in the right
  order. Ducking splits none, and a low stretch is one curve. Leaving out what's muted splits, joins or
  reorders no other excerpt or curve.
- What's muted is still checked for mistakes.
- What's trimmed away or muted takes [little time](#time-and-memory).
- The table's rows are written correctly. Only its levels are proved: they're the same as the JSON's,
  and are reduced to fractions exactly.

The main test, in src/compiler.tests, compares the table and the JSON of generated scripts, byte for
byte, with those of a separate model that splices tape (src/model/). The scripts use every edit and
ducks, and some have segments that refer to each other or to themselves. The program and the model have
to reject the same scripts.
