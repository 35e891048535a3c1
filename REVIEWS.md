# Reviews

## 2027-01-08, at 3452e75

I found no wrong list and no panic. There are two bugs, and both need a script of thousands of lines.

### Bugs

**1. A long music bed takes gigabytes, though nearly all of it is trimmed away.** This puts the first
few seconds of a rotation of 2,000 tracks beneath each of 10,000 links:

```sh
{
  echo 'recording v = "v.wav" 20s recording t = "t.wav" 3min segment lit = sequence { t'
  seq 1999 | sed 's/.*/crossfade 2s t/'
  echo '} looped show s = sequence {'
  seq 4001 14000 | sed 's/.*/overlay { v for &ms, lit }/'
  echo '}'
} | tmp/main
```

- *Right:* 20,000 excerpts in tens of megabytes. NOTES.md says that an excerpt takes about 600 bytes,
  and that what's trimmed away or muted isn't worked through. Written as `segment rot = sequence { … }`
  and `segment lit = rot looped`, the same show gives the same bytes in 0.1 s and 24 MB.
- *Seen:* the right list, in 5 s and 3.7 GB. It takes as much with `volume 0%` after `looped`. With
  2,000 links it takes 750 MB, and with 500 tracks and 1,000 links, 94 MB.

**2. Moving the show to the top gets a long chain of lengths rejected.** This one is minor.

```sh
{
  echo 'show s = s4001 recording s0 = "v.wav" 20s'
  seq 4001 | awk '{ print "segment s" $1 " = s0 for length(s" $1 - 1 ")" }'
} | tmp/main
```

- *Right:* one excerpt of 20 s, which is what it prints when `show s = s4001` comes last. README.md
  allows definitions in any order. NOTES.md only limits a chain in which each segment takes the length
  of a later one, and here each takes that of an earlier one.
- *Seen:* `the script nests more than 4,000 levels deep`, and exit code 1.

### For the owner to decide

NOTES.md describes each of these, and each could hurt a user.

- **Music that's ducked to 0% throughout is still cued.** With a 20 s `v` and a 15 s `t`,
  `overlay { v, t looped duck 0% down 1s up 1s }` lists two excerpts of `t`, each with `× volume 0%`
  from its start to its end. The ticket's words would leave them out. This is the open question.
- **A very short loop can use up the memory, with no warning.** An hour of a 1 ms loop takes 1 GB.
  Muting it doesn't always help: as a duck's voice, a day of it takes 1.3 GB. A day of a muted 1 s
  stand-in is instant.
- **A file that's spelled two ways can have two durations.** `"a.wav" 5s` and `"./a.wav" 9s` are
  accepted together, and the list then plays that file from 6 s to 9 s. The ticket on ducking settled
  that names are compared as spelled.

### What I tried

- 60,000 random scripts, against a new model written for this review. They had every edit, ducks,
  muting, flexible segments and lengths that refer to themselves, with the definitions shuffled. The
  table or the JSON matched for the 32,468 that were accepted, and both rejected the rest.
- The given cases. All match, except the old example that the ticket on muting replaces.
- Odd times, percentages, names, file names, line ends and options, and the limits of each number.
- A script cut short at every byte, given twice, reached through a link or a pipe, and the program's
  own output as its input. Output that's full or closed.
- 100,000 layers with tied starts and a third of them muted, 200,000 recordings, 3 million edits,
  10,000 ducked layers, and nesting near the limit. 50,000 cuts of a sequence of 50,000 items took
  4 s, and a week of separately ducked tracks under a muted 1 s loop took 5 s.

## 2027-01-08, second review, at 8a86429

I found no wrong list and no panic. There's one new bug, which needs a script of thousands of lines.
No code has changed since the review above, so its two bugs are still open.

### Bugs

**1. Short cuts of a long ducked show are slow, though nearly all of it is trimmed away.** This loops
one second of the ducking ticket's day of 10,000 links:

```sh
links() {
  echo 'recording v = "v.wav" 4s recording t = "t.wav" 30s segment all = overlay { sequence {'
  seq "$1" | sed 's/.*/silence for 4640ms, v/'
  echo '} t looped duck 25% down 1s up 2s }'
}
{ links 10000; echo 'show s = all from 8640ms for 1s looped for 24h'; } | tmp/main
```

And this shortens every link of a week:

```sh
{
  links 70000; echo 'show s = sequence {'
  seq 0 8640 604791360 | sed 's/.*/all from &ms for 8s/'; echo '}'
} | tmp/main
```

- *Right:* under a second each. The ticket and NOTES.md say that what's trimmed away isn't worked
  through, beyond a duck's two times, which come to 3 s here. With `links 2`, the first gives the same
  bytes in 0.2 s. With the links written as one loop, the second gives the same bytes in 0.4 s.
- *Seen:* those lists, in 12 s and 80 s. Without its duck, the first still takes 3 s. Shortening the
  links of one day takes just 1 s. This isn't among README.md's known exceptions.

### For the owner to decide

Here `v` lasts 20 s, `t` 15 s and `j` 6 s.

- **Music drops with no ramp where a ducked overlay repeats.** In
  `overlay { sequence { v, silence for 3s }, t looped duck 25% down 1s up 1s } looped for 30s`, it goes
  from full to 25% at once at 0:23. The ticket asks for each repeat to be the same, but also says that
  the gain never moves faster than its ramps.
- **Two crossfades can bury the item between them, with no warning.** In
  `sequence { v, crossfade 6s, j, crossfade 6s, v }`, the two voices talk over each other for 6 s, and
  the jingle never gets above 25%. NOTES.md lets fades overlap.
- **A message can ask for a length that's still too short.**
  `sequence { v, crossfade 5s, j looped, crossfade 5s, j } for 10s` is told that it "needs at least
  0:16.000". It's then rejected at 16 s and at 20 s, and accepted at 21 s.
- **A chain of lengths can be rejected well short of 4,000 segments.** If each is
  `v for length(NEXT) fade in 1s fade out 1s volume 50%`, with NEXT defined later, 1,000 are accepted
  and 1,001 are too deep. NOTES.md doesn't say that edits count toward that chain.

### What I tried

- 10,000 random scripts, up to eight groups and trims deep, and built to be correct. All were accepted,
  and each gave the expected list when its segments were written out in place, its times were scaled
  up, or a cut of it was moved or looped out to the longest time.
- The same scripts through builds from before ducking (4e4af26) and before muting (58e40f2). Ducking
  only added curves, and muting only removed what was muted. For 40,000 copies with one word changed,
  the build from before muting rejected the same ones, with the same messages.
- Every character that a file name can hold, at its start, middle and end. The JSON kept them all. The
  table also shows � for nine direction controls and 128 private-use characters, which seems harmless.
- Input and output that stall for two minutes, non-blocking pipes, a terminal as input, signals while
  reading and writing, a file size limit, a small stack, a script with a Latin-1 name, and UTF-16.
- A million excerpts, which took the memory that NOTES.md says, and a table and JSON of over 2 GB each.
