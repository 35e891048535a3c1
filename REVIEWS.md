# Reviews

## 2027-01-08, at 3452e75

I found no wrong list and no panic. There are two bugs, and both need a script of thousands of lines.

### Bugs

**1. A long music bed takes gigabytes, though nearly all of it is trimmed away.** This puts the first
few seconds of a rotation of 2,000 tracks beneath each of 10,000 links:

```sh
{
  echo 'recording v = "v.wav" 20s recording t = "t.wav" 3min segment lit = sequence { t'
  seq 1999 | sed 's/.*/crossfade 2s t/'
  echo '} looped show s = sequence {'
  seq 4001 14000 | sed 's/.*/overlay { v for &ms, lit }/'
  echo '}'
} | tmp/main
```

- *Right:* 20,000 excerpts in tens of megabytes. NOTES.md says that an excerpt takes about 600 bytes,
  and that what's trimmed away or muted isn't worked through. Written as `segment rot = sequence { … }`
  and `segment lit = rot looped`, the same show gives the same bytes in 0.1 s and 24 MB.
- *Seen:* the right list, in 5 s and 3.7 GB. It takes as much with `volume 0%` after `looped`. With
  2,000 links it takes 750 MB, and with 500 tracks and 1,000 links, 94 MB.

**2. Moving the show to the top gets a long chain of lengths rejected.** This one is minor.

```sh
{
  echo 'show s = s4001 recording s0 = "v.wav" 20s'
  seq 4001 | awk '{ print "segment s" $1 " = s0 for length(s" $1 - 1 ")" }'
} | tmp/main
```

- *Right:* one excerpt of 20 s, which is what it prints when `show s = s4001` comes last. README.md
  allows definitions in any order. NOTES.md only limits a chain in which each segment takes the length
  of a later one, and here each takes that of an earlier one.
- *Seen:* `the script nests more than 4,000 levels deep`, and exit code 1.

### For the owner to decide

NOTES.md describes each of these, and each could hurt a user.

- **Music that's ducked to 0% throughout is still cued.** With a 20 s `v` and a 15 s `t`,
  `overlay { v, t looped duck 0% down 1s up 1s }` lists two excerpts of `t`, each with `× volume 0%`
  from its start to its end. The ticket's words would leave them out. This is the open question.
- **A very short loop can use up the memory, with no warning.** An hour of a 1 ms loop takes 1 GB.
  Muting it doesn't always help: as a duck's voice, a day of it takes 1.3 GB. A day of a muted 1 s
  stand-in is instant.
- **A file that's spelled two ways can have two durations.** `"a.wav" 5s` and `"./a.wav" 9s` are
  accepted together, and the list then plays that file from 6 s to 9 s. The ticket on ducking settled
  that names are compared as spelled.

### What I tried

- 60,000 random scripts, against a new model written for this review. They had every edit, ducks,
  muting, flexible segments and lengths that refer to themselves, with the definitions shuffled. The
  table or the JSON matched for the 32,468 that were accepted, and both rejected the rest.
- The given cases. All match, except the old example that the ticket on muting replaces.
- Odd times, percentages, names, file names, line ends and options, and the limits of each number.
- A script cut short at every byte, given twice, reached through a link or a pipe, and the program's
  own output as its input. Output that's full or closed.
- 100,000 layers with tied starts and a third of them muted, 200,000 recordings, 3 million edits,
  10,000 ducked layers, and nesting near the limit. 50,000 cuts of a sequence of 50,000 items took
  4 s, and a week of separately ducked tracks under a muted 1 s loop took 5 s.
