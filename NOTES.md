# Notes

## Open questions
- SPEC.md gives no input or output format. README.md describes the ones chosen. Does the station's
  playout system need another? Keywords and messages are in English, and names may be in French.
- When a loop is told to last as long as the overlay that it's in, and a voice is there too, do
  their lengths "depend only on each other"? Any length from the voice's upward would fit, so it's
  rejected. A loop that's given no length ends with the voice.
- Should a trim past the end, or a fade longer than what it fades, be shortened to fit? It's
  rejected, since the mistake would otherwise first be noticed on air.
- Are `"é.wav"`, `"./é.wav"` and the same name with its accent typed separately one file? That depends
  on the playout system, so they count as three. If they are one, and are declared with different
  durations, an excerpt can run past the file's real end with no warning.
- Should a script be refused above some size of list, or amount of work? None is. So a 1 ms loop takes
  1 GB for each hour. Segments that each play the one before twice can double the work at each level,
  even if they list nothing: 40 levels of silence would take hours.

## Rules that must always hold
1. No excerpt reaches outside its recording.
2. At every millisecond, the list plays what I described: nothing is lost, doubled or moved.
3. When I trim through a fade, what's left keeps its part of the curve. It never starts again or
   gets steeper.
4. Music that loops beneath a voice has no gaps, and stops just when the voice does.
5. No time is ever rounded.
6. Segments whose lengths depend only on each other are rejected. No length is guessed.

## Other rules
- Only one mistake is reported, and it may not be the earliest in the script.
- Every segment is checked, even if the show doesn't use it. A flexible one is checked at each length
  that it's used at. If nothing uses it, it's checked at half the longest time, about 142,000 years.
- A segment can't contain itself, even in a part that's trimmed away.
- A part can use the `length` of the segment that it's in, as long as it doesn't decide that length.
  One that cancels out still counts, so x can't be `a from length(x) to length(x) + 5s`.
- Something flexible can't be looped or have its `length` taken.
- A crossfade can't be longer than either neighbor, and fades only those two. Fades may overlap, and
  then they multiply.
- Something that lasts no time is allowed and adds no excerpt, but can't be looped.
- An excerpt at `volume 0%` is still listed, and a volume may be over 100%.
- Excerpts that start together are listed in the order that they were written in. Adjacent excerpts
  are never merged.
- A file name is passed on as it's written, except that the table shows a control character as �, and
  leaves out marks of text direction. Two recordings that spell it the same way must declare the same
  duration.
- A line ends at LF, CR LF, CR or any other line break of Unicode's (VT, FF, NEL, LS and PS). So does
  a comment, and a file name can't hold one.
- Keywords can't be names, including `silence`, `sequence` and `volume`.
- A time is at most 2^53 − 1 ms, which any JSON reader keeps exact. Edits, groups and names may nest
  4,000 levels deep, so that the stack can't run out. So may a chain of segments that each take the
  `length` of one that's defined later.
- The list has no limit, but is built in memory, at about 600 bytes for an excerpt with one curve.
