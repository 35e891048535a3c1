# Notes

## Open questions
None.

## Rules that must always hold
1. No excerpt reaches outside its recording.
2. At every millisecond, the list plays what I described: nothing is lost, doubled or moved.
3. When I trim through a fade, what's left keeps its part of the curve. It never starts again or
   gets steeper.
4. Music that loops beneath a voice has no gaps, and stops just when the voice does.
5. No time is ever rounded.
6. Segments whose lengths depend only on each other are rejected. No length is guessed.
7. Whenever the voice is on, a duck's gain is exactly its percentage. It's never below that or above
   full, and never moves faster than its ramps, however the show is trimmed. Where a ducked overlay
   repeats, the join is a cut, and the gain may jump there.
8. Ducking changes only volume. With each `duck` taken out, the list has the same excerpts, times and
   offsets, and all its other curves.
9. Nothing that can be heard is left out, and leaving out what's muted changes no other excerpt's
   times, offset or curves, nor their order.
10. A sequence fits the length that it's said to need, and not a millisecond less.
11. Reordering definitions changes neither whether a script is accepted nor its list.

## Other rules

### Reading a script
- A line ends at LF, CR LF, CR or any other line break of Unicode's (VT, FF, NEL, LS and PS). So does
  a comment, and a file name can't hold one.
- Keywords can't be names, including `silence`, `sequence`, `volume` and `duck`. `down` and `up` can.
- Two recordings that spell a file name the same way must declare the same duration. `"é.wav"`,
  `"./é.wav"` and the same name with its accent typed separately are three files.
- A time is at most 2^53 − 1 ms, which any JSON reader keeps exact.
- Edits, groups and names may nest 4,000 levels deep, so that the stack can't run out.

### Lengths
- A segment can't contain itself, even in a part that's trimmed away.
- A part can use the `length` of the segment that it's in, as long as it doesn't decide that length.
  A duck's times never decide one. A loop that's told to last as long as its overlay does, even beneath
  a voice. So does a length that cancels out: x can't be `a from length(x) to length(x) + 5s`.
- Something flexible can't be looped or have its `length` taken.
- Something that lasts no time is allowed and adds no excerpt, but can't be looped.

### Edits
- A trim past the end, a fade longer than what it fades, or a crossfade longer than either neighbor is
  rejected, and never shortened to fit.
- Fades and crossfades may overlap, and then they multiply.
- A volume may be over 100%.
- A ducked layer is voice to an overlay further out, if it's inside a layer of that one that doesn't
  duck.
- To a duck, the silence before the first voice or after the last isn't a pause, however short it is.

### Mistakes
- Every segment is checked, even if the show doesn't use it. A flexible one is checked at each length
  that it's used at. If nothing uses it, it's checked at half the longest time, about 142,000 years.
- Only one mistake is reported, and it may not be the earliest in the script.
- A sequence is only told what it "needs at least" if it has no room for its fixed items. If it would
  fit at no length, it's told why instead. If there's room for those items but not for the flexible
  one, the fade or the inner sequence that doesn't fit is reported.

### The list
- Excerpts that start together are listed in the order that they were written in. Adjacent excerpts
  are never merged.
- A file name is passed on as it's written, except that the table shows a control character as �, and
  leaves out marks of text direction.
