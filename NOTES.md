# Notes

## Open questions
None.

## Rules that must always hold
1. No excerpt reaches outside its recording.
2. At every millisecond, the list plays what I described: nothing is lost, doubled or moved.
3. When I trim through a fade, what's left keeps its part of the curve. It never starts again or
   gets steeper.
4. Music that loops beneath a voice has no gaps, and stops just when the voice does.
5. No time is ever rounded.
6. Segments whose lengths depend only on each other are rejected. No length is guessed.
7. Whenever the voice is on, a duck's gain is exactly its percentage. It's never below that or above
   full, and never moves faster than its ramps, however the show is trimmed. Where a ducked overlay
   repeats, the join is a cut, and the gain may jump there.
8. Ducking changes only volume. With each `duck` taken out, the list has the same excerpts, times and
   offsets, and all its other curves.
9. Nothing that can be heard is left out.
10. Leaving out what's muted changes no other excerpt's times, offset or curves, nor their order.
11. A sequence fits the length that it's said to need, and not a millisecond less.
12. Reordering definitions changes neither whether a script is accepted nor its list.

## Other rules
- The formats in README.md are the ones that the station uses. Keywords and messages are in English,
  and names may be in French.
- A loop that's told to last as long as the overlay that it's in is rejected, even beneath a voice.
- A trim past the end, or a fade longer than what it fades, is rejected and never shortened to fit.
  Only a duck's ramps are cut to fit.
- A sequence that has no room for its fixed items is told the shortest length at which all of it fits,
  or else the mistake that stops it from fitting at any. If there's room for those but not for the
  flexible item, the fade or the inner sequence that doesn't fit is reported.
- Only one mistake is reported, and it may not be the earliest in the script.
- Every segment is checked, even if the show doesn't use it. A flexible one is checked at each length
  that it's used at. If nothing uses it, it's checked at half the longest time, about 142,000 years.
- A segment can't contain itself, even in a part that's trimmed away.
- A part can use the `length` of the segment that it's in, as long as it doesn't decide that length.
  One that cancels out still counts, so x can't be `a from length(x) to length(x) + 5s`.
- Something flexible can't be looped or have its `length` taken.
- A crossfade can't be longer than either neighbor, and fades only those two. Fades and crossfades may
  overlap, and then they multiply.
- Something that lasts no time is allowed and adds no excerpt, but can't be looped.
- An excerpt is muted if `volume 0%` is on it or on anything around it, whatever its other volumes.
  It's left out of the list with all of its curves, but keeps its time, is still voice to a duck, and
  is still checked. One that's only quiet, faded or ducked stays.
- A volume may be over 100%.
- Excerpts that start together are listed in the order that they were written in. Adjacent excerpts
  are never merged.
- A file name is passed on as it's written, except that the table shows a control character as �, and
  leaves out marks of text direction. Two recordings that spell it the same way must declare the same
  duration. Names are compared as spelled, so `"é.wav"`, `"./é.wav"` and the same name with its accent
  typed separately are three files.
- A line ends at LF, CR LF, CR or any other line break of Unicode's (VT, FF, NEL, LS and PS). So does
  a comment, and a file name can't hold one.
- Keywords can't be names, including `silence`, `sequence`, `volume` and `duck`. `down` and `up` can.
- A duck's times decide no length, so they may use the `length` of the segment that they're in.
- A ducked layer is voice to an overlay further out, if it's inside a layer of that one that doesn't
  duck.
- The silence before the first voice or after the last isn't a pause, however short it is.
- A time is at most 2^53 − 1 ms, which any JSON reader keeps exact. Edits, groups and names may nest
  4,000 levels deep, so that the stack can't run out. A chain of segments that each take another's
  `length` has no limit.
- Size and work have no limit. The list is built in memory, at about 600 bytes for an excerpt with one
  curve, so a 1 ms loop takes 1 GB for each hour. Segments that each play the one before twice can
  double the work at each level, even if they list nothing.
- A flexible segment's fixed parts are built once, however many lengths it's used at. Only its
  flexible parts and their edits cost time and memory at each length.
- What's trimmed away or never used isn't worked through. But a duck looks for the nearest voice on
  each side of a trim, as far as its two times added together, and a cut of an overlay may look at
  each of its layers.
- What's muted isn't worked through either, except as a duck's voice. README.md says what that costs.
