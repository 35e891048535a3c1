# Notes

## Open questions
- SPEC.md gives no input or output format. README.md describes the ones chosen. Does the station's
  playout system need another? Keywords and messages are in English, and names may be in French.
- When a loop is told to last as long as the overlay that it's in, and a voice is there too, do
  their lengths "depend only on each other"? Any length from the voice's upward would fit, so it's
  rejected. A loop that's given no length ends with the voice.
- Should a trim past the end, or a fade longer than what it fades, be shortened to fit? It's
  rejected, since the mistake would otherwise first be noticed on air.

## Rules that must always hold
1. No excerpt reaches outside its recording.
2. At every millisecond, the list plays what I described: nothing is lost, doubled or moved.
3. When I trim through a fade, what's left keeps its part of the curve. It never starts again or
   gets steeper.
4. Music that loops beneath a voice has no gaps, and stops just when the voice does.
5. No time is ever rounded.
6. Segments whose lengths depend only on each other are rejected. No length is guessed.
