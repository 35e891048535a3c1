// Works out a duck's curves from when its voice is on. That's left until flattening, so that it's
// only done for the part that's played.
import ./clips { Clip }
import ./curves { Curve, Direction, Duck, DuckTime, Effect, Fade }
import ./envelope { Envelope }
import ./voice { Span }
import ./window { Window }

// Returns the curves that a window onto the ducked layer shows.
pub fn envelope_of(duck: Duck, speaker: Clip, window: Window) -> Envelope {
  // Voice that's further away than this can neither hold the gain low nor start a ramp.
  reach = duck.down + duck.up
  spans = voice.spans(speaker, Span { start: window.offset, end: window.end_offset() }, reach)

  var shown = List<Curve>()
  for low in low_stretches(spans, reach) { add_dip(edit shown, duck, low, window) }
  Envelope(shown)
}

// Joins the spans that touch, or have less than `shortest_pause` between them.
fn low_stretches(spans: [Span], shortest_pause: Int) -> List<Span> {
  var stretches = List<Span>()
  for span in spans {
    if edit stretches.last() is some(last) and span.start - last.end < max(shortest_pause, 1) {
      last.end = max(last.end, span.end)
    } else {
      stretches.push(span)
    }
  }

  stretches
}

// Adds what the window shows of a low stretch, and of the ramp on each side of it.
fn add_dip(edit shown: List<Curve>, duck: Duck, low: Span, window: Window) {
  if window.onto_part(low.start - duck.down, duck.down) is some(visible) {
    shown.push(Curve { effect: ramp(duck, :falling, duck.down), window: visible })
  }

  // As with any volume, its offsets are the layer's. Its start may be too far back to look for.
  if window.onto_part(low.start, low.end - low.start) is some(visible) {
    shown.push(Curve { effect: :volume(duck.percent), window: visible.onto_source(low.start) })
  }

  if window.onto_part(low.end, duck.up) is some(visible) {
    shown.push(Curve { effect: ramp(duck, :rising, duck.up), window: visible })
  }
}

fn ramp(duck: Duck, direction: Direction, length: DuckTime) -> Effect {
  :fade(Fade { direction, shape: :linear, length, floor: duck.percent })
}
