// Works out a duck's curves from when its voice is on. That's left until flattening, so that it's
// only done for the part that's played.
part proofs/ducking

import ./clips { Clip }
import ./curves { Curve, Direction, Duck, DuckTime, Effect, Fade }
import ./envelope { Envelope, are_in_time_order, gains_at }
import ./meaning { Gain, duck_gain, is_low, is_on, latest_voice, next_voice }
import ./voice { Span, covers, covers_nearest }
import ./window { Window }

// Returns the curves that a window onto the ducked layer shows.
pub fn envelope_of(duck: Duck, speaker: Clip, window: Window) -> Envelope {
  // However the layer is trimmed, its gain is what the whole voice calls for.
  claim every time: Int {
    if window.is_on_air(time) {
      gains_at(result.curves.value, time) == duck_gain(duck, speaker, window.offset_at(time))
    }
  }

  view = Span { start: window.offset, end: window.end_offset() }
  lows = low_stretches(duck, speaker, view)
  var shown = List<Curve>()
  for index, low in lows {
    invariant are_in_time_order(shown)
    invariant every curve in shown {
      index > 0 and window.offset_at(curve.window.end()) <= lows[index - 1].end + duck.up
    }

    invariant every time: Int {
      if window.is_on_air(time) {
        gains_at(shown, time) == dips(duck, lows[..index], window.offset_at(time))
      }
    }

    add_dip(edit shown, duck, low, window)
  }

  prove every time: Int {
    if window.is_on_air(time) {
      dips(duck, lows, window.offset_at(time)) == duck_gain(duck, speaker, window.offset_at(time))
    }
  } by {
    dips_make_the_duck(duck, speaker, view, lows, window.offset_at(time))
  }

  Envelope(shown)
}

// Joins the voice's spans wherever they touch, or the pause is too short for both ramps. A stretch
// may be cut short outside the view.
fn low_stretches(duck: Duck, speaker: Clip, view: Span) -> List<Span> {
  claim are_low_stretches(result, duck, speaker, view)

  // Voice that's further from the view than this can neither hold the gain low nor start a ramp.
  both_ramps = duck.down + duck.up
  spans = voice.spans(speaker, view, both_ramps)

  var lows = List<Span>()
  for index, span in spans {
    invariant are_apart(lows, duck)
    invariant every low in lows { is_held_low(low, duck, speaker) }
    invariant every low in lows { index > 0 and low.start <= spans[index - 1].start }
    invariant every done in spans[..index] {
      any low in lows { low.start <= done.start and done.end <= low.end }
    }

    prove every offset in span.start..span.end { is_on(speaker, offset) } by {
      prove covers(spans, offset)
    }

    if edit lows.last() is some(last) and span.start - last.end < max(both_ramps, 1) {
      proof a_short_pause_is_held_low(last, span, duck, speaker)
      last.end = max(last.end, span.end)
    } else {
      lows.push(span)
    }
  }

  prove every offset: Int {
    if covers(spans, offset) { covers(lows, offset) }
  }

  lows
}

// Adds what the window shows of a low stretch, and of the ramp on each side of it.
fn add_dip(edit shown: List<Curve>, duck: Duck, low: Span, window: Window) {
  proved require are_in_time_order(shown)
  proved require every curve in shown {
    window.offset_at(curve.window.end()) <= low.start - duck.down
  }

  claim are_in_time_order(shown)
  claim every curve in shown { window.offset_at(curve.window.end()) <= low.end + duck.up }
  claim every time: Int {
    if window.is_on_air(time) {
      gains_at(shown, time) == gains_at(old shown, time) + dip(duck, low, window.offset_at(time))
    }
  }

  if window.onto_part(low.start - duck.down, duck.down) is some(visible) {
    shown.push(Curve { effect: ramp(duck, :falling, duck.down), window: visible })
  }

  // As with any volume, its offsets are the layer's. Its start may be too far back to look for.
  if window.onto_part(low.start, low.end - low.start) is some(visible) {
    shown.push(Curve { effect: :volume(duck.percent), window: visible.onto_source(low.start) })
  }

  if window.onto_part(low.end, duck.up) is some(visible) {
    shown.push(Curve { effect: ramp(duck, :rising, duck.up), window: visible })
  }
}

fn ramp(duck: Duck, direction: Direction, length: DuckTime) -> Effect {
  :fade(Fade { direction, shape: :linear, length, floor: duck.percent })
}
