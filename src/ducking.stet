// Works out a duck's curves from when its voice is on. That's left until flattening, so that it's
// only done for the part that's played.
part proofs/ducking

import ./clips { Clip }
import ./curves { Curve, Direction, Duck, DuckTime, Effect, Fade }
import ./envelope { Envelope, are_in_time_order, gains_at }
import ./meaning {
  Gain, duck_gain, full_level, heard, is_low, is_on, latest_voice, level, next_voice,
}
import ./voice { Span, covers, covers_nearest }
import ./window { Window }

// Returns the curves that a window onto the ducked layer shows.
pub fn envelope_of(duck: Duck, speaker: Clip, window: Window) -> Envelope {
  // However the layer is trimmed, its gain is what the whole voice calls for.
  claim every time: Int {
    if window.is_on_air(time) {
      gains_at(result.curves.value, time) == duck_gain(duck, speaker, window.offset_at(time))
    }
  }

  view = Span { start: window.offset, end: window.end_offset() }
  lows = low_stretches(duck, speaker, view)
  var shown = List<Curve>()
  for index, low in lows {
    invariant every time: Int {
      if window.is_on_air(time) {
        gains_at(shown, time) == dips(duck, lows[..index], window.offset_at(time))
      }
    }

    add_dip(edit shown, duck, low, window)
  }

  prove every time: Int {
    if window.is_on_air(time) {
      dips(duck, lows, window.offset_at(time)) == duck_gain(duck, speaker, window.offset_at(time))
    }
  } by {
    dips_make_the_duck(duck, speaker, view, lows, window.offset_at(time))
  }

  Envelope(shown)
}

// Joins the voice's spans wherever they touch, or the pause is too short for both ramps. A stretch
// may be cut short outside the view.
fn low_stretches(duck: Duck, speaker: Clip, view: Span) -> List<Span> {
  claim are_low_stretches(result, duck, speaker, view)

  // Voice that's further from the view than this can neither hold the gain low nor start a ramp.
  both_ramps = duck.down + duck.up
  spans = voice.spans(speaker, view, both_ramps)

  var lows = List<Span>()
  for index, span in spans {
    invariant every low in lows { is_held_low(low, duck, speaker) }
    invariant every low in lows { index > 0 and low.start <= spans[index - 1].start }
    invariant every done in spans[..index] {
      any low in lows { low.start <= done.start and done.end <= low.end }
    }

    if edit lows.last() is some(last) and span.start - last.end < max(both_ramps, 1) {
      proof a_short_pause_is_held_low(last, span, duck, speaker)
      last.end = max(last.end, span.end)
    } else {
      lows.push(span)
    }
  }

  lows
}

// Adds what the window shows of a low stretch, and of the ramp on each side of it.
fn add_dip(edit shown: List<Curve>, duck: Duck, low: Span, window: Window) {
  proved require are_in_time_order(shown)
  proved require every curve in shown {
    window.offset_at(curve.window.end()) <= low.start - duck.down
  }

  claim are_in_time_order(shown)
  claim every curve in shown { window.offset_at(curve.window.end()) <= low.end + duck.up }
  claim every time: Int {
    if window.is_on_air(time) {
      gains_at(shown, time) == gains_at(old shown, time) + dip(duck, low, window.offset_at(time))
    }
  }

  if window.onto_part(low.start - duck.down, duck.down) is some(visible) {
    shown.push(Curve { effect: ramp(duck, :falling, duck.down), window: visible })
  }

  // As with any volume, its offsets are the layer's. Its start may be too far back to look for.
  if window.onto_part(low.start, low.end - low.start) is some(visible) {
    shown.push(Curve { effect: :volume(duck.percent), window: visible.onto_source(low.start) })
  }

  if window.onto_part(low.end, duck.up) is some(visible) {
    shown.push(Curve { effect: ramp(duck, :rising, duck.up), window: visible })
  }
}

fn ramp(duck: Duck, direction: Direction, length: DuckTime) -> Effect {
  :fade(Fade { direction, shape: :linear, length, floor: duck.percent })
}

// The music never drowns the voice: whenever anything is heard of that, the duck is all the way
// down.
pub proof fn is_down_under_the_voice(duck: Duck, speaker: Clip, offset: Int) {
  require not heard(speaker, offset, []).is_empty()
  claim duck_gain(duck, speaker, offset) == [Gain { effect: :volume(duck.percent), offset }]

  meaning.on_means_heard(speaker, offset, [])
}

spec data Fraction { level: Int, out_of: Int }

// A duck's gain as a millisecond begins.
spec fn duck_level(duck: Duck, speaker: Clip, offset: Int) -> Fraction {
  gain = duck_gain(duck, speaker, offset).first() else return Fraction { level: 1, out_of: 1 }
  match gain.effect {
    :volume(percent) => Fraction { level: percent, out_of: 100 }
    :fade(fade) => Fraction { level: level(fade, gain.offset), out_of: full_level(fade) }
  }
}

// A duck never takes the music below its percentage, or above full.
pub proof fn stays_in_range(duck: Duck, speaker: Clip, offset: Int) {
  now = duck_level(duck, speaker, offset)
  claim now.out_of > 0 and duck.percent * now.out_of <= 100 * now.level and now.level <= now.out_of

  // So that level is its whole gain.
  claim duck_gain(duck, speaker, offset).size <= 1
  claim every gain in duck_gain(duck, speaker, offset) {
    if gain.effect is :fade(fade) { fade.shape is :linear }
  }
}

// From one millisecond to the next, a duck moves no further than its ramp in that direction would.
// So it only jumps where it was given no time.
pub proof fn moves_no_faster_than_its_ramps(duck: Duck, speaker: Clip, offset: Int) {
  now = duck_level(duck, speaker, offset)
  next = duck_level(duck, speaker, offset + 1)

  // These are in percent, and both are multiplied by the two levels' denominators.
  rise = 100 * (next.level * now.out_of - now.level * next.out_of)
  whole_range = (100 - duck.percent) * now.out_of * next.out_of
  claim rise * duck.up <= whole_range and -rise * duck.down <= whole_range

  each_millisecond_is_a_step(duck, speaker, offset)
  a_step_is_small(duck, now, next)
}
