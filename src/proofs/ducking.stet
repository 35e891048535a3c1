// A dip is a low stretch with a ramp on each side. Together, the dips give the gain that
// meaning.stet defines one millisecond at a time.
part of ducking

spec fn dip(duck: Duck, low: Span, offset: Int) -> [Gain] {
  if low.start - duck.down <= offset < low.start {
    [Gain { effect: ramp(duck, :falling, duck.down), offset: offset - (low.start - duck.down) }]
  } else if low.start <= offset < low.end {
    [Gain { effect: :volume(duck.percent), offset }]
  } else if low.end <= offset < low.end + duck.up {
    [Gain { effect: ramp(duck, :rising, duck.up), offset: offset - low.end }]
  } else {
    []
  }
}

spec fn dips(duck: Duck, lows: [Span], offset: Int) -> [Gain] {
  last = lows.last() else return []
  dips(duck, lows[..lows.size - 1], offset) + dip(duck, last, offset)
}

spec fn is_in_dip(duck: Duck, low: Span, offset: Int) -> Bool {
  low.start - duck.down <= offset < low.end + duck.up
}

spec fn are_low_stretches(lows: [Span], duck: Duck, speaker: Clip, view: Span) -> Bool {
  reach = duck.down + duck.up
  are_apart(lows, duck)
    and every low in lows { is_held_low(low, duck, speaker) }
    and every offset in view.start..view.end {
      covers_nearest(lows, speaker, offset, view.start - reach, view.end + reach)
    }
}

// Whether no two of them touch, and there's time for both ramps between them.
spec fn are_apart(lows: [Span], duck: Duck) -> Bool {
  every later in 0..lows.size {
    every earlier in 0..later {
      lows[later].start - lows[earlier].end >= max(duck.down + duck.up, 1)
    }
  }
}

// Whether it begins and ends with voice, and is low throughout.
spec fn is_held_low(low: Span, duck: Duck, speaker: Clip) -> Bool {
  is_on(speaker, low.start)
    and is_on(speaker, low.end - 1)
    and every offset in low.start..low.end { is_low(duck, speaker, offset) }
}

proof fn a_short_pause_is_held_low(low: Span, next: Span, duck: Duck, speaker: Clip) {
  require is_held_low(low, duck, speaker), next.start - low.end < max(duck.down + duck.up, 1)
  require every offset in next.start..next.end { is_on(speaker, offset) }
  claim is_held_low(Span { ..low, end: max(low.end, next.end) }, duck, speaker)

  prove is_on(speaker, next.start) and is_on(speaker, next.end - 1)
}

proof fn dips_make_the_duck(duck: Duck, speaker: Clip, view: Span, lows: [Span], offset: Int) {
  require are_low_stretches(lows, duck, speaker, view), view.start <= offset < view.end
  claim dips(duck, lows, offset) == duck_gain(duck, speaker, offset)

  // The nearest voice on each side is at the edge of a stretch, or is too far away to matter.
  prove every low in lows {
    if is_in_dip(duck, low, offset) { dip(duck, low, offset) == duck_gain(duck, speaker, offset) }
  }

  dips_do_not_overlap(duck, lows, offset, duck_gain(duck, speaker, offset))
}

proof fn dips_do_not_overlap(duck: Duck, lows: [Span], offset: Int, gain: [Gain]) {
  require are_apart(lows, duck)
  require every low in lows {
    if is_in_dip(duck, low, offset) { dip(duck, low, offset) == gain }
  }

  claim dips(duck, lows, offset)
    == if any low in lows { is_in_dip(duck, low, offset) } { gain } else { [] }

  if not lows.is_empty() {
    dips_do_not_overlap(duck, lows[..lows.size - 1], offset, gain)
  }
}

// The level holds, or moves one millisecond along a ramp, or jumps in place of a ramp of no time.
spec fn is_step(duck: Duck, now: Fraction, next: Fraction) -> Bool {
  low = Fraction { level: duck.percent, out_of: 100 }
  step = 100 - duck.percent
  next.level * now.out_of == now.level * next.out_of
    or (now.out_of == 100 * duck.up and next.level * now.out_of == (now.level + step) * next.out_of)
    or (now.out_of == 100 * duck.down
      and next.level * now.out_of == (now.level - step) * next.out_of)
    or (duck.up == 0 and now == low)
    or (duck.down == 0 and next == low)
}

proof fn each_millisecond_is_a_step(duck: Duck, speaker: Clip, offset: Int) {
  now = duck_level(duck, speaker, offset)
  next = duck_level(duck, speaker, offset + 1)
  claim is_step(duck, now, next)

  prove latest_voice(speaker, offset + 1)
    == if is_on(speaker, offset + 1) { some(offset + 1) } else { latest_voice(speaker, offset) }
  prove next_voice(speaker, offset)
    == if is_on(speaker, offset) { some(offset) } else { next_voice(speaker, offset + 1) }
}

proof fn a_step_is_small(duck: Duck, now: Fraction, next: Fraction) {
  rise = 100 * (next.level * now.out_of - now.level * next.out_of)
  whole_range = (100 - duck.percent) * now.out_of * next.out_of

  require is_step(duck, now, next)
  require now.out_of > 0, duck.percent * now.out_of <= 100 * now.level
  require next.out_of > 0, duck.percent * next.out_of <= 100 * next.level

  claim rise * duck.up <= whole_range and -rise * duck.down <= whole_range
}
