// Volume curves. A trimmed fade is kept as the whole fade and a window onto it, so that its levels
// stay exact however often it's trimmed.
import ./meaning { full_level, level }
import ./millis { Millis, hour }
import ./window { Window }

pub type Percent = Int where it >= 0

// How low a duck goes, and how long it takes to get there or back.
pub type DuckPercent = Int where 0 <= it <= 99
pub type DuckTime = Int where 0 <= it <= hour

pub data Duck { percent: DuckPercent, down: DuckTime, up: DuckTime }

pub table Direction | label: Str {
  rising            | "in"
  falling           | "out"
}

// How a fade's level, from 0 to 1, becomes a gain: as it is, or as sin(level × 90°).
pub table Shape | label: Str {
  linear        | "linear"
  equal_power   | "equal-power"
}

// A fade runs between silence and full. With a `floor`, it's a duck's ramp, and runs between that
// percentage and full.
pub data Fade { direction: Direction, shape: Shape, length: Millis, floor: DuckPercent? = none }
  where floor is none or length <= hour

pub type Effect = volume(Percent) | fade(Fade)

// The part of an effect that's left, and when it applies. At other times, its gain is 1.
pub data Curve { effect: Effect, window: Window }
  where if effect is :fade(fade) { window.offset + window.length <= fade.length }

// Returns where the effect begins in a clip of this length, and how long it lasts.
pub fn Effect.extent(self, clip_length: Millis) -> (Millis, Millis) {
  require if self is :fade(fade) { fade.length <= clip_length }

  match self {
    :volume(_) => (0, clip_length)
    :fade(fade) =>
      (if fade.direction is :rising { 0 } else { clip_length - fade.length }, fade.length)
  }
}

// The level that stands for full. A ramp's is finer, so that all of its levels are whole numbers.
fn Fade.out_of(self) -> Millis {
  if @floor is none { @length } else { 100 * @length }
}

// Returns the level at an offset into the fade, where 0 is silence and `out_of` is full.
fn Fade.level_at(self, offset: Millis) -> Millis {
  require offset <= @length
  claim result == level(self, offset)

  // A fade never amplifies, and doesn't jump where it meets the sound that isn't faded.
  claim result <= full_level(self)
  claim (result == full_level(self)) == (offset == if @direction is :rising { @length } else { 0 })

  risen = match @direction {
    :rising => offset
    :falling => @length - offset
  }

  floor = @floor else return risen
  floor * @length + (100 - floor) * risen
}

// What the lists print of a fade: its level moves steadily from `from / out_of` to `to / out_of`.
pub data Levels { from: Millis, to: Millis, out_of: Millis }

// Whether moving steadily between these levels, while the window is on air, retraces the fade.
pub spec fn Fade.is_retraced(self, window: Window, from: Int, to: Int, out_of: Int) -> Bool {
  out_of == full_level(self) and every elapsed in 0..=window.length {
    (level(self, window.offset + elapsed) - from) * window.length == (to - from) * elapsed
  }
}

pub fn Fade.levels(self, window: Window) -> Levels {
  require window.offset + window.length <= @length
  claim @is_retraced(window, result.from, result.to, result.out_of)

  // However it's trimmed, it gets no steeper: it still covers 1 / length of its range in each
  // millisecond.
  claim (result.to - result.from).abs()
    == window.length * if @floor is some(floor) { 100 - floor } else { 1 }

  Levels { from: @level_at(window.offset), to: @level_at(window.end_offset()), out_of: @out_of() }
}

// The two sides of a crossfade add up to the full level all the way through.
pub proof fn crossfades_have_no_dip(shape: Shape, length: Millis, offset: Millis) {
  require offset <= length
  claim Fade { direction: :rising, shape, length }.level_at(offset)
      + Fade { direction: :falling, shape, length }.level_at(offset)
    == length
}

// Returns the part of the curve that applies while `excerpt` is on air.
pub fn Curve.during(self, excerpt: Window) -> Curve? {
  Curve { effect: @effect, window: try @window.during(excerpt) }
}

test "a fade runs between silence and its full level" {
  rising = Fade { direction: :rising, shape: :linear, length: 8 }
  falling = Fade { ..rising, direction: :falling }
  expect (rising.level_at(0), rising.level_at(3), rising.level_at(8)) == (0, 3, 8)
  expect (falling.level_at(0), falling.level_at(3), falling.level_at(8)) == (8, 5, 0)
}

test "a ramp runs between its floor and full, out of 100 times its length" {
  ramp = Fade { direction: :falling, shape: :linear, length: 1000, floor: 25 }
  whole = Window { start: 0, offset: 0, length: 1000 }
  expect ramp.levels(whole) == Levels { from: 100_000, to: 25_000, out_of: 100_000 }
  expect Fade { ..ramp, floor: 0 }.levels(whole) == Levels { from: 100_000, to: 0, out_of: 100_000 }
  expect Fade { ..ramp, direction: :rising }.levels(Window { start: 0, offset: 200, length: 400 })
    == Levels { from: 40_000, to: 70_000, out_of: 100_000 }
}
