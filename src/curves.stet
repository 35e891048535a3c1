// Volume curves. A trimmed fade is kept as the whole fade and a window onto it, so that its levels
// stay exact however often it's trimmed.
import ./meaning { level }
import ./millis { Millis }
import ./window { Window }

pub type Percent = Int where it >= 0

pub table Direction | label: Str {
  rising            | "in"
  falling           | "out"
}

// How a fade's level, from 0 to 1, becomes a gain: as it is, or as sin(level × 90°).
pub table Shape | label: Str {
  linear        | "linear"
  equal_power   | "equal-power"
}

pub data Fade { direction: Direction, shape: Shape, length: Millis }

pub type Effect = volume(Percent) | fade(Fade)

// The part of an effect that's left, and when it applies. At other times, its gain is 1.
pub data Curve { effect: Effect, window: Window }
  where if effect is :fade(fade) { window.offset + window.length <= fade.length }

// Returns where the effect begins in a clip of this length, and how long it lasts.
pub fn Effect.extent(self, clip_length: Millis) -> (Millis, Millis) {
  require if self is :fade(fade) { fade.length <= clip_length }

  match self {
    :volume(_) => (0, clip_length)
    :fade(fade) =>
      (if fade.direction is :rising { 0 } else { clip_length - fade.length }, fade.length)
  }
}

// Returns the level at an offset into the fade, where 0 is silence and the fade's length is full.
fn Fade.level_at(self, offset: Millis) -> Millis {
  require offset <= @length
  claim result == level(self, offset)

  // A fade never amplifies, and doesn't jump where it meets the sound that isn't faded.
  claim result <= @length
  claim (result == @length) == (offset == if @direction is :rising { @length } else { 0 })

  match @direction {
    :rising => offset
    :falling => @length - offset
  }
}

// What the lists print of a fade: its level moves steadily from `from / out_of` to `to / out_of`.
pub data Levels { from: Millis, to: Millis, out_of: Millis }

// Whether moving steadily between these levels, while the window is on air, retraces the fade.
pub spec fn Fade.is_retraced(self, window: Window, from: Int, to: Int, out_of: Int) -> Bool {
  out_of == @length and every elapsed in 0..=window.length {
    (level(self, window.offset + elapsed) - from) * window.length == (to - from) * elapsed
  }
}

pub fn Fade.levels(self, window: Window) -> Levels {
  require window.offset + window.length <= @length
  claim @is_retraced(window, result.from, result.to, result.out_of)

  // However it's trimmed, it gets no steeper: it still moves by 1 / length in each millisecond.
  claim (result.to - result.from).abs() == window.length

  Levels { from: @level_at(window.offset), to: @level_at(window.end_offset()), out_of: @length }
}

// The two sides of a crossfade add up to the full level all the way through.
pub proof fn crossfades_have_no_dip(shape: Shape, length: Millis, offset: Millis) {
  require offset <= length
  claim Fade { direction: :rising, shape, length }.level_at(offset)
      + Fade { direction: :falling, shape, length }.level_at(offset)
    == length
}

// Returns the part of the curve that applies while `excerpt` is on air.
pub fn Curve.during(self, excerpt: Window) -> Curve? {
  Curve { effect: @effect, window: try @window.during(excerpt) }
}

test "a fade runs between silence and its full level" {
  rising = Fade { direction: :rising, shape: :linear, length: 8 }
  falling = Fade { ..rising, direction: :falling }
  expect (rising.level_at(0), rising.level_at(3), rising.level_at(8)) == (0, 3, 8)
  expect (falling.level_at(0), falling.level_at(3), falling.level_at(8)) == (8, 5, 0)
}
