// Volume curves. A trimmed fade is kept as the whole fade and a window onto it, so that its levels
// stay exact however often it's trimmed.
import ./millis { Millis }
import ./window { Window }

pub type Percent = Int where it >= 0

pub table Direction | label: Str {
  rising            | "in"
  falling           | "out"
}

// How a fade's level, from 0 to 1, becomes a gain: as it is, or as sin(level × 90°).
pub table Shape | label: Str {
  linear        | "linear"
  equal_power   | "equal-power"
}

pub data Fade { direction: Direction, shape: Shape, length: Millis }

pub type Effect = volume(Percent) | fade(Fade)

// The part of an effect that's left, and when it applies. At other times, its gain is 1.
pub data Curve { effect: Effect, window: Window }
  where if effect is :fade(fade) { window.offset + window.length <= fade.length }

// Returns where the effect begins in a clip of this length, and how long it lasts.
pub fn Effect.extent(self, clip_length: Millis) -> (Millis, Millis) {
  require if self is :fade(fade) { fade.length <= clip_length }

  match self {
    :volume(_) => (0, clip_length)
    :fade(fade) =>
      (if fade.direction is :rising { 0 } else { clip_length - fade.length }, fade.length)
  }
}

// Returns the level at an offset into the fade, where 0 is silence and the fade's length is full.
pub fn Fade.level_at(self, offset: Millis) -> Millis {
  require offset <= @length

  match @direction {
    :rising => offset
    :falling => @length - offset
  }
}

// Returns the part of the curve that applies while `excerpt` is on air.
pub fn Curve.during(self, excerpt: Window) -> Curve? {
  Curve { effect: @effect, window: try @window.during(excerpt) }
}

test "a fade runs between silence and its full level" {
  rising = Fade { direction: :rising, shape: :linear, length: 8 }
  falling = Fade { ..rising, direction: :falling }
  expect (rising.level_at(0), rising.level_at(3), rising.level_at(8)) == (0, 3, 8)
  expect (falling.level_at(0), falling.level_at(3), falling.level_at(8)) == (8, 5, 0)
}
