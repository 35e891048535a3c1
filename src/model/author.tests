// Makes up edits at random. Times are a few milliseconds long, so that edges often meet exactly.
import random
import ./scripts { Amount, Edit, Item, Ramp, Time }

// Edits may name the first `segment_count` segments.
pub data Author { rng: random.Rng, segment_count: Int = 0 }

pub fn Author.part(edit self, depth: Int) -> Edit {
  if depth == 0 {
    return if @rng.chance(0.05) { :silence } else { :named(@segment()) }
  }

  match @rng.below(11) {
    0 => :looped(@inner(depth))
    1 => :skip(@inner(depth), @time(3))
    2 => :cut(@inner(depth), @time(3), @time(9))
    3 => :first(@inner(depth), @time(9))
    4 => :fade_in(@inner(depth), @ramp(6))
    5 => :fade_out(@inner(depth), @ramp(6))
    6 => :volume(@inner(depth), 25 * @rng.below(6))
    7 | 8 => :overlay(List.filled_by(1 + @rng.below(4), _ => @inner(depth)))
    else => :sequence(List.filled_by(1 + @rng.below(4), index => Item {
      crossfade: if index > 0 and @rng.chance(0.5) { @ramp(4) } else { none },
      part: @inner(depth),
    }))
  }
}

pub fn Author.segment(edit self) -> Int { @rng.below(@segment_count) }

fn Author.inner(edit self, depth: Int) -> Edit { @part(@rng.below(depth)) }

fn Author.ramp(edit self, longest: Int) -> Ramp {
  shapes: List<Text?> = [none, "linear", "equal-power"]
  Ramp { length: @time(longest), shape: shapes[@rng.below(shapes.size)] }
}

fn Author.time(edit self, longest: Int) -> Time {
  match @rng.below(8) {
    0 => :plus(@time(longest), @amount(2))
    1 => :minus(@time(longest), @amount(2))
    else => :just(@amount(longest))
  }
}

fn Author.amount(edit self, longest: Int) -> Amount {
  if @rng.chance(0.25) { :length_of(@segment()) } else { :millis(@rng.below(longest + 1)) }
}
