// Makes up edits at random. Times are a few milliseconds long, so that edges often meet exactly.
import random
import ./scripts { Amount, Duck, Edit, Item, Layer, Ramp, Time }

pub const duck_percents = [0, 10, 33, 99]

// Edits may name the first `segment_count` segments.
pub data Author { rng: random.Rng, segment_count: Int = 0 }

pub fn Author.part(edit self, depth: Int) -> Edit {
  if depth == 0 {
    return if @rng.chance(0.05) { :silence } else { :named(@segment()) }
  }

  match @rng.below(13) {
    0 => :looped(@inner(depth))
    1 => :skip(@inner(depth), @time(3))
    2 => :cut(@inner(depth), @time(3), @time(9))
    3 => :first(@inner(depth), @time(9))
    4 => :fade_in(@inner(depth), @ramp(6))
    5 => :fade_out(@inner(depth), @ramp(6))
    6 => :volume(@inner(depth), 25 * @rng.below(6))
    7 | 8 => :overlay(List.filled_by(1 + @rng.below(4), _ => Layer {
      part: @inner(depth),
      duck: if @rng.chance(0.15) { @duck() } else { none },
    }))
    9 | 10 => @speech_over_music(depth)
    else => :sequence(List.filled_by(1 + @rng.below(4), index => Item {
      crossfade: if index > 0 and @rng.chance(0.5) { @ramp(4) } else { none },
      part: @inner(depth),
    }))
  }
}

// A sequence whose one flexible item may need some room of its own.
pub fn Author.flexible_sequence(edit self, depth: Int) -> Edit {
  count = 1 + @rng.below(4)
  flexible_index = @rng.below(count)
  :sequence(List.filled_by(count, index => Item {
    crossfade: if index > 0 and @rng.chance(0.5) { @ramp(4) } else { none },
    part: if index == flexible_index { @flexible(depth) } else { :named(@segment()) },
  }))
}

fn Author.flexible(edit self, depth: Int) -> Edit {
  if depth == 0 {
    return if @rng.chance(0.3) { :silence } else { :looped(@inner(2)) }
  }

  match @rng.below(7) {
    0 => :skip(@flexible(depth - 1), @time(6))
    1 => :fade_in(@flexible(depth - 1), @ramp(9))
    2 => :fade_out(@flexible(depth - 1), @ramp(9))
    3 => :volume(@flexible(depth - 1), 25 * @rng.below(6))
    4 => :overlay(List.filled_by(2, _ => Layer {
      part: @flexible(depth - 1),
      duck: if @rng.chance(0.2) { @duck() } else { none },
    }))
    else => @flexible_sequence(depth - 1)
  }
}

// A voice seldom has pauses by chance, so this puts them in, and often trims through the result.
fn Author.speech_over_music(edit self, depth: Int) -> Edit {
  var items = List<Item>()
  for _ in 0..=@rng.below(3) {
    items.push(Item { crossfade: none, part: :first(:silence, @time(7)) })
    items.push(Item { crossfade: none, part: :first(@inner(depth), @time(3)) })
  }

  speech: Edit = if @rng.chance(0.3) { :looped(:sequence(items)) } else { :sequence(items) }
  music: Edit = if @rng.chance(0.7) { :looped(:named(@segment())) } else { @inner(depth) }
  both = Edit.overlay([Layer { part: music, duck: @duck() }, Layer { part: speech }])
  if @rng.chance(0.5) { both } else { :first(:skip(both, @time(12)), @time(9)) }
}

fn Author.duck(edit self) -> Duck {
  Duck { percent: duck_percents[@rng.below(duck_percents.size)], down: @time(3), up: @time(3) }
}

pub fn Author.segment(edit self) -> Int { @rng.below(@segment_count) }

fn Author.inner(edit self, depth: Int) -> Edit { @part(@rng.below(depth)) }

fn Author.ramp(edit self, longest: Int) -> Ramp {
  shapes: List<Text?> = [none, "linear", "equal-power"]
  Ramp { length: @time(longest), shape: shapes[@rng.below(shapes.size)] }
}

fn Author.time(edit self, longest: Int) -> Time {
  match @rng.below(8) {
    0 => :plus(@time(longest), @amount(2))
    1 => :minus(@time(longest), @amount(2))
    else => :just(@amount(longest))
  }
}

fn Author.amount(edit self, longest: Int) -> Amount {
  if @rng.chance(0.25) { :length_of(@segment()) } else { :millis(@rng.below(longest + 1)) }
}
