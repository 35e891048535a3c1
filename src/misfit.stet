import ./millis { Millis, clock }
import ./problem { Problem }

// An edit that can't be made.
pub type Misfit =
  | past_the_end(at: Millis, length: Millis)
  | backward(from: Millis, to: Millis)
  | long_fade(fade: Millis, length: Millis)
  | slow_duck(Millis)
  | empty_loop
  | flexible_loop
  | endless
  | only_flexible_layers
  | only_ducked_layers
  | several_flexible_items
  | overrun(needed: Millis, room: Millis)
  | too_long

pub fn Misfit.problem(self, at: Size) -> Problem { Problem { at, message: @message() } }

fn Misfit.message(self) -> Text {
  match self {
    :past_the_end(at, length) => "can't cut at {clock(at)} in something that lasts {clock(length)}"
    :backward(from, to) => "this excerpt ends at {clock(to)}, before it begins at {clock(from)}"
    :long_fade(fade, length) =>
      "can't fade for {clock(fade)} in something that lasts {clock(length)}"
    :slow_duck(length) =>
      "a `duck` can take at most 1h to go down or up, and this takes {clock(length)}"
    :empty_loop => "can't loop something that lasts no time"
    :flexible_loop => "can't loop something that has no length of its own"
    :endless => "nothing says when this ends: add `for` and a time, or overlay it with something that does end"
    :only_flexible_layers =>
      "the lengths of these layers depend only on each other: one of them has to end by itself"
    :only_ducked_layers => "these layers all `duck`, so there's no voice for them to duck under"
    :several_flexible_items => "the lengths of this sequence's flexible items depend only on each other: all but one need `for` and a time"
    :overrun(needed, room) =>
      "this sequence has to fit in {clock(room)}, but needs at least {clock(needed)}"
    :too_long => "this is too long to count in exact milliseconds"
  }
}
