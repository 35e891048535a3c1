// Works out what a sequence "needs at least", when it has been given too little room.
part of assembly

// Returns the shortest length that a flexible part fits. If it doesn't fit the least room for its
// fades and fixed items, it fits no length, and this fails with the mistake that prevents it.
fn Assembler.needed_room(edit self, flexible: Expression) -> Millis {
  proved require @catalog.timing().is_flexible(flexible)

  var known = Map<Text, Millis>()
  needed = @least_room(flexible, edit known)
  _ = @build(flexible, needed)
  needed
}

// `known` has the answer for each segment met so far, since one may be reached in very many ways.
fn Assembler.least_room(
  edit self,
  expression: Expression,
  edit known: Map<Text, Millis>,
) -> Millis {
  match expression.form {
    :recording(_) => panic("a recording isn't flexible")
    :silence | :looped(_) => 0
    :named(name) => {
      if known.get(name) is some(earlier) { return earlier }

      least = @least_room(@catalog.definitions[name].body, edit known) catch Problem(problem) {
        fail Problem { ..problem, used_at: expression.at }
      }

      known[name] = least
      least
    }
    :sequence(items) => {
      (frame, flexible) = @frame_of(expression.id, items)
      gap = max(frame.least_gap(), @least_room(flexible, edit known))
      clips.end_of(frame.taken(), gap)
    } catch Misfit(misfit) {
      fail misfit.problem(expression.at)
    }
    :overlay(layers) => layers.map(layer => @least_room(layer.expression, edit known)).max() else 0
    :excerpt(inner, trim) => max(@least_room(inner, edit known) - @lengths.evaluate(trim.from), 0)
    :fade(inner, _, ramp) => max(@least_room(inner, edit known), @lengths.evaluate(ramp.length))
    :volume(inner, _) => @least_room(inner, edit known)
  }
}
