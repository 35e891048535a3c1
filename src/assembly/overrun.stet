// Works out what a sequence "needs at least", when it has been given too little room.
part of assembly

// The least room in which a flexible part's fades and fixed items all fit.
fn Assembler.least_room(edit self, expression: Expression) -> Millis {
  match expression.form {
    :recording(_) => panic("a recording isn't flexible")
    :silence | :looped(_) => 0
    :named(name) => @least_named_room(name) catch Problem(problem) {
      fail Problem { ..problem, used_at: expression.at }
    }
    :sequence(items) => @least_sequence_room(expression.id, items) catch Misfit(misfit) {
      fail misfit.problem(expression.at)
    }
    :overlay(layers) => layers.map(layer => @least_room(layer.expression)).max() else 0
    :excerpt(inner, trim) => max(@least_room(inner) - @lengths.evaluate(trim.from), 0)
    :fade(inner, _, ramp) => max(@least_room(inner), @lengths.evaluate(ramp.length))
    :volume(inner, _) => @least_room(inner)
  }
}

fn Assembler.least_named_room(edit self, name: Str) -> Millis {
  if @least_rooms.get(name) is some(earlier) { return earlier }

  least = @least_room(@catalog.definitions[name].body)
  @least_rooms[name] = least
  least
}

fn Assembler.least_sequence_room(edit self, id: ExpressionId, items: [Item]) -> Millis {
  (frame, flexible) = @frame_of(id, items)
  clips.end_of(frame.taken(), max(frame.least_gap(), @least_room(flexible)))
}
