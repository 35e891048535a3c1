// Finding one more length doesn't change any that was already decided.
part of timing

proof fn next_length_is_sound(before: Timing, name: Text) {
  require before.is_sound(), not before.lengths.has(name)
  require before.definitions.has(name), before.can_time(before.definitions[name].body)
  claim before.with_length_of(name).is_sound()

  after = before.with_length_of(name)
  prove every _, definition in before.definitions {
    if before.can_time(definition.body) {
      after.length(definition.body) == before.length(definition.body)
        and after.can_time(definition.body)
    }
  } by {
    only_needed_lengths_matter(before, after, definition.body)
  }
}

proof fn only_needed_lengths_matter(a: Timing, b: Timing, expression: Expression) {
  require identical(a.flexible, b.flexible)
  require every name: Text {
    a.lengths.get(name) == b.lengths.get(name) or not needs(expression, name, a.flexible)
  }

  claim a.length(expression) == b.length(expression)

  match expression.form {
    :recording(_) | :silence | :looped(_) | :named(_) => {}
    :sequence(items) => {
      prove every item in items {
        a.length(item.expression) - a.overlap(item) == b.length(item.expression) - b.overlap(item)
      } by {
        only_needed_lengths_matter(a, b, item.expression)
      }
    }
    :overlay(layers) => {
      prove every layer in layers {
        if not stretches(layer.expression, a.flexible) {
          a.length(layer.expression) == b.length(layer.expression)
        }
      } by {
        only_needed_lengths_matter(a, b, layer.expression)
      }
    }
    :excerpt(inner, trim) => {
      only_mentioned_lengths_matter(a, b, trim.from)
      if trim.to is some(to) {
        // An excerpt that says where it ends doesn't need its source's length.
        only_mentioned_lengths_matter(a, b, to)
      } else {
        only_needed_lengths_matter(a, b, inner)
      }
    }
    :fade(inner, _, _) | :volume(inner, _) => only_needed_lengths_matter(a, b, inner)
  }
}

proof fn only_mentioned_lengths_matter(a: Timing, b: Timing, time: Time) {
  require every name: Text {
    a.lengths.get(name) == b.lengths.get(name) or not mentions(time, name)
  }

  claim a.value(time) == b.value(time)
}
