// How long each part of a script lasts. This is the definition that measuring and building are both
// proved against, so it shares none of their code.
part proofs/timing

import ./millis { Millis, max_millis }
import ./syntax { Definition, Expression, Item, Layer, Term, Time }

// Whether this has no length of its own, given the names that have none.
pub spec fn stretches(expression: Expression, flexible: Set<Text>) -> Bool {
  match expression.form {
    :recording(_) => false
    :silence | :looped(_) => true
    :named(name) => flexible.has(name)
    :sequence(items) => any item in items { stretches(item.expression, flexible) }
    :overlay(layers) => every layer in layers { stretches(layer.expression, flexible) }
    :excerpt(inner, trim) => trim.to is none and stretches(inner, flexible)
    :fade(inner, _, _) | :volume(inner, _) => stretches(inner, flexible)
  }
}

pub spec fn plays(expression: Expression, name: Text) -> Bool {
  match expression.form {
    :recording(_) | :silence => false
    :named(played) => played == name
    :sequence(items) => any item in items { plays(item.expression, name) }
    :overlay(layers) => any layer in layers { plays(layer.expression, name) }
    :excerpt(inner, _) | :looped(inner) | :fade(inner, _, _) | :volume(inner, _) =>
      plays(inner, name)
  }
}

pub proof fn only_played_names_matter(expression: Expression, a: Set<Text>, b: Set<Text>) {
  require every name: Text { a.has(name) == b.has(name) or not plays(expression, name) }
  claim stretches(expression, a) == stretches(expression, b)
}

// Whether the length of `name` is one of those that decide this one's.
pub spec fn needs(expression: Expression, name: Text, flexible: Set<Text>) -> Bool {
  match expression.form {
    :recording(_) | :silence | :looped(_) => false
    :named(played) => played == name
    :sequence(items) => any item in items {
      needs(item.expression, name, flexible)
        or (item.crossfade is some(ramp) and mentions(ramp.length, name))
    }
    :overlay(layers) => any layer in layers {
      not stretches(layer.expression, flexible) and needs(layer.expression, name, flexible)
    }
    :excerpt(inner, trim) => mentions(trim.from, name)
      or if trim.to is some(to) { mentions(to, name) } else { needs(inner, name, flexible) }
    :fade(inner, _, _) | :volume(inner, _) => needs(inner, name, flexible)
  }
}

pub spec fn mentions(time: Time, name: Text) -> Bool {
  any term in time.terms { term.amount is :length_of(other) and other.text == name }
}

// A script, and the lengths that have been found for its names.
pub spec data Timing {
  definitions: Map<Text, Definition>,
  flexible: Set<Text>,
  lengths: SpecMap<Text, Int>,
}

pub spec fn Timing.lasts(self, expression: Expression, length: Int) -> Bool {
  @decides(expression) and @length(expression) == length
}

// Something flexible fills the room that it's given, and anything else lasts its own length.
pub spec fn Timing.fits(self, expression: Expression, room: Millis?, length: Int) -> Bool {
  if room is some(given) { length == given } else { @lasts(expression, length) }
}

pub spec fn Timing.comes_to(self, time: Time, value: Int) -> Bool {
  @decides_time(time) and @value(time) == value
}

pub spec fn Timing.is_flexible(self, expression: Expression) -> Bool {
  stretches(expression, @flexible)
}

// Whether this has a length of its own, and all the lengths that decide it have been found.
pub spec fn Timing.decides(self, expression: Expression) -> Bool {
  not stretches(expression, @flexible)
    and every name: Text { @lengths.has(name) or not needs(expression, name, @flexible) }
}

pub spec fn Timing.decides_item(self, item: Item) -> Bool {
  @decides(item.expression) and if item.crossfade is some(ramp) { @decides_time(ramp.length) }
}

spec fn Timing.decides_time(self, time: Time) -> Bool {
  every name: Text { @lengths.has(name) or not mentions(time, name) }
}

// This only means something for a length that's decided.
pub spec fn Timing.length(self, expression: Expression) -> Int {
  match expression.form {
    :recording(recording) => recording.duration
    :silence | :looped(_) => 0
    :named(name) => @lengths.get(name) else 0
    :sequence(items) => items.sum(item => @length(item.expression) - @overlap(item))
    :overlay(layers) => @longest_fixed(layers)
    :excerpt(inner, trim) =>
      (if trim.to is some(to) { @value(to) } else { @length(inner) }) - @value(trim.from)
    :fade(inner, _, _) | :volume(inner, _) => @length(inner)
  }
}

pub spec fn Timing.longest_fixed(self, layers: [Layer]) -> Int {
  claim result >= 0
  claim every layer in layers {
    stretches(layer.expression, @flexible) or @length(layer.expression) <= result
  }

  claim result == 0 or any layer in layers {
    not stretches(layer.expression, @flexible) and @length(layer.expression) == result
  }

  last = layers.last() else return 0
  earlier = @longest_fixed(layers[..layers.size - 1])
  if stretches(last.expression, @flexible) {
    earlier
  } else {
    max(earlier, @length(last.expression))
  }
}

pub spec fn Timing.overlap(self, item: Item) -> Int {
  if item.crossfade is some(ramp) { @value(ramp.length) } else { 0 }
}

pub spec fn Timing.value(self, time: Time) -> Int { time.terms.sum(term => @term(term)) }

pub spec fn Timing.term(self, term: Term) -> Int {
  amount = match term.amount {
    :millis(count) => count
    :length_of(name) => @lengths.get(name.text) else 0
  }

  if term.is_subtracted { -amount } else { amount }
}

spec fn Timing.can_time(self, expression: Expression) -> Bool {
  @decides(expression) and 0 <= @length(expression) <= max_millis
}

// Whether each length that has been found is what its definition comes to.
pub spec fn Timing.is_sound(self) -> Bool {
  every name: Text {
    if @lengths.get(name) is some(length) {
      @definitions.get(name) is some(definition)
        and @can_time(definition.body)
        and length == @length(definition.body)
    }
  }
}

pub spec fn Timing.is_complete(self) -> Bool {
  every name, definition in @definitions { @lengths.has(name) or not @can_time(definition.body) }
}

// Keeps timing any definition that can be timed from the lengths found so far. Nothing is guessed,
// so those that wait for each other are left without a length.
pub spec fn Timing.settled(self) -> Timing {
  decreases @count_untimed()
  claim identical(result.definitions, @definitions) and identical(result.flexible, @flexible)

  name = @next_to_time() else return self
  @with_length_of(name).settled()
}

spec fn Timing.count_untimed(self) -> Int {
  @definitions.keys().count(name => not @lengths.has(name))
}

spec fn Timing.next_to_time(self) -> Text? {
  @definitions.keys().first_where(
    name => not @lengths.has(name)
      and @definitions.get(name) is some(definition)
      and @can_time(definition.body)
  )
}

spec fn Timing.with_length_of(self, name: Text) -> Timing {
  require @definitions.has(name), @can_time(@definitions[name].body)

  Timing { ..self, lengths: @lengths.with_entry(name, @length(@definitions[name].body)) }
}

pub proof fn settling_times_all_that_it_can(start: Timing) {
  decreases start.count_untimed()
  require start.is_sound()
  claim start.settled().is_sound() and start.settled().is_complete()

  name = start.next_to_time() else return
  next_length_is_sound(start, name)
  settling_times_all_that_it_can(start.with_length_of(name))
}

// Whether each of these names has a length that's decided by another of them, or by itself.
pub spec fn Timing.is_circular(self, ring: [Text]) -> Bool {
  every name in ring {
    @definitions.get(name) is some(definition)
      and any other in ring { needs(definition.body, other, @flexible) }
  }
}

pub proof fn circular_lengths_are_never_found(start: Timing, ring: [Text]) {
  decreases start.count_untimed()
  require start.is_circular(ring), every name in ring { not start.lengths.has(name) }
  claim every name in ring { not start.settled().lengths.has(name) }

  next = start.next_to_time() else return
  circular_lengths_are_never_found(start.with_length_of(next), ring)
}
