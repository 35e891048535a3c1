// Works out times such as `length(voix) + 2s`. Measuring a segment looks only at what decides its
// length, so any other part of it may refer to that length without making a cycle.
import ./catalog { Catalog }
import ./clips
import ./millis { Millis }
import ./misfit { Misfit }
import ./problem { Problem }
import ./syntax { Expression, Form, Item, Layer, Name, Time, Trim }

pub type Lengths {
  pub readonly catalog: read Catalog,
  known: Map<Text, Millis> = Map(),
  // The segments being measured, each of which needs the next. Only the last is ever removed, so
  // the set keeps their order.
  waiting: Set<Text> = Set(),
}
  claim every name, length in @known { @catalog.timing().lengths.get(name) == length }
  claim every name in @waiting {
    @catalog.definitions.get(name) is some(definition)
      and not @catalog.timing().is_flexible(definition.body)
  }

// Measuring stopped so as not to use up the stack, and its segments are still waiting. This isn't a
// mistake in the script.
type Postponed {}

pub fn Lengths.new(catalog: read Catalog) -> Lengths { Lengths { catalog } }

// A chain of lengths may be too long to follow in one go. Each time that it's postponed, this
// carries on from its last waiting segment, and then goes back to the others.
pub fn Lengths.evaluate(edit self, time: Time) -> Millis {
  claim if succeeds { @catalog.timing().comes_to(time, result) }

  loop {
    if @waiting.is_empty() {
      return @add_up(time, 0) catch Postponed(_) { continue }
    }

    _ = @measure_last_waiting(0) catch Postponed(_) { continue }
  }
}

// `depth` is how many calls of `measure` are on the stack, here and below.
fn Lengths.add_up(edit self, time: Time, depth: Size) -> Millis {
  claim if succeeds { @catalog.timing().comes_to(time, result) }

  var total: i128 = 0
  for index, term in time.terms {
    invariant total == time.terms[..index].sum(done => @catalog.timing().term(done))

    amount = match term.amount {
      :millis(count) => count
      :length_of(name) => @length_of(name, depth)
    }

    if term.is_subtracted { total -= amount } else { total += amount }
  }

  if total < 0 {
    fail Problem { at: time.at, message: "this time comes to less than zero" }
  }

  Millis.of(total) else fail Misfit.too_long.problem(time.at)
}

fn Lengths.length_of(edit self, name: Name, depth: Size) -> Millis {
  claim if succeeds { @catalog.timing().lengths.get(name.text) == result }

  if @known.get(name.text) is some(earlier) { return earlier }

  definition = @catalog.definitions.get(name.text) else fail catalog.undefined(name)
  if @catalog.is_flexible(definition.body) {
    fail Problem { at: name.at, message: "`{name.text}` has no length of its own" }
  }

  if @waiting.position(name.text) is some(first) {
    cycle = catalog.cycle_text(@waiting.keys()[first..])
    fail Problem { at: name.at, message: "these lengths depend on each other: {cycle}" }
  }

  @waiting.add(name.text)
  @measure_last_waiting(depth)
}

fn Lengths.measure_last_waiting(edit self, depth: Size) -> Millis {
  require not @waiting.is_empty()
  claim if succeeds {
    @catalog.timing().lengths.get((old @waiting).key_at((old @waiting).size - 1)) == result
  }

  name = copy @waiting.key_at(@waiting.size - 1)
  length = @measure(@catalog.definitions[name].body, depth)
  @waiting.swap_remove(name)
  @known[name] = length
  length
}

fn Lengths.measure(edit self, expression: Expression, depth: Size) -> Millis {
  proved require not @catalog.timing().is_flexible(expression)
  claim if succeeds { @catalog.timing().lasts(expression, result) }

  // No one definition is deeper than this, so each try gets further along a chain.
  if depth >= syntax.max_nesting { fail Postponed {} }

  @measure_form(expression, depth + 1) catch Misfit(misfit) { fail misfit.problem(expression.at) }
}

fn Lengths.measure_form(edit self, expression: Expression, depth: Size) -> Millis {
  proved require not @catalog.timing().is_flexible(expression)
  claim if succeeds { @catalog.timing().lasts(expression, result) }

  match expression.form {
    :recording(recording) => recording.duration
    :named(text) => @length_of(Name { at: expression.at, text }, depth)
    :silence | :looped(_) => panic("what's flexible is never measured")
    :sequence(items) => @measure_sequence(items, depth)
    :overlay(layers) => @measure_overlay(layers, depth)
    :excerpt(inner, trim) => @measure_excerpt(inner, trim, depth)
    :fade(inner, _, _) | :volume(inner, _) => @measure(inner, depth)
  }
}

fn Lengths.measure_sequence(edit self, items: [Item], depth: Size) -> Millis {
  spec timing = (old @catalog).timing()
  proved require every item in items { not timing.is_flexible(item.expression) }
  claim if succeeds {
    result == items.sum(item => timing.length(item.expression) - timing.overlap(item))
  }

  claim if succeeds {
    every item in items { timing.decides_item(item) }
  }

  var end: Millis = 0, previous: Millis = 0
  for item in items {
    length = @measure(item.expression, depth)
    if item.crossfade is some(ramp) {
      overlap = @add_up(ramp.length, depth)
      shorter = min(previous, length)
      if overlap > shorter {
        fail Misfit.long_fade(overlap, shorter).problem(ramp.length.at)
      }

      end -= overlap
    }

    end = clips.end_of(end, length)
    previous = length
  }

  end
}

fn Lengths.measure_overlay(edit self, layers: [Layer], depth: Size) -> Millis {
  spec timing = (old @catalog).timing()
  claim if succeeds { result == timing.longest_fixed(layers) }
  claim if succeeds {
    every layer in layers {
      timing.is_flexible(layer.expression) or timing.decides(layer.expression)
    }
  }

  var longest: Millis = 0
  for layer in layers {
    if not @catalog.is_flexible(layer.expression) {
      longest = max(longest, @measure(layer.expression, depth))
    }
  }

  longest
}

fn Lengths.measure_excerpt(edit self, inner: Expression, trim: Trim, depth: Size) -> Millis {
  spec excerpt = Form.excerpt(inner, trim).anywhere()
  proved require not @catalog.timing().is_flexible(excerpt)
  claim if succeeds { @catalog.timing().lasts(excerpt, result) }

  from = @add_up(trim.from, depth)
  if trim.to is some(end) {
    to = @add_up(end, depth)
    Millis.of(to - from) else fail Misfit.backward(from, to)
  } else {
    length = @measure(inner, depth)
    Millis.of(length - from) else fail Misfit.past_the_end(from, length)
  }
}
