// Works out times such as `length(voix) + 2s`. Measuring a segment looks only at what decides its
// length, so any other part of it may refer to that length without making a cycle.
import ./catalog { Catalog }
import ./clips
import ./millis { Millis }
import ./problem { Problem }
import ./syntax { Expression, Item, Layer, Name, Time, Trim }
import ./misfit { Misfit }

pub type Lengths {
  pub readonly catalog: read Catalog,
  known: Map<Text, Millis> = Map(),
  waiting: List<Text> = [],          // The segments being measured, each of which needs the next.
  waiting_names: Set<Text> = Set(),  // The same ones, so that a long chain needn't be searched.
}
  claim every name, length in @known { @catalog.timing().lengths.get(name) == length }
  claim every name in @waiting {
    @catalog.definitions.get(name) is some(definition)
      and not @catalog.timing().is_flexible(definition.body)
  }

pub fn Lengths.new(catalog: read Catalog) -> Lengths { Lengths { catalog } }

pub fn Lengths.evaluate(edit self, time: Time) -> Millis {
  claim if succeeds { @catalog.timing().comes_to(time, result) }

  var total: i128 = 0
  for index, term in time.terms {
    invariant total == time.terms[..index].sum(done => @catalog.timing().term(done))

    amount = match term.amount {
      :millis(count) => count
      :length_of(name) => @length_of(name)
    }

    if term.is_subtracted { total -= amount } else { total += amount }
  }

  if total < 0 {
    fail Problem { at: time.at, message: "this time comes to less than zero" }
  }

  Millis.of(total) else fail Misfit.too_long.problem(time.at)
}

fn Lengths.length_of(edit self, name: Name) -> Millis {
  claim if succeeds { @catalog.timing().lengths.get(name.text) == result }

  if @known.get(name.text) is some(earlier) { return earlier }

  definition = @catalog.definitions.get(name.text) else fail catalog.undefined(name)
  if @catalog.is_flexible(definition.body) {
    fail Problem { at: name.at, message: "`{name.text}` has no length of its own" }
  }

  if @waiting_names.has(name.text) and @waiting.find(name.text) is some(first) {
    cycle = catalog.cycle_text(@waiting[first..])
    fail Problem { at: name.at, message: "these lengths depend on each other: {cycle}" }
  }

  @waiting.push(name.text)
  @waiting_names.add(name.text)
  if @waiting.size == 1 { @measure_chain() } else { @measure_last_waiting() }
  @known[name.text]
}

// A chain may be too long for the stack. When it gets too deep, its segments are still waiting, so
// this carries on from the last of them, and then goes back to the others.
fn Lengths.measure_chain(edit self) {
  while not @waiting.is_empty() {
    @measure_last_waiting() catch TooDeep(_) {}
  }
}

fn Lengths.measure_last_waiting(edit self) {
  require not @waiting.is_empty()

  name = @waiting[@waiting.size - 1]
  length = @measure(@catalog.definitions[name].body)
  _ = @waiting.pop()
  @waiting_names.swap_remove(name)
  @known[name] = length
}

fn Lengths.measure(edit self, expression: Expression) -> Millis {
  proved require not @catalog.timing().is_flexible(expression)
  claim if succeeds { @catalog.timing().lasts(expression, result) }

  // No one definition is deeper than this, so `measure_chain` always gets further.
  max_depth syntax.max_nesting

  @measure_form(expression) catch Misfit(misfit) { fail misfit.problem(expression.at) }
}

fn Lengths.measure_form(edit self, expression: Expression) -> Millis {
  proved require not @catalog.timing().is_flexible(expression)
  claim if succeeds { @catalog.timing().lasts(expression, result) }

  match expression.form {
    :recording(recording) => recording.duration
    :named(text) => @length_of(Name { at: expression.at, text })
    :silence | :looped(_) => panic("what's flexible is never measured")
    :sequence(items) => @measure_sequence(items)
    :overlay(layers) => @measure_overlay(layers)
    :excerpt(inner, trim) => @measure_excerpt(inner, trim)
    :fade(inner, _, _) | :volume(inner, _) => @measure(inner)
  }
}

fn Lengths.measure_sequence(edit self, items: [Item]) -> Millis {
  spec timing = (old @catalog).timing()
  proved require every item in items { not timing.is_flexible(item.expression) }
  claim if succeeds {
    result == items.sum(item => timing.length(item.expression) - timing.overlap(item))
  }

  claim if succeeds {
    every item in items { timing.decides_item(item) }
  }

  var end: Millis = 0, previous: Millis = 0
  for item in items {
    length = @measure(item.expression)
    if item.crossfade is some(ramp) {
      overlap = @evaluate(ramp.length)
      shorter = min(previous, length)
      if overlap > shorter {
        fail Misfit.long_fade(overlap, shorter).problem(ramp.length.at)
      }

      end -= overlap
    }

    end = clips.end_of(end, length)
    previous = length
  }

  end
}

fn Lengths.measure_overlay(edit self, layers: [Layer]) -> Millis {
  spec timing = (old @catalog).timing()
  claim if succeeds { result == timing.longest_fixed(layers) }
  claim if succeeds {
    every layer in layers {
      timing.is_flexible(layer.expression) or timing.decides(layer.expression)
    }
  }

  var longest: Millis = 0
  for layer in layers {
    if not @catalog.is_flexible(layer.expression) {
      longest = max(longest, @measure(layer.expression))
    }
  }

  longest
}

fn Lengths.measure_excerpt(edit self, inner: Expression, trim: Trim) -> Millis {
  spec excerpt = Expression { at: 0, form: :excerpt(inner, trim) }
  proved require not @catalog.timing().is_flexible(excerpt)
  claim if succeeds { @catalog.timing().lasts(excerpt, result) }

  from = @evaluate(trim.from)
  if trim.to is some(end) {
    to = @evaluate(end)
    Millis.of(to - from) else fail Misfit.backward(from, to)
  } else {
    length = @measure(inner)
    Millis.of(length - from) else fail Misfit.past_the_end(from, length)
  }
}
