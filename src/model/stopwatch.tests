// The model's lengths. The compiler follows names and watches for a cycle. This goes round all the
// segments instead, timing those that it can, so that circular ones are the ones left over.
import ./scripts { Amount, Edit, Item, Script, Time }

pub type Stopwatch { pub readonly script: Script, lengths: List<Int?> }

pub type Cycle = of_parts | of_lengths

pub fn Stopwatch.new(script: Script) -> Stopwatch {
  count = script.segments.size
  var ends = List.filled(count, false)
  while ends.has(false) {
    next = script.segments.map(segment => has_an_end(segment, ends))
    if next == ends { fail Cycle.of_parts }
    ends = next
  }

  // Taking a flexible segment's length is a mistake, but isn't a cycle.
  lengths: List<Int?> =
    script.segments.map(segment => if script.is_flexible(segment) { some(0) } else { none })
  var watch = Stopwatch { script, lengths }
  while watch.lengths.has(none) {
    next = List.filled_by(
      count,
      index => watch.lengths[index] else watch.measure(script.segments[index]),
    )
    if next == watch.lengths { fail Cycle.of_lengths }
    watch.lengths = next
  }

  watch
}

// Whether following the names in this part comes to an end, given the segments for which it does.
fn has_an_end(part: Edit, ends: [Bool]) -> Bool {
  match part {
    :recording(_) | :silence => true
    :named(index) => ends[index]
    :looped(inner) | :skip(inner, _) | :cut(inner, _, _) | :first(inner, _) =>
      has_an_end(inner, ends)
    :fade_in(inner, _) | :fade_out(inner, _) | :volume(inner, _) => has_an_end(inner, ends)
    :overlay(layers) => layers.all(layer => has_an_end(layer.part, ends))
    :sequence(items) => items.all(item => has_an_end(item.part, ends))
  }
}

// Returns none if this needs a length that isn't known yet.
fn Stopwatch.measure(self, part: Edit) -> Int? {
  match part {
    :recording(duration) => duration
    :named(index) => @lengths[index]
    :silence | :looped(_) => panic("what's flexible isn't timed")
    :skip(inner, from) => (try @measure(inner)) - try @sum(from)
    :cut(_, from, to) => (try @sum(to)) - try @sum(from)
    :first(_, length) => @sum(length)
    :fade_in(inner, _) | :fade_out(inner, _) | :volume(inner, _) => @measure(inner)
    :overlay(layers) => {
      var longest = 0
      for layer in layers {
        if not @script.is_flexible(layer.part) { longest = max(longest, try @measure(layer.part)) }
      }

      longest
    }
    :sequence(items) => {
      var total = 0
      for item in items {
        total += try @measure(item.part)
        if item.crossfade is some(ramp) { total -= try @sum(ramp.length) }
      }

      total
    }
  }
}

// Returns none if the time should be rejected. A sum may dip below zero, but can't end there.
pub fn Stopwatch.time(self, time: Time) -> Int? {
  total = try @sum(time)
  if total < 0 or @takes_flexible_length(time) { none } else { total }
}

fn Stopwatch.takes_flexible_length(self, time: Time) -> Bool {
  match time {
    :just(amount) => amount is :length_of(index) and @script.is_flexible(:named(index))
    :plus(before, amount) | :minus(before, amount) =>
      @takes_flexible_length(before) or @takes_flexible_length(:just(amount))
  }
}

fn Stopwatch.sum(self, time: Time) -> Int? {
  match time {
    :just(amount) => @amount(amount)
    :plus(before, amount) => (try @sum(before)) + try @amount(amount)
    :minus(before, amount) => (try @sum(before)) - try @amount(amount)
  }
}

fn Stopwatch.amount(self, amount: Amount) -> Int? {
  match amount {
    :millis(count) => count
    :length_of(index) => @lengths[index]
  }
}
