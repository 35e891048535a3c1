// The curves that one edit puts on a clip. A fade or a volume has one. A duck may have thousands,
// over thousands of excerpts, so they're shared, and each excerpt finds its own by binary search.
import ./curves { Curve }
import ./meaning { Gain }
import ./window { Window }

pub type Envelope { pub readonly curves: Frozen<List<Curve>> }
  claim are_in_time_order(@curves.value)

// Whether each curve has ended before any later one starts.
pub spec fn are_in_time_order(curves: [Curve]) -> Bool {
  every later in 0..curves.size {
    every earlier in 0..later { curves[earlier].window.end() <= curves[later].window.start }
  }
}

// Returns the gains that a playout system multiplies at this time, given these curves.
pub spec fn gains_at(all: [Curve], time: Int) -> [Gain] {
  last = all.last() else return []
  earlier = gains_at(all[..all.size - 1], time)
  if not last.window.is_on_air(time) { return earlier }
  earlier + [Gain { effect: last.effect, offset: last.window.offset_at(time) }]
}

pub fn Envelope.new(take curves: List<Curve>) -> Envelope {
  proved require are_in_time_order(curves)

  Envelope { curves: Frozen.of(curves) }
}

// Adds the part of each curve that applies while `excerpt` is on air.
pub fn Envelope.add_during(self, edit cut: List<Curve>, excerpt: Window) {
  claim every time: Int {
    if excerpt.is_on_air(time) {
      gains_at(cut, time) == gains_at(old cut, time) + gains_at(@curves.value, time)
    }
  }

  first = @curves.partition_point(curve => curve.window.end() <= excerpt.start)
  prove every time: Int {
    if excerpt.is_on_air(time) { gains_at(@curves[..first], time).is_empty() }
  } by {
    only_curves_on_air_count(@curves[..first], 0, time)
  }

  for index in first..@curves.size {
    invariant every time: Int {
      if excerpt.is_on_air(time) {
        gains_at(cut, time) == gains_at(old cut, time) + gains_at(@curves[..index], time)
      }
    }

    part = @curves[index].during(excerpt) else {
      prove every time: Int {
        if excerpt.is_on_air(time) {
          gains_at(@curves.value, time) == gains_at(@curves[..index], time)
        }
      } by {
        only_curves_on_air_count(@curves.value, index, time)
      }

      return
    }

    cut.push(part)
  }
}

proof fn only_curves_on_air_count(all: [Curve], count: Int, time: Int) {
  require 0 <= count <= all.size
  require every index in count..all.size { not all[index].window.is_on_air(time) }
  claim gains_at(all, time) == gains_at(all[..count], time)

  if count < all.size { only_curves_on_air_count(all[..all.size - 1], count, time) }
}

test "an excerpt gets just the curves that it meets, cut to fit" {
  curve = Curve { effect: :volume(50), window: Window { start: 0, offset: 0, length: 10 } }
  envelope = Envelope(List.filled_by(4, index => Curve {
    ..curve,
    window: Window { ..curve.window, start: 20 * index },
  }))

  var cut = List<Curve>()
  envelope.add_during(edit cut, Window { start: 10, offset: 0, length: 10 })
  expect cut.is_empty()
  envelope.add_during(edit cut, Window { start: 27, offset: 0, length: 15 })
  expect cut.map(part => part.window)
    == [Window { start: 27, offset: 7, length: 3 }, Window { start: 40, offset: 0, length: 2 }]
}
