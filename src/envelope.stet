// The curves that one edit puts on a clip. A fade or a volume has one. A duck may have thousands,
// over thousands of excerpts, so they're shared, and each excerpt finds its own by binary search.
import ./curves { Curve }
import ./window { Window }

pub type Envelope { pub readonly curves: Frozen<List<Curve>> }
  claim are_in_time_order(@curves.value)

// Whether each curve has ended before any later one starts.
pub spec fn are_in_time_order(curves: [Curve]) -> Bool {
  every later in 0..curves.size {
    every earlier in 0..later { curves[earlier].window.end() <= curves[later].window.start }
  }
}

pub fn Envelope.new(take curves: List<Curve>) -> Envelope {
  proved require are_in_time_order(curves)

  Envelope { curves: Frozen.of(curves) }
}

// Adds the part of each curve that applies while `excerpt` is on air.
pub fn Envelope.add_during(self, edit cut: List<Curve>, excerpt: Window) {
  first = @curves.partition_point(curve => curve.window.end() <= excerpt.start)
  for index in first..@curves.size { cut.push(@curves[index].during(excerpt) else return) }
}

test "an excerpt gets just the curves that it meets, cut to fit" {
  curve = Curve { effect: :volume(50), window: Window { start: 0, offset: 0, length: 10 } }
  envelope = Envelope(List.filled_by(4, index => Curve {
    ..curve,
    window: Window { ..curve.window, start: 20 * index },
  }))

  var cut = List<Curve>()
  envelope.add_during(edit cut, Window { start: 10, offset: 0, length: 10 })
  expect cut.is_empty()
  envelope.add_during(edit cut, Window { start: 27, offset: 0, length: 15 })
  expect cut.map(part => part.window)
    == [Window { start: 27, offset: 7, length: 3 }, Window { start: 40, offset: 0, length: 2 }]
}
