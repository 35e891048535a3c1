// Trimming a recording and trimming a fade are the same arithmetic, and this module has all of it.
import ./millis { Millis, max_millis }

type Offset = Int where -max_millis <= it <= max_millis

// A stretch of something that has its own timeline, such as a recording or a fade, and when it's on
// air. At `start` in the show it's `offset` from its own beginning, and it runs on for `length`.
pub data Window { start: Millis, offset: Millis, length: Millis }
  where length > 0, start + length <= max_millis, offset + length <= max_millis

// The first time in the show that's after the window.
pub fn Window.end(self) -> Millis { @start + @length }

// The first offset that's after the window.
pub fn Window.end_offset(self) -> Millis { @offset + @length }

pub spec fn Window.is_on_air(self, time: Int) -> Bool { @start <= time < @start + @length }

pub spec fn Window.offset_at(self, time: Int) -> Int { @offset + time - @start }

// Returns the window onto a part that begins at the offset `at`, or none if none of it is in view.
// A duck's ramp may begin before the offset 0.
pub fn Window.onto_part(self, at: Offset, length: Millis) -> Window? {
  first = max(@offset, at)
  end = min(@end_offset(), at + length)
  if first >= end { return none }

  Window { start: @start + first - @offset, offset: first - at, length: end - first }
}

// Given a window onto an excerpt that begins `from` into its source, returns the one onto the
// source.
pub fn Window.onto_source(self, from: Millis) -> Window {
  require from + @offset + @length <= max_millis

  Window { ..self, offset: from + @offset }
}

// Returns the part of this window that's on air while `other` is, if there's any.
pub fn Window.during(self, other: Window) -> Window? {
  start = max(@start, other.start)
  end = min(@end(), other.end())
  if start >= end { return none }

  Window { start, offset: @offset + start - @start, length: end - start }
}

test "a part is cut to what's in view" {
  window = Window { start: 100, offset: 10, length: 20 }
  expect window.onto_part(0, 15) == Window { start: 100, offset: 10, length: 5 }
  expect window.onto_part(15, 5) == Window { start: 105, offset: 0, length: 5 }
  expect window.onto_part(25, 50) == Window { start: 115, offset: 0, length: 5 }
  expect window.onto_part(-5, 20) == Window { start: 100, offset: 15, length: 5 }
  expect window.onto_part(each(0, 30), 10) is none
  expect window.onto_part(15, 0) is none
}
