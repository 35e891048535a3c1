// Finds when a voice is on, which is whenever its clip plays an excerpt, at any volume.
import ./clips { Clip }
import ./meaning { is_off, is_on, latest_voice, next_voice }
import ./millis { Millis }
import ./window { Window }

// From `start` up to but not including `end`.
pub data Span { start: Millis, end: Millis } where start < end

pub spec fn covers(all: [Span], offset: Int) -> Bool {
  any span in all { span.start <= offset < span.end }
}

// Whether the spans have the nearest voice on each side of an offset, if that's in `from..to`.
pub spec fn covers_nearest(all: [Span], voice: Clip, offset: Int, from: Int, to: Int) -> Bool {
  (if latest_voice(voice, offset) is some(at) { at < from or covers(all, at) })
    and (if next_voice(voice, offset) is some(at) { at >= to or covers(all, at) })
}

// Returns when the voice is on between two offsets, in order of the spans' starts. They may
// overlap. Of the `reach` on each side, which may have been trimmed away, it returns only the
// nearest millisecond of voice.
pub fn spans(voice: Clip, view: Span, reach: Millis) -> List<Span> {
  claim every later in 0..result.size {
    every earlier in 0..later { result[earlier].start <= result[later].start }
  }

  claim every offset: Int {
    if covers(result, offset) { is_on(voice, offset) }
  }

  claim every offset in view.start..view.end {
    covers_nearest(result, voice, offset, view.start - reach, view.end + reach)
  }

  var found = List<Span>()
  if last_on(voice, view.start - reach, view.start) is some(at) {
    found.push(Span { start: at, end: at + 1 })
  }

  window = Window { start: view.start, offset: view.start, length: view.end - view.start }
  spec before = found
  if window.onto_part(0, voice.length) is some(visible) { add_spans(edit found, voice, visible) }
  prove every offset: Int {
    covers(found, offset) == (covers(before, offset) or covers_after(found, before.size, offset))
  }

  if first_on(voice, view.end, view.end + reach) is some(at) {
    found.push(Span { start: at, end: at + 1 })
  }

  spec unsorted = found
  found.sort_by_int(span => span.start)
  prove every offset: Int { covers(found, offset) == covers(unsorted, offset) }
  found
}

spec fn starts_with(all: [Span], earlier: [Span]) -> Bool {
  earlier.size <= all.size and every index, span in earlier { all[index] == span }
}

// Whether one of the spans after the first `count` covers the offset.
spec fn covers_after(all: [Span], count: Int, offset: Int) -> Bool {
  any index, span in all { index >= count and span.start <= offset < span.end }
}

// Adds spans that cover each excerpt that the window shows of the clip.
fn add_spans(edit found: List<Span>, clip: Clip, window: Window) {
  proved require window.offset + window.length <= clip.length
  claim starts_with(found, old found)
  claim every time: Int {
    covers_after(found, (old found).size, time)
      == (window.is_on_air(time) and is_on(clip, window.offset_at(time)))
  }

  match clip.content {
    :recording(_) => found.push(Span { start: window.start, end: window.end() })
    :excerpt(source, from) => add_spans(edit found, source.value, window.onto_source(from))
    :looped(body) => add_repeated_spans(edit found, body.value, window)
    :shaped(inner, _) | :ducked(inner, _, _) => add_spans(edit found, inner.value, window)
    :mix(mix) => {
      (low, high) = mix.range_between(window.offset, window.end_offset())
      for part in mix.parts[low..high] {
        if window.onto_part(part.at, part.clip.length) is some(visible) {
          add_spans(edit found, part.clip, visible)
        }
      }
    }
  }
}

// Whether the spans after the earlier ones cover just what the window shows of a loop of `body`.
spec fn adds_repeats(all: [Span], earlier: [Span], body: Clip, window: Window) -> Bool {
  require body.length > 0

  starts_with(all, earlier) and every time: Int {
    covers_after(all, earlier.size, time)
      == (window.is_on_air(time) and is_on(body, window.offset_at(time) % body.length))
  }
}

// If one whole repeat is all silence or all voice, so are the rest, and there may be billions.
fn add_repeated_spans(edit found: List<Span>, body: Clip, window: Window) {
  proved require body.length > 0
  claim adds_repeats(found, old found, body, window)

  first = window.offset.round_up(body.length)
  next = first + body.length
  if next > window.end_offset() { return add_each_repeat(edit found, body, window) }

  match take whole_repeat(body, window.start + first - window.offset) {
    :silent => {}
    :unbroken => found.push(Span { start: window.start, end: window.end() })
    :with_pauses(listed) => {
      // Listing that repeat again would double the work at each level of loops inside loops, and
      // copying it may double the memory.
      if found.is_empty() { found = listed } else { found.append(listed) }
      if window.onto_part(0, first) is some(before) { add_each_repeat(edit found, body, before) }
      if window.onto_part(next, window.length) is some(after) {
        add_each_repeat(edit found, body, after)
      }
    }
  }
}

fn add_each_repeat(edit found: List<Span>, body: Clip, window: Window) {
  proved require body.length > 0
  claim adds_repeats(found, old found, body, window)

  for repeat in window.offset / body.length..window.end_offset().ceil_div(body.length) {
    invariant every time: Int {
      covers_after(found, (old found).size, time)
        == (window.is_on_air(time)
          and window.offset_at(time) < repeat * body.length
          and is_on(body, window.offset_at(time) % body.length))
    }

    if window.onto_part(repeat * body.length, body.length) is some(visible) {
      add_spans(edit found, body, visible)
    }
  }
}

type Repeat = silent | unbroken | with_pauses(List<Span>)

// Finds out whether a loop has pauses, from the repeat that begins at the time `start`.
fn whole_repeat(body: Clip, start: Millis) -> Repeat {
  proved require body.length > 0
  claim match result {
    :silent => is_off(body, 0, body.length)
    :unbroken => every offset in 0..body.length { is_on(body, offset) }
    :with_pauses(listed) => every time: Int { covers(listed, time) == is_on(body, time - start) }
  }

  if is_one_excerpt(body) { return :unbroken }

  var found = List<Span>()
  add_spans(edit found, body, Window { start, offset: 0, length: body.length })
  prove every offset in 0..body.length {
    is_on(body, offset) == covers_after(found, 0, start + offset)
  }

  if found.is_empty() { return :silent }

  spec unsorted = found
  found.sort_by_int(span => span.start)
  prove every time: Int { covers(found, time) == covers_after(unsorted, 0, time) }
  if first_pause(found, start) < start + body.length { return :with_pauses(found) }

  :unbroken
}

// That's what most loops repeat, and it needs no list to see that it has no pause.
fn is_one_excerpt(clip: Clip) -> Bool {
  claim if result {
    every offset in 0..clip.length { is_on(clip, offset) }
  }

  match clip.content {
    :recording(_) => true
    :excerpt(inner, _) | :shaped(inner, _) | :ducked(inner, _, _) => is_one_excerpt(inner.value)
    :looped(_) | :mix(_) => false
  }
}

// Returns the first time from `from` on that isn't covered, given spans in order of their starts.
fn first_pause(sorted: [Span], from: Millis) -> Millis {
  claim every time in from..result { covers(sorted, time) }

  var end = from
  for span in sorted {
    if span.start > end { break }
    end = max(end, span.end)
  }

  end
}

// Returns the first offset in `from..to` at which the clip is on. The range may overhang the clip.
fn first_on(clip: Clip, from: Int, to: Int) -> Int? {
  claim if result is some(at) { from <= at < to and is_on(clip, at) }
  claim is_off(clip, from, result else to)

  start = max(from, 0)
  end = min(to, clip.length)
  if start >= end { return none }

  match clip.content {
    :recording(_) => start
    :excerpt(source, skipped) =>
      (try first_on(source.value, start + skipped, end + skipped)) - skipped
    :looped(body) => first_on_in_loop(body.value, start, end)
    :shaped(inner, _) | :ducked(inner, _, _) => first_on(inner.value, start, end)
    :mix(mix) => {
      (low, high) = mix.range_between(start, end)
      var first: Int? = none
      for index in low..high {
        if mix.later_parts_start_from(index, first else end) { break }

        part = mix.parts[index]
        if first_on(part.clip, start - part.at, (first else end) - part.at) is some(at) {
          first = part.at + at
        }
      }

      first
    }
  }
}

// One repeat's worth is enough: the rest of the one that `from` is in, and the start of the next.
fn first_on_in_loop(body: Clip, from: Millis, to: Millis) -> Int? {
  proved require body.length > 0
  claim if result is some(at) { from <= at < to and is_on(body, at % body.length) }
  claim every offset in from..(result else to) { not is_on(body, offset % body.length) }

  phase = from % body.length
  repeat = from - phase
  if first_on(body, phase, to - repeat) is some(at) { return repeat + at }

  next = repeat + body.length
  next + try first_on(body, 0, min(phase, to - next))
}

// The mirror image of `first_on`.
fn last_on(clip: Clip, from: Int, to: Int) -> Int? {
  claim if result is some(at) { from <= at < to and is_on(clip, at) }
  claim is_off(clip, (result else from - 1) + 1, to)

  start = max(from, 0)
  end = min(to, clip.length)
  if start >= end { return none }

  match clip.content {
    :recording(_) => end - 1
    :excerpt(source, skipped) =>
      (try last_on(source.value, start + skipped, end + skipped)) - skipped
    :looped(body) => last_on_in_loop(body.value, start, end)
    :shaped(inner, _) | :ducked(inner, _, _) => last_on(inner.value, start, end)
    :mix(mix) => {
      (low, high) = mix.range_between(start, end)
      var last: Int? = none
      for index in reverse low..high {
        invariant every done in index..mix.parts.size {
          is_off(
            mix.parts[done].clip,
            (last else start - 1) + 1 - mix.parts[done].at,
            end - mix.parts[done].at,
          )
        }

        after = if last is some(at) { at + 1 } else { start }
        if mix.earlier_parts_end_by(index, after) { break }

        part = mix.parts[index]
        if last_on(part.clip, after - part.at, end - part.at) is some(at) { last = part.at + at }
      }

      last
    }
  }
}

fn last_on_in_loop(body: Clip, from: Millis, to: Millis) -> Int? {
  proved require body.length > 0
  claim if result is some(at) { from <= at < to and is_on(body, at % body.length) }
  claim every offset in (result else from - 1) + 1..to { not is_on(body, offset % body.length) }

  phase = to % body.length
  repeat = to - phase
  if last_on(body, from - repeat, phase) is some(at) { return repeat + at }

  previous = repeat - body.length
  previous + try last_on(body, max(phase, from - previous), body.length)
}
