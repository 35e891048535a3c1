import random
import ./curves { Percent }
import ./helpers { sequence, tape }
import ./millis { hour, max_millis }
import ./playlist

fn span(start: Millis, end: Millis) -> Span { Span { start, end } }

test "only the nearest voice outside the view is found, if it's within reach" {
  voice = sequence([tape("a", 5), clips.silence(5), tape("a", 2), clips.silence(5), tape("a", 5)])
  expect spans(voice, span(8, 14), 3) == [span(10, 12)]
  expect spans(voice, span(8, 14), each(4, 100)) == [span(4, 5), span(10, 12), span(17, 18)]
  expect spans(voice, span(25, 30), 4) == [span(21, 22)]
}

test "a loop isn't worked through outside the view, nor anywhere if it's silent" {
  middle = max_millis / 2
  expect spans(tape("a", 1).looped(max_millis), span(middle, middle + 1), 100_000 * hour)
    == [span(middle - 1, middle), span(middle, middle + 1), span(middle + 1, middle + 2)]
  expect spans(clips.silence(1).looped(max_millis), span(middle / 2, middle), middle).is_empty()
}

test "a loop keeps its pauses, even if the longest time cuts its last repeat short" {
  voice = sequence([clips.silence(5), tape("a", 5)]).looped(max_millis)
  end = max_millis - 1
  expect spans(voice, span(end - 22, max_millis), 0)
    == [span(end - 22, end - 20), span(end - 15, end - 10), span(end - 5, end)]
}

fn any_clip(edit rng: random.Rng, depth: Int, volume: Percent) -> Clip {
  if depth == 0 {
    return if rng.chance(0.4) { tape("a", rng.below(4)) } else { clips.silence(rng.below(6)) }
  }

  inner = any_clip(edit rng, depth - 1, volume)
  match rng.below(6) {
    0 if inner.length > 0 => inner.looped(rng.below(25))
    1 => {
      to = rng.below(inner.length + 1)
      inner.excerpt(rng.below(to + 1), to)
    }
    2 => inner.shaped(:volume(volume))
    3 => clips.overlay([inner, any_clip(edit rng, depth - 1, volume)])
    else => sequence([inner, any_clip(edit rng, depth - 1, volume)])
  }
}

test "the voice is on just when its playout list has an excerpt, once unmuted" (seed: u64) {
  var rng = random.new(seed), same_rng = random.new(seed)
  voice = any_clip(edit rng, 4, 0)
  entries = playlist.flatten(any_clip(edit same_rng, 4, 100))
  for _ in 0..30 {
    start = rng.below(voice.length + 3)
    view = span(start, start + 1 + rng.below(12))
    reach = rng.below(15)

    var expected = List<Int>()
    for at in view.start - reach..view.end + reach {
      if not entries.any(entry => entry.window.start <= at < entry.window.end()) { continue }
      if at < view.start { expected.clear() }
      expected.push(at)
      if at >= view.end { break }
    }

    found = spans(voice, view, reach)
    var times = List<Int>()
    for one in found {
      for at in one.start..one.end { _ = times.push_unique(at) }
    }

    expect times == expected and found.map(one => one.start).is_sorted()
  }
}

// What's looped may be cut from something with pauses, or have layers that fill each other's.
test "a muted loop without pauses has no more spans for more repeats" (seed: u64) {
  var rng = random.new(seed), same_rng = random.new(seed)
  for _ in 0..20 {
    voice = any_clip(edit rng, 4, 0)
    entries = playlist.flatten(any_clip(edit same_rng, 4, 100))
    from = entries.first()?.window.start else continue
    var to = from
    while entries.any(entry => entry.window.start <= to < entry.window.end()) { to += 1 }

    endless = voice.excerpt(from, to).looped(max_millis)
    few = spans(endless, span(1, 3 * (to - from)), 0)
    many = spans(endless, span(1, 100 * (to - from)), 0)
    expect many.size <= few.size
  }
}
