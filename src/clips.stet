// A clip is an edit in which every length is known. Clips share their parts, so a segment that's
// used many times is only stored once.
import ./curves { Direction, Duck, Effect, Fade, Shape }
import ./meaning { Gain, Sound, duck_gain, gain_of, heard, heard_in_mix, is_on }
import ./millis { Millis, max_millis }
import ./misfit { Misfit }
import ./mix { Mix, Part, are_in_order }

pub data Recording { name: Text, file: Text, duration: Millis }

pub type Clip { pub readonly length: Millis, pub readonly content: Content }
  // No trim or fade reaches outside what it edits, and no part hangs over the end of its mix.
  claim match @content {
    :recording(source) => @length == source.duration
    :excerpt(source, from) => from + @length <= source.length
    :looped(body) => body.length > 0
    :shaped(inner, effect) => @length == inner.length
      and if effect is :fade(fade) { fade.length <= @length }
    :ducked(layer, _, _) => @length == layer.length
    :mix(mix) => every part in mix.parts { part.at + part.clip.length <= @length }
  }

pub type Content =
  | recording(Frozen<Recording>)
  | excerpt(Frozen<Clip>, from: Millis)
  | looped(Frozen<Clip>)
  | shaped(Frozen<Clip>, Effect)
  | ducked(Frozen<Clip>, Duck, voice: Frozen<Clip>)  // The voice isn't played here.
  | mix(Frozen<Mix>)

pub fn whole(take recording: Recording) -> Clip {
  claim result.length == old recording.duration
  claim every at in 0..result.length {
    heard(result, at, []) == [Sound { source: old recording, offset: at, gains: [] }]
  }

  Clip { length: recording.duration, content: :recording(Frozen.of(recording)) }
}

pub fn silence(length: Millis) -> Clip {
  claim result.length == length
  claim every at: Int { heard(result, at, []).is_empty() }

  Clip { length, content: :mix(Frozen.of(Mix([]))) }
}

pub fn Clip.excerpt(take self, from: Millis, to: Millis) -> Clip {
  claim succeeds == (from <= to <= old @length)
  claim if succeeds { result.length == to - from }

  // What's kept sounds as it did, so a fade that's cut through keeps the rest of its curve.
  claim if succeeds {
    every at in 0..to - from { heard(result, at, []) == heard(old self, from + at, []) }
  }

  if max(from, to) > @length { fail Misfit.past_the_end(max(from, to), @length) }
  if from > to { fail Misfit.backward(from, to) }
  if to - from == @length { return self }  // This saves a level for each `for` on what's flexible.
  Clip { length: to - from, content: :excerpt(Frozen.of(self), from) }
}

// Repeats the clip for `length`, cutting the last repeat short if it has to.
pub fn Clip.looped(take self, length: Millis) -> Clip {
  claim succeeds == (old @length > 0)
  claim if succeeds { result.length == length }
  claim if succeeds {
    every at in 0..length {
      heard(result, at, []) == heard(old self, at % old @length, [])
    }
  }

  if @length == 0 { fail Misfit.empty_loop }
  Clip { length, content: :looped(Frozen.of(self)) }
}

pub fn Clip.shaped(take self, effect: Effect) -> Clip {
  claim fails == (effect is :fade(fade) and fade.length > old @length)
  claim if succeeds { result.length == old @length }

  // Nothing moves, and all that's heard gets the effect's gain on top of its own.
  claim if succeeds {
    every at: Int {
      heard(result, at, []) == heard(old self, at, gain_of(effect, at, old @length))
    }
  }

  if effect is :fade(fade) and fade.length > @length { fail Misfit.long_fade(fade.length, @length) }

  Clip { length: @length, content: :shaped(Frozen.of(self), effect) }
}

// Ducks the clip under a voice that starts when it does, and may be longer or shorter.
pub fn Clip.ducked(take self, duck: Duck, voice: Clip) -> Clip {
  claim result.length == old @length

  // Nothing moves, and all that's heard gets the duck's gain on top of its own.
  claim every at: Int {
    heard(result, at, []) == heard(old self, at, duck_gain(duck, voice, at))
  }

  Clip { length: @length, content: :ducked(Frozen.of(self), duck, Frozen.of(voice)) }
}

// Starts all the layers together, and lasts as long as the longest.
pub fn overlay(layers: [Clip]) -> Clip {
  claim succeeds
  claim if succeeds {
    every layer in layers { layer.length <= result.length }
  }

  claim if succeeds {
    result.length == 0 or any layer in layers { layer.length == result.length }
  }

  // No layer is dropped, doubled or moved.
  claim if succeeds {
    every at: Int {
      heard(result, at, []) == layers.flat_map(layer => heard(layer, at, []))
    }
  }

  claim if succeeds {
    every at: Int {
      is_on(result, at) == any layer in layers { is_on(layer, at) }
    }
  }

  parts = layers.map(clip => Part { at: 0, clip })
  prove every at: Int {
    heard_in_mix(parts, at, []) == layers.flat_map(layer => heard(layer, at, []))
  } by {
    layers_are_heard_together(parts, layers, at)
  }

  mixed(parts)
}

proof fn layers_are_heard_together(parts: [Part], layers: [Clip], at: Int) {
  require parts == layers.map(clip => Part { at: 0, clip })
  claim heard_in_mix(parts, at, []) == layers.flat_map(layer => heard(layer, at, []))
}

pub data Crossfade { length: Millis, shape: Shape }

// The gain on one of its two sides, at a time since it began.
spec fn Crossfade.gain(self, direction: Direction, elapsed: Int) -> [Gain] {
  if not 0 <= elapsed < @length { return [] }
  [Gain { effect: :fade(Fade { direction, shape: @shape, length: @length }), offset: elapsed }]
}

// Clips that play one after another, and the time at which the last ends.
pub type Sequence { parts: List<Part> = [], pub readonly end: Millis = 0 }
  claim @end == if @parts.last() is some(last) { last.at + last.clip.length } else { 0 }
  // No item plays on after the last one.
  claim every part in @parts { part.at + part.clip.length <= @end }
  claim are_in_order(@parts)

pub fn Sequence.new() -> Sequence { Sequence {} }

spec fn Sequence.heard_at(self, at: Int) -> [Sound] { heard_in_mix(@parts, at, []) }

pub fn Sequence.push(edit self, take clip: Clip) {
  claim succeeds == (old @end + old clip.length <= max_millis)
  claim if succeeds { @end == old @end + old clip.length }
  claim if succeeds {
    @parts == old @parts + [Part { at: old @end, clip: old clip }]
  }

  // There's no gap and no overlap: the clip is heard alone, from just when the others end.
  claim if succeeds {
    every time: Int {
      @heard_at(time)
        == if time < old @end {
          (old self).heard_at(time)
        } else {
          heard(old clip, time - old @end, [])
        }
    }
  }

  @place(@end, clip)
}

// Starts the clip early, and fades it in while the one before it fades out.
pub fn Sequence.crossfade_to(edit self, take clip: Clip, crossfade: Crossfade) {
  require not @parts.is_empty()

  spec earlier = (old @parts)[..(old @parts).size - 1]
  spec outgoing = (old @parts)[(old @parts).size - 1]
  spec start = old @end - crossfade.length
  claim succeeds
    == (crossfade.length <= min(outgoing.clip.length, old clip.length)
      and start + old clip.length <= max_millis)
  claim if succeeds { @end == start + old clip.length }

  // Both fades run from when the clip starts until the one before it ends, and keep in step.
  // Earlier items aren't faded.
  claim if succeeds {
    every time: Int {
      @heard_at(time)
        == heard_in_mix(earlier, time, [])
          + heard(outgoing.clip, time - outgoing.at, crossfade.gain(:falling, time - start))
          + heard(old clip, time - start, crossfade.gain(:rising, time - start))
    }
  }

  // The clip alone is now the last item, so it's all that the next crossfade will fade out.
  claim if succeeds {
    @parts.last() is some(last) and last.at == start and every offset: Int {
      heard(last.clip, offset, []) == heard(old clip, offset, crossfade.gain(:rising, offset))
    }
  }

  Crossfade { length, shape } = crossfade
  edit previous = @parts[@parts.size - 1].clip
  shorter = min(previous.length, clip.length)
  if length > shorter { fail Misfit.long_fade(length, shorter) }

  previous = previous.shaped(:fade(Fade { direction: :falling, shape, length }))
  @place(@end - length, clip.shaped(:fade(Fade { direction: :rising, shape, length })))
}

fn Sequence.place(edit self, at: Millis, take clip: Clip) {
  proved require at + clip.length >= @end
  proved require if @parts.last() is some(last) { last.at <= at }

  @end = end_of(at, clip.length)
  @parts.push(Part { at, clip })
}

pub fn Sequence.finish(take self) -> Clip {
  claim succeeds
  claim if succeeds { result.length == old @end }
  claim if succeeds {
    every time: Int { heard(result, time, []) == (old self).heard_at(time) }
  }

  // So a cut can always search it.
  claim if succeeds { result.content is :mix(mix) and are_in_order(mix.parts) }

  mixed(@parts)
}

// A sequence with a gap in place of one item. Filling the gap takes the same time and memory
// however many other items there are.
pub type Frame { before: Clip, gap: Part, after: Clip, pub readonly length: Millis }
  // The earlier items end by the end of the gap, and any later ones end the sequence.
  claim @before.length <= @gap.end() and @length == max(@gap.end(), @after.length)

// Takes out the item at this index. Its neighbors keep their own sides of any crossfades.
pub fn Sequence.frame_around(self, index: Size) -> Frame {
  require index < @parts.size
  claim succeeds
  claim if succeeds { result.length == @end and result.gap == @parts[index] }
  claim if succeeds {
    every time: Int {
      heard(result.before, time, []) == heard_in_mix(@parts[..index], time, [])
        and heard(result.after, time, []) == heard_in_mix(@parts[index + 1..], time, [])
    }
  }

  Frame {
    before: mixed(@parts[..index]),
    gap: @parts[index],
    after: mixed(@parts[index + 1..]),
    length: @end,
  }
}

// How much longer the sequence is than what's in its gap.
pub fn Frame.taken(self) -> Millis { @length - @gap.clip.length }

pub fn Frame.filled(self, take clip: Clip) -> Clip {
  require clip.length >= @gap.clip.length

  spec extra = old clip.length - @gap.clip.length
  claim succeeds == (@length + extra <= max_millis)
  claim if succeeds { result.length == @length + extra }

  // The clip starts where the gap did, and the later items move by just the time that it adds.
  claim if succeeds {
    every time: Int {
      heard(result, time, [])
        == heard(@before, time, [])
          + heard(old clip, time - @gap.at, [])
          + heard(@after, time - extra, [])
    }
  }

  delay = clip.length - @gap.clip.length
  mixed([
    Part { at: 0, clip: @before },
    Part { at: @gap.at, clip },
    Part { at: delay, clip: @after },
  ])
}

// Plays each part at its time, and lasts until the last has ended.
fn mixed(take parts: List<Part>) -> Clip {
  claim if succeeds {
    every time: Int { heard(result, time, []) == heard_in_mix(old parts, time, []) }
  }

  var length: Millis = 0
  for part in parts { length = max(length, end_of(part.at, part.clip.length)) }
  Clip { length, content: :mix(Frozen.of(Mix(parts))) }
}

pub fn end_of(start: Millis, length: Millis) -> Millis {
  Millis.of(start + length) else fail Misfit.too_long
}
