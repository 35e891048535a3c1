// A clip is an edit in which every length is known. Clips share their parts, so a segment that's
// used many times is only stored once.
import ./curves { Effect, Fade, Shape }
import ./meaning { heard }
import ./millis { Millis, clock }
import ./misfit { Misfit }

pub data Recording { name: Text, file: Text, duration: Millis }

pub type Clip { pub readonly length: Millis, pub readonly content: Content }
  // No trim or fade reaches outside what it edits, and no part hangs over the end of its mix.
  claim match @content {
    :recording(source) => @length == source.duration
    :excerpt(source, from) => from + @length <= source.length
    :looped(body) => body.length > 0
    :shaped(inner, effect) => @length == inner.length
      and if effect is :fade(fade) { fade.length <= @length }
    :mix(parts) => every part in parts.value { part.at + part.clip.length <= @length }
  }

pub type Content =
  | recording(Frozen<Recording>)
  | excerpt(Frozen<Clip>, from: Millis)
  | looped(Frozen<Clip>)
  | shaped(Frozen<Clip>, Effect)
  | mix(Frozen<List<Part>>)  // A sequence, an overlay or, with no parts, a silence.

pub data Part { at: Millis, clip: Clip }

pub fn whole(take recording: Recording) -> Clip {
  Clip { length: recording.duration, content: :recording(Frozen.of(recording)) }
}

pub fn silence(length: Millis) -> Clip { Clip { length, content: :mix(Frozen.of(List<Part>())) } }

pub fn Clip.excerpt(take self, from: Millis, to: Millis) -> Clip {
  claim succeeds == (from <= to <= old @length)
  claim if succeeds { result.length == to - from }

  // What's kept sounds as it did, so a fade that's cut through keeps the rest of its curve.
  claim if succeeds {
    every at in 0..to - from { heard(result, at, []) == heard(old self, from + at, []) }
  }

  if max(from, to) > @length { fail Misfit.past_the_end(max(from, to), @length) }
  if from > to { fail Misfit.backward(from, to) }
  Clip { length: to - from, content: :excerpt(Frozen.of(self), from) }
}

// Repeats the clip for `length`, cutting the last repeat short if it has to.
pub fn Clip.looped(take self, length: Millis) -> Clip {
  claim succeeds == (old @length > 0)
  claim if succeeds { result.length == length }
  claim if succeeds {
    every at in 0..length {
      heard(result, at, []) == heard(old self, at % old @length, [])
    }
  }

  if @length == 0 { fail Misfit.empty_loop }
  Clip { length, content: :looped(Frozen.of(self)) }
}

pub fn Clip.shaped(take self, effect: Effect) -> Clip {
  if effect is :fade(fade) and fade.length > @length { fail Misfit.long_fade(fade.length, @length) }

  Clip { length: @length, content: :shaped(Frozen.of(self), effect) }
}

// Starts all the layers together, and lasts as long as the longest.
pub fn overlay(layers: [Clip]) -> Clip {
  claim succeeds
  claim if succeeds {
    every layer in layers { layer.length <= result.length }
  }

  claim if succeeds {
    result.length == 0 or any layer in layers { layer.length == result.length }
  }

  mix(layers.map(clip => Part { at: 0, clip }))
}

pub data Crossfade { length: Millis, shape: Shape }

// Clips that play one after another, and the time at which the last ends.
pub type Sequence { parts: List<Part> = [], end: Millis = 0 }

pub fn Sequence.new() -> Sequence { Sequence {} }

pub fn Sequence.push(edit self, take clip: Clip) {
  at = @end
  @end = end_of(at, clip.length)
  @parts.push(Part { at, clip })
}

// Starts the clip early, and fades it in while the one before it fades out.
pub fn Sequence.crossfade_to(edit self, take clip: Clip, crossfade: Crossfade) {
  require not @parts.is_empty()

  Crossfade { length, shape } = crossfade
  edit previous = @parts[@parts.size - 1].clip
  shorter = min(previous.length, clip.length)
  if length > shorter { fail Misfit.long_fade(length, shorter) }

  previous = previous.shaped(:fade(Fade { direction: :falling, shape, length }))
  @end -= length
  @push(clip.shaped(:fade(Fade { direction: :rising, shape, length })))
}

pub fn Sequence.finish(take self) -> Clip { mix(@parts) }

fn mix(take parts: List<Part>) -> Clip {
  var length: Millis = 0
  for part in parts { length = max(length, end_of(part.at, part.clip.length)) }
  Clip { length, content: :mix(Frozen.of(parts)) }
}

pub fn end_of(start: Millis, length: Millis) -> Millis {
  Millis.of(start + length) else fail Misfit.too_long
}
