// A clip is an edit in which every length is known. Clips share their parts, so a segment that's
// used many times is only stored once.
import ./curves { Duck, Effect }
import ./meaning { Sound, duck_gain, gain_of, heard, heard_in_mix, is_on }
import ./millis { Millis, max_millis }
import ./misfit { Misfit }
import ./mix { Mix, Part }

pub data Recording { name: Text, file: Text, duration: Millis }

pub type Clip { pub readonly length: Millis, pub readonly content: Content }
  // No trim or fade reaches outside what it edits, and no part hangs over the end of its mix.
  claim match @content {
    :recording(source) => @length == source.duration
    :excerpt(source, from) => from + @length <= source.length
    :looped(body) => body.length > 0
    :shaped(inner, effect) => @length == inner.length
      and if effect is :fade(fade) { fade.length <= @length }
    :ducked(layer, _, _) => @length == layer.length
    :mix(mix) => every part in mix.parts { part.at + part.clip.length <= @length }
  }

pub type Content =
  | recording(Frozen<Recording>)
  | excerpt(Frozen<Clip>, from: Millis)
  | looped(Frozen<Clip>)
  | shaped(Frozen<Clip>, Effect)
  | ducked(Frozen<Clip>, Duck, voice: Frozen<Clip>)  // The voice isn't played here.
  | mix(Frozen<Mix>)

pub fn whole(take recording: Recording) -> Clip {
  claim result.length == old recording.duration
  claim every at in 0..result.length {
    heard(result, at, []) == [Sound { source: old recording, offset: at, gains: [] }]
  }

  Clip { length: recording.duration, content: :recording(Frozen.of(recording)) }
}

pub fn silence(length: Millis) -> Clip {
  claim result.length == length
  claim every at: Int { heard(result, at, []).is_empty() }

  Clip { length, content: :mix(Frozen.of(Mix([]))) }
}

pub fn Clip.excerpt(take self, from: Millis, to: Millis) -> Clip {
  claim succeeds == (from <= to <= old @length)
  claim if succeeds { result.length == to - from }

  // What's kept sounds as it did, so a fade that's cut through keeps the rest of its curve.
  claim if succeeds {
    every at in 0..to - from { heard(result, at, []) == heard(old self, from + at, []) }
  }

  if max(from, to) > @length { fail Misfit.past_the_end(max(from, to), @length) }
  if from > to { fail Misfit.backward(from, to) }
  if to - from == @length { return self }  // This saves a level for each `for` on what's flexible.
  Clip { length: to - from, content: :excerpt(Frozen.of(self), from) }
}

// Repeats the clip for `length`, cutting the last repeat short if it has to.
pub fn Clip.looped(take self, length: Millis) -> Clip {
  claim succeeds == (old @length > 0)
  claim if succeeds { result.length == length }
  claim if succeeds {
    every at in 0..length {
      heard(result, at, []) == heard(old self, at % old @length, [])
    }
  }

  if @length == 0 { fail Misfit.empty_loop }
  Clip { length, content: :looped(Frozen.of(self)) }
}

pub fn Clip.shaped(take self, effect: Effect) -> Clip {
  claim fails == (effect is :fade(fade) and fade.length > old @length)
  claim if succeeds { result.length == old @length }

  // Nothing moves, and all that's heard gets the effect's gain on top of its own.
  claim if succeeds {
    every at: Int {
      heard(result, at, []) == heard(old self, at, gain_of(effect, at, old @length))
    }
  }

  if effect is :fade(fade) and fade.length > @length { fail Misfit.long_fade(fade.length, @length) }

  Clip { length: @length, content: :shaped(Frozen.of(self), effect) }
}

// Ducks the clip under a voice that starts when it does, and may be longer or shorter.
pub fn Clip.ducked(take self, duck: Duck, voice: Clip) -> Clip {
  claim result.length == old @length

  // Nothing moves, and all that's heard gets the duck's gain on top of its own.
  claim every at: Int {
    heard(result, at, []) == heard(old self, at, duck_gain(duck, voice, at))
  }

  Clip { length: @length, content: :ducked(Frozen.of(self), duck, Frozen.of(voice)) }
}

// Starts all the layers together, and lasts as long as the longest.
pub fn overlay(layers: [Clip]) -> Clip {
  claim succeeds
  claim if succeeds {
    every layer in layers { layer.length <= result.length }
  }

  claim if succeeds {
    result.length == 0 or any layer in layers { layer.length == result.length }
  }

  // No layer is dropped, doubled or moved.
  claim if succeeds {
    every at: Int {
      heard(result, at, []) == layers.flat_map(layer => heard(layer, at, []))
    }
  }

  claim if succeeds {
    every at: Int {
      is_on(result, at) == any layer in layers { is_on(layer, at) }
    }
  }

  parts = layers.map(clip => Part { at: 0, clip })
  prove every at: Int {
    heard_in_mix(parts, at, []) == layers.flat_map(layer => heard(layer, at, []))
  } by {
    layers_are_heard_together(parts, layers, at)
  }

  mixed(parts)
}

proof fn layers_are_heard_together(parts: [Part], layers: [Clip], at: Int) {
  require parts == layers.map(clip => Part { at: 0, clip })
  claim heard_in_mix(parts, at, []) == layers.flat_map(layer => heard(layer, at, []))
}

// Plays each part at its time, and lasts until the last has ended.
pub fn mixed(take parts: List<Part>) -> Clip {
  claim succeeds == every part in old parts { part.end() <= max_millis }
  claim if succeeds {
    result.content is :mix(all) and identical(all.parts, old parts)
  }

  claim if succeeds {
    result.length == 0 or any part in old parts { part.end() == result.length }
  }

  claim if succeeds {
    every time: Int { heard(result, time, []) == heard_in_mix(old parts, time, []) }
  }

  var length: Millis = 0
  for part in parts { length = max(length, end_of(part.at, part.clip.length)) }
  Clip { length, content: :mix(Frozen.of(Mix(parts))) }
}

pub fn end_of(start: Millis, length: Millis) -> Millis {
  Millis.of(start + length) else fail Misfit.too_long
}
