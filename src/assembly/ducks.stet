// Puts each layer of an overlay that ducks under the voice of those that don't.
part of assembly

fn Assembler.duck_layers(edit self, edit built: List<Clip>, layers: [Layer]) {
  proved require built.size == layers.size
  claim built.size == layers.size
  claim every index, clip in built { clip.length == (old built)[index].length }

  // Each layer gets the duck that's written on it, and the others are left alone.
  claim if succeeds {
    every index, layer in layers {
      is_ducked_as_written(@catalog.timing(), layer, (old built)[index], built[index])
        and if built[index].content is :ducked(_, _, voice) and layer.ducking is not none {
          is_voice_of(voice.value, old built, layers)
        }
    }
  }

  voice = voice_of(built, layers)
  for index, layer in layers {
    invariant every later in index..layers.size { identical(built[later], (old built)[later]) }
    invariant every done in 0..index {
      built[done].length == (old built)[done].length
        and is_ducked_as_written(@catalog.timing(), layers[done], (old built)[done], built[done])
        and if built[done].content is :ducked(_, _, under) and layers[done].ducking is not none {
          identical(under.value, voice)
        }
    }

    ducking = layer.ducking else continue
    duck = Duck {
      percent: ducking.percent,
      down: @duck_time(ducking.down),
      up: @duck_time(ducking.up),
    }

    built[index] = built[index].ducked(duck, voice)
  }
}

spec fn is_ducked_as_written(timing: Timing, layer: Layer, before: Clip, after: Clip) -> Bool {
  ducking = layer.ducking else return identical(after, before)
  after.content is :ducked(inner, duck, _)
    and identical(inner.value, before)
    and duck.percent == ducking.percent
    and timing.comes_to(ducking.down, duck.down)
    and timing.comes_to(ducking.up, duck.up)
}

// Whether the voice is on just when a layer that doesn't duck is.
spec fn is_voice_of(voice: Clip, built: [Clip], layers: [Layer]) -> Bool {
  require built.size == layers.size

  every at: Int {
    is_on(voice, at)
      == any index, layer in layers { layer.ducking is none and is_on(built[index], at) }
  }
}

fn voice_of(built: [Clip], layers: [Layer]) -> Clip {
  proved require built.size == layers.size
  claim succeeds == any layer in layers { layer.ducking is none }
  claim if succeeds { is_voice_of(result, built, layers) }

  var speakers = List<Clip>()
  for index, layer in layers {
    invariant every at: Int {
      (any speaker in speakers { is_on(speaker, at) })
        == any done in 0..index { layers[done].ducking is none and is_on(built[done], at) }
    }

    if layer.ducking is none { speakers.push(built[index]) }
  }

  if speakers.is_empty() { fail Misfit.only_ducked_layers }
  clips.overlay(speakers)
}

fn Assembler.duck_time(edit self, time: Time) -> DuckTime {
  length = @lengths.evaluate(time)
  DuckTime.of(length) else fail Misfit.slow_duck(length).problem(time.at)
}
