// What a clip sounds like, one millisecond at a time. This is the definition that flattening is
// proved against, so it shares none of that code.
part proofs/meaning

import ./clips { Clip, Recording }
import ./curves { Direction, Duck, Effect, Fade }
import ./mix { Part }
import ./sequences { Crossfade, Cue }

// An effect that applies, and how far into it we are.
pub spec data Gain { effect: Effect, offset: Int }

// One millisecond of a recording, and the gains to multiply it by.
pub spec data Sound { source: Recording, offset: Int, gains: List<Gain> }

// Returns all that's heard at an offset into the clip, when `gains` already apply to it.
pub spec fn heard(clip: Clip, offset: Int, gains: [Gain]) -> [Sound] {
  if not 0 <= offset < clip.length { return [] }

  match clip.content {
    :recording(source) => [Sound { source: source.value, offset, gains }]
    :excerpt(source, from) => heard(source.value, from + offset, gains)
    :looped(body) => heard(body.value, offset % body.length, gains)
    :shaped(inner, effect) =>
      heard(inner.value, offset, gains + gain_of(effect, offset, clip.length))
    :ducked(layer, duck, voice) =>
      heard(layer.value, offset, gains + duck_gain(duck, voice.value, offset))
    :mix(mix) => heard_in_mix(mix.parts, offset, gains)
  }
}

pub spec fn heard_in_mix(parts: [Part], offset: Int, gains: [Gain]) -> [Sound] {
  last = parts.last() else return []
  heard_in_mix(parts[..parts.size - 1], offset, gains) + heard(last.clip, offset - last.at, gains)
}

// What's heard, less all that's inside a `volume 0%`. A duck mutes nothing, even at 0%.
pub spec fn unmuted(clip: Clip, offset: Int, gains: [Gain]) -> [Sound] {
  if not 0 <= offset < clip.length { return [] }

  match clip.content {
    :recording(source) => [Sound { source: source.value, offset, gains }]
    :excerpt(source, from) => unmuted(source.value, from + offset, gains)
    :looped(body) => unmuted(body.value, offset % body.length, gains)
    :shaped(_, :volume(0)) => []
    :shaped(inner, effect) =>
      unmuted(inner.value, offset, gains + gain_of(effect, offset, clip.length))
    :ducked(layer, duck, voice) =>
      unmuted(layer.value, offset, gains + duck_gain(duck, voice.value, offset))
    :mix(mix) => unmuted_in_mix(mix.parts, offset, gains)
  }
}

pub spec fn unmuted_in_mix(parts: [Part], offset: Int, gains: [Gain]) -> [Sound] {
  last = parts.last() else return []
  unmuted_in_mix(parts[..parts.size - 1], offset, gains)
    + unmuted(last.clip, offset - last.at, gains)
}

// Whether these gains multiply to nothing because one of them is 0%.
pub spec fn has_zero_volume(gains: [Gain]) -> Bool {
  any gain in gains { gain.effect is :volume(0) }
}

// Whether `kept` has the sound as often as `all` does, or less often if it's at 0%.
pub spec fn keeps_if_audible(kept: [Sound], all: [Sound], sound: Sound) -> Bool {
  lost = all.count_of(sound) - kept.count_of(sound)
  lost == 0 or (lost > 0 and has_zero_volume(sound.gains))
}

// A volume applies throughout a clip, a fade in at its beginning and a fade out at its end.
pub spec fn gain_of(effect: Effect, offset: Int, clip_length: Int) -> [Gain] {
  match effect {
    :volume(_) => [Gain { effect, offset }]
    :fade(fade) => {
      elapsed = if fade.direction is :rising {
        offset
      } else {
        fade.length - (clip_length - offset)
      }

      if 0 <= elapsed < fade.length { [Gain { effect, offset: elapsed }] } else { [] }
    }
  }
}

// What's heard of a sequence's first items, if the crossfade `next` follows them. Both sides of a
// crossfade count from when its later item starts, so they keep in step, and it fades no other
// item.
pub spec fn heard_in_sequence(cues: [Cue], next: Crossfade?, time: Int) -> [Sound] {
  last = cues.last() else return []
  earlier = cues[..cues.size - 1]
  offset = time - next_start(earlier, last.crossfade)
  fade_in = crossfade_gain(last.crossfade, :rising, offset)
  fade_out = crossfade_gain(next, :falling, time - next_start(cues, next))
  heard_in_sequence(earlier, last.crossfade, time) + heard(last.clip, offset, fade_out + fade_in)
}

// The item after these starts just when the last of them ends, or earlier by its crossfade.
pub spec fn next_start(cues: [Cue], next: Crossfade?) -> Int {
  last = cues.last() else return 0
  next_start(cues[..cues.size - 1], last.crossfade) + last.clip.length - overlap(next)
}

pub spec fn overlap(crossfade: Crossfade?) -> Int { crossfade?.length else 0 }

// The gain on one side of a crossfade, at a time since it began.
pub spec fn crossfade_gain(crossfade: Crossfade?, direction: Direction, elapsed: Int) -> [Gain] {
  Crossfade { length, shape, .. } = crossfade else return []
  if not 0 <= elapsed < length { return [] }
  [Gain { effect: :fade(Fade { direction, shape, length }), offset: elapsed }]
}

// Whether the clip plays an excerpt at this offset, at any volume.
pub spec fn is_on(clip: Clip, offset: Int) -> Bool {
  if not 0 <= offset < clip.length { return false }

  match clip.content {
    :recording(_) => true
    :excerpt(source, from) => is_on(source.value, from + offset)
    :looped(body) => is_on(body.value, offset % body.length)
    :shaped(inner, _) | :ducked(inner, _, _) => is_on(inner.value, offset)
    :mix(mix) => any part in mix.parts { is_on(part.clip, offset - part.at) }
  }
}

pub spec fn is_off(clip: Clip, from: Int, to: Int) -> Bool {
  every offset in from..to { not is_on(clip, offset) }
}

// The last offset up to this one at which the voice is on, however long ago that was.
pub spec fn latest_voice(voice: Clip, offset: Int) -> Int? {
  claim if result is some(at) { at <= offset and is_on(voice, at) }
  claim is_off(voice, (result else -1) + 1, offset + 1)

  if offset < 0 { return none }
  if is_on(voice, offset) { offset } else { latest_voice(voice, offset - 1) }
}

// The first offset from this one at which the voice is on.
pub spec fn next_voice(voice: Clip, offset: Int) -> Int? {
  decreases voice.length - offset
  claim if result is some(at) { at >= offset and is_on(voice, at) }
  claim is_off(voice, offset, result else voice.length)

  if offset >= voice.length { return none }
  if is_on(voice, offset) { offset } else { next_voice(voice, offset + 1) }
}

// A duck is low while the voice is on, and through a pause that's too short for both of its ramps.
pub spec fn is_low(duck: Duck, voice: Clip, offset: Int) -> Bool {
  latest_voice(voice, offset) is some(before)
    and next_voice(voice, offset) is some(after)
    and after - (before + 1) < duck.down + duck.up
}

// If it isn't low, it rises from when the voice stopped, falls until the voice starts, or is full.
pub spec fn duck_gain(duck: Duck, voice: Clip, offset: Int) -> [Gain] {
  if is_low(duck, voice, offset) {
    [Gain { effect: :volume(duck.percent), offset }]
  } else if latest_voice(voice, offset) is some(before) and offset - (before + 1) < duck.up {
    rise = Fade { direction: :rising, shape: :linear, length: duck.up, floor: duck.percent }
    [Gain { effect: :fade(rise), offset: offset - (before + 1) }]
  } else if next_voice(voice, offset) is some(after) and after - offset <= duck.down {
    fall = Fade { direction: :falling, shape: :linear, length: duck.down, floor: duck.percent }
    [Gain { effect: :fade(fall), offset: duck.down - (after - offset) }]
  } else {
    []
  }
}

// A fade's level, out of its length, is how far we are from its silent end. A ramp's is a mean of
// its floor and 100%, weighted by how far we are from each.
pub spec fn level(fade: Fade, offset: Int) -> Int {
  from_low_end = if fade.direction is :rising { offset } else { fade.length - offset }
  floor = fade.floor else return from_low_end
  100 * from_low_end + floor * (fade.length - from_low_end)
}

pub spec fn full_level(fade: Fade) -> Int {
  if fade.floor is none { fade.length } else { 100 * fade.length }
}
