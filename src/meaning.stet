// What a clip sounds like, one millisecond at a time. This is the definition that flattening is
// proved against, so it shares none of that code.
import ./clips { Clip, Part, Recording }
import ./curves { Duck, Effect, Fade }

// An effect that applies, and how far into it we are.
pub spec data Gain { effect: Effect, offset: Int }

// One millisecond of a recording, and the gains to multiply it by.
pub spec data Sound { source: Recording, offset: Int, gains: List<Gain> }

// Returns all that's heard at an offset into the clip, when `gains` already apply to it.
pub spec fn heard(clip: Clip, offset: Int, gains: [Gain]) -> [Sound] {
  if not 0 <= offset < clip.length { return [] }

  match clip.content {
    :recording(source) => [Sound { source: source.value, offset, gains }]
    :excerpt(source, from) => heard(source.value, from + offset, gains)
    :looped(body) => heard(body.value, offset % body.length, gains)
    :shaped(inner, effect) =>
      heard(inner.value, offset, gains + gain_of(effect, offset, clip.length))
    :ducked(layer, duck, voice) =>
      heard(layer.value, offset, gains + duck_gain(duck, voice.value, offset))
    :mix(parts, _) => heard_in_mix(parts.value, offset, gains)
  }
}

pub spec fn heard_in_mix(parts: [Part], offset: Int, gains: [Gain]) -> [Sound] {
  last = parts.last() else return []
  heard_in_mix(parts[..parts.size - 1], offset, gains) + heard(last.clip, offset - last.at, gains)
}

// What's heard, less all that's inside a `volume 0%`. A duck mutes nothing, even at 0%.
pub spec fn unmuted(clip: Clip, offset: Int, gains: [Gain]) -> [Sound] {
  if not 0 <= offset < clip.length { return [] }

  match clip.content {
    :recording(source) => [Sound { source: source.value, offset, gains }]
    :excerpt(source, from) => unmuted(source.value, from + offset, gains)
    :looped(body) => unmuted(body.value, offset % body.length, gains)
    :shaped(_, :volume(0)) => []
    :shaped(inner, effect) =>
      unmuted(inner.value, offset, gains + gain_of(effect, offset, clip.length))
    :ducked(layer, duck, voice) =>
      unmuted(layer.value, offset, gains + duck_gain(duck, voice.value, offset))
    :mix(parts, _) => unmuted_in_mix(parts.value, offset, gains)
  }
}

pub spec fn unmuted_in_mix(parts: [Part], offset: Int, gains: [Gain]) -> [Sound] {
  last = parts.last() else return []
  unmuted_in_mix(parts[..parts.size - 1], offset, gains)
    + unmuted(last.clip, offset - last.at, gains)
}

// A volume applies throughout a clip, a fade in at its beginning and a fade out at its end.
pub spec fn gain_of(effect: Effect, offset: Int, clip_length: Int) -> [Gain] {
  match effect {
    :volume(_) => [Gain { effect, offset }]
    :fade(fade) => {
      elapsed = if fade.direction is :rising {
        offset
      } else {
        fade.length - (clip_length - offset)
      }

      if 0 <= elapsed < fade.length { [Gain { effect, offset: elapsed }] } else { [] }
    }
  }
}

// Whether the clip plays an excerpt at this offset, at any volume.
pub spec fn is_on(clip: Clip, offset: Int) -> Bool {
  if not 0 <= offset < clip.length { return false }

  match clip.content {
    :recording(_) => true
    :excerpt(source, from) => is_on(source.value, from + offset)
    :looped(body) => is_on(body.value, offset % body.length)
    :shaped(inner, _) | :ducked(inner, _, _) => is_on(inner.value, offset)
    :mix(parts, _) => any part in parts.value { is_on(part.clip, offset - part.at) }
  }
}

pub spec fn is_off(clip: Clip, from: Int, to: Int) -> Bool {
  every offset in from..to { not is_on(clip, offset) }
}

// The last offset up to this one at which the voice is on, however long ago that was.
pub spec fn latest_voice(voice: Clip, offset: Int) -> Int? {
  claim if result is some(at) { at <= offset and is_on(voice, at) }
  claim is_off(voice, (result else -1) + 1, offset + 1)

  if offset < 0 { return none }
  if is_on(voice, offset) { offset } else { latest_voice(voice, offset - 1) }
}

// The first offset from this one at which the voice is on.
pub spec fn next_voice(voice: Clip, offset: Int) -> Int? {
  decreases voice.length - offset
  claim if result is some(at) { at >= offset and is_on(voice, at) }
  claim is_off(voice, offset, result else voice.length)

  if offset >= voice.length { return none }
  if is_on(voice, offset) { offset } else { next_voice(voice, offset + 1) }
}

// A duck is low while the voice is on, and through a pause that's too short for both of its ramps.
pub spec fn is_low(duck: Duck, voice: Clip, offset: Int) -> Bool {
  latest_voice(voice, offset) is some(before)
    and next_voice(voice, offset) is some(after)
    and after - (before + 1) < duck.down + duck.up
}

// If it isn't low, it rises from when the voice stopped, falls until the voice starts, or is full.
pub spec fn duck_gain(duck: Duck, voice: Clip, offset: Int) -> [Gain] {
  if is_low(duck, voice, offset) {
    [Gain { effect: :volume(duck.percent), offset }]
  } else if latest_voice(voice, offset) is some(before) and offset - (before + 1) < duck.up {
    rise = Fade { direction: :rising, shape: :linear, length: duck.up, floor: duck.percent }
    [Gain { effect: :fade(rise), offset: offset - (before + 1) }]
  } else if next_voice(voice, offset) is some(after) and after - offset <= duck.down {
    fall = Fade { direction: :falling, shape: :linear, length: duck.down, floor: duck.percent }
    [Gain { effect: :fade(fall), offset: duck.down - (after - offset) }]
  } else {
    []
  }
}

// A fade's level, out of its length, is how far we are from its silent end. A ramp's is a mean of
// its floor and 100%, weighted by how far we are from each.
pub spec fn level(fade: Fade, offset: Int) -> Int {
  from_low_end = if fade.direction is :rising { offset } else { fade.length - offset }
  floor = fade.floor else return from_low_end
  100 * from_low_end + floor * (fade.length - from_low_end)
}

pub spec fn full_level(fade: Fade) -> Int {
  if fade.floor is none { fade.length } else { 100 * fade.length }
}

// A clip is on just when something is heard of it, whatever its gains.
pub proof fn on_means_heard(clip: Clip, offset: Int, gains: [Gain]) {
  claim is_on(clip, offset) == not heard(clip, offset, gains).is_empty()

  if not 0 <= offset < clip.length { return }

  match clip.content {
    :recording(_) => {}
    :excerpt(source, from) => on_means_heard(source.value, from + offset, gains)
    :looped(body) => on_means_heard(body.value, offset % body.length, gains)
    :shaped(inner, effect) =>
      on_means_heard(inner.value, offset, gains + gain_of(effect, offset, clip.length))
    :ducked(layer, duck, voice) =>
      on_means_heard(layer.value, offset, gains + duck_gain(duck, voice.value, offset))
    :mix(parts, _) => on_means_heard_in_mix(parts.value, offset, gains)
  }
}

proof fn on_means_heard_in_mix(parts: [Part], offset: Int, gains: [Gain]) {
  claim (any part in parts { is_on(part.clip, offset - part.at) })
    == not heard_in_mix(parts, offset, gains).is_empty()

  last = parts.last() else return
  on_means_heard_in_mix(parts[..parts.size - 1], offset, gains)
  on_means_heard(last.clip, offset - last.at, gains)
}

// A mix is silent wherever none of its parts is.
pub proof fn mix_is_silent_between_parts(parts: [Part], offset: Int, gains: [Gain]) {
  about heard_in_mix
  claim if every part in parts { not 0 <= offset - part.at < part.clip.length } {
    heard_in_mix(parts, offset, gains).is_empty()
  }
}

// Parts that aren't playing can be left out of a mix.
pub proof fn only_playing_parts_count(
  parts: [Part],
  low: Int,
  high: Int,
  offset: Int,
  gains: [Gain],
) {
  require 0 <= low <= high <= parts.size
  require every index, part in parts {
    low <= index < high or not 0 <= offset - part.at < part.clip.length
  }

  claim unmuted_in_mix(parts, offset, gains) == unmuted_in_mix(parts[low..high], offset, gains)

  if parts.is_empty() { return }
  count = parts.size - 1
  only_playing_parts_count(parts[..count], min(low, count), min(high, count), offset, gains)
}

pub spec fn under(gains: [Gain], sounds: [Sound]) -> [Sound] {
  sounds.map(sound => Sound { ..sound, gains: gains + sound.gains })
}

// Gains from outside a clip reach every sound in it, and change nothing else. So a claim about a
// clip that's heard alone also says how it's heard inside other edits.
pub proof fn outer_gains_only_multiply(clip: Clip, offset: Int, outer: [Gain], gains: [Gain]) {
  claim heard(clip, offset, outer + gains) == under(outer, heard(clip, offset, gains))

  if not 0 <= offset < clip.length { return }

  match clip.content {
    :recording(_) => {}
    :excerpt(source, from) => outer_gains_only_multiply(source.value, from + offset, outer, gains)
    :looped(body) => outer_gains_only_multiply(body.value, offset % body.length, outer, gains)
    :shaped(inner, effect) => outer_gains_only_multiply(
      inner.value,
      offset,
      outer,
      gains + gain_of(effect, offset, clip.length),
    )
    :ducked(layer, duck, voice) => outer_gains_only_multiply(
      layer.value,
      offset,
      outer,
      gains + duck_gain(duck, voice.value, offset),
    )
    :mix(parts, _) => outer_gains_reach_each_part(parts.value, offset, outer, gains)
  }
}

proof fn outer_gains_reach_each_part(parts: [Part], offset: Int, outer: [Gain], gains: [Gain]) {
  claim heard_in_mix(parts, offset, outer + gains)
    == under(outer, heard_in_mix(parts, offset, gains))

  last = parts.last() else return
  outer_gains_reach_each_part(parts[..parts.size - 1], offset, outer, gains)
  outer_gains_only_multiply(last.clip, offset - last.at, outer, gains)
}

// Whether anything of a clip is left after muting doesn't depend on the gains around it.
pub proof fn gains_mute_nothing(clip: Clip, offset: Int, a: [Gain], b: [Gain]) {
  claim unmuted(clip, offset, a).is_empty() == unmuted(clip, offset, b).is_empty()

  if not 0 <= offset < clip.length { return }

  match clip.content {
    :recording(_) => {}
    :excerpt(source, from) => gains_mute_nothing(source.value, from + offset, a, b)
    :looped(body) => gains_mute_nothing(body.value, offset % body.length, a, b)
    :shaped(inner, effect) => {
      gain = gain_of(effect, offset, clip.length)
      gains_mute_nothing(inner.value, offset, a + gain, b + gain)
    }
    :ducked(layer, duck, voice) => {
      gain = duck_gain(duck, voice.value, offset)
      gains_mute_nothing(layer.value, offset, a + gain, b + gain)
    }
    :mix(parts, _) => gains_mute_no_part(parts.value, offset, a, b)
  }
}

proof fn gains_mute_no_part(parts: [Part], offset: Int, a: [Gain], b: [Gain]) {
  claim unmuted_in_mix(parts, offset, a).is_empty() == unmuted_in_mix(parts, offset, b).is_empty()

  last = parts.last() else return
  gains_mute_no_part(parts[..parts.size - 1], offset, a, b)
  gains_mute_nothing(last.clip, offset - last.at, a, b)
}

// Whether these gains multiply to nothing because one of them is 0%.
pub spec fn has_zero_volume(gains: [Gain]) -> Bool {
  any gain in gains { gain.effect is :volume(0) }
}

// Whether `kept` has the sound as often as `all` does, or less often if it's at 0%.
pub spec fn keeps_if_audible(kept: [Sound], all: [Sound], sound: Sound) -> Bool {
  lost = all.count_of(sound) - kept.count_of(sound)
  lost == 0 or (lost > 0 and has_zero_volume(sound.gains))
}

pub proof fn muting_loses_nothing_audible(clip: Clip, offset: Int, gains: [Gain], sound: Sound) {
  claim keeps_if_audible(unmuted(clip, offset, gains), heard(clip, offset, gains), sound)

  // No gain further in can undo a 0%.
  claim if has_zero_volume(gains) and heard(clip, offset, gains).count_of(sound) > 0 {
    has_zero_volume(sound.gains)
  }

  if not 0 <= offset < clip.length { return }

  match clip.content {
    :recording(_) => {}
    :excerpt(source, from) =>
      muting_loses_nothing_audible(source.value, from + offset, gains, sound)
    :looped(body) => muting_loses_nothing_audible(body.value, offset % body.length, gains, sound)
    :shaped(inner, effect) => {
      gain = gain_of(effect, offset, clip.length)
      muting_loses_nothing_audible(inner.value, offset, gains + gain, sound)
    }
    :ducked(layer, duck, voice) => {
      gain = duck_gain(duck, voice.value, offset)
      muting_loses_nothing_audible(layer.value, offset, gains + gain, sound)
    }
    :mix(parts, _) => muting_loses_no_audible_part(parts.value, offset, gains, sound)
  }
}

proof fn muting_loses_no_audible_part(parts: [Part], offset: Int, gains: [Gain], sound: Sound) {
  all = heard_in_mix(parts, offset, gains)
  claim keeps_if_audible(unmuted_in_mix(parts, offset, gains), all, sound)
  claim if has_zero_volume(gains) and all.count_of(sound) > 0 { has_zero_volume(sound.gains) }

  last = parts.last() else return
  muting_loses_no_audible_part(parts[..parts.size - 1], offset, gains, sound)
  muting_loses_nothing_audible(last.clip, offset - last.at, gains, sound)
}
