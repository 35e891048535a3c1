// What follows from the definitions in meaning.stet, for other proofs to use.
part of meaning

// A clip is on just when something is heard of it, whatever its gains.
pub proof fn on_means_heard(clip: Clip, offset: Int, gains: [Gain]) {
  claim is_on(clip, offset) == not heard(clip, offset, gains).is_empty()

  if not 0 <= offset < clip.length { return }

  match clip.content {
    :recording(_) => {}
    :excerpt(source, from) => on_means_heard(source.value, from + offset, gains)
    :looped(body) => on_means_heard(body.value, offset % body.length, gains)
    :shaped(inner, effect) =>
      on_means_heard(inner.value, offset, gains + gain_of(effect, offset, clip.length))
    :ducked(layer, duck, voice) =>
      on_means_heard(layer.value, offset, gains + duck_gain(duck, voice.value, offset))
    :mix(mix) => on_means_heard_in_mix(mix.parts, offset, gains)
  }
}

proof fn on_means_heard_in_mix(parts: [Part], offset: Int, gains: [Gain]) {
  claim (any part in parts { is_on(part.clip, offset - part.at) })
    == not heard_in_mix(parts, offset, gains).is_empty()

  last = parts.last() else return
  on_means_heard_in_mix(parts[..parts.size - 1], offset, gains)
  on_means_heard(last.clip, offset - last.at, gains)
}

// A mix is silent wherever none of its parts is.
pub proof fn mix_is_silent_between_parts(parts: [Part], offset: Int, gains: [Gain]) {
  about heard_in_mix
  claim if every part in parts { not 0 <= offset - part.at < part.clip.length } {
    heard_in_mix(parts, offset, gains).is_empty()
  }
}

// Parts that aren't playing can be left out of a mix.
pub proof fn only_playing_parts_count(
  parts: [Part],
  low: Int,
  high: Int,
  offset: Int,
  gains: [Gain],
) {
  require 0 <= low <= high <= parts.size
  require every index, part in parts {
    low <= index < high or not 0 <= offset - part.at < part.clip.length
  }

  claim unmuted_in_mix(parts, offset, gains) == unmuted_in_mix(parts[low..high], offset, gains)

  if parts.is_empty() { return }
  count = parts.size - 1
  only_playing_parts_count(parts[..count], min(low, count), min(high, count), offset, gains)
}

pub spec fn under(gains: [Gain], sounds: [Sound]) -> [Sound] {
  sounds.map(sound => Sound { ..sound, gains: gains + sound.gains })
}

// Gains from outside a clip reach every sound in it, and change nothing else. So a claim about a
// clip that's heard alone also says how it's heard inside other edits.
pub proof fn outer_gains_only_multiply(clip: Clip, offset: Int, outer: [Gain], gains: [Gain]) {
  claim heard(clip, offset, outer + gains) == under(outer, heard(clip, offset, gains))

  if not 0 <= offset < clip.length { return }

  match clip.content {
    :recording(_) => {}
    :excerpt(source, from) => outer_gains_only_multiply(source.value, from + offset, outer, gains)
    :looped(body) => outer_gains_only_multiply(body.value, offset % body.length, outer, gains)
    :shaped(inner, effect) => outer_gains_only_multiply(
      inner.value,
      offset,
      outer,
      gains + gain_of(effect, offset, clip.length),
    )
    :ducked(layer, duck, voice) => outer_gains_only_multiply(
      layer.value,
      offset,
      outer,
      gains + duck_gain(duck, voice.value, offset),
    )
    :mix(mix) => outer_gains_reach_each_part(mix.parts, offset, outer, gains)
  }
}

proof fn outer_gains_reach_each_part(parts: [Part], offset: Int, outer: [Gain], gains: [Gain]) {
  claim heard_in_mix(parts, offset, outer + gains)
    == under(outer, heard_in_mix(parts, offset, gains))

  last = parts.last() else return
  outer_gains_reach_each_part(parts[..parts.size - 1], offset, outer, gains)
  outer_gains_only_multiply(last.clip, offset - last.at, outer, gains)
}

// Whether anything of a clip is left after muting doesn't depend on the gains around it.
pub proof fn gains_mute_nothing(clip: Clip, offset: Int, a: [Gain], b: [Gain]) {
  claim unmuted(clip, offset, a).is_empty() == unmuted(clip, offset, b).is_empty()

  if not 0 <= offset < clip.length { return }

  match clip.content {
    :recording(_) => {}
    :excerpt(source, from) => gains_mute_nothing(source.value, from + offset, a, b)
    :looped(body) => gains_mute_nothing(body.value, offset % body.length, a, b)
    :shaped(inner, effect) => {
      gain = gain_of(effect, offset, clip.length)
      gains_mute_nothing(inner.value, offset, a + gain, b + gain)
    }
    :ducked(layer, duck, voice) => {
      gain = duck_gain(duck, voice.value, offset)
      gains_mute_nothing(layer.value, offset, a + gain, b + gain)
    }
    :mix(mix) => gains_mute_no_part(mix.parts, offset, a, b)
  }
}

proof fn gains_mute_no_part(parts: [Part], offset: Int, a: [Gain], b: [Gain]) {
  claim unmuted_in_mix(parts, offset, a).is_empty() == unmuted_in_mix(parts, offset, b).is_empty()

  last = parts.last() else return
  gains_mute_no_part(parts[..parts.size - 1], offset, a, b)
  gains_mute_nothing(last.clip, offset - last.at, a, b)
}

pub proof fn muting_loses_nothing_audible(clip: Clip, offset: Int, gains: [Gain], sound: Sound) {
  claim keeps_if_audible(unmuted(clip, offset, gains), heard(clip, offset, gains), sound)

  // No gain further in can undo a 0%.
  claim if has_zero_volume(gains) and heard(clip, offset, gains).count_of(sound) > 0 {
    has_zero_volume(sound.gains)
  }

  if not 0 <= offset < clip.length { return }

  match clip.content {
    :recording(_) => {}
    :excerpt(source, from) =>
      muting_loses_nothing_audible(source.value, from + offset, gains, sound)
    :looped(body) => muting_loses_nothing_audible(body.value, offset % body.length, gains, sound)
    :shaped(inner, effect) => {
      gain = gain_of(effect, offset, clip.length)
      muting_loses_nothing_audible(inner.value, offset, gains + gain, sound)
    }
    :ducked(layer, duck, voice) => {
      gain = duck_gain(duck, voice.value, offset)
      muting_loses_nothing_audible(layer.value, offset, gains + gain, sound)
    }
    :mix(mix) => muting_loses_no_audible_part(mix.parts, offset, gains, sound)
  }
}

proof fn muting_loses_no_audible_part(parts: [Part], offset: Int, gains: [Gain], sound: Sound) {
  all = heard_in_mix(parts, offset, gains)
  claim keeps_if_audible(unmuted_in_mix(parts, offset, gains), all, sound)
  claim if has_zero_volume(gains) and all.count_of(sound) > 0 { has_zero_volume(sound.gains) }

  last = parts.last() else return
  muting_loses_no_audible_part(parts[..parts.size - 1], offset, gains, sound)
  muting_loses_nothing_audible(last.clip, offset - last.at, gains, sound)
}
