// What a clip sounds like, one millisecond at a time. This is the definition that flattening is
// proved against, so it shares none of that code.
import ./clips { Clip, Part, Recording }
import ./curves { Effect }

// An effect that applies, and how far into it we are.
pub spec data Gain { effect: Effect, offset: Int }

// One millisecond of a recording, and the gains to multiply it by.
pub spec data Sound { source: Recording, offset: Int, gains: List<Gain> }

// Returns all that's heard at an offset into the clip, when `gains` already apply to it.
pub spec fn heard(clip: Clip, offset: Int, gains: [Gain]) -> [Sound] {
  if not 0 <= offset < clip.length { return [] }

  match clip.content {
    :recording(source) => [Sound { source: source.value, offset, gains }]
    :excerpt(source, from) => heard(source.value, from + offset, gains)
    :looped(body) => heard(body.value, offset % body.length, gains)
    :shaped(inner, effect) =>
      heard(inner.value, offset, gains + gain_of(effect, offset, clip.length))
    :mix(parts) => heard_in_mix(parts.value, offset, gains)
  }
}

pub spec fn heard_in_mix(parts: [Part], offset: Int, gains: [Gain]) -> [Sound] {
  last = parts.last() else return []
  heard_in_mix(parts[..parts.size - 1], offset, gains) + heard(last.clip, offset - last.at, gains)
}

// A volume applies throughout a clip, a fade in at its beginning and a fade out at its end.
pub spec fn gain_of(effect: Effect, offset: Int, clip_length: Int) -> [Gain] {
  match effect {
    :volume(_) => [Gain { effect, offset }]
    :fade(fade) => {
      elapsed = if fade.direction is :rising {
        offset
      } else {
        fade.length - (clip_length - offset)
      }

      if 0 <= elapsed < fade.length { [Gain { effect, offset: elapsed }] } else { [] }
    }
  }
}
