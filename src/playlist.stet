// Flattens a clip, by pushing each of its trims and fades down to the recordings.
import ./clips { Clip, Recording }
import ./curves { Curve }
import ./ducking
import ./envelope { Envelope, gains_at }
import ./meaning { Gain, Sound, heard, keeps_if_audible, unmuted, unmuted_in_mix }
import ./mix { Part }
import ./window { Window }

// One line of the playout list. Its volume is the product of its curves, the outermost of which is
// first.
pub type Entry {
  pub readonly source: Frozen<Recording>,
  pub readonly window: Window,
  pub readonly curves: List<Curve>,
}
  // No excerpt reaches outside its recording.
  claim @window.offset + @window.length <= @source.duration
  // No curve reaches outside its excerpt.
  claim every curve in @curves {
    @window.start <= curve.window.start and curve.window.end() <= @window.end()
  }

// Returns all that a playout system plays at this time, given these entries.
pub spec fn played(entries: [Entry], time: Int) -> [Sound] {
  entries.flat_map(entry => entry.sound_at(time))
}

spec fn Entry.sound_at(self, time: Int) -> [Sound] {
  if not @window.is_on_air(time) { return [] }
  [Sound { source: @source.value, offset: @window.offset_at(time), gains: gains_at(@curves, time) }]
}

spec fn gains_under(envelopes: [Envelope], time: Int) -> [Gain] {
  envelopes.flat_map(envelope => gains_at(envelope.curves.value, time))
}

// Returns what should be heard of a clip at this time, through a window and under some curves.
spec fn shown(clip: Clip, window: Window, outer: [Envelope], time: Int) -> [Sound] {
  if window.is_on_air(time) {
    unmuted(clip, window.offset_at(time), gains_under(outer, time))
  } else {
    []
  }
}

// Returns the entries in order of their start times. Those that start together stay in the order
// that they were written in.
pub fn flatten(clip: Clip) -> List<Entry> {
  // At every millisecond, the list plays just what the clip describes and doesn't mute, at the same
  // point of each fade.
  claim every time: Int {
    is_permutation(played(result, time), unmuted(clip, time, []))
  }

  // Nothing that can be heard is left out, and nothing that stays is moved, doubled or changed.
  claim every time: Int {
    every sound: Sound {
      keeps_if_audible(played(result, time), heard(clip, time, []), sound)
    }
  } by {
    meaning.muting_loses_nothing_audible(clip, time, [], sound)
  }

  claim every i in 1..result.size { result[i - 1].window.start <= result[i].window.start }

  var entries = List<Entry>()
  if clip.length > 0 {
    add_entries(edit entries, clip, Window { start: 0, offset: 0, length: clip.length }, [])
  }

  spec unsorted = entries
  entries.sort_by_int(entry => entry.window.start)
  prove every time: Int {
    is_permutation(played(entries, time), played(unsorted, time))
  } by {
    order_is_not_heard(entries, unsorted, time)
  }

  entries
}

// Adds what the window shows of the clip, under the curves of the edits around it. What has been
// trimmed away or muted is never expanded.
fn add_entries(edit entries: List<Entry>, clip: Clip, window: Window, outer: [Envelope]) {
  proved require window.offset + window.length <= clip.length
  claim entries.size > (old entries).size or identical(entries, old entries)
  claim every time: Int {
    played(entries, time) == played(old entries, time) + shown(clip, window, outer, time)
  }

  match clip.content {
    :recording(source) =>
      entries.push(Entry { source, window, curves: curves_during(outer, window) })
    :excerpt(source, from) =>
      add_entries(edit entries, source.value, window.onto_source(from), outer)
    :looped(body) => add_repeats(edit entries, body.value, window, outer)
    // Only a written volume mutes. A duck to 0% mustn't change which excerpts are listed.
    :shaped(_, :volume(0)) => {}
    :shaped(inner, effect) => {
      (at, length) = effect.extent(clip.length)
      var all = copy outer
      if window.onto_part(at, length) is some(visible) {
        all.push(Envelope([Curve { effect, window: visible }]))
      }

      add_entries(edit entries, inner.value, window, all)
    }
    :ducked(layer, duck, voice) => {
      var all = copy outer
      all.push(ducking.envelope_of(duck, voice.value, window))
      add_entries(edit entries, layer.value, window, all)
    }
    :mix(mix) => {
      (low, high) = mix.range_between(window.offset, window.end_offset())
      prove every time: Int {
        if window.is_on_air(time) {
          shown(clip, window, outer, time) == unmuted_in_mix(
            mix.parts[low..high],
            window.offset_at(time),
            gains_under(outer, time),
          )
        }
      } by {
        meaning.only_playing_parts_count(
          mix.parts,
          low,
          high,
          window.offset_at(time),
          gains_under(outer, time),
        )
      }

      add_parts(edit entries, mix.parts[low..high], window, outer)
    }
  }
}

// Adds what the window shows of these parts of a mix.
inline fn add_parts(edit entries: List<Entry>, parts: [Part], window: Window, outer: [Envelope]) {
  claim entries.size > (old entries).size or identical(entries, old entries)
  claim every time: Int {
    played(entries, time)
      == played(old entries, time)
        + if window.is_on_air(time) {
          unmuted_in_mix(parts, window.offset_at(time), gains_under(outer, time))
        } else {
          []
        }
  }

  for index, part in parts {
    invariant every time: Int {
      played(entries, time)
        == played(old entries, time)
          + if window.is_on_air(time) {
            unmuted_in_mix(parts[..index], window.offset_at(time), gains_under(outer, time))
          } else {
            []
          }
    }

    if window.onto_part(part.at, part.clip.length) is some(visible) {
      add_entries(edit entries, part.clip, visible, outer)
    }
  }
}

// Adds what the window shows of an endless loop of `body`.
fn add_repeats(edit entries: List<Entry>, body: Clip, window: Window, outer: [Envelope]) {
  proved require body.length > 0
  claim entries.size > (old entries).size or identical(entries, old entries)
  claim every time: Int {
    played(entries, time)
      == played(old entries, time)
        + if window.is_on_air(time) {
          unmuted(body, window.offset_at(time) % body.length, gains_under(outer, time))
        } else {
          []
        }
  }

  for repeat in window.offset / body.length..window.end_offset().ceil_div(body.length) {
    invariant every time: Int {
      played(entries, time)
        == played(old entries, time)
          + if window.is_on_air(time) and window.offset_at(time) < repeat * body.length {
            unmuted(body, window.offset_at(time) % body.length, gains_under(outer, time))
          } else {
            []
          }
    }

    if window.onto_part(repeat * body.length, body.length) is some(visible) {
      count = entries.size
      add_entries(edit entries, body, visible, outer)

      // If a whole repeat adds nothing, neither will the rest, and there may be billions of them.
      if visible.length == body.length and entries.size == count {
        prove every time: Int {
          unmuted(body, window.offset_at(time) % body.length, gains_under(outer, time)).is_empty()
        } by {
          // The repeat that was just tried had nothing at the same offset.
          offset = window.offset_at(time) % body.length
          meaning.gains_mute_nothing(
            body,
            offset,
            gains_under(outer, visible.start + offset),
            gains_under(outer, time),
          )
        }

        return
      }
    }
  }
}

fn curves_during(envelopes: [Envelope], excerpt: Window) -> List<Curve> {
  claim every time: Int {
    if excerpt.is_on_air(time) { gains_at(result, time) == gains_under(envelopes, time) }
  }

  var curves = List<Curve>()
  for index, envelope in envelopes {
    invariant every curve in curves {
      excerpt.start <= curve.window.start and curve.window.end() <= excerpt.end()
    }

    invariant every time: Int {
      if excerpt.is_on_air(time) {
        gains_at(curves, time) == gains_under(envelopes[..index], time)
      }
    }

    envelope.add_during(edit curves, excerpt)
  }

  curves
}

proof fn order_is_not_heard(a: [Entry], b: [Entry], time: Int) {
  require is_permutation(a, b)
  claim is_permutation(played(a, time), played(b, time))

  // How often a sound is played is a sum over the entries, and a sum ignores their order.
  prove every sound: Sound {
    played(a, time).count_of(sound) == played(b, time).count_of(sound)
  } by {
    count_by_entry(a, time, sound)

    // The other list's count is the same sum, in another order.
    count_by_entry(b, time, sound)

    // So the two counts are equal.
    permutation_sum(a, b, entry => entry.sound_at(time).count_of(sound))
  }
}

proof fn count_by_entry(entries: [Entry], time: Int, sound: Sound) {
  claim played(entries, time).count_of(sound)
    == entries.sum(entry => entry.sound_at(time).count_of(sound))
}
