// Flattens a clip, by pushing each of its trims and fades down to the recordings.
import ./clips { Clip, Recording }
import ./curves { Curve }
import ./window { Window }

// One line of the playout list. Its volume is the product of its curves, the outermost of which is
// first.
pub type Entry {
  pub readonly source: Frozen<Recording>,
  pub readonly window: Window,
  pub readonly curves: List<Curve>,
}
  // No excerpt reaches outside its recording.
  claim @window.offset + @window.length <= @source.duration

// Returns the entries in order of their start times. Those that start together stay in the order
// that they were written in.
pub fn flatten(clip: Clip) -> List<Entry> {
  var entries = List<Entry>()
  if clip.length > 0 {
    add_entries(edit entries, clip, Window { start: 0, offset: 0, length: clip.length }, [])
  }

  entries.sort_by_int(entry => entry.window.start)
  entries
}

// Adds what the window shows of the clip, under the curves of the edits around it. What has been
// trimmed away is never expanded.
fn add_entries(edit entries: List<Entry>, clip: Clip, window: Window, curves: [Curve]) {
  proved require window.offset + window.length <= clip.length

  match clip.content {
    :recording(source) => entries.push(Entry {
      source,
      window,
      curves: curves.filter_map(curve => curve.during(window)),
    })
    :excerpt(source, from) =>
      add_entries(edit entries, source.value, window.onto_source(from), curves)
    :looped(body) => {
      var at = window.offset - window.offset % body.length
      while at < window.end_offset() {
        if window.onto_part(at, body.length) is some(repeat) {
          add_entries(edit entries, body.value, repeat, curves)
        }

        at += body.length
      }
    }
    :shaped(inner, effect) => {
      (at, length) = effect.extent(clip.length)
      var all = copy curves
      if window.onto_part(at, length) is some(visible) {
        all.push(Curve { effect, window: visible })
      }

      add_entries(edit entries, inner.value, window, all)
    }
    :mix(parts) => for part in parts.value {
      if window.onto_part(part.at, part.clip.length) is some(visible) {
        add_entries(edit entries, part.clip, visible, curves)
      }
    }
  }
}
