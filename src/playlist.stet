// Flattens a clip, by pushing each of its trims down to the recordings.
import ./clips { Clip, Recording }
import ./window { Window }

// One line of the playout list.
pub type Entry { pub readonly source: Frozen<Recording>, pub readonly window: Window }
  // No excerpt reaches outside its recording.
  claim @window.offset + @window.length <= @source.duration

// Returns the entries in order of their start times. Those that start together stay in the order
// that they were written in.
pub fn flatten(clip: Clip) -> List<Entry> {
  var entries = List<Entry>()
  if clip.length > 0 {
    add_entries(edit entries, clip, Window { start: 0, offset: 0, length: clip.length })
  }

  entries.sort_by_int(entry => entry.window.start)
  entries
}

// Adds what the window shows of the clip. What has been trimmed away is never expanded.
fn add_entries(edit entries: List<Entry>, clip: Clip, window: Window) {
  proved require window.offset + window.length <= clip.length

  match clip.content {
    :recording(source) => entries.push(Entry { source, window })
    :excerpt(source, from) => add_entries(edit entries, source.value, window.onto_source(from))
    :looped(body) => {
      var at = window.offset - window.offset % body.length
      while at < window.end_offset() {
        if window.onto_part(at, body.length) is some(repeat) {
          add_entries(edit entries, body.value, repeat)
        }

        at += body.length
      }
    }
    :mix(parts) => for part in parts.value {
      if window.onto_part(part.at, part.clip.length) is some(visible) {
        add_entries(edit entries, part.clip, visible)
      }
    }
  }
}
