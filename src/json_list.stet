// Writes a playout list as JSON, for a playout system. Every number in it is whole.
import json { Json }
import ./compiler { Playout }
import ./curves { Curve }
import ./playlist { Entry }

data Document { name: Text, length_ms: Int, excerpts: List<Excerpt> }

data Excerpt {
  start_ms: Int,
  length_ms: Int,
  recording: Text,
  file: Text,
  offset_ms: Int,
  curves: List<Gain>,
}

type Gain = volume(Volume) | fade(Fade)

data Volume { start_ms: Int, length_ms: Int, percent: Int }

// The level moves steadily from `from / out_of` to `to / out_of`.
data Fade { start_ms: Int, length_ms: Int, shape: Text, from: Int, to: Int, out_of: Int }

Document is Json
Gain is Json { tag = :member("type") }

pub fn render(playout: Playout) -> Text {
  excerpts = playout.entries.map(excerpt)
  json.encode(Document { name: playout.name, length_ms: playout.length, excerpts }) + "\n"
}

fn excerpt(entry: Entry) -> Excerpt {
  Excerpt {
    start_ms: entry.window.start,
    length_ms: entry.window.length,
    recording: entry.source.name,
    file: entry.source.file,
    offset_ms: entry.window.offset,
    curves: entry.curves.map(gain),
  }
}

fn gain(curve: Curve) -> Gain {
  window = curve.window
  match curve.effect {
    :volume(percent) =>
      :volume(Volume { start_ms: window.start, length_ms: window.length, percent })
    :fade(fade) => :fade(Fade {
      start_ms: window.start,
      length_ms: window.length,
      shape: fade.shape.label,
      from: fade.level_at(window.offset),
      to: fade.level_at(window.end_offset()),
      out_of: fade.length,
    })
  }
}
