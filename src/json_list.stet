// Writes a playout list as JSON, for a playout system. Every number in it is whole.
import json { Json }
import ./compiler { Playout }
import ./curves { Curve, Levels }
import ./playlist { Entry }

data Document { name: Text, length_ms: Int, excerpts: List<Excerpt> }

data Excerpt {
  start_ms: Int,
  length_ms: Int,
  recording: Text,
  file: Text,
  offset_ms: Int,
  curves: List<Gain>,
}

type Gain = volume(Volume) | fade(Fade)

data Volume { start_ms: Int, length_ms: Int, percent: Int }

// The level moves steadily from `from / out_of` to `to / out_of`.
data Fade { start_ms: Int, length_ms: Int, shape: Text, from: Int, to: Int, out_of: Int }

Document is Json
Gain is Json { tag = :member("type") }

spec fn Document.states(self, playout: Playout) -> Bool {
  @name == playout.name
    and @length_ms == playout.length
    and @excerpts.size == playout.entries.size
    and every index, entry in playout.entries { @excerpts[index].states(entry) }
}

spec fn Excerpt.states(self, entry: Entry) -> Bool {
  window = entry.window
  @start_ms == window.start
    and @length_ms == window.length
    and @offset_ms == window.offset
    and @recording == entry.source.name
    and @file == entry.source.file
    and @curves.size == entry.curves.size
    and every index, curve in entry.curves { @curves[index].states(curve) }
}

spec fn Gain.states(self, curve: Curve) -> Bool {
  window = curve.window
  match self {
    :volume(written) => written.start_ms == window.start
      and written.length_ms == window.length
      and curve.effect is :volume(percent)
      and written.percent == percent
    :fade(written) => written.start_ms == window.start
      and written.length_ms == window.length
      and curve.effect is :fade(fade)
      and written.shape == fade.shape.label
      and fade.is_retraced(window, written.from, written.to, written.out_of)
  }
}

pub fn render(playout: Playout) -> Text {
  // Whoever reads the text gets every time exactly, and the right level at each millisecond.
  claim any document: Document { json.means(result, document) and document.states(playout) }

  excerpts = playout.entries.map(excerpt)
  json.encode(Document { name: playout.name, length_ms: playout.length, excerpts }) + "\n"
}

fn excerpt(entry: Entry) -> Excerpt {
  claim result.states(entry)

  Excerpt {
    start_ms: entry.window.start,
    length_ms: entry.window.length,
    recording: entry.source.name,
    file: entry.source.file,
    offset_ms: entry.window.offset,
    curves: entry.curves.map(gain),
  }
}

fn gain(curve: Curve) -> Gain {
  claim result.states(curve)

  window = curve.window
  match curve.effect {
    :volume(percent) =>
      :volume(Volume { start_ms: window.start, length_ms: window.length, percent })
    :fade(fade) => {
      Levels { from, to, out_of } = fade.levels(window)
      shape = fade.shape.label
      :fade(Fade { start_ms: window.start, length_ms: window.length, shape, from, to, out_of })
    }
  }
}
