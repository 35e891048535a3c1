// What several files of tests share: ways to compile a script, and to make a clip without one.
import ./clips { Clip, Recording }
import ./compiler { Playout }
import ./json_list
import ./millis { Millis }
import ./playlist { Entry }
import ./problem { Problem }
import ./sequences { Cue, Sequence }
import ./text_list

// Any script can play these. The first two keep times short, and the others are those of the lists
// that the owner gave.
const recordings = """
  recording word = "word.wav" 100ms
  recording chord = "chord.wav" 40ms
  recording voix = "voix.wav" 20s
  recording tapis = "tapis.flac" 15s
  recording bip = "bip.wav" 1s
  recording v = "v.wav" 20s
  recording t = "t.wav" 15s
  recording j = "j.wav" 6s
  """

// The script comes first, so that a message has its own line numbers.
fn with_recordings(script: Str) -> Text { "{script}\n{recordings}" }

fn playout_of(script: Str, segment: Text? = none) -> Playout {
  compiler.compile(with_recordings(script), segment)
}

pub fn table_of(script: Str) -> Text { text_list.render(playout_of(script)) }

pub fn json_of(script: Str, segment: Text? = none) -> Text {
  json_list.render(playout_of(script, segment))
}

pub fn excerpts_of(script: Str, segment: Text? = none) -> Text {
  summarize(playout_of(script, segment).entries).join(", ")
}

// Returns ":LINE:COLUMN: MESSAGE" for the script's mistake, or "accepted" if it has none.
pub fn verdict(script: Str) -> Text {
  _ = playout_of(script) catch Problem(problem) {
    return problem.report("", with_recordings(script))
  }

  "accepted"
}

// Gives each entry as "START NAME OFFSET..END_OFFSET".
pub fn summarize(entries: [Entry]) -> List<Text> {
  entries.map(entry => {
    window = entry.window
    "{window.start} {entry.source.name} {window.offset}..{window.end_offset()}"
  })
}

pub fn tape(name: Str, duration: Millis) -> Clip {
  clips.whole(Recording { name, file: "{name}.wav", duration })
}

pub fn sequence(items: [Clip]) -> Clip {
  var all = Sequence()
  for clip in items { all.push(Cue { crossfade: none, clip }) }
  all.finish()
}
