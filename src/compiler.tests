// Compares the compiler with the model in model/, on scripts that are made up at random.
import random
import ./json_list
import ./model/author { Author }
import ./model/cue_sheet { CueSheet }
import ./model/scripts { Script }
import ./model/tape { Studio, Tape }
import ./problem { Problem }
import ./text_list

// What one millisecond of tape stands for. Times in the last of these have up to 16 digits.
const units = [1, 1, 333, 1_200_001, 1_000_000_000_001]

// Checks that the compiler and the model agree on a segment. Returns its tape, if it's accepted.
fn compare(script: Script, index: Int, unit: Int) -> Tape? {
  text = script.text(unit)
  name = "s{index}"
  heard = Studio { script }.splice(:named(index), none) else {
    expect compile(text, name) fails Problem { .. }
    return none
  }

  // The script is on both sides so that a failure shows it.
  playout = compile(text, name)
  sheet = CueSheet(name, heard, unit)
  expect (text, json_list.render(playout)) == (text, sheet.json())
  expect (text, text_list.render(playout)) == (text, sheet.text())
  heard
}

// Adds one segment after another, and compares each. Only those that are accepted stay, since a bad
// one would get every later script rejected.
fn grow_script(edit writer: Author, unit: Int) -> Script {
  var script = Script {
    segments: [:recording(9), :recording(4), :recording(7), :recording(writer.rng.below(4))],
  }

  for _ in 0..60 {
    writer.segment_count = script.segments.size
    part = writer.part(3)
    var next = Script { segments: script.segments + [part] }
    if Studio { script: next }.is_flexible(part) {
      // It can't be played alone, so try it beneath one of the others too.
      _ = compare(next, script.segments.size, unit)
      next.segments.push(:overlay([:named(writer.segment()), :named(script.segments.size)]))
    }

    heard = compare(next, next.segments.size - 1, unit) else continue

    // Edits of long segments would soon be too slow to splice.
    if heard.sum(sounds => 1 + sounds.size) <= 100 { script = next }
  }

  script
}

test "both lists are what spliced tape gives, and the same scripts are rejected" (seed: u64) {
  var writer = Author { rng: random.new(seed) }
  unit = try writer.rng.choice(units)
  _ = grow_script(edit writer, unit)
}
