// Compares the compiler with the model in model/, on scripts that are made up at random.
import json
import random
import ./json_list
import ./model/author { Author }
import ./model/scripts { Edit, Script }
import ./model/tape { Gain, Sound, Studio, Tape }
import ./problem { Problem }

// Plays a JSON list as a playout system would.
fn played(list: Str) -> Tape {
  document = json.parse(list)
  var heard = List.filled(document.at("length_ms").int(), List<Sound>())
  for excerpt in document.at("excerpts").items() {
    start = excerpt.at("start_ms").int()
    for time in start..start + excerpt.at("length_ms").int() {
      heard[time].push(Sound {
        file: excerpt.at("file").text(),
        offset: excerpt.at("offset_ms").int() + time - start,
        gains: excerpt.at("curves").items().filter_map(curve => gain(curve, time)).reversed(),
      })
    }
  }

  heard
}

fn gain(curve: json.Node, time: Int) -> Gain? {
  elapsed = time - curve.at("start_ms").int()
  length = curve.at("length_ms").int()
  if not 0 <= elapsed < length { return none }
  if curve.at("type").text() == "volume" { return :volume(curve.at("percent").int()) }

  from = curve.at("from").int()
  level = from + (curve.at("to").int() - from) * elapsed / length
  :fade(curve.at("shape").text(), level, curve.at("out_of").int())
}

// Sounds that play together are in no particular order.
fn audible(heard: Tape) -> List<List<Text>> {
  heard.map(sounds => sounds.map(sound => "{sound.file}@{sound.offset} {sound.gains}").sorted())
}

// Checks that the compiler and the model agree on a segment. Returns its tape, if it's accepted.
fn compare(script: Script, index: Int) -> Tape? {
  text = script.text()
  expected = Studio { script }.splice(:named(index), none) else {
    expect compile(text, "s{index}") fails Problem { .. }
    return none
  }

  actual = played(json_list.render(compile(text, "s{index}")))
  expect (text, audible(actual)) == (text, audible(expected))  // A failure shows the script.
  expected
}

// Adds one segment after another, and compares each. Only those that are accepted stay, since a bad
// one would get every later script rejected.
fn grow_script(edit writer: Author) -> Script {
  var script = Script {
    segments: [:recording(9), :recording(4), :recording(7), :recording(writer.rng.below(4))],
  }

  for _ in 0..60 {
    writer.segment_count = script.segments.size
    part = writer.part(3)
    var next = Script { segments: script.segments + [part] }
    if Studio { script: next }.is_flexible(part) {
      // It can't be played alone, so try it beneath one of the others too.
      _ = compare(next, script.segments.size)
      next.segments.push(:overlay([:named(writer.segment()), :named(script.segments.size)]))
    }

    heard = compare(next, next.segments.size - 1) else continue

    // Edits of long segments would soon be too slow to splice.
    if heard.sum(sounds => 1 + sounds.size) <= 100 { script = next }
  }

  script
}

test "the list plays what spliced tape would, and the same scripts are rejected" (seed: u64) {
  var writer = Author { rng: random.new(seed) }
  _ = grow_script(edit writer)
}
