// Compares the compiler with a model that splices tape: it makes every millisecond of each segment,
// and cuts and joins those. The model follows README.md, and calls none of the compiler's code.
import json
import ./json_list
import ./problem { Problem }

type Short = Int where 0 <= it <= 6

// An earlier segment, counted back from the latest. It's either named or written out again.
data Pick { back: Short, is_inline: Bool }

type Step =
  | recording(Short)
  | silence
  | looped(Pick)
  | skip(Pick, Short)
  | cut(Pick, Short, Short)
  | as_long_as(Pick, Pick)
  | fade_in(Pick, Short)
  | fade_out(Pick, Short)
  | volume(Pick, Short)
  | overlay(Pick, Pick)
  | pair(Pick, Short, Pick)
  | triple(Pick, Short, Pick, Short, Pick)

// Each step can triple the tape's length.
type Steps = List<Step> where it.size <= 7

// For each millisecond, what's heard, as in "3.wav@2 x1/4".
type Tape = List<List<Text>>

// Returns the steps up to the one that's picked by the last of `steps`.
fn picked(steps: [Step], pick: Pick) -> [Step] {
  steps[..steps.size - 1 - pick.back % (steps.size - 1)]
}

fn is_flexible(steps: [Step]) -> Bool {
  match steps[steps.size - 1] {
    :recording(_) | :cut(_, _, _) | :as_long_as(_, _) => false
    :silence | :looped(_) => true
    :skip(a, _) | :fade_in(a, _) | :fade_out(a, _) | :volume(a, _) => is_flexible(picked(steps, a))
    :overlay(a, b) => [a, b].all(pick => is_flexible(picked(steps, pick)))
    :pair(a, _, b) => [a, b].any(pick => is_flexible(picked(steps, pick)))
    :triple(a, _, b, _, c) => [a, b, c].any(pick => is_flexible(picked(steps, pick)))
  }
}

// Returns the last step's tape, or none if it should be rejected. Only a flexible one uses `room`.
fn splice(steps: [Step], room: Int?) -> Tape? {
  match steps[steps.size - 1] {
    :recording(length) => List<List<Text>>.filled_by(length, at => ["{length}.wav@{at}"])
    :silence => List.filled(try room, List<Text>())
    :looped(a) => {
      body = try splice(picked(steps, a), none)
      if body.is_empty() { return none }
      List.filled_by(try room, at => body[at % body.size])
    }
    :skip(a, from) => {
      tape = try splice(picked(steps, a), room.map(length => from + length))
      cut(tape, from, tape.size)
    }
    :cut(a, from, to) => cut(try splice(picked(steps, a), to), from, to)
    :as_long_as(a, b) => {
      length = (try splice(picked(steps, b), none)).size
      cut(try splice(picked(steps, a), length), 0, length)
    }
    :fade_in(a, length) => fade_in(try splice(picked(steps, a), room), length)
    :fade_out(a, length) => fade_out(try splice(picked(steps, a), room), length)
    :volume(a, percent) =>
      (try splice(picked(steps, a), room)).map(sounds => scaled(sounds, percent, 100))
    :overlay(a, b) => {
      length =
        splice(picked(steps, a), none)?.size else splice(picked(steps, b), none)?.size else room
      mixed(try splice(picked(steps, a), length), try splice(picked(steps, b), length), 0)
    }
    :pair(a, overlap, b) => joined(steps, [a, b], [0, overlap], room)
    :triple(a, first, b, second, c) => joined(steps, [a, b, c], [0, first, second], room)
  }
}

fn joined(steps: [Step], picks: [Pick], overlaps: [Int], room: Int?) -> Tape? {
  if picks.count(pick => is_flexible(picked(steps, pick))) > 1 { return none }
  taken = picks.sum(pick => splice(picked(steps, pick), none)?.size else 0) - overlaps.sum()
  left: Int? = if room is some(length) and length >= taken { length - taken } else { none }

  var tape: Tape = []
  for index, pick in picks {
    next = try splice(picked(steps, pick), left)
    faded = try fade_out(try fade_in(next, overlaps[index]), overlaps.get(index + 1) else 0)
    tape = mixed(tape, faded, tape.size - overlaps[index])
  }

  tape
}

fn cut(tape: Tape, from: Int, to: Int) -> Tape? {
  if from <= to <= tape.size { copy tape[from..to] } else { none }
}

fn mixed(take tape: Tape, other: Tape, at: Int) -> Tape {
  while tape.size < at + other.size { tape.push([]) }
  for index, sounds in other { tape[at + index].extend(sounds) }
  tape
}

fn fade_in(take tape: Tape, length: Int) -> Tape? {
  if length > tape.size { return none }
  for at in 0..length { tape[at] = scaled(tape[at], at, length) }
  tape
}

fn fade_out(take tape: Tape, length: Int) -> Tape? {
  if length > tape.size { return none }
  for left in 1..=length {
    tape[tape.size - left] = scaled(tape[tape.size - left], left, length)
  }

  tape
}

fn scaled(sounds: [Text], level: Int, out_of: Int) -> List<Text> {
  sounds.map(sound => "{sound} x{level}/{out_of}")
}

fn script(steps: [Step]) -> Text {
  var text = ""
  for index, step in steps {
    text += match step {
      :recording(length) => "recording s{index} = \"{length}.wav\" {length}ms\n"
      else => "segment s{index} = {written(steps[..index + 1])}\n"
    }
  }

  text
}

fn written(steps: [Step]) -> Text {
  match steps[steps.size - 1] {
    :recording(_) => "s{steps.size - 1}"
    :silence => "silence"
    :looped(a) => "{part(steps, a)} looped"
    :skip(a, from) => "{part(steps, a)} from {from}ms"
    :cut(a, from, to) => "{part(steps, a)} from {from}ms to {to}ms"
    :as_long_as(a, b) => "{part(steps, a)} for length(s{picked(steps, b).size - 1})"
    :fade_in(a, length) => "{part(steps, a)} fade in {length}ms"
    :fade_out(a, length) => "{part(steps, a)} fade out {length}ms"
    :volume(a, percent) => "{part(steps, a)} volume {percent}%"
    :overlay(a, b) => "overlay \{ {part(steps, a)}, {part(steps, b)} }"
    :pair(a, overlap, b) => "sequence \{ {part(steps, a)} {joint(overlap)} {part(steps, b)} }"
    :triple(a, first, b, second, c) => {
      items = [part(steps, a), joint(first), part(steps, b), joint(second), part(steps, c)]
      "sequence \{ {items.join(" ")} }"
    }
  }
}

fn part(steps: [Step], pick: Pick) -> Text {
  if pick.is_inline { written(picked(steps, pick)) } else { "s{picked(steps, pick).size - 1}" }
}

fn joint(overlap: Int) -> Text {
  if overlap == 0 { "" } else { "crossfade {overlap}ms" }
}

// Plays a JSON list as a playout system would.
fn played(list: Str) -> Tape {
  document = json.parse(list)
  var tape = List.filled(document.at("length_ms").int(), List<Text>())
  for excerpt in document.at("excerpts").items() {
    start = excerpt.at("start_ms").int()
    for elapsed in 0..excerpt.at("length_ms").int() {
      var gains = ""
      for curve in excerpt.at("curves").items() { gains = gain(curve, start + elapsed) + gains }
      offset = excerpt.at("offset_ms").int() + elapsed
      tape[start + elapsed].push("{excerpt.at("file").text()}@{offset}{gains}")
    }
  }

  tape
}

fn gain(curve: json.Node, time: Int) -> Text {
  elapsed = time - curve.at("start_ms").int()
  length = curve.at("length_ms").int()
  if not 0 <= elapsed < length { return "" }
  if curve.at("type").text() == "volume" { return " x{curve.at("percent").int()}/100" }

  from = curve.at("from").int()
  " x{from + (curve.at("to").int() - from) * elapsed / length}/{curve.at("out_of").int()}"
}

// Checks that the compiler and the model agree on the last step, and returns whether it's accepted.
fn compare(steps: [Step]) -> Bool {
  text = "{script(steps)}show main = s{steps.size - 1}"
  expected = splice(steps, none) else {
    expect compile(text) fails Problem { .. }
    return false
  }

  actual = played(json_list.render(compile(text)))
  expect actual.map(sounds => sounds.sorted()) == expected.map(sounds => sounds.sorted())
  true
}

test "the list plays what spliced tape would, and the same scripts are rejected" (more: Steps) {
  first = Pick { back: 0, is_inline: false }
  var steps: List<Step> = [:recording(6), :silence, :recording(3), :looped(first), :recording(5)]
  for step in more {
    steps.push(step)
    is_accepted = compare(steps)
    if is_flexible(steps) {
      // It can't be played alone, so try it beneath each of the others.
      for back in 1..=6 {
        _ = compare(steps + [Step.overlay(Pick { back, is_inline: false }, first)])
      }
    } else if not is_accepted {
      _ = steps.pop()  // One bad segment would get every later script rejected.
    }
  }
}
