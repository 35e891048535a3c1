// Compares the compiler with the model in model/, on scripts that are made up at random.
import random
import ./curves { Curve }
import ./json_list
import ./millis { clock, max_millis }
import ./model/author { Author, duck_percents }
import ./model/cue_sheet { CueSheet }
import ./model/scripts { Layer, Script }
import ./model/stopwatch { Cycle, Stopwatch }
import ./model/tape { Studio, Tape }
import ./problem { Problem }
import ./text_list

// What one millisecond of tape stands for. Times in the last of these have up to 16 digits.
const units = [1, 1, 333, 1_200_001, 1_000_000_000_001]

// Checks that the compiler and the model agree on a segment. Returns its tape, if it's accepted.
fn compare(script: Script, index: Int, unit: Int) -> Tape? {
  text = script.text(unit)
  name = "s{index}"
  heard = Studio { watch: Stopwatch(script), unit }.splice(:named(index), none) else {
    expect compile(text, name) fails Problem { .. }
    return none
  }

  // The script is on both sides so that a failure shows it.
  playout = compile(text, name)
  sheet = CueSheet(name, heard, unit)
  expect (text, json_list.render(playout)) == (text, sheet.json())
  expect (text, text_list.render(playout)) == (text, sheet.text())
  heard
}

// Adds one segment after another, and compares each. Only those that are accepted stay, since a bad
// one would get every later script rejected.
fn grow_script(edit writer: Author, attempts: Int, unit: Int) -> Script {
  var script = Script {
    segments: [:recording(9), :recording(4), :recording(7), :recording(writer.rng.below(4))],
  }

  for _ in 0..attempts {
    writer.segment_count = script.segments.size
    part = writer.part(3)
    var next = Script { segments: script.segments + [part] }
    if next.is_flexible(part) {
      // It can't be played alone, so try it beneath one of the others too.
      _ = compare(next, script.segments.size, unit)
      voice = Layer { part: :named(writer.segment()) }
      next.segments.push(:overlay([voice, Layer { part: :named(script.segments.size) }]))
    }

    heard = compare(next, next.segments.size - 1, unit) else continue

    // Edits of long segments would soon be too slow to splice.
    if heard.sum(sounds => 1 + sounds.size) <= 100 { script = next }
  }

  script
}

test "both lists are what spliced tape gives, and the same scripts are rejected" (seed: u64) {
  var writer = Author { rng: random.new(seed) }
  unit = try writer.rng.choice(units)
  _ = grow_script(edit writer, 60, unit)
}

// A loop may only take time for what it lists, even if it was a trim that left it nothing to play.
test "whatever the model hears nothing of can be looped for the longest time" (seed: u64) {
  var writer = Author { rng: random.new(seed) }
  script = grow_script(edit writer, 30, 1)
  studio = Studio { watch: Stopwatch(script) }
  for index in 0..script.segments.size {
    heard = studio.splice(:named(index), none) else continue
    is_silent = heard.map(sounds => sounds.all(sound => sound.is_muted))
    from = is_silent.find(true) else continue
    to = from + (is_silent[from..].find(false) else heard.size - from)
    show = "show pause = s{index} from {from}ms to {to}ms looped from 1ms to {max_millis}ms"
    expect compile(script.text(1) + show).entries.is_empty()
  }
}

// In a generated script, a duck runs up to the comma or the brace that ends its layer.
fn without_ducks(text: Str) -> Text {
  (before, some(rest)) = text.cut_text(" duck ") else return text
  end = rest.bytes.find_where(byte => byte is ',' | '}') else panic("a duck is in an overlay")
  before + without_ducks(rest[end..])
}

fn could_be_a_ducks(curve: Curve) -> Bool {
  match curve.effect {
    :volume(percent) => duck_percents.has(percent)
    :fade(fade) => fade.floor is not none
  }
}

test "taking out each duck leaves the same excerpts, and all their other curves" (seed: u64) {
  var writer = Author { rng: random.new(seed) }
  script = grow_script(edit writer, 30, 1)
  text = script.text(1)
  for index, segment in script.segments {
    if script.is_flexible(segment) { continue }

    ducked = compile(text, "s{index}")
    plain = compile(without_ducks(text), "s{index}")
    expect (ducked.length, ducked.entries.size) == (plain.length, plain.entries.size)
    for at, entry in ducked.entries {
      other = plain.entries[at]
      expect (entry.source, entry.window) == (other.source, other.window)

      // The plain list's curves are all there in order, and any between them are a duck's.
      var kept = 0
      for curve in entry.curves {
        if other.curves.get(kept) == curve { kept += 1 } else { expect could_be_a_ducks(curve) }
      }

      expect kept == other.curves.size
    }
  }
}

// A generated script has no 1% of its own, so that marks just what was muted.
test "muting takes out the muted excerpts, and changes nothing else" (seed: u64) {
  var writer = Author { rng: random.new(seed) }
  script = grow_script(edit writer, 30, 1)
  text = script.text(1).replace("volume 25%", "volume 0%")  // This mutes twice as often.
  for index, segment in script.segments {
    if script.is_flexible(segment) { continue }

    muted = compile(text, "s{index}")
    var quiet = compile(text.replace("volume 0%", "volume 1%"), "s{index}")
    quiet.entries.retain(entry => not entry.curves.any(curve => curve.effect is :volume(1)))
    expect (text, json_list.render(muted)) == (text, json_list.render(quiet))
  }
}

test "a sequence fits the length that it's said to need, and no shorter one" (seed: u64) {
  var writer = Author { rng: random.new(seed), segment_count: 3 }
  for _ in 0..10 {
    sequence = writer.flexible_sequence(writer.rng.below(4))
    script = Script { segments: [:recording(9), :recording(4), :recording(7), sequence] }
    least = Studio { watch: Stopwatch(script) }.least_room(sequence)
    for room in 0..=(least else 5) + 1 {
      used = Script { segments: script.segments + [:first(:named(3), :just(:millis(room)))] }
      _ = compare(used, 4, 1)

      // A sequence further in has its own figure, and is reported at another column.
      text = used.text(1)
      report = compile(text, "s4").name catch Problem(problem) { problem.report("", text) }
      if report.starts_with(":4:14: this sequence has to fit") {
        expect least is some(needed) and report.contains("needs at least {clock(needed)}")
      }
    }
  }
}

type Verdict = accepted | contains_itself | circular | other_mistake

fn model_verdict(script: Script) -> Verdict {
  watch = Stopwatch(script) catch cycle {
    return if cycle is :of_parts { :contains_itself } else { :circular }
  }

  if Studio { watch }.accepts_all() { :accepted } else { :other_mistake }
}

// This asks for s0, a recording, since a mistake has to be found even where it isn't played.
fn compiler_verdict(text: Str) -> Verdict {
  _ = compile(text, "s0") catch Problem(problem) {
    if problem.message.contains("contains itself") { return :contains_itself }
    if problem.message.starts_with("these lengths depend on each other") { return :circular }
    return :other_mistake
  }

  :accepted
}

// Rewrites the segments of a short script with edits that may name any segment, even their own.
// Returns the verdict on each edit that takes the length of its own segment.
fn rewrite_segments(seed: u64) -> List<Verdict> {
  var writer = Author { rng: random.new(seed) }, verdicts = List<Verdict>()
  var script = grow_script(edit writer, 8, 1)
  writer.segment_count = script.segments.size
  for _ in 0..150 {
    index = writer.segment()
    if script.segments[index] is :recording(_) { continue }

    var next = script
    next.segments[index] = writer.part(3)
    text = next.text(1)
    actual = compiler_verdict(text)
    expected = model_verdict(next)

    // Only the first mistake is reported, and the compiler may meet another before a cycle.
    if (actual, expected) != (:other_mistake, :circular) {
      expect (text, actual) == (text, expected)
    }

    if text.lines()[index].contains("length(s{index})") { verdicts.push(actual) }
    if actual is :accepted {
      script = next
      for other in 0..script.segments.size { _ = compare(script, other, 1) }
    }
  }

  verdicts
}

test "scripts whose segments refer to each other are judged as the model does" (seed: u64) {
  _ = rewrite_segments(seed)
}

test "those scripts often use a segment's own length, both rightly and wrongly" {
  var verdicts = List<Verdict>()
  for seed in 0..40 { verdicts += rewrite_segments(u64(seed)) }
  for wanted in Verdict.all { expect verdicts.count(verdict => verdict == wanted) >= 10 }
}

fn shuffled(text: Str, edit rng: random.Rng) -> Text {
  var definitions = text.lines()
  rng.shuffle(edit definitions)
  definitions.join("\n")
}

fn list_or_rejection(text: Str, name: Str) -> Text {
  json_list.render(compile(text, name)) catch _ { "rejected" }
}

test "reordering definitions changes neither whether they're accepted nor the list" (seed: u64) {
  var writer = Author { rng: random.new(seed) }
  script = grow_script(edit writer, 12, 1)
  writer.segment_count = script.segments.size
  for _ in 0..20 {
    index = writer.segment()
    var next = copy script
    if writer.rng.chance(0.5) { next.segments[index] = writer.part(3) }
    text = next.text(1)
    other = shuffled(text, edit writer.rng)
    expect (other, list_or_rejection(other, "s{index}"))
      == (other, list_or_rejection(text, "s{index}"))
  }
}
