// A model that splices tape: it makes every millisecond of each segment, and cuts and joins those.
// It follows README.md, and calls none of the compiler's code.
import ./scripts { Duck, Edit, Item, Layer, Ramp }
import ./stopwatch { Stopwatch }

// What's heard in each millisecond.
pub type Tape = List<List<Sound>>

pub data Sound {
  recording: Int,
  offset: Int,
  // One for each fade, volume and duck around the recording, outermost first. It's none outside a
  // fade, and where a duck is at full.
  gains: List<Gain?> = [],
  // The layer, item or repeat that leads to the recording, in each group and loop around it.
  path: List<Int> = [],
  // Whether a `volume 0%` is around the recording. A duck's 0% doesn't count.
  is_muted: Bool = false,
}

pub type Gain = volume(percent: Int) | fade(Step)

// How a fade's level moves in one millisecond.
pub data Step { shape: Text, from: Int, to: Int, out_of: Int }

// One millisecond of tape stands for `unit` in the script.
pub data Studio { watch: Stopwatch, unit: Int = 1 }

// Whether every segment can be spliced, at some length if it's flexible.
pub fn Studio.accepts_all(self) -> Bool {
  every index in 0..@watch.script.segments.size {
    @splice(:named(index), @enough_room(:named(index))) is not none
  }
}

// Tries every length for a flexible part, and returns the first that it can be spliced at.
pub fn Studio.least_room(self, part: Edit) -> Int? {
  for room in 0..=@enough_room(part) {
    if @splice(part, room) is not none { return room }
  }

  none
}

// Adds up all that has to fit in a part, so that more room wouldn't help.
fn Studio.enough_room(self, part: Edit) -> Int {
  if not @watch.script.is_flexible(part) { return @length(part) else 0 }

  match part {
    :named(index) => @enough_room(@watch.script.segments[index])
    :skip(inner, _) | :volume(inner, _) => @enough_room(inner)
    :fade_in(inner, ramp) | :fade_out(inner, ramp) =>
      @enough_room(inner) + (@watch.time(ramp.length) else 0)
    :overlay(layers) => layers.sum(layer => @enough_room(layer.part))
    :sequence(items) => items.sum(item => @enough_room(item.part) + (@overlap(item) else 0))
    else => 0
  }
}

// Returns none if the part should be rejected. Only a flexible one uses `room`.
pub fn Studio.splice(self, part: Edit, room: Int?) -> Tape? {
  match part {
    :recording(_) => panic("a recording is only played by its name")
    :named(index) => {
      segment = @watch.script.segments[index]
      :recording(duration) = segment else return @splice(segment, room)
      List<List<Sound>>.filled_by(duration, offset => [Sound { recording: index, offset }])
    }
    :silence => List.filled(try room, List<Sound>())
    :looped(inner) => {
      body = try @splice(inner, none)
      if body.is_empty() { return none }
      List.filled_by(try room, at => inside(body[at % body.size], at / body.size))
    }
    :skip(inner, time) => {
      from = try @watch.time(time)
      tape = try @splice(inner, room.map(length => from + length))
      cut(tape, from, tape.size)
    }
    :cut(inner, from, to) => @excerpt(inner, try @watch.time(from), try @watch.time(to))
    :first(inner, length) => @excerpt(inner, 0, try @watch.time(length))
    :fade_in(inner, ramp) => @fade_in(try @splice(inner, room), ramp)
    :fade_out(inner, ramp) => @fade_out(try @splice(inner, room), ramp)
    :volume(inner, percent) => at_volume(try @splice(inner, room), percent)
    :overlay(layers) => @overlay(layers, room)
    :sequence(items) => @sequence(items, room)
  }
}

fn Studio.excerpt(self, part: Edit, from: Int, to: Int) -> Tape? {
  cut(try @splice(part, to), from, to)
}

fn Studio.overlay(self, layers: [Layer], room: Int?) -> Tape? {
  if layers.all(layer => layer.duck is not none) { return none }

  length = layers.filter_map(layer => @length(layer.part)).max() else room
  var tapes = List<Tape>(), voice: Tape = []
  for index, layer in layers {
    tapes.push(try @splice(layer.part, length))
    if layer.duck is none { voice = mixed(voice, tapes[index], 0, index) }
  }

  var tape: Tape = []
  for index, layer in layers {
    next = if layer.duck is some(duck) {
      try @ducked(tapes[index], duck, voice)
    } else {
      tapes[index]
    }

    tape = mixed(tape, next, 0, index)
  }

  tape
}

// Marks the voice and its short pauses as low, and then draws a ramp at each edge of what's low.
fn Studio.ducked(self, take tape: Tape, duck: Duck, voice: Tape) -> Tape? {
  down = try @watch.time(duck.down)
  up = try @watch.time(duck.up)
  if max(down, up) * @unit > 3_600_000 { return none }

  var low = Set<Int>(), pause = List<Int>()
  for at, sounds in voice {
    if sounds.is_empty() {
      pause.push(at)
      continue
    }

    if not low.is_empty() and pause.size < down + up { low.extend(pause) }
    pause.clear()
    low.add(at)
  }

  var gains = Map<Int, Gain>()
  for at in low {
    gains[at] = :volume(duck.percent)
    if not low.has(at - 1) {
      for step in 0..down {
        gains[at - down + step] = ramp_step(100, duck.percent, step, down)
      }
    }

    if not low.has(at + 1) {
      for step in 0..up {
        gains[at + 1 + step] = ramp_step(duck.percent, 100, step, up)
      }
    }
  }

  scaled(tape, at => gains.get(at))
}

// One millisecond of a ramp from one percentage to another.
fn ramp_step(first: Int, last: Int, step: Int, length: Int) -> Gain {
  from = first * length + (last - first) * step
  :fade(Step { shape: "linear", from, to: from + last - first, out_of: 100 * length })
}

fn Studio.sequence(self, items: [Item], room: Int?) -> Tape? {
  if items.count(item => @watch.script.is_flexible(item.part)) > 1 { return none }

  var taken = 0
  for item in items { taken += (@length(item.part) else 0) - try @overlap(item) }
  left: Int? = if room is some(length) and length >= taken { length - taken } else { none }

  var tape: Tape = []
  for index, item in items {
    var next = try @splice(item.part, left)
    if item.crossfade is some(ramp) { next = try @fade_in(next, ramp) }
    if items.get(index + 1)?.crossfade is some(ramp) { next = try @fade_out(next, ramp) }
    tape = mixed(tape, next, tape.size - try @overlap(item), index)
  }

  tape
}

fn Studio.overlap(self, item: Item) -> Int? {
  if item.crossfade is some(ramp) { @watch.time(ramp.length) } else { 0 }
}

fn Studio.fade_in(self, take tape: Tape, ramp: Ramp) -> Tape? {
  length = try @watch.time(ramp.length)
  if length > tape.size { return none }
  scaled(tape, at => fade_step(ramp, at, at + 1, length))
}

fn Studio.fade_out(self, take tape: Tape, ramp: Ramp) -> Tape? {
  length = try @watch.time(ramp.length)
  end = tape.size
  if length > end { return none }
  scaled(tape, at => fade_step(ramp, end - at, end - at - 1, length))
}

// A level above `out_of` is outside the fade.
fn fade_step(ramp: Ramp, from: Int, to: Int, out_of: Int) -> Gain? {
  if max(from, to) > out_of { return none }
  :fade(Step { shape: ramp.shape else "linear", from, to, out_of })
}

fn Studio.length(self, part: Edit) -> Int? { @splice(part, none)?.size }

fn cut(tape: Tape, from: Int, to: Int) -> Tape? {
  if from <= to <= tape.size { copy tape[from..to] } else { none }
}

fn mixed(take tape: Tape, other: Tape, at: Int, place: Int) -> Tape {
  while tape.size < at + other.size { tape.push([]) }
  for index, sounds in other { tape[at + index].extend(inside(sounds, place)) }
  tape
}

fn inside(take sounds: List<Sound>, place: Int) -> List<Sound> {
  for edit sound in sounds { sound.path.insert(0, place) }
  sounds
}

fn at_volume(take tape: Tape, percent: Int) -> Tape {
  for edit sounds in tape {
    for edit sound in sounds { sound.is_muted = sound.is_muted or percent == 0 }
  }

  scaled(tape, _ => :volume(percent))
}

fn scaled(take tape: Tape, gain_at: fn(Int) -> Gain?) -> Tape {
  for at in 0..tape.size {
    for edit sound in tape[at] { sound.gains.insert(0, gain_at(at)) }
  }

  tape
}
