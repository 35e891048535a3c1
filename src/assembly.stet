// Turns a script's definitions into clips, and rejects any edit that doesn't fit. Fixed lengths
// come up from the recordings, and go down to loops and silences as the room that they have to
// fill.
import ./catalog { Catalog }
import ./clips { Clip }
import ./curves { Direction, Duck, DuckTime, Effect, Fade }
import ./lengths { Lengths }
import ./meaning { is_on }
import ./millis { Millis, max_millis }
import ./problem { Problem }
import ./syntax { Expression, Item, Layer, Layers, Ramp, Time, Trim }
import ./misfit { Misfit }
import ./timing { Timing }
import ./sequences

// A flexible segment has a clip for each length that it's used at. Those share its fixed parts,
// which are kept by where their `looped` or `sequence` is in the script.
type Assembler {
  catalog: read Catalog,
  lengths: Lengths,
  built: Map<(Text, Millis?), Clip> = Map(),
  loop_bodies: Map<Size, Clip> = Map(),
  outlines: Map<Size, Outline> = Map(),
  least_rooms: Map<Text, Millis> = Map(),
}
  claim identical(@lengths.catalog, @catalog)
  claim every (name, room), clip in @built {
    (room else @catalog.timing().lengths.get(name)) == clip.length
  }
  claim every _, outline in @outlines { @catalog.timing().is_flexible(outline.flexible) }

// The fixed items of a flexible sequence, and the other one with its index.
data Outline { frame: sequences.Frame, flexible: Frozen<Expression>, index: Size }

// Returns the clip of this name. All the definitions are checked, even those that it doesn't use.
pub fn assemble(catalog: Catalog, wanted: Str) -> Clip {
  require catalog.definitions.has(wanted)

  spec timing = catalog.timing()

  // It lasts just as long as `length` says that it does.
  claim if succeeds { timing.lengths.get(wanted) == result.length }

  // Lengths that depend on each other are never accepted, even in segments that aren't played.
  claim every ring: List<Text> {
    if timing.is_circular(ring) and any name in ring { not timing.flexible.has(name) } { fails }
  }

  var assembler = Assembler { catalog, lengths: Lengths(catalog) }
  for name, definition in catalog.definitions {
    invariant every done, _ in catalog.definitions {
      _rest.has(done) or timing.flexible.has(done) or timing.lengths.has(done)
    }

    if not catalog.is_flexible(definition.body) { _ = assembler.named(name, none) }
  }

  assembler.check_unused()
  assembler.named(wanted, none)
}

// Room for any fade or fixed item in a real script, which leaves as much again for a `from` to add.
const ample_room: Millis = max_millis / 2

// A flexible segment that nothing uses hasn't been given a length. It's built with room to spare,
// which finds the mistakes that it would have at every length.
fn Assembler.check_unused(edit self) {
  used = Set.of(@built.keys().map(((name, _)) => name))
  for name, definition in @catalog.definitions {
    if not used.has(name) and @catalog.is_flexible(definition.body) { _ = @named(name, ample_room) }
  }
}

// A flexible expression fills `room` exactly, and is rejected if there's none. No other is given
// any.
fn Assembler.build(edit self, expression: Expression, room: Millis?) -> Clip {
  proved require room is none or @catalog.timing().is_flexible(expression)
  claim if succeeds { @catalog.timing().fits(expression, room, result.length) }

  @build_form(expression, room) catch Misfit(misfit) { fail misfit.problem(expression.at) }
}

fn Assembler.build_form(edit self, expression: Expression, room: Millis?) -> Clip {
  proved require room is none or @catalog.timing().is_flexible(expression)
  claim if succeeds { @catalog.timing().fits(expression, room, result.length) }

  match expression.form {
    :recording(recording) => clips.whole(recording)
    :named(name) => @named(name, room) catch Problem(problem) {
      fail Problem { ..problem, used_at: expression.at }
    }
    :silence => clips.silence(room else fail Misfit.endless)
    :sequence(items) => if room is some(length) {
      @flexible_sequence(expression.at, items, length)
    } else {
      @fixed_sequence(items)
    }
    :overlay(layers) => @overlay(layers, room)
    :excerpt(inner, trim) => @excerpt(inner, trim, room)
    :looped(body) => @loop_body(expression.at, body).looped(room else fail Misfit.endless)
    :fade(inner, direction, ramp) => {
      fade = @fade(direction, ramp)
      @build(inner, room).shaped(fade)
    }
    :volume(inner, percent) => @build(inner, room).shaped(:volume(percent))
  }
}

fn Assembler.named(edit self, name: Str, room: Millis?) -> Clip {
  proved require room is none or @catalog.timing().flexible.has(name)
  claim if succeeds {
    (room else @catalog.timing().lengths.get(name)) == result.length
  }

  key: (Text, Millis?) = (name, room)
  if @built.get(key) is some(earlier) { return earlier }

  clip = @build(@catalog.definitions[name].body, room)
  @built[key] = clip
  clip
}

fn Assembler.loop_body(edit self, at: Size, body: Expression) -> Clip {
  if @loop_bodies.get(at) is some(earlier) { return earlier }
  if @catalog.is_flexible(body) { fail Misfit.flexible_loop }

  clip = @build(body, none)
  @loop_bodies[at] = clip
  clip
}

fn Assembler.fade(edit self, direction: Direction, ramp: Ramp) -> Effect {
  :fade(Fade { direction, shape: ramp.shape, length: @lengths.evaluate(ramp.length) })
}

// A flexible source is made just long enough to reach the excerpt's end.
fn Assembler.excerpt(edit self, inner: Expression, trim: Trim, room: Millis?) -> Clip {
  spec whole = Expression { at: 0, form: :excerpt(inner, trim) }
  proved require room is none or @catalog.timing().is_flexible(whole)
  claim if succeeds { @catalog.timing().fits(whole, room, result.length) }

  from = @lengths.evaluate(trim.from)
  to: Millis? = if trim.to is some(end) {
    @lengths.evaluate(end)
  } else if room is some(length) {
    clips.end_of(from, length)
  } else {
    none
  }

  // Only what's flexible is given room, which saves looking through all of it at each length.
  is_flexible = room is not none or @catalog.is_flexible(inner)
  source = @build(inner, if is_flexible { to } else { none })
  source.excerpt(from, to else source.length)
}

// The flexible layers last as long as the longest fixed one.
fn Assembler.overlay(edit self, layers: Layers, room: Millis?) -> Clip {
  spec timing = (old @catalog).timing()
  spec whole = Expression { at: 0, form: :overlay(layers) }
  proved require room is none or timing.is_flexible(whole)
  claim if succeeds { timing.fits(whole, room, result.length) }

  var built = @layers(layers, room)
  if layers.any(layer => layer.ducking is not none) { @duck_layers(edit built, layers) }
  clips.overlay(built)
}

fn Assembler.duck_layers(edit self, edit built: List<Clip>, layers: [Layer]) {
  proved require built.size == layers.size
  claim built.size == layers.size
  claim every index, clip in built { clip.length == (old built)[index].length }

  // Each layer gets the duck that's written on it, and the others are left alone.
  claim if succeeds {
    every index, layer in layers {
      is_ducked_as_written(@catalog.timing(), layer, (old built)[index], built[index])
        and if built[index].content is :ducked(_, _, voice) and layer.ducking is not none {
          is_voice_of(voice.value, old built, layers)
        }
    }
  }

  voice = voice_of(built, layers)
  for index, layer in layers {
    invariant every later in index..layers.size { identical(built[later], (old built)[later]) }
    invariant every done in 0..index {
      built[done].length == (old built)[done].length
        and is_ducked_as_written(@catalog.timing(), layers[done], (old built)[done], built[done])
        and if built[done].content is :ducked(_, _, under) and layers[done].ducking is not none {
          identical(under.value, voice)
        }
    }

    ducking = layer.ducking else continue
    duck = Duck {
      percent: ducking.percent,
      down: @duck_time(ducking.down),
      up: @duck_time(ducking.up),
    }

    built[index] = built[index].ducked(duck, voice)
  }
}

spec fn is_ducked_as_written(timing: Timing, layer: Layer, before: Clip, after: Clip) -> Bool {
  ducking = layer.ducking else return identical(after, before)
  after.content is :ducked(inner, duck, _)
    and identical(inner.value, before)
    and duck.percent == ducking.percent
    and timing.comes_to(ducking.down, duck.down)
    and timing.comes_to(ducking.up, duck.up)
}

// Whether the voice is on just when a layer that doesn't duck is.
spec fn is_voice_of(voice: Clip, built: [Clip], layers: [Layer]) -> Bool {
  require built.size == layers.size

  every at: Int {
    is_on(voice, at)
      == any index, layer in layers { layer.ducking is none and is_on(built[index], at) }
  }
}

fn voice_of(built: [Clip], layers: [Layer]) -> Clip {
  proved require built.size == layers.size
  claim succeeds == any layer in layers { layer.ducking is none }
  claim if succeeds { is_voice_of(result, built, layers) }

  var speakers = List<Clip>()
  for index, layer in layers {
    invariant every at: Int {
      (any speaker in speakers { is_on(speaker, at) })
        == any done in 0..index { layers[done].ducking is none and is_on(built[done], at) }
    }

    if layer.ducking is none { speakers.push(built[index]) }
  }

  if speakers.is_empty() { fail Misfit.only_ducked_layers }
  clips.overlay(speakers)
}

fn Assembler.duck_time(edit self, time: Time) -> DuckTime {
  length = @lengths.evaluate(time)
  DuckTime.of(length) else fail Misfit.slow_duck(length).problem(time.at)
}

fn Assembler.layers(edit self, layers: Layers, room: Millis?) -> List<Clip> {
  spec timing = (old @catalog).timing()
  spec end = room else timing.longest_fixed(layers)
  proved require room is none or every layer in layers { timing.is_flexible(layer.expression) }
  claim if succeeds and room is none {
    any layer in layers { not timing.is_flexible(layer.expression) }
  }

  // Music that loops beneath a voice stops just when the voice does, and the voice isn't cut.
  claim if succeeds {
    result.size == layers.size and every index, layer in layers {
      if timing.is_flexible(layer.expression) {
        result[index].length == end
      } else {
        timing.lasts(layer.expression, result[index].length)
      }
    }
  }

  fixed = layers.map(layer => if room is none { @build_if_fixed(layer.expression) } else { none })
  prove every index, layer in layers { is_built_if_fixed(timing, layer.expression, fixed[index]) }
  length = fixed.filter_map(clip => clip?.length).max() else room
  prove if length is some(given) { given == end }
  prove (length is none)
    == (room is none and every layer in layers { timing.is_flexible(layer.expression) })
  if length is none and layers.size > 1 { fail Misfit.only_flexible_layers }

  var all = List<Clip>()
  for index, layer in layers {
    invariant all.size == index and (index == 0 or length is not none)

    all.push(fixed[index] else @build(layer.expression, length))
  }

  all
}

// This is given no room, so a flexible item is rejected.
fn Assembler.fixed_sequence(edit self, items: [Item]) -> Clip {
  spec timing = (old @catalog).timing()
  spec whole = Expression { at: 0, form: :sequence(items) }
  claim if succeeds { timing.lasts(whole, result.length) }

  fixed = @fixed_items(items)
  var sequence = sequences.Sequence()
  for index, item in items {
    invariant sequence.end
      == items[..index].sum(done => timing.length(done.expression) - timing.overlap(done))
    invariant every done in items[..index] { timing.decides_item(done) }

    clip = fixed[index] else @build(item.expression, none)
    @add_item(edit sequence, item, clip)
  }

  sequence.finish()
}

// The one flexible item gets the room that the fixed ones leave, and what crossfades win back.
fn Assembler.flexible_sequence(edit self, at: Size, items: [Item], room: Millis) -> Clip {
  claim if succeeds { result.length == room }

  Outline { frame, flexible, index } = @outline(at, items)
  left = Millis.of(room - frame.taken()) else {
    // If it doesn't fit in this either, it fits at no length, and that mistake is reported instead.
    needed = @least_sequence_room(at, items)
    _ = @flexible_sequence(at, items, needed)
    fail Misfit.overrun(needed, room)
  }

  var clip = @build(flexible, left)
  for (direction, ramp) in crossfades_of(items, index) {
    fade = @fade(direction, ramp)
    clip = clip.shaped(fade) catch misfit { fail misfit.problem(ramp.length.at) }
  }

  frame.filled(clip)
}

// Lays out a flexible sequence, with the shortest silence that will do in place of its flexible
// item.
fn Assembler.outline(edit self, at: Size, items: [Item]) -> Outline {
  if @outlines.get(at) is some(earlier) { return earlier }

  fixed = @fixed_items(items)
  flexible_index = fixed.find_where(clip => clip is none) else panic("the sequence is flexible")
  var gap: Millis = 0
  for (_, ramp) in crossfades_of(items, flexible_index) {
    gap = max(gap, @lengths.evaluate(ramp.length))
  }

  var sequence = sequences.Sequence()
  for index, item in items {
    @add_item(edit sequence, item, fixed[index] else clips.silence(gap))
  }

  outline = Outline {
    frame: sequence.frame_around(flexible_index),
    flexible: items[flexible_index].expression,
    index: flexible_index,
  }

  @outlines[at] = outline
  outline
}

// An item fades in by its own crossfade, and out by the next item's.
fn crossfades_of(items: [Item], index: Size) -> List<(Direction, read Ramp)> {
  var sides = List<(Direction, read Ramp)>()
  if items[index].crossfade is some(ramp) { sides.push((:rising, ramp)) }
  if items.get(index + 1)?.crossfade is some(ramp) { sides.push((:falling, ramp)) }
  sides
}

// The least room in which a flexible part's fades and fixed items all fit.
fn Assembler.least_room(edit self, expression: Expression) -> Millis {
  match expression.form {
    :recording(_) => panic("a recording isn't flexible")
    :silence | :looped(_) => 0
    :named(name) => @least_named_room(name) catch Problem(problem) {
      fail Problem { ..problem, used_at: expression.at }
    }
    :sequence(items) => @least_sequence_room(expression.at, items) catch Misfit(misfit) {
      fail misfit.problem(expression.at)
    }
    :overlay(layers) => layers.map(layer => @least_room(layer.expression)).max() else 0
    :excerpt(inner, trim) => max(@least_room(inner) - @lengths.evaluate(trim.from), 0)
    :fade(inner, _, ramp) => max(@least_room(inner), @lengths.evaluate(ramp.length))
    :volume(inner, _) => @least_room(inner)
  }
}

fn Assembler.least_named_room(edit self, name: Str) -> Millis {
  if @least_rooms.get(name) is some(earlier) { return earlier }

  least = @least_room(@catalog.definitions[name].body)
  @least_rooms[name] = least
  least
}

fn Assembler.least_sequence_room(edit self, at: Size, items: [Item]) -> Millis {
  Outline { frame, flexible, .. } = @outline(at, items)
  max(frame.length, clips.end_of(frame.taken(), @least_room(flexible)))
}

fn Assembler.fixed_items(edit self, items: [Item]) -> List<Clip?> {
  spec timing = (old @catalog).timing()
  claim if succeeds {
    result.size == items.size
      and every index, item in items { is_built_if_fixed(timing, item.expression, result[index]) }
  }

  fixed = items.map(item => @build_if_fixed(item.expression))
  if fixed.count(clip => clip is none) > 1 { fail Misfit.several_flexible_items }
  fixed
}

fn Assembler.add_item(edit self, edit sequence: sequences.Sequence, item: Item, take clip: Clip) {
  claim if succeeds {
    sequence.end == old sequence.end + old clip.length - @catalog.timing().overlap(item)
  }

  ramp = item.crossfade else return sequence.push(clip)
  crossfade = sequences.Crossfade { length: @lengths.evaluate(ramp.length), shape: ramp.shape }
  sequence.crossfade_to(clip, crossfade) catch misfit { fail misfit.problem(ramp.length.at) }
}

fn Assembler.build_if_fixed(edit self, expression: Expression) -> Clip? {
  claim if succeeds { is_built_if_fixed(@catalog.timing(), expression, result) }

  if @catalog.is_flexible(expression) { none } else { @build(expression, none) }
}

spec fn is_built_if_fixed(timing: Timing, expression: Expression, built: Clip?) -> Bool {
  if built is some(clip) {
    timing.lasts(expression, clip.length)
  } else {
    timing.is_flexible(expression)
  }
}
