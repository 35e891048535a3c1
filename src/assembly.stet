// Turns a script's definitions into clips, and rejects any edit that doesn't fit. Fixed lengths
// come up from the recordings, and go down to loops and silences as the room that they have to
// fill.
part assembly/ducks, assembly/layout, assembly/overrun

import ./catalog { Catalog }
import ./clips { Clip }
import ./curves { Duck, DuckTime, Fade }
import ./lengths { Lengths }
import ./meaning { is_on }
import ./millis { Millis, max_millis }
import ./misfit { Misfit }
import ./problem { Problem }
import ./sequences { Crossfade, Cue, Frame, Sequence }
import ./syntax { Expression, ExpressionId, Form, Item, Layer, Layers, Time, Trim }
import ./timing { Timing }

// A flexible segment has a clip for each length that it's used at. Those share its fixed parts,
// which are kept by the id of their `looped` or `sequence`.
type Assembler {
  catalog: read Catalog,
  lengths: Lengths,
  built: Map<(Text, Millis?), Clip> = Map(),
  loop_bodies: Map<ExpressionId, Clip> = Map(),
  frames: Map<ExpressionId, (Frame, Frozen<Expression>)> = Map(),
}
  claim identical(@lengths.catalog, @catalog)
  claim every (name, room), clip in @built {
    (room else @catalog.timing().lengths.get(name)) == clip.length
  }
  claim every _, (_, flexible) in @frames { @catalog.timing().is_flexible(flexible) }

// Returns the clip of this name. All the definitions are checked, even those that it doesn't use.
pub fn assemble(catalog: Catalog, wanted: Str) -> Clip {
  require catalog.definitions.has(wanted)

  spec timing = catalog.timing()

  // It lasts just as long as `length` says that it does.
  claim if succeeds { timing.lengths.get(wanted) == result.length }

  // Lengths that depend on each other are never accepted, even in segments that aren't played.
  claim every ring: List<Text> {
    if timing.is_circular(ring) and any name in ring { not timing.flexible.has(name) } { fails }
  }

  var assembler = Assembler { catalog, lengths: Lengths(catalog) }
  for name, definition in catalog.definitions {
    invariant every done, _ in catalog.definitions {
      _rest.has(done) or timing.flexible.has(done) or timing.lengths.has(done)
    }

    if not catalog.is_flexible(definition.body) { _ = assembler.named(name, none) }
  }

  assembler.check_unused()
  assembler.named(wanted, none)
}

// Room for any fade or fixed item in a real script, which leaves as much again for a `from` to add.
const ample_room: Millis = max_millis / 2

// A flexible segment that nothing uses hasn't been given a length. It's built with room to spare,
// which finds the mistakes that it would have at every length.
fn Assembler.check_unused(edit self) {
  used = Set.of(@built.keys().map(((name, _)) => name))
  for name, definition in @catalog.definitions {
    if not used.has(name) and @catalog.is_flexible(definition.body) { _ = @named(name, ample_room) }
  }
}

// A flexible expression fills `room` exactly, and is rejected if there's none. No other is given
// any.
fn Assembler.build(edit self, expression: Expression, room: Millis?) -> Clip {
  proved require room is none or @catalog.timing().is_flexible(expression)
  claim if succeeds { @catalog.timing().fits(expression, room, result.length) }

  @build_form(expression, room) catch Misfit(misfit) { fail misfit.problem(expression.at) }
}

fn Assembler.build_form(edit self, expression: Expression, room: Millis?) -> Clip {
  proved require room is none or @catalog.timing().is_flexible(expression)
  claim if succeeds { @catalog.timing().fits(expression, room, result.length) }

  match expression.form {
    :recording(recording) => clips.whole(recording)
    :named(name) => @named(name, room) catch Problem(problem) {
      fail Problem { ..problem, used_at: expression.at }
    }
    :silence => clips.silence(room else fail Misfit.endless)
    :sequence(items) => if room is some(length) {
      @flexible_sequence(expression, items, length)
    } else {
      @fixed_sequence(items)
    }
    :overlay(layers) => @overlay(layers, room)
    :excerpt(inner, trim) => @excerpt(inner, trim, room)
    :looped(body) => @loop_body(expression.id, body).looped(room else fail Misfit.endless)
    :fade(inner, direction, ramp) => {
      fade = Fade { direction, shape: ramp.shape, length: @lengths.evaluate(ramp.length) }
      @build(inner, room).shaped(:fade(fade))
    }
    :volume(inner, percent) => @build(inner, room).shaped(:volume(percent))
  }
}

fn Assembler.named(edit self, name: Str, room: Millis?) -> Clip {
  proved require room is none or @catalog.timing().flexible.has(name)
  claim if succeeds {
    (room else @catalog.timing().lengths.get(name)) == result.length
  }

  key: (Text, Millis?) = (name, room)
  if @built.get(key) is some(earlier) { return earlier }

  clip = @build(@catalog.definitions[name].body, room)
  @built[key] = clip
  clip
}

fn Assembler.loop_body(edit self, id: ExpressionId, body: Expression) -> Clip {
  if @loop_bodies.get(id) is some(earlier) { return earlier }
  if @catalog.is_flexible(body) { fail Misfit.flexible_loop }

  clip = @build(body, none)
  @loop_bodies[id] = clip
  clip
}

// A flexible source is made just long enough to reach the excerpt's end.
fn Assembler.excerpt(edit self, inner: Expression, trim: Trim, room: Millis?) -> Clip {
  spec whole = Form.excerpt(inner, trim).anywhere()
  proved require room is none or @catalog.timing().is_flexible(whole)
  claim if succeeds { @catalog.timing().fits(whole, room, result.length) }

  from = @lengths.evaluate(trim.from)
  to: Millis? = if trim.to is some(end) {
    @lengths.evaluate(end)
  } else if room is some(length) {
    clips.end_of(from, length)
  } else {
    none
  }

  // Only what's flexible is given room, which saves looking through all of it at each length.
  is_flexible = room is not none or @catalog.is_flexible(inner)
  source = @build(inner, if is_flexible { to } else { none })
  source.excerpt(from, to else source.length)
}

// The flexible layers last as long as the longest fixed one.
fn Assembler.overlay(edit self, layers: Layers, room: Millis?) -> Clip {
  spec timing = (old @catalog).timing()
  spec whole = Form.overlay(layers).anywhere()
  proved require room is none or timing.is_flexible(whole)
  claim if succeeds { timing.fits(whole, room, result.length) }

  var built = @layers(layers, room)
  if layers.any(layer => layer.ducking is not none) { @duck_layers(edit built, layers) }
  clips.overlay(built)
}

fn Assembler.layers(edit self, layers: Layers, room: Millis?) -> List<Clip> {
  spec timing = (old @catalog).timing()
  spec end = room else timing.longest_fixed(layers)
  proved require room is none or every layer in layers { timing.is_flexible(layer.expression) }
  claim if succeeds and room is none {
    any layer in layers { not timing.is_flexible(layer.expression) }
  }

  // Music that loops beneath a voice stops just when the voice does, and the voice isn't cut.
  claim if succeeds {
    result.size == layers.size and every index, layer in layers {
      if timing.is_flexible(layer.expression) {
        result[index].length == end
      } else {
        timing.lasts(layer.expression, result[index].length)
      }
    }
  }

  fixed = layers.map(layer => if room is none { @build_if_fixed(layer.expression) } else { none })
  prove every index, layer in layers { is_built_if_fixed(timing, layer.expression, fixed[index]) }
  length = fixed.filter_map(clip => clip?.length).max() else room
  prove if length is some(given) { given == end }
  prove (length is none)
    == (room is none and every layer in layers { timing.is_flexible(layer.expression) })
  if length is none and layers.size > 1 { fail Misfit.only_flexible_layers }

  var all = List<Clip>()
  for index, layer in layers {
    invariant all.size == index and (index == 0 or length is not none)

    all.push(fixed[index] else @build(layer.expression, length))
  }

  all
}

fn Assembler.build_if_fixed(edit self, expression: Expression) -> Clip? {
  claim if succeeds { is_built_if_fixed(@catalog.timing(), expression, result) }

  if @catalog.is_flexible(expression) { none } else { @build(expression, none) }
}

spec fn is_built_if_fixed(timing: Timing, expression: Expression, built: Clip?) -> Bool {
  if built is some(clip) {
    timing.lasts(expression, clip.length)
  } else {
    timing.is_flexible(expression)
  }
}
