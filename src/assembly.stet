// Turns a script's definitions into clips, and rejects any edit that doesn't fit. Fixed lengths
// come up from the recordings, and go down to loops and silences as the room that they have to
// fill.
import ./catalog { Catalog }
import ./clips { Clip, Crossfade }
import ./curves { Fade }
import ./lengths { Lengths }
import ./millis { Millis }
import ./problem { Problem }
import ./syntax { Expression, Item, Trim }
import ./misfit { Misfit }

// A flexible segment has a clip for each length that it's used at.
type Assembler {
  catalog: read Catalog,
  lengths: Lengths,
  built: Map<(Text, Millis?), Clip> = Map(),
}

// Returns the clip of this name. All the definitions that have a length of their own are checked,
// even those that it doesn't use.
pub fn assemble(catalog: Catalog, wanted: Str) -> Clip {
  require catalog.definitions.has(wanted)

  var assembler = Assembler { catalog, lengths: Lengths(catalog) }
  for name, definition in catalog.definitions {
    if not catalog.is_flexible(definition.body) { _ = assembler.named(name, none) }
  }

  assembler.named(wanted, none)
}

// A flexible expression fills `room` exactly, and is rejected if there's none. No other is given
// any.
fn Assembler.build(edit self, expression: Expression, room: Millis?) -> Clip {
  clip = @build_form(expression, room) catch Misfit(misfit) { fail misfit.problem(expression.at) }

  if room is some(length) and clip.length != length {
    panic("a flexible part didn't fill its room")
  }

  clip
}

fn Assembler.build_form(edit self, expression: Expression, room: Millis?) -> Clip {
  match expression.form {
    :recording(recording) => clips.whole(recording)
    :named(name) => @named(name, room) catch Problem(problem) {
      fail Problem { ..problem, used_at: expression.at }
    }
    :silence => clips.silence(room else fail Misfit.endless)
    :sequence(items) => @sequence(items, room)
    :overlay(layers) => @overlay(layers, room)
    :excerpt(inner, trim) => @excerpt(inner, trim, room)
    :looped(body) => @build(body, none).looped(room else fail Misfit.endless)
    :fade(inner, direction, ramp) => {
      fade = Fade { direction, shape: ramp.shape, length: @lengths.evaluate(ramp.length) }
      @build(inner, room).shaped(:fade(fade))
    }
    :volume(inner, percent) => @build(inner, room).shaped(:volume(percent))
  }
}

fn Assembler.named(edit self, name: Str, room: Millis?) -> Clip {
  key: (Text, Millis?) = (name, room)
  if @built.get(key) is some(earlier) { return earlier }

  clip = @build(@catalog.definitions[name].body, room)
  @built[key] = clip
  clip
}

// A flexible source is made just long enough to reach the excerpt's end.
fn Assembler.excerpt(edit self, inner: Expression, trim: Trim, room: Millis?) -> Clip {
  from = @lengths.evaluate(trim.from)
  to: Millis? = if trim.to is some(end) {
    @lengths.evaluate(end)
  } else if room is some(length) {
    clips.end_of(from, length)
  } else {
    none
  }

  source = @build(inner, if @catalog.is_flexible(inner) { to } else { none })
  source.excerpt(from, to else source.length)
}

// The flexible layers last as long as the longest fixed one.
fn Assembler.overlay(edit self, layers: [Expression], room: Millis?) -> Clip {
  fixed = layers.map(layer => @build_if_fixed(layer))
  length = fixed.filter_map(clip => clip?.length).max() else room
  if length is none and layers.size > 1 { fail Misfit.only_flexible_layers }

  var all = List<Clip>()
  for index, layer in layers { all.push(fixed[index] else @build(layer, length)) }
  clips.overlay(all)
}

// The one flexible item gets the room that the fixed ones leave, and what crossfades win back.
fn Assembler.sequence(edit self, items: [Item], room: Millis?) -> Clip {
  fixed = items.map(item => @build_if_fixed(item.expression))
  if fixed.count(clip => clip is none) > 1 { fail Misfit.several_flexible_items }

  overlap = items.sum(
    item => i128(if item.crossfade is some(ramp) { @lengths.evaluate(ramp.length) } else { 0 })
  )
  taken = fixed.sum(clip => i128(clip?.length else 0)) - overlap
  left: Millis? = if room is some(length) { room_left(length, taken) } else { none }

  var sequence = clips.Sequence()
  for index, item in items {
    clip = fixed[index] else @build(item.expression, left)
    if item.crossfade is some(ramp) {
      crossfade = Crossfade { length: @lengths.evaluate(ramp.length), shape: ramp.shape }
      sequence.crossfade_to(clip, crossfade) catch misfit { fail misfit.problem(ramp.length.at) }
    } else {
      sequence.push(clip)
    }
  }

  sequence.finish()
}

fn Assembler.build_if_fixed(edit self, expression: Expression) -> Clip? {
  if @catalog.is_flexible(expression) { none } else { @build(expression, none) }
}

fn room_left(room: Millis, taken: i128) -> Millis {
  if taken > room {
    fail Misfit.overrun(Millis.of(taken) else fail Misfit.too_long, room)
  }

  Millis.of(i128(room) - taken) else fail Misfit.too_long
}
