// Lays out the items of a sequence.
part of assembly

// This is given no room, so a flexible item is rejected.
fn Assembler.fixed_sequence(edit self, items: [Item]) -> Clip {
  spec timing = (old @catalog).timing()
  spec whole = Form.sequence(items).anywhere()
  claim if succeeds { timing.lasts(whole, result.length) }

  fixed = @fixed_items(items)
  var sequence = sequences.Sequence()
  for index, item in items {
    invariant sequence.end
      == items[..index].sum(done => timing.length(done.expression) - timing.overlap(done))
    invariant every done in items[..index] { timing.decides_item(done) }

    clip = fixed[index] else @build(item.expression, none)
    @add_item(edit sequence, item, clip)
  }

  sequence.finish()
}

// The one flexible item gets the room that the fixed ones leave, and what crossfades win back.
fn Assembler.flexible_sequence(edit self, id: ExpressionId, items: [Item], room: Millis) -> Clip {
  claim if succeeds { result.length == room }

  Outline { frame, flexible, index } = @outline(id, items)
  left = Millis.of(room - frame.taken()) else {
    // If it doesn't fit in this either, it fits at no length, and that mistake is reported instead.
    needed = @least_sequence_room(id, items)
    _ = @flexible_sequence(id, items, needed)
    fail Misfit.overrun(needed, room)
  }

  var clip = @build(flexible, left)
  for (direction, ramp) in crossfades_of(items, index) {
    fade = @fade(direction, ramp)
    clip = clip.shaped(fade) catch misfit { fail misfit.problem(ramp.length.at) }
  }

  frame.filled(clip)
}

// Lays out a flexible sequence, with the shortest silence that will do in place of its flexible
// item.
fn Assembler.outline(edit self, id: ExpressionId, items: [Item]) -> Outline {
  if @outlines.get(id) is some(earlier) { return earlier }

  fixed = @fixed_items(items)
  flexible_index = fixed.find_where(clip => clip is none) else panic("the sequence is flexible")
  var gap: Millis = 0
  for (_, ramp) in crossfades_of(items, flexible_index) {
    gap = max(gap, @lengths.evaluate(ramp.length))
  }

  var sequence = sequences.Sequence()
  for index, item in items {
    @add_item(edit sequence, item, fixed[index] else clips.silence(gap))
  }

  outline = Outline {
    frame: sequence.frame_around(flexible_index),
    flexible: items[flexible_index].expression,
    index: flexible_index,
  }

  @outlines[id] = outline
  outline
}

// An item fades in by its own crossfade, and out by the next item's.
fn crossfades_of(items: [Item], index: Size) -> List<(Direction, read Ramp)> {
  var sides = List<(Direction, read Ramp)>()
  if items[index].crossfade is some(ramp) { sides.push((:rising, ramp)) }
  if items.get(index + 1)?.crossfade is some(ramp) { sides.push((:falling, ramp)) }
  sides
}

fn Assembler.fixed_items(edit self, items: [Item]) -> List<Clip?> {
  spec timing = (old @catalog).timing()
  claim if succeeds {
    result.size == items.size
      and every index, item in items { is_built_if_fixed(timing, item.expression, result[index]) }
  }

  fixed = items.map(item => @build_if_fixed(item.expression))
  if fixed.count(clip => clip is none) > 1 { fail Misfit.several_flexible_items }
  fixed
}

fn Assembler.add_item(edit self, edit sequence: sequences.Sequence, item: Item, take clip: Clip) {
  claim if succeeds {
    sequence.end == old sequence.end + old clip.length - @catalog.timing().overlap(item)
  }

  ramp = item.crossfade else return sequence.push(clip)
  crossfade = sequences.Crossfade { length: @lengths.evaluate(ramp.length), shape: ramp.shape }
  sequence.crossfade_to(clip, crossfade) catch misfit { fail misfit.problem(ramp.length.at) }
}
