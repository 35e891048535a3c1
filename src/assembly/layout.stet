// Lays out the items of a sequence.
part of assembly

// This is given no room, so a flexible item is rejected.
fn Assembler.fixed_sequence(edit self, items: [Item]) -> Clip {
  spec timing = (old @catalog).timing()
  spec whole = Form.sequence(items).anywhere()
  claim if succeeds { timing.lasts(whole, result.length) }

  fixed = @fixed_items(items)
  var sequence = Sequence(capacity: items.size)
  for index, item in items {
    invariant sequence.end
      == items[..index].sum(done => timing.length(done.expression) - timing.overlap(done))
    invariant every done in items[..index] { timing.decides_item(done) }

    clip = fixed[index] else @build(item.expression, none)
    @add_item(edit sequence, item, clip)
  }

  sequence.finish()
}

// The one flexible item gets the room that the fixed ones leave, and what crossfades win back.
fn Assembler.flexible_sequence(edit self, whole: Expression, items: [Item], room: Millis) -> Clip {
  proved require @catalog.timing().is_flexible(whole)
  claim if succeeds { result.length == room }

  (frame, flexible) = @frame_of(whole.id, items)
  left = Millis.of(room - frame.taken()) else fail Misfit.overrun(@needed_room(whole), room)
  frame.filled(@build(flexible, left))
}

// Returns the frame that a flexible sequence's fixed items make, and the item that goes in its gap.
fn Assembler.frame_of(edit self, id: ExpressionId, items: [Item]) -> (Frame, Frozen<Expression>) {
  if @frames.get(id) is some(earlier) { return earlier }

  fixed = @fixed_items(items)
  gap = fixed.find_where(clip => clip is none) else panic("the sequence is flexible")

  // The shortest silence that has room for both of its crossfades stands in for the flexible item.
  ramps = items[gap..].first_items(2).filter_map(item => item.crossfade)
  stand_in = clips.silence(ramps.map(ramp => @lengths.evaluate(ramp.length)).max() else 0)

  var sequence = Sequence(capacity: items.size)
  for index, item in items { @add_item(edit sequence, item, fixed[index] else stand_in) }

  framed = (sequence.frame_around(gap), items[gap].expression)
  @frames[id] = framed
  framed
}

fn Assembler.fixed_items(edit self, items: [Item]) -> List<Clip?> {
  spec timing = (old @catalog).timing()
  claim if succeeds {
    result.size == items.size
      and every index, item in items { is_built_if_fixed(timing, item.expression, result[index]) }
  }

  fixed = items.map(item => @build_if_fixed(item.expression))
  if fixed.count(clip => clip is none) > 1 { fail Misfit.several_flexible_items }
  fixed
}

fn Assembler.add_item(edit self, edit sequence: Sequence, item: Item, take clip: Clip) {
  claim if succeeds {
    sequence.end == old sequence.end + old clip.length - @catalog.timing().overlap(item)
  }

  ramp = item.crossfade else return sequence.push(Cue { crossfade: none, clip })
  at = ramp.length.at
  crossfade = Crossfade { at, length: @lengths.evaluate(ramp.length), shape: ramp.shape }
  sequence.push(Cue { crossfade, clip }) catch misfit { fail misfit.problem(at) }
}
