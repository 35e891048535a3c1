// A sequence can be cut between any two items, and put together again from the pieces.
part of sequences

// The crossfade into the item at this index, or `next` if they have all been played.
spec fn crossfade_at(cues: [Cue], index: Int, next: Crossfade?) -> Crossfade? {
  if 0 <= index < cues.size { cues[index].crossfade } else { next }
}

// Whether no crossfade is longer than either of its neighbors.
spec fn crossfades_fit(cues: [Cue], next: Crossfade?) -> Bool {
  every index, cue in cues {
    max(overlap(cue.crossfade), overlap(crossfade_at(cues, index + 1, next))) <= cue.clip.length
  }
}

spec fn is_crossfaded(item: Clip, plain: Clip, incoming: Crossfade?, outgoing: Crossfade?) -> Bool {
  item.length == plain.length and every offset: Int {
    fade_in = crossfade_gain(incoming, :rising, offset)
    fade_out = crossfade_gain(outgoing, :falling, offset - (plain.length - overlap(outgoing)))
    heard(item, offset, []) == heard(plain, offset, fade_out + fade_in)
  }
}

// Neither piece is longer than the whole, or shorter than the crossfade between them.
proof fn pieces_fit(cues: [Cue], next: Crossfade?, cut: Int) {
  require crossfades_fit(cues, next), 0 <= cut <= cues.size

  join = crossfade_at(cues, cut, next)
  claim 0 <= next_start(cues[..cut], join)
    and next_start(cues[..cut], none) <= next_start(cues, none)
  claim if cut < cues.size {
    next_start(cues[..cut], join) + next_start(cues[cut..], none) == next_start(cues, none)
  }

  claim if cut < cues.size { overlap(join) <= next_start(cues[cut..], none) }

  last = cues.last() else return
  count = cues.size - 1
  pieces_fit(cues[..count], last.crossfade, min(cut, count))
}

proof fn pieces_sound_like_the_whole(first: [Cue], second: [Cue], next: Crossfade?, time: Int) {
  join = crossfade_at(second, 0, next)
  start = next_start(first, join)
  claim next_start(first + second, next) == start + next_start(second, next)
  claim heard_in_sequence(first + second, next, time)
    == heard_in_sequence(first, join, time) + heard_in_sequence(second, next, time - start)

  last = second.last() else return
  pieces_sound_like_the_whole(first, second[..second.size - 1], last.crossfade, time)
}

proof fn nothing_is_heard_early(cues: [Cue], next: Crossfade?, time: Int) {
  require crossfades_fit(cues, next)
  claim next_start(cues, next) >= 0
  claim if time < 0 { heard_in_sequence(cues, next, time).is_empty() }

  last = cues.last() else return
  nothing_is_heard_early(cues[..cues.size - 1], last.crossfade, time)
}

// A frame's sequence is cut on each side of its gap.
proof fn filling_makes_the_sequence(frame: Frame, plain: Clip, item: Clip, time: Int) {
  require is_crossfaded(item, plain, frame.incoming, frame.outgoing)
  require overlap(frame.outgoing) <= item.length, Int.min_value() <= time <= Int.max_value()

  start = frame.before.length - overlap(frame.incoming)
  after_start = start + item.length - overlap(frame.outgoing)
  claim next_start(frame.cues_with(plain), none) == after_start + frame.after.length
  claim heard_in_sequence(frame.cues_with(plain), none, time)
    == heard(frame.before, time, [])
      + heard(item, time - start, [])
      + heard(frame.after, time - after_start, [])

  // The frame's claims only cover times of 64 bits, and this one may be further below zero.
  offset = time - after_start
  if offset < 0 { nothing_is_heard_early(frame.later, none, offset) }

  first = frame.earlier + [Cue { crossfade: frame.incoming, clip: plain }]
  pieces_sound_like_the_whole(first, frame.later, none, time)
}
