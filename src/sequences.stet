// Clips that play one after another, and the crossfades between them.
import ./clips
import ./curves
import ./meaning
import ./millis
import ./misfit
import ./mix

pub data Crossfade { length: millis.Millis, shape: curves.Shape }

// The gain on one of its two sides, at a time since it began.
spec fn Crossfade.gain(self, direction: curves.Direction, elapsed: Int) -> [meaning.Gain] {
  if not 0 <= elapsed < @length { return [] }
  [
    meaning.Gain {
      effect: :fade(curves.Fade { direction, shape: @shape, length: @length }),
      offset: elapsed,
    },
  ]
}

// Clips that play one after another, and the time at which the last ends.
pub type Sequence { parts: List<mix.Part> = [], pub readonly end: millis.Millis = 0 }
  claim @end == if @parts.last() is some(last) { last.at + last.clip.length } else { 0 }
  // No item plays on after the last one.
  claim every part in @parts { part.at + part.clip.length <= @end }
  claim mix.are_in_order(@parts)

pub fn Sequence.new() -> Sequence { Sequence {} }

spec fn Sequence.heard_at(self, at: Int) -> [meaning.Sound] { meaning.heard_in_mix(@parts, at, []) }

pub fn Sequence.push(edit self, take clip: clips.Clip) {
  claim succeeds == (old @end + old clip.length <= millis.max_millis)
  claim if succeeds { @end == old @end + old clip.length }
  claim if succeeds {
    @parts == old @parts + [mix.Part { at: old @end, clip: old clip }]
  }

  // There's no gap and no overlap: the clip is heard alone, from just when the others end.
  claim if succeeds {
    every time: Int {
      @heard_at(time)
        == if time < old @end {
          (old self).heard_at(time)
        } else {
          meaning.heard(old clip, time - old @end, [])
        }
    }
  }

  @place(@end, clip)
}

// Starts the clip early, and fades it in while the one before it fades out.
pub fn Sequence.crossfade_to(edit self, take clip: clips.Clip, crossfade: Crossfade) {
  require not @parts.is_empty()

  spec earlier = (old @parts)[..(old @parts).size - 1]
  spec outgoing = (old @parts)[(old @parts).size - 1]
  spec start = old @end - crossfade.length
  claim succeeds
    == (crossfade.length <= min(outgoing.clip.length, old clip.length)
      and start + old clip.length <= millis.max_millis)
  claim if succeeds { @end == start + old clip.length }

  // Both fades run from when the clip starts until the one before it ends, and keep in step.
  // Earlier items aren't faded.
  claim if succeeds {
    every time: Int {
      @heard_at(time)
        == meaning.heard_in_mix(earlier, time, [])
          + meaning.heard(outgoing.clip, time - outgoing.at, crossfade.gain(:falling, time - start))
          + meaning.heard(old clip, time - start, crossfade.gain(:rising, time - start))
    }
  }

  // The clip alone is now the last item, so it's all that the next crossfade will fade out.
  claim if succeeds {
    @parts.last() is some(last) and last.at == start and every offset: Int {
      meaning.heard(last.clip, offset, [])
        == meaning.heard(old clip, offset, crossfade.gain(:rising, offset))
    }
  }

  Crossfade { length, shape } = crossfade
  edit previous = @parts[@parts.size - 1].clip
  shorter = min(previous.length, clip.length)
  if length > shorter { fail misfit.Misfit.long_fade(length, shorter) }

  previous = previous.shaped(:fade(curves.Fade { direction: :falling, shape, length }))
  @place(@end - length, clip.shaped(:fade(curves.Fade { direction: :rising, shape, length })))
}

fn Sequence.place(edit self, at: millis.Millis, take clip: clips.Clip) {
  proved require at + clip.length >= @end
  proved require if @parts.last() is some(last) { last.at <= at }

  @end = clips.end_of(at, clip.length)
  @parts.push(mix.Part { at, clip })
}

pub fn Sequence.finish(take self) -> clips.Clip {
  claim succeeds
  claim if succeeds { result.length == old @end }
  claim if succeeds {
    every time: Int { meaning.heard(result, time, []) == (old self).heard_at(time) }
  }

  // So a cut can always search it.
  claim if succeeds { result.content is :mix(all) and mix.are_in_order(all.parts) }

  clips.mixed(@parts)
}

// A sequence with a gap in place of one item. Filling the gap takes the same time and memory
// however many other items there are.
pub type Frame {
  before: clips.Clip,
  gap: mix.Part,
  after: clips.Clip,
  pub readonly length: millis.Millis,
}
  // The earlier items end by the end of the gap, and any later ones end the sequence.
  claim @before.length <= @gap.end() and @length == max(@gap.end(), @after.length)

// Takes out the item at this index. Its neighbors keep their own sides of any crossfades.
pub fn Sequence.frame_around(self, index: Size) -> Frame {
  require index < @parts.size
  claim succeeds
  claim if succeeds { result.length == @end and result.gap == @parts[index] }
  claim if succeeds {
    every time: Int {
      meaning.heard(result.before, time, []) == meaning.heard_in_mix(@parts[..index], time, [])
        and meaning.heard(result.after, time, [])
          == meaning.heard_in_mix(@parts[index + 1..], time, [])
    }
  }

  Frame {
    before: clips.mixed(@parts[..index]),
    gap: @parts[index],
    after: clips.mixed(@parts[index + 1..]),
    length: @end,
  }
}

// How much longer the sequence is than what's in its gap.
pub fn Frame.taken(self) -> millis.Millis { @length - @gap.clip.length }

pub fn Frame.filled(self, take clip: clips.Clip) -> clips.Clip {
  require clip.length >= @gap.clip.length

  spec extra = old clip.length - @gap.clip.length
  claim succeeds == (@length + extra <= millis.max_millis)
  claim if succeeds { result.length == @length + extra }

  // The clip starts where the gap did, and the later items move by just the time that it adds.
  claim if succeeds {
    every time: Int {
      meaning.heard(result, time, [])
        == meaning.heard(@before, time, [])
          + meaning.heard(old clip, time - @gap.at, [])
          + meaning.heard(@after, time - extra, [])
    }
  }

  delay = clip.length - @gap.clip.length
  clips.mixed([
    mix.Part { at: 0, clip: @before },
    mix.Part { at: @gap.at, clip },
    mix.Part { at: delay, clip: @after },
  ])
}
