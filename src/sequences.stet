// Clips that play one after another, and the crossfades between them.
part proofs/sequences

import ./clips { Clip }
import ./curves { Direction, Fade, Shape }
import ./meaning { crossfade_gain, heard, heard_in_mix, heard_in_sequence, next_start, overlap }
import ./millis { Millis, max_millis }
import ./misfit { Misfit }
import ./mix { Part, are_in_order }

// `at` is where its time is written in the script, for messages.
pub data Crossfade { at: Size, length: Millis, shape: Shape }

// An item of a sequence, and its crossfade from the one before.
pub data Cue { crossfade: Crossfade?, clip: Clip }

// Its items aren't faded until it's finished.
pub type Sequence { pub readonly cues: List<Cue>, pub readonly end: Millis = 0 }
  claim @end == next_start(@cues, none)
  claim crossfades_fit(@cues, none) and crossfade_at(@cues, 0, none) is none

pub fn Sequence.new(capacity: Size = 0) -> Sequence {
  var cues = List<Cue>()
  cues.reserve(capacity)
  Sequence { cues }
}

pub fn Sequence.push(edit self, take cue: Cue) {
  require cue.crossfade is none or not @cues.is_empty()

  spec early = overlap(old cue.crossfade)
  claim succeeds
    == (early <= min((old @cues).last()?.clip.length else 0, old cue.clip.length)
      and old @end - early + old cue.clip.length <= max_millis)
  claim if succeeds { @end == old @end - early + old cue.clip.length }
  claim if succeeds { @cues == old @cues + [old cue] }

  length = cue.crossfade?.length else 0
  shorter = min(@cues.last()?.clip.length else 0, cue.clip.length)
  if length > shorter { fail Misfit.long_fade(length, shorter) }

  @end = clips.end_of(@end - length, cue.clip.length)
  @cues.push(cue)
}

pub fn Sequence.finish(self) -> Clip {
  claim succeeds
  claim if succeeds { is_sequence_of(result, @cues, none) }

  joined(@cues, none)
}

// Whether the clip plays these items in turn, and fades the last one out by the crossfade `next`.
// Its parts are in order too, so a cut can always search them.
pub spec fn is_sequence_of(clip: Clip, cues: [Cue], next: Crossfade?) -> Bool {
  clip.length == next_start(cues, none)
    and (every time: Int { heard(clip, time, []) == heard_in_sequence(cues, next, time) })
    and clip.content is :mix(all)
    and are_in_order(all.parts)
}

fn joined(cues: [Cue], next: Crossfade?) -> Clip {
  proved require crossfades_fit(cues, next) and next_start(cues, none) <= max_millis
  claim succeeds
  claim if succeeds { is_sequence_of(result, cues, next) }

  var parts = List<Part>(), start: Millis = 0
  parts.reserve(cues.size)
  for index, cue in cues {
    invariant parts.size == index and are_in_order(parts)
    invariant start == next_start(cues[..index], crossfade_at(cues, index, next))
    invariant every part in parts {
      part.at <= start and part.end() <= next_start(cues[..index], none)
    }

    invariant if parts.last() is some(last) { last.end() == next_start(cues[..index], none) }
    invariant every time: Int {
      heard_in_mix(parts, time, [])
        == heard_in_sequence(cues[..index], crossfade_at(cues, index, next), time)
    }

    outgoing = if cues.get(index + 1) is some(following) { following.crossfade } else { next }
    parts.push(Part { at: start, clip: crossfaded(cue.clip, cue.crossfade, outgoing) })
    start += cue.clip.length - (outgoing?.length else 0)
  }

  clips.mixed(parts)
}

// Gives an item its own sides of the crossfades before and after it.
fn crossfaded(take clip: Clip, incoming: Crossfade?, outgoing: Crossfade?) -> Clip {
  claim succeeds == (max(overlap(incoming), overlap(outgoing)) <= old clip.length)
  claim if succeeds { is_crossfaded(result, old clip, incoming, outgoing) }

  faded(faded(clip, :rising, incoming), :falling, outgoing)
}

fn faded(take clip: Clip, direction: Direction, crossfade: Crossfade?) -> Clip {
  Crossfade { at, length, shape } = crossfade else return clip
  clip.shaped(:fade(Fade { direction, shape, length })) catch misfit { fail misfit.problem(at) }
}

// A sequence with a gap in place of one item's clip. The items on each side are already joined, so
// filling the gap takes the same time and memory however many of them there are.
pub type Frame {
  before: Clip,
  incoming: Crossfade?,
  outgoing: Crossfade?,
  after: Clip,
  earlier: ProofOnly<List<Cue>>,
  later: ProofOnly<List<Cue>>,
}
  // The gap's neighbors have the other sides of its own two crossfades.
  claim is_sequence_of(@before, @earlier, @incoming) and overlap(@incoming) <= @before.length
  claim is_sequence_of(@after, @later, none) and overlap(@outgoing) <= @after.length
  claim @outgoing == crossfade_at(@later, 0, none) and crossfades_fit(@later, none)
  // The other items take no more than the longest time.
  claim @before.length - overlap(@incoming) + @after.length - overlap(@outgoing) <= max_millis

// The whole sequence's items, with this clip in the gap.
spec fn Frame.cues_with(self, clip: Clip) -> [Cue] {
  @earlier + [Cue { crossfade: @incoming, clip }] + @later
}

// Takes out the clip at this index.
pub fn Sequence.frame_around(self, index: Size) -> Frame {
  require index < @cues.size
  claim succeeds
  claim if succeeds {
    every clip: Clip {
      result.cues_with(clip) == @cues[..index] + [Cue { ..@cues[index], clip }] + @cues[index + 1..]
    }
  }

  proof pieces_fit(@cues, none, index)
  proof pieces_fit(@cues, none, index + 1)
  incoming = @cues[index].crossfade
  Frame {
    before: joined(@cues[..index], incoming),
    incoming,
    outgoing: @cues.get(index + 1)?.crossfade,
    after: joined(@cues[index + 1..], none),
    earlier: proof_only(@cues[..index]),
    later: proof_only(@cues[index + 1..]),
  }
}

// How much longer the sequence is than what's in its gap.
pub fn Frame.taken(self) -> Millis { @gap_start() + @after.length - (@outgoing?.length else 0) }

fn Frame.gap_start(self) -> Millis { @before.length - (@incoming?.length else 0) }

// The shortest clip that has room for both of the gap's crossfades.
pub fn Frame.least_gap(self) -> Millis { max(@incoming?.length else 0, @outgoing?.length else 0) }

pub fn Frame.filled(self, take clip: Clip) -> Clip {
  claim succeeds == (@least_gap() <= old clip.length <= max_millis - @taken())
  claim if succeeds { result.length == @taken() + old clip.length }

  // It's as if the clip had been an item all along, so both sides of its crossfades are in step.
  claim if succeeds { is_sequence_of(result, @cues_with(old clip), none) }

  middle = Part { at: @gap_start(), clip: crossfaded(clip, @incoming, @outgoing) }
  after_start = clips.end_of(middle.at, middle.clip.length) - (@outgoing?.length else 0)
  parts: List<Part> = [
    Part { at: 0, clip: @before },
    middle,
    Part { at: after_start, clip: @after },
  ]

  proof filling_makes_the_sequence(self, old clip, parts[1].clip, 0)
  prove every time: Int {
    heard_in_mix(parts, time, []) == heard_in_sequence(@cues_with(old clip), none, time)
  } by {
    filling_makes_the_sequence(self, old clip, parts[1].clip, time)
  }

  clips.mixed(parts)
}
