// Clips that each start at their own time: a sequence, an overlay or, with no parts, a silence.
import ./clips { Clip }
import ./millis { Millis }

pub data Part { at: Millis, clip: Clip }

pub fn Part.end(self) -> Int { @at + @clip.length }

// Parts that are in order can be searched, so that a short cut of a long sequence doesn't look at
// the rest. That's worked out once, since a mix may be cut thousands of times.
pub type Mix { pub readonly parts: List<Part>, is_ordered: Bool }
  claim @is_ordered == are_in_order(@parts)

// Whether each part starts and ends no earlier than those before it, as a sequence's items do.
pub spec fn are_in_order(parts: [Part]) -> Bool {
  every later in 0..parts.size {
    every earlier in 0..later {
      parts[earlier].at <= parts[later].at and parts[earlier].end() <= parts[later].end()
    }
  }
}

pub fn Mix.new(take parts: List<Part>) -> Mix {
  claim identical(result.parts, old parts)

  is_ordered = each_follows_the_last(parts)
  Mix { parts, is_ordered }
}

fn each_follows_the_last(parts: [Part]) -> Bool {
  claim result == are_in_order(parts)

  for index, part in parts {
    previous = parts.get(index - 1) else continue
    if part.at < previous.at or part.end() < previous.end() { return false }
  }

  true
}

// Returns the range of the parts that may play between two offsets.
pub inline fn Mix.range_between(self, from: Int, to: Int) -> (Size, Size) {
  claim result.0 <= result.1 <= @parts.size
  claim every index, part in @parts {
    result.0 <= index < result.1 or part.end() <= from or to <= part.at
  }

  // Most mixes are played whole, and a search would only slow those down.
  is_cut = not @parts.is_empty() and (@parts[0].end() <= from or to <= @parts[@parts.size - 1].at)
  if not (@is_ordered and is_cut) { return (0, @parts.size) }

  high = @parts.partition_point(part => part.at < to)
  (@parts[..high].partition_point(part => part.end() <= from), high)
}

// Whether it's known, without looking at each, that no part from this one on starts before the
// offset.
pub fn Mix.later_parts_start_from(self, index: Size, offset: Int) -> Bool {
  require index < @parts.size
  claim if result {
    every later in index..@parts.size { @parts[later].at >= offset }
  }

  @is_ordered and @parts[index].at >= offset
}

// Whether it's known, in the same way, that this part and all before it have ended by the offset.
pub fn Mix.earlier_parts_end_by(self, index: Size, offset: Int) -> Bool {
  require index < @parts.size
  claim if result {
    every earlier in 0..=index { @parts[earlier].end() <= offset }
  }

  @is_ordered and @parts[index].end() <= offset
}
