import ./millis { Millis, max_millis }

fn tape(name: Str, duration: Millis) -> Clip {
  clips.whole(Recording { name, file: "{name}.wav", duration })
}

// Gives each entry as "START NAME OFFSET..END_OFFSET".
fn summary(clip: Clip) -> List<Text> {
  flatten(clip).map(entry => {
    window = entry.window
    "{window.start} {entry.source.name} {window.offset}..{window.end_offset()}"
  })
}

test "trims of trims add up" {
  expect summary(tape("a", 100).excerpt(10, 90).excerpt(5, 20)) == ["0 a 15..30"]
}

test "a trim of a sequence cuts the items at its edges, and drops those outside" {
  all = clips.sequence([tape("a", 10), clips.silence(5), tape("b", 10), tape("c", 10)])
  expect summary(all.excerpt(8, 18)) == ["0 a 8..10", "7 b 0..3"]
  expect summary(all.excerpt(10, 25)) == ["5 b 0..10"]
  expect summary(all.excerpt(3, 3)).is_empty()
}

test "an overlay's entries are in order of their starts, and then as written" {
  both = clips.overlay([tape("z", 4).looped(10), tape("a", 7)])
  expect both.length == 10
  expect summary(both) == ["0 z 0..4", "0 a 0..7", "4 z 0..4", "8 z 0..2"]
}

test "a trim far into a loop skips the repeats before it" {
  endless = tape("a", 10).looped(max_millis)
  expect summary(endless.excerpt(max_millis - 4, max_millis)) == ["0 a 7..10", "3 a 0..1"]
}

test "edits that don't fit are refused" {
  expect tape("a", 10).excerpt(0, 11) fails :past_the_end(11, 10)
  expect tape("a", 10).excerpt(6, 5) fails :backward(6, 5)
  expect tape("a", 0).looped(5) fails :empty_loop
  expect clips.sequence([tape("a", max_millis), tape("b", 1)]) fails :too_long
}
