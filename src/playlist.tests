import ./curves { Direction, Duck, Effect, Fade }
import ./helpers { sequence, summarize, tape }
import ./millis { Millis, max_millis }
import ./sequences { Crossfade, Cue, Sequence }

fn fade(direction: Direction, length: Millis) -> Effect {
  :fade(Fade { direction, shape: :linear, length })
}

fn curve(effect: Effect, start: Millis, offset: Millis, length: Millis) -> Curve {
  Curve { effect, window: Window { start, offset, length } }
}

fn summary(clip: Clip) -> List<Text> { summarize(flatten(clip)) }

test "trims of trims add up" {
  expect summary(tape("a", 100).excerpt(10, 90).excerpt(5, 20)) == ["0 a 15..30"]
}

test "a trim of a sequence cuts the items at its edges, and drops those outside" {
  all = sequence([tape("a", 10), clips.silence(5), tape("b", 10), tape("c", 10)])
  expect summary(all.excerpt(8, 18)) == ["0 a 8..10", "7 b 0..3"]
  expect summary(all.excerpt(10, 25)) == ["5 b 0..10"]
  expect summary(all.excerpt(3, 3)).is_empty()
}

test "an overlay's entries are in order of their starts, and then as written" {
  both = clips.overlay([tape("z", 4).looped(10), tape("a", 7)])
  expect both.length == 10
  expect summary(both) == ["0 z 0..4", "0 a 0..7", "4 z 0..4", "8 z 0..2"]
}

test "a trim far into a loop skips the repeats before it" {
  endless = tape("a", 10).looped(max_millis)
  expect summary(endless.excerpt(max_millis - 4, max_millis)) == ["0 a 7..10", "3 a 0..1"]
}

test "a loop of silence is listed at once, however long it is" {
  expect summary(clips.silence(1).looped(max_millis)).is_empty()
}

test "edits that don't fit are refused" {
  expect tape("a", 10).excerpt(0, 11) fails :past_the_end(11, 10)
  expect tape("a", 10).excerpt(6, 5) fails :backward(6, 5)
  expect tape("a", 10).shaped(fade(each(Direction.all), 11)) fails :long_fade(11, 10)
  expect tape("a", 0).looped(5) fails :empty_loop
  expect sequence([tape("a", max_millis), tape("b", 1)]) fails :too_long
}

test "trimming through fades keeps the rest of each" {
  faded = tape("a", 100).shaped(fade(:rising, 20)).shaped(fade(:falling, 30))
  expect flatten(faded.excerpt(5, 80))[0].curves
    == [curve(fade(:falling, 30), 65, 0, 10), curve(fade(:rising, 20), 0, 5, 15)]
  expect flatten(faded.excerpt(5, 80).excerpt(2, 4))[0].curves
    == [curve(fade(:rising, 20), 0, 7, 2)]
  expect flatten(faded.excerpt(20, 70))[0].curves.is_empty()
}

test "a fade over a loop carries on from one repeat to the next" {
  out = fade(:falling, 8)
  entries = flatten(tape("a", 10).looped(25).shaped(out))
  expect entries.size == 3 and entries[0].curves.is_empty()
  expect entries[1].curves == [curve(out, 17, 0, 3)]
  expect entries[2].curves == [curve(out, 20, 3, 5)]
}

test "a volume applies to its own layer alone" {
  entries = flatten(clips.overlay([tape("a", 10).shaped(:volume(25)), tape("b", 10)]))
  expect entries[0].curves == [curve(:volume(25), 0, 0, 10)]
  expect entries[1].curves.is_empty()
}

test "a muted item is left out of every repeat, and keeps its time" {
  body = sequence([tape("a", 4), tape("b", 6).shaped(:volume(0))])
  expect summary(body.looped(30).excerpt(5, 30)) == ["5 a 0..4", "15 a 0..4"]
}

test "trimming through a crossfade keeps both of its halves in step" {
  var pair = Sequence()
  pair.push(Cue { crossfade: none, clip: tape("a", 10) })
  pair.push(Cue { crossfade: Crossfade { at: 0, length: 4, shape: :linear }, clip: tape("b", 10) })
  trimmed = pair.finish().excerpt(7, 16)
  expect summary(trimmed) == ["0 a 7..10", "0 b 1..10"]
  expect flatten(trimmed)[0].curves == [curve(fade(:falling, 4), 0, 1, 3)]
  expect flatten(trimmed)[1].curves == [curve(fade(:rising, 4), 0, 1, 3)]
}

const duck = Duck { percent: 25, down: 4, up: 6 }
const low: Effect = :volume(25)
const fall: Effect = :fade(Fade { direction: :falling, shape: :linear, length: 4, floor: 25 })
const rise: Effect = :fade(Fade { direction: :rising, shape: :linear, length: 6, floor: 25 })

// Speaks from 10 to 15, and again for 5 after a pause.
fn speech(pause: Millis) -> Clip {
  sequence([clips.silence(10), tape("v", 5), clips.silence(pause), tape("v", 5)])
}

test "a duck stays low through a pause just when it's too short for both ramps" {
  expect flatten(tape("a", 100).ducked(duck, speech(9)))[0].curves
    == [curve(fall, 6, 0, 4), curve(low, 10, 10, 19), curve(rise, 29, 0, 6)]
  expect flatten(tape("a", 100).ducked(duck, speech(10)))[0].curves.map(part => part.window.start)
    == [6, 10, 15, 21, 25, 30]
}

test "a duck with no ramps joins only the voices that touch" {
  sudden = Duck { ..duck, down: 0, up: 0 }
  expect flatten(tape("a", 100).ducked(sudden, speech(0)))[0].curves == [curve(low, 10, 10, 10)]
  expect flatten(tape("a", 100).ducked(sudden, speech(1)))[0].curves
    == [curve(low, 10, 10, 5), curve(low, 16, 16, 5)]
}

test "a duck's ramps are cut at the ends of its layer" {
  expect flatten(tape("a", 8).ducked(duck, speech(9)))[0].curves == [curve(fall, 6, 0, 2)]
  expect flatten(tape("a", 8).ducked(duck, speech(99).excerpt(9, 50)))[0].curves
    == [curve(fall, 0, 3, 1), curve(low, 1, 1, 5), curve(rise, 6, 0, 2)]
}

test "a trim keeps a duck's curves, even without the voice that caused them" {
  expect flatten(tape("a", 100).ducked(duck, speech(9)).excerpt(19, 20))[0].curves
    == [curve(low, 0, 19, 1)]
  expect flatten(tape("a", 100).ducked(duck, speech(10)).excerpt(19, 23))[0].curves
    == [curve(rise, 0, 4, 2), curve(fall, 2, 0, 2)]
}

test "an excerpt stays if only a duck holds it at 0%" {
  entries = flatten(tape("a", 5).ducked(Duck { ..duck, percent: 0 }, tape("v", 5)))
  expect entries.size == 1 and entries[0].curves == [curve(:volume(0), 0, 0, 5)]
}
