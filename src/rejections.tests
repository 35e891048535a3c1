// What's said of a script that can be read, but has a mistake. Some tests also try the nearest
// script that has none. Mistakes of spelling and grammar are in tokens.tests and parser.tests.
import ./helpers { excerpts_of, verdict }

// Definitions

test "a name is defined once, and a file has one duration" {
  expect verdict("show main = ward") == ":1:13: there's no recording or segment named `ward`"
  expect verdict("segment main = word show main = word") == ":1:26: `main` is already defined"
  expect excerpts_of(`recording main = "word.wav" 0.1s`, "main") == "0 main 0..100"
  expect verdict(`recording main = "word.wav" 1s`)
    == `:2:11: "word.wav" is already declared with another duration`
}

test "a file can't have two durations, even if one isn't played" {
  expect verdict(`recording a = "a.wav" 20s recording autre = "a.wav" 21s show s = a`)
    == `:1:37: "a.wav" is already declared with another duration`
}

test "a segment can't contain itself" {
  expect verdict("show main = main") == ":1:6: `main` contains itself: main -> main"
  expect verdict("show main = a for 1ms segment a = main")
    == ":1:6: `main` contains itself: main -> a -> main"
}

// Edits

test "a trim can't bring back what an earlier one removed" {
  expect verdict("show main = word to 50ms to 51ms")
    == ":1:26: can't cut at 0:00.051 in something that lasts 0:00.050"
}

test "an edit that doesn't fit is rejected, even in a segment that isn't played" {
  expect verdict("segment a = word from 101ms show main = word")
    == ":1:18: can't cut at 0:00.101 in something that lasts 0:00.100"
  expect verdict("show main = word from 9ms to 8ms")
    == ":1:18: this excerpt ends at 0:00.008, before it begins at 0:00.009"
  expect verdict("show main = chord fade in 41ms")
    == ":1:19: can't fade for 0:00.041 in something that lasts 0:00.040"
}

test "what's muted is still checked" {
  script = `show faux = sequence { bip, voix to 21s volume 0% }`
  expect verdict(script).contains("0:21.000")
}

test "a crossfade can't be longer than either neighbor" {
  expect verdict(`show main = sequence { word crossfade 41ms chord }`)
    == ":1:39: can't fade for 0:00.041 in something that lasts 0:00.040"
  expect verdict(`show main = sequence { chord crossfade 41ms word }`)
    == ":1:40: can't fade for 0:00.041 in something that lasts 0:00.040"
}

test "a flexible item that's too short is reported at the first crossfade that it can't hold" {
  script = `show s = sequence { v, crossfade 2s, t looped, crossfade 4s, j }`
  expect verdict("{script} for 21s")
    == ":1:34: can't fade for 0:02.000 in something that lasts 0:01.000"
  expect verdict("{script} for 23s")
    == ":1:58: can't fade for 0:04.000 in something that lasts 0:03.000"
  expect verdict("{script} for 24s") == "accepted"
}

test "a crossfade that's too long for its fixed neighbor is reported, even at the longest time" {
  expect verdict(`show main = sequence { silence, crossfade 101ms, word } for 9007199254740991ms`)
    == ":1:43: can't fade for 0:00.101 in something that lasts 0:00.100"
}

// Loops

test "a loop needs an end, and something to repeat" {
  expect verdict("show main = chord looped").starts_with(":1:19: nothing says when this ends")
  expect verdict("show main = silence looped for 1s")
    == ":1:21: can't loop something that has no length of its own"
  expect verdict("show main = chord for 0s looped for 1s")
    == ":1:26: can't loop something that lasts no time"
}

test "looping a loop beneath a voice is reported at the outer `looped`" {
  expect verdict(`show s = overlay { v, lit looped } segment lit = t looped volume 25%`)
    == ":1:27: can't loop something that has no length of its own"
}

test "looping anything flexible gets that message, wherever it is" {
  flexible = each(
    "silence",
    "lit",
    "t looped",
    "lit from 1s fade in 1s volume 0%",
    `sequence { j, lit }`,
    `sequence { lit, silence }`,
    `overlay { lit }`,
    `overlay { silence, lit duck 25% down 1s up 1s }`,
  )
  (before, after) = each(
    ("show s =", ""),
    ("show s =", "for 1min"),
    ("show s = v segment unused =", ""),
    (`show s = overlay { v,`, "}"),
    (`show s = sequence { v,`, "}"),
    (`show s = sequence { v,`, "} for 1s"),
    (`show s = sequence { v,`, "} for 1min"),
  )
  start = "{before} {flexible} "
  expect verdict("{start}looped {after} segment lit = t looped")
    == ":1:{start.size + 1}: can't loop something that has no length of its own"
}

// Flexible lengths

test "flexible parts can't take their lengths from each other" {
  expect verdict(`show main = overlay { word looped, chord looped }`)
    .starts_with(":1:13: the lengths of these layers depend only on each other")
  expect verdict(`show main = sequence { silence, chord looped } for 1s`)
    .starts_with(":1:13: the lengths of this sequence's flexible items depend only on each other")
  expect excerpts_of(`show main = overlay { word looped, chord looped } for 5ms`)
    == "0 word 0..5, 0 chord 0..5"
}

test "a flexible segment that's wrong at one length is told which use that was" {
  script = """
    segment lit = chord looped fade out 5ms
    show main = sequence \{ lit for 10ms, silence for 5ms, lit for 4ms }
    """
  expect verdict(script)
    == ":1:28: can't fade for 0:00.005 in something that lasts 0:00.004 (as used on line 2)"
}

test "a flexible segment that isn't used is rejected just when no length could fit it" {
  expect verdict("segment a = chord for 0s looped show main = word")
    == ":1:26: can't loop something that lasts no time"

  body = each(
    "chord looped fade in 24h from 24h",
    `sequence { word, crossfade 100ms, silence }`,
    `overlay { word looped, chord looped }`,
  )
  expect excerpts_of("segment a = {body} show main = word") == "0 word 0..100"
}

test "a sequence needs room for its fixed items" {
  expect verdict(`show main = sequence { chord looped, word } for 99ms`)
    == ":1:13: this sequence has to fit in 0:00.099, but needs at least 0:00.100"
}

test "the length that a sequence needs counts its flexible item's crossfades, fades and parts" {
  (sequence, needed) = each(
    (`sequence { v, crossfade 5s, j looped, crossfade 5s, j }`, "0:21.000"),
    (`sequence { v, crossfade 2s, sequence { j, lit }, j }`, "0:33.000"),
  )
  script = "show s = {sequence} for TIME segment lit = t looped fade out 4s from 1s"
  expect verdict(script.replace("TIME", "10s"))
    == ":1:10: this sequence has to fit in 0:10.000, but needs at least {needed}"
  expect verdict(script.replace("TIME", needed)) == "accepted"
  expect verdict(script.replace("TIME", "{needed} - 1ms")).contains("can't fade for")
}

test "a sequence that fits at no length is told what prevents it" {
  (item, mistake) = each(
    ("t for 0s looped", ":1:33: can't loop something that lasts no time"),
    (
      "t looped, crossfade 7s, j",
      ":1:44: can't fade for 0:07.000 in something that lasts 0:06.000",
    ),
    ("j to 7s looped", ":1:26: can't cut at 0:07.000 in something that lasts 0:06.000"),
    (
      "silence fade in 9007199254740991ms",
      ":1:10: this is too long to count in exact milliseconds",
    ),
    (
      "silence from 9007199254740991ms fade in 1ms",
      ":1:32: this is too long to count in exact milliseconds",
    ),
  )
  expect verdict("show s = sequence \{ v, {item} } for 10s") == mistake
}

test "a mistake in an inner sequence is reported, though the outer one has no room for it" {
  expect verdict(
    `segment lit = sequence { j to 7s, t looped } show s = sequence { v, lit } for 10s`
  ) == ":1:28: can't cut at 0:07.000 in something that lasts 0:06.000 (as used on line 1)"
}

// Times and lengths

test "a time that can't be worked out is rejected" {
  expect verdict("show main = word to 1ms - 2ms") == ":1:21: this time comes to less than zero"
  expect verdict("show main = silence for 9007199254740991ms + 1ms")
    == ":1:25: this is too long to count in exact milliseconds"
  expect verdict("show main = word to length(a)")
    == ":1:28: there's no recording or segment named `a`"
  expect verdict("show main = word to length(a) segment a = silence")
    == ":1:28: `a` has no length of its own"
}

test "a length past the longest time is rejected, wherever it's reached" {
  all = "silence for 9007199254740991ms"
  body = each(
    "sequence \{ {all}, word }",
    "sequence \{ {all}, crossfade 99ms, word }",
    "sequence \{ {all}, word, silence } for 1s",
    "overlay \{ {all}, silence from 1ms }",
  )
  expect verdict("show main = {body}").ends_with("too long to count in exact milliseconds")
}

test "a segment that's measured before it's built has its mistake reported" {
  (body, expected) = each(
    ("word from 9ms to 8ms", ":2:6: this excerpt ends at 0:00.008, before it begins at 0:00.009"),
    ("word from 101ms", ":2:6: can't cut at 0:00.101 in something that lasts 0:00.100"),
    (
      `sequence { chord crossfade 41ms word }`,
      ":2:28: can't fade for 0:00.041 in something that lasts 0:00.040",
    ),
    (
      `sequence { word chord crossfade 1s word }`,
      ":2:33: can't fade for 0:01.000 in something that lasts 0:00.040",
    ),
  )
  expect verdict("show main = silence for length(a) segment a = overlay \{\n{body}, main }")
    == expected
}

test "segments whose lengths depend on each other are rejected, even if they aren't played" {
  script = """
    segment a = chord looped for length(b)
    segment b = word looped for length(a)
    show main = {each("a", "b", "word")}
    """
  expect verdict(script) == ":1:37: these lengths depend on each other: b -> a -> b"
  expect verdict(`show main = overlay { word, chord looped for length(main) }`)
    == ":1:53: these lengths depend on each other: main -> main"
}

test "flexible segments whose lengths depend on each other are rejected, even if they aren't used" {
  script = """
    segment a = sequence \{ chord looped, silence for length(b) }
    segment b = sequence \{ word looped, silence for length(a) }
    show main = word
    """
  expect verdict(script).ends_with("has no length of its own")
  expect verdict(`segment a = sequence { silence, chord looped } show main = word`)
    .starts_with(":1:13: the lengths of this sequence's flexible items depend only on each other")
  expect verdict(`segment a = overlay { word looped, chord looped } looped show main = word`)
    == ":1:51: can't loop something that has no length of its own"
}

test "a length that cancels out still counts as deciding" {
  expect verdict("show main = word from length(main) to length(main) + 5ms")
    == ":1:30: these lengths depend on each other: main -> main"
  expect excerpts_of("show main = word from length(main) for 5ms") == "0 word 5..10"
}

// Each place where a segment can use a length, and whether that decides its own. They all fit, and
// last no more than a second, if NEXT does. So a cycle is the only mistake that they can make.
const uses_of_a_length: List<(Text, Bool)> = [
  (`chord looped for length(NEXT)`, true),
  (`chord looped from 1ms to 1ms + length(NEXT)`, true),
  (`chord looped from length(NEXT) to 1s`, true),
  (`chord looped for 1s from length(NEXT)`, true),
  (`silence for length(NEXT) from 0s fade in 0s volume 50%`, true),
  (`overlay { word, silence, silence for length(NEXT) }`, true),
  (`sequence { silence for 1s - length(NEXT) }`, true),
  (`sequence { silence for 1s, crossfade length(NEXT), silence for 1s } from 1s`, true),
  (`chord looped for 1s fade out length(NEXT)`, false),
  (`sequence { word, silence for length(NEXT) } for 50ms`, false),
  (`overlay { word, chord looped from length(NEXT) }`, false),
  (`overlay { word, sequence { chord, silence for length(NEXT) } looped }`, false),
]

test "a ring of segments is rejected just when each one's length is decided by the next" {
  size = each(1, 2, 3)
  var ring = "", is_circular = true
  for index in 0..size {
    (body, decides) = each(uses_of_a_length)
    ring += "segment s{index} = {body.replace("NEXT", "s{(index + 1) % size}")}\n"
    is_circular = is_circular and decides
  }

  script = "{ring}show main = word"
  if is_circular {
    answer = verdict(script)
    expect answer.contains("these lengths depend on each other") and answer.count("->") == size
  } else {
    expect excerpts_of(script) == "0 word 0..100"
  }
}

// Ducks

test "a duck's times are at most an hour, even in a segment that isn't used" {
  expect excerpts_of(`show main = overlay { word, chord duck 0% down 1h up 1h }`)
    == "0 word 0..100, 0 chord 0..40"

  times = each("down 1h + length(word) up 0s", "down 0s up 1:00:00.100")
  expect verdict("segment a = overlay \{ silence, silence duck 0% {times} } show main = word")
    .ends_with("a `duck` can take at most 1h to go down or up, and this takes 1:00:00.100")
}

test "an overlay's layers can't all duck, even in a segment that isn't used" {
  duck = "duck 25% down 1s up 2s"
  layers = each("word {duck}", "word {duck} chord looped {duck}", "chord looped {duck}")
  expect verdict("segment a = overlay \{ {layers} } show main = word")
    == ":1:13: these layers all `duck`, so there's no voice for them to duck under"
}

test "a duck with no voice, or outside an overlay's own braces, is rejected by name" {
  script = each(
    `show seul = overlay { voix duck 50% down 1s up 1s, tapis looped duck 25% down 1s up 1s }`,
    `show mal = overlay { voix, sequence { tapis duck 25% down 1s up 1s } }`,
  )
  expect verdict(script).contains("`duck`")
}
