import ./parser
import ./playlist

const recordings = `recording voix = "v.wav" 100ms recording tapis = "t.wav" 40ms`

// Compiles `main`, and gives each entry as "START NAME OFFSET..END_OFFSET", or else the problem.
fn compiled(segments: Str) -> Text {
  text = "{segments}\n{recordings}"
  clip = assemble(Catalog(parser.parse(text).definitions), "main") catch Problem(problem) {
    return problem.report("", text)
  }

  playlist.flatten(clip)
    .map(entry => {
      window = entry.window
      "{window.start} {entry.source.name} {window.offset}..{window.end_offset()}"
    })
    .join(", ")
}

test "a segment can be an edit of segments that are defined later" {
  expect compiled(`show main = pair from 90ms to 110ms segment pair = sequence { voix tapis }`)
    == "0 voix 90..100, 10 tapis 0..10"
}

test "what follows an overlay waits for its longest layer" {
  expect compiled(`show main = sequence { overlay { tapis, voix from 10ms } tapis }`)
    == "0 tapis 0..40, 0 voix 10..100, 90 tapis 0..40"
}

test "a trim can't bring back what an earlier one removed" {
  expect compiled("show main = voix to 50ms to 51ms")
    == ":1:26: can't cut at 0:00.051 in something that lasts 0:00.050"
}

test "an edit that doesn't fit is rejected, even in a segment that isn't played" {
  expect compiled("segment a = voix from 101ms show main = voix")
    == ":1:18: can't cut at 0:00.101 in something that lasts 0:00.100"
  expect compiled("show main = voix from 9ms to 8ms")
    == ":1:18: this excerpt ends at 0:00.008, before it begins at 0:00.009"
  expect compiled("show main = tapis fade in 41ms")
    == ":1:19: can't fade for 0:00.041 in something that lasts 0:00.040"
}

test "a name is defined once, and a file has one duration" {
  expect compiled("show main = voie") == ":1:13: there's no recording or segment named `voie`"
  expect compiled("segment main = voix show main = voix") == ":1:26: `main` is already defined"
  expect compiled(`recording main = "v.wav" 0.1s`) == "0 main 0..100"
  expect compiled(`recording main = "v.wav" 1s`)
    == `:2:11: "v.wav" is already declared with another duration`
}

test "a segment can't contain itself" {
  expect compiled("show main = main") == ":1:6: `main` contains itself: main -> main"
  expect compiled("show main = a for 1ms segment a = main")
    == ":1:6: `main` contains itself: main -> a -> main"
}

test "music loops beneath a voice until it ends" {
  expect compiled(`show main = overlay { voix, tapis looped }`)
    == "0 voix 0..100, 0 tapis 0..40, 40 tapis 0..40, 80 tapis 0..20"
  expect compiled(`show main = overlay { tapis looped from 30ms, voix for 20ms }`)
    == "0 tapis 30..40, 0 voix 0..20, 10 tapis 0..10"
}

test "one flexible segment fits each place that it's used in" {
  script = """
    segment lit = tapis looped fade out 5ms
    show main = sequence \{ lit for 10ms, silence for 5ms, lit for 50ms }
    """
  expect compiled(script) == "0 tapis 0..10, 15 tapis 0..40, 55 tapis 0..10"
  expect compiled(script.replace("50ms", "4ms"))
    == ":1:28: can't fade for 0:00.005 in something that lasts 0:00.004 (as used on line 2)"
}

test "a flexible segment that isn't used is rejected just when no length could fit it" {
  expect compiled("segment a = tapis for 0s looped show main = voix")
    == ":1:26: can't loop something that lasts no time"

  body = each(
    "tapis looped fade in 24h from 24h",
    `sequence { voix, crossfade 100ms, silence }`,
    `overlay { voix looped, tapis looped }`,
  )
  expect compiled("segment a = {body} show main = voix") == "0 voix 0..100"
}

test "a flexible segment that's used is only checked at the lengths that it's given" {
  longest = "9007199254740991ms"
  expect compiled("segment a = silence fade in {longest} show main = a for {longest}") == ""
}

test "a sequence's flexible item takes what the others leave" {
  expect compiled(`show main = overlay { voix, sequence { silence tapis } }`)
    == "0 voix 0..100, 60 tapis 0..40"
  expect compiled(`show main = sequence { tapis looped, voix } for 100ms`) == "0 voix 0..100"
  expect compiled(`show main = sequence { tapis looped, voix } for 99ms`)
    == ":1:13: this sequence has to fit in 0:00.099, but needs at least 0:00.100"
}

test "flexible parts can't take their lengths from each other" {
  expect compiled(`show main = overlay { voix looped, tapis looped }`)
    .starts_with(":1:13: the lengths of these layers depend only on each other")
  expect compiled(`show main = sequence { silence, tapis looped } for 1s`)
    .starts_with(":1:13: the lengths of this sequence's flexible items depend only on each other")
  expect compiled(`show main = overlay { voix looped, tapis looped } for 5ms`)
    == "0 voix 0..5, 0 tapis 0..5"
}

test "a loop needs an end, and something to repeat" {
  expect compiled("show main = tapis looped").starts_with(":1:19: nothing says when this ends")
  expect compiled("show main = silence looped for 1s")
    == ":1:21: can't loop something that has no length of its own"
  expect compiled("show main = tapis for 0s looped for 1s")
    == ":1:26: can't loop something that lasts no time"
}

test "a crossfade overlaps its neighbors, and can't be longer than either" {
  expect compiled(`show main = sequence { voix crossfade 40ms tapis crossfade 10ms voix }`)
    == "0 voix 0..100, 60 tapis 0..40, 90 voix 0..100"
  expect compiled(`show main = sequence { voix crossfade 41ms tapis }`)
    == ":1:39: can't fade for 0:00.041 in something that lasts 0:00.040"
  expect compiled(`show main = sequence { tapis crossfade 41ms voix }`)
    == ":1:40: can't fade for 0:00.041 in something that lasts 0:00.040"
}

test "a flexible item runs on beneath its crossfade" {
  expect compiled(`show main = sequence { tapis looped, crossfade 10ms, voix } for 120ms`)
    == "0 tapis 0..30, 20 voix 0..100"
}

test "a time can add and subtract lengths" {
  expect compiled("show main = voix from length(voix)-5ms") == "0 voix 95..100"
  expect compiled("show main = voix to 1ms - length(tapis) + length(voix)") == "0 voix 0..61"
}

test "a time that can't be worked out is rejected" {
  expect compiled("show main = voix to 1ms - 2ms") == ":1:21: this time comes to less than zero"
  expect compiled("show main = silence for 9007199254740991ms + 1ms")
    == ":1:25: this is too long to count in exact milliseconds"
  expect compiled("show main = voix to length(a)")
    == ":1:28: there's no recording or segment named `a`"
  expect compiled("show main = voix to length(a) segment a = silence")
    == ":1:28: `a` has no length of its own"
}

test "a length past the longest time is rejected, wherever it's reached" {
  all = "silence for 9007199254740991ms"
  body = each(
    "sequence \{ {all}, voix }",
    "sequence \{ {all}, crossfade 99ms, voix }",
    "sequence \{ {all}, voix, silence } for 1s",
    "overlay \{ {all}, silence from 1ms }",
  )
  expect compiled("show main = {body}").ends_with("too long to count in exact milliseconds")
}

test "a crossfade that's too long for its fixed neighbor is reported, even at the longest time" {
  expect compiled(`show main = sequence { silence, crossfade 101ms, voix } for 9007199254740991ms`)
    == ":1:43: can't fade for 0:00.101 in something that lasts 0:00.100"
}

test "segments whose lengths depend on each other are rejected, even if they aren't played" {
  script = """
    segment a = tapis looped for length(b)
    segment b = voix looped for length(a)
    show main = {each("a", "b", "voix")}
    """
  expect compiled(script) == ":1:37: these lengths depend on each other: b -> a -> b"
  expect compiled(`show main = overlay { voix, tapis looped for length(main) }`)
    == ":1:53: these lengths depend on each other: main -> main"
}

test "flexible segments whose lengths depend on each other are rejected, even if they aren't used" {
  script = """
    segment a = sequence \{ tapis looped, silence for length(b) }
    segment b = sequence \{ voix looped, silence for length(a) }
    show main = voix
    """
  expect compiled(script).ends_with("has no length of its own")
  expect compiled(`segment a = sequence { silence, tapis looped } show main = voix`)
    .starts_with(":1:13: the lengths of this sequence's flexible items depend only on each other")
  expect compiled(`segment a = overlay { voix looped, tapis looped } looped show main = voix`)
    == ":1:51: can't loop something that has no length of its own"
}

test "a length that cancels out still counts as deciding" {
  expect compiled("show main = voix from length(main) to length(main) + 5ms")
    == ":1:30: these lengths depend on each other: main -> main"
  expect compiled("show main = voix from length(main) for 5ms") == "0 voix 5..10"
}

test "a part can use the length of its own segment, if it doesn't decide that length" {
  expect compiled(`show main = overlay { voix, tapis for length(main) - 5ms } for 20ms`)
    == "0 voix 0..20, 0 tapis 0..15"
  expect compiled(
    `show main = overlay { voix, sequence { silence for length(main) - 5ms, tapis looped } }`
  ) == "0 voix 0..100, 95 tapis 0..5"
}

// Each place where a segment can use a length, and whether that decides its own. They all fit, and
// last no more than a second, if NEXT does. So a cycle is the only mistake that they can make.
const uses_of_a_length: List<(Text, Bool)> = [
  (`tapis looped for length(NEXT)`, true),
  (`tapis looped from 1ms to 1ms + length(NEXT)`, true),
  (`tapis looped from length(NEXT) to 1s`, true),
  (`tapis looped for 1s from length(NEXT)`, true),
  (`silence for length(NEXT) from 0s fade in 0s volume 50%`, true),
  (`overlay { voix, silence, silence for length(NEXT) }`, true),
  (`sequence { silence for 1s - length(NEXT) }`, true),
  (`sequence { silence for 1s, crossfade length(NEXT), silence for 1s } from 1s`, true),
  (`tapis looped for 1s fade out length(NEXT)`, false),
  (`sequence { voix, silence for length(NEXT) } for 50ms`, false),
  (`overlay { voix, tapis looped from length(NEXT) }`, false),
  (`overlay { voix, sequence { tapis, silence for length(NEXT) } looped }`, false),
]

test "a ring of segments is rejected just when each one's length is decided by the next" {
  size = each(1, 2, 3)
  var ring = "", is_circular = true
  for index in 0..size {
    (body, decides) = each(uses_of_a_length)
    ring += "segment s{index} = {body.replace("NEXT", "s{(index + 1) % size}")}\n"
    is_circular = is_circular and decides
  }

  answer = compiled("{ring}show main = voix")
  if is_circular {
    expect answer.contains("these lengths depend on each other") and answer.count("->") == size
  } else {
    expect answer == "0 voix 0..100"
  }
}

test "a segment that's measured before it's built has its mistake reported" {
  (body, expected) = each(
    ("voix from 9ms to 8ms", ":2:6: this excerpt ends at 0:00.008, before it begins at 0:00.009"),
    ("voix from 101ms", ":2:6: can't cut at 0:00.101 in something that lasts 0:00.100"),
    (
      `sequence { tapis crossfade 41ms voix }`,
      ":2:28: can't fade for 0:00.041 in something that lasts 0:00.040",
    ),
    (
      `sequence { voix tapis crossfade 1s voix }`,
      ":2:33: can't fade for 0:01.000 in something that lasts 0:00.040",
    ),
  )
  expect compiled("show main = silence for length(a) segment a = overlay \{\n{body}, main }")
    == expected
}

test "measuring a sequence and building it give the same length, or the same mistake" {
  var items = "silence for {each(0, 2, 5)}ms"
  for _ in 0..2 {
    join = each(",", "crossfade 2ms", "crossfade 4ms", "crossfade 9ms")
    items += " {join} silence for {each(0, 2, 5)}ms"
  }

  script = "segment a = sequence \{ {items} } show main = silence for length(a)"
  catalog = Catalog(parser.parse(script).definitions)
  :excerpt(_, trim) = catalog.definitions["main"].body.form else panic("not an excerpt")
  var lengths = Lengths(catalog)
  measured = "{lengths.evaluate(try trim.to)}" catch problem { "{problem}" }
  built = "{assemble(catalog, "a").length}" catch problem { "{problem}" }
  expect (items, measured) == (items, built)
}

test "a duck's times are at most an hour, even in a segment that isn't used" {
  expect compiled(`show main = overlay { voix, tapis duck 0% down 1h up 1h }`)
    == "0 voix 0..100, 0 tapis 0..40"

  times = each("down 1h + length(voix) up 0s", "down 0s up 1:00:00.100")
  expect compiled("segment a = overlay \{ silence, silence duck 0% {times} } show main = voix")
    .ends_with("a `duck` can take at most 1h to go down or up, and this takes 1:00:00.100")
}

test "a duck changes no length, so it can use that of its own segment" {
  expect compiled(`show main = overlay { tapis looped, voix duck 5% down length(main) up 0s }`)
    == "0 tapis 0..40, 0 voix 0..100, 40 tapis 0..40, 80 tapis 0..20"
}

test "an overlay's layers can't all duck, even in a segment that isn't used" {
  duck = "duck 25% down 1s up 2s"
  layers = each("voix {duck}", "voix {duck} tapis looped {duck}", "tapis looped {duck}")
  expect compiled("segment a = overlay \{ {layers} } show main = voix")
    == ":1:13: these layers all `duck`, so there's no voice for them to duck under"
}
