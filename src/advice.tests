// What a rejection tells the producer to do has to work.
import ./helpers { verdict }

test "the length that a sequence needs counts its flexible item's crossfades, fades and parts" {
  (sequence, needed) = each(
    (`sequence { v, crossfade 5s, j looped, crossfade 5s, j }`, "0:21.000"),
    (`sequence { v, crossfade 2s, sequence { j, lit }, j }`, "0:33.000"),
  )
  script = "show s = {sequence} for TIME segment lit = t looped fade out 4s from 1s"
  expect verdict(script.replace("TIME", "10s"))
    == ":1:10: this sequence has to fit in 0:10.000, but needs at least {needed}"
  expect verdict(script.replace("TIME", needed)) == "accepted"
  expect verdict(script.replace("TIME", "{needed} - 1ms")).contains("can't fade for")
}

test "a sequence that fits at no length is told what prevents it" {
  (item, mistake) = each(
    ("t for 0s looped", ":1:33: can't loop something that lasts no time"),
    (
      "t looped, crossfade 7s, j",
      ":1:44: can't fade for 0:07.000 in something that lasts 0:06.000",
    ),
    ("j to 7s looped", ":1:26: can't cut at 0:07.000 in something that lasts 0:06.000"),
    (
      "silence fade in 9007199254740991ms",
      ":1:10: this is too long to count in exact milliseconds",
    ),
    (
      "silence from 9007199254740991ms fade in 1ms",
      ":1:32: this is too long to count in exact milliseconds",
    ),
  )
  expect verdict("show s = sequence \{ v, {item} } for 10s") == mistake
}

test "looping a loop beneath a voice is reported at the outer `looped`" {
  expect verdict(`show s = overlay { v, lit looped } segment lit = t looped volume 25%`)
    == ":1:27: can't loop something that has no length of its own"
}

test "looping anything flexible gets that message, wherever it is" {
  flexible = each(
    "silence",
    "lit",
    "t looped",
    "lit from 1s fade in 1s volume 0%",
    `sequence { j, lit }`,
    `sequence { lit, silence }`,
    `overlay { lit }`,
    `overlay { silence, lit duck 25% down 1s up 1s }`,
  )
  (before, after) = each(
    ("show s =", ""),
    ("show s =", "for 1min"),
    ("show s = v segment unused =", ""),
    (`show s = overlay { v,`, "}"),
    (`show s = sequence { v,`, "}"),
    (`show s = sequence { v,`, "} for 1s"),
    (`show s = sequence { v,`, "} for 1min"),
  )
  start = "{before} {flexible} "
  expect verdict("{start}looped {after} segment lit = t looped")
    == ":1:{start.size + 1}: can't loop something that has no length of its own"
}
