fn body(text: Str) -> Form { parse("segment s = {text}").definitions[0].body.form }

// Returns the terms of the excerpt's two ends.
fn ends(text: Str) -> (List<Term>, List<Term>?) {
  :excerpt(_, trim) = body(text) else panic("not an excerpt")
  (trim.from.terms, trim.to?.terms)
}

fn just(time: Millis) -> List<Term> { [Term { is_subtracted: false, amount: :millis(time) }] }

fn refusal(text: Str) -> Text {
  _ = parse(text) catch Problem(problem) { return problem.report("", text) }
  "accepted"
}

test "definitions" {
  script = parse("recording é = \"é.wav\" 1:00\nshow matin = x segment x = é")
  expect script.show == "matin"
  expect script.definitions.map(definition => definition.name) == ["é", "matin", "x"]
  expect script.definitions[0].body.form
    == :recording(Recording { name: "é", file: "é.wav", duration: 60_000 })
}

test "each edit" {
  expect ends("a from 1s to 2s") == (just(1000), just(2000))
  expect ends("a from 1s") == (just(1000), none)
  expect ends(each("a to 2s", "a for 2s")) == ([], just(2000))
  expect body("a fade in 1s") is :fade(_, :rising, Ramp { shape: :linear, .. })
  expect body("a fade out 1s equal-power") is :fade(_, :falling, Ramp { shape: :equal_power, .. })
  expect body("a volume 25%") is :volume(_, 25)
}

test "edits apply from left to right" {
  expect body("a fade in 2s from 1s") is :excerpt(Expression { form: :fade(_, _, _), .. }, _)
}

test "commas are optional in a group" {
  expect body(`sequence { a for 1s b, c, }`) is :sequence([_, _, _])
  expect body(`overlay { a sequence { b c } }`) is :overlay([_, _])
}

test "mistakes are reported where they are" {
  expect refusal("a") == ":1:1: expected `recording`, `segment` or `show`, but found `a`"
  expect refusal("show a b") == ":1:8: expected `=`, but found `b`"
  expect refusal("show a =") == ":1:9: expected a name, but found the end of the script"
  expect refusal("show to = a") == ":1:6: expected a name, but `to` is a keyword"
  expect refusal(`show a = "overlay"`) == `:1:10: expected a name, but found "overlay"`
  expect refusal(`show a = overlay {}`) == ":1:19: expected a name, but found `}`"
  expect refusal("show a = b fade 1s") == ":1:17: expected `in` or `out`, but found `1s`"
  expect refusal("show a = b volume 2.5%")
    == ":1:19: expected a whole percentage such as 25%, but found `2.5`"
  expect refusal("show a = b to 0.0001s")
    == ":1:15: a time has to be a whole number of milliseconds"
  expect refusal("show a = b\nshow c = b") == ":2:6: a script has one show, and this one has `a`"
  expect refusal(`recording a = "" 1s`) == ":1:15: this file name is blank"
}

test "a crossfade needs an item on each side" {
  expect body(`sequence { a crossfade 1s b }`)
    is :sequence([Item { crossfade: none, .. }, Item { crossfade: some(_), .. }])
  misplaced = each(
    `sequence { crossfade 1s b }`,
    `sequence { a crossfade 1s crossfade 1s b }`,
    `overlay { a crossfade 1s b }`,
  )
  expect refusal("show s = {misplaced}")
    .ends_with("a crossfade goes between two items of a sequence")
  expect refusal(`show s = sequence { a crossfade 1s }`) == ":1:36: expected a name, but found `}`"
}

const duck = "duck 25% down 1s up 2s"

test "a layer may end with a duck, and `down` and `up` are still names" {
  :overlay([bed, voice]) = body("overlay \{ down looped {duck} up }") else panic("not two layers")
  ducking = try bed.ducking
  expect (ducking.percent, ducking.down.terms, ducking.up.terms) == (25, just(1000), just(2000))
  expect bed.expression.form is :looped(_)
  expect voice.expression.form == :named("up") and voice.ducking is none
  expect refusal("show duck = a") == ":1:6: expected a name, but `duck` is a keyword"
}

test "a duck goes nowhere else" {
  misplaced = each(
    "a {duck}",
    "overlay \{ a b } {duck}",
    "overlay \{ a, {duck} }",
    "overlay \{ {duck} a }",
    "overlay \{ a b {duck} {duck} }",
    "overlay \{ a sequence \{ b {duck} } }",
    "sequence \{ a crossfade 1s {duck} b }",
  )
  expect refusal("show s = {misplaced}")
    .ends_with("`duck` goes once at the end of a layer, directly inside an overlay")
}

test "no edit follows a duck" {
  late = each("from 1s", "to 1s", "for 1s", "looped", "fade in 1s", "volume 5%")
  expect refusal("show s = overlay \{ a b {duck} {late} }")
    == ":1:47: a layer's edits go before its `duck`"
}

test "a duck needs a percentage below 100 and both of its times" {
  percent = each("100% ", "2.5% ", "-1% ", "25 ", "")
  expect refusal("show s = overlay \{ a b duck {percent}down 1s up 1s }")
    .starts_with(":1:29: expected a whole percentage from 0% to 99% after `duck`")
  expect refusal("show s = overlay \{ a b duck {each(0, 99)}% down 1s up 1s }") == "accepted"
  expect refusal(`show s = overlay { a b duck 5% up 1s down 1s }`)
    == ":1:32: expected `down` and a time for this `duck`, but found `up`"
  expect refusal(`show s = overlay { a b duck 5% down 1s }`)
    == ":1:40: expected `up` and a time for this `duck`, but found `}`"
}
