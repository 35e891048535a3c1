import ./assembly { assemble }
import ./helpers { excerpts_of, table_of }
import ./parser

test "a time can add and subtract lengths" {
  expect excerpts_of("show main = word from length(word)-5ms") == "0 word 95..100"
  expect excerpts_of("show main = word to 1ms - length(chord) + length(word)") == "0 word 0..61"
}

test "a part can use the length of its own segment, if it doesn't decide that length" {
  expect excerpts_of(`show main = overlay { word, chord for length(main) - 5ms } for 20ms`)
    == "0 word 0..20, 0 chord 0..15"
  expect excerpts_of(
    `show main = overlay { word, sequence { silence for length(main) - 5ms, chord looped } }`
  ) == "0 word 0..100, 95 chord 0..5"
}

test "a duck changes no length, so it can use that of its own segment" {
  expect excerpts_of(`show main = overlay { chord looped, word duck 5% down length(main) up 0s }`)
    == "0 chord 0..40, 0 word 0..100, 40 chord 0..40, 80 chord 0..20"
}

test "1,001 faded segments can each take the length of the next" {
  edits = "fade in 1s fade out 1s volume 50%"
  var script = "show s = s1\n"
  for index in 1..=1000 {
    script += "segment s{index} = v for length(s{index + 1}) {edits}\n"
  }

  list = """
    s lasts 0:20.000
       START       END    OFFSET  SOURCE
    0:00.000  0:20.000  0:00.000  v.wav
    0:00.000  0:20.000              × volume 50%
    0:19.000  0:20.000              × linear fade from 1 to 0
    0:00.000  0:01.000              × linear fade from 0 to 1

    """
  expect table_of("{script}segment s1001 = v for length(v) {edits}") == list
}

test "measuring a sequence and building it give the same length, or the same mistake" {
  var items = "silence for {each(0, 2, 5)}ms"
  for _ in 0..2 {
    join = each(",", "crossfade 2ms", "crossfade 4ms", "crossfade 9ms")
    items += " {join} silence for {each(0, 2, 5)}ms"
  }

  script = "segment a = sequence \{ {items} } show main = silence for length(a)"
  catalog = Catalog(parser.parse(script).definitions)
  :excerpt(_, trim) = catalog.definitions["main"].body.form else panic("not an excerpt")
  var lengths = Lengths(catalog)
  measured = "{lengths.evaluate(try trim.to)}" catch problem { "{problem}" }
  built = "{assemble(catalog, "a").length}" catch problem { "{problem}" }
  expect (items, measured) == (items, built)
}
