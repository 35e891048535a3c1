// Whole scripts that are accepted. Those that aren't are in rejections.tests.
import ./helpers { excerpts_of, json_of, table_of }

test "a segment can be an edit of segments that are defined later" {
  expect excerpts_of(`show main = pair from 90ms to 110ms segment pair = sequence { word chord }`)
    == "0 word 90..100, 10 chord 0..10"
}

test "what follows an overlay waits for its longest layer" {
  expect excerpts_of(`show main = sequence { overlay { chord, word from 10ms } chord }`)
    == "0 chord 0..40, 0 word 10..100, 90 chord 0..40"
}

test "music loops beneath a voice until it ends" {
  expect excerpts_of(`show main = overlay { word, chord looped }`)
    == "0 word 0..100, 0 chord 0..40, 40 chord 0..40, 80 chord 0..20"
  expect excerpts_of(`show main = overlay { chord looped from 30ms, word for 20ms }`)
    == "0 chord 30..40, 0 word 0..20, 10 chord 0..10"
}

test "one flexible segment fits each place that it's used in" {
  script = """
    segment lit = chord looped fade out 5ms
    show main = sequence \{ lit for 10ms, silence for 5ms, lit for 50ms }
    """
  expect excerpts_of(script) == "0 chord 0..10, 15 chord 0..40, 55 chord 0..10"
}

test "a flexible segment that's used is only checked at the lengths that it's given" {
  longest = "9007199254740991ms"
  expect excerpts_of("segment a = silence fade in {longest} show main = a for {longest}") == ""
}

test "a sequence's flexible item takes what the others leave" {
  expect excerpts_of(`show main = overlay { word, sequence { silence chord } }`)
    == "0 word 0..100, 60 chord 0..40"
  expect excerpts_of(`show main = sequence { chord looped, word } for 100ms`) == "0 word 0..100"
}

test "a crossfade overlaps its neighbors" {
  expect excerpts_of(`show main = sequence { word crossfade 40ms chord crossfade 10ms word }`)
    == "0 word 0..100, 60 chord 0..40, 90 word 0..100"
}

test "a flexible item runs on beneath its crossfade" {
  expect excerpts_of(`show main = sequence { chord looped, crossfade 10ms, word } for 120ms`)
    == "0 chord 0..30, 20 word 0..100"
}

test "a flexible item's two crossfades follow its length, and may overlap" {
  script = """
    segment heure = sequence \{ v, crossfade 4s equal-power, t looped, crossfade 2s, j }
    show s = sequence \{ heure for 24s, heure for 30s }
    """
  list = """
    s lasts 0:54.000
       START       END    OFFSET  SOURCE
    0:00.000  0:20.000  0:00.000  v.wav
    0:16.000  0:20.000              × equal-power fade from 1 to 0
    0:16.000  0:20.000  0:00.000  t.wav
    0:18.000  0:20.000              × linear fade from 1 to 0
    0:16.000  0:20.000              × equal-power fade from 0 to 1
    0:18.000  0:24.000  0:00.000  j.wav
    0:18.000  0:20.000              × linear fade from 0 to 1
    0:24.000  0:44.000  0:00.000  v.wav
    0:40.000  0:44.000              × equal-power fade from 1 to 0
    0:40.000  0:50.000  0:00.000  t.wav
    0:48.000  0:50.000              × linear fade from 1 to 0
    0:40.000  0:44.000              × equal-power fade from 0 to 1
    0:48.000  0:54.000  0:00.000  j.wav
    0:48.000  0:50.000              × linear fade from 0 to 1

    """
  expect table_of(script) == list
}

test "a trim through a flexible item's crossfades keeps their sides in step" {
  script = """
    segment heure = sequence \{ v, crossfade 4s equal-power, t looped, crossfade 2s, j }
    show s = heure for 40s from 17s to 35s
    """
  list = `{"name":"s","length_ms":18000,"excerpts":[`
    + `{"start_ms":0,"length_ms":3000,"recording":"v","file":"v.wav",`
    + `"offset_ms":17000,"curves":[`
    + `{"type":"fade","start_ms":0,"length_ms":3000,`
    + `"shape":"equal-power","from":3000,"to":0,"out_of":4000}]},`
    + `{"start_ms":0,"length_ms":14000,"recording":"t","file":"t.wav",`
    + `"offset_ms":1000,"curves":[`
    + `{"type":"fade","start_ms":0,"length_ms":3000,`
    + `"shape":"equal-power","from":1000,"to":4000,"out_of":4000}]},`
    + `{"start_ms":14000,"length_ms":4000,"recording":"t","file":"t.wav",`
    + `"offset_ms":0,"curves":[`
    + `{"type":"fade","start_ms":17000,"length_ms":1000,`
    + `"shape":"linear","from":2000,"to":1000,"out_of":2000}]},`
    + `{"start_ms":17000,"length_ms":1000,"recording":"j","file":"j.wav",`
    + `"offset_ms":0,"curves":[`
    + `{"type":"fade","start_ms":17000,"length_ms":1000,`
    + `"shape":"linear","from":0,"to":1000,"out_of":2000}]}]}`
    + "\n"
  expect json_of(script) == list
}

test "a bed of crossfaded tracks fits each link that it's put beneath" {
  script = """
    segment lit = sequence \{ j, crossfade 2s, t } looped fade out 1s
    show s = sequence \{ overlay \{ v for 5s, lit }, overlay \{ v, lit }, overlay \{ v for 3s, lit } }
    """
  list = """
    s lasts 0:28.000
       START       END    OFFSET  SOURCE
    0:00.000  0:05.000  0:00.000  v.wav
    0:00.000  0:05.000  0:00.000  j.wav
    0:04.000  0:05.000              × linear fade from 1 to 0
    0:04.000  0:05.000              × linear fade from 1 to 1/2
    0:04.000  0:05.000  0:00.000  t.wav
    0:04.000  0:05.000              × linear fade from 1 to 0
    0:04.000  0:05.000              × linear fade from 0 to 1/2
    0:05.000  0:25.000  0:00.000  v.wav
    0:05.000  0:11.000  0:00.000  j.wav
    0:09.000  0:11.000              × linear fade from 1 to 0
    0:09.000  0:24.000  0:00.000  t.wav
    0:09.000  0:11.000              × linear fade from 0 to 1
    0:24.000  0:25.000  0:00.000  j.wav
    0:24.000  0:25.000              × linear fade from 1 to 0
    0:25.000  0:28.000  0:00.000  v.wav
    0:25.000  0:28.000  0:00.000  j.wav
    0:27.000  0:28.000              × linear fade from 1 to 0

    """
  expect table_of(script) == list
}
