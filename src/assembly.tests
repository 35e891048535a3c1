import ./parser
import ./playlist

const recordings = `recording voix = "v.wav" 100ms recording tapis = "t.wav" 40ms`

// Compiles `main`, and gives each entry as "START NAME OFFSET..END_OFFSET", or else the problem.
fn compiled(segments: Str) -> Text {
  text = "{segments}\n{recordings}"
  clip = assemble(Catalog(parser.parse(text).definitions), "main") catch problem {
    return problem.report("", text)
  }

  playlist.flatten(clip)
    .map(entry => {
      window = entry.window
      "{window.start} {entry.source.name} {window.offset}..{window.end_offset()}"
    })
    .join(", ")
}

test "a segment can be an edit of segments that are defined later" {
  expect compiled(`show main = pair from 90ms to 110ms segment pair = sequence { voix tapis }`)
    == "0 voix 90..100, 10 tapis 0..10"
}

test "what follows an overlay waits for its longest layer" {
  expect compiled(`show main = sequence { overlay { tapis, voix from 10ms } tapis }`)
    == "0 tapis 0..40, 0 voix 10..100, 90 tapis 0..40"
}

test "a trim can't bring back what an earlier one removed" {
  expect compiled("show main = voix to 50ms to 51ms")
    == ":1:26: can't cut at 0:00.051 in something that lasts 0:00.050"
}

test "an edit that doesn't fit is rejected, even in a segment that isn't played" {
  expect compiled("segment a = voix from 101ms show main = voix")
    == ":1:18: can't cut at 0:00.101 in something that lasts 0:00.100"
  expect compiled("show main = voix from 9ms to 8ms")
    == ":1:18: this excerpt ends at 0:00.008, before it begins at 0:00.009"
  expect compiled("show main = tapis fade in 41ms")
    == ":1:19: can't fade for 0:00.041 in something that lasts 0:00.040"
}

test "a name is defined once, and a file has one duration" {
  expect compiled("show main = voie") == ":1:13: there's no recording or segment named `voie`"
  expect compiled("segment main = voix show main = voix") == ":1:26: `main` is already defined"
  expect compiled(`recording main = "v.wav" 0.1s`) == "0 main 0..100"
  expect compiled(`recording main = "v.wav" 1s`)
    == `:2:11: "v.wav" is already declared with another duration`
}

test "a segment can't contain itself" {
  expect compiled("show main = main") == ":1:6: `main` contains itself: main -> main"
  expect compiled("show main = a for 1ms segment a = main")
    == ":1:6: `main` contains itself: main -> a -> main"
}
