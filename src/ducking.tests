// Whole scripts that duck. Each list that's written out in full is one that the owner gave.
import ./helpers { json_of, table_of }

test "music is full in the intro, low under the voice, and comes back up" {
  script = """
    show édito = overlay \{
      sequence \{ silence for 5s, voix, silence for 4s }
      tapis looped fade out 3s duck 25% down 1s up 2s
    }
    """
  list = """
    édito lasts 0:29.000
       START       END    OFFSET  SOURCE
    0:00.000  0:15.000  0:00.000  tapis.flac
    0:04.000  0:05.000              × linear fade from 1 to 1/4
    0:05.000  0:15.000              × volume 25%
    0:05.000  0:25.000  0:00.000  voix.wav
    0:15.000  0:29.000  0:00.000  tapis.flac
    0:15.000  0:25.000              × volume 25%
    0:25.000  0:27.000              × linear fade from 1/4 to 1
    0:26.000  0:29.000              × linear fade from 1 to 0

    """
  expect table_of(script) == list
}

test "a pause is only left low if it's shorter than both ramps together" {
  script = """
    show pauses = overlay \{
      sequence \{
        silence for 200ms, voix for 1s, voix for 1s, silence for 1499ms, voix for 1s
        silence for 1500ms, voix for 1s, silence for 400ms
      }
      tapis looped duck 30% down 500ms up 1s
    }
    """
  list = `{"name":"pauses","length_ms":7599,"excerpts":[`
    + `{"start_ms":0,"length_ms":7599,"recording":"tapis","file":"tapis.flac",`
    + `"offset_ms":0,"curves":[`
    + `{"type":"fade","start_ms":0,"length_ms":200,`
    + `"shape":"linear","from":29000,"to":15000,"out_of":50000},`
    + `{"type":"volume","start_ms":200,"length_ms":4499,"percent":30},`
    + `{"type":"fade","start_ms":4699,"length_ms":1000,`
    + `"shape":"linear","from":30000,"to":100000,"out_of":100000},`
    + `{"type":"fade","start_ms":5699,"length_ms":500,`
    + `"shape":"linear","from":50000,"to":15000,"out_of":50000},`
    + `{"type":"volume","start_ms":6199,"length_ms":1000,"percent":30},`
    + `{"type":"fade","start_ms":7199,"length_ms":400,`
    + `"shape":"linear","from":30000,"to":58000,"out_of":100000}]},`
    + `{"start_ms":200,"length_ms":1000,"recording":"voix","file":"voix.wav",`
    + `"offset_ms":0,"curves":[]},`
    + `{"start_ms":1200,"length_ms":1000,"recording":"voix","file":"voix.wav",`
    + `"offset_ms":0,"curves":[]},`
    + `{"start_ms":3699,"length_ms":1000,"recording":"voix","file":"voix.wav",`
    + `"offset_ms":0,"curves":[]},`
    + `{"start_ms":6199,"length_ms":1000,"recording":"voix","file":"voix.wav",`
    + `"offset_ms":0,"curves":[]}]}`
    + "\n"
  expect json_of(script) == list
}

test "a trim keeps the ramps of a voice that it removes" {
  script = """
    segment sujet = overlay \{
      sequence \{ silence for 5s, voix for 3s, silence for 6s, voix for 2s }
      tapis volume 80% duck 20% down 2s up 2s
    }
    show reste = sujet from 9s to 12.5s fade in 2s
    """
  list = """
    reste lasts 0:03.500
       START       END    OFFSET  SOURCE
    0:00.000  0:03.500  0:09.000  tapis.flac
    0:00.000  0:02.000              × linear fade from 0 to 1
    0:00.000  0:01.000              × linear fade from 3/5 to 1
    0:03.000  0:03.500              × linear fade from 1 to 4/5
    0:00.000  0:03.500              × volume 80%

    """
  expect table_of(script) == list
}

test "every layer that doesn't duck is voice, even at 0%, and no other is" {
  script = """
    recording up = "up.wav" 1s
    recording down = "down.wav" 30s
    show deux = overlay \{
      down for 12s duck 0% down 0s up length(up)
      sequence \{ silence for 2s, voix for 3s }
      sequence \{ silence for 4s, up looped for 2s volume 0%, silence for 2s, up }
      tapis looped duck 50% down 1s up 2s
    }
    """
  list = """
    deux lasts 0:12.000
       START       END    OFFSET  SOURCE
    0:00.000  0:12.000  0:00.000  down.wav
    0:02.000  0:06.000              × volume 0%
    0:06.000  0:07.000              × linear fade from 0 to 1
    0:08.000  0:09.000              × volume 0%
    0:09.000  0:10.000              × linear fade from 0 to 1
    0:00.000  0:12.000  0:00.000  tapis.flac
    0:01.000  0:02.000              × linear fade from 1 to 1/2
    0:02.000  0:09.000              × volume 50%
    0:09.000  0:11.000              × linear fade from 1/2 to 1
    0:02.000  0:05.000  0:00.000  voix.wav
    0:08.000  0:09.000  0:00.000  up.wav

    """
  expect table_of(script) == list
}

test "ducks in nested overlays multiply, and each repeat is the same" {
  script = """
    segment sujet = overlay \{
      sequence \{ silence for 2s, voix for 2s }
      tapis looped duck 50% down 1s up 1s
    }
    show double = overlay \{
      sujet looped for 8s duck 10% down 1s up 1s
      sequence \{ silence for 4s, bip }
    }
    """
  list = """
    double lasts 0:08.000
       START       END    OFFSET  SOURCE
    0:00.000  0:04.000  0:00.000  tapis.flac
    0:03.000  0:04.000              × linear fade from 1 to 1/10
    0:01.000  0:02.000              × linear fade from 1 to 1/2
    0:02.000  0:04.000              × volume 50%
    0:02.000  0:04.000  0:00.000  voix.wav
    0:03.000  0:04.000              × linear fade from 1 to 1/10
    0:04.000  0:08.000  0:00.000  tapis.flac
    0:04.000  0:05.000              × volume 10%
    0:05.000  0:06.000              × linear fade from 1/10 to 1
    0:05.000  0:06.000              × linear fade from 1 to 1/2
    0:06.000  0:08.000              × volume 50%
    0:04.000  0:05.000  0:00.000  bip.wav
    0:06.000  0:08.000  0:00.000  voix.wav

    """
  expect table_of(script) == list
}

test "the gain jumps where an overlay repeats, but has a ramp if the voice loops inside it" {
  voice = `sequence { voix, silence for 3s }`
  music = "tapis looped duck 25% down 1s up 1s"
  ramp = "0:22.000  0:23.000              × linear fade from 1 to 1/4"
  expect not table_of("show s = overlay \{ {voice}, {music} } looped for 30s").contains(ramp)
  expect table_of("show s = overlay \{ {voice} looped, {music} } for 30s").contains(ramp)
}

test "a voice that loops for years isn't worked through" {
  script = """
    segment horloge = overlay \{
      sequence \{ bip, silence for 9s } looped
      tapis looped duck 40% down 1s up 2s
    }
    segment réserve = overlay \{ bip looped, tapis looped duck 25% down 1s up 1s }
    show loin = horloge from 1000000h + 2s for 17.5s
    """
  list = """
    loin lasts 0:17.500
       START       END    OFFSET  SOURCE
    0:00.000  0:13.000  0:02.000  tapis.flac
    0:00.000  0:01.000              × linear fade from 7/10 to 1
    0:07.000  0:08.000              × linear fade from 1 to 2/5
    0:08.000  0:09.000              × volume 40%
    0:09.000  0:11.000              × linear fade from 2/5 to 1
    0:08.000  0:09.000  0:00.000  bip.wav
    0:13.000  0:17.500  0:00.000  tapis.flac

    """
  expect table_of(script) == list
}

test "a flexible overlay knows of no voice past the length that it's given" {
  script = """
    segment sujet = overlay \{
      sequence \{ silence for 5s, voix } looped
      tapis looped duck 0% down 2s up 2s
    }
    """
  expect not table_of("{script} show a = sujet for 5s").contains("fade")
  expect table_of("{script} show a = sujet for 6s for 5s").contains("fade from 1 to 0")
}

test "short cuts of a ducked show keep its ramps and its overlapping crossfades" {
  script = """
    segment all = overlay \{
      sequence \{ silence for 4s, v, crossfade 6s, j, crossfade 6s, v, silence for 5s, j }
      t looped duck 25% down 1s up 2s
    }
    show s = sequence \{ all from 39s for 3.5s, all from 23s for 2s, all from 3s for 500ms looped for 1s }
    """
  list = """
    s lasts 0:06.500
       START       END    OFFSET  SOURCE
    0:00.000  0:03.500  0:09.000  t.wav
    0:00.000  0:01.000              × linear fade from 5/8 to 1
    0:03.000  0:03.500              × linear fade from 1 to 5/8
    0:03.500  0:04.500  0:19.000  v.wav
    0:03.500  0:04.500              × linear fade from 1/6 to 0
    0:03.500  0:04.500  0:05.000  j.wav
    0:03.500  0:04.500              × linear fade from 1/6 to 0
    0:03.500  0:04.500              × linear fade from 5/6 to 1
    0:03.500  0:05.500  0:05.000  v.wav
    0:03.500  0:04.500              × linear fade from 5/6 to 1
    0:03.500  0:05.500  0:08.000  t.wav
    0:03.500  0:05.500              × volume 25%
    0:05.500  0:06.000  0:03.000  t.wav
    0:05.500  0:06.000              × linear fade from 1 to 5/8
    0:06.000  0:06.500  0:03.000  t.wav
    0:06.000  0:06.500              × linear fade from 1 to 5/8

    """
  expect table_of(script) == list
}

test "a cut of an overlay finds its voice, whichever layers have ended" {
  script = `show s = overlay { t, j, v duck 50% down 1s up 4s, j for 1s } from 14s to 17s`
  list = """
    s lasts 0:03.000
       START       END    OFFSET  SOURCE
    0:00.000  0:01.000  0:14.000  t.wav
    0:00.000  0:03.000  0:14.000  v.wav
    0:00.000  0:01.000              × volume 50%
    0:01.000  0:03.000              × linear fade from 1/2 to 3/4

    """
  expect table_of(script) == list
}
