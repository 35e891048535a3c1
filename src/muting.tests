// Whole scripts that mute. Each list that's written out in full is one that the owner gave.
import ./helpers { json_of, table_of }

test "a muted take is left out, and nothing moves up" {
  list = """
    essai lasts 0:36.000
       START       END    OFFSET  SOURCE
    0:00.000  0:01.000  0:00.000  bip.wav
    0:21.000  0:36.000  0:00.000  tapis.flac

    """
  expect table_of(`show essai = sequence { bip, voix volume 0%, tapis }`) == list
}

test "the music makes room for a muted stand-in" {
  script = """
    show direct = overlay \{
      sequence \{ silence for 3s, bip looped for 6s volume 0%, silence for 4s }
      tapis looped duck 25% down 1s up 2s
    }
    """
  list = """
    direct lasts 0:13.000
       START       END    OFFSET  SOURCE
    0:00.000  0:13.000  0:00.000  tapis.flac
    0:02.000  0:03.000              × linear fade from 1 to 1/4
    0:03.000  0:09.000              × volume 25%
    0:09.000  0:11.000              × linear fade from 1/4 to 1

    """
  expect table_of(script) == list
}

test "no volume brings a take back, and its neighbors keep their crossfades, however quiet" {
  script = """
    show fondu = sequence \{
      tapis, crossfade 2s, voix volume 0% volume 200%
      crossfade 500ms equal-power, bip volume 1% volume 1%
    }
    """
  list = `{"name":"fondu","length_ms":33500,"excerpts":[`
    + `{"start_ms":0,"length_ms":15000,"recording":"tapis","file":"tapis.flac",`
    + `"offset_ms":0,"curves":[`
    + `{"type":"fade","start_ms":13000,"length_ms":2000,`
    + `"shape":"linear","from":2000,"to":0,"out_of":2000}]},`
    + `{"start_ms":32500,"length_ms":1000,"recording":"bip","file":"bip.wav",`
    + `"offset_ms":0,"curves":[`
    + `{"type":"fade","start_ms":32500,"length_ms":500,`
    + `"shape":"equal-power","from":0,"to":500,"out_of":500},`
    + `{"type":"volume","start_ms":32500,"length_ms":1000,"percent":1},`
    + `{"type":"volume","start_ms":32500,"length_ms":1000,"percent":1}]}]}`
    + "\n"
  expect json_of(script) == list
}

test "a muted group leaves out all that's in it, when its segment is listed alone" {
  script = """
    segment muet = overlay \{ voix volume 150%, tapis looped fade out 3s } volume 0% from 2s to 19s
    show tout = sequence \{ bip, muet }
    """
  list = `{"name":"muet","length_ms":17000,"excerpts":[]}` + "\n"
  expect json_of(script, "muet") == list
}

test "if nothing is left, the list is that of a silence" {
  list = """
    vide lasts 0:20.000
    START  END  OFFSET  SOURCE

    """
  expect table_of("show vide = voix fade in 2s volume 0%") == list
  expect table_of("show vide = silence for 20s") == list
}

test "a fade from silence stays, and the columns only fit the rows that are left" {
  script = `show nuit = sequence { voix fade in 10s for 1ms, tapis looped volume 0% } for 2h`
  list = """
    nuit lasts 2:00:00.000
       START       END    OFFSET  SOURCE
    0:00.000  0:00.001  0:00.000  voix.wav
    0:00.000  0:00.001              × linear fade from 0 to 1/10000

    """
  expect table_of(script) == list
}

test "a muted loop keeps its pauses, and what's only ducked to 0% stays" {
  script = """
    show s = overlay \{
      sequence \{ j for 1ms looped for 6s, silence for 3s } looped for 15s volume 0%
      j looped duck 0% down 1s up 1s
    }
    """
  list = """
    s lasts 0:15.000
       START       END    OFFSET  SOURCE
    0:00.000  0:06.000  0:00.000  j.wav
    0:00.000  0:06.000              × volume 0%
    0:06.000  0:12.000  0:00.000  j.wav
    0:06.000  0:07.000              × linear fade from 0 to 1
    0:08.000  0:09.000              × linear fade from 1 to 0
    0:09.000  0:12.000              × volume 0%
    0:12.000  0:15.000  0:00.000  j.wav
    0:12.000  0:15.000              × volume 0%

    """
  expect table_of(script) == list
}

test "the music makes room for a muted stand-in of 1,000 hours" {
  script = """
    recording m = "m.wav" 1001h
    show s = overlay \{
      sequence \{ silence for 3s, j for 1ms looped for 1000h volume 0% }
      m duck 25% down 1s up 1s
    }
    """
  list = """
    s lasts 1001:00:00.000
             START             END    OFFSET  SOURCE
          0:00.000  1001:00:00.000  0:00.000  m.wav
          0:02.000        0:03.000              × linear fade from 1 to 1/4
          0:03.000  1000:00:03.000              × volume 25%
    1000:00:03.000  1000:00:04.000              × linear fade from 1/4 to 1

    """
  expect table_of(script) == list
}

test "a muted loop has no pauses if its layers fill each other's" {
  script = """
    segment relais = overlay \{ sequence \{ silence for 1s, j for 1s }, j for 1s }
    show s = overlay \{
      sequence \{ silence for 2s, relais looped from 500ms for 9s volume 0% }
      t duck 25% down 1s up 2s
    }
    """
  list = """
    s lasts 0:15.000
       START       END    OFFSET  SOURCE
    0:00.000  0:15.000  0:00.000  t.wav
    0:01.000  0:02.000              × linear fade from 1 to 1/4
    0:02.000  0:11.000              × volume 25%
    0:11.000  0:13.000              × linear fade from 1/4 to 1

    """
  expect table_of(script) == list
}
