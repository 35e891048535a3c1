// Short versions of the shows that the scripts in test/ run. Each list is one that the owner gave.
import ./helpers { table_of }

test "a bed of crossfaded tracks fits each link that it's put beneath" {
  script = """
    segment lit = sequence \{ j, crossfade 2s, t } looped fade out 1s
    show s = sequence \{ overlay \{ v for 5s, lit }, overlay \{ v, lit }, overlay \{ v for 3s, lit } }
    """
  list = """
    s lasts 0:28.000
       START       END    OFFSET  SOURCE
    0:00.000  0:05.000  0:00.000  v.wav
    0:00.000  0:05.000  0:00.000  j.wav
    0:04.000  0:05.000              × linear fade from 1 to 0
    0:04.000  0:05.000              × linear fade from 1 to 1/2
    0:04.000  0:05.000  0:00.000  t.wav
    0:04.000  0:05.000              × linear fade from 1 to 0
    0:04.000  0:05.000              × linear fade from 0 to 1/2
    0:05.000  0:25.000  0:00.000  v.wav
    0:05.000  0:11.000  0:00.000  j.wav
    0:09.000  0:11.000              × linear fade from 1 to 0
    0:09.000  0:24.000  0:00.000  t.wav
    0:09.000  0:11.000              × linear fade from 0 to 1
    0:24.000  0:25.000  0:00.000  j.wav
    0:24.000  0:25.000              × linear fade from 1 to 0
    0:25.000  0:28.000  0:00.000  v.wav
    0:25.000  0:28.000  0:00.000  j.wav
    0:27.000  0:28.000              × linear fade from 1 to 0

    """
  expect table_of(script) == list
}

test "short cuts of a ducked show keep its ramps and its overlapping crossfades" {
  script = """
    segment all = overlay \{
      sequence \{ silence for 4s, v, crossfade 6s, j, crossfade 6s, v, silence for 5s, j }
      t looped duck 25% down 1s up 2s
    }
    show s = sequence \{ all from 39s for 3.5s, all from 23s for 2s, all from 3s for 500ms looped for 1s }
    """
  list = """
    s lasts 0:06.500
       START       END    OFFSET  SOURCE
    0:00.000  0:03.500  0:09.000  t.wav
    0:00.000  0:01.000              × linear fade from 5/8 to 1
    0:03.000  0:03.500              × linear fade from 1 to 5/8
    0:03.500  0:04.500  0:19.000  v.wav
    0:03.500  0:04.500              × linear fade from 1/6 to 0
    0:03.500  0:04.500  0:05.000  j.wav
    0:03.500  0:04.500              × linear fade from 1/6 to 0
    0:03.500  0:04.500              × linear fade from 5/6 to 1
    0:03.500  0:05.500  0:05.000  v.wav
    0:03.500  0:04.500              × linear fade from 5/6 to 1
    0:03.500  0:05.500  0:08.000  t.wav
    0:03.500  0:05.500              × volume 25%
    0:05.500  0:06.000  0:03.000  t.wav
    0:05.500  0:06.000              × linear fade from 1 to 5/8
    0:06.000  0:06.500  0:03.000  t.wav
    0:06.000  0:06.500              × linear fade from 1 to 5/8

    """
  expect table_of(script) == list
}

test "a muted loop keeps its pauses, and what's only ducked to 0% stays" {
  script = """
    show s = overlay \{
      sequence \{ j for 1ms looped for 6s, silence for 3s } looped for 15s volume 0%
      j looped duck 0% down 1s up 1s
    }
    """
  list = """
    s lasts 0:15.000
       START       END    OFFSET  SOURCE
    0:00.000  0:06.000  0:00.000  j.wav
    0:00.000  0:06.000              × volume 0%
    0:06.000  0:12.000  0:00.000  j.wav
    0:06.000  0:07.000              × linear fade from 0 to 1
    0:08.000  0:09.000              × linear fade from 1 to 0
    0:09.000  0:12.000              × volume 0%
    0:12.000  0:15.000  0:00.000  j.wav
    0:12.000  0:15.000              × volume 0%

    """
  expect table_of(script) == list
}

test "the music makes room for a muted stand-in of 1,000 hours" {
  script = """
    recording m = "m.wav" 1001h
    show s = overlay \{
      sequence \{ silence for 3s, j for 1ms looped for 1000h volume 0% }
      m duck 25% down 1s up 1s
    }
    """
  list = """
    s lasts 1001:00:00.000
             START             END    OFFSET  SOURCE
          0:00.000  1001:00:00.000  0:00.000  m.wav
          0:02.000        0:03.000              × linear fade from 1 to 1/4
          0:03.000  1000:00:03.000              × volume 25%
    1000:00:03.000  1000:00:04.000              × linear fade from 1/4 to 1

    """
  expect table_of(script) == list
}

test "1,001 faded segments can each take the length of the next" {
  edits = "fade in 1s fade out 1s volume 50%"
  var script = "show s = s1\n"
  for index in 1..=1000 {
    script += "segment s{index} = v for length(s{index + 1}) {edits}\n"
  }

  list = """
    s lasts 0:20.000
       START       END    OFFSET  SOURCE
    0:00.000  0:20.000  0:00.000  v.wav
    0:00.000  0:20.000              × volume 50%
    0:19.000  0:20.000              × linear fade from 1 to 0
    0:00.000  0:01.000              × linear fade from 0 to 1

    """
  expect table_of("{script}segment s1001 = v for length(v) {edits}") == list
}
