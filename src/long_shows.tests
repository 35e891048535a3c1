// Short versions of the shows whose cost test/cost.sh checks. Each list is one that the owner gave.
import ./compiler
import ./text_list

const recordings = `recording v = "v.wav" 20s recording t = "t.wav" 15s recording j = "j.wav" 6s`

fn table_of(script: Str) -> Text { text_list.render(compiler.compile("{recordings}\n{script}")) }

test "a bed of crossfaded tracks fits each link that it's put beneath" {
  script = """
    segment lit = sequence \{ j, crossfade 2s, t } looped fade out 1s
    show s = sequence \{ overlay \{ v for 5s, lit }, overlay \{ v, lit }, overlay \{ v for 3s, lit } }
    """
  list = """
    s lasts 0:28.000
       START       END    OFFSET  SOURCE
    0:00.000  0:05.000  0:00.000  v.wav
    0:00.000  0:05.000  0:00.000  j.wav
    0:04.000  0:05.000              × linear fade from 1 to 0
    0:04.000  0:05.000              × linear fade from 1 to 1/2
    0:04.000  0:05.000  0:00.000  t.wav
    0:04.000  0:05.000              × linear fade from 1 to 0
    0:04.000  0:05.000              × linear fade from 0 to 1/2
    0:05.000  0:25.000  0:00.000  v.wav
    0:05.000  0:11.000  0:00.000  j.wav
    0:09.000  0:11.000              × linear fade from 1 to 0
    0:09.000  0:24.000  0:00.000  t.wav
    0:09.000  0:11.000              × linear fade from 0 to 1
    0:24.000  0:25.000  0:00.000  j.wav
    0:24.000  0:25.000              × linear fade from 1 to 0
    0:25.000  0:28.000  0:00.000  v.wav
    0:25.000  0:28.000  0:00.000  j.wav
    0:27.000  0:28.000              × linear fade from 1 to 0

    """
  expect table_of(script) == list
}
