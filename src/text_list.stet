// Writes a playout list as a table for people to read.
import unicode
import ./compiler { Playout }
import ./curves { Curve, Levels }
import ./millis { Millis, clock }

// Each excerpt has a row, and below it a row for each of its curves.
pub fn render(playout: Playout) -> Text {
  var rows: List<List<Text>> = [["START", "END", "OFFSET", "SOURCE"]]
  for entry in playout.entries {
    window = entry.window
    rows.push([clock(window.start), clock(window.end()), clock(window.offset), entry.source.file])
    for curve in entry.curves {
      rows.push([clock(curve.window.start), clock(curve.window.end()), "", "  × {describe(curve)}"])
    }
  }

  "{playout.name} lasts {clock(playout.length)}\n{unicode.format_table(rows, [:right, :right, :right])}"
}

fn describe(curve: Curve) -> Text {
  match curve.effect {
    :volume(percent) => "volume {percent}%"
    :fade(fade) => {
      Levels { from, to, out_of } = fade.levels(curve.window)
      "{fade.shape.label} fade from {fraction(from, out_of)} to {fraction(to, out_of)}"
    }
  }
}

// A percentage would have to be rounded, and a fraction doesn't.
fn fraction(part: Millis, whole: Millis) -> Text {
  (above, below) = lowest_terms(part, whole)
  if below == 1 { "{above}" } else { "{above}/{below}" }
}

fn lowest_terms(part: Millis, whole: Millis) -> (Int, Int) {
  require whole > 0
  claim result.1 > 0 and result.0 * whole == part * result.1

  common = part.gcd(whole)
  (part / common, whole / common)
}

test "a level is a fraction in its lowest terms" {
  expect fraction(0, 3000) == "0"
  expect fraction(2000, 3000) == "2/3"
  expect fraction(3000, 3000) == "1"
}
