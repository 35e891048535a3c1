// The whole way from a script's text to its playout list.
import unicode
import ./assembly
import ./catalog { Catalog }
import ./millis { Millis }
import ./parser
import ./playlist { Entry }

// `length` includes any silence after the last entry.
pub data Playout { name: Text, length: Millis, entries: List<Entry> }

pub type NothingToPlay = no_show | no_segment(Text)

// Compiles the named segment, or else the script's show.
pub fn compile(text: Str, segment: Text? = none) -> Playout {
  script = parser.parse(text)
  catalog = Catalog(script.definitions)
  name = segment.map(typed => unicode.nfc(typed)) else script.show else fail NothingToPlay.no_show
  if not catalog.definitions.has(name) { fail NothingToPlay.no_segment(name) }

  clip = assembly.assemble(catalog, name)
  Playout { name, length: clip.length, entries: playlist.flatten(clip) }
}
