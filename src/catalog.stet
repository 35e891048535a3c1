// A script's definitions by name. They may be written in any order.
import graph
import ./problem { Problem }
import ./syntax { Definition, Name }

// Every name that's played is defined, and each definition comes after those that it plays.
pub type Catalog { pub readonly definitions: Map<Text, Definition> }

pub fn Catalog.new(definitions: [Definition]) -> Catalog {
  var by_name = Map<Text, Definition>()
  for definition in definitions {
    if by_name.has(definition.name) {
      fail Problem { at: definition.at, message: "`{definition.name}` is already defined" }
    }

    by_name[definition.name] = definition
  }

  check_durations(definitions)
  Catalog { definitions: Map.of(playing_order(by_name), name => (name, by_name[name])) }
}

// If a file had two durations, one would be wrong, and an excerpt could run past its real end.
fn check_durations(definitions: [Definition]) {
  var durations = Map<Text, Int>()
  for definition in definitions {
    :recording(recording) = definition.body.form else continue
    if durations.get_or_insert(recording.file, recording.duration) != recording.duration {
      fail Problem {
        at: definition.at,
        message: "\"{recording.file}\" is already declared with another duration",
      }
    }
  }
}

fn playing_order(by_name: Map<Text, Definition>) -> List<Text> {
  var edges = List<(Text, Text)>()
  for name, definition in by_name {
    var played = List<Name>()
    definition.body.add_played_names(edit played)
    for part in played {
      if not by_name.has(part.text) { fail undefined(part) }
      edges.push((name, part.text))
    }
  }

  match graph.dependency_order(by_name.keys(), edges) {
    :sorted(names) => names
    :cycle(names) => fail Problem {
      at: by_name[names[0]].at,
      message: "`{names[0]}` contains itself: {cycle_text(names)}",
    }
  }
}

fn undefined(name: Name) -> Problem {
  Problem { at: name.at, message: "there's no recording or segment named `{name.text}`" }
}

pub fn cycle_text(names: [Text]) -> Text { "{names.join(" -> ")} -> {names[0]}" }
