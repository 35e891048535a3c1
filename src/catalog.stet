// A script's definitions by name. They may be written in any order.
import graph
import ./problem { Problem }
import ./syntax { Definition, Expression, Name }

// Every name that's played is defined, and each definition comes after those that it plays.
pub type Catalog { pub readonly definitions: Map<Text, Definition>, flexible_names: Set<Text> }

pub fn Catalog.new(definitions: [Definition]) -> Catalog {
  var by_name = Map<Text, Definition>()
  for definition in definitions {
    if by_name.has(definition.name) {
      fail Problem { at: definition.at, message: "`{definition.name}` is already defined" }
    }

    by_name[definition.name] = definition
  }

  check_durations(definitions)

  var catalog = Catalog { definitions: Map(), flexible_names: Set() }
  var depths = Map<Text, Int>()
  for name in playing_order(by_name) {
    depths[name] = depth(by_name[name].body, depths)
    if depths[name] > syntax.max_nesting { fail TooDeep {} }

    if catalog.is_flexible(by_name[name].body) { catalog.flexible_names.add(name) }
    catalog.definitions[name] = by_name[name]
  }

  catalog
}

// Whether this has no length of its own, and takes one from where it's used.
pub fn Catalog.is_flexible(self, expression: Expression) -> Bool {
  match expression.form {
    :recording(_) => false
    :silence | :looped(_) => true
    :named(name) => @flexible_names.has(name)
    :sequence(items) => items.any(item => @is_flexible(item.expression))
    :overlay(layers) => layers.all(layer => @is_flexible(layer))
    :excerpt(inner, trim) => trim.to is none and @is_flexible(inner)
    :fade(inner, _, _) | :volume(inner, _) => @is_flexible(inner)
  }
}

// Counts the levels of an expression, including those inside the segments that it plays.
fn depth(expression: Expression, depths: Map<Text, Int>) -> Int {
  below = match expression.form {
    :recording(_) | :silence => 0
    :named(name) => depths[name]
    :sequence(items) => items.map(item => depth(item.expression, depths)).max() else 0
    :overlay(layers) => layers.map(layer => depth(layer, depths)).max() else 0
    :excerpt(inner, _) | :looped(inner) | :fade(inner, _, _) | :volume(inner, _) =>
      depth(inner, depths)
  }

  below + 1
}

// If a file had two durations, one would be wrong, and an excerpt could run past its real end.
fn check_durations(definitions: [Definition]) {
  var durations = Map<Text, Int>()
  for definition in definitions {
    :recording(recording) = definition.body.form else continue
    if durations.get_or_insert(recording.file, recording.duration) != recording.duration {
      fail Problem {
        at: definition.at,
        message: "\"{recording.file}\" is already declared with another duration",
      }
    }
  }
}

fn playing_order(by_name: Map<Text, Definition>) -> List<Text> {
  var edges = List<(Text, Text)>()
  for name, definition in by_name {
    var played = List<Name>()
    definition.body.add_played_names(edit played)
    for part in played {
      if not by_name.has(part.text) { fail undefined(part) }
      edges.push((name, part.text))
    }
  }

  match graph.dependency_order(by_name.keys(), edges) {
    :sorted(names) => names
    :cycle(names) => fail Problem {
      at: by_name[names[0]].at,
      message: "`{names[0]}` contains itself: {cycle_text(names)}",
    }
  }
}

pub fn undefined(name: Name) -> Problem {
  Problem { at: name.at, message: "there's no recording or segment named `{name.text}`" }
}

pub fn cycle_text(names: [Text]) -> Text { "{names.join(" -> ")} -> {names[0]}" }
