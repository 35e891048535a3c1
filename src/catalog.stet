// A script's definitions by name. They may be written in any order.
import graph
import ./problem { Problem }
import ./syntax { Definition, Expression, Name }
import ./timing { Timing, only_played_names_matter, plays, stretches }

// Every name that's played is defined, and each definition comes after those that it plays.
pub type Catalog { pub readonly definitions: Map<Text, Definition>, flexible_names: Set<Text> }
  claim every name, definition in @definitions {
    @flexible_names.has(name) == stretches(definition.body, @flexible_names)
  }

pub fn Catalog.new(definitions: [Definition]) -> Catalog {
  var by_name = Map<Text, Definition>()
  for definition in definitions {
    if by_name.has(definition.name) {
      fail Problem { at: definition.at, message: "`{definition.name}` is already defined" }
    }

    by_name[definition.name] = definition
  }

  check_durations(definitions)

  var catalog = Catalog { definitions: Map(), flexible_names: Set() }
  var depths = Map<Text, Int>()
  for name in playing_order(by_name) {
    invariant every other: Text { depths.has(other) == catalog.definitions.has(other) }
    invariant every other in catalog.flexible_names { depths.has(other) }
    invariant every _, earlier in catalog.definitions {
      every other: Text { depths.has(other) or not plays(earlier.body, other) }
    }

    if depths.has(name) { panic("the playing order has each name once") }
    next = by_name.swap_remove(name) else panic("the playing order has only defined names")
    depths[name] = depth(next.body, depths)
    if depths[name] > syntax.max_nesting { fail TooDeep {} }

    spec before = catalog.flexible_names
    if catalog.is_flexible(next.body) { catalog.flexible_names.add(name) }
    catalog.definitions[name] = next
    prove every _, definition in catalog.definitions {
      stretches(definition.body, catalog.flexible_names) == stretches(definition.body, before)
    } by {
      only_played_names_matter(definition.body, catalog.flexible_names, before)
    }
  }

  catalog
}

// Whether this has no length of its own, and takes one from where it's used.
pub fn Catalog.is_flexible(self, expression: Expression) -> Bool {
  claim result == stretches(expression, @flexible_names)

  match expression.form {
    :recording(_) => false
    :silence | :looped(_) => true
    :named(name) => @flexible_names.has(name)
    :sequence(items) => items.any(item => @is_flexible(item.expression))
    :overlay(layers) => layers.all(layer => @is_flexible(layer.expression))
    :excerpt(inner, trim) => trim.to is none and @is_flexible(inner)
    :fade(inner, _, _) | :volume(inner, _) => @is_flexible(inner)
  }
}

// The lengths that follow from the script, without guessing any.
pub spec fn Catalog.timing(self) -> Timing {
  opaque

  claim identical(result.definitions, @definitions) and identical(result.flexible, @flexible_names)
  claim result.is_sound() and result.is_complete()
  claim every ring: List<Text> {
    if result.is_circular(ring) {
      every name in ring { not result.lengths.has(name) }
    }
  }

  start = Timing { definitions: @definitions, flexible: @flexible_names, lengths: SpecMap() }
  proof timing.settling_times_all_that_it_can(start)
  prove every ring: List<Text> {
    if start.is_circular(ring) {
      every name in ring { not start.settled().lengths.has(name) }
    }
  } by {
    timing.circular_lengths_are_never_found(start, ring)
  }

  start.settled()
}

// Counts the levels of an expression, including those inside the segments that it plays.
fn depth(expression: Expression, depths: Map<Text, Int>) -> Int {
  // Otherwise it panics, so a wrong playing order can't go unnoticed.
  claim every name: Text { depths.has(name) or not plays(expression, name) }

  below = match expression.form {
    :recording(_) | :silence => 0
    :named(name) => depths[name]
    :sequence(items) => items.map(item => depth(item.expression, depths)).max() else 0
    :overlay(layers) => layers.map(layer => depth(layer.expression, depths)).max() else 0
    :excerpt(inner, _) | :looped(inner) | :fade(inner, _, _) | :volume(inner, _) =>
      depth(inner, depths)
  }

  below + 1
}

// If a file had two durations, one would be wrong, and an excerpt could run past its real end.
fn check_durations(definitions: [Definition]) {
  var durations = Map<Text, Int>()
  for definition in definitions {
    :recording(recording) = definition.body.form else continue
    if durations.get_or_insert(recording.file, recording.duration) != recording.duration {
      fail Problem {
        at: definition.at,
        message: "\"{recording.file}\" is already declared with another duration",
      }
    }
  }
}

fn playing_order(by_name: Map<Text, Definition>) -> List<Text> {
  var edges = List<(Text, Text)>()
  for name, definition in by_name {
    var played = List<Name>()
    definition.body.add_played_names(edit played)
    for part in played {
      if not by_name.has(part.text) { fail undefined(part) }
      edges.push((name, part.text))
    }
  }

  match graph.dependency_order(by_name.keys(), edges) {
    :sorted(names) => names
    :cycle(names) => fail Problem {
      at: by_name[names[0]].at,
      message: "`{names[0]}` contains itself: {cycle_text(names)}",
    }
  }
}

pub fn undefined(name: Name) -> Problem {
  Problem { at: name.at, message: "there's no recording or segment named `{name.text}`" }
}

pub fn cycle_text(names: [Text]) -> Text { "{names.join(" -> ")} -> {names[0]}" }
