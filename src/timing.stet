// How long each part of a script lasts. This is the definition that measuring and building are both
// proved against, so it shares none of their code.
import ./syntax { Definition, Expression, Item, Term }

// Whether this has no length of its own, given the names that have none.
pub spec fn stretches(expression: Expression, flexible: Set<Text>) -> Bool {
  match expression.form {
    :recording(_) => false
    :silence | :looped(_) => true
    :named(name) => flexible.has(name)
    :sequence(items) => any item in items { stretches(item.expression, flexible) }
    :overlay(layers) => every layer in layers { stretches(layer, flexible) }
    :excerpt(inner, trim) => trim.to is none and stretches(inner, flexible)
    :fade(inner, _, _) | :volume(inner, _) => stretches(inner, flexible)
  }
}

pub spec fn plays(expression: Expression, name: Text) -> Bool {
  match expression.form {
    :recording(_) | :silence => false
    :named(played) => played == name
    :sequence(items) => any item in items { plays(item.expression, name) }
    :overlay(layers) => any layer in layers { plays(layer, name) }
    :excerpt(inner, _) | :looped(inner) | :fade(inner, _, _) | :volume(inner, _) =>
      plays(inner, name)
  }
}

pub proof fn only_played_names_matter(expression: Expression, a: Set<Text>, b: Set<Text>) {
  require every name: Text { a.has(name) == b.has(name) or not plays(expression, name) }
  claim stretches(expression, a) == stretches(expression, b)
}
