// A script as it was written. Each `at` is a byte offset in the script, for messages.
import ./clips { Recording }
import ./curves { Direction, DuckPercent, Percent, Shape }
import ./millis { Millis }

// How deep edits, groups and names may nest. Deeper ones fail with TooDeep, before they can use up
// the stack.
pub const max_nesting = 4000

pub data Script { definitions: List<Definition>, show: Text? }

// A recording, a segment or the show.
pub data Definition { at: Size, name: Text, body: Expression }

pub data Expression { id: ExpressionId, at: Size, form: Form }

// No two expressions of a script have the same one, even if they're written alike.
pub data ExpressionId { number: Size }

pub type Form =
  | recording(Recording)
  | named(Text)
  | silence
  | sequence(List<Item>)
  | overlay(Layers)
  | excerpt(Expression, Trim)
  | looped(Expression)
  | fade(Expression, Direction, Ramp)
  | volume(Expression, Percent)

// This form as an expression, for a claim that doesn't depend on where it's written.
pub spec fn Form.anywhere(self) -> Expression {
  Expression { id: ExpressionId { number: 0 }, at: 0, form: self }
}

pub type Layers = List<Layer> where it.size > 0

// The layers of an overlay that don't duck are its voice.
pub data Layer { expression: Expression, ducking: Ducking? }

pub data Ducking { percent: DuckPercent, down: Time, up: Time }

// A sequence's first item has no crossfade. The expression is shared, so that assembling can keep a
// flexible one without copying it.
pub data Item { crossfade: Ramp?, expression: Frozen<Expression> }

// With no `to`, the excerpt runs to the end of its source.
pub data Trim { from: Time, to: Time? }

pub data Ramp { length: Time, shape: Shape }

// A sum such as `length(voix) - 2s`. With no terms, it's zero.
pub data Time { at: Size, terms: List<Term> }

pub data Term { is_subtracted: Bool, amount: Amount }

pub type Amount = millis(Millis) | length_of(Name)

// Adds the name of each recording and segment that this plays, and where that's written.
pub fn Expression.add_played_names(self, edit names: List<Name>) {
  max_depth max_nesting

  match @form {
    :recording(_) | :silence => {}
    :named(name) => names.push(Name { at: @at, text: name })
    :sequence(items) => for item in items { item.expression.add_played_names(edit names) }
    :overlay(layers) => for layer in layers { layer.expression.add_played_names(edit names) }
    :excerpt(inner, _) | :looped(inner) | :fade(inner, _, _) | :volume(inner, _) =>
      inner.add_played_names(edit names)
  }
}

pub data Name { at: Size, text: Text }
