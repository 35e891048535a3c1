// A script as it was written. Each `at` is a byte offset in the script, for messages.
import ./clips { Recording }
import ./curves { Direction, Percent, Shape }
import ./millis { Millis }

pub data Script { definitions: List<Definition>, show: Text? }

// A recording, a segment or the show.
pub data Definition { at: Size, name: Text, body: Expression }

pub data Expression { at: Size, form: Form }

pub type Form =
  | recording(Recording)
  | named(Text)
  | sequence(List<Expression>)
  | overlay(List<Expression>)
  | excerpt(Expression, Trim)
  | fade(Expression, Direction, Ramp)
  | volume(Expression, Percent)

// With no `to`, the excerpt runs to the end of its source.
pub data Trim { from: Millis, to: Millis? }

pub data Ramp { length: Millis, shape: Shape }
