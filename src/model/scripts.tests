// Scripts as the tests' model sees them, and how they're written out.

// The segment at index 3 is named s3.
pub data Script { segments: List<Edit> }

pub type Edit =
  | recording(duration: Int)  // This is only ever a whole segment.
  | named(Int)
  | silence
  | looped(Edit)
  | skip(Edit, Time)
  | cut(Edit, Time, Time)
  | first(Edit, Time)
  | fade_in(Edit, Ramp)
  | fade_out(Edit, Ramp)
  | volume(Edit, percent: Int)
  | overlay(List<Layer>)
  | sequence(List<Item>)

pub data Layer { part: Edit, duck: Duck? = none }

pub data Duck { percent: Int, down: Time, up: Time }

pub data Item { crossfade: Ramp?, part: Edit }

// A shape that isn't written is linear.
pub data Ramp { length: Time, shape: Text? }

pub type Time = just(Amount) | plus(Time, Amount) | minus(Time, Amount)

pub type Amount = millis(Int) | length_of(Int)

pub fn Script.is_flexible(self, part: Edit) -> Bool {
  match part {
    :recording(_) | :cut(_, _, _) | :first(_, _) => false
    :silence | :looped(_) => true
    :named(index) => @is_flexible(@segments[index])
    :skip(inner, _) | :fade_in(inner, _) | :fade_out(inner, _) | :volume(inner, _) =>
      @is_flexible(inner)
    :overlay(layers) => layers.all(layer => @is_flexible(layer.part))
    :sequence(items) => items.any(item => @is_flexible(item.part))
  }
}

// Every time is multiplied by `unit`, so that a short tape can stand for a long show.
pub fn Script.text(self, unit: Int) -> Text {
  var text = ""
  for index, segment in @segments {
    head = if segment is :recording(_) {
      "recording s{index} = \"{index}.wav\""
    } else {
      "segment s{index} ="
    }

    text += "{head} {segment.written(unit)}\n"
  }

  text
}

fn Edit.written(self, unit: Int) -> Text {
  match self {
    :recording(duration) => "{duration * unit}ms"
    :named(index) => "s{index}"
    :silence => "silence"
    :looped(part) => "{part.written(unit)} looped"
    :skip(part, from) => "{part.written(unit)} from {from.written(unit)}"
    :cut(part, from, to) => "{part.written(unit)} from {from.written(unit)} to {to.written(unit)}"
    :first(part, length) => "{part.written(unit)} for {length.written(unit)}"
    :fade_in(part, ramp) => "{part.written(unit)} fade in {ramp.written(unit)}"
    :fade_out(part, ramp) => "{part.written(unit)} fade out {ramp.written(unit)}"
    :volume(part, percent) => "{part.written(unit)} volume {percent}%"
    :overlay(layers) => "overlay \{ {layers.map(layer => layer.written(unit)).join(", ")} }"
    :sequence(items) => "sequence \{ {items.map(item => item.written(unit)).join(" ")} }"
  }
}

fn Layer.written(self, unit: Int) -> Text {
  duck = @duck else return @part.written(unit)
  times = "down {duck.down.written(unit)} up {duck.up.written(unit)}"
  "{@part.written(unit)} duck {duck.percent}% {times}"
}

fn Item.written(self, unit: Int) -> Text {
  ramp = @crossfade else return @part.written(unit)
  "crossfade {ramp.written(unit)} {@part.written(unit)}"
}

fn Ramp.written(self, unit: Int) -> Text {
  shape = @shape else return @length.written(unit)
  "{@length.written(unit)} {shape}"
}

fn Time.written(self, unit: Int) -> Text {
  match self {
    :just(amount) => amount.written(unit)
    :plus(time, amount) => "{time.written(unit)} + {amount.written(unit)}"
    :minus(time, amount) => "{time.written(unit)} - {amount.written(unit)}"
  }
}

fn Amount.written(self, unit: Int) -> Text {
  match self {
    :millis(count) => "{count * unit}ms"
    :length_of(index) => "length(s{index})"
  }
}
