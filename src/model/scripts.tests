// Scripts as the tests' model sees them, and how they're written out.

// The segment at index 3 is named s3.
pub data Script { segments: List<Edit> }

pub type Edit =
  | recording(duration: Int)  // This is only ever a whole segment.
  | named(Int)
  | silence
  | looped(Edit)
  | skip(Edit, Time)
  | cut(Edit, Time, Time)
  | first(Edit, Time)
  | fade_in(Edit, Ramp)
  | fade_out(Edit, Ramp)
  | volume(Edit, percent: Int)
  | overlay(List<Edit>)
  | sequence(List<Item>)

pub data Item { crossfade: Ramp?, part: Edit }

// A shape that isn't written is linear.
pub data Ramp { length: Time, shape: Text? }

pub type Time = just(Amount) | plus(Time, Amount) | minus(Time, Amount)

pub type Amount = millis(Int) | length_of(Int)

pub fn Script.text(self) -> Text {
  var text = ""
  for index, segment in @segments {
    keyword = if segment is :recording(_) { "recording" } else { "segment" }
    text += "{keyword} s{index} = {segment.written()}\n"
  }

  text
}

fn Edit.written(self) -> Text {
  match self {
    :recording(duration) => "\"{duration}.wav\" {duration}ms"
    :named(index) => "s{index}"
    :silence => "silence"
    :looped(part) => "{part.written()} looped"
    :skip(part, from) => "{part.written()} from {from.written()}"
    :cut(part, from, to) => "{part.written()} from {from.written()} to {to.written()}"
    :first(part, length) => "{part.written()} for {length.written()}"
    :fade_in(part, ramp) => "{part.written()} fade in {ramp.written()}"
    :fade_out(part, ramp) => "{part.written()} fade out {ramp.written()}"
    :volume(part, percent) => "{part.written()} volume {percent}%"
    :overlay(layers) => "overlay \{ {layers.map(layer => layer.written()).join(", ")} }"
    :sequence(items) => "sequence \{ {items.map(item => item.written()).join(" ")} }"
  }
}

fn Item.written(self) -> Text {
  ramp = @crossfade else return @part.written()
  "crossfade {ramp.written()} {@part.written()}"
}

fn Ramp.written(self) -> Text {
  shape = @shape else return @length.written()
  "{@length.written()} {shape}"
}

fn Time.written(self) -> Text {
  match self {
    :just(amount) => amount.written()
    :plus(time, amount) => "{time.written()} + {amount.written()}"
    :minus(time, amount) => "{time.written()} - {amount.written()}"
  }
}

fn Amount.written(self) -> Text {
  match self {
    :millis(count) => "{count}ms"
    :length_of(index) => "length(s{index})"
  }
}
