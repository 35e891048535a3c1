// Listens to a tape, and writes the table and the JSON that the compiler should print for it.
import ./tape { Gain, Sound, Tape }

// Every time is printed multiplied by `unit`.
pub type CueSheet { name: Text, length: Int, cues: List<Cue>, unit: Int }

// An excerpt: the sounds that have the same path, one for each millisecond from `start`.
type Cue { start: Int, sounds: List<Sound> = [] }

// A fade or a volume, with its gains in its first and last milliseconds.
type Stretch { start: Int, length: Int, first: Gain, last: Gain }

pub fn CueSheet.new(name: Str, heard: Tape, unit: Int) -> CueSheet {
  var cues = Map<List<Int>, Cue>()
  for start, sounds in heard {
    // Paths sort in the order that the script was written in.
    for sound in sounds.sorted_by(each_sound => each_sound.path[..]) {
      cues.get_or_insert(sound.path, Cue { start }).sounds.push(sound)
    }
  }

  kept = cues.values().filter(cue => not cue.sounds.all(sound => sound.is_muted))
  CueSheet { name, length: heard.size, cues: kept, unit }
}

fn Cue.stretches(self) -> List<Stretch> {
  var stretches = List<Stretch>()
  for index in 0..@sounds[0].gains.size {
    var previous: Gain? = none
    for delay, sound in @sounds {
      if sound.gains[index] is some(gain) {
        if previous is some(before) and carries_on(before, gain) {
          edit stretch = stretches[stretches.size - 1]
          stretch.length += 1
          stretch.last = gain
        } else {
          stretches.push(Stretch { start: @start + delay, length: 1, first: gain, last: gain })
        }
      }

      previous = sound.gains[index]
    }
  }

  stretches
}

// A duck's next curve begins where it changes between falling, holding and rising.
fn carries_on(before: Gain, after: Gain) -> Bool {
  (:fade(first), :fade(second)) = (before, after) else return before == after
  (first.to < first.from) == (second.to < second.from)
}

// A fade's levels where the stretch starts and where it ends.
fn Stretch.levels(self) -> (Int, Int) {
  (:fade(first), :fade(last)) = (@first, @last) else panic("not a fade")
  (first.from, last.to)
}

pub fn CueSheet.json(self) -> Text {
  excerpts = @cues.map(cue => {
    Sound { recording, offset, .. } = cue.sounds[0]
    curves = cue.stretches().map(stretch => @curve_json(stretch))
    "\{{@span_json(cue.start, cue.sounds.size)},'recording':'s{recording}',"
      + "'file':'{recording}.wav','offset_ms':{offset * @unit},'curves':[{curves.join(",")}]}"
  })

  "\{'name':'{@name}','length_ms':{@length * @unit},'excerpts':[{excerpts.join(",")}]}\n".replace(
    "'",
    "\"",
  )
}

fn CueSheet.curve_json(self, stretch: Stretch) -> Text {
  span = @span_json(stretch.start, stretch.length)
  match stretch.first {
    :volume(percent) => "\{'type':'volume',{span},'percent':{percent}}"
    :fade(step) => {
      (from, to) = stretch.levels()
      "\{'type':'fade',{span},'shape':'{step.shape}',"
        + "'from':{from * @unit},'to':{to * @unit},'out_of':{step.out_of * @unit}}"
    }
  }
}

fn CueSheet.span_json(self, start: Int, length: Int) -> Text {
  "'start_ms':{start * @unit},'length_ms':{length * @unit}"
}

pub fn CueSheet.text(self) -> Text {
  var rows: List<List<Text>> = [["START", "END", "OFFSET", "SOURCE"]]
  for cue in @cues {
    Sound { recording, offset, .. } = cue.sounds[0]
    rows.push(@span_cells(cue.start, cue.sounds.size) + [@clock(offset), "{recording}.wav"])
    for stretch in cue.stretches() {
      rows.push(@span_cells(stretch.start, stretch.length) + ["", "  × {stretch.text()}"])
    }
  }

  widths = List.filled_by(3, column => rows.map(row => row[column].size).max() else 0)
  var text = "{@name} lasts {@clock(@length)}\n"
  for row in rows {
    for column, width in widths { text += row[column].pad_start(width) + "  " }
    text += "{row[3]}\n"
  }

  text
}

fn Stretch.text(self) -> Text {
  match @first {
    :volume(percent) => "volume {percent}%"
    :fade(step) => {
      (from, to) = @levels()
      "{step.shape} fade from {lowest_terms(from, step.out_of)} to {lowest_terms(to, step.out_of)}"
    }
  }
}

fn lowest_terms(level: Int, out_of: Int) -> Text {
  var below = 1
  while level * below % out_of != 0 { below += 1 }
  above = level * below / out_of
  if below == 1 { "{above}" } else { "{above}/{below}" }
}

fn CueSheet.span_cells(self, start: Int, length: Int) -> List<Text> {
  [@clock(start), @clock(start + length)]
}

fn CueSheet.clock(self, time: Int) -> Text {
  seconds = time * @unit / 1000
  tail = "{(seconds % 60).zero_pad(2)}.{(time * @unit % 1000).zero_pad(3)}"
  minutes = seconds / 60
  if minutes < 60 { return "{minutes}:{tail}" }
  "{minutes / 60}:{(minutes % 60).zero_pad(2)}:{tail}"
}
