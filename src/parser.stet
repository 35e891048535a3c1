// Reads a script by recursive descent. Line breaks mean nothing, and README.md has the language.
import ./clips { Recording }
import ./curves { Direction, DuckPercent, Percent, Shape }
import ./millis { Millis }
import ./problem { Problem }
import ./syntax {
  Amount, Definition, Ducking, Expression, ExpressionId, Form, Item, Layer, Name, Ramp, Script,
  Term, Time, Trim,
}
import ./tokens { Kind, Token }

const keywords: List<Text> = [
  "recording", "segment", "show", "silence", "sequence", "overlay", "from", "to", "for", "looped",
  "fade", "crossfade", "volume", "duck", "length", "linear", "equal-power",
]

const edit_keywords: List<Text> = ["from", "to", "for", "looped", "fade", "volume"]

type Parser { tokens: List<Token>, position: Size = 0, expression_count: Size = 0 }

pub fn parse(text: Str) -> Script {
  var parser = Parser { tokens: tokens.split(text) }
  var script = Script { definitions: [], show: none }
  while parser.peek().kind is not :end {
    definition = if parser.eat("recording") {
      parser.recording()
    } else if parser.eat("segment") {
      parser.segment()
    } else if parser.eat("show") {
      show = parser.segment()
      if script.show is some(first) {
        fail Problem { at: show.at, message: "a script has one show, and this one has `{first}`" }
      }

      script.show = show.name
      show
    } else {
      parser.refuse_duck()
      fail parser.expected("`recording`, `segment` or `show`")
    }

    script.definitions.push(definition)
  }

  script
}

// NAME = "FILE" DURATION
fn Parser.recording(edit self) -> Definition {
  Name { at, text: name } = @name()
  @require_symbol("=")
  file = @take_token(:quoted, "a file name in quotes")
  if file.text.is_blank() {
    fail Problem { at: file.at, message: "this file name is blank" }
  }

  recording = Recording { name, file: file.text, duration: @millis() }
  Definition { at, name, body: @numbered(at, :recording(recording)) }
}

// NAME = EXPRESSION
fn Parser.segment(edit self) -> Definition {
  Name { at, text: name } = @name()
  @require_symbol("=")
  Definition { at, name, body: @expression() }
}

// Something to play, and then its edits, each of which applies to all that's before it.
fn Parser.expression(edit self) -> Expression {
  max_depth syntax.max_nesting

  var edited = @operand()
  loop {
    at = @peek().at
    form: Form = if @eat("from") {
      from = @time()
      :excerpt(edited, Trim { from, to: if @eat("to") { @time() } else { none } })
    } else if @eat("to") or @eat("for") {
      :excerpt(edited, Trim { from: Time { at, terms: [] }, to: @time() })
    } else if @eat("looped") {
      :looped(edited)
    } else if @eat("fade") {
      :fade(edited, @direction(), @ramp())
    } else if @eat("volume") {
      :volume(edited, @percent())
    } else {
      return edited
    }

    edited = @numbered(at, form)
  }
}

fn Parser.operand(edit self) -> Expression {
  at = @peek().at
  form: Form = if @eat("silence") {
    :silence
  } else if @eat("sequence") {
    :sequence(@items())
  } else if @eat("overlay") {
    :overlay(@layers())
  } else if @eat("crossfade") {
    fail Problem { at, message: "a crossfade goes between two items of a sequence" }
  } else {
    @refuse_duck()
    :named(@name().text)
  }

  @numbered(at, form)
}

// Every expression is made here, so that each has its own id.
fn Parser.numbered(edit self, at: Size, take form: Form) -> Expression {
  @expression_count += 1
  Expression { id: ExpressionId { number: @expression_count }, at, form }
}

// One or more expressions in braces, with or without commas. Each may end with a duck.
fn Parser.layers(edit self) -> syntax.Layers {
  @require_symbol("\{")
  var layers = List<Layer>()
  loop {
    layers.push(Layer { expression: @expression(), ducking: @ducking() })
    _ = @eat(",")
    if @eat("}") { return layers }
  }
}

// duck PERCENT down TIME up TIME
fn Parser.ducking(edit self) -> Ducking? {
  if not @eat("duck") { return none }

  mistake = @expected("a whole percentage from 0% to 99% after `duck`")
  percent = DuckPercent.of(@percent() catch _ { fail mistake }) else fail mistake
  ducking = Ducking { percent, down: @duck_time("down"), up: @duck_time("up") }
  if @peek().kind is :word and edit_keywords.has(@peek().text) {
    fail Problem { at: @peek().at, message: "a layer's edits go before its `duck`" }
  }

  ducking
}

fn Parser.duck_time(edit self, label: Str) -> Time {
  if not @eat(label) { fail @expected("`{label}` and a time for this `duck`") }
  @time()
}

// Explains a `duck` that comes where a definition or something to play should begin.
fn Parser.refuse_duck(edit self) {
  at = @peek().at
  if @eat("duck") {
    fail Problem {
      at,
      message: "`duck` goes once at the end of a layer, directly inside an overlay",
    }
  }
}

// One or more expressions in braces, and a crossfade may come between any two.
fn Parser.items(edit self) -> List<Item> {
  @require_symbol("\{")
  var items = List<Item>()
  loop {
    var crossfade: Ramp? = none
    if not items.is_empty() and @eat("crossfade") {
      crossfade = @ramp()
      _ = @eat(",")
    }

    items.push(Item { crossfade, expression: Frozen.of(@expression()) })
    _ = @eat(",")
    if @eat("}") { return items }
  }
}

fn Parser.direction(edit self) -> Direction {
  for direction in Direction.all {
    if @eat(direction.label) { return direction }
  }

  fail @expected("`in` or `out`")
}

fn Parser.ramp(edit self) -> Ramp {
  length = @time()
  for shape in Shape.all {
    if @eat(shape.label) { return Ramp { length, shape } }
  }

  Ramp { length, shape: :linear }
}

fn Parser.percent(edit self) -> Percent {
  mistake = @expected("a whole percentage such as 25%")
  number = @take_token(:number, "a percentage").text.to_int() else fail mistake
  @require_symbol("%")
  Percent.of(number) else panic("a number token begins with a digit")
}

fn Parser.time(edit self) -> Time {
  var time = Time { at: @peek().at, terms: [] }, is_subtracted = false
  loop {
    time.terms.push(Term { is_subtracted, amount: @amount() })
    is_subtracted = @eat("-")
    if not is_subtracted and not @eat("+") { return time }
  }
}

fn Parser.amount(edit self) -> Amount {
  if not @eat("length") { return :millis(@millis()) }

  @require_symbol("(")
  name = @name()
  @require_symbol(")")
  :length_of(name)
}

fn Parser.millis(edit self) -> Millis {
  token = @take_token(:number, "a time")
  millis.parse(token.text) catch bad { fail Problem { at: token.at, message: bad.message } }
}

fn Parser.name(edit self) -> Name {
  token = @take_token(:word, "a name")
  if keywords.has(token.text) {
    fail Problem { at: token.at, message: "expected a name, but `{token.text}` is a keyword" }
  }

  Name { at: token.at, text: token.text }
}

// Nothing consumes the `end` token, so there's always one to look at.
fn Parser.peek(self) -> read Token { @tokens[@position] }

// Consumes this keyword or symbol if it's next, and returns whether it did.
fn Parser.eat(edit self, text: Str) -> Bool {
  is_next = @peek().kind is :word | :symbol and @peek().text == text
  if is_next { @position += 1 }
  is_next
}

fn Parser.require_symbol(edit self, symbol: Str) {
  if not @eat(symbol) { fail @expected("`{symbol}`") }
}

fn Parser.take_token(edit self, kind: Kind, description: Str) -> Token {
  token = copy @peek()
  if token.kind != kind { fail @expected(description) }
  @position += 1
  token
}

fn Parser.expected(self, description: Str) -> Problem {
  token = @peek()
  found = match token.kind {
    :word | :number | :symbol => "`{token.text}`"
    :quoted => "\"{token.text}\""
    :end => "the end of the script"
  }

  Problem { at: token.at, message: "expected {description}, but found {found}" }
}
