// Two formulas, parsed into one list of steps.
import scan { Scanner }
import ./arithmetic { Arithmetic, Operation }
import ./format { Bits, Format }
import ./ieee { is_pattern }
import ./numeral { Constant }
import ./rounding { Flags, Outcome }

pub const max_inputs = 3

// A value for each input, in order. Those that the formulas don't have are 0.
pub type Inputs = [Bits; max_inputs]

// An operand is the position of an earlier step. An operation that takes fewer than three repeats
// its last.
pub type Step =
  | input(Size)
  | constant(text: Text, value: Constant)
  | apply(operation: Operation, operands: [Size; 3])

// A sweep only varies the inputs that have names, so any other would stay 0 and never be tried.
pub spec fn Step.is_named(self, input_count: Int) -> Bool {
  if self is :input(index) { index < input_count } else { true }
}

pub spec fn Step.repeats_last(self) -> Bool {
  if self is :apply(operation, [_, b, c]) { operation.arity == 3 or b == c } else { true }
}

// A step that appears twice is stored once. That can't change a result, or a flag.
pub type Rewrite {
  pub readonly input_names: List<Text>,
  pub readonly steps: List<Step>,
  pub readonly left: Size,
  pub readonly right: Size,
}
  claim @input_names.size <= max_inputs
  claim every step in @steps { step.repeats_last() and step.is_named(@input_names.size) }

pub data Outcomes { left: Outcome, right: Outcome }

pub type Side = left | right
pub data SyntaxError { side: Side, column: Int, message: Text }

pub fn parse(left_text: Str, right_text: Str) -> Rewrite {
  var parser = Parser {}
  left = parser.formula(:left, left_text)
  right = parser.formula(:right, right_text)
  Rewrite { input_names: parser.input_names, steps: parser.steps, left, right }
}

// What IEEE 754 makes of the part of a formula that ends with this step. Each operation is rounded
// by itself, and the flags are all that any of them raises.
pub spec fn Rewrite.meaning(
  self,
  arithmetic: Arithmetic,
  inputs: Inputs,
  position: Int,
) -> Outcome {
  decreases position

  match @steps.get(position) {
    some(:input(i)) if i < max_inputs => Outcome { bits: inputs[i] }
    some(:constant(_, value)) => Outcome {
      bits: ieee.answer(arithmetic.format, :nearest, value.number()).outcome().bits,
    }
    some(:apply(operation, [a, b, c])) if a < position and b < position and c < position => {
      arithmetic.meaning(
        operation,
        @meaning(arithmetic, inputs, a),
        @meaning(arithmetic, inputs, b),
        @meaning(arithmetic, inputs, c),
      )
    }
    else => Outcome { bits: 0 }  // The parser makes no such step.
  }
}

pub spec fn Rewrite.meanings(self, arithmetic: Arithmetic, inputs: Inputs) -> Outcomes {
  Outcomes {
    left: @meaning(arithmetic, inputs, @left),
    right: @meaning(arithmetic, inputs, @right),
  }
}

pub spec fn are_patterns(format: Format, inputs: Inputs) -> Bool {
  is_pattern(format, inputs[0]) and is_pattern(format, inputs[1]) and is_pattern(format, inputs[2])
}

// Runs both formulas a step at a time.
pub fn Rewrite.evaluate(self, arithmetic: Arithmetic, inputs: Inputs) -> Outcomes {
  spec are_valid = are_patterns(arithmetic.format, inputs)
  claim if are_valid { result == @meanings(arithmetic, inputs) }

  var results = List<Outcome>()
  results.reserve(@steps.size)
  for position, step in @steps {
    invariant results.size == position
    invariant if are_valid {
      every i in 0..position {
        @meaning(arithmetic, inputs, i) == results[i]
          and is_pattern(arithmetic.format, results[i].bits)
      }
    }

    results.push(step.outcome(arithmetic, inputs, results))
  }

  Outcomes { left: results[@left], right: results[@right] }
}

// A step has its operands' flags too, so a formula's flags are all that any of its steps raises.
pub fn Step.outcome(self, arithmetic: Arithmetic, inputs: Inputs, earlier: [Outcome]) -> Outcome {
  match self {
    :input(index) => Outcome { bits: inputs[index] }
    :constant(_, value) => Outcome { bits: value.in_format(arithmetic.format).bits }
    :apply(operation, [a, b, c]) => {
      own = arithmetic.apply(operation, earlier[a].bits, earlier[b].bits, earlier[c].bits)
      inherited: Flags = earlier[a].flags | earlier[b].flags | earlier[c].flags
      Outcome { bits: own.bits, flags: own.flags | inherited }
    }
  }
}

// IEEE 754 leaves the sign of a computed NaN open. Says whether, on these inputs, such a sign is
// copied to a number that's then computed with, or that's a formula's result.
pub fn Rewrite.uses_open_sign(self, arithmetic: Arithmetic, inputs: Inputs) -> Bool {
  var results = List<Outcome>(), is_open = List<Bool>(), is_open_number = List<Bool>()
  for position, step in @steps {
    results.push(step.outcome(arithmetic, inputs, results))
    is_nan = arithmetic.format.is_nan(results[position].bits)
    is_open.push(match step {
      :input(_) | :constant(_, _) | :apply(:abs, _) => false
      :apply(:negate, [a, _, _]) => is_open[a]
      :apply(:copysign, [_, b, _]) => is_open[b]
      :apply(_, operands) if operands.any(operand => is_open_number[operand]) => return true
      :apply(_, _) => is_nan
    })

    is_open_number.push(is_open[position] and not is_nan)
  }

  is_open_number[@left] or is_open_number[@right]
}

// Step `to` gets its sign from step `from`, by way of copysign. An input uses an open sign if
// `from` computes a NaN there, and `to` isn't one.
pub data SignCopy { from: Size, to: Size }

// Returns the copies that are then computed with, or that are a formula's result. These let a whole
// row answer `uses_open_sign` from its NaNs.
pub fn Rewrite.sign_copies(self) -> List<SignCopy> {
  // For each step, the computation that its sign comes from, and whether copysign brought it.
  var origins = List<(Size, Bool)?>(), used: List<Size> = [@left, @right]
  for position, step in @steps {
    origins.push(match step {
      :input(_) | :constant(_, _) | :apply(:abs, _) => none
      :apply(:negate, [a, _, _]) => origins[a]
      :apply(:copysign, [_, b, _]) => origins[b].map(((from, _)) => (from, true))
      :apply(_, operands) => {
        used.extend(operands)
        (position, false)
      }
    })
  }

  Set.of(used).filter_map(to => {
    if origins[to] is some((from, true)) { SignCopy { from, to } } else { none }
  })
}

const word_bytes = ascii_set_where(c => c is 'a'..='z' | 'A'..='Z' | '0'..='9' | '_' | '.')

table function_named(name: Str) -> Operation? {
  "abs" or "fabs" => :abs
  "copysign"      => :copysign
  "sqrt"          => :sqrt
  "fma"           => :fma
  else            => none
}

// The macros of <math.h> and <float.h> that a formula is likeliest to have begin with these.
const macro_prefixes: List<Text> = ["M_", "FLT_", "DBL_", "LDBL_", "HUGE_VAL"]

const type_names: List<Text> = [
  "float", "double", "int", "long", "short", "char", "signed", "unsigned",
]

const cast_objection =
  "is a C type, and casts aren't supported: leave the cast out, or rename the input"

// Says why a name can't be an input's, if it already stands for a value or a type.
fn objection_to(name: Str) -> Str? {
  if type_names.has(name) { return cast_objection }
  if macro_prefixes.any(prefix => name.starts_with(prefix)) {
    return "looks like a C macro: write its value as a number, or rename the input"
  }

  if name.equals_no_case_ascii("snan") {
    return "is how the report prints a signaling NaN: rename the input"
  }

  none
}

// A type's name can also stand where no operand could, as in `(volatile float)x`.
fn message_for(text: Str, error: scan.ParseError) -> Text {
  word = text[error.offset..text.skip(error.offset, word_bytes)]
  if type_names.has(word) { "{word} {cast_objection}" } else { error.message }
}

// This looks at the whole text, since signs are read in several places, and one at a time.
fn refuse_doubled_signs(input: Scanner) {
  at = ["++", "--"].filter_map(pair => input.text.find_bytes(pair)).min() else return
  pair = input.text[at..at + 2]
  fail input.error_at(
    at,
    "`{pair}` changes a variable in C: for two signs, put a space between them",
  )
}

// Each method reads one rule of C's grammar, and returns the step that computes it.
type Parser { input_names: List<Text> = [], steps: List<Step> = [] }
  claim @input_names.size <= max_inputs
  claim every step in @steps { step.repeats_last() and step.is_named(@input_names.size) }

fn Parser.formula(edit self, side: Side, text: Str) -> Size {
  var input = scan.new(text)
  {
    refuse_doubled_signs(input)
    root = @sum(edit input)
    if input.skip_to_token() is not none { fail input.error("expected +, -, * or /") }
    root
  } catch e {
    fail match e {
      scan.ParseError(error) => SyntaxError {
        side,
        column: text[..error.offset].char_count() + 1,
        message: message_for(text, error),
      }
      TooDeep(_) => SyntaxError { side, column: input.offset() + 1, message: "nested too deeply" }
    }
  }
}

fn Parser.sum(edit self, edit input: Scanner) -> Size {
  var total = @product(edit input)
  loop {
    operation: Operation = if input.eat_token("+") {
      :add
    } else if input.eat_token("-") {
      :subtract
    } else {
      return total
    }

    term = @product(edit input)
    total = @apply(operation, [total, term])
  }
}

fn Parser.product(edit self, edit input: Scanner) -> Size {
  var total = @factor(edit input)
  loop {
    operation: Operation = if input.eat_token("*") {
      :multiply
    } else if input.eat_token("/") {
      :divide
    } else {
      return total
    }

    factor = @factor(edit input)
    total = @apply(operation, [total, factor])
  }
}

fn Parser.factor(edit self, edit input: Scanner) -> Size {
  max_depth 1000  // This only keeps the stack from overflowing.

  if input.eat_token("+") { return @factor(edit input) }
  if input.eat_token("-") {
    operand = @factor(edit input)
    return @apply(:negate, [operand])
  }

  if input.eat_token("(") {
    inner = @sum(edit input)
    input.expect_token(")")
    return inner
  }

  _ = input.skip_to_token()
  start = input.offset()
  word = read_word(edit input)
  if word.is_empty() { fail input.error("expected a number, a name or (") }
  if numeral.parse(word) is some(value) { return @add(:constant(word, value)) }
  if word[0].is_digit() or word[0] == '.' {
    fail input.error_at(start, "can't read the number {word}")
  }

  if objection_to(word) is some(reason) { fail input.error_at(start, "{word} {reason}") }
  if function_named(word) is some(operation) { return @call(operation, edit input) }
  if input.eat_token("(") {
    fail input.error_at(start, "{word} isn't a function: there are abs, copysign, sqrt and fma")
  }

  index = @input_names.find(word) else @input_names.size
  if index >= max_inputs { fail input.error_at(start, "{word} would be a fourth input") }
  @input_names.push_unique(word)
  @add(:input(index))
}

fn Parser.call(edit self, operation: Operation, edit input: Scanner) -> Size {
  var operands = List<Size>()
  for i in 0..operation.arity {
    input.expect_token(if i == 0 { "(" } else { "," })
    operands.push(@sum(edit input))
  }

  input.expect_token(")")
  @apply(operation, operands)
}

// Reads a name or a number. A sign is part of a number if it follows the exponent's letter.
fn read_word(edit input: Scanner) -> Text {
  start = input.offset()
  head = input.eat_while(word_bytes).lower_ascii()
  is_number = head.get(0) is some(first) and (first.is_digit() or first == '.')
  exponent_letter = if head.starts_with("0x") { "p" } else { "e" }
  if is_number and head.ends_with(exponent_letter) and (input.eat("+") or input.eat("-")) {
    input.skip_while(word_bytes)
  }

  input.text_since(start)
}

fn Parser.apply(edit self, operation: Operation, operands: [Size]) -> Size {
  proved require operands.size == operation.arity

  last = operands.size - 1
  @add(:apply(operation, [operands[0], operands[min(1, last)], operands[last]]))
}

fn Parser.add(edit self, take step: Step) -> Size {
  proved require step.repeats_last(), step.is_named(@input_names.size)

  if @steps.find(step) is some(position) { return position }
  @steps.push(step)
  @steps.size - 1
}
