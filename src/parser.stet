// Reads two formulas into one list of steps. This is the only code that makes a Rewrite.
part of formula

import scan { Scanner }

pub type Side = left | right
pub data SyntaxError { side: Side, column: Int, message: Text }

pub fn parse(left_text: Str, right_text: Str) -> Rewrite {
  var parser = Parser {}
  left = parser.formula(:left, left_text)
  right = parser.formula(:right, right_text)
  Rewrite { input_names: parser.input_names, steps: parser.steps, left, right }
}

const word_bytes = ascii_set_where(c => c is 'a'..='z' | 'A'..='Z' | '0'..='9' | '_' | '.')

table function_named(name: Str) -> Operation? {
  "abs" or "fabs" => :abs
  "copysign"      => :copysign
  "sqrt"          => :sqrt
  "fma"           => :fma
  else            => none
}

// The macros of <math.h> and <float.h> that a formula is likeliest to have begin with these.
const macro_prefixes: List<Text> = ["M_", "FLT_", "DBL_", "LDBL_", "HUGE_VAL"]

// Says why a name can't be an input's, if it already stands for a value.
fn objection_to(name: Str) -> Str? {
  if macro_prefixes.any(prefix => name.starts_with(prefix)) {
    return "looks like a C macro: write its value as a number, or rename the input"
  }

  if name.equals_no_case_ascii("snan") {
    return "is how the report prints a signaling NaN: rename the input"
  }

  none
}

const type_names: List<Text> = [
  "float", "double", "int", "long", "short", "char", "signed", "unsigned",
]

// This is asked of the next token wherever one is required, and not only of an operand, since a
// type's name can stand where no operand could, as in `(volatile float)x`.
fn refuse_type_name(edit input: Scanner) {
  _ = input.skip_to_token()
  at = input.offset()
  word = input.text[at..input.text.skip(at, word_bytes)]
  if type_names.has(word) {
    fail input.error_at(
      at,
      "{word} is a C type, and casts aren't supported: leave the cast out, or rename the input",
    )
  }
}

fn expect_symbol(symbol: Str, edit input: Scanner) {
  refuse_type_name(edit input)
  input.expect_token(symbol)
}

// This looks at the whole text, since signs are read in several places, and one at a time.
fn refuse_doubled_signs(input: Scanner) {
  at = ["++", "--"].filter_map(pair => input.text.find_bytes(pair)).min() else return
  pair = input.text[at..at + 2]
  fail input.error_at(
    at,
    "`{pair}` changes a variable in C: for two signs, put a space between them",
  )
}

// Each method reads one rule of C's grammar, and returns the step that computes it.
type Parser { input_names: List<Text> = [], steps: List<Step> = [] }
  claim @input_names.size <= max_inputs
  claim every step in @steps { step.repeats_last() and step.is_named(@input_names.size) }

fn Parser.formula(edit self, side: Side, text: Str) -> Size {
  var input = scan.new(text)
  {
    refuse_doubled_signs(input)
    root = @sum(edit input)
    refuse_type_name(edit input)
    if input.skip_to_token() is not none { fail input.error("expected +, -, * or /") }
    root
  } catch e {
    fail match e {
      scan.ParseError(error) => SyntaxError {
        side,
        column: text[..error.offset].char_count() + 1,
        message: error.message,
      }
      TooDeep(_) => SyntaxError { side, column: input.offset() + 1, message: "nested too deeply" }
    }
  }
}

fn Parser.sum(edit self, edit input: Scanner) -> Size {
  var total = @product(edit input)
  loop {
    operation: Operation = if input.eat_token("+") {
      :add
    } else if input.eat_token("-") {
      :subtract
    } else {
      return total
    }

    term = @product(edit input)
    total = @apply(operation, [total, term])
  }
}

fn Parser.product(edit self, edit input: Scanner) -> Size {
  var total = @factor(edit input)
  loop {
    operation: Operation = if input.eat_token("*") {
      :multiply
    } else if input.eat_token("/") {
      :divide
    } else {
      return total
    }

    factor = @factor(edit input)
    total = @apply(operation, [total, factor])
  }
}

fn Parser.factor(edit self, edit input: Scanner) -> Size {
  max_depth 1000  // This only keeps the stack from overflowing.

  if input.eat_token("+") { return @factor(edit input) }
  if input.eat_token("-") {
    operand = @factor(edit input)
    return @apply(:negate, [operand])
  }

  if input.eat_token("(") {
    inner = @sum(edit input)
    expect_symbol(")", edit input)
    return inner
  }

  _ = input.skip_to_token()
  refuse_type_name(edit input)
  start = input.offset()
  word = read_word(edit input)
  if word.is_empty() { fail input.error("expected a number, a name or (") }
  if numeral.parse(word) is some(value) { return @add(:constant(word, value)) }
  if word[0].is_digit() or word[0] == '.' {
    fail input.error_at(start, "can't read the number {word}")
  }

  if objection_to(word) is some(reason) { fail input.error_at(start, "{word} {reason}") }
  if function_named(word) is some(operation) { return @call(operation, edit input) }
  if input.eat_token("(") {
    fail input.error_at(start, "{word} isn't a function: there are abs, copysign, sqrt and fma")
  }

  index = @input_names.find(word) else @input_names.size
  if index >= max_inputs { fail input.error_at(start, "{word} would be a fourth input") }
  @input_names.push_unique(word)
  @add(:input(index))
}

fn Parser.call(edit self, operation: Operation, edit input: Scanner) -> Size {
  var operands = List<Size>()
  for i in 0..operation.arity {
    expect_symbol(if i == 0 { "(" } else { "," }, edit input)
    operands.push(@sum(edit input))
  }

  expect_symbol(")", edit input)
  @apply(operation, operands)
}

// Reads a name or a number. A sign is part of a number if it follows the exponent's letter.
fn read_word(edit input: Scanner) -> Text {
  start = input.offset()
  head = input.eat_while(word_bytes).lower_ascii()
  is_number = head.get(0) is some(first) and (first.is_digit() or first == '.')
  exponent_letter = if head.starts_with("0x") { "p" } else { "e" }
  if is_number and head.ends_with(exponent_letter) and (input.eat("+") or input.eat("-")) {
    input.skip_while(word_bytes)
  }

  input.text_since(start)
}

fn Parser.apply(edit self, operation: Operation, operands: [Size]) -> Size {
  proved require operands.size == operation.arity

  last = operands.size - 1
  @add(:apply(operation, [operands[0], operands[min(1, last)], operands[last]]))
}

fn Parser.add(edit self, take step: Step) -> Size {
  proved require step.repeats_last(), step.is_named(@input_names.size)

  if @steps.find(step) is some(position) { return position }
  @steps.push(step)
  @steps.size - 1
}
