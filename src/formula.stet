// Two formulas as one list of steps, and what those evaluate to.
part open_signs, parser

import ./arithmetic { Arithmetic, Operation }
import ./format { Bits, Format }
import ./ieee { is_pattern }
import ./numeral { Constant }
import ./rounding { Flags, Outcome }

pub const max_inputs = 3

// A value for each input, in order. Those that the formulas don't have are 0.
pub type Inputs = [Bits; max_inputs]

// An operand is the position of an earlier step. An operation that takes fewer than three repeats
// its last.
pub type Step =
  | input(Size)
  | constant(text: Text, value: Constant)
  | apply(operation: Operation, operands: [Size; 3])

// A sweep only varies the inputs that have names, so any other would stay 0 and never be tried.
pub spec fn Step.is_named(self, input_count: Int) -> Bool {
  if self is :input(index) { index < input_count } else { true }
}

pub spec fn Step.repeats_last(self) -> Bool {
  if self is :apply(operation, [_, b, c]) { operation.arity == 3 or b == c } else { true }
}

// A step that appears twice is stored once. That can't change a result, or a flag.
pub type Rewrite {
  pub readonly input_names: List<Text>,
  pub readonly steps: List<Step>,
  pub readonly left: Size,
  pub readonly right: Size,
}
  claim @input_names.size <= max_inputs
  claim every step in @steps { step.repeats_last() and step.is_named(@input_names.size) }

pub data Outcomes { left: Outcome, right: Outcome }

// What IEEE 754 makes of the part of a formula that ends with this step. Each operation is rounded
// by itself, and the flags are all that any of them raises.
pub spec fn Rewrite.meaning(
  self,
  arithmetic: Arithmetic,
  inputs: Inputs,
  position: Int,
) -> Outcome {
  decreases position

  match @steps.get(position) {
    some(:input(i)) if i < max_inputs => Outcome { bits: inputs[i] }
    some(:constant(_, value)) => Outcome {
      bits: ieee.answer(arithmetic.format, :nearest, value.number()).outcome().bits,
    }
    some(:apply(operation, [a, b, c])) if a < position and b < position and c < position => {
      arithmetic.meaning(
        operation,
        @meaning(arithmetic, inputs, a),
        @meaning(arithmetic, inputs, b),
        @meaning(arithmetic, inputs, c),
      )
    }
    else => Outcome { bits: 0 }  // The parser makes no such step.
  }
}

pub spec fn Rewrite.meanings(self, arithmetic: Arithmetic, inputs: Inputs) -> Outcomes {
  Outcomes {
    left: @meaning(arithmetic, inputs, @left),
    right: @meaning(arithmetic, inputs, @right),
  }
}

pub spec fn are_patterns(format: Format, inputs: Inputs) -> Bool {
  is_pattern(format, inputs[0]) and is_pattern(format, inputs[1]) and is_pattern(format, inputs[2])
}

// Runs both formulas a step at a time.
pub fn Rewrite.evaluate(self, arithmetic: Arithmetic, inputs: Inputs) -> Outcomes {
  spec are_valid = are_patterns(arithmetic.format, inputs)
  claim if are_valid { result == @meanings(arithmetic, inputs) }

  var results = List<Outcome>()
  results.reserve(@steps.size)
  for position, step in @steps {
    invariant results.size == position
    invariant if are_valid {
      every i in 0..position {
        @meaning(arithmetic, inputs, i) == results[i]
          and is_pattern(arithmetic.format, results[i].bits)
      }
    }

    results.push(step.outcome(arithmetic, inputs, results))
  }

  Outcomes { left: results[@left], right: results[@right] }
}

// A step has its operands' flags too, so a formula's flags are all that any of its steps raises.
pub fn Step.outcome(self, arithmetic: Arithmetic, inputs: Inputs, earlier: [Outcome]) -> Outcome {
  match self {
    :input(index) => Outcome { bits: inputs[index] }
    :constant(_, value) => Outcome { bits: value.in_format(arithmetic.format).bits }
    :apply(operation, [a, b, c]) => {
      own = arithmetic.apply(operation, earlier[a].bits, earlier[b].bits, earlier[c].bits)
      inherited: Flags = earlier[a].flags | earlier[b].flags | earlier[c].flags
      Outcome { bits: own.bits, flags: own.flags | inherited }
    }
  }
}
