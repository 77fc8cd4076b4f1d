import ./format { binary64 }
import ./rounding { divide_by_zero, inexact }

fn run(left: Str, right: Str, values: [F64; 3]) -> Outcomes {
  inputs = [values[0].bits(), values[1].bits(), values[2].bits()]
  parse(left, right).evaluate(Arithmetic { format: binary64 }, inputs)
}

// The first formula makes the inputs x, y and z, in that order.
fn value_of(text: Str, values: [F64; 3] = [8.0, 4.0, 2.0]) -> F64 {
  F64.from_bits(run("x + y + z", text, values).right.bits)
}

test "formulas are grouped as in C" {
  expect value_of("x - y - z") == 2.0
  expect value_of("x / y / z") == 1.0
  expect value_of("x + y * z") == 16.0
  expect value_of(" ( x+y )*z ") == 24.0
  expect value_of("-x + +y - -z") == -2.0
  expect value_of("fma(x, y, -z)") == 30.0
  expect value_of("sqrt(fabs(-y)) + abs(z)") == 4.0
  expect value_of("1e+1-5e-1") == 9.5
  expect value_of("0x1e-1") == 29.0
  expect value_of("0x1p-1*x") == 4.0
  expect value_of("1/2") == 0.5
}

test "copysign gives its first operand the sign of its second" {
  expect value_of("copysign(3, -2)") == -3.0
  expect value_of("copysign(3, -0)") == -3.0
  expect value_of("copysign(-3, 0)") == 3.0
  expect value_of("-copysign(x + y, z - y) * z") == 24.0
  expect value_of("copysign(copysign(x, -y), -inf)") == -8.0
  expect value_of("copysign(3, -nan)") == -3.0
  expect value_of("copysign(3, copysign(nan, -1))") == -3.0
  expect value_of("copysign(3, abs(-nan))") == 3.0
}

test "a NaN that an operation computes is positive" {
  nan = each("0 / 0", "-inf * 0", "sqrt(-1)", "-nan + 1", "1 - nan", "fma(-nan, 1, -nan)")
  expect value_of("copysign(3, {nan})") == 3.0
}

type Tree =
  | x
  | y
  | z
  | tenth
  | negate(Tree)
  | sqrt(Tree)
  | add(Tree, Tree)
  | subtract(Tree, Tree)
  | multiply(Tree, Tree)
  | divide(Tree, Tree)
  | fma(Tree, Tree, Tree)

fn Tree.source(self) -> Text {
  match self {
    :x => "x"
    :y => "y"
    :z => "z"
    :tenth => "0.1"
    :negate(a) => "- {a.source()}"
    :sqrt(a) => "sqrt({a.source()})"
    :add(a, b) => "({a.source()} + {b.source()})"
    :subtract(a, b) => "({a.source()} - {b.source()})"
    :multiply(a, b) => "({a.source()} * {b.source()})"
    :divide(a, b) => "({a.source()} / {b.source()})"
    :fma(a, b, c) => "fma({a.source()}, {b.source()}, {c.source()})"
  }
}

fn Tree.value(self, at: [F64; 3]) -> F64 {
  match self {
    :x => at[0]
    :y => at[1]
    :z => at[2]
    :tenth => 0.1
    :negate(a) => -a.value(at)
    :sqrt(a) => a.value(at).sqrt()
    :add(a, b) => a.value(at) + b.value(at)
    :subtract(a, b) => a.value(at) - b.value(at)
    :multiply(a, b) => a.value(at) * b.value(at)
    :divide(a, b) => a.value(at) / b.value(at)
    :fma(a, b, c) => a.value(at).mul_add(b.value(at), c.value(at))
  }
}

test "any formula gives what the processor gives" (tree: Tree, values: [F64; 3]) {
  expect value_of(tree.source(), values).bits() == tree.value(values).bits()
}

test "each formula gets the flags of its own steps, even those that they share" {
  outcomes = run("x / 3 + 1 / y", "x / 3 * 0", [1.0, 0.0, 0.0])
  expect outcomes.left.flags == inexact | divide_by_zero
  expect outcomes.right.flags == inexact
}

test "copysign has both operands' flags, and none of its own" {
  expect run("copysign(1 / 3, 1 / 0)", "0", [0.0; 3]).left.flags == inexact | divide_by_zero

  snan = binary64.infinity() + 1
  outcomes = parse("copysign(x, -1)", "copysign(1, -x)")
    .evaluate(Arithmetic { format: binary64 }, [snan, 0, 0])
  expect outcomes.left == Outcome { bits: binary64.sign_bit() + snan }
  expect outcomes.right == Outcome { bits: (-1.0).bits() }
}

test "a constant raises no flags" { expect run("0.1", "1e999", [0.0; 3]).right.flags == 0 }
