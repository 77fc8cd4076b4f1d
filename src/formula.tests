import random
import ./format { binary64 }
import ./rounding { divide_by_zero, inexact }

fn run(left: Str, right: Str, values: [F64; 3]) -> Outcomes {
  inputs = [values[0].bits(), values[1].bits(), values[2].bits()]
  parse(left, right).evaluate(Arithmetic { format: binary64 }, inputs)
}

// The first formula makes the inputs x, y and z, in that order.
fn value_of(text: Str, values: [F64; 3] = [8.0, 4.0, 2.0]) -> F64 {
  F64.from_bits(run("x + y + z", text, values).right.bits)
}

test "formulas are grouped as in C" {
  expect value_of("x - y - z") == 2.0
  expect value_of("x / y / z") == 1.0
  expect value_of("x + y * z") == 16.0
  expect value_of(" ( x+y )*z ") == 24.0
  expect value_of("-x + +y - -z") == -2.0
  expect value_of("fma(x, y, -z)") == 30.0
  expect value_of("sqrt(fabs(-y)) + abs(z)") == 4.0
  expect value_of("1e+1-5e-1") == 9.5
  expect value_of("0x1e-1") == 29.0
  expect value_of("0x1p-1*x") == 4.0
  expect value_of("1/2") == 0.5
}

test "copysign gives its first operand the sign of its second" {
  expect value_of("copysign(3, -2)") == -3.0
  expect value_of("copysign(3, -0)") == -3.0
  expect value_of("copysign(-3, 0)") == 3.0
  expect value_of("-copysign(x + y, z - y) * z") == 24.0
  expect value_of("copysign(copysign(x, -y), -inf)") == -8.0
  expect value_of("copysign(3, -nan)") == -3.0
  expect value_of("copysign(3, copysign(nan, -1))") == -3.0
  expect value_of("copysign(3, abs(-nan))") == 3.0
}

test "a NaN that an operation computes is positive" {
  nan = each("0 / 0", "-inf * 0", "sqrt(-1)", "-nan + 1", "1 - nan", "fma(-nan, 1, -nan)")
  expect value_of("copysign(3, {nan})") == 3.0
}

type Tree =
  | x
  | y
  | z
  | tenth
  | negate(Tree)
  | sqrt(Tree)
  | add(Tree, Tree)
  | subtract(Tree, Tree)
  | multiply(Tree, Tree)
  | divide(Tree, Tree)
  | fma(Tree, Tree, Tree)

fn Tree.source(self) -> Text {
  match self {
    :x => "x"
    :y => "y"
    :z => "z"
    :tenth => "0.1"
    :negate(a) => "- {a.source()}"
    :sqrt(a) => "sqrt({a.source()})"
    :add(a, b) => "({a.source()} + {b.source()})"
    :subtract(a, b) => "({a.source()} - {b.source()})"
    :multiply(a, b) => "({a.source()} * {b.source()})"
    :divide(a, b) => "({a.source()} / {b.source()})"
    :fma(a, b, c) => "fma({a.source()}, {b.source()}, {c.source()})"
  }
}

fn Tree.value(self, at: [F64; 3]) -> F64 {
  match self {
    :x => at[0]
    :y => at[1]
    :z => at[2]
    :tenth => 0.1
    :negate(a) => -a.value(at)
    :sqrt(a) => a.value(at).sqrt()
    :add(a, b) => a.value(at) + b.value(at)
    :subtract(a, b) => a.value(at) - b.value(at)
    :multiply(a, b) => a.value(at) * b.value(at)
    :divide(a, b) => a.value(at) / b.value(at)
    :fma(a, b, c) => a.value(at).mul_add(b.value(at), c.value(at))
  }
}

test "any formula gives what the processor gives" (tree: Tree, values: [F64; 3]) {
  expect value_of(tree.source(), values).bits() == tree.value(values).bits()
}

test "each formula gets the flags of its own steps, even those that they share" {
  outcomes = run("x / 3 + 1 / y", "x / 3 * 0", [1.0, 0.0, 0.0])
  expect outcomes.left.flags == inexact | divide_by_zero
  expect outcomes.right.flags == inexact
}

test "copysign has both operands' flags, and none of its own" {
  expect run("copysign(1 / 3, 1 / 0)", "0", [0.0; 3]).left.flags == inexact | divide_by_zero

  snan = binary64.infinity() + 1
  outcomes = parse("copysign(x, -1)", "copysign(1, -x)")
    .evaluate(Arithmetic { format: binary64 }, [snan, 0, 0])
  expect outcomes.left == Outcome { bits: binary64.sign_bit() + snan }
  expect outcomes.right == Outcome { bits: (-1.0).bits() }
}

fn uses_open_sign(text: Str) -> Bool {
  parse("x", text).uses_open_sign(Arithmetic { format: binary64 }, [(-1.0).bits(), 0, 0])
}

test uses_open_sign {
  "copysign(1, sqrt(x))"              => true
  "copysign(0, -(nan * 1))"           => true
  "copysign(1, copysign(nan, 0 / 0))" => true
  "abs(2 + copysign(1, 0 / 0))"       => true
  "sqrt(x) + -(0 / 0)"                => false
  "copysign(1, x * 2)"                => false
  "copysign(1, -nan)"                 => false
  "copysign(1, abs(0 / 0))"           => false
  "copysign(1, copysign(0 / 0, x))"   => false
  "copysign(nan, 0 / 0) + 1"          => false
  "abs(copysign(1, 0 / 0))"           => false
}

test "a constant raises no flags" { expect run("0.1", "1e999", [0.0; 3]).right.flags == 0 }

expect parse("b * a", "e - a").input_names == ["b", "a", "e"]

fn complaint(text: Str) -> Text {
  _ = parse("x + y", text) catch e { return "{e.side} {e.column}: {e.message}" }
  "accepted"
}

test complaint {
  ""                  => "right 1: expected a number, a name or ("
  "x +"               => "right 4: expected a number, a name or ("
  "x y"               => "right 3: expected +, -, * or /"
  "x × y"             => "right 3: expected +, -, * or /"
  "(x"                => "right 3: expected `)`"
  "fma(x, y)"         => "right 9: expected `,`"
  "sqrt x"            => "right 6: expected `(`"
  "1 + sin(x)"        => "right 5: sin isn't a function: there are abs, copysign, sqrt and fma"
  "copysign(x)"       => "right 11: expected `,`"
  "copysign(x, y, z)" => "right 14: expected `)`"
  "copysign + 1"      => "right 10: expected `(`"
  "copysignf(x, y)"   => "right 1: copysignf isn't a function: there are abs, copysign, sqrt and fma"
  "2x"                => "right 1: can't read the number 2x"
  "z + w"             => "right 5: w would be a fourth input"
}

// A column counts characters, and an exponent's sign is a sign too.
expect complaint("x × y--").starts_with("right 6: `--`")
expect complaint("1e--5").starts_with("right 3: `--`")

expect complaint("(".repeat(100_000)).ends_with("nested too deeply")

test "no text makes the parser panic" (text: Text) { expect complaint(text).size > 0 }

// C takes the longest token that it can, so two like signs that touch are one operator.
test "any run of signs is read as C reads it, or refused" {
  // Each place comes with its values for an even and an odd number of minus signs.
  (before, after, even, odd) = each(
    ("", "x", 8.0, -8.0),
    ("x", "y", 12.0, 4.0),
    ("x*", "y", 32.0, -32.0),
    ("(x)", "(y)", 12.0, 4.0),
    ("fma(x,y,", "z)", 34.0, 30.0),
    ("1e+1", ".5", 10.5, 9.5),
  )
  length = each(1..=5)
  for choice in 0..3.pow(length) {
    run = List.filled_by(length, i => ["+", "-", " "][choice / 3.pow(i) % 3]).join("")
    text = "{before}{run}{after}"
    if ["++", "--"].filter_map(pair => run.find_bytes(pair)).min() is some(at) {
      expect complaint(text).starts_with("right {before.size + at + 1}: `{run[at..at + 2]}`")
    } else if not run.is_blank() {
      expect value_of(text) == if run.count("-") % 2 == 0 { even } else { odd }
    }
  }
}

test "a pair of like signs is refused wherever it's put" (tree: Tree, is_plus: Bool, place: u16) {
  text = tree.source()
  pair = if is_plus { "++" } else { "--" }
  at = place % (text.size + 1)
  expect complaint("{text[..at]} {pair}{text[at..]}").starts_with("right {at + 2}: `{pair}`")
}

fn in_any_case(word: Str, edit rng: random.Rng) -> Text {
  var text = ""
  for byte in word.bytes {
    text.push_char(Char(if rng.chance(0.5) { byte.upper_ascii() } else { byte.lower_ascii() }))
  }

  text
}

test "any name is a constant, refused or an input, as README.md says" (seed: u32) {
  var rng = random.new(seed)
  prefixes = ["M_", "FLT_", "DBL_", "LDBL_", "HUGE_VAL"]
  stem = (prefixes[..] + ["INFINITY", "SNAN", "M", "FLT", "HUGE_", "PI"])[rng.below(11)]
  head = if rng.chance(0.2) { ["_", "a", "X"][rng.below(3)] } else { "" }
  tail = if rng.chance(0.5) { ["F", "L", "PI", "MAX", "2_SQRTPI", "x"][rng.below(6)] } else { "" }
  name = "{head}{if rng.chance(0.5) { in_any_case(stem, edit rng) } else { "{stem}" }}{tail}"
  (before, after) = [("", ""), ("x * -", " + y"), ("fma(x, y,", ")")][rng.below(3)]
  text = "{before}{name}{after}"

  if name.upper_ascii() == "INFINITY" {
    expect value_of(text) == value_of("{before}inf{after}")
  } else if name.upper_ascii() == "SNAN" or prefixes.any(prefix => name.starts_with(prefix)) {
    expect complaint(text).starts_with("right {before.size + 1}: {name} ")
    expect complaint(text).ends_with("rename the input")
  } else {
    expect parse("x + y", text).input_names == ["x", "y", name]
  }
}

const c_types: List<Text> = [
  "float", "double", "int", "long", "short", "char", "signed", "unsigned",
]

test "a C type's name is refused wherever it stands, and names like it are inputs" (
  tree: Tree,
  seed: u32,
) {
  var rng = random.new(seed)
  text = "{tree.source()} + z".replace("y", "x")
  at = text.find('z') else return
  for name in c_types {
    (before, after) = [
      ("", ""),
      ("(", ")-x"),
      ("(", ")+1"),
      ("(", ") x"),
      ("( ", " int)x"),
      ("", "(x)"),
      ("(x ", ")x"),
      ("sqrt ", ""),
    ][rng.below(8)]
    message = complaint("{text[..at]}{before}{name}{after}{text[at + 1..]}")
    expect message.starts_with("right {at + before.size + 1}: {name} ")
    expect message.contains("casts aren't supported")

    other = ["{name}d", "_{name}", "{name}32", in_any_case(name, edit rng)][rng.below(4)]
    if other != name {
      expect parse("x", text.replace("z", other)).input_names == ["x", other]
    }
  }
}

test "nothing that the report prints as a value is read as an input" (x: F64, is_special: Bool) {
  bits = if is_special { x.bits() | binary64.infinity() } else { x.bits() }
  for text in [numeral.decimal(binary64, bits), numeral.hexadecimal(binary64, bits)] {
    rewrite = parse(text, "0") catch _ { continue }
    expect rewrite.input_names.is_empty()
  }
}
