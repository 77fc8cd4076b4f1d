import random
import ./check { Settings }
import ./report { report_lines }
import ./tiny { e2m1 }

fn mentions_c(left: Str, right: Str) -> Bool {
  settings = Settings { formats: [e2m1], exhaust_bits: 4, draws: 0 }
  lines = report_lines(formula.parse(left, right), settings)
  expect lines[2..].all(line => not line.contains("unlike in C"))
  lines[1] == "Every number is a float here, unlike in C: 1 / 2 is 0.5, and -0 is -0.0."
}

fn is_pointed_out(source: Str) -> Bool { mentions_c(source, "1") }

test is_pointed_out {
  "(1 + 2) / -3"           => true
  "0x1e / 2"               => true
  "-(0)"                   => true
  "1 / 2 * x + 1 / 3 - -0" => true
  "4 / 2"                  => true
  "1 / 0"                  => true
  "-(2 * 3 - 0x6)"         => true
  "-(0x10000000000000000 - 18446744073709551616)" => true
  "-(0x10000000000000001 - 18446744073709551616)" => false
  "-(4294967296 * 4294967296 * 4294967296 * 4294967296)" => false
  "x * 1 / 2"              => false
  "1e0 / 2"                => false
  "x - 0"                  => false
  "0 - 0"                  => false
  "abs(1) / 2"             => false
  "0 * -1"                 => false
}

// Part of a formula as C sees it. It has an `integer` value if its type is int.
data Expression { source: Text, integer: Int? = none, needs_note: Bool = false }

fn any_operand(edit rng: random.Rng) -> Expression {
  n = rng.below(3)
  if rng.chance(0.75) {
    (source, value) =
      [("{n}", n), ("0{n}", n), ("0x{n}", n), ("0X{n}E", 16 * n + 14), ("30", 30)][rng.below(5)]
    return Expression { source, integer: value }
  }

  floats: List<Text> = [
    "x",
    "inf",
    "NAN",
    "{n}.",
    ".{n}",
    "{n}.0",
    "{n}e0",
    "{n}E1",
    "0x{n}p0",
    "0X{n}P1",
    "0x{n}.0",
  ]
  Expression { source: floats[rng.below(floats.size)] }
}

fn any_expression(depth: Int, edit rng: random.Rng) -> Expression {
  if depth == 0 { return any_operand(edit rng) }

  a = any_expression(depth - 1, edit rng)
  b = any_expression(rng.below(depth), edit rng)
  needs_note = a.needs_note or b.needs_note
  match rng.below(8) {
    0 => Expression { ..a, source: "+ {a.source}" }
    1 | 2 => Expression {
      source: "- {a.source}",
      integer: a.integer.map(n => -n),
      needs_note: a.needs_note or a.integer == 0,
    }
    3 => Expression { source: "copysign({a.source}, {b.source})", needs_note }
    else => {
      symbol = ["+", "-", "*", "/"][rng.below(4)]
      (left, right) = if rng.chance(0.5) { (a, b) } else { (b, a) }
      source = "({left.source} {symbol} {right.source})"
      (some(m), some(n)) = (left.integer, right.integer)
        else return Expression { source, needs_note }

      match symbol {
        "+" => Expression { source, integer: m + n, needs_note }
        "-" => Expression { source, integer: m - n, needs_note }
        "*" => Expression { source, integer: m * n, needs_note }
        else => Expression { source, needs_note: true }
      }
    }
  }
}

test "the line on C is there just if a formula divides integers or negates an integer zero" (
  seed: u32,
) {
  var rng = random.new(seed)
  for _ in 0..10 {
    left = any_expression(rng.below(4), edit rng)
    right = any_expression(rng.below(4), edit rng)
    expect (left, right, mentions_c(left.source, right.source))
      == (left, right, left.needs_note or right.needs_note)
  }
}
