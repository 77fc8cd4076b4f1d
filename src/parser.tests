import random
import ./format { binary64 }

expect parse("b * a", "e - a").input_names == ["b", "a", "e"]

fn complaint(text: Str) -> Text {
  _ = parse("x + y", text) catch e { return "{e.side} {e.column}: {e.message}" }
  "accepted"
}

test complaint {
  ""                  => "right 1: expected a number, a name or ("
  "x +"               => "right 4: expected a number, a name or ("
  "x y"               => "right 3: expected +, -, * or /"
  "x × y"             => "right 3: expected +, -, * or /"
  "(x"                => "right 3: expected `)`"
  "fma(x, y)"         => "right 9: expected `,`"
  "sqrt x"            => "right 6: expected `(`"
  "1 + sin(x)"        => "right 5: sin isn't a function: there are abs, copysign, sqrt and fma"
  "copysign(x)"       => "right 11: expected `,`"
  "copysign(x, y, z)" => "right 14: expected `)`"
  "copysign + 1"      => "right 10: expected `(`"
  "copysignf(x, y)"   => "right 1: copysignf isn't a function: there are abs, copysign, sqrt and fma"
  "2x"                => "right 1: can't read the number 2x"
  "z + w"             => "right 5: w would be a fourth input"
}

// A type's name is refused at the end of a formula too, but not ahead of an earlier mistake.
expect complaint("x int").starts_with("right 3: int is a C type")
expect complaint("x + ) int") == "right 5: expected a number, a name or ("

// A column counts characters, and an exponent's sign is a sign too.
expect complaint("x × y--").starts_with("right 6: `--`")
expect complaint("1e--5").starts_with("right 3: `--`")

expect complaint("(".repeat(100_000)).ends_with("nested too deeply")

test "no text makes the parser panic" (text: Text) { expect complaint(text).size > 0 }

// C takes the longest token that it can, so two like signs that touch are one operator.
test "any run of signs is read as C reads it, or refused" {
  // Each place comes with its values for an even and an odd number of minus signs.
  (before, after, even, odd) = each(
    ("", "x", 8.0, -8.0),
    ("x", "y", 12.0, 4.0),
    ("x*", "y", 32.0, -32.0),
    ("(x)", "(y)", 12.0, 4.0),
    ("fma(x,y,", "z)", 34.0, 30.0),
    ("1e+1", ".5", 10.5, 9.5),
  )
  length = each(1..=5)
  for choice in 0..3.pow(length) {
    run = List.filled_by(length, i => ["+", "-", " "][choice / 3.pow(i) % 3]).join("")
    text = "{before}{run}{after}"
    if ["++", "--"].filter_map(pair => run.find_bytes(pair)).min() is some(at) {
      expect complaint(text).starts_with("right {before.size + at + 1}: `{run[at..at + 2]}`")
    } else if not run.is_blank() {
      expect value_of(text) == if run.count("-") % 2 == 0 { even } else { odd }
    }
  }
}

test "a pair of like signs is refused wherever it's put" (tree: Tree, is_plus: Bool, place: u16) {
  text = tree.source()
  pair = if is_plus { "++" } else { "--" }
  at = place % (text.size + 1)
  expect complaint("{text[..at]} {pair}{text[at..]}").starts_with("right {at + 2}: `{pair}`")
}

fn in_any_case(word: Str, edit rng: random.Rng) -> Text {
  var text = ""
  for byte in word.bytes {
    text.push_char(Char(if rng.chance(0.5) { byte.upper_ascii() } else { byte.lower_ascii() }))
  }

  text
}

test "any name is a constant, refused or an input, as README.md says" (seed: u32) {
  var rng = random.new(seed)
  prefixes = ["M_", "FLT_", "DBL_", "LDBL_", "HUGE_VAL"]
  stem = (prefixes[..] + ["INFINITY", "SNAN", "M", "FLT", "HUGE_", "PI"])[rng.below(11)]
  head = if rng.chance(0.2) { ["_", "a", "X"][rng.below(3)] } else { "" }
  tail = if rng.chance(0.5) { ["F", "L", "PI", "MAX", "2_SQRTPI", "x"][rng.below(6)] } else { "" }
  name = "{head}{if rng.chance(0.5) { in_any_case(stem, edit rng) } else { "{stem}" }}{tail}"
  (before, after) = [("", ""), ("x * -", " + y"), ("fma(x, y,", ")")][rng.below(3)]
  text = "{before}{name}{after}"

  if name.upper_ascii() == "INFINITY" {
    expect value_of(text) == value_of("{before}inf{after}")
  } else if name.upper_ascii() == "SNAN" or prefixes.any(prefix => name.starts_with(prefix)) {
    expect complaint(text).starts_with("right {before.size + 1}: {name} ")
    expect complaint(text).ends_with("rename the input")
  } else {
    expect parse("x + y", text).input_names == ["x", "y", name]
  }
}

const c_types: List<Text> = [
  "float", "double", "int", "long", "short", "char", "signed", "unsigned",
]

test "a C type's name is refused wherever it stands, and names like it are inputs" (
  tree: Tree,
  seed: u32,
) {
  var rng = random.new(seed)
  text = "{tree.source()} + z".replace("y", "x")
  at = text.find('z') else return
  for name in c_types {
    (before, after) = [
      ("", ""),
      ("(", ")-x"),
      ("(", ")+1"),
      ("(", ") x"),
      ("( ", " int)x"),
      ("", "(x)"),
      ("(x ", ")x"),
      ("sqrt ", ""),
    ][rng.below(8)]
    message = complaint("{text[..at]}{before}{name}{after}{text[at + 1..]}")
    expect message.starts_with("right {at + before.size + 1}: {name} ")
    expect message.contains("casts aren't supported")

    other = ["{name}d", "_{name}", "{name}32", in_any_case(name, edit rng)][rng.below(4)]
    if other != name {
      expect parse("x", text.replace("z", other)).input_names == ["x", other]
    }
  }
}

test "nothing that the report prints as a value is read as an input" (x: F64, is_special: Bool) {
  bits = if is_special { x.bits() | binary64.infinity() } else { x.bits() }
  for text in [numeral.decimal(binary64, bits), numeral.hexadecimal(binary64, bits)] {
    rewrite = parse(text, "0") catch _ { continue }
    expect rewrite.input_names.is_empty()
  }
}
