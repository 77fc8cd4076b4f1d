// Mistakes on the command line, which exit with 2 and print no report.
import server/scenarios { run_command }
import /src/main { expect_refusal, with_tool }

test "a mistake on the command line exits with 2" with scenarios {
  expect_refusal("x 'x +'", "right formula, column 4: expected a number, a name or (")
  with_tool(() => {
    expect run_command("x x --format e1m1").stderr.starts_with("floatcheck: e1m1 isn't a format")
    for arguments in ["x", "x x --format e1m1", "x x --exhaust 60", "x x --rounding odd"] {
      expect run_command(arguments).exit_code == 2
    }
  })
}

test "C's macros and operators are refused like any other mistake" with scenarios {
  (arguments, message) = each(
    (
      "'x * M_PI / M_PI' x",
      "left formula, column 5: M_PI looks like a C macro: write its value as a number, or rename the input",
    ),
    (
      "x 'x * FLT_MIN * 0x1p126'",
      "right formula, column 5: FLT_MIN looks like a C macro: write its value as a number, or rename the input",
    ),
    (
      "'x + sNaN' x",
      "left formula, column 5: sNaN is how the report prints a signaling NaN: rename the input",
    ),
    (
      "'x + y' 'x++ + y'",
      "right formula, column 2: `++` changes a variable in C: for two signs, put a space between them",
    ),
    (
      "-- --x x",
      "left formula, column 1: `--` changes a variable in C: for two signs, put a space between them",
    ),
  )
  expect_refusal(arguments, message)
}

test "a cast is refused" with scenarios {
  expect_refusal(
    "'(double)-x' -x",
    "left formula, column 2: double is a C type, and casts aren't supported: leave the cast out, or rename the input",
  )
}

test "a cast is refused where no operand could stand" with scenarios {
  expect_refusal(
    "'(volatile float)x' x",
    "left formula, column 11: float is a C type, and casts aren't supported: leave the cast out, or rename the input",
  )
}

test "the two formulas can't have four inputs between them" with scenarios {
  expect_refusal("'a + b' 'c + d'", "right formula, column 5: d would be a fourth input")
}

test "a mistake in a call prints no report" with scenarios {
  (arguments, message) = each(
    ("'copysign(x)' x", "column 11: expected `,`"),
    ("'fmin(x, y)' x", "column 1: fmin isn't a function: there are abs, copysign, sqrt and fma"),
  )
  expect_refusal(arguments, "left formula, {message}")
}

test "a mistake in a range prints no report" with scenarios {
  (arguments, message) = each(
    ("'x + y' 'y + x' --range z=1:2", "--range z=1:2: the formulas have no input with that name"),
    (
      "x x --range x=1..2",
      "--range x=1..2: write NAME=LOW:HIGH or LOW:HIGH, where each end is a number or inf",
    ),
    ("x x --range -nan:1", "--range -nan:1: an end can't be nan, since no range holds a NaN"),
    (
      "x x --range x=1:2 --range 0.1:0.1",
      "--range 0.1:0.1: it holds no binary64 value, since ends are never rounded and LOW comes first",
    ),
    (
      "'x + 1' x --range x=100:200 --format e2m1",
      "no format that you asked for has a value in range for every input",
    ),
  )
  expect_refusal(arguments, message)
}
