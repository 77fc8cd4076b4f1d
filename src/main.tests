// These tests run the real main on a simulated machine.
import random
import server/scenarios { CommandResult, run_command }

fn with_tool(scene: fn()) { scenarios.run(main, autostart: false, scene) }

// What a run is expected to print. The notes are the lines that come right after the first.
data Report {
  exit_code: u8 = 0,
  rounding: Text = "to nearest, ties to even",
  notes: List<Text> = [],
  body: Text,
}

fn expect_report(arguments: Str, expected: Report) {
  opening = "Rounding {expected.rounding}. Any two NaNs count as the same result.\n"
  notes = expected.notes.map(note => "{note}\n").join("")
  stdout = "{opening}{notes}\n{expected.body}\n"
  with_tool(() => {
    expect run_command(arguments) == CommandResult { exit_code: expected.exit_code, stdout }
  })
}

fn expect_refusal(arguments: Str, message: Str) {
  stderr = "floatcheck: {message}\n"
  with_tool(() => {
    expect run_command(arguments) == CommandResult { exit_code: 2, stderr }
  })
}

test "a report shows each kind of difference by itself" with scenarios {
  expect_report("-x '0 - x' --format e4m3", Report {
    exit_code: 1,
    body: """
      format  inputs tried  value  sign of zero   flags
      e4m3    all 256       same   differs for 1  differs for 6

      Different sign of zero in e4m3:
        x              0.0   0.0   0x00
        left formula   -0.0  -0.0  0x80  no flags
        right formula  0.0   0.0   0x00  no flags

      Different flags in e4m3:
        x              snan   snan   0x79
        left formula   -snan  -snan  0xf9  no flags
        right formula  nan    nan    0x7c  invalid
      """,
  })
}

test "formulas that agree exit with 0" with scenarios {
  expect_report("'x * 2' 'x + x' --format binary16", Report {
    body: """
      format    inputs tried  value  sign of zero  flags
      binary16  all 65,536    same   same          same
      """,
  })
}

test "the rounding mode can decide a verdict" with scenarios {
  with_tool(() => {
    expect run_command("'x - 0' 'x * 1' --format e4m3").exit_code == 0
    expect run_command("'x - 0' 'x * 1' --format e4m3 --rounding down").stdout
      .contains("Different sign of zero in e4m3:\n  x              0.0 ")
  })
}

test "a constant that a format can't hold is pointed out" with scenarios {
  with_tool(() => {
    stdout = run_command("'x / 16' 'x * 0.0625' --format e3m2 --format e4m3").stdout
    expect stdout.lines()[3].ends_with("(rounds 16)")
    expect stdout.lines()[4].ends_with("same")
    expect stdout.contains("\n  16             inf ")
  })
}

test "a mistake on the command line exits with 2" with scenarios {
  expect_refusal("x 'x +'", "right formula, column 4: expected a number, a name or (")
  with_tool(() => {
    expect run_command("x x --format e1m1").stderr.starts_with("floatcheck: e1m1 isn't a format")
    for arguments in ["x", "x x --format e1m1", "x x --exhaust 60", "x x --rounding odd"] {
      expect run_command(arguments).exit_code == 2
    }
  })
}

test "by default, examples are shown for the narrowest format and the two widest" with scenarios {
  with_tool(() => {
    lines = run_command("'x / 10' 'x * 0.1' --draws 2000").stdout.lines().map(line => "{line}")
    expect lines.filter(line => line.starts_with("Different value")) == [
      "Different value in e3m2:",
      "Different value in binary32:",
      "Different value in binary64:",
    ]
  })
}

test "a format that's only sampled is never said to agree" with scenarios {
  expect_report("'x * 2' 'x + x' --format binary64 --draws 2000", Report {
    body: """
      format    inputs tried           value       sign of zero  flags
      binary64  2,000 draws from 2^64  none found  none found    none found

      "none found" isn't agreement: only some of that format's inputs were tried.
      """,
  })
}

test "a difference at a power of two is found in binary64" with scenarios {
  expect_report("'x*128 - x' 'fma(x, 128, -x)' --format binary64", Report {
    exit_code: 1,
    body: """
      format    inputs tried               value    sign of zero  flags
      binary64  1,000,000 draws from 2^64  differs  none found    differs

      "none found" isn't agreement: only some of that format's inputs were tried.

      Different value in binary64:
        x              1.4044477616111843e+306  0x1p+1017     0x7f80000000000000
        left formula   inf                      inf           0x7ff0000000000000  overflow, inexact
        right formula  1.783648657246204e+308   0x1.fcp+1023  0x7fefc00000000000  no flags

      Different flags in binary64:
        x              1.4044477616111843e+306  0x1p+1017     0x7f80000000000000
        left formula   inf                      inf           0x7ff0000000000000  overflow, inexact
        right formula  1.783648657246204e+308   0x1.fcp+1023  0x7fefc00000000000  no flags
      """,
  })
}

test "short values are tried however few the draws are" with scenarios {
  expect_report("'3*x*128 - 3*x' 'fma(3*x, 128, -3*x)' --format binary32 --draws 2", Report {
    exit_code: 1,
    body: """
      format    inputs tried       value    sign of zero  flags
      binary32  2 draws from 2^32  differs  none found    differs

      "none found" isn't agreement: only some of that format's inputs were tried.

      Different value in binary32:
        x              8.930750596679904e+35   0x1.58p+119    0x7b2c0000
        left formula   inf                     inf            0x7f800000  overflow, inexact
        right formula  3.4026159773350432e+38  0x1.fff8p+127  0x7f7ffc00  no flags

      Different flags in binary32:
        x              8.930750596679904e+35   0x1.58p+119    0x7b2c0000
        left formula   inf                     inf            0x7f800000  overflow, inexact
        right formula  3.4026159773350432e+38  0x1.fff8p+127  0x7f7ffc00  no flags
      """,
  })
}

test "short values aren't counted as draws, and don't make a sample agree" with scenarios {
  expect_report("'x + x + x' '3 * x' --format binary32", Report {
    body: """
      format    inputs tried               value       sign of zero  flags
      binary32  1,000,000 draws from 2^32  none found  none found    none found

      "none found" isn't agreement: only some of that format's inputs were tried.
      """,
  })
}

test "C's macros and operators are refused like any other mistake" with scenarios {
  (arguments, message) = each(
    (
      "'x * M_PI / M_PI' x",
      "left formula, column 5: M_PI looks like a C macro: write its value as a number, or rename the input",
    ),
    (
      "x 'x * FLT_MIN * 0x1p126'",
      "right formula, column 5: FLT_MIN looks like a C macro: write its value as a number, or rename the input",
    ),
    (
      "'x + sNaN' x",
      "left formula, column 5: sNaN is how the report prints a signaling NaN: rename the input",
    ),
    (
      "'x + y' 'x++ + y'",
      "right formula, column 2: `++` changes a variable in C: for two signs, put a space between them",
    ),
    (
      "-- --x x",
      "left formula, column 1: `--` changes a variable in C: for two signs, put a space between them",
    ),
  )
  expect_refusal(arguments, message)
}

test "INFINITY means inf" with scenarios {
  expect_report("'x + INFINITY' 'x + inf' --format e4m3", Report {
    body: """
      format  inputs tried  value  sign of zero  flags
      e4m3    all 256       same   same          same
      """,
  })
}

test "other names are still inputs, and signs that are apart or unlike still work" with scenarios {
  expect_report("'m_x - -M' 'm_x +-(-M)' --format e2m1", Report {
    body: """
      format  inputs tried  value  sign of zero  flags
      e2m1    all 256       same   same          same
      """,
  })
}

test "a range leaves out the differences that are outside it" with scenarios {
  options = "--range x=1:100 --format e4m3 --format binary64"
  expect_report("'x / sqrt(x)' 'sqrt(x)' {options}", Report {
    exit_code: 1,
    notes: ["x is limited to 1:100."],
    body: """
      format    inputs tried              value           sign of zero   flags
      e4m3      all 53 in range           differs for 26  same in range  same in range
      binary64  1,000,000 draws in range  differs         none found     none found

      "none found" isn't agreement: only some of that format's inputs were tried.

      Different value in e4m3:
        x              2.0    0x1p+1    0x40
        left formula   1.5    0x1.8p+0  0x3c  inexact
        right formula  1.375  0x1.6p+0  0x3b  inexact

      Different value in binary64:
        x              2.0                 0x1p+1                0x4000000000000000
        left formula   1.414213562373095   0x1.6a09e667f3bccp+0  0x3ff6a09e667f3bcc  inexact
        right formula  1.4142135623730951  0x1.6a09e667f3bcdp+0  0x3ff6a09e667f3bcd  inexact
      """,
  })
}

test "a range with no name limits every input, and a format may have nothing in range"
    with scenarios {
  options = "--range 1024:2048"
  expect_report("'(x - y) + y' x {options}", Report {
    notes: ["x is limited to 1024:2048.", "y is limited to 1024:2048."],
    body: """
      format    inputs tried              value          sign of zero   flags
      e2m1      none in range             -              -              -
      e3m2      none in range             -              -              -
      e3m4      none in range             -              -              -
      e4m3      none in range             -              -              -
      e5m2      all 25 in range           same in range  same in range  same in range
      e5m6      all 4,225 in range        same in range  same in range  same in range
      binary16  all 1,050,625 in range    same in range  same in range  same in range
      bfloat16  all 16,641 in range       same in range  same in range  same in range
      binary32  1,000,000 draws in range  none found     none found     none found
      binary64  1,000,000 draws in range  none found     none found     none found

      "none found" isn't agreement: only some of that format's inputs were tried.
      """,
  })
}

test "no range holds a NaN" with scenarios {
  options = "--range x=-inf:inf --format e4m3 --format binary16 --format binary32"
  expect_report("'x * 1' x {options}", Report {
    notes: ["x is limited to -inf:inf."],
    body: """
      format    inputs tried              value          sign of zero   flags
      e4m3      all 242 in range          same in range  same in range  same in range
      binary16  all 63,490 in range       same in range  same in range  same in range
      binary32  1,000,000 draws in range  none found     none found     none found

      "none found" isn't agreement: only some of that format's inputs were tried.
      """,
  })
}

test "an input's ranges add together, and their ends aren't rounded" with scenarios {
  options = "--range 0:7.9 --range y=-2:-0.3 --range y=0.3:3 --range y=2:4 --format e3m2"
  expect_report("'x / y' 'x * (1 / y)' {options}", Report {
    exit_code: 1,
    notes: ["x is limited to 0:7.9.", "y is limited to -2:-0.3 or 0.3:3 or 2:4."],
    body: """
      format  inputs tried      value            sign of zero   flags
      e3m2    all 700 in range  differs for 177  same in range  differs for 162

      Different value in e3m2:
        x              0.5     0x1p-1    0x08
        y              3.0     0x1.8p+1  0x12
        left formula   0.1875  0x1.8p-3  0x03  underflow, inexact
        right formula  0.125   0x1p-3    0x02  underflow, inexact

      Different flags in e3m2:
        x              0.0  0.0       0x00
        y              3.0  0x1.8p+1  0x12
        left formula   0.0  0.0       0x00  no flags
        right formula  0.0  0.0       0x00  inexact
      """,
  })
}

test "binary64 is exhausted if few enough of its values are in range" with scenarios {
  options = "--range x=1.5:0x1.80000000000ffp0 --format binary32 --format binary64 --exhaust 8"
  expect_report("'x * 3 / 3' x {options}", Report {
    exit_code: 1,
    notes: ["x is limited to 1.5:0x1.80000000000ffp0."],
    body: """
      format    inputs tried      value           sign of zero   flags
      binary32  all 1 in range    same in range   same in range  same in range
      binary64  all 256 in range  differs for 64  same in range  differs for 192

      Different value in binary64:
        x              1.5000000000000004  0x1.8000000000002p+0  0x3ff8000000000002
        left formula   1.5000000000000007  0x1.8000000000003p+0  0x3ff8000000000003  inexact
        right formula  1.5000000000000004  0x1.8000000000002p+0  0x3ff8000000000002  no flags

      Different flags in binary64:
        x              1.5000000000000004  0x1.8000000000002p+0  0x3ff8000000000002
        left formula   1.5000000000000007  0x1.8000000000003p+0  0x3ff8000000000003  inexact
        right formula  1.5000000000000004  0x1.8000000000002p+0  0x3ff8000000000002  no flags
      """,
  })
}

test "ends are tried however few the draws are" with scenarios {
  options = "--range 1:0x1p1023 --format binary64 --draws 0 --rounding zero"
  expect_report("'(x + y) / 2' 'x / 2 + y / 2' {options}", Report {
    exit_code: 1,
    rounding: "toward zero",
    notes: ["x is limited to 1:0x1p1023.", "y is limited to 1:0x1p1023."],
    body: """
      format    inputs tried      value    sign of zero  flags
      binary64  0 draws in range  differs  none found    differs

      "none found" isn't agreement: only some of that format's inputs were tried.

      Different value in binary64:
        x              8.98846567431158e+307   0x1p+1023                0x7fe0000000000000
        y              8.98846567431158e+307   0x1p+1023                0x7fe0000000000000
        left formula   8.988465674311579e+307  0x1.fffffffffffffp+1022  0x7fdfffffffffffff  overflow, inexact
        right formula  8.98846567431158e+307   0x1p+1023                0x7fe0000000000000  no flags

      Different flags in binary64:
        x              8.98846567431158e+307   0x1p+1023                0x7fe0000000000000
        y              8.98846567431158e+307   0x1p+1023                0x7fe0000000000000
        left formula   8.988465674311579e+307  0x1.fffffffffffffp+1022  0x7fdfffffffffffff  overflow, inexact
        right formula  8.98846567431158e+307   0x1p+1023                0x7fe0000000000000  no flags
      """,
  })
}

test "a mistake in a range prints no report" with scenarios {
  (arguments, message) = each(
    ("'x + y' 'y + x' --range z=1:2", "--range z=1:2: the formulas have no input with that name"),
    (
      "x x --range x=1..2",
      "--range x=1..2: write NAME=LOW:HIGH or LOW:HIGH, where each end is a number or inf",
    ),
    ("x x --range -nan:1", "--range -nan:1: an end can't be nan, since no range holds a NaN"),
    (
      "x x --range x=1:2 --range 0.1:0.1",
      "--range 0.1:0.1: it holds no binary64 value, since ends are never rounded and LOW comes first",
    ),
    (
      "'x + 1' x --range x=100:200 --format e2m1",
      "no format that you asked for has a value in range for every input",
    ),
  )
  expect_refusal(arguments, message)
}

test "only limited inputs get a line, in the order that examples list them" with scenarios {
  options = "--range a=1:1 --range b=-INF:+1E0 --range b=0:0 --format e2m1"
  expect_report("'b * c + a' 'a + c * b' {options}", Report {
    notes: ["b is limited to -INF:+1E0 or 0:0.", "a is limited to 1:1."],
    body: """
      format  inputs tried      value          sign of zero   flags
      e2m1    all 160 in range  same in range  same in range  same in range
      """,
  })
}

test "a range changes nothing if the formulas have no inputs" with scenarios {
  with_tool(() => {
    expect run_command("'0.1 + 0.2' 0.3 --range -inf:-1e9") == run_command("'0.1 + 0.2' 0.3")
  })
}

test "the help gives --range" with scenarios {
  with_tool(() => {
    expect run_command("--help").stdout.contains("--range [NAME=]LOW:HIGH")
  })
}

test "copying a plus sign is abs, even for NaNs" with scenarios {
  options = "--format e4m3 --format binary16"
  expect_report("'copysign(x, 1)' 'abs(x)' {options}", Report {
    body: """
      format    inputs tried  value  sign of zero  flags
      e4m3      all 256       same   same          same
      binary16  all 65,536    same   same          same
      """,
  })
}

test "copysign isn't a product with a sign" with scenarios {
  options = "--range -inf:inf --format e3m2"
  expect_report("'x * copysign(1, y)' 'copysign(x, y)' {options}", Report {
    exit_code: 1,
    notes: ["x is limited to -inf:inf.", "y is limited to -inf:inf."],
    body: """
      format  inputs tried        value              sign of zero    flags
      e3m2    all 3,364 in range  differs for 1,624  differs for 58  same in range

      Different value in e3m2:
        x              -1.0  -0x1p+0  0x2c
        y              0.0   0.0      0x00
        left formula   -1.0  -0x1p+0  0x2c  no flags
        right formula  1.0   0x1p+0   0x0c  no flags

      Different sign of zero in e3m2:
        x              -0.0  -0.0  0x20
        y              0.0   0.0   0x00
        left formula   -0.0  -0.0  0x20  no flags
        right formula  0.0   0.0   0x00  no flags
      """,
  })
}

test "copysign shows the sign of a zero as a value" with scenarios {
  options = "--range -1e-322:1e-322 --format binary32 --format binary64"
  expect_report("'copysign(1, x + 0)' 'copysign(1, x)' {options}", Report {
    exit_code: 1,
    notes: ["x is limited to -1e-322:1e-322."],
    body: """
      format    inputs tried     value          sign of zero   flags
      binary32  all 2 in range   differs for 1  same in range  same in range
      binary64  all 42 in range  differs for 1  same in range  same in range

      Different value in binary32:
        x              -0.0  -0.0     0x80000000
        left formula   1.0   0x1p+0   0x3f800000  no flags
        right formula  -1.0  -0x1p+0  0xbf800000  no flags

      Different value in binary64:
        x              -0.0  -0.0     0x8000000000000000
        left formula   1.0   0x1p+0   0x3ff0000000000000  no flags
        right formula  -1.0  -0x1p+0  0xbff0000000000000  no flags
      """,
  })
}

test "copysign sees the zero that rounding down gives" with scenarios {
  options = "--range 1:2 --format e4m3 --format binary16 --rounding down"
  expect_report("'copysign(1, x - x)' 1 {options}", Report {
    exit_code: 1,
    rounding: "toward -inf",
    notes: ["x is limited to 1:2."],
    body: """
      format    inputs tried        value              sign of zero   flags
      e4m3      all 9 in range      differs for 9      same in range  same in range
      binary16  all 1,025 in range  differs for 1,025  same in range  same in range

      Different value in e4m3:
        x              1.0   0x1p+0   0x38
        left formula   -1.0  -0x1p+0  0xb8  no flags
        right formula  1.0   0x1p+0   0x38  no flags

      Different value in binary16:
        x              1.0   0x1p+0   0x3c00
        left formula   -1.0  -0x1p+0  0xbc00  no flags
        right formula  1.0   0x1p+0   0x3c00  no flags
      """,
  })
}

test "the flags of copysign's second operand count" with scenarios {
  options = "--range -inf:inf --format e5m2"
  expect_report("'copysign(1, x / 3)' 'copysign(1, x)' {options}", Report {
    exit_code: 1,
    notes: ["x is limited to -inf:inf."],
    body: """
      format  inputs tried      value          sign of zero   flags
      e5m2    all 250 in range  same in range  same in range  differs for 184

      Different flags in e5m2:
        x              1.0  0x1p+0  0x3c
        left formula   1.0  0x1p+0  0x3c  inexact
        right formula  1.0  0x1p+0  0x3c  no flags
      """,
  })
}

test "x times its own sign is abs" with scenarios {
  options = "--range -inf:inf --format e3m4 --format bfloat16"
  expect_report("'x * copysign(1, x)' 'abs(x)' {options}", Report {
    notes: ["x is limited to -inf:inf."],
    body: """
      format    inputs tried         value          sign of zero   flags
      e3m4      all 226 in range     same in range  same in range  same in range
      bfloat16  all 65,282 in range  same in range  same in range  same in range
      """,
  })
}

test "an example that rests on the sign of a computed NaN says so" with scenarios {
  expect_report("'copysign(1, x * 1)' 'copysign(1, x)' --format e4m3", Report {
    exit_code: 1,
    body: """
      format  inputs tried  value          sign of zero  flags
      e4m3    all 256       differs for 7  same          differs for 6

      A computed NaN's sign is copied, so "same" and counts may not hold on your processor: e4m3.

      Different value in e4m3:
        x              -nan  -nan     0xfc
        left formula   1.0   0x1p+0   0x38  no flags
        right formula  -1.0  -0x1p+0  0xb8  no flags
      This copies the sign of a computed NaN. That's + here, but it may be - on your processor.

      Different flags in e4m3:
        x              snan  snan    0x79
        left formula   1.0   0x1p+0  0x38  invalid
        right formula  1.0   0x1p+0  0x38  no flags
      This copies the sign of a computed NaN. That's + here, but it may be - on your processor.
      """,
  })
}

test "a mistake in a call prints no report" with scenarios {
  (arguments, message) = each(
    ("'copysign(x)' x", "column 11: expected `,`"),
    ("'fmin(x, y)' x", "column 1: fmin isn't a function: there are abs, copysign, sqrt and fma"),
  )
  expect_refusal(arguments, "left formula, {message}")
}

test "the help gives copysign" with scenarios {
  with_tool(() => {
    expect run_command("--help").stdout.contains("copysign(a, b)")
  })
}

test "a division of integers is pointed out" with scenarios {
  expect_report("'(x - 32) * (5 / 9)' '(x - 32) * (5.0 / 9)' --format binary16", Report {
    notes: ["Every number is a float here, unlike in C: 1 / 2 is 0.5, and -0 is -0.0."],
    body: """
      format    inputs tried  value  sign of zero  flags
      binary16  all 65,536    same   same          same
      """,
  })
}

test "a negated integer zero is pointed out, after the ranges" with scenarios {
  expect_report("'x + -0' 'x + -0.0' --range -inf:inf --format e4m3", Report {
    notes: [
      "x is limited to -inf:inf.",
      "Every number is a float here, unlike in C: 1 / 2 is 0.5, and -0 is -0.0.",
    ],
    body: """
      format  inputs tried      value          sign of zero   flags
      e4m3    all 242 in range  same in range  same in range  same in range
      """,
  })
}

test "formats whose verdicts may rest on the sign of a computed NaN are listed" with scenarios {
  options = "--format binary64 --format binary16 --format e4m3 --draws 2000"
  expect_report("'copysign(1, x / x)' 'copysign(1, abs(x / x))' {options}", Report {
    body: """
      format    inputs tried           value       sign of zero  flags
      e4m3      all 256                same        same          same
      binary16  all 65,536             same        same          same
      binary64  2,000 draws from 2^64  none found  none found    none found

      "none found" isn't agreement: only some of that format's inputs were tried.

      A computed NaN's sign is copied, so "same" and counts may not hold on your processor: e4m3, binary16.
      """,
  })
}

test "a format is only listed if such a sign is copied in its own range" with scenarios {
  options = "--range x=1:128 --format e3m4 --format e4m3 --format binary16"
  expect_report("'copysign(1, x * x - x * x)' 1 {options}", Report {
    exit_code: 1,
    notes: ["x is limited to 1:128."],
    body: """
      format    inputs tried        value          sign of zero   flags
      e3m4      all 64 in range     same in range  same in range  differs for 58
      e4m3      all 57 in range     same in range  same in range  differs for 49
      binary16  all 7,169 in range  same in range  same in range  differs for 7,007

      A computed NaN's sign is copied, so "same" and counts may not hold on your processor: e3m4, e4m3.

      Different flags in e3m4:
        x              4.0  0x1p+2  0x50
        left formula   1.0  0x1p+0  0x30  invalid, overflow, inexact
        right formula  1.0  0x1p+0  0x30  no flags
      This copies the sign of a computed NaN. That's + here, but it may be - on your processor.

      Different flags in e4m3:
        x              5.0  0x1.4p+2  0x4a
        left formula   1.0  0x1p+0    0x38  inexact
        right formula  1.0  0x1p+0    0x38  no flags

      Different flags in binary16:
        x              49.0  0x1.88p+5  0x5220
        left formula   1.0   0x1p+0     0x3c00  inexact
        right formula  1.0   0x1p+0     0x3c00  no flags
      """,
  })
}

test "nothing is pointed out if no NaN is in range and no integers are divided" with scenarios {
  options = "--range 1:2 --format e4m3 --format binary16"
  expect_report("'copysign(1, x / x) * 1 / 2 - 0' '1e0 / 2' {options}", Report {
    notes: ["x is limited to 1:2."],
    body: """
      format    inputs tried        value          sign of zero   flags
      e4m3      all 9 in range      same in range  same in range  same in range
      binary16  all 1,025 in range  same in range  same in range  same in range
      """,
  })
}

test "-h is a formula if there are other arguments" with scenarios {
  expect_report("-h '0 - h' --range -inf:inf --format e4m3", Report {
    exit_code: 1,
    notes: ["h is limited to -inf:inf."],
    body: """
      format  inputs tried      value          sign of zero   flags
      e4m3    all 242 in range  same in range  differs for 1  same in range

      Different sign of zero in e4m3:
        h              0.0   0.0   0x00
        left formula   -0.0  -0.0  0x80  no flags
        right formula  0.0   0.0   0x00  no flags
      """,
  })
}

test "-h by itself asks for help, as --help does anywhere before --" with scenarios {
  with_tool(() => {
    help = run_command("--help")
    expect help.exit_code == 0 and help.stdout.starts_with("usage: floatcheck")
    for arguments in ["-h", "x x --help", "-h --help", "--help -h x"] {
      expect run_command(arguments) == help
    }

    expect run_command("-- --help x").exit_code == 2
  })
}

test "no negated letter is taken for an option" with scenarios {
  with_tool(() => {
    for letter in "abcdefghijklmnopqrstuvwxyzABCDEFGHIJKLMNOPQRSTUVWXYZ".chars {
      expected = run_command("--format e2m1 -- -{letter} '0 - {letter}'")
      expect expected.exit_code == 1
      expect run_command("-{letter} '0 - {letter}' --format e2m1") == expected
    }
  })
}

// The reports and messages that these runs print have no q of their own.
test "among any other arguments, -h is read as any other letter would be" (seed: u32)
    with scenarios {
  var rng = random.new(seed)
  others: List<Text> = ["-q", "q", "'0 - q'", "a+b+c", "--", "--range", "--format", "--range 1:2"]
  with_tool(() => {
    for _ in 0..10 {
      var words = List.filled_by(rng.between(1, 3), _ => others[rng.below(others.size)])
      words.insert(rng.below(words.size + 1), "-q")
      arguments = "--format e2m1 {words.join(" ")}"
      CommandResult { exit_code, stdout, stderr } = run_command(arguments)
      expect run_command(arguments.replace("q", "h")) == CommandResult {
        exit_code,
        stdout: stdout.replace("q", "h"),
        stderr: stderr.replace("q", "h"),
      }
    }
  })
}

test "a cast is refused" with scenarios {
  expect_refusal(
    "'(double)-x' -x",
    "left formula, column 2: double is a C type, and casts aren't supported: leave the cast out, or rename the input",
  )
}

// 36 bits are enough to sweep binary32 in this range, which takes minutes.
test "a large --exhaust doesn't sweep a format that isn't reported" with scenarios {
  options = "--format binary64 --range 1:1.03 --exhaust 36"
  expect_report("'x / y' 'x * (1 / y)' {options}", Report {
    exit_code: 1,
    notes: ["x is limited to 1:1.03.", "y is limited to 1:1.03."],
    body: """
      format    inputs tried              value    sign of zero  flags
      binary64  1,000,000 draws in range  differs  none found    differs

      "none found" isn't agreement: only some of that format's inputs were tried.

      Different value in binary64:
        x              1.00390625          0x1.01p+0             0x3ff0100000000000
        y              1.0234375           0x1.06p+0             0x3ff0600000000000
        left formula   0.9809160305343512  0x1.f63aa03e88cb4p-1  0x3fef63aa03e88cb4  inexact
        right formula  0.9809160305343511  0x1.f63aa03e88cb3p-1  0x3fef63aa03e88cb3  inexact

      Different flags in binary64:
        x              1.015625  0x1.04p+0  0x3ff0400000000000
        y              1.015625  0x1.04p+0  0x3ff0400000000000
        left formula   1.0       0x1p+0     0x3ff0000000000000  no flags
        right formula  1.0       0x1p+0     0x3ff0000000000000  inexact
      """,
  })
}
