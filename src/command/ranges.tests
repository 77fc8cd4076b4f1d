// What --range leaves out, and how the report says so.
import server/scenarios { run_command }
import /src/main { Report, expect_report, with_tool }

test "a range leaves out the differences that are outside it" with scenarios {
  options = "--range x=1:100 --format e4m3 --format binary64"
  expect_report("'x / sqrt(x)' 'sqrt(x)' {options}", Report {
    exit_code: 1,
    notes: ["x is limited to 1:100."],
    body: """
      format    inputs tried              value           sign of zero   flags
      e4m3      all 53 in range           differs for 26  same in range  same in range
      binary64  1,000,000 draws in range  differs         none found     none found

      "none found" isn't agreement: only some of that format's inputs were tried.

      Different value in e4m3:
        x              2.0    0x1p+1    0x40
        left formula   1.5    0x1.8p+0  0x3c  inexact
        right formula  1.375  0x1.6p+0  0x3b  inexact

      Different value in binary64:
        x              2.0                 0x1p+1                0x4000000000000000
        left formula   1.414213562373095   0x1.6a09e667f3bccp+0  0x3ff6a09e667f3bcc  inexact
        right formula  1.4142135623730951  0x1.6a09e667f3bcdp+0  0x3ff6a09e667f3bcd  inexact
      """,
  })
}

test "a range with no name limits every input, and a format may have nothing in range"
    with scenarios {
  options = "--range 1024:2048"
  expect_report("'(x - y) + y' x {options}", Report {
    notes: ["x is limited to 1024:2048.", "y is limited to 1024:2048."],
    body: """
      format    inputs tried              value          sign of zero   flags
      e2m1      none in range             -              -              -
      e3m2      none in range             -              -              -
      e3m4      none in range             -              -              -
      e4m3      none in range             -              -              -
      e5m2      all 25 in range           same in range  same in range  same in range
      e5m6      all 4,225 in range        same in range  same in range  same in range
      binary16  all 1,050,625 in range    same in range  same in range  same in range
      bfloat16  all 16,641 in range       same in range  same in range  same in range
      binary32  1,000,000 draws in range  none found     none found     none found
      binary64  1,000,000 draws in range  none found     none found     none found

      "none found" isn't agreement: only some of that format's inputs were tried.
      """,
  })
}

test "no range holds a NaN" with scenarios {
  options = "--range x=-inf:inf --format e4m3 --format binary16 --format binary32"
  expect_report("'x * 1' x {options}", Report {
    notes: ["x is limited to -inf:inf."],
    body: """
      format    inputs tried              value          sign of zero   flags
      e4m3      all 242 in range          same in range  same in range  same in range
      binary16  all 63,490 in range       same in range  same in range  same in range
      binary32  1,000,000 draws in range  none found     none found     none found

      "none found" isn't agreement: only some of that format's inputs were tried.
      """,
  })
}

test "an input's ranges add together, and their ends aren't rounded" with scenarios {
  options = "--range 0:7.9 --range y=-2:-0.3 --range y=0.3:3 --range y=2:4 --format e3m2"
  expect_report("'x / y' 'x * (1 / y)' {options}", Report {
    exit_code: 1,
    notes: ["x is limited to 0:7.9.", "y is limited to -2:-0.3 or 0.3:3 or 2:4."],
    body: """
      format  inputs tried      value            sign of zero   flags
      e3m2    all 700 in range  differs for 177  same in range  differs for 162

      Different value in e3m2:
        x              0.5     0x1p-1    0x08
        y              3.0     0x1.8p+1  0x12
        left formula   0.1875  0x1.8p-3  0x03  underflow, inexact
        right formula  0.125   0x1p-3    0x02  underflow, inexact

      Different flags in e3m2:
        x              0.0  0.0       0x00
        y              3.0  0x1.8p+1  0x12
        left formula   0.0  0.0       0x00  no flags
        right formula  0.0  0.0       0x00  inexact
      """,
  })
}

test "binary64 is exhausted if few enough of its values are in range" with scenarios {
  options = "--range x=1.5:0x1.80000000000ffp0 --format binary32 --format binary64 --exhaust 8"
  expect_report("'x * 3 / 3' x {options}", Report {
    exit_code: 1,
    notes: ["x is limited to 1.5:0x1.80000000000ffp0."],
    body: """
      format    inputs tried      value           sign of zero   flags
      binary32  all 1 in range    same in range   same in range  same in range
      binary64  all 256 in range  differs for 64  same in range  differs for 192

      Different value in binary64:
        x              1.5000000000000004  0x1.8000000000002p+0  0x3ff8000000000002
        left formula   1.5000000000000007  0x1.8000000000003p+0  0x3ff8000000000003  inexact
        right formula  1.5000000000000004  0x1.8000000000002p+0  0x3ff8000000000002  no flags

      Different flags in binary64:
        x              1.5000000000000004  0x1.8000000000002p+0  0x3ff8000000000002
        left formula   1.5000000000000007  0x1.8000000000003p+0  0x3ff8000000000003  inexact
        right formula  1.5000000000000004  0x1.8000000000002p+0  0x3ff8000000000002  no flags
      """,
  })
}

test "only limited inputs get a line, in the order that examples list them" with scenarios {
  options = "--range a=1:1 --range b=-INF:+1E0 --range b=0:0 --format e2m1"
  expect_report("'b * c + a' 'a + c * b' {options}", Report {
    notes: ["b is limited to -INF:+1E0 or 0:0.", "a is limited to 1:1."],
    body: """
      format  inputs tried      value          sign of zero   flags
      e2m1    all 160 in range  same in range  same in range  same in range
      """,
  })
}

test "a range changes nothing if the formulas have no inputs" with scenarios {
  with_tool(() => {
    expect run_command("'0.1 + 0.2' 0.3 --range -inf:-1e9") == run_command("'0.1 + 0.2' 0.3")
  })
}

test "a range of just zero holds both zeros, in every default format" with scenarios {
  expect_report("'x + 0' x --range 0:0", Report {
    exit_code: 1,
    notes: ["x is limited to 0:0."],
    body: """
      format    inputs tried    value          sign of zero   flags
      e2m1      all 2 in range  same in range  differs for 1  same in range
      e3m2      all 2 in range  same in range  differs for 1  same in range
      e3m4      all 2 in range  same in range  differs for 1  same in range
      e4m3      all 2 in range  same in range  differs for 1  same in range
      e5m2      all 2 in range  same in range  differs for 1  same in range
      e5m6      all 2 in range  same in range  differs for 1  same in range
      binary16  all 2 in range  same in range  differs for 1  same in range
      bfloat16  all 2 in range  same in range  differs for 1  same in range
      binary32  all 2 in range  same in range  differs for 1  same in range
      binary64  all 2 in range  same in range  differs for 1  same in range

      Different sign of zero in e2m1:
        x              -0.0  -0.0  0x8
        left formula   0.0   0.0   0x0  no flags
        right formula  -0.0  -0.0  0x8  no flags

      Different sign of zero in binary32:
        x              -0.0  -0.0  0x80000000
        left formula   0.0   0.0   0x00000000  no flags
        right formula  -0.0  -0.0  0x80000000  no flags

      Different sign of zero in binary64:
        x              -0.0  -0.0  0x8000000000000000
        left formula   0.0   0.0   0x0000000000000000  no flags
        right formula  -0.0  -0.0  0x8000000000000000  no flags
      """,
  })
}

test "each of three inputs can have its own range" with scenarios {
  options = "--range x=1:2 --range y=3:4 --range z=-3:-2 --format e3m2 --rounding up"
  expect_report("'x * y + z' 'fma(x, y, z)' {options}", Report {
    exit_code: 1,
    rounding: "toward +inf",
    notes: ["x is limited to 1:2.", "y is limited to 3:4.", "z is limited to -3:-2."],
    body: """
      format  inputs tried     value           sign of zero   flags
      e3m2    all 45 in range  differs for 17  same in range  differs for 6

      Different value in e3m2:
        x              1.5   0x1.8p+0  0x0e
        y              3.0   0x1.8p+1  0x12
        z              -2.0  -0x1p+1   0x30
        left formula   3.0   0x1.8p+1  0x12  inexact
        right formula  2.5   0x1.4p+1  0x11  no flags

      Different flags in e3m2:
        x              1.5   0x1.8p+0  0x0e
        y              3.0   0x1.8p+1  0x12
        z              -2.0  -0x1p+1   0x30
        left formula   3.0   0x1.8p+1  0x12  inexact
        right formula  2.5   0x1.4p+1  0x11  no flags
      """,
  })
}
