// How names, signs and numbers are read, and the line on C's integers.
import server/scenarios
import /src/main { Report, expect_report }

test "INFINITY means inf" with scenarios {
  expect_report("'x + INFINITY' 'x + inf' --format e4m3", Report {
    body: """
      format  inputs tried  value  sign of zero  flags
      e4m3    all 256       same   same          same
      """,
  })
}

test "other names are still inputs, and signs that are apart or unlike still work" with scenarios {
  expect_report("'m_x - -M' 'm_x +-(-M)' --format e2m1", Report {
    body: """
      format  inputs tried  value  sign of zero  flags
      e2m1    all 256       same   same          same
      """,
  })
}

test "a division of integers is pointed out" with scenarios {
  expect_report("'(x - 32) * (5 / 9)' '(x - 32) * (5.0 / 9)' --format binary16", Report {
    notes: ["Every number is a float here, unlike in C: 1 / 2 is 0.5, and -0 is -0.0."],
    body: """
      format    inputs tried  value  sign of zero  flags
      binary16  all 65,536    same   same          same
      """,
  })
}

test "a negated integer zero is pointed out, after the ranges" with scenarios {
  expect_report("'x + -0' 'x + -0.0' --range -inf:inf --format e4m3", Report {
    notes: [
      "x is limited to -inf:inf.",
      "Every number is a float here, unlike in C: 1 / 2 is 0.5, and -0 is -0.0.",
    ],
    body: """
      format  inputs tried      value          sign of zero   flags
      e4m3    all 242 in range  same in range  same in range  same in range
      """,
  })
}

test "nothing is pointed out if no NaN is in range and no integers are divided" with scenarios {
  options = "--range 1:2 --format e4m3 --format binary16"
  expect_report("'copysign(1, x / x) * 1 / 2 - 0' '1e0 / 2' {options}", Report {
    notes: ["x is limited to 1:2."],
    body: """
      format    inputs tried        value          sign of zero   flags
      e4m3      all 9 in range      same in range  same in range  same in range
      binary16  all 1,025 in range  same in range  same in range  same in range
      """,
  })
}

test "a product of integers that's -0.0 gets no line on C" with scenarios {
  expect_report("'x + 0 * -1' x --format e5m2", Report {
    exit_code: 1,
    body: """
      format  inputs tried  value  sign of zero  flags
      e5m2    all 256       same   same          differs for 2

      Different flags in e5m2:
        x              snan  snan  0x7d
        left formula   nan   nan   0x7e  invalid
        right formula  snan  snan  0x7d  no flags
      """,
  })
}

test "a negated difference of integers that's zero is pointed out, even when rounding down"
    with scenarios {
  expect_report("'x + -(1 - 1)' x --format e5m2 --rounding down", Report {
    exit_code: 1,
    rounding: "toward -inf",
    notes: ["Every number is a float here, unlike in C: 1 / 2 is 0.5, and -0 is -0.0."],
    body: """
      format  inputs tried  value  sign of zero  flags
      e5m2    all 256       same   same          differs for 2

      Different flags in e5m2:
        x              snan  snan  0x7d
        left formula   nan   nan   0x7e  invalid
        right formula  snan  snan  0x7d  no flags
      """,
  })
}
