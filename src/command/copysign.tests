// copysign, and the warnings about a computed NaN's sign.
import server/scenarios
import /src/main { Report, expect_report }

test "copying a plus sign is abs, even for NaNs" with scenarios {
  options = "--format e4m3 --format binary16"
  expect_report("'copysign(x, 1)' 'abs(x)' {options}", Report {
    body: """
      format    inputs tried  value  sign of zero  flags
      e4m3      all 256       same   same          same
      binary16  all 65,536    same   same          same
      """,
  })
}

test "copysign isn't a product with a sign" with scenarios {
  options = "--range -inf:inf --format e3m2"
  expect_report("'x * copysign(1, y)' 'copysign(x, y)' {options}", Report {
    exit_code: 1,
    notes: ["x is limited to -inf:inf.", "y is limited to -inf:inf."],
    body: """
      format  inputs tried        value              sign of zero    flags
      e3m2    all 3,364 in range  differs for 1,624  differs for 58  same in range

      Different value in e3m2:
        x              -1.0  -0x1p+0  0x2c
        y              0.0   0.0      0x00
        left formula   -1.0  -0x1p+0  0x2c  no flags
        right formula  1.0   0x1p+0   0x0c  no flags

      Different sign of zero in e3m2:
        x              -0.0  -0.0  0x20
        y              0.0   0.0   0x00
        left formula   -0.0  -0.0  0x20  no flags
        right formula  0.0   0.0   0x00  no flags
      """,
  })
}

test "copysign shows the sign of a zero as a value" with scenarios {
  options = "--range -1e-322:1e-322 --format binary32 --format binary64"
  expect_report("'copysign(1, x + 0)' 'copysign(1, x)' {options}", Report {
    exit_code: 1,
    notes: ["x is limited to -1e-322:1e-322."],
    body: """
      format    inputs tried     value          sign of zero   flags
      binary32  all 2 in range   differs for 1  same in range  same in range
      binary64  all 42 in range  differs for 1  same in range  same in range

      Different value in binary32:
        x              -0.0  -0.0     0x80000000
        left formula   1.0   0x1p+0   0x3f800000  no flags
        right formula  -1.0  -0x1p+0  0xbf800000  no flags

      Different value in binary64:
        x              -0.0  -0.0     0x8000000000000000
        left formula   1.0   0x1p+0   0x3ff0000000000000  no flags
        right formula  -1.0  -0x1p+0  0xbff0000000000000  no flags
      """,
  })
}

test "copysign sees the zero that rounding down gives" with scenarios {
  options = "--range 1:2 --format e4m3 --format binary16 --rounding down"
  expect_report("'copysign(1, x - x)' 1 {options}", Report {
    exit_code: 1,
    rounding: "toward -inf",
    notes: ["x is limited to 1:2."],
    body: """
      format    inputs tried        value              sign of zero   flags
      e4m3      all 9 in range      differs for 9      same in range  same in range
      binary16  all 1,025 in range  differs for 1,025  same in range  same in range

      Different value in e4m3:
        x              1.0   0x1p+0   0x38
        left formula   -1.0  -0x1p+0  0xb8  no flags
        right formula  1.0   0x1p+0   0x38  no flags

      Different value in binary16:
        x              1.0   0x1p+0   0x3c00
        left formula   -1.0  -0x1p+0  0xbc00  no flags
        right formula  1.0   0x1p+0   0x3c00  no flags
      """,
  })
}

test "the flags of copysign's second operand count" with scenarios {
  options = "--range -inf:inf --format e5m2"
  expect_report("'copysign(1, x / 3)' 'copysign(1, x)' {options}", Report {
    exit_code: 1,
    notes: ["x is limited to -inf:inf."],
    body: """
      format  inputs tried      value          sign of zero   flags
      e5m2    all 250 in range  same in range  same in range  differs for 184

      Different flags in e5m2:
        x              1.0  0x1p+0  0x3c
        left formula   1.0  0x1p+0  0x3c  inexact
        right formula  1.0  0x1p+0  0x3c  no flags
      """,
  })
}

test "x times its own sign is abs" with scenarios {
  options = "--range -inf:inf --format e3m4 --format bfloat16"
  expect_report("'x * copysign(1, x)' 'abs(x)' {options}", Report {
    notes: ["x is limited to -inf:inf."],
    body: """
      format    inputs tried         value          sign of zero   flags
      e3m4      all 226 in range     same in range  same in range  same in range
      bfloat16  all 65,282 in range  same in range  same in range  same in range
      """,
  })
}

test "an example that rests on the sign of a computed NaN says so" with scenarios {
  expect_report("'copysign(1, x * 1)' 'copysign(1, x)' --format e4m3", Report {
    exit_code: 1,
    body: """
      format  inputs tried  value          sign of zero  flags
      e4m3    all 256       differs for 7  same          differs for 6

      A computed NaN's sign is copied, so "same" and counts may not hold on your processor: e4m3.

      Different value in e4m3:
        x              -nan  -nan     0xfc
        left formula   1.0   0x1p+0   0x38  no flags
        right formula  -1.0  -0x1p+0  0xb8  no flags
      This copies the sign of a computed NaN. That's + here, but it may be - on your processor.

      Different flags in e4m3:
        x              snan  snan    0x79
        left formula   1.0   0x1p+0  0x38  invalid
        right formula  1.0   0x1p+0  0x38  no flags
      This copies the sign of a computed NaN. That's + here, but it may be - on your processor.
      """,
  })
}

test "formats whose verdicts may rest on the sign of a computed NaN are listed" with scenarios {
  options = "--format binary64 --format binary16 --format e4m3 --draws 2000"
  expect_report("'copysign(1, x / x)' 'copysign(1, abs(x / x))' {options}", Report {
    body: """
      format    inputs tried           value       sign of zero  flags
      e4m3      all 256                same        same          same
      binary16  all 65,536             same        same          same
      binary64  2,000 draws from 2^64  none found  none found    none found

      "none found" isn't agreement: only some of that format's inputs were tried.

      A computed NaN's sign is copied, so "same" and counts may not hold on your processor: e4m3, binary16.
      """,
  })
}

test "a format is only listed if such a sign is copied in its own range" with scenarios {
  options = "--range x=1:128 --format e3m4 --format e4m3 --format binary16"
  expect_report("'copysign(1, x * x - x * x)' 1 {options}", Report {
    exit_code: 1,
    notes: ["x is limited to 1:128."],
    body: """
      format    inputs tried        value          sign of zero   flags
      e3m4      all 64 in range     same in range  same in range  differs for 58
      e4m3      all 57 in range     same in range  same in range  differs for 49
      binary16  all 7,169 in range  same in range  same in range  differs for 7,007

      A computed NaN's sign is copied, so "same" and counts may not hold on your processor: e3m4, e4m3.

      Different flags in e3m4:
        x              4.0  0x1p+2  0x50
        left formula   1.0  0x1p+0  0x30  invalid, overflow, inexact
        right formula  1.0  0x1p+0  0x30  no flags
      This copies the sign of a computed NaN. That's + here, but it may be - on your processor.

      Different flags in e4m3:
        x              5.0  0x1.4p+2  0x4a
        left formula   1.0  0x1p+0    0x38  inexact
        right formula  1.0  0x1p+0    0x38  no flags

      Different flags in binary16:
        x              49.0  0x1.88p+5  0x5220
        left formula   1.0   0x1p+0     0x3c00  inexact
        right formula  1.0   0x1p+0     0x3c00  no flags
      """,
  })
}
