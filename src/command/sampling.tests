// Formats that aren't exhausted: their draws, short values and ends, and what --exhaust applies to.
import server/scenarios
import /src/main { Report, expect_report }

test "a format that's only sampled is never said to agree" with scenarios {
  expect_report("'x * 2' 'x + x' --format binary64 --draws 2000", Report {
    body: """
      format    inputs tried           value       sign of zero  flags
      binary64  2,000 draws from 2^64  none found  none found    none found

      "none found" isn't agreement: only some of that format's inputs were tried.
      """,
  })
}

test "a difference at a power of two is found in binary64" with scenarios {
  expect_report("'x*128 - x' 'fma(x, 128, -x)' --format binary64", Report {
    exit_code: 1,
    body: """
      format    inputs tried               value    sign of zero  flags
      binary64  1,000,000 draws from 2^64  differs  none found    differs

      "none found" isn't agreement: only some of that format's inputs were tried.

      Different value in binary64:
        x              1.4044477616111843e+306  0x1p+1017     0x7f80000000000000
        left formula   inf                      inf           0x7ff0000000000000  overflow, inexact
        right formula  1.783648657246204e+308   0x1.fcp+1023  0x7fefc00000000000  no flags

      Different flags in binary64:
        x              1.4044477616111843e+306  0x1p+1017     0x7f80000000000000
        left formula   inf                      inf           0x7ff0000000000000  overflow, inexact
        right formula  1.783648657246204e+308   0x1.fcp+1023  0x7fefc00000000000  no flags
      """,
  })
}

test "short values are tried however few the draws are" with scenarios {
  expect_report("'3*x*128 - 3*x' 'fma(3*x, 128, -3*x)' --format binary32 --draws 2", Report {
    exit_code: 1,
    body: """
      format    inputs tried       value    sign of zero  flags
      binary32  2 draws from 2^32  differs  none found    differs

      "none found" isn't agreement: only some of that format's inputs were tried.

      Different value in binary32:
        x              8.930750596679904e+35   0x1.58p+119    0x7b2c0000
        left formula   inf                     inf            0x7f800000  overflow, inexact
        right formula  3.4026159773350432e+38  0x1.fff8p+127  0x7f7ffc00  no flags

      Different flags in binary32:
        x              8.930750596679904e+35   0x1.58p+119    0x7b2c0000
        left formula   inf                     inf            0x7f800000  overflow, inexact
        right formula  3.4026159773350432e+38  0x1.fff8p+127  0x7f7ffc00  no flags
      """,
  })
}

test "short values aren't counted as draws, and don't make a sample agree" with scenarios {
  expect_report("'x + x + x' '3 * x' --format binary32", Report {
    body: """
      format    inputs tried               value       sign of zero  flags
      binary32  1,000,000 draws from 2^32  none found  none found    none found

      "none found" isn't agreement: only some of that format's inputs were tried.
      """,
  })
}

test "ends are tried however few the draws are" with scenarios {
  options = "--range 1:0x1p1023 --format binary64 --draws 0 --rounding zero"
  expect_report("'(x + y) / 2' 'x / 2 + y / 2' {options}", Report {
    exit_code: 1,
    rounding: "toward zero",
    notes: ["x is limited to 1:0x1p1023.", "y is limited to 1:0x1p1023."],
    body: """
      format    inputs tried      value    sign of zero  flags
      binary64  0 draws in range  differs  none found    differs

      "none found" isn't agreement: only some of that format's inputs were tried.

      Different value in binary64:
        x              8.98846567431158e+307   0x1p+1023                0x7fe0000000000000
        y              8.98846567431158e+307   0x1p+1023                0x7fe0000000000000
        left formula   8.988465674311579e+307  0x1.fffffffffffffp+1022  0x7fdfffffffffffff  overflow, inexact
        right formula  8.98846567431158e+307   0x1p+1023                0x7fe0000000000000  no flags

      Different flags in binary64:
        x              8.98846567431158e+307   0x1p+1023                0x7fe0000000000000
        y              8.98846567431158e+307   0x1p+1023                0x7fe0000000000000
        left formula   8.988465674311579e+307  0x1.fffffffffffffp+1022  0x7fdfffffffffffff  overflow, inexact
        right formula  8.98846567431158e+307   0x1p+1023                0x7fe0000000000000  no flags
      """,
  })
}

// 36 bits are enough to sweep binary32 in this range, which takes minutes.
test "a large --exhaust doesn't sweep a format that isn't reported" with scenarios {
  options = "--format binary64 --range 1:1.03 --exhaust 36"
  expect_report("'x / y' 'x * (1 / y)' {options}", Report {
    exit_code: 1,
    notes: ["x is limited to 1:1.03.", "y is limited to 1:1.03."],
    body: """
      format    inputs tried              value    sign of zero  flags
      binary64  1,000,000 draws in range  differs  none found    differs

      "none found" isn't agreement: only some of that format's inputs were tried.

      Different value in binary64:
        x              1.00390625          0x1.01p+0             0x3ff0100000000000
        y              1.0234375           0x1.06p+0             0x3ff0600000000000
        left formula   0.9809160305343512  0x1.f63aa03e88cb4p-1  0x3fef63aa03e88cb4  inexact
        right formula  0.9809160305343511  0x1.f63aa03e88cb3p-1  0x3fef63aa03e88cb3  inexact

      Different flags in binary64:
        x              1.015625  0x1.04p+0  0x3ff0400000000000
        y              1.015625  0x1.04p+0  0x3ff0400000000000
        left formula   1.0       0x1p+0     0x3ff0000000000000  no flags
        right formula  1.0       0x1p+0     0x3ff0000000000000  inexact
      """,
  })
}
