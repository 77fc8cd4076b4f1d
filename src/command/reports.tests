// The table of verdicts, the examples under it and the exit code.
import server/scenarios { run_command }
import /src/main { Report, expect_report, with_tool }

test "a report shows each kind of difference by itself" with scenarios {
  expect_report("-x '0 - x' --format e4m3", Report {
    exit_code: 1,
    body: """
      format  inputs tried  value  sign of zero   flags
      e4m3    all 256       same   differs for 1  differs for 6

      Different sign of zero in e4m3:
        x              0.0   0.0   0x00
        left formula   -0.0  -0.0  0x80  no flags
        right formula  0.0   0.0   0x00  no flags

      Different flags in e4m3:
        x              snan   snan   0x79
        left formula   -snan  -snan  0xf9  no flags
        right formula  nan    nan    0x7c  invalid
      """,
  })
}

test "formulas that agree exit with 0" with scenarios {
  expect_report("'x * 2' 'x + x' --format binary16", Report {
    body: """
      format    inputs tried  value  sign of zero  flags
      binary16  all 65,536    same   same          same
      """,
  })
}

test "the rounding mode can decide a verdict" with scenarios {
  with_tool(() => {
    expect run_command("'x - 0' 'x * 1' --format e4m3").exit_code == 0
    expect run_command("'x - 0' 'x * 1' --format e4m3 --rounding down").stdout
      .contains("Different sign of zero in e4m3:\n  x              0.0 ")
  })
}

test "a constant that a format can't hold is pointed out" with scenarios {
  with_tool(() => {
    stdout = run_command("'x / 16' 'x * 0.0625' --format e3m2 --format e4m3").stdout
    expect stdout.lines()[3].ends_with("(rounds 16)")
    expect stdout.lines()[4].ends_with("same")
    expect stdout.contains("\n  16             inf ")
  })
}

test "by default, examples are shown for the narrowest format and the two widest" with scenarios {
  with_tool(() => {
    lines = run_command("'x / 10' 'x * 0.1' --draws 2000").stdout.lines().map(line => "{line}")
    expect lines.filter(line => line.starts_with("Different value")) == [
      "Different value in e3m2:",
      "Different value in binary32:",
      "Different value in binary64:",
    ]
  })
}

test "formulas with no inputs have one case, and their rounded constants are shown" with scenarios {
  expect_report("'0.1 + 0.2' 0.3 --format binary32 --format binary64", Report {
    exit_code: 1,
    body: """
      format    inputs tried  value          sign of zero  flags
      binary32  all 1         same           same          differs for 1  (rounds 0.1, 0.2, 0.3)
      binary64  all 1         differs for 1  same          differs for 1  (rounds 0.1, 0.2, 0.3)

      Different value in binary64:
        0.1            0.1                  0x1.999999999999ap-4  0x3fb999999999999a
        0.2            0.2                  0x1.999999999999ap-3  0x3fc999999999999a
        0.3            0.3                  0x1.3333333333333p-2  0x3fd3333333333333
        left formula   0.30000000000000004  0x1.3333333333334p-2  0x3fd3333333333334  inexact
        right formula  0.3                  0x1.3333333333333p-2  0x3fd3333333333333  no flags

      Different flags in binary32:
        0.1            0.10000000149011612  0x1.99999ap-4  0x3dcccccd
        0.2            0.20000000298023224  0x1.99999ap-3  0x3e4ccccd
        0.3            0.30000001192092896  0x1.333334p-2  0x3e99999a
        left formula   0.30000001192092896  0x1.333334p-2  0x3e99999a  inexact
        right formula  0.30000001192092896  0x1.333334p-2  0x3e99999a  no flags

      Different flags in binary64:
        0.1            0.1                  0x1.999999999999ap-4  0x3fb999999999999a
        0.2            0.2                  0x1.999999999999ap-3  0x3fc999999999999a
        0.3            0.3                  0x1.3333333333333p-2  0x3fd3333333333333
        left formula   0.30000000000000004  0x1.3333333333334p-2  0x3fd3333333333334  inexact
        right formula  0.3                  0x1.3333333333333p-2  0x3fd3333333333333  no flags
      """,
  })
}

test "a format that has two names is reported once, and the narrowest comes first" with scenarios {
  options = "--range -inf:inf --format binary16 --format e4m3 --format e5m10"
  expect_report("'sqrt(x * x)' 'fabs(x)' {options}", Report {
    exit_code: 1,
    notes: ["x is limited to -inf:inf."],
    body: """
      format    inputs tried         value               sign of zero   flags
      e4m3      all 242 in range     differs for 112     same in range  differs for 208
      binary16  all 63,490 in range  differs for 30,720  same in range  differs for 62,734

      Different value in e4m3:
        x              16.0  0x1p+4  0x58
        left formula   inf   inf     0x78  overflow, inexact
        right formula  16.0  0x1p+4  0x58  no flags

      Different value in binary16:
        x              256.0  0x1p+8  0x5c00
        left formula   inf    inf     0x7c00  overflow, inexact
        right formula  256.0  0x1p+8  0x5c00  no flags

      Different flags in e4m3:
        x              5.0  0x1.4p+2  0x4a
        left formula   5.0  0x1.4p+2  0x4a  inexact
        right formula  5.0  0x1.4p+2  0x4a  no flags

      Different flags in binary16:
        x              49.0  0x1.88p+5  0x5220
        left formula   49.0  0x1.88p+5  0x5220  inexact
        right formula  49.0  0x1.88p+5  0x5220  no flags
      """,
  })
}

test "README.md's first example runs as shown" with scenarios {
  expect_report("'x / y' 'x * (1 / y)' --format e4m3 --format binary64", Report {
    exit_code: 1,
    body: """
      format    inputs tried                value               sign of zero  flags
      e4m3      all 65,536                  differs for 10,628  same          differs for 13,852
      binary64  1,000,000 draws from 2^128  differs             none found    differs

      "none found" isn't agreement: only some of that format's inputs were tried.

      Different value in e4m3:
        x              5.0    0x1.4p+2  0x4a
        y              3.0    0x1.8p+1  0x44
        left formula   1.625  0x1.ap+0  0x3d  inexact
        right formula  1.75   0x1.cp+0  0x3e  inexact

      Different value in binary64:
        x              5.0                 0x1.4p+2              0x4014000000000000
        y              3.0                 0x1.8p+1              0x4008000000000000
        left formula   1.6666666666666667  0x1.aaaaaaaaaaaabp+0  0x3ffaaaaaaaaaaaab  inexact
        right formula  1.6666666666666665  0x1.aaaaaaaaaaaaap+0  0x3ffaaaaaaaaaaaaa  inexact

      Different flags in e4m3:
        x              0.0  0.0  0x00
        y              0.0  0.0  0x00
        left formula   nan  nan  0x7c  invalid
        right formula  nan  nan  0x7c  invalid, divide-by-zero

      Different flags in binary64:
        x              0.0  0.0  0x0000000000000000
        y              0.0  0.0  0x0000000000000000
        left formula   nan  nan  0x7ff8000000000000  invalid
        right formula  nan  nan  0x7ff8000000000000  invalid, divide-by-zero
      """,
  })
}
