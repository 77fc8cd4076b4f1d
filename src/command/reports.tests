// The table of verdicts, the examples under it and the exit code.
import server/scenarios { run_command }
import /src/main { Report, expect_report, with_tool }

test "a report shows each kind of difference by itself" with scenarios {
  expect_report("-x '0 - x' --format e4m3", Report {
    exit_code: 1,
    body: """
      format  inputs tried  value  sign of zero   flags
      e4m3    all 256       same   differs for 1  differs for 6

      Different sign of zero in e4m3:
        x              0.0   0.0   0x00
        left formula   -0.0  -0.0  0x80  no flags
        right formula  0.0   0.0   0x00  no flags

      Different flags in e4m3:
        x              snan   snan   0x79
        left formula   -snan  -snan  0xf9  no flags
        right formula  nan    nan    0x7c  invalid
      """,
  })
}

test "formulas that agree exit with 0" with scenarios {
  expect_report("'x * 2' 'x + x' --format binary16", Report {
    body: """
      format    inputs tried  value  sign of zero  flags
      binary16  all 65,536    same   same          same
      """,
  })
}

test "the rounding mode can decide a verdict" with scenarios {
  with_tool(() => {
    expect run_command("'x - 0' 'x * 1' --format e4m3").exit_code == 0
    expect run_command("'x - 0' 'x * 1' --format e4m3 --rounding down").stdout
      .contains("Different sign of zero in e4m3:\n  x              0.0 ")
  })
}

test "a constant that a format can't hold is pointed out" with scenarios {
  with_tool(() => {
    stdout = run_command("'x / 16' 'x * 0.0625' --format e3m2 --format e4m3").stdout
    expect stdout.lines()[3].ends_with("(rounds 16)")
    expect stdout.lines()[4].ends_with("same")
    expect stdout.contains("\n  16             inf ")
  })
}

test "by default, examples are shown for the narrowest format and the two widest" with scenarios {
  with_tool(() => {
    lines = run_command("'x / 10' 'x * 0.1' --draws 2000").stdout.lines().map(line => "{line}")
    expect lines.filter(line => line.starts_with("Different value")) == [
      "Different value in e3m2:",
      "Different value in binary32:",
      "Different value in binary64:",
    ]
  })
}
