// These tests run the real main on a simulated machine.
import server/scenarios { CommandResult, run_command }

fn with_tool(scene: fn()) { scenarios.run(main, autostart: false, scene) }

test "a report shows each kind of difference by itself" with scenarios {
  stdout = """
    Rounding to nearest, ties to even. Any two NaNs count as the same result.

    format  inputs tried  value  sign of zero   flags
    e4m3    all 256       same   differs for 1  differs for 6

    Different sign of zero in e4m3:
      x              0.0   0.0   0x00
      left formula   -0.0  -0.0  0x80  no flags
      right formula  0.0   0.0   0x00  no flags

    Different flags in e4m3:
      x              snan   snan   0x79
      left formula   -snan  -snan  0xf9  no flags
      right formula  nan    nan    0x7c  invalid

    """
  with_tool(() => {
    expect run_command("-x '0 - x' --format e4m3") == CommandResult { exit_code: 1, stdout }
  })
}

test "formulas that agree exit with 0" with scenarios {
  stdout = """
    Rounding to nearest, ties to even. Any two NaNs count as the same result.

    format    inputs tried  value  sign of zero  flags
    binary16  all 65,536    same   same          same

    """
  with_tool(() => {
    expect run_command("'x * 2' 'x + x' --format binary16") == CommandResult { stdout }
  })
}

test "the rounding mode can decide a verdict" with scenarios {
  with_tool(() => {
    expect run_command("'x - 0' 'x * 1' --format e4m3").exit_code == 0
    expect run_command("'x - 0' 'x * 1' --format e4m3 --rounding down").stdout
      .contains("Different sign of zero in e4m3:\n  x              0.0 ")
  })
}

test "a constant that a format can't hold is pointed out" with scenarios {
  with_tool(() => {
    stdout = run_command("'x / 16' 'x * 0.0625' --format e3m2 --format e4m3").stdout
    expect stdout.lines()[3].ends_with("(rounds 16)")
    expect stdout.lines()[4].ends_with("same")
    expect stdout.contains("\n  16             inf ")
  })
}

test "a mistake on the command line exits with 2" with scenarios {
  with_tool(() => {
    stderr = "floatcheck: right formula, column 4: expected a number, a name or (\n"
    expect run_command("x 'x +'") == CommandResult { exit_code: 2, stderr }
    expect run_command("x x --format e1m1").stderr.starts_with("floatcheck: e1m1 isn't a format")
    for arguments in ["x", "x x --format e1m1", "x x --exhaust 60", "x x --rounding odd"] {
      expect run_command(arguments).exit_code == 2
    }
  })
}

test "by default, examples are shown for the narrowest format and the two widest" with scenarios {
  with_tool(() => {
    lines = run_command("'x / 10' 'x * 0.1' --draws 2000").stdout.lines().map(line => "{line}")
    expect lines.filter(line => line.starts_with("Different value")) == [
      "Different value in e3m2:",
      "Different value in binary32:",
      "Different value in binary64:",
    ]
  })
}

test "a format that's only sampled is never said to agree" with scenarios {
  stdout = """
    Rounding to nearest, ties to even. Any two NaNs count as the same result.

    format    inputs tried           value       sign of zero  flags
    binary64  2,000 draws from 2^64  none found  none found    none found

    "none found" isn't agreement: only some of that format's inputs were tried.

    """
  with_tool(() => {
    expect run_command("'x * 2' 'x + x' --format binary64 --draws 2000") == CommandResult { stdout }
  })
}

test "a difference at a power of two is found in binary64" with scenarios {
  stdout = """
    Rounding to nearest, ties to even. Any two NaNs count as the same result.

    format    inputs tried               value    sign of zero  flags
    binary64  1,000,000 draws from 2^64  differs  none found    differs

    "none found" isn't agreement: only some of that format's inputs were tried.

    Different value in binary64:
      x              1.4044477616111843e+306  0x1p+1017     0x7f80000000000000
      left formula   inf                      inf           0x7ff0000000000000  overflow, inexact
      right formula  1.783648657246204e+308   0x1.fcp+1023  0x7fefc00000000000  no flags

    Different flags in binary64:
      x              1.4044477616111843e+306  0x1p+1017     0x7f80000000000000
      left formula   inf                      inf           0x7ff0000000000000  overflow, inexact
      right formula  1.783648657246204e+308   0x1.fcp+1023  0x7fefc00000000000  no flags

    """
  with_tool(() => {
    expect run_command("'x*128 - x' 'fma(x, 128, -x)' --format binary64")
      == CommandResult { exit_code: 1, stdout }
  })
}

test "short values are tried however few the draws are" with scenarios {
  stdout = """
    Rounding to nearest, ties to even. Any two NaNs count as the same result.

    format    inputs tried       value    sign of zero  flags
    binary32  2 draws from 2^32  differs  none found    differs

    "none found" isn't agreement: only some of that format's inputs were tried.

    Different value in binary32:
      x              8.930750596679904e+35   0x1.58p+119    0x7b2c0000
      left formula   inf                     inf            0x7f800000  overflow, inexact
      right formula  3.4026159773350432e+38  0x1.fff8p+127  0x7f7ffc00  no flags

    Different flags in binary32:
      x              8.930750596679904e+35   0x1.58p+119    0x7b2c0000
      left formula   inf                     inf            0x7f800000  overflow, inexact
      right formula  3.4026159773350432e+38  0x1.fff8p+127  0x7f7ffc00  no flags

    """
  with_tool(() => {
    expect run_command("'3*x*128 - 3*x' 'fma(3*x, 128, -3*x)' --format binary32 --draws 2")
      == CommandResult { exit_code: 1, stdout }
  })
}

test "short values aren't counted as draws, and don't make a sample agree" with scenarios {
  stdout = """
    Rounding to nearest, ties to even. Any two NaNs count as the same result.

    format    inputs tried               value       sign of zero  flags
    binary32  1,000,000 draws from 2^32  none found  none found    none found

    "none found" isn't agreement: only some of that format's inputs were tried.

    """
  with_tool(() => {
    expect run_command("'x + x + x' '3 * x' --format binary32") == CommandResult { stdout }
  })
}

test "C's macros and operators are refused like any other mistake" with scenarios {
  (arguments, message) = each(
    (
      "'x * M_PI / M_PI' x",
      "left formula, column 5: M_PI looks like a C macro: write its value as a number, or rename the input",
    ),
    (
      "x 'x * FLT_MIN * 0x1p126'",
      "right formula, column 5: FLT_MIN looks like a C macro: write its value as a number, or rename the input",
    ),
    (
      "'x + sNaN' x",
      "left formula, column 5: sNaN is how the report prints a signaling NaN: rename the input",
    ),
    (
      "'x + y' 'x++ + y'",
      "right formula, column 2: `++` changes a variable in C: for two signs, put a space between them",
    ),
    (
      "-- --x x",
      "left formula, column 1: `--` changes a variable in C: for two signs, put a space between them",
    ),
  )
  stderr = "floatcheck: {message}\n"
  with_tool(() => {
    expect run_command(arguments) == CommandResult { exit_code: 2, stderr }
  })
}

test "INFINITY means inf" with scenarios {
  stdout = """
    Rounding to nearest, ties to even. Any two NaNs count as the same result.

    format  inputs tried  value  sign of zero  flags
    e4m3    all 256       same   same          same

    """
  with_tool(() => {
    expect run_command("'x + INFINITY' 'x + inf' --format e4m3") == CommandResult { stdout }
  })
}

test "other names are still inputs, and signs that are apart or unlike still work" with scenarios {
  stdout = """
    Rounding to nearest, ties to even. Any two NaNs count as the same result.

    format  inputs tried  value  sign of zero  flags
    e2m1    all 256       same   same          same

    """
  with_tool(() => {
    expect run_command("'m_x - -M' 'm_x +-(-M)' --format e2m1") == CommandResult { stdout }
  })
}
