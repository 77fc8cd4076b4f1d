// The help, and when -h asks for it.
import random
import server/scenarios { CommandResult, run_command }
import /src/main { Report, expect_report, with_tool }

test "-h by itself asks for help, as --help does anywhere before --" with scenarios {
  with_tool(() => {
    help = run_command("--help")
    expect help.exit_code == 0 and help.stdout.starts_with("usage: floatcheck")
    for arguments in ["-h", "x x --help", "-h --help", "--help -h x"] {
      expect run_command(arguments) == help
    }

    expect run_command("-- --help x").exit_code == 2
  })
}

test "the help gives --range" with scenarios {
  with_tool(() => {
    expect run_command("--help").stdout.contains("--range [NAME=]LOW:HIGH")
  })
}

test "the help gives copysign" with scenarios {
  with_tool(() => {
    expect run_command("--help").stdout.contains("copysign(a, b)")
  })
}

test "-h is a formula if there are other arguments" with scenarios {
  expect_report("-h '0 - h' --range -inf:inf --format e4m3", Report {
    exit_code: 1,
    notes: ["h is limited to -inf:inf."],
    body: """
      format  inputs tried      value          sign of zero   flags
      e4m3    all 242 in range  same in range  differs for 1  same in range

      Different sign of zero in e4m3:
        h              0.0   0.0   0x00
        left formula   -0.0  -0.0  0x80  no flags
        right formula  0.0   0.0   0x00  no flags
      """,
  })
}

test "no negated letter is taken for an option" with scenarios {
  with_tool(() => {
    for letter in "abcdefghijklmnopqrstuvwxyzABCDEFGHIJKLMNOPQRSTUVWXYZ".chars {
      expected = run_command("--format e2m1 -- -{letter} '0 - {letter}'")
      expect expected.exit_code == 1
      expect run_command("-{letter} '0 - {letter}' --format e2m1") == expected
    }
  })
}

// The reports and messages that these runs print have no q of their own.
test "among any other arguments, -h is read as any other letter would be" (seed: u32)
    with scenarios {
  var rng = random.new(seed)
  others: List<Text> = ["-q", "q", "'0 - q'", "a+b+c", "--", "--range", "--format", "--range 1:2"]
  with_tool(() => {
    for _ in 0..10 {
      var words = List.filled_by(rng.between(1, 3), _ => others[rng.below(others.size)])
      words.insert(rng.below(words.size + 1), "-q")
      arguments = "--format e2m1 {words.join(" ")}"
      CommandResult { exit_code, stdout, stderr } = run_command(arguments)
      expect run_command(arguments.replace("q", "h")) == CommandResult {
        exit_code,
        stdout: stdout.replace("q", "h"),
        stderr: stderr.replace("q", "h"),
      }
    }
  })
}
