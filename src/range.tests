import random
import ./awkward { awkward_value }
import ./format { binary16, binary32 }
import ./plain_range { as_f64 }

fn texts(options: [Text]) -> List<List<Text>> {
  read_limits(options, ["x", "y"]).ranges.map(own => own.map(range => range.text))
}

test "a range with no name is for each input that has none of its own" {
  expect texts([]) == [[], [], []]
  expect texts(["y=1:2"]) == [[], ["1:2"], []]
  expect texts(["1:2", "-4:+3"]) == [["1:2", "-4:+3"], ["1:2", "-4:+3"], []]
  expect texts(["y=5:6", "1:2", "y=3:4", "y=5:6"]) == [["1:2"], ["5:6", "3:4", "5:6"], []]
  expect read_limits(["1:2"], []).is_empty()
}

fn problem_with(option: Str) -> Problem? {
  _ = read_limits(["x=1:2", "{option}"], ["x"]) catch bad {
    if bad.option != option { panic("the wrong option was blamed") }
    return bad.problem
  }

  none
}

test problem_with {
  "-INFINITY:+Inf" => none
  "x=-0x1p-3:1e+3" => none
  "inf:inf"        => none
  "0:-0"           => none
  "1e999:inf"      => none
  ""               => :unreadable
  "x="             => :unreadable
  "1"              => :unreadable
  "1:"             => :unreadable
  ":1"             => :unreadable
  "1:2:3"          => :unreadable
  "1: 2"           => :unreadable
  "-+1:2"          => :unreadable
  "+-1:2"          => :unreadable
  "--1:2"          => :unreadable
  "1f:2"           => :unreadable
  "1/2:2"          => :unreadable
  "x=x=1:2"        => :unreadable
  "nan:1"          => :nan_end
  "x=1:-NaN"       => :nan_end
  "X=1:2"          => :unknown_name
  "=1:2"           => :unknown_name
  "2:1"            => :no_values
  "0.1:0.1"        => :no_values
  "inf:-inf"       => :no_values
  "1e998:1e999"    => :no_values
  "1e-999:1e-998"  => :no_values
  "1e-999:0"       => :no_values
  "0:-1e-999"      => :no_values
}

fn ranks(format: Format, text: Str) -> (Int, Int) {
  range = read_range(text) catch _ { panic("{text} was refused") }
  Interval { low, high } = range.in_format(format)
  (low, high)
}

test ranks {
  binary32, "0:0.1"                          => (0, 0x3dcc_cccc)
  binary32, "-0.1:-0"                        => (-0x3dcc_cccc, 0)
  binary32, "0.1:1"                          => (0x3dcc_cccd, 0x3f80_0000)
  binary32, "-1e999:1e999"                   => (-0x7f7f_ffff, 0x7f7f_ffff)
  binary32, "-inf:inf"                       => (-0x7f80_0000, 0x7f80_0000)
  binary32, "-1e-999:1e-999"                 => (0, 0)
  binary32, "0x1p-2147483648:0x1p2147483647" => (1, 0x7f7f_ffff)
  binary16, "65505:inf"                      => (0x7c00, 0x7c00)
  binary16, "-inf:-65505"                    => (-0x7c00, -0x7c00)
}

test "an end's last digit counts, however far down it is" {
  (zeros, nines) = ("0".repeat(500), "9".repeat(500))
  expect ranks(binary32, "1.{zeros}1:1.{nines}") == (0x3f80_0001, 0x3fff_ffff)
}

// An F64 holds every format's values exactly, so the processor can say what lies between two ends.
test "a range holds just the values between its ends" (format: Format, seed: u32) {
  var rng = random.new(seed)
  values = List.filled_by(8, _ => awkward_value(format, edit rng)).filter(x => not format.is_nan(x))
  near = values.map(x => as_f64(format, x)).flat_map(x => [x, x * 1.000_000_1, x * 0.999_999_9])
  for low in near {
    for high in near {
      if low > high { continue }
      (first, last) = ranks(format, "{exact_text(low)}:{exact_text(high)}")
      for x in values {
        expect (first <= rank(format, x) <= last) == (low <= as_f64(format, x) <= high)
      }
    }
  }
}

fn exact_text(x: F64) -> Text { numeral.hexadecimal(binary64, x.bits()) }
