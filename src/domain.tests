import random
import ./awkward { any_limits, awkward_value, limits_of, sum_of_inputs, tiny_format }
import ./format { binary16, binary64 }
import ./formula
import ./plain_range

fn size(format: Format, left: Str, options: Str) -> Int? {
  rewrite = formula.parse(left, "0") catch _ { panic("{left} was refused") }
  limits = limits_of(rewrite, options.words().map(word => "{word}"))
  Domain.new(format, rewrite.input_names.size, limits).size_within(59)
}

test size {
  binary16, "x", ""                        => 65_536
  binary16, "x", "-inf:inf"                => 63_490
  binary16, "x", "-1e999:1e999"            => 63_488
  binary16, "x", "-inf:-1e-999 1e-999:inf" => 63_488
  binary16, "x", "0:0 -0:-0"               => 2
  binary16, "x", "1:2 2:4 1.5:3 1:2"       => 2049
  binary16, "x + y", "y=1:1"               => 65_536
  binary16, "x + y + z", "z=1e10:2e10"     => 0
  binary64, "1", "1:2"                     => 1
  binary64, "x", "1:0x1.fffffffffffffp127" => 0x800_0000_0000_0000
  binary64, "x", "1:0x1p128"               => none
  binary64, "x + y + z", ""                => none
  binary64, "x + y + z", "x=1:1"           => none
}

test "a domain is empty if one input has no value, however many the others have" {
  expect size(Format { exponent_bits: 10, fraction_bits: 52 }, "x + y + z", "z=1e300:1e301") == 0
}

test "a domain has as many combinations as are in range" (seed: u32) {
  var rng = random.new(seed)
  input_count = rng.between(1, 3)
  format = tiny_format(input_count, edit rng)
  rewrite = formula.parse(sum_of_inputs(input_count), "0")
  limits = any_limits(rewrite, format, 0, edit rng)
  cases = plain_range.cases(rewrite, limits, format)
  domain = Domain.new(format, input_count, limits)
  expect domain.size_within(12) == cases.size
  expect domain.is_empty() == cases.is_empty()
  expect cases.all(inputs => domain.has(inputs))
}

test "a domain has just the inputs that are in range" (format: Format, seed: u32) {
  var rng = random.new(seed)
  rewrite = formula.parse("x", "y")
  limits = any_limits(rewrite, format, 0, edit rng)
  domain = Domain.new(format, 2, limits)
  for _ in 0..50 {
    inputs = [awkward_value(format, edit rng), awkward_value(format, edit rng), u64(rng.below(2))]
    expect domain.has(inputs) == plain_range.allows(rewrite, limits, format, inputs)
  }
}
