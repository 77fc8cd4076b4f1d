import random
import ./awkward { any_limits, awkward_value, limits_of, sum_of_inputs }
import ./format { binary32, binary64 }
import ./formula
import ./plain_range { as_f64 }

test "any draw is brought into range, and stays as it is if it was there" (
  format: Format,
  seed: u32,
) {
  var rng = random.new(seed)
  input_count = rng.between(1, 3)
  rewrite = formula.parse(sum_of_inputs(input_count), "0")
  limits = any_limits(rewrite, format, 0, edit rng)
  domain = Domain.new(format, input_count, limits)
  if domain.is_empty() { return }

  confiner = Confiner.new(domain)
  for number in 0..50 {
    var draw: Inputs = [0, 0, 0]
    for i in 0..input_count { draw[i] = awkward_value(format, edit rng) }
    inputs = confiner.confined(draw, number)
    expect plain_range.allows(rewrite, limits, format, inputs)
    if plain_range.allows(rewrite, limits, format, draw) { expect inputs == draw }
  }
}

// An even share is 200. Two of the six shapes are spread evenly here, and the rest lean toward the
// ends and round numbers, so each tenth of a range can count on about 67.
test "the same draw is spread over every part of every range, however narrow" {
  format = each(binary32, binary64)
  limits = limits_of(formula.parse("x", "0"), ["1e10:2e10", "-1.01:-1", "1e20:1e30"])
  domain = Domain.new(format, 1, limits)
  confiner = Confiner.new(domain)
  values = List.filled_by(6000, number => as_f64(format, confiner.confined([0, 0, 0], number)[0]))
  for tenth in 0..10 {
    (from, to) = (F64(tenth) / 10.0, F64(tenth + 1) / 10.0)
    expect values.count(x => from <= x / 1e10 - 1.0 < to) >= 50
    expect values.count(x => from <= (-x - 1.0) * 100.0 < to) >= 50
    expect values.count(x => from <= (x.log10() - 20.0) / 10.0 < to) >= 50
  }
}
