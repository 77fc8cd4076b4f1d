import random
import ./awkward { any_formula, any_limits, limits_of }
import ./difference { Kind }
import ./format { Format, binary16, binary32, binary64 }
import ./formula
import ./plain
import ./plain_range
import ./range { Limits }
import ./sweep
import ./tiny { e2m1, e4m3 }

fn hunt(rewrite: Rewrite, arithmetic: Arithmetic, seeds: [Seed], draws: Size) -> List<Candidate> {
  var hunter = Hunter.new(rewrite, draws)
  hunter.hunt(arithmetic, Domain.new(arithmetic.format, rewrite.input_names.size), seeds)
}

fn kinds_found(left: Str, right: Str, format: Format, seeds: [Seed] = []) -> List<Kind> {
  rewrite = formula.parse(left, right)
  arithmetic = Arithmetic { format }
  candidates = hunt(rewrite, arithmetic, seeds, 20_000)
  for candidate in candidates {
    expect difference.confirm(rewrite, arithmetic, candidate.kind, candidate.inputs) is not none
  }

  Kind.all.filter(kind => candidates.any(candidate => candidate.kind == kind))
}

test "guesses find differences at special values, and at the formulas' constants" {
  expect kinds_found("x * y", "y * x", binary64) == []
  expect kinds_found("x + 0", "x", binary64) == [:zero_sign, :flags]
  expect kinds_found("x - 12345.678", "-(12345.678 - x)", binary64) == [:zero_sign]
  expect kinds_found("x / 10", "x * 0.1", binary32).has(:value)
}

// These are the 2Sum algorithm's error term with its inputs in each order. They only differ if an
// input is the largest finite value, and then only for a few values of the other.
test "stretching finds a difference that guessing misses" {
  left = "(x - ((x + y) - ((x + y) - x))) + (y - ((x + y) - x))"
  right = "(y - ((x + y) - ((x + y) - y))) + (x - ((x + y) - y))"
  format = e4m3
  census = sweep.exhaust(formula.parse(left, right), Arithmetic { format })
  seeds = census.candidates.map(found => Seed { format, kind: found.kind, inputs: found.inputs })
  expect kinds_found(left, right, binary64) == []
  expect kinds_found(left, right, binary64, seeds) == [:value, :flags]
}

fn expect_as_plain(
  rewrite: Rewrite,
  arithmetic: Arithmetic,
  draws: Size,
  limits: Limits = Limits {},
) {
  domain = Domain.new(arithmetic.format, rewrite.input_names.size, limits)
  census = sweep.exhaust(rewrite, Arithmetic { format: e2m1 })
  seeds =
    census.candidates.map(found => Seed { format: e2m1, kind: found.kind, inputs: found.inputs })

  // A hunter remembers things from one hunt to the next.
  var hunter = Hunter.new(rewrite, draws)
  for given in [seeds[..], [], seeds[..seeds.size / 2]] {
    found = hunter.hunt(arithmetic, domain, given)
    expect found == plain.hunt(rewrite, arithmetic, domain, given, draws)
    expect found.all(own => plain_range.allows(rewrite, limits, arithmetic.format, own.inputs))
  }
}

test "a hunt finds what the plain one finds, over many batches" {
  set_time_limit(120s)
  (left, right) = each(("x * y + z", "fma(x, y, z)"), ("x / 3", "x * (1 / 3)"), ("x + y", "y + x"))
  format = each(binary16, binary32, binary64)
  expect_as_plain(formula.parse(left, right), Arithmetic { format }, 20_023)
}

test "a hunt finds what the plain one finds, for any formulas" (
  arithmetic: Arithmetic,
  start_word: u32,
) {
  var rng = random.new(start_word)
  rewrite = formula.parse("x + {any_formula(2, 3, edit rng)}", any_formula(1, 2, edit rng))
  expect_as_plain(rewrite, arithmetic, rng.below(400))
}

test "a hunt in any ranges finds what the plain one finds" (
  arithmetic: Arithmetic,
  start_word: u32,
) {
  var rng = random.new(start_word)
  rewrite = formula.parse("x + {any_formula(2, 3, edit rng)}", any_formula(1, 2, edit rng))
  limits = any_limits(rewrite, arithmetic.format, 0, edit rng)
  if Domain.new(arithmetic.format, rewrite.input_names.size, limits).is_empty() { return }
  expect_as_plain(rewrite, arithmetic, rng.below(400), limits)
}

test "a hunt in ranges finds what the plain one finds, over many batches" {
  rewrite = formula.parse("x * y + z", "fma(x, y, z)")
  limits = limits_of(rewrite, ["x=1e10:2e10", "z=-1e30:-5", "z=0:1"])
  expect_as_plain(rewrite, Arithmetic { format: binary32 }, 20_023, limits)
}

test "a hunt far from 1 still tries inputs that are equal or opposite" {
  (left, right, kind, options) = each(
    ("x - y", "-(y - x)", Kind.zero_sign, "1e10:2e10"),
    ("x - y", "-(y - x)", Kind.zero_sign, "x=1.1e10:1.2e10"),
    ("x - y", "-(y - x)", Kind.zero_sign, "y=1.1e10:1.2e10"),
    ("x + y", "-(-x - y)", Kind.zero_sign, "x=1e10:2e10 y=-3e10:-1.5e10"),
    ("abs(x - y) + abs(y - z)", "-(0 - abs(x - y) - abs(y - z))", Kind.zero_sign, "1e10:2e10"),
  )
  rewrite = formula.parse(left, right)
  limits = limits_of(rewrite, options.words().map(word => "{word}"))
  domain = Domain.new(binary64, rewrite.input_names.size, limits)
  var hunter = Hunter.new(rewrite, 20_000)
  expect hunter.hunt(Arithmetic { format: binary64 }, domain, []).any(found => found.kind == kind)
}
