import ./format { binary64 }
import ./formula

fn kinds_at(left: Str, right: Str, x: F64) -> List<Kind> {
  rewrite = formula.parse(left, right)
  arithmetic = Arithmetic { format: binary64 }
  Kind.all.filter(kind => confirm(rewrite, arithmetic, kind, [x.bits(), 0, 0]) is not none)
}

expect Kind.all.size == kind_count

test "each kind of difference is told from the others" {
  expect kinds_at("x", "x", 1.0) == []
  expect kinds_at("x", "-x", 1.0) == [:value]
  expect kinds_at("x + 0", "x", -0.0) == [:zero_sign]
  expect kinds_at("x / 3 * 3", "x", 1.0) == [:flags]
  expect kinds_at("x - x", "0", F64.infinity()) == [:value, :flags]
  expect kinds_at("x * x", "-0", 1e-200) == [:zero_sign, :flags]
}

test "two NaNs are the same result, whatever their bits" {
  expect kinds_at("x * nan", "-nan", 1.0) == []
  expect kinds_at("x / 0", "nan", 0.0) == [:flags]
}
