// Interval arithmetic on a row's magnitudes.
import ./arithmetic { Operation }

// What's known about all the lanes of a row. A row of consecutive inputs usually stays far from one
// or both of the format's extremes, and its loops can then leave out the steps for that one.
pub data Bounds {
  // These limit the magnitudes of the finite values. If the first isn't 0, those all have one sign.
  // Neither may be NaN, which would pass for being far from both extremes. So the first has to be
  // finite too, since it may be multiplied by 0.
  least: F64 where 0.0 <= it < F64.infinity() = 0.0,
  most: F64 where it >= 0.0 = F64.infinity(),
  may_be_special: Bool = true,
  is_all_nan: Bool = false,
}

pub fn Bounds.is_ordinary(self) -> Bool { @least > 0.0 and not @may_be_special }

// Says whether the values agree in their first 10 bits, so that any is a good estimate of the
// others.
pub fn Bounds.is_tight(self) -> Bool { @is_ordinary() and @most <= @least * (1.0 + 1.0 / 1024.0) }

// Returns bounds on an operation's results before they're rounded.
pub inline fn exact_bounds(operation: Operation, a: Bounds, b: Bounds, c: Bounds) -> Bounds {
  match operation {
    :negate | :abs => a
    // The results only have one sign if the second operands do, including any that aren't finite.
    :copysign => Bounds { ..a, least: if b.is_ordinary() { a.least } else { 0.0 } }
    :sqrt => Bounds { least: a.least.sqrt(), most: a.most.sqrt() }
    :add | :subtract => sum_bounds(a, b)
    :multiply => product_bounds(a, b)
    :divide => Bounds {
      // Divisors of both signs give quotients of both signs, however far those are from zero.
      least: if b.is_ordinary() { a.least / b.most } else { 0.0 },
      most: if b.least == 0.0 { F64.infinity() } else { a.most / b.least },
      may_be_special: a.may_be_special or b.may_be_special,
    }
    :fma => sum_bounds(product_bounds(a, b), c)
  }
}

inline fn sum_bounds(a: Bounds, b: Bounds) -> Bounds {
  Bounds {
    least: if a.least > b.most {
      a.least - b.most
    } else if b.least > a.most {
      b.least - a.most
    } else {
      0.0
    },
    most: a.most + b.most,
    may_be_special: a.may_be_special or b.may_be_special,
  }
}

inline fn product_bounds(a: Bounds, b: Bounds) -> Bounds {
  Bounds {
    least: a.least * b.least,
    most: if a.most == 0.0 or b.most == 0.0 { 0.0 } else { a.most * b.most },
    may_be_special: a.may_be_special or b.may_be_special,
  }
}
