import ./format { binary64 }

fn uses_open_sign(text: Str) -> Bool {
  parse("x", text).uses_open_sign(Arithmetic { format: binary64 }, [(-1.0).bits(), 0, 0])
}

test uses_open_sign {
  "copysign(1, sqrt(x))"              => true
  "copysign(0, -(nan * 1))"           => true
  "copysign(1, copysign(nan, 0 / 0))" => true
  "abs(2 + copysign(1, 0 / 0))"       => true
  "sqrt(x) + -(0 / 0)"                => false
  "copysign(1, x * 2)"                => false
  "copysign(1, -nan)"                 => false
  "copysign(1, abs(0 / 0))"           => false
  "copysign(1, copysign(0 / 0, x))"   => false
  "copysign(nan, 0 / 0) + 1"          => false
  "abs(copysign(1, 0 / 0))"           => false
}
