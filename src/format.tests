test "a format's name reads back as that format" (format: Format) {
  expect Format.from_name(format.name()) == format
}

expect Format.from_name("e8m23") == binary32
expect Format { exponent_bits: 4, fraction_bits: 3 }.name() == "e4m3"

test "a name that isn't a supported format is refused" {
  name = each("", "e4", "e4m", "em3", "e1m3", "e12m3", "e4m0", "e4m53", "e+4m3", "binary128")
  expect Format.from_name(name) is none
}

test "binary32's landmarks have their usual bits" {
  expect binary32.one() == 0x3f80_0000
  expect binary32.min_normal() == 0x0080_0000
  expect binary32.max_finite() == 0x7f7f_ffff
  expect binary32.infinity() == 0x7f80_0000
  expect binary32.quiet_nan() == 0x7fc0_0000
  expect binary32.is_signaling(0xff80_0001) and not binary32.is_signaling(0x7fc0_0001)
}

test "binary64 values are classified as the processor classifies them" (x: F64) {
  expect binary64.is_nan(x.bits()) == x.is_nan()
  expect binary64.is_finite(x.bits()) == x.is_finite()
  expect binary64.is_zero(x.bits()) == (x == 0.0)
}

expect binary32.unpack(0xbfc0_0000) == Scaled { significand: 0xc0_0000, exponent: -23 }
expect binary32.unpack(1) == Scaled { significand: 1, exponent: -149 }
expect binary32.unpack(1).with_top_bit(4) == Scaled { significand: 16, exponent: -153 }
