// Why stepping from one short value to the next leaves none out.
part of short

proof fn ends_in_zeros(format: Format, x: Bits) {
  require is_short(format, x)
  claim x & spare_bits(format, x) == 0

  reads_as_ieee(format, x)
  significand = format.unpack(x).significand
  prove any places in 0..64 {
    significand & ((u64(1) << places) - 1) == 0 and significand >> places <= 255
  }

  prove every places in 0..64 {
    if significand & ((u64(1) << places) - 1) == 0 and significand >> places <= 255 {
      x & spare_bits(format, x) == 0
    }
  } by bits
}

proof fn finite_by_head(format: Format, x: Bits, y: Bits) {
  claim if x >> format.fraction_bits == y >> format.fraction_bits {
    format.is_finite(x) == format.is_finite(y)
  } by bits
}

proof fn none_is_skipped(format: Format, x: Bits, y: Bits) {
  require x < y, x >> format.fraction_bits == y >> format.fraction_bits
  require y & spare_bits(format, y) == 0
  claim (x | spare_bits(format, x)) < y

  (a, b) = (format.unpack(x).significand, format.unpack(y).significand)
  prove a <= b by bits
  stays_below(x, y, max(a.bit_width() - 8, 0), max(b.bit_width() - 8, 0))
}

proof fn stays_below(x: u64, y: u64, few: Int, many: Int) {
  require x < y, 0 <= few <= many < 64, y & ((u64(1) << many) - 1) == 0
  claim (x | ((u64(1) << few) - 1)) < y by bits
}
