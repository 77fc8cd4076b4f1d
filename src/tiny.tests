// The small formats that several tests use.
import ./format { Format }

pub const e2m1 = Format { exponent_bits: 2, fraction_bits: 1 }
pub const e2m2 = Format { exponent_bits: 2, fraction_bits: 2 }
pub const e3m2 = Format { exponent_bits: 3, fraction_bits: 2 }
pub const e4m3 = Format { exponent_bits: 4, fraction_bits: 3 }
pub const e8m5 = Format { exponent_bits: 8, fraction_bits: 5 }
