// Why `Shape.round` gives what IEEE 754 asks for.
part of wide

proof fn shift_is_to_whole(
  significand: u64,
  dropped: Int,
  is_negative: Bool,
  arithmetic: Arithmetic,
) {
  spec nearest = u64(arithmetic.rounding == :nearest)
  spec rises = rise_mask(arithmetic.rounding, is_negative)
  spec below_one = (u64(1) << dropped) - 1
  spec increment = ((below_one >> Int(nearest)) & rises) + ((significand >> dropped) & nearest)

  require significand < 1 << 55, 2 <= dropped <= 56

  claim (significand + increment) >> dropped
    == ieee.to_whole(significand, dropped, is_negative, arithmetic.rounding)
  claim (significand & below_one == 0) == ieee.is_whole(significand, dropped)
}

proof fn carry_is_to_whole(significand: u64, is_negative: Bool, arithmetic: Arithmetic) {
  spec nearest = u64(arithmetic.rounding == :nearest)
  spec rises = rise_mask(arithmetic.rounding, is_negative)
  spec extra_bits = 54 - arithmetic.format.fraction_bits
  spec increment = ((((u64(1) << extra_bits) - 1) >> Int(nearest)) + nearest) & rises
  spec units = ieee.to_whole(significand, extra_bits, is_negative, arithmetic.rounding)

  require 1 << 54 <= significand < 1 << 55

  claim (significand + increment) >> 55 == Int(units == 2 << arithmetic.format.fraction_bits)
  claim 1 << arithmetic.format.fraction_bits <= units <= 2 << arithmetic.format.fraction_bits
}

proof fn small_units(
  significand: u64,
  fraction_bits: Int,
  places: Int,
  is_negative: Bool,
  rounding: Rounding,
) {
  spec dropped = min(places, 56)

  require significand < 1 << 55, 1 <= fraction_bits <= 52, places > 54 - fraction_bits

  claim ieee.to_whole(significand, places, is_negative, rounding)
    == ieee.to_whole(significand, dropped, is_negative, rounding)
  claim ieee.is_whole(significand, places) == ieee.is_whole(significand, dropped)
  claim ieee.to_whole(significand, dropped, is_negative, rounding) <= 1 << fraction_bits

  prove significand / (1 << dropped) < 1 << fraction_bits by bits
}

// The steps of `Shape.fit`, in IEEE 754's terms.
spec fn fitted(
  arithmetic: Arithmetic,
  is_negative: Bool,
  significand: u64,
  binade: Int,
) -> ieee.Rounded {
  Arithmetic { format, rounding } = arithmetic
  extra_bits = 54 - format.fraction_bits
  dropped = min(extra_bits - min(binade, 0), 56)
  ieee.Rounded {
    units: ieee.to_whole(significand, dropped, is_negative, rounding),
    is_exact: ieee.is_whole(significand, dropped),
    binade: binade + Int(
      ieee.to_whole(significand, extra_bits, is_negative, rounding) == 2 << format.fraction_bits
    ),
  }
}

proof fn fit_is_right(
  arithmetic: Arithmetic,
  is_negative: Bool,
  significand: u64,
  binade: Int,
  fit: Fit,
) {
  spec format = arithmetic.format
  spec steps = fitted(arithmetic, is_negative, significand, binade)

  require 1 << 54 <= significand < 1 << 55
  require fit.magnitude
    == (min(max(binade, 0), 2 * format.bias()) << format.fraction_bits) + steps.units
  require fit.is_inexact != steps.is_exact, fit.is_tiny == (steps.binade < 0)

  claim ieee.round(
    format,
    arithmetic.rounding,
    is_negative,
    significand,
    binade + format.min_exponent() - 54,
  ).matches(fit.outcome(arithmetic, is_negative))

  sign = if is_negative { format.sign_bit() } else { 0 }
  exponent = binade + format.min_exponent()
  carry_is_to_whole(significand, is_negative, arithmetic)
  if binade < 0 {
    small_units(
      significand,
      format.fraction_bits,
      54 - format.fraction_bits - binade,
      is_negative,
      arithmetic.rounding,
    )
  }

  sticky.top_place_is(significand, 54)

  assembled_is_packed(
    format,
    arithmetic.rounding,
    sign,
    u64(steps.units),
    steps.is_exact,
    exponent,
    steps.binade - binade,
  )
  fit_is_assembled(
    arithmetic,
    is_negative,
    u64(steps.units),
    steps.is_exact,
    binade,
    steps.binade - binade,
    fit,
  )
}

proof fn fit_is_assembled(
  arithmetic: Arithmetic,
  is_negative: Bool,
  units: u64,
  is_exact: Bool,
  binade: Int,
  carry: Int,
  fit: Fit,
) {
  spec format = arithmetic.format
  spec sign = if is_negative { format.sign_bit() } else { 0 }

  require binade < 0 or units >= 1 << format.fraction_bits
  require fit.magnitude == (min(max(binade, 0), 2 * format.bias()) << format.fraction_bits) + units
  require fit.is_inexact != is_exact, fit.is_tiny == (binade + carry < 0)

  claim fit.outcome(arithmetic, is_negative) == assembled(
    format,
    direction_of(arithmetic.rounding, is_negative),
    sign,
    units,
    is_exact,
    binade + format.min_exponent(),
    carry,
  )

  prove format.infinity()
    == ((2 * format.bias()) << format.fraction_bits) + (1 << format.fraction_bits)
}

spec fn Fit.outcome(self, arithmetic: Arithmetic, is_negative: Bool) -> Outcome {
  format = arithmetic.format
  stops_short = direction_of(arithmetic.rounding, is_negative) == :toward_zero
  size = min(@magnitude, if stops_short { format.max_finite() } else { format.infinity() })
  Rounded {
    bits: (if is_negative { format.sign_bit() } else { 0 }) | size,
    is_inexact: @is_inexact,
    is_tiny: @is_tiny,
    is_too_large: @magnitude >= format.infinity(),
  }.outcome()
}

// The 55 bits that `Shape.round` takes from the bits of a head stand for the head and its tail.
proof fn cut_stands_for_head(
  arithmetic: Arithmetic,
  is_negative: Bool,
  head_size: u64,
  lean: Int,
  cut: u64,
  significand: u64,
  exponent: Int,
) {
  spec head = binary64.unpack(head_size)

  require binary64.min_normal() < head_size < binary64.infinity(), -1 <= lean <= 1
  require cut == head_size - Int(lean < 0)
  require significand
    == ((binary64.fraction(cut) | binary64.min_normal()) << 2)
      | u64(if lean < 0 { 3 } else { lean })

  claim 1 << 54 <= significand < 1 << 55
  claim ieee.round(
    arithmetic.format,
    arithmetic.rounding,
    is_negative,
    significand,
    Int(cut >> 52) - 1077 + exponent,
  )
    == ieee.round(
      arithmetic.format,
      arithmetic.rounding,
      is_negative,
      8 * head.significand + lean,
      head.exponent - 3 + exponent,
    )

  places = Int(cut >> 52) - 1077 - (head.exponent - 3)

  sticky.rounds_alike(
    arithmetic.format,
    arithmetic.rounding,
    is_negative,
    significand,
    8 * head.significand + lean,
    places,
    Int(cut >> 52) - 1077 + exponent,
  )
}
