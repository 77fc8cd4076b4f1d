// A row holds one step's results for up to 1,024 inputs, a lane for each. Its lanes come in groups
// of 16, and a fact about all of them, such as a flag, is a mask with a bit for each lane.
import ./arithmetic { Operation }
import ./difference { Kind, kind_count }
import ./format { Bits, Format }
import ./rounding { Flags, Outcome, flag_count }

pub const group_size = 16
pub const max_groups = 64
pub const max_lanes = max_groups * group_size

pub type GroupCount = Int where 1 <= it <= max_groups
pub type Lane = Int where 0 <= it < max_lanes
pub type Group<T> = [T; group_size]
pub type Mask = [u16; max_groups]

pub const no_lanes: Mask = [0; max_groups]

pub inline fn has_lane(mask: Mask, lane: Lane) -> Bool {
  (mask[lane / group_size] >> (lane % group_size)) & 1 == 1
}

// Returns a lane's bit in its group's part of a mask, if the lane is in the mask.
pub inline fn lane_bit(k: Int, is_set: Bool) -> u16 {
  if is_set { u16(1) << k } else { 0 }
}

inline fn whole_group(is_set: Bool) -> u16 {
  if is_set { 0xffff } else { 0 }
}

// One way to do a format's arithmetic on rows. Each method works on the first `groups` groups, and
// what it leaves in the others means nothing.
pub trait Calculator {
  type Row: Owned

  // A uniform row has the same outcome in every lane, and can only be written by `fill`.
  new_row(self, is_uniform: Bool) -> Self.Row uses nothing
  fill(self, outcome: Outcome, edit out: Self.Row) uses nothing
  load(self, values: [Group<Bits>], groups: GroupCount, edit out: Self.Row) uses nothing

  // The result has its operands' flags as well as its own.
  apply(
    self,
    operation: Operation,
    a: Self.Row,
    b: Self.Row,
    c: Self.Row,
    groups: GroupCount,
    edit out: Self.Row,
  ) uses nothing

  compare(
    self,
    left: Self.Row,
    right: Self.Row,
    groups: GroupCount,
    edit out: Comparison,
  ) uses nothing
}

// Which lanes of two rows differ in each way, and which have each flag on either side.
pub data Comparison {
  differs: [Mask; kind_count] = [no_lanes; kind_count],
  raised: [Mask; flag_count] = [no_lanes; flag_count],
}

pub inline fn Comparison.raised_in(self, lane: Lane) -> Flags {
  var flags: Flags = 0
  for flag in 0..flag_count { flags |= u8(has_lane(@raised[flag], lane)) << flag }
  flags
}

// The positions of the flags' bits.
const invalid = rounding.invalid.trailing_zeros()
const divide_by_zero = rounding.divide_by_zero.trailing_zeros()
const overflow = rounding.overflow.trailing_zeros()
const underflow = rounding.underflow.trailing_zeros()
const inexact = rounding.inexact.trailing_zeros()

// Which lanes of a row hold special values, and which have each flag. Flags are worked out from
// these masks, hundreds of lanes to an instruction, so that an operation's loop has less to do.
pub data Marks {
  nan: Mask = no_lanes,
  signaling: Mask = no_lanes,
  infinite: Mask = no_lanes,
  flags: [Mask; flag_count] = [no_lanes; flag_count],
}

// What an operation saw in one group. Only `nan` and `infinite` have to be right in a lane whose
// exact result isn't a finite number, or that has an operand which isn't.
pub data Events {
  nan: u16 = 0,
  infinite: u16 = 0,
  zero_divisor: u16 = 0,
  // An overflow can be left out of this if its result is infinite.
  too_large: u16 = 0,
  tiny: u16 = 0,
  rounded: u16 = 0,
}

// Keeps a group's events where the flags will be, until `settle` is called.
pub inline fn Marks.note(edit self, group: Int, events: Events) {
  @nan[group] = events.nan
  @infinite[group] = events.infinite
  @flags[divide_by_zero][group] = events.zero_divisor
  @flags[overflow][group] = events.too_large
  @flags[underflow][group] = events.tiny
  @flags[inexact][group] = events.rounded
}

// Turns the events that were noted into flags, and adds the operands' flags.
pub inline fn Marks.settle(edit self, a: Marks, b: Marks, c: Marks) {
  for g in 0..max_groups {
    nan_operand = a.nan[g] | b.nan[g] | c.nan[g]
    is_defined = ~(@nan[g] | a.infinite[g] | b.infinite[g] | c.infinite[g])
    is_pole = @flags[divide_by_zero][g] & is_defined
    is_real = is_defined & ~is_pole
    overflows = (@flags[overflow][g] | @infinite[g]) & is_real
    is_inexact = (@flags[inexact][g] & is_real) | overflows
    signals = a.signaling[g] | b.signaling[g] | c.signaling[g]
    @signaling[g] = 0
    @flags[invalid][g] = (@nan[g] & ~nan_operand) | signals | inherited(invalid, g, a, b, c)
    @flags[divide_by_zero][g] = is_pole | inherited(divide_by_zero, g, a, b, c)
    @flags[overflow][g] = overflows | inherited(overflow, g, a, b, c)
    @flags[underflow][g] = (@flags[underflow][g] & is_inexact) | inherited(underflow, g, a, b, c)
    @flags[inexact][g] = is_inexact | inherited(inexact, g, a, b, c)
  }
}

inline fn inherited(flag: Int, group: Int, a: Marks, b: Marks, c: Marks) -> u16 {
  a.flags[flag][group] | b.flags[flag][group] | c.flags[flag][group]
}

// Marks every lane as having this outcome.
pub inline fn Marks.fill(edit self, format: Format, outcome: Outcome) {
  for g in 0..max_groups {
    @nan[g] = whole_group(format.is_nan(outcome.bits))
    @signaling[g] = whole_group(format.is_signaling(outcome.bits))
    @infinite[g] = whole_group(format.is_infinite(outcome.bits))
  }

  for flag in 0..flag_count {
    for g in 0..max_groups {
      @flags[flag][g] = whole_group((outcome.flags >> flag) & 1 == 1)
    }
  }
}

// Marks the special values among these, with no flags.
pub inline fn Marks.load(edit self, format: Format, values: [Group<Bits>], groups: GroupCount) {
  require groups <= values.size

  (magnitude_mask, infinity, quiet_nan) =
    (format.sign_bit() - 1, format.infinity(), format.quiet_nan())
  for g in 0..groups {
    var nan: u16 = 0, quiet: u16 = 0, infinite: u16 = 0
    for k in 0..group_size {
      magnitude = values[g][k] & magnitude_mask
      nan |= lane_bit(k, magnitude > infinity)
      quiet |= lane_bit(k, magnitude >= quiet_nan)
      infinite |= lane_bit(k, magnitude == infinity)
    }

    (@nan[g], @signaling[g], @infinite[g]) = (nan, nan & ~quiet, infinite)
  }

  for flag in 0..flag_count { @flags[flag] = no_lanes }
}

// Finishes a comparison in which the values have been compared. It may count two NaNs as different.
pub inline fn Comparison.settle(edit self, left: Marks, right: Marks) {
  for g in 0..max_groups {
    var flags_differ: u16 = 0
    for flag in 0..flag_count {
      flags_differ |= left.flags[flag][g] ^ right.flags[flag][g]
      @raised[flag][g] = left.flags[flag][g] | right.flags[flag][g]
    }

    @differs[Int(Kind.value)][g] &= ~(left.nan[g] & right.nan[g])
    @differs[Int(Kind.flags)][g] = flags_differ
  }
}
