// A row holds one step's results for up to 1,024 inputs, a lane for each. Its lanes come in groups
// of 16, and a fact about all of them, such as a flag, is a mask with a bit for each lane.
import masks
import ./arithmetic { Arithmetic, Operation }
import ./difference { Kind, kind_count }
import ./format { Bits, Format }
import ./formula { Outcomes }
import ./ieee { is_pattern }
import ./rounding { Flags, Outcome, flag_count }

pub const group_size = 16
pub const max_groups = 64
pub const max_lanes = max_groups * group_size

pub type GroupCount = Int where 1 <= it <= max_groups
pub type Lane = Int where 0 <= it < max_lanes
pub type Group<T> = [T; group_size]
pub type Mask = [u16; max_groups]

pub const no_lanes: Mask = [0; max_groups]

pub inline fn has_lane(mask: Mask, lane: Lane) -> Bool {
  (mask[lane / group_size] >> (lane % group_size)) & 1 == 1
}

// Returns a lane's bit in its group's part of a mask, if the lane is in the mask.
pub inline fn lane_bit(k: Int, is_set: Bool) -> u16 {
  if is_set { u16(1) << k } else { 0 }
}

inline fn whole_group(is_set: Bool) -> u16 {
  if is_set { 0xffff } else { 0 }
}

pub inline fn first_lane(mask: Mask) -> Lane? {
  claim (result is none) == every g in 0..max_groups { mask[g] == 0 }

  groups = masks.bitmask_x64(g => mask[g] != 0)
  if groups == 0 { return none }

  g = groups.trailing_zeros()
  g * group_size + mask[g].trailing_zeros()
}

// How many of the first `end` lanes are in a mask.
pub spec fn marked(mask: Mask, end: Int) -> Int {
  require end <= max_lanes

  if end <= 0 { 0 } else { marked(mask, end - 1) + Int(has_lane(mask, end - 1)) }
}

pub inline fn lane_count(mask: Mask) -> Int {
  claim result == marked(mask, max_lanes)

  var count: u16 = 0
  for g in 0..max_groups {
    proof group_adds_its_bits(mask, g)
    count += u16(mask[g].count_ones())
  }

  count
}

// How many of a group's first `end` lanes are set.
spec fn set_bits(group: u16, end: Int) -> Int {
  require end <= group_size

  if end <= 0 { 0 } else { set_bits(group, end - 1) + Int((group >> (end - 1)) & 1) }
}

proof fn group_adds_its_bits(mask: Mask, g: Int) {
  require 0 <= g < max_groups
  claim marked(mask, (g + 1) * group_size) == marked(mask, g * group_size) + mask[g].count_ones()

  prove every k in 0..group_size + 1 {
    marked(mask, g * group_size + k) == marked(mask, g * group_size) + set_bits(mask[g], k)
  }
}

pub proof fn empty_groups_add_nothing(mask: Mask, groups: Int) {
  require 0 <= groups <= max_groups, every g in groups..max_groups { mask[g] == 0 }
  claim marked(mask, max_lanes) == marked(mask, groups * group_size)

  prove every end in groups * group_size..max_lanes + 1 {
    marked(mask, end) == marked(mask, groups * group_size)
  }
}

pub fn consecutive(first: Bits, groups: GroupCount) -> List<Group<Bits>> {
  claim result.size == groups
  claim every g in 0..groups {
    every k in 0..group_size { result[g][k] == first + g * group_size + k }
  }

  var values = List.filled(groups, [first; group_size])
  for g, edit group in values {
    for k in 0..group_size { group[k] += u64(g * group_size + k) }
  }

  values
}

// One way to do a format's arithmetic on rows. Each method works on the first `groups` groups, and
// what it leaves in the others means nothing.
pub trait Calculator {
  type Row: Owned

  // The claims below only bind a calculator that says that it's proved, and defines these terms.
  spec is_proved(self) -> Bool { false }
  spec proved_arithmetic(self) -> Arithmetic { Arithmetic { format: format.binary64 } }
  spec outcome(self, _row: Self.Row, _lane: Lane) -> Outcome { Outcome { bits: 0 } }

  // Says that a lane holds a value of the format, and that what the row notes about it is true.
  spec is_sound(self, _row: Self.Row, _lane: Lane) -> Bool { false }

  // A uniform row has the same outcome in every lane, and can only be written by `fill`.
  new_row(self, is_uniform: Bool) -> Self.Row uses nothing

  fill(self, outcome: Outcome, edit out: Self.Row) uses nothing
    claim every lane in 0..max_lanes {
      if @is_proved() and is_pattern(@proved_arithmetic().format, outcome.bits) {
        @is_sound(out, lane) and @outcome(out, lane) == outcome
      }
    }

  load(self, values: [Group<Bits>], groups: GroupCount, edit out: Self.Row) uses nothing
    claim every lane in 0..groups * group_size {
      if @is_proved()
          and values.size >= groups
          and is_pattern(
            @proved_arithmetic().format,
            values[lane / group_size][lane % group_size],
          ) {
        @is_sound(out, lane)
          and @outcome(out, lane) == Outcome { bits: values[lane / group_size][lane % group_size] }
      }
    }

  // Loads consecutive bit patterns.
  count_up(self, first: Bits, groups: GroupCount, edit out: Self.Row) uses nothing {
    claim every lane in 0..groups * group_size {
      if @is_proved() and first + lane <= @proved_arithmetic().format.all_bits() {
        @is_sound(out, lane) and @outcome(out, lane) == Outcome { bits: u64(first + lane) }
      }
    }

    @load(consecutive(first, groups), groups, edit out)
  }

  // The result has its operands' flags as well as its own.
  apply(
    self,
    operation: Operation,
    a: Self.Row,
    b: Self.Row,
    c: Self.Row,
    groups: GroupCount,
    edit out: Self.Row,
  ) uses nothing
    claim every lane in 0..groups * group_size {
      (x, y, z) = (@outcome(a, lane), @outcome(b, lane), @outcome(c, lane))
      if @is_proved()
          and @is_sound(a, lane)
          and @is_sound(b, lane)
          and @is_sound(c, lane)
          and (operation.arity == 3 or z == y) {
        @is_sound(out, lane)
          and @outcome(out, lane) == @proved_arithmetic().meaning(operation, x, y, z)
      }
    }

  // Returns the lanes that hold a NaN.
  nans(self, row: Self.Row, groups: GroupCount) -> Mask uses nothing

  compare(
    self,
    left: Self.Row,
    right: Self.Row,
    groups: GroupCount,
    edit out: Comparison,
  ) uses nothing
    claim every lane in 0..groups * group_size {
      if @is_proved() {
        out.sorts(@proved_arithmetic().format, lane, Outcomes {
          left: @outcome(left, lane),
          right: @outcome(right, lane),
        })
      }
    }
}

// Which lanes of two rows differ in each way, and which have each flag on either side.
pub data Comparison {
  differs: [Mask; kind_count] = [no_lanes; kind_count],
  raised: [Mask; flag_count] = [no_lanes; flag_count],
  // The lanes in which `Rewrite.uses_open_sign` holds. Rows fills this in, and not a Calculator.
  open_signs: Mask = no_lanes,
}

// Says that a lane is marked with just those kinds of difference that these outcomes have.
pub spec fn Comparison.sorts(self, format: Format, lane: Lane, outcomes: Outcomes) -> Bool {
  every kind: Kind {
    has_lane(@differs[Int(kind)], lane) == kind.separates(format, outcomes)
  }
}

pub inline fn Comparison.raised_in(self, lane: Lane) -> Flags {
  var flags: Flags = 0
  for flag in 0..flag_count { flags |= u8(has_lane(@raised[flag], lane)) << flag }
  flags
}

pub inline fn Comparison.differing_lanes(self) -> Mask {
  claim every g in 0..max_groups {
    result[g] == @differs[0][g] | @differs[1][g] | @differs[2][g]
  }

  var lanes = no_lanes
  for kind in 0..kind_count {
    for g in 0..max_groups { lanes[g] |= @differs[kind][g] }
  }

  lanes
}

pub const signature_count = 1 << (kind_count + flag_count)

// Returns a number for each lane of a group. Lanes have the same one if they show the same kinds
// of difference and raise the same flags.
pub inline fn Comparison.signatures(self, group: Int) -> Group<u8> {
  var signatures = [u32(0); group_size]
  for i in 0..kind_count + flag_count {
    mask = u32(if i < kind_count { @differs[i][group] } else { @raised[i - kind_count][group] })
    for k in 0..group_size {
      signatures[k] = if mask & (u32(1) << k) != 0 {
        signatures[k] | (u32(1) << i)
      } else {
        signatures[k]
      }
    }
  }

  var bytes = [u8(0); group_size]
  for k in 0..group_size { bytes[k] = u8(signatures[k]) }
  bytes
}

pub inline fn Comparison.lanes_raising(self, flags: Flags) -> Mask {
  var lanes = [u16.max_value(); max_groups]
  for flag in 0..flag_count {
    unwanted = whole_group((flags >> flag) & 1 == 0)
    for g in 0..max_groups { lanes[g] &= @raised[flag][g] ^ unwanted }
  }

  lanes
}

// Forgets the differences in the groups that weren't compared.
pub simd fn Comparison.keep_only(edit self, groups: GroupCount) {
  claim every kind in 0..kind_count {
    every g in 0..max_groups {
      @differs[kind][g] == if g < groups { (old @differs)[kind][g] } else { 0 }
    }
  }

  if groups == max_groups { return }

  for kind in 0..kind_count {
    for g in 0..max_groups { @differs[kind][g] &= whole_group(u16(g) < u16(groups)) }
  }
}

// Which lanes of a row hold special values, and which have each flag. Flags are worked out from
// these masks, hundreds of lanes to an instruction, so that an operation's loop has less to do.
pub data Marks {
  nan: Mask = no_lanes,
  signaling: Mask = no_lanes,
  infinite: Mask = no_lanes,
  invalid: Mask = no_lanes,
  divide_by_zero: Mask = no_lanes,
  overflow: Mask = no_lanes,
  underflow: Mask = no_lanes,
  inexact: Mask = no_lanes,
}

pub spec fn Marks.flags_in(self, lane: Lane) -> Flags {
  (if has_lane(@invalid, lane) { rounding.invalid } else { 0 })
    | (if has_lane(@divide_by_zero, lane) { rounding.divide_by_zero } else { 0 })
    | (if has_lane(@overflow, lane) { rounding.overflow } else { 0 })
    | (if has_lane(@underflow, lane) { rounding.underflow } else { 0 })
    | (if has_lane(@inexact, lane) { rounding.inexact } else { 0 })
}

pub inline fn Marks.copy_from(edit self, other: Marks) { self = other }

pub inline fn Marks.add_flags(edit self, other: Marks) {
  for g in 0..max_groups {
    @invalid[g] |= other.invalid[g]
    @divide_by_zero[g] |= other.divide_by_zero[g]
    @overflow[g] |= other.overflow[g]
    @underflow[g] |= other.underflow[g]
    @inexact[g] |= other.inexact[g]
  }
}

// What an operation saw in one group. Only `nan` and `infinite` have to be right in a lane whose
// exact result isn't a finite number, or that has an operand which isn't.
pub data Events {
  nan: u16 = 0,
  infinite: u16 = 0,
  zero_divisor: u16 = 0,
  // An overflow can be left out of this if its result is infinite.
  too_large: u16 = 0,
  tiny: u16 = 0,
  rounded: u16 = 0,
}

// Keeps a group's events where the flags will be, until `settle` is called.
pub inline fn Marks.note(edit self, group: Int, events: Events) {
  @nan[group] = events.nan
  @infinite[group] = events.infinite
  @divide_by_zero[group] = events.zero_divisor
  @overflow[group] = events.too_large
  @underflow[group] = events.tiny
  @inexact[group] = events.rounded
}

// Notes that nothing happened in any group, for a loop that only writes the events that it can
// have.
pub inline fn Marks.clear_events(edit self) {
  set_all(edit @nan, false)
  set_all(edit @infinite, false)
  set_all(edit @divide_by_zero, false)
  set_all(edit @overflow, false)
  set_all(edit @underflow, false)
}

pub inline fn Marks.has_special(self, groups: GroupCount) -> Bool {
  masks.bitmask_x64(g => @nan[g] | @infinite[g] != 0).trailing_zeros() < groups
}

pub inline fn Marks.is_all_nan(self, groups: GroupCount) -> Bool {
  masks.bitmask_x64(g => @nan[g] != u16.max_value()).trailing_zeros() >= groups
}

// Turns the events that were noted into flags, and adds the operands' flags.
pub inline fn Marks.settle(edit self, a: Marks, b: Marks, c: Marks) {
  for g in 0..max_groups {
    nan_operand = a.nan[g] | b.nan[g] | c.nan[g]
    is_defined = ~(@nan[g] | a.infinite[g] | b.infinite[g] | c.infinite[g])
    is_pole = @divide_by_zero[g] & is_defined
    is_real = is_defined & ~is_pole
    overflows = (@overflow[g] | @infinite[g]) & is_real
    is_inexact = (@inexact[g] & is_real) | overflows
    signals = a.signaling[g] | b.signaling[g] | c.signaling[g]
    @signaling[g] = 0
    @invalid[g] = (@nan[g] & ~nan_operand) | signals | a.invalid[g] | b.invalid[g] | c.invalid[g]
    @divide_by_zero[g] = is_pole | a.divide_by_zero[g] | b.divide_by_zero[g] | c.divide_by_zero[g]
    @overflow[g] = overflows | a.overflow[g] | b.overflow[g] | c.overflow[g]
    @underflow[g] = (@underflow[g] & is_inexact) | a.underflow[g] | b.underflow[g] | c.underflow[g]
    @inexact[g] = is_inexact | a.inexact[g] | b.inexact[g] | c.inexact[g]
  }
}

// Marks every lane as having this outcome.
pub inline fn Marks.fill(edit self, format: Format, outcome: Outcome) {
  Outcome { bits, flags } = outcome
  set_all(edit @nan, format.is_nan(bits))
  set_all(edit @signaling, format.is_signaling(bits))
  set_all(edit @infinite, format.is_infinite(bits))
  @fill_flags(flags)
}

inline fn Marks.fill_flags(edit self, flags: Flags) {
  set_all(edit @invalid, flags & rounding.invalid != 0)
  set_all(edit @divide_by_zero, flags & rounding.divide_by_zero != 0)
  set_all(edit @overflow, flags & rounding.overflow != 0)
  set_all(edit @underflow, flags & rounding.underflow != 0)
  set_all(edit @inexact, flags & rounding.inexact != 0)
}

pub inline fn set_all(edit mask: Mask, is_set: Bool) {
  bits = whole_group(is_set)
  for g in 0..max_groups { mask[g] = bits }
}

// Marks the special values among these, with no flags.
pub inline fn Marks.load(edit self, format: Format, values: [Group<Bits>], groups: GroupCount) {
  require groups <= values.size

  (magnitude_mask, infinity, quiet_nan) =
    (format.sign_bit() - 1, format.infinity(), format.quiet_nan())
  for g in 0..groups {
    var nan: u16 = 0, quiet: u16 = 0, infinite: u16 = 0
    for k in 0..group_size {
      magnitude = values[g][k] & magnitude_mask
      nan |= lane_bit(k, magnitude > infinity)
      quiet |= lane_bit(k, magnitude >= quiet_nan)
      infinite |= lane_bit(k, magnitude == infinity)
    }

    (@nan[g], @signaling[g], @infinite[g]) = (nan, nan & ~quiet, infinite)
  }

  @fill_flags(0)
}

// Finishes a comparison in which the values have been compared. It may count two NaNs as different.
pub inline fn Comparison.settle(edit self, left: Marks, right: Marks) {
  claim every lane in 0..max_lanes {
    are_nans = has_lane(left.nan, lane) and has_lane(right.nan, lane)
    has_lane(@differs[Int(Kind.value)], lane)
      == (has_lane((old @differs)[Int(Kind.value)], lane) and not are_nans)
  }

  claim @differs[Int(Kind.zero_sign)] == (old @differs)[Int(Kind.zero_sign)]
  claim every lane in 0..max_lanes {
    has_lane(@differs[Int(Kind.flags)], lane) == (left.flags_in(lane) != right.flags_in(lane))
  }

  edit value = @differs[Int(Kind.value)]
  for g in 0..max_groups { value[g] &= ~(left.nan[g] & right.nan[g]) }

  set_all(edit @differs[Int(Kind.flags)], false)
  @compare_flag(rounding.invalid, left.invalid, right.invalid)
  @compare_flag(rounding.divide_by_zero, left.divide_by_zero, right.divide_by_zero)
  @compare_flag(rounding.overflow, left.overflow, right.overflow)
  @compare_flag(rounding.underflow, left.underflow, right.underflow)
  @compare_flag(rounding.inexact, left.inexact, right.inexact)
  prove every lane in 0..max_lanes {
    has_lane(@differs[Int(Kind.flags)], lane) == (left.flags_in(lane) != right.flags_in(lane))
  } by {
    flags_differ(left, right, @differs[Int(Kind.flags)], lane)
  }
}

proof fn flags_differ(left: Marks, right: Marks, differs: Mask, lane: Lane) {
  spec g = lane / group_size

  require differs[g]
    == (left.invalid[g] ^ right.invalid[g])
      | (left.divide_by_zero[g] ^ right.divide_by_zero[g])
      | (left.overflow[g] ^ right.overflow[g])
      | (left.underflow[g] ^ right.underflow[g])
      | (left.inexact[g] ^ right.inexact[g])

  claim has_lane(differs, lane) == (left.flags_in(lane) != right.flags_in(lane))
}

inline fn Comparison.compare_flag(edit self, flag: Flags, left: Mask, right: Mask) {
  claim @differs[0] == (old @differs)[0] and @differs[1] == (old @differs)[1]
  claim every g in 0..max_groups {
    @differs[2][g] == (old @differs)[2][g] | (left[g] ^ right[g])
  }

  edit differs = @differs[Int(Kind.flags)]
  for g in 0..max_groups { differs[g] |= left[g] ^ right[g] }

  edit raised = @raised[flag.trailing_zeros()]
  for g in 0..max_groups { raised[g] = left[g] | right[g] }
}
