// Stretches bit patterns from narrow formats to a wider one, hoping to keep what made them fail.
//
// What matters in a fraction is usually at its two ends, so it's cut in two, and new bits go in the
// gap. What matters in an exponent is usually its distance from some landmark, such as the point
// of overflow, or the place where 1 runs out of precision.
//
// Patterns are queued, and then stretched side by side in vector lanes.
import ./batch { Batch }
import ./format { Bits, Format }
import ./rounding { truncated }
import ./row { Lane }
import ./streams { Generator, below, is_in_first, switch }

// A landmark is an exponent that plays the same part in every format: so many halves of the
// exponent range, and so many lengths of the significand, away from 0. Each number is drawn from
// nine choices. A word has to make the same choice as in plain_stretch.tests, or the draws would
// change, so these are in that version's order.
const half_ranges = in_slots([0, 0, 0, -2, -2, 2, 2, -1, 1])
const precisions = in_slots([0, 0, 0, 0, -1, -1, 1, -2, 2])

// Nine choices are kept in eight slots, so that one word can have a bit for each of the 8 * 8
// landmarks. The first two are equal, so they share slot 1, and the last takes slot 0.
fn in_slots(choices: [Int; 9]) -> [Int; 8] {
  require choices[0] == choices[1]

  var slots = [0; 8]
  for choice in 1..9 { slots[choice % 8] = choices[choice] }
  slots
}

// Returns the slot of the choice that `below(word, 9)` would make, in fewer steps. Adding an eighth
// leaves the choice in the top three bits, where the last wraps around to 0. Before that, the first
// choice's words are raised to the second's.
inline fn pick_slot(word: u64) -> u64 {
  raised = max(word, u64.max_value() / 9 + 1)
  (raised +% (raised >> 3)) >> 61
}

// A landmark's number is 8 times its slot in `half_ranges`, plus its slot in `precisions`. This is
// the one at 0.
const origin: u64 = 8 * 1 + 1

// How many landmarks are drawn.
const tries = 6

// Returns a bit for each landmark that's near an exponent, counting from the top.
fn nearby_landmarks(format: Format, exponent: Int) -> u64 {
  var nearby: u64 = 0
  for i, halves in half_ranges {
    for j, lengths in precisions {
      landmark = halves * format.bias() / 2 + lengths * (format.fraction_bits + 1)
      nearby |= u64((exponent - landmark).abs() <= 2) << (63 - (8 * i + j))
    }
  }

  nearby
}

// A value of a narrow format, taken apart once for all the times that it's stretched.
pub type Pattern {
  // An ordinary value's fraction. Any other has only one way to be stretched, and this is the
  // result.
  bits: Bits,
  nearby: u64,
  // This is 0 unless the value is ordinary.
  facts: u64,
}

// Small numbers are packed into one word, so that there's less to copy to the queue.
table Fact     | at: Int | width: Int {
  // These two say where the result goes.
  lane         | 0       | 10
  input        | 10      | 2
  // How far a subnormal's fraction has to move to become a whole significand.
  lead         | 12      | 6
  narrow_bits  | 18      | 6
  // How much larger the wide format's half range is.
  range_growth | 24      | 10
  // This has `exponent_offset` added.
  exponent     | 34      | 12
  is_negative  | 46      | 1
}

const exponent_offset = 2048

inline fn Fact.packed(self, value: Int) -> u64 { u64(value) << @at }
inline fn Fact.of(self, facts: u64) -> Int { Int((facts >> @at) & ((u64(1) << @width) - 1)) }

pub fn Pattern.new(x: Bits, from: Format, to: Format) -> Pattern {
  require from.fits_in(to)

  if not from.is_ordinary(x) {
    sign = if from.is_negative(x) { to.sign_bit() } else { 0 }
    fraction = from.fraction(x) << (to.fraction_bits - from.fraction_bits)
    bits = if from.is_zero(x) { sign } else { sign | to.infinity() | fraction }
    return Pattern { bits, nearby: 0, facts: 0 }
  }

  stored = from.unpack(x)
  number = stored.with_top_bit(from.fraction_bits)
  exponent = number.exponent + from.fraction_bits
  facts = Fact.lead.packed(stored.exponent - number.exponent)
    | Fact.narrow_bits.packed(from.fraction_bits)
    | Fact.range_growth.packed(to.bias() / 2 - from.bias() / 2)
    | Fact.exponent.packed(exponent + exponent_offset)
    | Fact.is_negative.packed(Int(from.is_negative(x)))
  Pattern { bits: from.fraction(x), nearby: nearby_landmarks(from, exponent), facts }
}

// The random words that choose one of the many ways to stretch a pattern.
pub data Choices {
  // How many fraction bits stay before the gap, and what goes in it.
  cut: u64,
  filler: u64,
  // This starts a generator for the other choices.
  start_word: u64,
}

// With a power of two, the queue's columns would compete for the same places in the cache.
const capacity = 360

const lanes = 8

type Column = [u64; capacity]

type Queue {
  bits: Column,
  nearby: Column,
  facts: Column,
  cuts: Column,
  fillers: Column,
  start_words: Column,
}

pub type Stretcher { to: Format, queue: Box<Queue>, size: Size where it <= capacity }

pub fn Stretcher.new(to: Format) -> Stretcher {
  empty: Column = [0; capacity]
  queue = Queue {
    bits: empty,
    nearby: empty,
    facts: empty,
    cuts: empty,
    fillers: empty,
    start_words: empty,
  }

  Stretcher { to, queue: Box.of(queue), size: 0 }
}

pub fn Stretcher.room(self) -> Size { capacity - @size }

// The result is in its place by the time that `finish` returns. Whether a pattern is ordinary is
// hard to predict, so each goes in both the batch and the queue, and only stays in the right one.
pub inline fn Stretcher.add(
  edit self,
  pattern: Pattern,
  choices: Choices,
  input: Int,
  lane: Lane,
  edit batch: Batch,
) {
  require @size < capacity

  batch.set(input, lane, pattern.bits)
  i = @size
  @queue.bits[i] = pattern.bits
  @queue.nearby[i] = pattern.nearby
  @queue.facts[i] = pattern.facts | Fact.input.packed(input) | Fact.lane.packed(lane)
  @queue.cuts[i] = choices.cut
  @queue.fillers[i] = choices.filler
  @queue.start_words[i] = choices.start_word
  @size += Int(pattern.facts != 0)
}

pub simd fn Stretcher.finish(edit self, edit batch: Batch) {
  (to, size) = (@to, @size)
  edit queue = @queue
  for step in 0..(size + lanes - 1) / lanes {
    var results = [Bits(0); lanes]
    for k in 0..lanes {
      i = step * lanes + k
      pattern = Pattern { bits: queue.bits[i], nearby: queue.nearby[i], facts: queue.facts[i] }
      choices = Choices {
        cut: queue.cuts[i],
        filler: queue.fillers[i],
        start_word: queue.start_words[i],
      }

      results[k] = stretched(pattern, choices, to)
    }

    for k in 0..lanes { queue.bits[step * lanes + k] = results[k] }
  }

  for i in 0..size {
    batch.set(Fact.input.of(queue.facts[i]), Fact.lane.of(queue.facts[i]), queue.bits[i])
  }

  @size = 0
}

// Lanes past the end of the queue hold leftovers, so this has to accept any bits.
inline fn stretched(pattern: Pattern, choices: Choices, to: Format) -> Bits {
  facts = pattern.facts
  (lead, narrow_bits) = (Fact.lead.of(facts), Fact.narrow_bits.of(facts))
  gap = max(to.fraction_bits - narrow_bits, 0)

  // A subnormal is stretched either as the bits that it's stored in, or as a number like any other.
  var generator = Generator.new(choices.start_word)
  toss = generator.next_where(switch(lead > 0))
  is_as_stored = (lead > 0) & is_in_first(toss, 1, 2)

  // The exponent moves along with a landmark that's near it. Landmarks crowd together in a tiny
  // format, so there's no telling which one mattered, and it's drawn at random. If a few draws find
  // none nearby, the exponent stays as it is.
  var words = [u64(0); 2 * tries + 1]
  for i in 0..words.size { words[i] = generator.next() }

  // The first that's near is taken, and the word after it is the noise.
  var landmark = origin, noise = words[2 * tries]
  for i in reverse 0..tries {
    drawn = (pick_slot(words[2 * i]) << 3) | pick_slot(words[2 * i + 1])
    is_near = pattern.nearby <<% Int(drawn) >= 1 << 63
    landmark = if is_near { drawn } else { landmark }
    noise = if is_near { words[2 * i + 2] } else { noise }
  }

  noise = if is_as_stored { words[0] } else { noise }
  exponent = Fact.exponent.of(facts)
    - exponent_offset
    + half_ranges[Int(landmark >> 3) & 7] * Fact.range_growth.of(facts)
    + precisions[Int(landmark & 7)] * gap

  // These fractions are at the top of their words.
  stored = pattern.bits <<% (63 - narrow_bits) <<% 1
  wide =
    with_gap(if is_as_stored { stored } else { stored <<% lead }, narrow_bits, gap, choices, noise)
  magnitude = if is_as_stored {
    wide >> (64 - to.fraction_bits)
  } else {
    truncated(to, (1 << 62) | (wide >> 2), exponent)
  }

  if Fact.is_negative.of(facts) == 1 { magnitude | to.sign_bit() } else { magnitude }
}

// Cuts a fraction of `size` bits in two, and fills the gap with zeros, ones, more of the bit before
// it, copies of the whole part before it as in 1/3, or noise.
inline fn with_gap(fraction: u64, size: Int, gap: Int, choices: Choices, noise: u64) -> u64 {
  require 0 <= size < 64, 0 <= gap < 64

  ones = u64.max_value()
  kept = Int(below(choices.cut, u32(size + 1)))
  tail = fraction & (ones >> kept)
  head = fraction ^ tail

  // The last bit of the word can be wrong, but no gap reaches it.
  var repeated = head
  for doubling in 0..6 { repeated |= repeated >> min(kept << doubling, 63) }

  neighbor = if (head >> 1) & ((1 << 63) >> kept) != 0 { ones } else { 0 }
  filler = choices.filler
  filling = if is_in_first(filler, 1, 5) {
    0
  } else if is_in_first(filler, 2, 5) {
    ones
  } else if is_in_first(filler, 3, 5) {
    neighbor
  } else if is_in_first(filler, 4, 5) {
    repeated
  } else {
    noise
  }

  head | ((filling & ~(ones >> gap)) >> kept) | (tail >> gap)
}
