// Numbers a domain's combinations in order of z, then y, then x, and lists them from any number on.
part proofs/walk

import ./batch { Batch }
import ./domain { Domain, Values, is_among }
import ./format { Bits }
import ./formula { Inputs }
import ./row { max_lanes }

pub spec fn case(domain: Domain, number: Int) -> Inputs {
  opaque

  [xs, ys, zs] = domain.values
  if xs.count() == 0 or ys.count() == 0 { return [0, 0, 0] }

  line = number / xs.count()
  [nth(xs, number % xs.count()), nth(ys, line % ys.count()), nth(zs, line / ys.count())]
}

pub spec fn number_of(domain: Domain, inputs: Inputs) -> Int {
  [xs, ys, zs] = domain.values
  numbered(
    domain,
    position_of(xs, inputs[0]),
    position_of(ys, inputs[1]),
    position_of(zs, inputs[2]),
  )
}

// No number stands for inputs that are out of range, and no two stand for the same.
pub proof fn each_case_is_in_range(domain: Domain, number: Int) {
  require 0 <= number < domain.count()
  claim domain.allows(case(domain, number)) and number_of(domain, case(domain, number)) == number

  [xs, ys, zs] = domain.values
  line = number / xs.count()
  splits(domain, number)
  nth_is_among(xs, number % xs.count(), xs.spans.size)
  nth_is_among(ys, line % ys.count(), ys.spans.size)
  nth_is_among(zs, line / ys.count(), zs.spans.size)
}

// No combination in range is left without a number.
pub proof fn each_in_range_is_a_case(domain: Domain, inputs: Inputs) {
  require domain.allows(inputs)
  claim 0 <= number_of(domain, inputs) < domain.count()
  claim case(domain, number_of(domain, inputs)) == inputs

  [xs, ys, zs] = domain.values
  has_position(xs, inputs[0], xs.spans.size)
  has_position(ys, inputs[1], ys.spans.size)
  has_position(zs, inputs[2], zs.spans.size)
  joins(domain, position_of(xs, inputs[0]), position_of(ys, inputs[1]), position_of(zs, inputs[2]))
}

// One of an input's values, and the span that it's in.
data Dial { span: Size, value: Bits }

fn Dial.at(values: Values, position: Int) -> Dial {
  claim result.is_on(values) and result.position(values) == position

  var rest = i128(position)
  for index, span in values.spans {
    if rest < span.size() { return Dial { span: index, value: span.first + u64(rest) } }
    rest -= span.size()
  }

  panic("the position is past the last value")
}

// Moves to the next value, and returns true if that took it around to the first.
inline fn Dial.turn(edit self, values: Values) -> Bool {
  proved require @is_on(values)
  claim @is_on(values)
  claim result == ((old self).position(values) + 1 == values.count())
  claim @position(values) == if result { 0 } else { (old self).position(values) + 1 }

  if @value < values.spans[@span].last {
    @value += 1
    return false
  }

  @span = if @span + 1 < values.spans.size { @span + 1 } else { 0 }
  @value = values.spans[@span].first
  @span == 0
}

// The inputs turn like the dials of an odometer.
pub type Walk { x: Dial, y: Dial, z: Dial }

pub fn Walk.from(domain: Domain, number: Size) -> Walk {
  proved require number < domain.count()
  claim result.is_at(domain, number)

  proof splits(domain, number)
  (x_count, y_count) = (Int(domain.values[0].size()), Int(domain.values[1].size()))
  line = number / x_count
  Walk {
    x: Dial.at(domain.values[0], number % x_count),
    y: Dial.at(domain.values[1], line % y_count),
    z: Dial.at(domain.values[2], line / y_count),
  }
}

inline fn Walk.step(edit self, domain: Domain) -> Inputs {
  proved require @is_on(domain)
  claim result == case(domain, (old self).number(domain))
  claim @is_at(domain, (old self).number(domain) + 1)

  proof reads_its_case(self, domain)
  inputs = [@x.value, @y.value, @z.value]
  if @x.turn(domain.values[0]) and @y.turn(domain.values[1]) { _ = @z.turn(domain.values[2]) }
  inputs
}

// Replaces what's in the batch with the next `count` combinations.
pub fn Walk.fill(edit self, domain: Domain, count: Size, edit batch: Batch) {
  spec start = (old self).number(domain)
  require count <= max_lanes
  proved require @is_on(domain), @number(domain) + count <= domain.count()
  claim batch.size == count and @is_at(domain, start + count)
  claim every lane in 0..count { batch.inputs(lane) == case(domain, start + lane) }

  // A copy can stay in registers.
  var walk = copy self
  for lane in 0..count {
    // The dials count along with the lanes, so no combination is skipped or repeated.
    invariant walk.is_at(domain, start + lane)

    // So each lane that's been filled holds its own combination.
    invariant every done in 0..lane { batch.inputs(done) == case(domain, start + done) }

    batch.set_inputs(lane, walk.step(domain))
  }

  (self, batch.size) = (walk, count)
}
