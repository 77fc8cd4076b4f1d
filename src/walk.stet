// Numbers a domain's combinations in order of z, then y, then x, and lists them from any number on.
import ./batch { Batch }
import ./domain { Domain, Values }
import ./format { Bits }
import ./row { max_lanes }

// One of an input's values, and the span that it's in.
data Dial { span: Size, value: Bits }

fn Dial.at(values: Values, position: Int) -> Dial {
  var rest = i128(position)
  for index, span in values.spans {
    if rest < span.size() { return Dial { span: index, value: span.first + u64(rest) } }
    rest -= span.size()
  }

  panic("the position is past the last value")
}

// Moves to the next value, and returns true if that took it around to the first.
inline fn Dial.turn(edit self, values: Values) -> Bool {
  if @value < values.spans[@span].last {
    @value += 1
    return false
  }

  @span = if @span + 1 < values.spans.size { @span + 1 } else { 0 }
  @value = values.spans[@span].first
  @span == 0
}

// The inputs turn like the dials of an odometer.
pub type Walk { x: Dial, y: Dial, z: Dial }

pub fn Walk.from(domain: Domain, number: Size) -> Walk {
  (x_count, y_count) = (Int(domain.values[0].size()), Int(domain.values[1].size()))
  line = number / x_count
  Walk {
    x: Dial.at(domain.values[0], number % x_count),
    y: Dial.at(domain.values[1], line % y_count),
    z: Dial.at(domain.values[2], line / y_count),
  }
}

// Replaces what's in the batch with the next `count` combinations.
pub fn Walk.fill(edit self, domain: Domain, count: Size, edit batch: Batch) {
  require count <= max_lanes

  var x = @x, y = @y, z = @z
  for lane in 0..count {
    batch.set_inputs(lane, [x.value, y.value, z.value])
    if x.turn(domain.values[0]) and y.turn(domain.values[1]) { _ = z.turn(domain.values[2]) }
  }

  (self, batch.size) = (Walk { x, y, z }, count)
}
