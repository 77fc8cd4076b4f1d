// Brings a hunt's draws into range. A draw that's in range already stays as it is.
//
// Moving a value to the nearest end would pile the draws up there. So it goes to one of its input's
// ranges at random, and there it takes one of the shapes that tend to show a difference.
import ./domain { Domain, Span, Values, spans_of }
import ./format { Bits, Format }
import ./formula { Inputs, max_inputs }
import ./streams { Generator }

pub type Confiner {
  pub readonly domain: read Domain,
  // For each input, the spans of each of its ranges that the format has values in. These aren't
  // merged, so that a narrow range gets its share of the draws, even inside a wide one.
  targets: List<List<List<Span>>>,
}

pub fn Confiner.new(domain: Domain) -> Confiner {
  require not domain.is_empty()

  format = domain.format
  targets = domain.limits.ranges.map(ranges => {
    ranges.map(range => spans_of(format, range.in_format(format))).filter(own => not own.is_empty())
  })

  Confiner { domain, targets }
}

// The random choices follow from the draw's number, so they don't depend on which task makes it.
pub fn Confiner.confined(self, draw: Inputs, number: Size) -> Inputs {
  domain = @domain
  if domain.has(draw) { return draw }

  var inputs = draw, rng = Generator.new(u64(number))
  for i in 0..max_inputs {
    if not domain.values[i].has(inputs[i]) {
      spans = @targets[i][pick(@targets[i].size, edit rng)]
      span = spans[pick(spans.size, edit rng)]
      inputs[i] = moved(domain.format, domain.values[i], span, inputs[i], edit rng)
    }
  }

  // Inputs that were equal, or nearly so, have now been parted. So some are brought together again.
  count = domain.input_count
  for _ in 1..count {
    if pick(3, edit rng) != 0 { continue }

    follower = pick(count, edit rng)
    leader = (follower + 1 + pick(count - 1, edit rng)) % count
    near = neighbor(domain.format, inputs[leader], edit rng)
    if domain.values[follower].has(near) { inputs[follower] = near }
  }

  inputs
}

type Shape = anywhere | mirrored | zero_ending | same_ending | near_first | near_last

// Returns a value from anywhere in the span, if the shape that's drawn turns out not to be in
// range.
fn moved(format: Format, values: Values, span: Span, x: Bits, edit rng: Generator) -> Bits {
  width = span.last - span.first
  offset = rng.next().mul_high(width + 1)
  anywhere = span.first + offset
  tail = (u64(1) << pick(format.fraction_bits + 1, edit rng)) - 1
  distance = offset >> pick(width.bit_width() + 1, edit rng)
  shaped = match Shape.all[pick(Shape.all.size, edit rng)] {
    :anywhere => anywhere
    :mirrored => x ^ format.sign_bit()
    :zero_ending => anywhere & ~tail
    :same_ending => (anywhere & ~tail) | (x & tail)
    :near_first => span.first + distance
    :near_last => span.last - distance
  }

  if values.has(shaped) { shaped } else { anywhere }
}

// Returns x with either sign, and half of the time with some of its last bits changed.
fn neighbor(format: Format, x: Bits, edit rng: Generator) -> Bits {
  noise = rng.next() >> (63 - pick(format.width(), edit rng))
  changed = if pick(2, edit rng) == 0 { x } else { x ^ noise }
  format.sign(rng.next()) | format.magnitude(changed)
}

inline fn pick(count: Size, edit rng: Generator) -> Int { Int(rng.next().mul_high(u64(count))) }
