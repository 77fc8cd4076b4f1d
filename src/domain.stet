// The combinations of inputs that are in range in one format.
import arrays
import ./format { Bits, Format }
import ./formula { Inputs, max_inputs }
import ./range { Interval, Limits }

// The bit patterns from `first` to `last`.
pub data Span { first: Bits, last: Bits } where first <= last

pub inline fn Span.has(self, x: Bits) -> Bool { @first <= x <= @last }

// There are 2^64 patterns in binary64.
pub fn Span.size(self) -> i128 { i128(@last - @first) + 1 }

// The values that one input takes. The spans are in order, and no value is in two.
pub type Values { pub readonly spans: List<Span> }

fn Values.union(spans: [Span]) -> Values {
  var merged = List<Span>()
  for span in spans.sorted_by(span => span.first) {
    if merged.last() is some(top) and span.first <= top.last {
      merged[merged.size - 1] = Span { first: top.first, last: max(top.last, span.last) }
    } else {
      merged.push(span)
    }
  }

  Values { spans: merged }
}

pub fn Values.has(self, x: Bits) -> Bool {
  @spans.get(@spans.partition_point(span => span.last < x)) is some(span) and span.has(x)
}

pub fn Values.size(self) -> i128 { @spans.sum(span => span.size()) }

// Each sign has a span of its own, so an interval that includes 0 has both zeros.
pub fn spans_of(format: Format, interval: Interval) -> List<Span> {
  Interval { low, high } = interval
  var spans = List<Span>()
  if interval.is_empty() { return spans }

  if high >= 0 {
    spans.push(Span { first: u64(max(low, 0)), last: u64(high) })
  }

  if low <= 0 {
    sign = format.sign_bit()
    spans.push(Span { first: sign + u64(max(-high, 0)), last: sign + u64(-low) })
  }

  spans
}

pub type Domain {
  pub readonly format: Format,
  pub readonly input_count: Size where it <= max_inputs,
  pub readonly limits: Limits,
  // An input that the formulas don't have is always 0.
  pub readonly values: [Values; max_inputs],
}

// Says that these inputs are in range.
pub spec fn Domain.allows(self, inputs: Inputs) -> Bool {
  @takes(0, inputs[0]) and @takes(1, inputs[1]) and @takes(2, inputs[2])
}

pub spec fn Domain.takes(self, input: Int, x: Bits) -> Bool {
  require 0 <= input < max_inputs

  if input < @input_count { @limits.allow(@format, input, x) } else { x == 0 }
}

pub fn Domain.new(format: Format, input_count: Size, limits: Limits = Limits {}) -> Domain {
  values = arrays.map([0, 1, 2], input => values_of(format, input_count, limits, input))
  Domain { format, input_count, limits, values }
}

fn values_of(format: Format, input_count: Size, limits: Limits, input: Int) -> Values {
  if input >= input_count { return Values { spans: [Span { first: 0, last: 0 }] } }

  ranges = limits.ranges[input]
  if ranges.is_empty() {
    return Values { spans: [Span { first: 0, last: format.all_bits() }] }
  }

  Values.union(ranges.flat_map(range => spans_of(format, range.in_format(format))))
}

pub fn Domain.is_limited(self) -> Bool { not @limits.is_empty() }

pub fn Domain.is_empty(self) -> Bool { @values.any(own => own.spans.is_empty()) }

pub fn Domain.has(self, inputs: Inputs) -> Bool {
  @values[0].has(inputs[0]) and @values[1].has(inputs[1]) and @values[2].has(inputs[2])
}

// Returns the number of combinations, unless that's more than 2^bits. It can be as many as 2^192.
pub fn Domain.size_within(self, bits: Int) -> Int? {
  require 0 <= bits <= 62

  if @is_empty() { return 0 }

  var size = 1
  for own in @values {
    product = own.size() * size
    if product > 1 << bits { return none }
    size = Int(product)
  }

  size
}
