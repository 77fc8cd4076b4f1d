// The combinations of inputs that are in range in one format.
part proofs/domain

import ./format { Bits, Format }
import ./formula { Inputs, Rewrite, max_inputs }
import ./ieee { is_pattern }
import ./range { Interval, Limits, signed }

// The bit patterns from `first` to `last`.
pub data Span { first: Bits, last: Bits } where first <= last

pub inline fn Span.has(self, x: Bits) -> Bool { @first <= x <= @last }

// There are 2^64 patterns in binary64.
pub fn Span.size(self) -> i128 { i128(@last - @first) + 1 }

// The values that one input takes. The spans are in order, and no value is in two.
pub type Values { pub readonly spans: List<Span> }
  claim are_apart(@spans)

spec fn are_apart(spans: [Span]) -> Bool {
  every j in 0..spans.size {
    every i in 0..j { spans[i].last < spans[j].first }
  }
}

pub spec fn is_among(spans: [Span], x: Bits) -> Bool {
  any span in spans { span.first <= x <= span.last }
}

// How many values the first so many spans have.
pub spec fn Values.before(self, end: Int) -> Int {
  require end <= @spans.size
  claim result >= max(end, 0)

  if end <= 0 {
    0
  } else {
    @before(end - 1) + @spans[end - 1].last - @spans[end - 1].first + 1
  }
}

pub spec fn Values.count(self) -> Int { @before(@spans.size) }

fn Values.union(spans: [Span]) -> Values {
  claim every x: Bits { is_among(result.spans, x) == is_among(spans, x) }

  sorted = spans.sorted_by(span => span.first)
  var merged = List<Span>()
  for done, span in sorted {
    invariant every x: Bits { is_among(merged, x) == is_among(sorted[..done], x) }
    invariant every own in merged {
      every later in done..sorted.size { own.first <= sorted[later].first }
    }

    if merged.last() is some(top) and span.first <= top.last {
      merged[merged.size - 1] = Span { first: top.first, last: max(top.last, span.last) }
    } else {
      merged.push(span)
    }
  }

  Values { spans: merged }
}

pub fn Values.has(self, x: Bits) -> Bool {
  claim result == is_among(@spans, x)

  @spans.get(@spans.partition_point(span => span.last < x)) is some(span) and span.has(x)
}

pub fn Values.size(self) -> i128 {
  claim result == @count()

  var size: i128 = 0
  for span in @spans { size += span.size() }
  size
}

// Each sign has a span of its own, so an interval that includes 0 has both zeros.
pub fn spans_of(format: Format, interval: Interval) -> List<Span> {
  proved require -Int(format.infinity()) <= interval.low, interval.high <= format.infinity()
  claim every x: Bits {
    is_among(result, x)
      == (is_pattern(format, x) and interval.low <= signed(format, x) <= interval.high)
  }

  Interval { low, high } = interval
  var spans = List<Span>()
  if interval.is_empty() { return spans }

  if high >= 0 {
    spans.push(Span { first: u64(max(low, 0)), last: u64(high) })
  }

  if low <= 0 {
    sign = format.sign_bit()
    spans.push(Span { first: sign + u64(max(-high, 0)), last: sign + u64(-low) })
  }

  spans
}

pub type Domain {
  pub readonly format: Format,
  pub readonly input_count: Size where it <= max_inputs,
  pub readonly limits: Limits,
  // An input that the formulas don't have is always 0.
  pub readonly values: [Values; max_inputs],
}
  claim every input in 0..max_inputs {
    every x: Bits { is_among(@values[input].spans, x) == @takes(input, x) }
  }

  claim if @limits.is_empty() { @count() == 1 << (@input_count * @format.width()) }

// How many combinations of inputs are in range.
pub spec fn Domain.count(self) -> Int {
  @values[0].count() * @values[1].count() * @values[2].count()
}

// Says that these inputs are in range.
pub spec fn Domain.allows(self, inputs: Inputs) -> Bool {
  @takes(0, inputs[0]) and @takes(1, inputs[1]) and @takes(2, inputs[2])
}

pub spec fn Domain.takes(self, input: Int, x: Bits) -> Bool {
  require 0 <= input < max_inputs

  if input < @input_count { @limits.allow(@format, input, x) } else { x == 0 }
}

pub fn Domain.new(format: Format, input_count: Size, limits: Limits = Limits {}) -> Domain {
  require input_count <= max_inputs
  claim result.format == format and result.input_count == input_count and result.limits == limits

  values = [
    values_of(format, input_count, limits, 0),
    values_of(format, input_count, limits, 1),
    values_of(format, input_count, limits, 2),
  ]
  proof powers_multiply(format.width(), input_count)
  Domain { format, input_count, limits, values }
}

fn values_of(format: Format, input_count: Size, limits: Limits, input: Int) -> Values {
  proved require 0 <= input < max_inputs
  claim every x: Bits {
    is_among(result.spans, x)
      == if input < input_count { limits.allow(format, input, x) } else { x == 0 }
  }

  claim if limits.is_empty() {
    result.count() == if input < input_count { 1 << format.width() } else { 1 }
  }

  if input >= input_count { return Values { spans: [Span { first: 0, last: 0 }] } }

  ranges = limits.ranges[input]
  if ranges.is_empty() {
    return Values { spans: [Span { first: 0, last: format.all_bits() }] }
  }

  var spans = List<Span>()
  for done, range in ranges {
    invariant every x: Bits {
      is_among(spans, x) == any earlier in ranges[..done] { earlier.holds(format, x) }
    }

    spans.append(spans_of(format, range.in_format(format)))
  }

  Values.union(spans)
}

pub spec fn Domain.is_of(self, rewrite: Rewrite, format: Format) -> Bool {
  @format == format and @input_count == rewrite.input_names.size
}

pub fn Domain.is_limited(self) -> Bool { not @limits.is_empty() }

pub fn Domain.is_empty(self) -> Bool {
  claim result == (@count() == 0)

  @values.any(own => own.spans.is_empty())
}

pub fn Domain.has(self, inputs: Inputs) -> Bool {
  claim result == @allows(inputs)

  @values[0].has(inputs[0]) and @values[1].has(inputs[1]) and @values[2].has(inputs[2])
}

// Returns the number of combinations, unless that's more than 2^bits. It can be as many as 2^192.
pub fn Domain.size_within(self, bits: Int) -> Int? {
  require 0 <= bits <= 62
  claim (result is not none) == (@count() <= 1 << bits)
  claim if result is some(size) { size == @count() }

  if @is_empty() { return 0 }

  var size = 1
  for own in @values {
    product = own.size() * size
    if product > 1 << bits { return none }
    size = Int(product)
  }

  size
}
