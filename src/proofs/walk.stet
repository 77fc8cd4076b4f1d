// Why the numbers and the combinations in range match one to one, and the dials follow the numbers.
part of walk

spec fn nth(values: Values, position: Int) -> Bits {
  nth_within(values, position, values.spans.size)
}

spec fn nth_within(values: Values, position: Int, end: Int) -> Bits {
  require end <= values.spans.size

  if end <= 0 { return 0 }

  (span, offset) = (values.spans[end - 1], position - values.before(end - 1))
  if offset < 0 { return nth_within(values, position, end - 1) }
  if span.first + offset <= span.last { u64(span.first + offset) } else { 0 }
}

spec fn position_of(values: Values, x: Bits) -> Int {
  position_within(values, x, values.spans.size)
}

spec fn position_within(values: Values, x: Bits, end: Int) -> Int {
  require end <= values.spans.size

  if end <= 0 { return 0 }

  first = values.spans[end - 1].first
  if x < first { position_within(values, x, end - 1) } else { values.before(end - 1) + x - first }
}

spec fn numbered(domain: Domain, i: Int, j: Int, k: Int) -> Int {
  i + domain.values[0].count() * (j + domain.values[1].count() * k)
}

proof fn nth_is_among(values: Values, position: Int, end: Int) {
  spec x = nth_within(values, position, end)

  require 0 <= end <= values.spans.size, 0 <= position < values.before(end)
  decreases end

  claim any i in 0..end { values.spans[i].first <= x <= values.spans[i].last }
  claim position_within(values, x, end) == position

  if position < values.before(end - 1) { nth_is_among(values, position, end - 1) }
}

proof fn has_position(values: Values, x: Bits, end: Int) {
  require 0 <= end <= values.spans.size
  require any i in 0..end { values.spans[i].first <= x <= values.spans[i].last }
  decreases end
  claim 0 <= position_within(values, x, end) < values.before(end)
  claim nth_within(values, position_within(values, x, end), end) == x

  if x < values.spans[end - 1].first { has_position(values, x, end - 1) }
}

proof fn splits(domain: Domain, number: Int) {
  spec x_count = domain.values[0].count()
  spec y_count = domain.values[1].count()

  require 0 <= number < domain.count()

  claim x_count > 0 and y_count > 0
  claim 0 <= number / x_count / y_count < domain.values[2].count()
  claim numbered(domain, number % x_count, number / x_count % y_count, number / x_count / y_count)
    == number
}

proof fn joins(domain: Domain, i: Int, j: Int, k: Int) {
  spec number = numbered(domain, i, j, k)

  require 0 <= i < domain.values[0].count(),
    0 <= j < domain.values[1].count(),
    0 <= k < domain.values[2].count()

  claim 0 <= number < domain.count()
  claim case(domain, number)
    == [nth(domain.values[0], i), nth(domain.values[1], j), nth(domain.values[2], k)]
}

spec fn Dial.is_on(self, values: Values) -> Bool {
  @span < values.spans.size and values.spans[@span].first <= @value <= values.spans[@span].last
}

spec fn Dial.position(self, values: Values) -> Int {
  if @is_on(values) { values.before(@span) + @value - values.spans[@span].first } else { 0 }
}

proof fn reads_its_position(dial: Dial, values: Values, end: Int) {
  require dial.is_on(values), dial.span < end <= values.spans.size
  decreases end
  claim nth_within(values, dial.position(values), end) == dial.value
  claim 0 <= dial.position(values) < values.before(end) - (end - 1 - dial.span)

  if dial.span < end - 1 { reads_its_position(dial, values, end - 1) }
}

pub spec fn Walk.is_on(self, domain: Domain) -> Bool {
  @x.is_on(domain.values[0]) and @y.is_on(domain.values[1]) and @z.is_on(domain.values[2])
}

pub spec fn Walk.number(self, domain: Domain) -> Int {
  [xs, ys, zs] = domain.values
  numbered(domain, @x.position(xs), @y.position(ys), @z.position(zs))
}

// After the last combination, a walk is back at the first.
pub spec fn Walk.is_at(self, domain: Domain, number: Int) -> Bool {
  @is_on(domain) and (@number(domain) == number or number == domain.count())
}

proof fn reads_its_case(walk: Walk, domain: Domain) {
  require walk.is_on(domain)
  claim case(domain, walk.number(domain)) == [walk.x.value, walk.y.value, walk.z.value]

  [xs, ys, zs] = domain.values
  reads_its_position(walk.x, xs, xs.spans.size)
  reads_its_position(walk.y, ys, ys.spans.size)
  reads_its_position(walk.z, zs, zs.spans.size)
  joins(domain, walk.x.position(xs), walk.y.position(ys), walk.z.position(zs))
}
