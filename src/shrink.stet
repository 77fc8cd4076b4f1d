// Makes a counterexample simpler, by small changes that keep the difference.
import parallel
import ./arithmetic { Arithmetic }
import ./batch { Batch }
import ./domain { Domain, Values }
import ./format { Bits, Format, Scaled }
import ./formula { Inputs, Rewrite, max_inputs }
import ./rounding { round }
import ./row { Group, group_size, has_lane, max_lanes }
import ./rows { Plan, Rows }
import ./simplicity
import ./tally { Candidate }

const task_count = 8

// The candidates have to be in the domain, and they stay in it.
pub fn shrink_all(
  rewrite: Rewrite,
  arithmetic: Arithmetic,
  domain: Domain,
  candidates: [Candidate],
) -> List<Candidate> {
  // Candidates that are alike soon meet as they shrink, so each task gets a run of them.
  distinct = Set.of(candidates).keys().sorted_by(candidate => (Int(candidate.kind), candidate.cost))
  plan = Plan.for_batches(rewrite, arithmetic)
  run_size = max(distinct.size.ceil_div(task_count), 1)
  runs = parallel.filled_by(distinct.size.ceil_div(run_size), task => {
    var shrinker = Shrinker.new(plan, domain)
    run = distinct[task * run_size..].first_items(run_size)
    run.map(candidate => (candidate, shrinker.shrink(plan, candidate)))
  })

  shrunk = Map.of_pairs(runs.flat_map(run => run))
  candidates.map(candidate => shrunk.get(candidate) else panic("every candidate was in a run"))
}

// There are 36 changes of the whole value, 3 for each bit of the fraction and 28 at most of scale.
// They fill this many groups of lanes.
const variant_groups = 14

// What one input can be changed to. The first is the input as it is.
type Variants {
  values: [Group<Bits>; variant_groups] = [[0; group_size]; variant_groups],
  costs: [Group<u32>; variant_groups] = [[0; group_size]; variant_groups],
  size: Size = 0,
}

type Shrinker {
  domain: read Domain,
  replacements: List<Bits>,
  // Where each candidate that's been met so far ends up.
  known: Map<Candidate, Candidate>,
  variants: [Variants; max_inputs],
  // The neighbors that are waiting to be tried, and their costs.
  batch: Batch,
  costs: [Int; max_lanes],
  rows: Rows,
}

fn Shrinker.new(plan: Plan, domain: Domain) -> Shrinker {
  Shrinker {
    domain,
    replacements: replacements(domain.format),
    known: Map(),
    variants: [Variants {}; max_inputs],
    batch: Batch.new(),
    costs: [0; max_lanes],
    rows: Rows.new(plan),
  }
}

// Goes on until no single change helps, so there may be a simpler one elsewhere.
fn Shrinker.shrink(edit self, plan: Plan, candidate: Candidate) -> Candidate {
  var path = List<Candidate>(), best = candidate
  while not @known.has(best) {
    path.push(best)
    next = @best_neighbor(plan, best)
    if next == best { @known[best] = best }
    best = next
  }

  result: Candidate = @known.get(best) else panic("the loop ends at a known candidate")
  for step in path { @known[step] = result }
  result
}

// Returns the first of the simplest neighbors that keep the difference, or `start` if none is
// simpler.
fn Shrinker.best_neighbor(edit self, plan: Plan, start: Candidate) -> Candidate {
  (format, input_count) = (@domain.format, @domain.input_count)
  steps = scaling_steps(format, start.inputs)
  for i in 0..input_count {
    @variants[i].set(format, start.inputs[i], @replacements, steps)
    if @domain.is_limited() { @variants[i].keep_within(@domain.values[i]) }
  }

  // A subset of the inputs has a bit for each one that's in it.
  subset_count = 1 << input_count
  first_scaled = @variants[0].size - 2 * steps.size
  var best = start

  // Changing several inputs in the same way keeps them equal, if they were.
  for subset in 1..subset_count {
    (x, y, z) = (subset & 1, (subset >> 1) & 1, subset >> 2)
    for i in 1..first_scaled { @consider(plan, [x * i, y * i, z * i], edit best) }
  }

  // Scaling inputs together keeps how a sum rounds, and scaling them apart keeps a product.
  for raised in first_scaled..@variants[0].size by 2 {
    for up in 0..subset_count {
      for down in 0..subset_count {
        if up & down != 0 { continue }
        var choices = [0; max_inputs]
        for i in 0..max_inputs {
          choices[i] = ((up >> i) & 1) * raised + ((down >> i) & 1) * (raised + 1)
        }

        @consider(plan, choices, edit best)
      }
    }
  }

  @try_batch(plan, edit best)
  best
}

// Queues the neighbor that has this variant of each input, if it's simpler than the best so far.
inline fn Shrinker.consider(
  edit self,
  plan: Plan,
  choices: [Int; max_inputs],
  edit best: Candidate,
) {
  var cost = 0, inputs: Inputs = [0; max_inputs]
  for i in 0..max_inputs {
    cost += @variants[i].costs[choices[i] / group_size][choices[i] % group_size]
  }

  if cost >= best.cost { return }

  for i in 0..max_inputs {
    inputs[i] = @variants[i].values[choices[i] / group_size][choices[i] % group_size]
  }

  @costs[@batch.size] = cost
  @batch.push(inputs)
  if @batch.size == max_lanes { @try_batch(plan, edit best) }
}

fn Shrinker.try_batch(edit self, plan: Plan, edit best: Candidate) {
  if @batch.size == 0 { return }

  @rows.compare(plan, @batch)
  differs = @rows.comparison.differs[Int(best.kind)]
  for lane in 0..@batch.size {
    if has_lane(differs, lane) & (@costs[lane] < best.cost) {
      best = Candidate { kind: best.kind, cost: @costs[lane], inputs: @batch.inputs(lane) }
    }
  }

  @batch.clear()
}

fn Variants.set(edit self, format: Format, x: Bits, new_values: [Bits], steps: [Int]) {
  @size = 0
  @add(x)
  @add(x ^ format.sign_bit())
  for value in new_values { @add(format.sign(x) | value) }
  for place in 0..format.fraction_bits {
    bit = u64(1) << place
    below = 2 * bit - 1
    @add(x & ~bit)
    @add(x & ~below)
    @add(if format.is_ordinary(x) { (x | below) + 1 } else { x })
  }

  for step in steps {
    @add(scaled(format, x, step))
    @add(scaled(format, x, -step))
  }

  @costs = [[0; group_size]; variant_groups]
  simplicity.add_costs(format, @values[..@size.ceil_div(group_size)], edit @costs)
}

// A change that would take the input out of range leaves it as it is.
fn Variants.keep_within(edit self, allowed: Values) {
  for i in 1..@size {
    (g, k) = (i / group_size, i % group_size)
    if not allowed.has(@values[g][k]) {
      (@values[g][k], @costs[g][k]) = (@values[0][0], @costs[0][0])
    }
  }
}

inline fn Variants.add(edit self, x: Bits) {
  @values[@size / group_size][@size % group_size] = x
  @size += 1
}

// Powers of two, and the steps that would make each input an odd whole number.
fn scaling_steps(format: Format, inputs: Inputs) -> List<Int> {
  List.filled_by(format.exponent_bits, i => 1 << i)
    + inputs.filter(x => format.is_ordinary(x)).map(x => format.unpack(x).lowest_place())
}

// The magnitudes that are tried in place of an input's: the special ones, and the halves up to 16.
fn replacements(format: Format) -> List<Bits> {
  var values: List<Bits> = [0, format.infinity(), format.quiet_nan()]
  for halves in 1..=32 {
    values.push(round(format, :zero, 0, Scaled { significand: u64(halves), exponent: -1 }).bits)
  }

  values
}

// Multiplies by 2^power.
fn scaled(format: Format, x: Bits, power: Int) -> Bits {
  if not format.is_ordinary(x) { return x }

  number = format.unpack(x)
  round(format, :zero, format.sign(x), Scaled { ..number, exponent: number.exponent + power }).bits
}
