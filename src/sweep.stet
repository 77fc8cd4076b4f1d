// Tries every input of a format, on all cores.
import parallel
import ./arithmetic { Arithmetic }
import ./difference { kind_count }
import ./format { Format }
import ./formula { Inputs, Rewrite }
import ./rows { Plan, Rows }
import ./simplicity
import ./tally { Candidate, Tally }

// The number of bits in all of a formula's inputs together. At the most, a sweep takes years.
pub type InputBits = Int where 0 <= it <= rows.max_width

// This is fixed, so that the answer doesn't depend on the number of cores.
const max_parts = 64

// What was found by trying every input. Only `exhaust` makes one.
pub type Census {
  pub readonly input_bits: InputBits,
  pub readonly tried: Int,
  pub readonly differing: [Int; kind_count],
  // These come from all over the range, and include the simplest of each kind.
  pub readonly candidates: List<Candidate>,
}
  claim @tried == 1 << @input_bits

pub fn input_bits(rewrite: Rewrite, format: Format) -> Int {
  rewrite.input_names.size * format.width()
}

pub fn exhaust(rewrite: Rewrite, arithmetic: Arithmetic) -> Census {
  require input_bits(rewrite, arithmetic.format) <= rows.max_width
  claim result.input_bits == rewrite.input_names.size * arithmetic.format.width()

  bits = input_bits(rewrite, arithmetic.format)
  parts = if bits == 0 {
    [only_case(rewrite, arithmetic)]
  } else {
    sweep(rewrite, arithmetic, bits)
  }

  tried = parts.sum(part => part.tried)
  if tried != 1 << bits { panic("the sweep didn't try every input once") }

  var differing = [0; kind_count]
  for part in parts {
    for kind, count in part.tally.differing { differing[kind] += count }
  }

  candidates = parts.flat_map(part => part.tally.candidates())
  Census { input_bits: bits, tried, differing, candidates }
}

type Part { tried: Int, tally: Tally }

// Formulas with no inputs have one case, even in a format that's too wide for rows.
fn only_case(rewrite: Rewrite, arithmetic: Arithmetic) -> Part {
  var tally = Tally.new()
  tally.record(arithmetic.format, [0, 0, 0], rewrite.evaluate(arithmetic, [0, 0, 0]), 0)
  Part { tried: 1, tally }
}

fn sweep(rewrite: Rewrite, arithmetic: Arithmetic, bits: InputBits) -> List<Part> {
  plan = Plan.new(rewrite, arithmetic)
  part_count = min((1 << bits) / plan.row_size, max_parts)
  part_size = (1 << bits) / part_count
  parallel.filled_by(part_count, part => {
    sweep_part(plan, arithmetic.format, part * part_size, (part + 1) * part_size)
  })
}

fn sweep_part(plan: Plan, format: Format, start: Int, end: Int) -> Part {
  var rows = Rows.new(plan), tally = Tally.new(), tried = 0, index = start
  while index < end {
    [first, y, z] = inputs_at(format, u64(index))
    rows.evaluate(plan, [first, y, z])
    shared_cost = simplicity.cost(format, y) + simplicity.cost(format, z)
    rows.each_mismatch(plan, (offset, outcomes) => {
      x = first + u64(offset)
      tally.record(format, [x, y, z], outcomes, simplicity.cost(format, x) + shared_cost)
    })

    tried += plan.row_size
    index += plan.row_size
  }

  Part { tried, tally }
}

// Numbers the cases, with the first input in the lowest bits.
fn inputs_at(format: Format, index: u64) -> Inputs {
  require format.width() <= rows.max_width

  mask = format.all_bits()
  rest = index >> format.width()
  [index & mask, rest & mask, rest >> format.width()]
}
