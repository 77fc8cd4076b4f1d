// Tries every input of a format, on all cores.
import parallel
import ./arithmetic { Arithmetic }
import ./difference { kind_count }
import ./format { Format }
import ./formula { Inputs, Rewrite }
import ./row { group_size, max_lanes }
import ./rows { Plan, Rows }
import ./simplicity { RowCosts }
import ./tally { Candidate, Tally }

pub const max_input_bits = 59

// The number of bits in all of a formula's inputs together. At the most, a sweep takes years.
pub type InputBits = Int where 0 <= it <= max_input_bits

// These are fixed, so that the answer doesn't depend on the number of cores.
const max_parts = 64
const min_part_size = 256

// What was found by trying every input. Only `exhaust` makes one.
pub type Census {
  pub readonly input_bits: InputBits,
  pub readonly tried: Int,
  pub readonly differing: [Int; kind_count],
  // These come from all over the range, and include the simplest of each kind.
  pub readonly candidates: List<Candidate>,
}
  claim @tried == 1 << @input_bits

pub fn input_bits(rewrite: Rewrite, format: Format) -> Int {
  rewrite.input_names.size * format.width()
}

pub fn exhaust(rewrite: Rewrite, arithmetic: Arithmetic) -> Census {
  require input_bits(rewrite, arithmetic.format) <= max_input_bits
  claim result.input_bits == rewrite.input_names.size * arithmetic.format.width()

  bits = input_bits(rewrite, arithmetic.format)
  parts = if bits == 0 {
    [only_case(rewrite, arithmetic)]
  } else {
    sweep(rewrite, arithmetic, bits)
  }

  tried = parts.sum(part => part.tried)
  if tried != 1 << bits { panic("the sweep didn't try every input once") }

  var differing = [0; kind_count]
  for part in parts {
    for kind, count in part.tally.differing { differing[kind] += count }
  }

  candidates = parts.flat_map(part => part.tally.candidates())
  Census { input_bits: bits, tried, differing, candidates }
}

type Part { tried: Int, tally: Tally }

// Formulas with no inputs have one case, even in a format that's too wide to sweep.
fn only_case(rewrite: Rewrite, arithmetic: Arithmetic) -> Part {
  var tally = Tally.new()
  tally.record(arithmetic.format, [0, 0, 0], rewrite.evaluate(arithmetic, [0, 0, 0]), 0)
  Part { tried: 1, tally }
}

fn sweep(rewrite: Rewrite, arithmetic: Arithmetic, bits: InputBits) -> List<Part> {
  plan = Plan.for_counting(rewrite, arithmetic)
  part_size = max((1 << bits) / max_parts, min(1 << arithmetic.format.width(), min_part_size))
  parallel.filled_by((1 << bits) / part_size, part => {
    sweep_part(plan, arithmetic.format, part * part_size, part_size)
  })
}

// Rows run along the first input. It changes least often, since its steps take the longest.
fn sweep_part(plan: Plan, format: Format, start: Int, size: Int) -> Part {
  low = inputs_at(format, u64(start))
  high = inputs_at(format, u64(start + size - 1))
  row_size = min(Int(high[0] - low[0]) + 1, max_lanes)
  groups = row_size / group_size
  var rows = Rows.new(plan), tally = Tally.new(), tried = 0, costs = RowCosts.new(format, groups)
  for x in Int(low[0])..Int(high[0]) by row_size {
    costs.move_to(u64(x))
    for y in low[1]..=high[1] {
      for z in low[2]..=high[2] {
        rows.count_from(plan, [u64(x), y, z], groups)
        tally.record_row(format, rows.comparison, [u64(x), y, z], edit costs)
        tried += row_size
      }
    }
  }

  Part { tried, tally }
}

// Numbers the cases, with the first input in the lowest bits.
fn inputs_at(format: Format, index: u64) -> Inputs {
  require format.width() <= max_input_bits

  mask = format.all_bits()
  rest = index >> format.width()
  [index & mask, rest & mask, rest >> format.width()]
}
