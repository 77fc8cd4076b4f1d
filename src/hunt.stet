// Looks for differences in a format that has too many inputs to try them all.
import parallel
import ./arithmetic { Arithmetic }
import ./confine { Confiner }
import ./domain { Domain }
import ./draws { Drawer, Seed, Seedbed, Streams }
import ./formula { Rewrite }
import ./guess { lanes }
import ./rows { Plan, Rows }
import ./sieve { Sieve }
import ./streams { Generator }
import ./tally { Candidate }

// Each part of the draws has a stream and a keeper. This is fixed, so that the answer doesn't
// depend on the number of cores.
const part_count = 16

// A task draws from both halves of its parts at once, to fill its lanes.
const parts_per_task = lanes / 2

// Makes the same number of draws in one format after another.
pub type Hunter {
  rewrite: read Rewrite,
  draws: Size,
  // Where the parts' second halves begin, once that's known: without seeds, and with them.
  midpoints: [List<Generator>; 2],
}

pub fn Hunter.new(rewrite: Rewrite, draws: Size) -> Hunter {
  Hunter { rewrite, draws, midpoints: [[], []] }
}

// Half of the draws stretch a seed, if any fit in the format. The others are guesses, for
// differences that no narrower format has. The draws are the same in every run.
pub fn Hunter.hunt(
  edit self,
  arithmetic: Arithmetic,
  domain: Domain,
  seeds: [Seed],
) -> List<Candidate> {
  (rewrite, format) = (@rewrite, arithmetic.format)
  input_count = rewrite.input_names.size
  (per_part, left_over) = (@draws / part_count, @draws % part_count)
  starts = List.filled_by(part_count, part => Generator.stream(part))
  seedbed = Seedbed.new(seeds, format)
  edit midpoints = @midpoints[Int(seedbed.has_seeds())]
  if midpoints.is_empty() {
    midpoints = advanced(starts, per_part / 2, seedbed.has_seeds(), input_count)
  }

  (plan, confiner) = (Plan.for_batches(rewrite, arithmetic), Confiner.new(domain))
  found = parallel.filled_by(part_count / parts_per_task, task => {
    (first, end) = (task * parts_per_task, (task + 1) * parts_per_task)

    // The second halves go in the first lanes, since the draws that are left over are theirs. If
    // the halves share a draw, it's tried twice, which changes nothing.
    streams = Streams.of(midpoints[first..end] + starts[first..end])
    count = per_part.ceil_div(2) * lanes + (left_over - first).clamp(0, parts_per_task)
    var drawer = Drawer.new(rewrite, format, streams, count)
    var rows = Rows.new(plan), sieve = Sieve<lanes>.new(), done = 0
    while drawer.refill(seedbed) {
      if domain.is_limited() {
        for lane in 0..drawer.batch.size {
          number = draw_number(first, per_part / 2, done + lane)
          drawer.batch.set_inputs(lane, confiner.confined(drawer.batch.inputs(lane), number))
        }
      }

      done += drawer.batch.size
      rows.compare(plan, drawer.batch)
      sieve.record(format, input_count, drawer.batch, rows.comparison)
    }

    var candidates = List<Candidate>()
    for i in 0..parts_per_task {
      candidates.append(
        sieve.keepers[parts_per_task + i].followed_by(sieve.keepers[i]).candidates()
      )
    }

    candidates
  })

  found.flat_map(candidates => candidates)
}

// Numbers a task's draws as if all the parts took turns, each from its beginning to its end.
inline fn draw_number(first_part: Size, midpoint: Size, position: Size) -> Size {
  (turn, stream) = (position / lanes, position % lanes)
  skipped = if stream < parts_per_task { midpoint } else { 0 }
  (skipped + turn) * part_count + first_part + stream % parts_per_task
}

fn advanced(
  generators: [Generator],
  turns: Size,
  has_seeds: Bool,
  input_count: Size,
) -> List<Generator> {
  moved = parallel.filled_by(generators.size / lanes, i => {
    Streams.of(generators[i * lanes..(i + 1) * lanes]).after(turns, has_seeds, input_count)
  })

  List.filled_by(generators.size, i => moved[i / lanes].get(i % lanes))
}
