// What's known about one format, and what may be concluded from it.
import ./difference { Counterexample, Kind }
import ./format { Format }
import ./sweep { Census }

pub type Coverage = every_input(Census) | sample(draws: Size)

// There's at most one example of each kind.
pub data Finding { format: Format, coverage: Coverage, examples: List<Counterexample> }

pub type Verdict = same | differs | none_found

pub fn Finding.verdict(self, kind: Kind) -> Verdict {
  claim (result == :differs) == @examples.any(example => example.kind == kind)

  // Agreement takes a count of every input, in which none differed.
  claim (result == :same)
    == (result != :differs
      and @coverage is :every_input(census)
      and census.tried == 1 << census.input_bits
      and census.differing[Int(kind)] == 0)

  if @examples.any(example => example.kind == kind) { return :differs }
  :every_input(census) = @coverage else return :none_found
  if census.differing[Int(kind)] != 0 { panic("a difference was counted, but has no example") }
  :same
}
