// Draws a hunt's inputs from eight streams of random words, a lane for each.
//
// How many words a draw takes depends on the words. So the streams go through every word that a
// draw could take, and each only moves on at those that its own draw does take. The values are then
// made in bulk, by the Guesser and the Stretcher.
//
// Each stream has to take just the words that the one-at-a-time draws in plain.tests and
// plain_stretch.tests take, in the same order. Those are the easier ones to read, and the tests
// hold these to them. One word more or less would shift every later draw, and change the examples
// found.
import masks
import parallel
import ./batch { Batch }
import ./difference { Kind }
import ./format { Format }
import ./formula { Inputs, Rewrite, max_inputs }
import ./guess { GuessWords, Guesser, Vector, lanes, takes_second_word, takes_third_word }
import ./row { max_lanes }
import ./streams { Generator, choose, is_in_first, switch }
import ./stretch { Choices, Pattern, Stretcher }

// A counterexample from a narrower format.
pub data Seed { format: Format, kind: Kind, inputs: Inputs }

// The seeds, ready to be stretched to one format. Each kind that has any gets a list, and so an
// equal share of the draws.
pub type Seedbed { by_kind: List<List<[Pattern; max_inputs]>> }

// Seeds from a format that doesn't fit in this one are left out.
pub fn Seedbed.new(seeds: [Seed], to: Format) -> Seedbed {
  var by_kind = List<List<[Pattern; max_inputs]>>()
  for kind in Kind.all {
    var members = List<Size>()
    for i, seed in seeds {
      if seed.kind == kind and seed.format.fits_in(to) { members.push(i) }
    }

    if members.is_empty() { continue }
    by_kind.push(parallel.map(members, i => {
      Seed { format: from, inputs: [x, y, z], .. } = seeds[i]
      [Pattern.new(x, from, to), Pattern.new(y, from, to), Pattern.new(z, from, to)]
    }))
  }

  Seedbed { by_kind }
}

pub fn Seedbed.has_seeds(self) -> Bool { not @by_kind.is_empty() }

// Eight generators. Each turn makes a draw from every one.
pub type Streams { a: Vector, b: Vector, c: Vector, d: Vector }

const zeros: Vector = [0; lanes]

pub fn Streams.of(generators: [Generator]) -> Streams {
  require generators.size == lanes

  var streams = Streams { a: zeros, b: zeros, c: zeros, d: zeros }
  for k, generator in generators { streams.set(k, generator) }
  streams
}

pub inline fn Streams.get(self, k: Int) -> Generator {
  Generator { a: @a[k], b: @b[k], c: @c[k], d: @d[k] }
}

inline fn Streams.set(edit self, k: Int, generator: Generator) {
  (@a[k], @b[k], @c[k], @d[k]) = (generator.a, generator.b, generator.c, generator.d)
}

// The words that say which draws stretch a seed, and the seed's kind and place in its list.
data SeedWords { stretches: Vector = zeros, kind: Vector = zeros, member: Vector = zeros }

// The words that say how one input of a seed is stretched.
data StretchWords { cut: Vector = zeros, filler: Vector = zeros, start_word: Vector = zeros }

// Reads the words of one turn, and passes on each input's. Half of the draws stretch a seed, if
// there are any.
inline fn Streams.take_turn(
  edit self,
  has_seeds: Bool,
  input_count: Size,
  visit: fn(Int, GuessWords, StretchWords),
) -> SeedWords {
  var which = SeedWords {}, shared = StretchWords {}, style = zeros
  if has_seeds {
    for k in 0..lanes {
      var generator = @get(k)
      stretching = switch(not is_in_first(generator.next(), 1, 2))
      which.stretches[k] = stretching
      which.kind[k] = generator.next_where(stretching)
      which.member[k] = generator.next_where(stretching)
      shared.cut[k] = generator.next_where(stretching)
      shared.filler[k] = generator.next_where(stretching)
      shared.start_word[k] = generator.next_where(stretching)
      @set(k, generator)
    }
  }

  for i in 0..input_count {
    var first = zeros, second = zeros, third = zeros, sign = zeros, own = StretchWords {}
    is_later = switch(i > 0)
    for k in 0..lanes {
      var generator = @get(k)
      (stretching, guessing) = (which.stretches[k], ~which.stretches[k])

      // Inputs that were equal, or nearly so, only stay that way if they're stretched alike. So
      // each has only one chance in three of its own cut, and the same of its own starting word. A
      // guess after the first has an even chance of its own style.
      toss = generator.next_where(stretching | is_later)
      has_cut = stretching & switch(is_in_first(toss, 1, 3))
      has_style = guessing & (~is_later | switch(is_in_first(toss, 1, 2)))
      cut_or_style = generator.next_where(has_cut | has_style)
      style[k] = choose(has_style, cut_or_style, style[k])
      first[k] = generator.next_where(has_cut | guessing)
      second[k] = generator.next_where(stretching | switch(takes_second_word(style[k])))
      has_start = stretching & switch(is_in_first(second[k], 1, 3))
      third[k] = generator.next_where(has_start | (guessing & switch(takes_third_word(style[k]))))
      sign[k] = generator.next_where(guessing)
      @set(k, generator)

      own.cut[k] = choose(has_cut, cut_or_style, shared.cut[k])
      own.filler[k] = choose(has_cut, first[k], shared.filler[k])
      own.start_word[k] = choose(has_start, third[k], shared.start_word[k])
    }

    visit(i, GuessWords { style, first, second, third, sign }, own)
  }

  if has_seeds {
    for _ in input_count..max_inputs { @skip_stretch(which.stretches) }
  }

  which
}

// The plain version stretches all three of a seed's inputs, even those that the formulas don't
// have. Those stay 0, but their words still have to be passed over, to keep the streams in step
// with it.
inline fn Streams.skip_stretch(edit self, stretches: Vector) {
  for k in 0..lanes {
    var generator = @get(k)
    stretching = stretches[k]
    has_cut = stretching & switch(is_in_first(generator.next_where(stretching), 1, 3))
    _ = generator.next_where(has_cut)  // the cut
    _ = generator.next_where(has_cut)  // its filler
    has_start = stretching & switch(is_in_first(generator.next_where(stretching), 1, 3))
    _ = generator.next_where(has_start)  // the starting word
    @set(k, generator)
  }
}

// Returns the streams as they'll be after so many turns, which is the same in every format.
pub simd fn Streams.after(self, turns: Size, has_seeds: Bool, input_count: Size) -> Streams {
  var streams = copy self
  if has_seeds {
    for _ in 0..turns {
      _ = streams.take_turn(true, input_count, (_, _, _) => {})
    }
  } else {
    for _ in 0..turns {
      _ = streams.take_turn(false, input_count, (_, _, _) => {})
    }
  }

  streams
}

// The stretches of this many draws are queued at a time.
const chunk_size = 64
const chunk_turns = chunk_size / lanes

type Column = [Vector; chunk_turns]

const blank: Column = [zeros; chunk_turns]

type Chunk {
  // A bit for each draw that stretches a seed.
  stretches: u64 = 0,
  kinds: Column = blank,
  members: Column = blank,
  cuts: [Column; max_inputs] = [blank; max_inputs],
  fillers: [Column; max_inputs] = [blank; max_inputs],
  start_words: [Column; max_inputs] = [blank; max_inputs],
}

pub type Drawer {
  input_count: Size where it <= max_inputs,
  streams: Streams,
  remaining: Size,
  chunk: Box<Chunk>,
  guesser: Guesser,
  stretcher: Stretcher,
  // The streams take turns along this.
  pub batch: Batch,
}

// Makes `count` draws in all.
pub fn Drawer.new(rewrite: Rewrite, format: Format, streams: Streams, count: Size) -> Drawer {
  Drawer {
    input_count: rewrite.input_names.size,
    streams,
    remaining: count,
    chunk: Box.of(Chunk {}),
    guesser: Guesser.new(rewrite, format),
    stretcher: Stretcher.new(format),
    batch: Batch.new(),
  }
}

// Fills the batch with the next draws, and returns false if there are none.
pub fn Drawer.refill(edit self, seedbed: Seedbed) -> Bool {
  @batch.size = min(@remaining, max_lanes)
  @remaining -= @batch.size
  has_seeds = seedbed.has_seeds()
  for start in 0..@batch.size by chunk_size {
    @draw_chunk(has_seeds, start / lanes, min(@batch.size - start, chunk_size).ceil_div(lanes))
    if @stretcher.room() < max_inputs * chunk_size { @stretcher.finish(edit @batch) }
    queue_stretches(@chunk, seedbed, @input_count, start, edit @stretcher, edit @batch)
  }

  @stretcher.finish(edit @batch)
  @batch.size > 0
}

simd fn Drawer.draw_chunk(edit self, has_seeds: Bool, first_turn: Size, turns: Size) {
  require turns <= chunk_turns, first_turn + turns <= max_lanes / lanes

  if has_seeds {
    @take_turns(true, first_turn, turns)
  } else {
    @take_turns(false, first_turn, turns)
  }
}

// This guesses in every lane, and the stretches are later written over their lanes' guesses.
inline fn Drawer.take_turns(edit self, has_seeds: Bool, first_turn: Size, turns: Size) {
  var streams = copy @streams, stretches: u64 = 0
  edit chunk = @chunk
  for turn in 0..turns {
    var guesses = zeros
    which = streams.take_turn(has_seeds, @input_count, (i, guess_words, stretch_words) => {
      guesses = @guesser.guess(guess_words, guesses)
      @batch.set_eight(i, first_turn + turn, guesses)
      if has_seeds {
        chunk.cuts[i][turn] = stretch_words.cut
        chunk.fillers[i][turn] = stretch_words.filler
        chunk.start_words[i][turn] = stretch_words.start_word
      }
    })

    if has_seeds {
      var bits: u8 = 0
      for k in 0..lanes {
        bits |= if which.stretches[k] != 0 { u8(1) << k } else { 0 }
      }

      stretches |= u64(bits) << (lanes * turn)
      (chunk.kinds[turn], chunk.members[turn]) = (which.kind, which.member)
    }
  }

  (@streams, chunk.stretches) = (streams, stretches)
}

fn queue_stretches(
  chunk: Chunk,
  seedbed: Seedbed,
  input_count: Size,
  start: Int,
  edit stretcher: Stretcher,
  edit batch: Batch,
) {
  require 0 <= start <= max_lanes - chunk_size

  var pending = chunk.stretches
  while pending != 0 {
    draw = masks.first_set_bit(pending)
    pending = masks.clear_first_set_bit(pending)
    (turn, k) = (draw / lanes, draw % lanes)
    of_kind = seedbed.by_kind[Int(chunk.kinds[turn][k].mul_high(u64(seedbed.by_kind.size)))][..]
    patterns = of_kind[Int(chunk.members[turn][k].mul_high(u64(of_kind.size)))][..]
    for i in 0..max_inputs {
      if i < input_count {
        (cut, filler, start_word) =
          (chunk.cuts[i][turn][k], chunk.fillers[i][turn][k], chunk.start_words[i][turn][k])
        stretcher.add(patterns[i], Choices { cut, filler, start_word }, i, start + draw, edit batch)
      }
    }
  }
}
