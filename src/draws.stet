// Draws a hunt's inputs from several streams of random words at once.
//
// How many words a draw takes depends on the words, so a stream has to be read in order. Only that
// is done here. The values are made later and in bulk, by the Guesser and the Stretcher.
import ./batch { Batch, place_of }
import ./difference { Kind }
import ./format { Format }
import ./formula { Inputs, Rewrite, max_inputs }
import ./guess { Guesser, Style, style_count }
import ./row { Lane, max_lanes }
import ./streams { Stream, Streams, below, is_first_of, stream_count, window }
import ./stretch { Choices, Pattern, Stretcher }

// A counterexample from a narrower format.
pub data Seed { format: Format, kind: Kind, inputs: Inputs }

// The seeds, ready to be stretched to one format. Each kind that has any gets a group, and so an
// equal share of the draws.
pub type Seedbed { groups: List<List<[Pattern; max_inputs]>> }

pub fn Seedbed.new(seeds: [Seed], to: Format) -> Seedbed {
  var groups = List.filled(Kind.all.size, List<[Pattern; max_inputs]>())
  for seed in seeds {
    Seed { format: from, kind, inputs: [x, y, z] } = seed
    groups[Int(kind)].push([
      Pattern.new(x, from, to),
      Pattern.new(y, from, to),
      Pattern.new(z, from, to),
    ])
  }

  groups.retain(group => not group.is_empty())
  Seedbed { groups }
}

// No draw takes more words than this.
const margin = 22

// A draw only begins before this cursor.
const limit = (window - margin) * stream_count

pub type Drawer {
  input_count: Size where it <= max_inputs,
  streams: Streams,
  // For each stream, where its next draw begins, and how many it has left to make.
  cursors: [Int; stream_count],
  remaining: [Size; stream_count],
  guesser: Guesser,
  stretcher: Stretcher,
  pub readonly batch: Batch,
  // Which stream each of the batch's draws came from.
  pub readonly sources: [u8; max_lanes],
}

// Makes the given numbers of draws from consecutive streams.
pub fn Drawer.new(
  rewrite: Rewrite,
  format: Format,
  first_stream: Size,
  counts: [Size; stream_count],
) -> Drawer {
  var streams = Streams.new(first_stream), cursors = [0; stream_count]
  streams.slide(window)
  for stream in 0..stream_count { cursors[stream] = stream }
  Drawer {
    input_count: rewrite.input_names.size,
    streams,
    cursors,
    remaining: counts,
    guesser: Guesser.new(rewrite, format),
    stretcher: Stretcher.new(format),
    batch: Batch.new(),
    sources: [0; max_lanes],
  }
}

// Fills the batch with the next draws, and returns false if there are none.
pub fn Drawer.refill(edit self, seedbed: Seedbed) -> Bool {
  @batch.clear()
  while @batch.size < max_lanes and @remaining.any(count => count > 0) {
    match @input_count {
      1 => @read_window(1, seedbed)
      2 => @read_window(2, seedbed)
      else => @read_window(max_inputs, seedbed)
    }

    @guesser.finish(@streams, edit @batch)
    @stretcher.finish(edit @batch)
    if @batch.size < max_lanes { @slide() }
  }

  @batch.size > 0
}

fn Drawer.slide(edit self) {
  @streams.slide(window - margin)
  for edit cursor in @cursors { cursor -= limit }
}

// The streams take turns, so that the processor can work on one while it waits for another.
inline fn Drawer.read_window(edit self, input_count: Int, seedbed: Seedbed) {
  loop {
    before = @batch.size
    for stream in 0..stream_count {
      (at, lane) = (@cursors[stream], @batch.size)
      if at < 0 or at >= limit or lane >= max_lanes or @remaining[stream] == 0 { continue }

      // Half of the draws stretch a seed, if there are any.
      @cursors[stream] = if seedbed.groups.is_empty() {
        @guess(input_count, at, lane)
      } else if is_first_of(@streams.word(at), 2) {
        @guess(input_count, at + stream_count, lane)
      } else {
        @stretch(input_count, seedbed, at + stream_count, lane)
      }

      @remaining[stream] -= 1
      @sources[lane] = u8(stream)
      @batch.size += 1
    }

    if @batch.size == before { return }
  }
}

// These return the cursor after the draw. They choose by arithmetic, since no branch on a random
// word can be predicted.

// Each input after the first has an even chance of a style of its own.
inline fn Drawer.guess(edit self, input_count: Int, start: Int, lane: Lane) -> Int {
  var at = start, style_at = start
  for i in 0..input_count {
    if i > 0 {
      is_new = Int(is_first_of(@streams.word(at), 2))
      style_at = max(style_at, is_new * (at + stream_count))
      at += is_new * stream_count
    }

    at += stream_count
    style = below(@streams.word(style_at), style_count)
    @guesser.add(style, at, place_of(i, lane))
    at += Style.all[style].words * stream_count
  }

  at
}

// Inputs that were equal, or nearly so, only stay that way if they're stretched alike. So each has
// only one chance in three of a cut of its own, and the same chance of its own generator.
inline fn Drawer.stretch(
  edit self,
  input_count: Int,
  seedbed: Seedbed,
  start: Int,
  lane: Lane,
) -> Int {
  group = seedbed.groups[below(@streams.word(start), seedbed.groups.size)][..]
  patterns = group[below(@streams.word(start, 1), group.size)]
  (shared_cut, shared_seed) = (start + 2 * stream_count, start + 4 * stream_count)
  var at = start + 5 * stream_count
  for i in 0..max_inputs {
    has_cut = Int(is_first_of(@streams.word(at), 3))
    cut = max(shared_cut, has_cut * (at + stream_count))
    at += (1 + 2 * has_cut) * stream_count
    has_seed = Int(is_first_of(@streams.word(at), 3))
    seed = max(shared_seed, has_seed * (at + stream_count))
    at += (1 + has_seed) * stream_count
    if i < input_count {
      choices = Choices {
        cut: @streams.word(cut),
        filler: @streams.word(cut, 1),
        seed: @streams.word(seed),
      }

      @stretcher.add(patterns[i], choices, place_of(i, lane), edit @batch)
    }
  }

  at
}
