// The generator of the `random` library, xoshiro256**, in a form that can run in vector lanes. It
// gives the same words, so a hunt's draws are the ones that the library would make.

pub data Generator { a: u64, b: u64, c: u64, d: u64 }

const golden_gamma: u64 = 0x9e37_79b9_7f4a_7c15

// This is SplitMix64.
inline fn mixed(state: u64) -> u64 {
  first = (state ^ (state >> 30)) *% 0xbf58_476d_1ce4_e5b9
  second = (first ^ (first >> 27)) *% 0x94d0_49bb_1331_11eb
  second ^ (second >> 31)
}

// The same as `random.new(seed)`.
pub inline fn Generator.new(seed: u64) -> Generator {
  Generator {
    a: mixed(seed +% golden_gamma),
    b: mixed(seed +% 2 *% golden_gamma),
    c: mixed(seed +% 3 *% golden_gamma),
    d: mixed(seed +% 4 *% golden_gamma),
  }
}

// The same as `random.stream(0, index)`.
pub fn Generator.stream(index: Size) -> Generator { Generator.new(u64(4 * index) *% golden_gamma) }

pub inline fn Generator.next(edit self) -> u64 {
  Generator { a, b, c, d } = self
  self = Generator { a: a ^ d ^ b, b: b ^ c ^ a, c: c ^ a ^ (b <<% 17), d: (d ^ b).rotate_left(45) }
  (b *% 5).rotate_left(7) *% 9
}

// Turns a word into a number below n, as `Rng.below` does. That would take another word for fewer
// than n of the 2^64, to remove a bias that's of no account here.
pub inline fn below(word: u64, n: Size) -> Size { Size(word.mul_high(u64(n))) }

// The same, for vector lanes, which have no wide multiplication.
pub inline fn lane_below(word: u64, n: u32) -> u64 {
  ((word >> 32) * n + (((word & 0xffff_ffff) * n) >> 32)) >> 32
}

// Says whether `below(word, n)` is 0.
pub inline fn is_first_of(word: u64, n: u64) -> Bool { word <= u64.max_value() / n }

pub const stream_count = 4

pub type Stream = Int where 0 <= it < stream_count

// How many words of each stream are held at a time.
pub const window = 512

// A place in the window. The streams' words take turns there.
pub type Cursor = Int where 0 <= it < window * stream_count

// A window onto several streams, which are generated side by side.
pub type Streams {
  // Each of the generators' four fields.
  states: [[u64; stream_count]; 4],
  words: Box<[u64; window * stream_count]>,
}

// The window holds nothing until it has slid.
pub fn Streams.new(first_index: Size) -> Streams {
  var states = [[u64(0); stream_count]; 4]
  for k in 0..stream_count {
    Generator { a, b, c, d } = Generator.stream(first_index + k)
    (states[0][k], states[1][k], states[2][k], states[3][k]) = (a, b, c, d)
  }

  Streams { states, words: Box.of([u64(0); window * stream_count]) }
}

// Returns the word of the same stream that's so many after the cursor's.
pub inline fn Streams.word(self, cursor: Int, ahead: Int = 0) -> u64 {
  @words[cursor + ahead * stream_count]
}

// Drops the first `count` words of each stream, and generates as many more.
pub simd fn Streams.slide(edit self, count: Size) {
  require count <= window, count % 2 == 0

  kept = window - count
  for i in 0..kept * stream_count { @words[i] = @words[i + count * stream_count] }

  var a = @states[0], b = @states[1], c = @states[2], d = @states[3]
  for pair in kept / 2..window / 2 {
    var words = [u64(0); 2 * stream_count]
    for half in 0..2 {
      for k in 0..stream_count {
        var generator = Generator { a: a[k], b: b[k], c: c[k], d: d[k] }
        words[half * stream_count + k] = generator.next()
        (a[k], b[k], c[k], d[k]) = (generator.a, generator.b, generator.c, generator.d)
      }
    }

    for k in 0..2 * stream_count { @words[2 * stream_count * pair + k] = words[k] }
  }

  @states = [a, b, c, d]
}
