// The generator of the `random` library, xoshiro256**, in a form that can run in vector lanes. It
// gives the same words, so a hunt's draws are the ones that the library would make.

pub data Generator { a: u64, b: u64, c: u64, d: u64 }

const golden_gamma: u64 = 0x9e37_79b9_7f4a_7c15

// This is SplitMix64.
inline fn mixed(state: u64) -> u64 {
  first = (state ^ (state >> 30)) *% 0xbf58_476d_1ce4_e5b9
  second = (first ^ (first >> 27)) *% 0x94d0_49bb_1331_11eb
  second ^ (second >> 31)
}

// The same as `random.new(start_word)`.
pub inline fn Generator.new(start_word: u64) -> Generator {
  Generator {
    a: mixed(start_word +% golden_gamma),
    b: mixed(start_word +% 2 *% golden_gamma),
    c: mixed(start_word +% 3 *% golden_gamma),
    d: mixed(start_word +% 4 *% golden_gamma),
  }
}

// The same as `random.stream(0, index)`.
pub fn Generator.stream(index: Size) -> Generator { Generator.new(u64(4 * index) *% golden_gamma) }

pub inline fn Generator.next(edit self) -> u64 { @next_where(every_bit) }

// Returns the next word, but only moves past it if the switch is on.
pub inline fn Generator.next_where(edit self, on: Switch) -> u64 {
  Generator { a, b, c, d } = self
  self = Generator {
    a: a ^ ((d ^ b) & on),
    b: b ^ ((c ^ a) & on),
    c: c ^ ((a ^ (b <<% 17)) & on),
    d: choose(on, (d ^ b).rotate_left(45), d),
  }

  // These multiply by 5 and by 9, which vectors do more quickly with shifts.
  rotated = (b +% (b <<% 2)).rotate_left(7)
  rotated +% (rotated <<% 3)
}

// A Bool as a word, with every bit set or none. Short vectors choose more quickly by these.
pub type Switch = u64

pub const every_bit: Switch = u64.max_value()

pub inline fn switch(is_on: Bool) -> Switch { 0 -% u64(is_on) }

pub inline fn choose(on: Switch, if_on: u64, if_off: u64) -> u64 { (if_on & on) | (if_off & ~on) }

// Turns a word into a number below n, as `Rng.below` does. That would take another word for fewer
// than n of the 2^64, to remove a bias that's of no account here.
pub inline fn below(word: u64, n: u32) -> u64 {
  claim result <= n

  ((word >> 32) * n + (((word & 0xffff_ffff) * n) >> 32)) >> 32
}

// Says whether `below(word, n)` is less than `count`.
pub inline fn is_in_first(word: u64, count: Int, n: Int) -> Bool {
  require 0 < count < n

  word <= u64(((i128(count) << 64) - 1) / n)
}
