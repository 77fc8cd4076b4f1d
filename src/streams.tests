import random

test "a generator gives the library's words and numbers" (seed: u64, limit: u16) {
  var ours = Generator.new(seed), theirs = random.new(seed)
  n = Int(limit) + 1
  for _ in 0..20 {
    expect ours.next() == theirs.next()
    expect below(ours.next(), n) == theirs.below(n)
    expect lane_below(ours.next(), u32(n)) == u64(theirs.below(n))
    expect is_first_of(ours.next(), 3) == (theirs.below(3) == 0)
  }
}

test "a window slides along the library's streams" {
  var streams = Streams.new(8)
  streams.slide(window)
  streams.slide(100)
  for k in 0..stream_count {
    var rng = random.stream(0, 8 + k)
    for _ in 0..100 { _ = rng.next() }
    for i in 0..window { expect streams.word(k, i) == rng.next() }
  }
}
