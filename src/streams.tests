import random

test "a generator gives the library's words and numbers" (start_word: u64, limit: u16) {
  var ours = Generator.new(start_word), theirs = random.new(start_word)
  n = Int(limit) + 1
  for _ in 0..20 {
    expect ours.next() == theirs.next()
    expect below(ours.next(), u32(n)) == u64(theirs.below(n))
    expect is_in_first(ours.next(), 2, 5) == (theirs.below(5) < 2)
    _ = ours.next_where(switch(false))
  }
}

test "the streams are the library's" (index: u8) {
  var ours = Generator.stream(index), theirs = random.stream(0, index)
  for _ in 0..512 { expect ours.next() == theirs.next() }
}
