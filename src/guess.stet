// Guesses at inputs, for differences that no narrower format has.
//
// Each guess has a style, and takes a few words of a stream. Guesses are queued by style, so that
// each style gets a loop with no branches to mispredict.
import ./batch { Batch, Place }
import ./format { Bits, Format }
import ./formula { Rewrite }
import ./rounding { truncated }
import ./row { max_lanes }
import ./streams { Cursor, Streams, below }

// A guess takes this many words, of which the last gives its sign.
pub table Style | words: Int {
  notable       | 2
  short         | 4
  near_one      | 4
  any_bits      | 2
  near_previous | 3
}

pub const style_count = 5

// A guess takes at least three words with its style, so this is more than a window can hold.
const capacity = 1024

data Wanted { cursor: u16, place: u16 }

pub type Guesser {
  format: Format,
  notable: List<Bits>,
  queues: Box<[[Wanted; capacity]; style_count]>,
  sizes: [Size; style_count],
}

pub fn Guesser.new(rewrite: Rewrite, format: Format) -> Guesser {
  queues = Box.of([[Wanted { cursor: 0, place: 0 }; capacity]; style_count])
  Guesser { format, notable: notable_values(rewrite, format), queues, sizes: [0; style_count] }
}

// The format's special values and the formulas' constants, with the values on each side of them.
pub fn notable_values(rewrite: Rewrite, format: Format) -> List<Bits> {
  var centers: List<Bits> = [
    0,
    format.min_normal(),
    format.one(),
    format.infinity(),
    format.quiet_nan(),
  ]
  for step in rewrite.steps {
    if step is :constant(_, value) { centers.push_unique(value.in_format(format).bits) }
  }

  var values = List<Bits>()
  for center in centers {
    values.push_unique(center)
    if center > 0 { values.push_unique(center - 1) }
    if center + 1 < format.sign_bit() { values.push_unique(center + 1) }
  }

  values
}

// The guess is in its place by the time that `finish` returns.
pub inline fn Guesser.add(edit self, style: Int, cursor: Int, place: Place) {
  @queues[style][@sizes[style]] = Wanted { cursor: u16(cursor), place: u16(place) }
  @sizes[style] += 1
}

pub fn Guesser.finish(edit self, streams: Streams, edit batch: Batch) {
  format = @format
  @each(:notable, streams, edit batch, (at, _) => @notable[below(streams.word(at), @notable.size)])
  @each(:short, streams, edit batch, (at, _) => {
    whole = u64(1 + below(streams.word(at, 1), 1 << below(streams.word(at), 12)))
    top = whole.bit_width() - 1
    truncated(format, whole << (62 - top), top - below(streams.word(at, 2), 3))
  })

  @each(:near_one, streams, edit batch, (at, _) => {
    direction = below(streams.word(at), 4) - 2
    exponent = direction * below(streams.word(at, 1), format.fraction_bits + 3)
    truncated(format, (streams.word(at, 2) >> 1) | (1 << 62), exponent)
  })

  @each(:any_bits, streams, edit batch, (at, _) => streams.word(at))

  // These come last, and in order, so the input before each is ready. Before the first, there's 0.
  @each(:near_previous, streams, edit batch, (at, previous) => {
    previous ^ (streams.word(at) >> (63 - below(streams.word(at, 1), format.width())))
  })

  @sizes = [0; style_count]
}

inline fn Guesser.each(
  self,
  style: Style,
  streams: Streams,
  edit batch: Batch,
  magnitude: fn(Int, Bits) -> Bits,
) {
  format = @format
  for wanted in @queues[Int(style)][..@sizes[Int(style)]] {
    (at, place) = (Int(wanted.cursor), Int(wanted.place))
    previous = if style == :near_previous {
      batch.get(max(place - max_lanes, 0)) * u64(place >= max_lanes)
    } else {
      0
    }

    sign = format.sign(streams.word(at, style.words - 1))
    batch.set(place, sign | format.magnitude(magnitude(at, previous)))
  }
}
