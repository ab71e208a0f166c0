fn byte_at(offset: Int) -> u8 { u8(offset % 251) }

// Gathers spans, given by their offsets and sizes. Returns the bytes, and the reads that it took.
fn gathered(places: [(Int, Int)]) -> (List<u8>, List<(Int, Int)>) {
  var spans = List<ByteSpan>(), out = List<u8>(), reads = List<(Int, Int)>()
  for (at, size) in places {
    spans.push(ByteSpan { at, size, to: out.size })
    out.grow_by(size, 0)
  }

  gather(spans.sorted_by(span => span.at), edit out, (at, edit into) => {
    reads.push((at, into.size))
    for i in 0..into.size { into[i] = byte_at(at + i) }
  })

  (out, reads)
}

test "any spans get the bytes that a read of each would" (drawn: List<(u16, u8)>) {
  places = drawn.first_items(12).map(((at, size)) => (Int(at), Int(size)))
  expect gathered(places).0
    == places.flat_map(((at, size)) => List.filled_by(size, i => byte_at(at + i)))
}

test "spans share a read if they're close, and it doesn't get too long" {
  expect gathered([(0, 10), (3082, 10), (6165, 10)]).1 == [(0, 3092), (6165, 10)]
  expect gathered([(0, 10), (2, 3)]).1 == [(0, 10)]
  expect gathered([(0, 65_535), (65_535, 1), (65_536, 1)]).1 == [(0, 65_536), (65_536, 1)]
}
