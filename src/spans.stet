// Reads many small parts of a file, with one call for those that are close together.

// A call costs about as much as copying this many bytes that aren't wanted.
const max_gap = 3072
const max_shared_read = 64 * 1024

// `size` bytes at offset `at` in the file, which go to offset `to` in the output.
pub data Span { at: Size, size: Size, to: Size }

fn Span.end(self) -> Int { @at + @size }

// `spans` are in the file's order, and may overlap. `read` has to fill its slice, or fail.
pub fn gather<E>(spans: [Span], edit out: [u8], read: fn(Size, edit [u8]) fails E) {
  var shared = List<u8>(), first = 0
  while first < spans.size {
    start = spans[first].at
    (count, end) = run_at_start(spans[first..])
    if count == 1 {
      read(start, edit out[spans[first].to..][..end - start])
    } else {
      shared.grow_to(end - start, 0)
      read(start, edit shared[..end - start])
      for span in spans[first..first + count] {
        out[span.to..][..span.size].copy_from(shared[span.at - start..][..span.size])
      }
    }

    first += count
  }
}

// Returns how many spans to read together, and the offset where they end.
fn run_at_start(spans: [Span]) -> (Int, Int) {
  require spans.size > 0

  var count = 1, end = spans[0].end()
  for span in spans[1..] {
    if span.at > end + max_gap or span.end() > spans[0].at + max_shared_read { break }
    count += 1
    end = max(end, span.end())
  }

  (count, end)
}
