// Reads many small parts of a file, with one call for those that are close together.

// A call costs about as much as copying this many bytes that aren't wanted.
const max_gap = 3072
const max_shared_read = 64 * 1024

// `size` bytes at offset `at` in the file, which go to offset `to` in the output.
pub data ByteSpan { at: Size, size: Size, to: Size }

fn ByteSpan.end(self) -> Int { @at + @size }

// Every read so far gave what `contents` has there.
pub spec fn reads_agree(contents: [u8]) -> Bool {
  every read_into(at, into, _) returned _ {
    every i, byte in into { contents.get(at + i) == byte }
  }
}

pub spec fn are_apart(a: ByteSpan, b: ByteSpan) -> Bool {
  a.to + a.size <= b.to or b.to + b.size <= a.to
}

pub spec fn has_span(out: [u8], span: ByteSpan, contents: [u8]) -> Bool {
  span.to + span.size <= out.size
    and every i in span.to..span.to + span.size { contents.get(span.at + i - span.to) == out[i] }
}

// `spans` are in the file's order, and may overlap. `read` has to fill its slice, or fail.
pub fn gather<E>(spans: [ByteSpan], edit out: [u8], read: fn(Size, edit [u8]) fails E) {
  proved require every j in 0..spans.size {
    every i in 0..j { are_apart(spans[i], spans[j]) }
  }

  claim every contents: List<u8> {
    if succeeds and reads_agree(contents) {
      every span in spans { has_span(out, span, contents) }
    }
  }

  var shared = List<u8>(), first = 0
  while first < spans.size {
    start = spans[first].at
    (count, end) = run_at_start(spans[first..])
    if count == 1 {
      read_into(start, edit out[spans[first].to..][..end - start], read)
    } else {
      shared.grow_to(end - start, 0)
      read_into(start, edit shared[..end - start], read)
      for done, span in spans[first..first + count] {
        invariant every contents: List<u8> {
          if reads_agree(contents) {
            every k in 0..first + done { has_span(out, spans[k], contents) }
          }
        }

        out[span.to..][..span.size].copy_from(shared[span.at - start..][..span.size])
      }
    }

    first += count
  }
}

// A claim can name this function's calls, but not those of `read`.
fn read_into<E>(at: Size, edit into: [u8], read: fn(Size, edit [u8]) fails E) {
  read(at, edit into)
}

// Returns how many spans to read together, and the offset where they end.
fn run_at_start(spans: [ByteSpan]) -> (Int, Int) {
  require spans.size > 0
  claim 1 <= result.0 <= spans.size
  claim every span in spans[..result.0] { span.at + span.size <= result.1 }
  claim if result.0 == 1 { result.1 == spans[0].at + spans[0].size }

  var count = 1, end = spans[0].end()
  for span in spans[1..] {
    if span.at > end + max_gap or span.end() > spans[0].at + max_shared_read { break }
    count += 1
    end = max(end, span.end())
  }

  (count, end)
}
