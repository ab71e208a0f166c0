// Words for claims about lines of bytes that are kept in one list, `stride` bytes apart.

// A byte outside the list counts as 0.
pub spec fn byte_at(bytes: [u8], stride: Int, line: Int, column: Int) -> u8 {
  opaque
  bytes.get(line * stride + column) else 0
}

// The lists differ only in the bytes from `start` up to `end`.
pub spec fn is_same_outside(after: [u8], before: [u8], start: Int, end: Int) -> Bool {
  after.size == before.size
    and every i in 0..after.size { start <= i < end or after[i] == before[i] }
}

// A write to part of one line changes no other.
pub proof fn lines_are_apart(
  after: [u8],
  before: [u8],
  stride: Int,
  written: Int,
  start: Int,
  end: Int,
) {
  require 0 <= start, end <= stride
  require is_same_outside(after, before, written * stride + start, written * stride + end)
  claim every line: Size {
    every column in 0..stride {
      (line == written and start <= column < end)
        or byte_at(after, stride, line, column) == byte_at(before, stride, line, column)
    }
  }
}

pub proof fn lines_are_in_order(stride: Int, above: Int, below: Int) {
  claim if stride >= 0 and above < below { above * stride + stride <= below * stride }
}
