// The Adler-32 checksum, which ends a PNG's pixels. Bands are summed apart, and then joined.

const modulus = 65_521
type Residue = Int where 0 <= it < modulus

// `weighted` counts each byte once for every byte from it to the end. `Sums {}` is for no bytes.
pub data Sums { size: Residue = 0, total: Residue = 0, weighted: Residue = 0 }

// Returns the sums of these bytes followed by the later ones.
pub fn Sums.join(self, later: Sums) -> Sums {
  Sums {
    size: (@size + later.size) % modulus,
    total: (@total + later.total) % modulus,
    weighted: (@weighted + @total * later.size + later.weighted) % modulus,
  }
}

pub fn Sums.checksum(self) -> u32 {
  u32((@weighted + @size) % modulus * 65_536 + (@total + 1) % modulus)
}

pub const max_bytes = 65_536

// Each of 32 lanes sums every 32nd byte. In `max_bytes`, a lane can't reach 2^30, so nothing wraps.
pub simd fn sums(bytes: [u8]) -> Sums {
  require bytes.size <= max_bytes

  var totals = [u32(0); 32], running = [u32(0); 32], at: Size = 0
  while at + 32 <= bytes.size {
    for k in 0..32 { totals[k] = totals[k] +% u32(bytes[at + k]) }
    for k in 0..32 { running[k] = running[k] +% totals[k] }
    at += 32
  }

  var total = 0, weighted = 0
  for k in 0..32 {
    total += totals[k]
    weighted += 32 * Int(running[k]) - k * Int(totals[k])
  }

  for byte in bytes[at..] {
    total += byte
    weighted += total
  }

  Sums { size: bytes.size % modulus, total: total % modulus, weighted: weighted % modulus }
}
