// Adler-32, the checksum of a PNG's rows, in a form whose parts can be summed on separate cores.

const modulus = 65_521

// The most bytes that `Adler.of` takes. Its 32-bit lanes would overflow at about 180,000.
pub const max_bytes = 65_535

type Residue = Int where 0 <= it < modulus

// `weighted` counts the last byte once, the one before it twice, and so on.
pub type Adler { size: Residue = 0, sum: Residue = 0, weighted: Residue = 0 }

pub fn Adler.new() -> Adler { Adler {} }

pub fn Adler.of(bytes: [u8]) -> Adler {
  require bytes.size <= max_bytes

  whole = bytes.size.round_down(32)
  var (sum, weighted) = vector_sums(bytes[..whole])
  for byte in bytes[whole..] {
    sum += byte
    weighted += sum
  }

  Adler { size: bytes.size % modulus, sum: sum % modulus, weighted: weighted % modulus }
}

simd fn vector_sums(bytes: [u8]) -> (Int, Int) {
  require bytes.size <= max_bytes

  // Nothing wraps at this size, but a guard on each sum would cost more than the sum.
  var sums = [u32(0); 32], totals = [u32(0); 32], at: Size = 0
  while at + 32 <= bytes.size {
    for k in 0..32 {
      sums[k] = sums[k] +% u32(bytes[at + k])
      totals[k] = totals[k] +% sums[k]
    }

    at += 32
  }

  var sum = 0, weighted = 0
  for k in 0..32 {
    sum += sums[k]
    weighted += 32 * Int(totals[k]) - k * Int(sums[k])
  }

  (sum, weighted)
}

// Returns the checksum of these bytes followed by those of `next`.
pub fn Adler.then(self, next: Adler) -> Adler {
  Adler {
    size: (@size + next.size) % modulus,
    sum: (@sum + next.sum) % modulus,
    weighted: (@weighted + @sum * next.size + next.weighted) % modulus,
  }
}

pub fn Adler.value(self) -> u32 {
  u32((@size + @weighted) % modulus * 65_536 + (1 + @sum) % modulus)
}
