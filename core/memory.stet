// The heap's bytes. They only change through this module, which counts every byte that it copies,
// so that a tick can be proved to keep to its budget. The count is only for proofs, and is free.

import ./holes { Span }

spec data Count { bytes: Int }

pub type Memory {
  pub readonly bytes: List<u8>,
  count: ProofOnly<Count> = proof_only(Count { bytes: 0 }),
}

pub fn Memory.new(take bytes: List<u8>) -> Memory { Memory { bytes } }

// How many bytes have been copied so far. One that's copied twice counts twice.
pub spec fn Memory.copied(self) -> Int { @count.bytes }

// The two ranges may overlap.
pub fn Memory.move_bytes(edit self, from: Int, to: Int, size: Int) {
  claim @copied() == (old self).copied() + size and @bytes.size == old @bytes.size
  claim size >= 0 and 0 <= from <= @bytes.size - size and 0 <= to <= @bytes.size - size
  claim every at in 0..@bytes.size {
    @bytes[at] == (old @bytes)[if to <= at < to + size { at - to + from } else { at }]
  }

  @bytes.copy_items(from, to, size)
  @count = proof_only(Count { bytes: @copied() + size })
}

// The two ranges mustn't overlap.
pub fn Memory.swap_bytes(edit self, first: Int, second: Int, size: Int) {
  claim @copied() == (old self).copied() + 2 * size and @bytes.size == old @bytes.size
  claim 0 <= first <= @bytes.size - size and 0 <= second <= @bytes.size - size
  claim every at in 0..@bytes.size {
    shift = if first <= at < first + size {
      second - first
    } else if second <= at < second + size {
      first - second
    } else {
      0
    }

    @bytes[at] == (old @bytes)[at + shift]
  }

  low = min(first, second)
  high = max(first, second)
  swap_all(edit @bytes[..high][low..][..size], edit @bytes[high..][..size])
  @count = proof_only(Count { bytes: @copied() + 2 * size })
}

pub fn Memory.store(edit self, address: Int, bytes: [u8]) {
  require 0 <= address <= @bytes.size - bytes.size
  claim @copied() == (old self).copied() + bytes.size and @bytes.size == old @bytes.size
  claim every at in 0..@bytes.size {
    @bytes[at]
      == if address <= at < address + bytes.size { bytes[at - address] } else { (old @bytes)[at] }
  }

  @bytes[address..][..bytes.size].copy_from(bytes)
  @count = proof_only(Count { bytes: @copied() + bytes.size })
}

// Copies bytes out, to be stored again elsewhere.
pub fn Memory.stash(edit self, address: Int, edit out: [u8]) {
  claim @copied() == (old self).copied() + out.size and @bytes == old @bytes
  claim 0 <= address <= @bytes.size - out.size and out == @bytes[address..address + out.size]

  out.copy_from(@bytes[address..][..out.size])
  @count = proof_only(Count { bytes: @copied() + out.size })
}

// This is only for `view`, since what's written through it isn't counted.
pub fn Memory.lend(self, span: Span) -> edit [u8] {
  skip_the_count()
  @bytes[span.start..span.end]
}

// A claim can't name `lend`, which returns a place. So one that relies on the count rules this out.
pub fn skip_the_count() {}

simd fn swap_all(edit a: [u8], edit b: [u8]) {
  require a.size == b.size
  claim a == old b and b == old a

  for at in 0..a.size { (a[at], b[at]) = (b[at], a[at]) }
}
