// Reads bytes that are probably being played from start to end.

const cache_line = 64

// A read that's longer than this has time to start the processor's own prefetching.
const max_lookahead = 4096

// Fills `out` from `offset` on, and starts fetching as much again into the cache. A callback reads
// a little from each of many blocks, which is more streams than the processor can follow by itself.
pub fn read_ahead(bytes: [u8], offset: Int, edit out: [u8]) {
  require 0 <= offset <= bytes.size - out.size

  // The line that the next read starts in is usually the one that this one ends in.
  next = offset + out.size + cache_line - 1
  end = min(next + min(out.size, max_lookahead), bytes.size)
  for at in next..end by cache_line { bytes.prefetch(at) }
  out.copy_from(bytes[offset..][..out.size])
}
