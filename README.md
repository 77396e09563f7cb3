# liveheap
A heap for audio and other real-time code, in which a resize never pauses to copy. A block that has
no room to grow gets its new place at once, and is moved there a few bytes a tick. It can be read
and written all the while.

Add it to a program with `stet add PATH/TO/THIS/FOLDER audio/liveheap`.

```stet
import audio/liveheap { LiveHeap }

fn main() {
  var heap = LiveHeap.new(1 << 20), out = [u8(0); 9]
  track = heap.allocate(100_000)
  _ = heap.allocate(500)  // Now the track has no free space beside it.
  heap.write(track, 99_994, "guitar")

  heap.resize(track, 150_000, deadline: 40)  // This copies nothing.
  heap.write(track, 100_000, "ist")
  Console.print("contiguous in {heap.ticks_left(track, 4096)} ticks")  // It's 25.

  while heap.view(track) is none {
    heap.tick(4096)  // Call this once in each audio callback.
    heap.read(track, 99_994, edit out)  // It's always "guitarist".
  }

  Console.print(out.utf8_lossy())
}
```

demo/main.stet is a looper whose tracks grow while they play. Build and run it with
`stet build demo/main.stet -o tmp/demo && tmp/demo`.

| Call | What it does |
|-|-|
| `LiveHeap.new(capacity, max_blocks)` | Takes all the memory that the heap will use. `max_blocks` is 1024 unless you give it, and each costs 1.2 KB on top of the capacity, or 2.2 KB in a heap of 4 GB or more. |
| `allocate(size)`, `free(block)`, `size_of(block)` | Make, free and measure a block. New bytes aren't cleared, here or in `resize`. |
| `read(block, offset, edit out)`, `write(block, offset, bytes)` | Copy bytes out or in, wherever they are now. |
| `view(block)` | Lends the whole block as one slice that you can change, or returns none while it's moving. |
| `resize(block, size, deadline)` | Changes the size at once, and starts or retargets a move if it has to. The deadline is a number on any clock of yours. |
| `tick(budget)` | Copies at most `budget` bytes, earliest deadline first, and returns how much of the budget it used. |
| `ticks_left(block, budget)` | Says exactly how many ticks of that budget (at least 1) will make the block contiguous. A later `resize` or `free` can change that. |

A call can fail with a `Refusal`, and then it has changed nothing.

| Refusal | When |
|-|-|
| `:no_room` | No stretch of memory that's free, or the block's own, is large enough. Other blocks are never moved to make room. |
| `:too_many_blocks` | The heap has `max_blocks` blocks. |
| `:too_scattered` | A move has been retargeted so often that the block would be in over 32 pieces. Let it have some ticks, and try again. |
| `:unknown_block` | The block has been freed. |
| `:out_of_range` | A read or a write isn't all inside the block. |

**A handle from another heap isn't detected.** If it matches one of this heap's blocks, as any two
heaps' first handles do, a call reads, overwrites or frees that block.

## How a block grows
1. **Where it stands,** if the memory after it is free.
2. **In a separate hole:** the first that's twice the new size, or else the largest, if that's large
   enough. The move costs one byte of budget for each old byte.
3. **By sliding** into the hole before it, even with no byte to spare. The new bytes wait in the hole,
   and are swapped along as the old ones come down. A swap copies two bytes, so a slide costs up to
   two for each byte of the block.

A block that grows again in mid-move enlarges its new place if it can. Otherwise it's retargeted,
and each byte goes from wherever it is to the new place, without finishing the old move first.

## Speed
bench/live_set.stet plays an hour's set in a heap of 1 GB, with 16 tracks and 10,000 clips. On one
x86-64 machine that takes about 11 s, or 8 µs a callback, most of it waiting for the audio itself to
come from memory. A `read` starts fetching the bytes that follow it, so playing blocks through is
quicker than reading them at random places, which takes 15 µs a callback. The peak is 1,037 MB.

No resize in that set is refused. Other blocks are never moved to make room, though, so a heap can
still be too cut up for a large block. Of ten such sets with other seeds, two had refusals: 372 and
49, out of about 10 million resizes each.

bench/main.stet moves a recording of ten minutes (230 MB), which takes 20 ms or more to copy in one
go. It measured these times.

| Call | Time |
|-|-|
| A `resize` that starts a move or a slide | 3 to 30 µs, and 50 µs for a tangled retarget, though a wider search found one of 260 µs |
| A `tick` of 64 KB | 2 to 5 µs typically, and under 40 µs for 99% of ticks |
| A `read` of 512 cached bytes | 8 ns, or 13 ns in mid-move |
| A `free` and an `allocate` | 0.1 µs among 1,000 blocks, and 0.2 to 0.4 µs among 100,000 |

`ticks_left` takes constant time. Starting or dropping a move takes time in proportion to the moves
that are waiting, up to about 20 µs among 20,000 and 120 µs among 100,000. A budget counts only bytes,
and a tick also takes 0.1 µs for each move that it ends, so one that ends 20,000 tiny moves takes 2 ms.

## What's proved, and what's tested
These are proved for every call that returns, in heaps of any size, and at every stage of a direct
move, a slide or a retargeted move:
- **A read returns the latest bytes written.** A tick changes no block's bytes, a resize keeps those
  that still fit, and no call on one block changes another's. A view has the same bytes, and what's
  written through it is read back.
- **A tick copies no more than it reports,** counting a byte each time that it's copied. It reports
  no more than its budget, and all of it unless every block is contiguous. `allocate`, `free` and
  `resize` change no byte of the heap's memory, and `write` copies no more than it's given.
- **A tick advances no move while one with an earlier deadline is unfinished.** A move is scheduled
  under the earliest deadline that it has been given, until it's done.
- **A contiguous block stays where it is** if it shrinks, or if it grows within the heap and no other
  block is in its way. So does a moving block, if the bytes that it keeps lie in a row. Each byte is
  either held by exactly one block or recorded as free.
- **A block is contiguous again on the very tick that `ticks_left` said,** if the budget stays the
  same and nothing is resized or freed meanwhile.
- **`:no_room` is only given when there's no room.** `allocate` succeeds whenever there's room and a
  vacant slot, and so does a contiguous block's `resize` whenever a hole is large enough. Any block
  can shrink or keep its size. `read` and `write` succeed whenever the bytes are in the block. A
  refused `allocate`, `free`, `write` or `resize` changes nothing.
- **A freed block's handle is refused for good,** even once another block has taken its slot.
- **A block's pieces and the holes always fit** in the room that the heap set aside for them.
- **No call but `new` allocates or frees** system memory.

The claims are on the calls in liveheap.stet, and proved.stet has those about several calls or a
view. The count of copied bytes is kept by core/memory.stet. It leaves out the one byte that's set
aside when a budget ends in mid-swap, until that's stored again. A program that adds this package
proves some of the claims again, which takes about 40 s the first time.

**These are only tested:**
- Which of the places with room a block goes to, including whether one that's resized in mid-move
  carries on or turns back.
- That moves with the same deadline go in turn, and what a `resize` or a `free` does to the other
  blocks' forecasts.
- When a block that needs a slide, or that grows in mid-move, is refused with `:too_scattered`. The
  claims would let every one of them be.
- That the last tick reports no more than it used, and which refusal a `read` or a `write` gives.
- That a new heap has touched all of its pages, so that no later call takes a page fault.

The tests run random calls beside a plain heap that has to give every answer the same, and tangled
moves beside a version that goes byte by byte. Scripts move the 230 MB recording in five ways, check
the answers in five minutes of the live set, count page faults, and run whole heaps of just under
and just over 4 GB. That last one is skipped on a machine with less than 6 GB free.

**It isn't proved that every call returns.** Indexes and arithmetic are checked at run time, where a
failure would be a panic, and some loops are only tested to end.
