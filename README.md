# liveheap
A heap for audio and other real-time code, in which a resize never pauses to copy. A block that has
no room to grow gets its new place at once, and is moved there a few bytes a tick. It can be read
and written all the while.

Add it to a program with `stet add PATH/TO/THIS/FOLDER audio/liveheap`.

```stet
import audio/liveheap { LiveHeap }

fn main() {
  var heap = LiveHeap.new(1 << 20), out = [u8(0); 9]
  track = heap.allocate(100_000)
  _ = heap.allocate(500)  // Now the track has no free space beside it.
  heap.write(track, 99_994, "guitar")

  heap.resize(track, 150_000, deadline: 40)  // This copies nothing.
  heap.write(track, 100_000, "ist")
  Console.print("contiguous in {heap.ticks_left(track, 4096)} ticks")  // It's 25.

  while heap.view(track) is none {
    heap.tick(4096)  // Call this once in each audio callback.
    heap.read(track, 99_994, edit out)  // It's always "guitarist".
  }

  Console.print(out.utf8_lossy())
}
```

demo/main.stet is a looper whose tracks grow while they play. Build and run it with
`stet build demo/main.stet -o tmp/demo && tmp/demo`.

| Call | What it does |
|-|-|
| `LiveHeap.new(capacity, max_blocks)` | Takes all the memory that the heap will use. `max_blocks` is 1024 unless you give it, and each costs 1.2 KB on top of the capacity, or 2.2 KB in a heap of 4 GB or more. |
| `allocate(size)`, `free(block)`, `size_of(block)` | Make, free and measure a block. New bytes aren't cleared, here or in `resize`. |
| `read(block, offset, edit out)`, `write(block, offset, bytes)` | Copy bytes out or in, wherever they are now. |
| `view(block)` | Lends the whole block as one slice that you can change, or returns none while it's moving. |
| `resize(block, size, deadline)` | Changes the size at once, and starts or retargets a move if it has to. The deadline is a number on any clock of yours. |
| `tick(budget)` | Copies at most `budget` bytes, earliest deadline first, and returns how much of the budget it used. |
| `ticks_left(block, budget)` | Says exactly how many ticks of that budget (at least 1) will make the block contiguous. A later `resize` or `free` can change that. |

A call can fail with a `Refusal`, and then it has changed nothing.

| Refusal | When |
|-|-|
| `:no_room` | No stretch of memory that's free, or the block's own, is large enough. Other blocks are never moved to make room. |
| `:too_many_blocks` | The heap has `max_blocks` blocks. |
| `:too_scattered` | A move has been retargeted so often that the block would be in over 32 pieces. Let it have some ticks, and try again. |
| `:unknown_block` | The block has been freed. |
| `:out_of_range` | A read or a write isn't all inside the block. |

## How a block grows
1. **Where it stands,** if the memory after it is free.
2. **In the largest hole,** if that's large enough. The move costs one byte of budget for each old byte.
3. **By sliding** into the hole before it, even with no byte to spare. The new bytes wait in the hole,
   and are swapped along as the old ones come down. A swap copies two bytes, so a slide costs up to
   two for each byte of the block.

A block that grows again in mid-move enlarges its new place if it can. Otherwise it's retargeted,
and each byte goes from wherever it is to the new place, without finishing the old move first.

## Speed
bench/live_set.stet plays an hour's set in a heap of 1 GB, with 16 tracks and 10,000 clips. On one
x86-64 machine that takes about 11 s, or 8 µs a callback, most of it waiting for the audio itself to
come from memory. A `read` starts fetching the bytes that follow it, so playing blocks through is
quicker than reading them at random places, which takes 15 µs a callback. The peak is 1,037 MB.

**That set doesn't get the room that it asks for.** Clips that move cut the largest holes up, and
three in four of the tracks' resizes are refused with `:no_room`. NOTES.md has the question.

bench/main.stet moves a recording of ten minutes (230 MB), which takes 20 ms or more to copy in one
go. It measured these times.

| Call | Time |
|-|-|
| A `resize` that starts a move or a slide | 3 to 30 µs, and 50 µs for the most tangled retarget |
| A `tick` of 64 KB | 2 to 5 µs typically, and under 40 µs for 99% of ticks |
| A `read` of 512 cached bytes | 8 ns, or 13 ns in mid-move |
| A `free` and an `allocate` | 0.1 µs among 1,000 blocks, and 0.2 to 0.4 µs among 100,000 |

`ticks_left` takes constant time. Starting or dropping a move takes longer the more moves there are,
and comes to about 4 µs when 20,000 blocks are moving at once.

## What's proved, and what's tested
These are proved, for every call that returns:
- `allocate`, `free`, `size_of`, `read`, `write`, `resize`, `tick` and `ticks_left` never allocate or
  free system memory.
- `allocate`, `free` and `resize` change no byte of the heap's memory.
- A tick advances no move while one with an earlier deadline is still in the schedule. That a move
  is scheduled under the right deadline, and stays there until it's done, is only tested.
- A tick reports using no more than its budget, and all of it unless the schedule is empty. That it
  copies no more than it reports is only tested.
- A contiguous block that shrinks, or grows into memory that's recorded as free, stays where it is.
  That the record of free memory is right is only tested.
- A refused `allocate`, `free`, `write` or `resize` changes nothing.

**That reads return the latest bytes written is only tested,** and so are the forecast's exactness
and when `:no_room` is given. The tests run random calls beside a plain heap that has to give every
answer the same, and tangled moves beside a version that goes byte by byte. One script moves the
230 MB recording in five ways, and another checks the answers in five minutes of the live set.
Indexes, arithmetic and the room for a block's pieces and for the holes are checked at run time.
