# liveheap
liveheap is a memory heap for audio and other real-time programs that are written in Stet.

An ordinary heap that can't grow a block where it stands copies the whole block at once. For a recording
of ten minutes that takes 20 ms or more, and the audio drops out. This heap gives the block its new size at
once, and then copies it a little at a time. You can read and write the block all the while.

## Growing a block
Add the package to a program with `stet add PATH/TO/THIS/FOLDER audio/liveheap`. Then save this as
src/main.stet, and run it with `stet run src/main.stet`.

```stet
import audio/liveheap { LiveHeap }

fn main() {
  var heap = LiveHeap.new(1 << 20), out = [u8(0); 9]
  track = heap.allocate(100_000)
  _ = heap.allocate(500)  // Now the track has no free space beside it.
  heap.write(track, 99_994, "guitar")

  heap.resize(track, 150_000, deadline: 40)  // This copies nothing.
  heap.write(track, 100_000, "ist")
  Console.print("the move will take {heap.ticks_left(track, 4096)} ticks")

  while heap.ticks_left(track, 4096) > 0 {
    heap.tick(4096)  // Call this once in each audio callback.
    heap.read(track, 99_994, edit out)  // This is right at every stage of the move.
  }

  Console.print(out.utf8_lossy())
}
```

It prints:

```text
the move will take 25 ticks
guitarist
```

The copying is called a *move*, and it only happens in `tick`. You give each tick a *budget*, which is the
most bytes that it may copy. The move with the earliest *deadline* goes first, and a deadline is a number on
any clock of yours. `ticks_left` gives a *forecast* of when a move will end.

A block is *contiguous* when it isn't moving, and then its bytes lie in one row. `read` and `write` work on
any block, but `view`, which lends the whole block as one slice, only works on a contiguous one.

For a longer example, demo/main.stet is a looper whose tracks grow while they play. In this folder, run
`stet build demo/main.stet -o tmp/demo && tmp/demo`.

## Making sure that a take will fit
A resize is refused if the free memory is cut up into holes that are all too small. To rule that out, ask
for a *room* first. A room is the heap's promise that a block may grow to some size.

The heap grants your request whenever enough bytes are *spare*, which means neither used nor promised. It
may then have to *shift* other blocks out of the way. A shift is a move that the heap begins by itself. It
has no deadline, and only gets the budget that the moves with deadlines leave over.

So ask for the room when you arm a track, and start recording when `ready_room` has reached it. From then on,
growing within the room is never refused and starts no move, whatever other blocks do.

```stet
import audio/liveheap { LiveHeap }

fn main() {
  var heap = LiveHeap.new(1_000_000)
  track = heap.allocate(300_000)
  _ = heap.allocate(500_000)  // No hole is large enough for the track and a take.

  room = 300_000 + 200 * 1000
  heap.set_room(track, room)  // This is granted, since 200,000 bytes are spare.

  for callback in 0..300 {
    size = heap.size_of(track)
    if heap.ready_room(track) >= room and size < room {
      heap.resize(track, size + 1000, deadline: callback + 375)  // This can't be refused.
      heap.write(track, size, [u8(7); 1000])
    }

    heap.tick(64 * 1024)  // The first ticks shift the other block out of the way.
  }

  heap.set_room(track, 0)  // Give back whatever the take didn't use.
  Console.print("the track has {heap.size_of(track)} bytes")
}
```

It prints:

```text
the track has 500000 bytes
```

A room is ready at once if the block is contiguous and a resize to that size would succeed. Otherwise the
request waits. Ticks make the waiting rooms ready in the order asked, so long as the moves with deadlines keep
leaving some budget over. A room lasts until you set another or free the block.

## The calls
| Call | What it does |
|-|-|
| `LiveHeap.new(capacity, max_blocks)` | It takes all the memory that the heap will use. `max_blocks` is 1024 unless you give it, and each costs 1.3 KB on top of the capacity, or 2.3 KB in a heap of 4 GB or more. |
| `allocate(size)`, `free(block)`, `size_of(block)` | These make, free and measure a block. |
| `read(block, offset, edit out)`, `write(block, offset, bytes)` | These copy bytes out or in, wherever they are now. |
| `view(block)` | It lends the whole block as one slice that you can change, or returns none while the block is moving. |
| `resize(block, size, deadline)` | It changes the size at once, and begins or redirects a move if it has to. |
| `drop_start(block, count)` | It drops a contiguous block's first bytes, such as a count-in, so that the next is at offset 0. It copies nothing. |
| `set_room(block, room)` | It promises that the block may grow to that size. A room of 0 gives the promise back. |
| `ready_room(block)` | It returns the size that the block can surely reach now, which is never less than its size. |
| `spare_bytes()` | It returns the capacity less, for each block, the larger of its size and its room. |
| `tick(budget)` | It copies at most `budget` bytes, and returns how much of the budget it used. |
| `ticks_left(block, budget)` | It says exactly how many ticks of that budget will make the block contiguous. A `resize` or a `free` can change that, and giving room back can only bring it forward. For a [later shift](#later-shifts), it's an estimate. |

A call can fail with a `Refusal`, and then it has changed nothing.

| Refusal | When it's given |
|-|-|
| `:no_room` | Too few bytes are spare. `allocate` and `resize` also give it if no stretch of memory that the block could use is large enough, since only `set_room` has other blocks shifted. |
| `:too_many_blocks` | The heap has `max_blocks` blocks. |
| `:too_scattered` | A block has been sent to new places so often in mid-move that it would be in over 32 pieces. Let it have some ticks, and try again. |
| `:unknown_block` | The block has been freed. |
| `:out_of_range` | A read, a write or a drop isn't all inside the block. |
| `:still_moving` | A drop, even of 0 bytes, is from a block that's moving. |

A size, a room, a budget or a count that's negative or over 2^56 is the caller's bug, and panics. So does
asking for a forecast with a budget of 0.

## Limits
- **New bytes aren't cleared.** After `allocate` or `resize`, they may hold a freed block's data.
- **A handle from another heap isn't detected.** If it matches one of this heap's blocks, as any two
  heaps' first handles do, a call reads, overwrites or frees that block.
- **Once any block asks for a room, every block may be shifted,** and has no `view` meanwhile.
- **A drop can begin a shift.** A block keeps its room and all that's ready of it, counted from its new start.
  If the memory after it isn't free for that, it's shifted, for up to two bytes of budget per byte that it
  had. To avoid that, give the room back before you drop.
- **A room can take many seconds in a heap that's nearly full.** Ticks of 64 KB, at 375 a second, take up to
  33 s to shift 400 MB. A larger budget shortens the wait.
- **Requests are planned one at a time.** With ticks of 64 KB, arming 16 packed tracks of 23 MB at once
  takes 16 s from first to last, and 232 s from last to first.
- **The way that's chosen to make a room isn't always the cheapest.** One way is to send the block's neighbors
  to other holes. But an empty block sends no neighbors away, they go from one side only, and holes that would
  fit them can be missed. So a request can shift a recording of 230 MB, for 9 to 19 s, where one tick would do.
- **A budget counts only bytes.** A tick also takes 0.1 µs for each move that it ends, so one that ends
  20,000 tiny moves takes 2 ms.

## What's proved, and what's only tested
Stet's prover checks these for every call that returns, in heaps of any size, and at every stage of a move.
*Free memory* here leaves out what the heap has cleared for another block's request. That's proved to be
nothing in a program that never asks for a room.
- **A read returns the latest bytes written.** A tick changes no block's bytes, a resize keeps those that
  still fit, and no call on one block changes another's. A view has the same bytes as a read.
- **A tick copies no more than its budget,** or than it reports. It uses all of its budget unless every block
  is contiguous. Apart from `write`, which copies what it's given, no other call changes a byte of memory.
- **The earliest deadline goes first.** A move keeps the earliest that it has been given. No shift begins or
  advances in a tick that leaves a move with a deadline unfinished. Resizing a shifted block within its ready
  room gives it no deadline, and delays no move that has one.
- **A resize leaves a contiguous block where it is** if it shrinks, or if there's free memory after it to grow
  into and enough bytes are spare. The same goes for a moving block if the bytes that it keeps lie in a row, unless
  the new size is within a room that it has ready.
- **A block is contiguous on the very tick that was forecast,** if the budget stays the same and nothing is
  resized or freed, or gives room back. Blocks may be allocated, written, dropped from or given more room
  meanwhile. This covers every move with a deadline, every shift that began while no request waited, and
  every shift that a tick began.
- **A room is granted whenever the bytes add up,** and only then, and the spare bytes never go below 0. It's
  ready at once if the block is contiguous and a large enough stretch is free memory or its own.
- **Once a room is ready, growing within it is never refused** and starts no move.
- **A drop keeps just the bytes after those dropped,** and the block's ready room, and changes no other
  block's forecast. The block stays contiguous if its room has the free memory that it needs, and the dropped
  bytes are free at once if what's left fills the room. A drop is only refused as
  `:unknown_block`, `:out_of_range` or `:still_moving`, in that order.
- **`:no_room` is only given if it's true.** A contiguous block's resize succeeds if there are enough spare
  bytes and free memory in a row, and so does `allocate` until there are `max_blocks` blocks. Any block can
  shrink. `read` and `write` succeed whenever the bytes are in the block.
- **A refused call changes nothing,** and a freed block's handle is refused for good.
- **No memory is lost or shared,** and the heap's records of moves and holes never overflow.
- **No call but `new` allocates or frees** system memory.

These are only tested:
- **Ticks make a waiting request's room ready,** in the order asked, whatever the blocks do meanwhile.
- A request shifts no block twice or for too much, and no new shift begins once it's withdrawn. The memory
  that's cleared for it is no more than it needs, and other blocks don't take it.
- A later shift doesn't multiply a request's wait or wait for ever, and its forecast is exact again once the
  earlier requests are over.
- Blocks go to the places that are described below, and slides and shifts cost what is said of them. Each shift
  is also checked as it begins, so a wrong one would be a panic or wasted work, and couldn't lose a byte.
- Moves with the same deadline go in turn, a shift keeps its place in line when it's resized within its ready
  room, and giving room back delays no move. A `resize` or a `free` changes other forecasts only as it should.
- `:too_scattered` is only given as described. The proofs would allow it for any block that grows in mid-move
  beyond its ready room.
- A drop takes no longer for a large block, and the last tick of a move reports no more than it used.
- `read` and `write` give the right refusal, and a new heap has touched all of its pages, so that using
  them takes no page fault.

**It isn't proved that every call returns.** Indexes and arithmetic are checked at run time, where a
failure would be a panic, and some loops are only tested to end. A program that adds this package proves some of
the claims again, which takes about a minute the first time.

## Fine points
### How a block grows
A block grows where it stands if the memory after it is free. Otherwise it moves to the first hole that's twice
its new size, or else to the largest, which costs one byte of budget for each old byte. Failing that, it *slides*
into the hole before it, even with no byte to spare, which costs up to two.

A block that grows again in mid-move enlarges its new place if it can. Otherwise each byte goes from wherever it
is to another place, without finishing the old move first.

### How a room is made
Ticks take whichever of three ways looks cheapest. They gather holes beside the block by shifting the blocks in
between, or gather holes elsewhere for it to move to, or send up to 256 of its neighbors to other holes.

A shifted block can go on recording within its ready room, or shrink, and its shift stays a shift. A resize
beyond its ready room turns the shift into a move with that deadline.

Use `ready_room` to tell when a request has been served, because a tick can use less than its budget while one
waits. A tick shifts at most 24 blocks and one more for each 2 KB of budget. A few ticks may use nothing at all,
if a thousand requests need no copying, or when a request first waits among over 13,000 blocks (2,000 if
`max_blocks` is over 32,768).

### Later shifts
A drop, or a room that's ready at once, can begin a shift while a request is waiting. That's a *later* shift,
until every request that was waiting when it began has been served or withdrawn.

A request lets later shifts go first while their total is within its own likely cost, and then goes ahead of
them. So a later shift may end after its forecast. It may also end sooner if it's in the request's way, and the
request may then shift the block again in the same tick. Ask `view` or `ticks_left` each time, and don't count ticks.

With every block in its way dropping all the time, a request took two to five times as long as it did alone, and
ten times among 20,000 such blocks. A track can't drop again while its shift waits, so leave it enough room to
go on recording for as long as a request may take.

### Speed
The programs in bench/ measured these times on one x86-64 machine.

| Call | Time |
|-|-|
| A `resize` that begins a move | 3 to 30 µs, and up to 260 µs for a block that's in many pieces |
| A `tick` of 64 KB | 2 to 5 µs typically, and under 40 µs for 99% of ticks |
| A `tick` of 64 KB that makes rooms among 10,000 blocks | under 140 µs for 99% of ticks, and 0.3 to 0.8 ms for the first |
| A `tick` that overtakes 2,000 or 20,000 later shifts | 0.3 ms or 1 ms |
| A `read` of 512 cached bytes | 8 ns, or 13 ns in mid-move |
| A `drop_start` | 30 ns, or 10 µs if it begins a shift |
| A `free` and an `allocate` | 0.1 µs among 1,000 blocks, and 0.2 to 0.4 µs among 100,000 |
| Beginning or calling off one of 20,000 or 100,000 moves | up to 20 µs or 120 µs |

bench/live_set.stet plays an hour's set in 1 GB, with 16 tracks and 10,000 clips, for 8 µs a callback. It asks for
no rooms, and in two of ten such sets a few hundred resizes at most were refused, out of 10 million.
bench/takes.stet arms a track every 5 s in 400 MB that's often nearly full. In ten sets, no take was cut short,
90% of the granted rooms were ready within 10 s, and the longest wait was 45 s.

## Working on the heap
liveheap.stet has the public calls and their claims, and proved.stet has the claims about several calls. AGENTS.md
says where the rest is, and NOTES.md lists the rules. Run `stet prove --thorough` for the proofs, and
`stet test --thorough --scripts` for the tests. Those compare random calls with plain versions of the heap, and
run the benchmarks at full size and the examples on this page.
