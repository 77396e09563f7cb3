# liveheap
A heap for audio and other real-time code, in which a resize never pauses to copy. A block that has
no room to grow gets its new place at once, and is moved there a few bytes a tick. It can be read
and written all the while. A block can also be promised its room in advance.

Add it to a program with `stet add PATH/TO/THIS/FOLDER audio/liveheap`.

```stet
import audio/liveheap { LiveHeap }

fn main() {
  var heap = LiveHeap.new(1 << 20), out = [u8(0); 9]
  track = heap.allocate(100_000)
  _ = heap.allocate(500)  // Now the track has no free space beside it.
  heap.write(track, 99_994, "guitar")

  heap.resize(track, 150_000, deadline: 40)  // This copies nothing.
  heap.write(track, 100_000, "ist")
  Console.print("contiguous in {heap.ticks_left(track, 4096)} ticks")  // It's 25.

  while heap.view(track) is none {
    heap.tick(4096)  // Call this once in each audio callback.
    heap.read(track, 99_994, edit out)  // It's always "guitarist".
  }

  Console.print(out.utf8_lossy())
}
```

demo/main.stet is a looper whose tracks grow while they play. Build and run it with
`stet build demo/main.stet -o tmp/demo && tmp/demo`.

| Call | What it does |
|-|-|
| `LiveHeap.new(capacity, max_blocks)` | Takes all the memory that the heap will use. `max_blocks` is 1024 unless you give it, and each costs 1.3 KB on top of the capacity, or 2.3 KB in a heap of 4 GB or more. |
| `allocate(size)`, `free(block)`, `size_of(block)` | Make, free and measure a block. New bytes aren't cleared, here or in `resize`. |
| `read(block, offset, edit out)`, `write(block, offset, bytes)` | Copy bytes out or in, wherever they are now. |
| `view(block)` | Lends the whole block as one slice that you can change, or returns none while it's moving. |
| `resize(block, size, deadline)` | Changes the size at once, and starts or retargets a move if it has to. The deadline is a number on any clock of yours. |
| `drop_start(block, count)` | Drops a contiguous block's first bytes at once, so that the next is at offset 0. It copies nothing. |
| `set_room(block, room)` | Promises that the block may grow to that size. It copies nothing, and leaves the block's size alone. |
| `ready_room(block)` | The size that the block can surely reach now, which is never less than its size. |
| `spare_bytes()` | The capacity less, for each block, the larger of its size and its room. |
| `tick(budget)` | Copies at most `budget` bytes, earliest deadline first and shifts last, and returns how much of the budget it used. |
| `ticks_left(block, budget)` | Says exactly how many ticks of that budget (at least 1) will make the block contiguous. A later `resize` or `free` can change that, and giving room back can bring it forward. It's only an estimate for a [later shift](#later-shifts). |

A call can fail with a `Refusal`, and then it has changed nothing.

| Refusal | When |
|-|-|
| `:no_room` | Too few bytes are spare. For `allocate` and `resize`, it's also when no stretch of memory that's free, or the block's own, is large enough, leaving out what's been cleared for another block. Only `set_room` has other blocks moved. |
| `:too_many_blocks` | The heap has `max_blocks` blocks. |
| `:too_scattered` | A move has been retargeted so often that the block would be in over 32 pieces. Let it have some ticks, and try again. |
| `:unknown_block` | The block has been freed. |
| `:out_of_range` | A read, a write or a drop isn't all inside the block. |
| `:still_moving` | A drop, even of 0 bytes, is from a block that's moving. Try again when `ticks_left` says. |

**A handle from another heap isn't detected.** If it matches one of this heap's blocks, as any two
heaps' first handles do, a call reads, overwrites or frees that block.

## How a block grows
1. **Where it stands,** if the memory after it is free.
2. **In a separate hole:** the first that's twice the new size, or else the largest, if that's large
   enough. The move costs one byte of budget for each old byte.
3. **By sliding** into the hole before it, even with no byte to spare. The new bytes wait in the hole,
   and are swapped along as the old ones come down. A swap copies two bytes, so a slide costs up to
   two for each byte that the block had.

A block that grows again in mid-move enlarges its new place if it can. Otherwise it's retargeted,
and each byte goes from wherever it is to the new place, without finishing the old move first. A block
that slides once, and then only enlarges its new place, is never `:too_scattered`. That refusal is for
one that has been retargeted several times before its move could end.

## Arming a take
Ask for a take's room when you arm the track, and start recording once it's ready. From then on,
growing within it is never refused and starts no move, whatever other blocks do.

```stet
import audio/liveheap { LiveHeap }

fn main() {
  var heap = LiveHeap.new(1_000_000)
  track = heap.allocate(300_000)
  _ = heap.allocate(500_000)  // No hole is large enough for the track and a take.

  room = 300_000 + 200 * 1000
  heap.set_room(track, room)  // This is granted, since 200,000 bytes are spare.

  for callback in 0..300 {
    size = heap.size_of(track)
    if heap.ready_room(track) >= room and size < room {
      heap.resize(track, size + 1000, deadline: callback + 375)  // This can't be refused.
      heap.write(track, size, [u8(7); 1000])
    }

    heap.tick(64 * 1024)  // The first ticks shift the other block out of the way.
  }

  heap.set_room(track, 0)  // Give back whatever the take didn't use.
  Console.print("{heap.size_of(track)} bytes")  // It's 500000.
}
```

A room lasts until you set another or free the block. It's granted whenever the spare bytes would
stay at 0 or more, however cut up the heap is. If the block is contiguous and a resize to that size
would succeed, the room is ready at once. Otherwise the request waits its turn, and ticks make the
room in whichever of these ways looks cheapest:
- **Gathering holes beside the block.** The blocks in between are shifted away from it, on either side.
- **Gathering holes elsewhere,** for the block to move to.
- **Sending its neighbors to other holes,** up to 256 of them on one side.

A block that's being shifted is a moving block like any other, so `view` is none for it. Once any
block asks for room, that can happen to every block. A shift has no deadline, and gets only what
the moves with deadlines leave over. Recording within the ready room doesn't change that, and nor does
a shrink. A resize beyond it turns the shift into a move with that deadline.

Ticks make every granted room ready, in the order asked, with any budget of 1 or more, so long as the
moves with deadlines keep leaving some of it over. That holds however blocks come, go, record, drop or
ask again.

Use `ready_room` to tell when a request has been served. A tick can use less than its budget while one
waits: it shifts at most 24 blocks and one more for each 2 KB of budget, and none whose move it has
just ended, unless that was a later shift (see below). A few ticks may use nothing at all, if a thousand requests need no copying, or when a
request first waits among over 13,000 blocks (2,000 if `max_blocks` is over 32,768).

bench/takes.stet plays a set of 20 minutes in 400 MB, with ticks of 64 KB at 375 a second. It has
2,000 clips that keep changing, and arms one of 16 tracks every 5 s. No take is cut short.

| Of 240 requests | Seed 1 | Seeds 1 to 10 |
|-|-|-|
| Refused, since too few bytes were spare | 33 | 19 to 41 |
| Ready at once | 135 | 120 to 154 |
| Had to wait | 72 | 63 to 79 |
| 90% of those granted were ready within | 9.2 s | 2.8 to 10.0 s |
| The longest wait | 22.7 s | 19 to 45 s |

The long waits come when the heap is nearly full. Those ticks copy 25 MB a second, and a byte costs two
to shift up, so shifting all 400 MB takes up to 33 s. A larger budget shortens them.

## Dropping a count-in
`heap.drop_start(track, count)` cuts the start off a recording, and leaves the rest where it is. The
dropped bytes are given back as a shrink's are, so a block with no room frees them at once and stays
contiguous.

A block with a room keeps all of it, and all that's ready. That counts from the block's new start, so
the block takes the memory after it. **If that isn't free, the drop begins a shift,** for up to two
bytes of budget per byte that the block had. You can read, write and record meanwhile, but `view` is
none and another drop is refused. To avoid that, give the room back before you drop.

## Later shifts
A drop, or a room that's ready at once, can begin a shift while a request is waiting. That's a *later*
shift, until every request that was waiting when it began has been served or withdrawn.

- **The call is the same.** The drop succeeds at once, or the room is ready at once, and you can read,
  write and record within it.
- **Its forecast is only an estimate.** It ends later than you were told if a request goes ahead of it,
  and may end sooner if it's in that request's way. The request may then shift the block again before
  you've seen it contiguous. So ask `view` or `ticks_left` each time, and don't count ticks.
- **It doesn't wait for ever.** It never gives way to a request that was asked after it began. Once it's
  no longer a later shift, `ticks_left` is exact again.
- **It only gives way if it has to.** A request lets later shifts go first, in order, while their total
  is within its own likely cost. It goes ahead of the first that would be too much, and those behind that.
- **Every other forecast is exact:** a move with a deadline, a shift that began while no request was
  waiting, and a shift that a tick began for a request.
- **A request's wait isn't multiplied by them.** Those that aren't in its way add at most about its
  own cost. A block that it has to shift, its own included, may have to end one of them first. With every
  block in its way dropping all the time, a request took two to five times as long as it did alone.

A track that keeps dropping its start can't drop while its shift waits, so leave it enough room to go on
recording for as long as a request may take.

## Limits
- **Requests are planned one at a time.** With ticks of 64 KB, arming 16 packed tracks of 23 MB at once
  takes 16 s from first to last, and 232 s from last to first.
- **The way that's chosen to make a room isn't always the cheapest.** An empty block sends no neighbors
  away, they go from one side only, and holes that would fit them can be missed. So a request can shift a
  recording of 230 MB, for 9 to 19 s, where one tick would do.

## Speed
bench/live_set.stet plays an hour's set in a heap of 1 GB, with 16 tracks and 10,000 clips. On one
x86-64 machine that takes about 11 s, or 8 µs a callback, most of it waiting for the audio itself to
come from memory. A `read` starts fetching the bytes that follow it, so playing blocks through is
quicker than reading them at random places, which takes 15 µs a callback. The peak is 1,038 MB.

No resize in that set is refused. It never asks for room, though, and without that a heap can
still be too cut up for a large block. Of ten such sets with other seeds, two had refusals: 372 and
49, out of about 10 million resizes each.

bench/main.stet moves a recording of ten minutes (230 MB), which takes 20 ms or more to copy in one
go. It measured these times.

| Call | Time |
|-|-|
| A `resize` that starts a move or a slide | 3 to 30 µs, and 50 µs for a tangled retarget, though a wider search found one of 260 µs |
| A `drop_start` | 30 ns, or 10 µs if it begins a shift |
| A `tick` of 64 KB | 2 to 5 µs typically, and under 40 µs for 99% of ticks |
| A `read` of 512 cached bytes | 8 ns, or 13 ns in mid-move |
| A `free` and an `allocate` | 0.1 µs among 1,000 blocks, and 0.2 to 0.4 µs among 100,000 |

`ticks_left` takes constant time. Starting or dropping a move takes time in proportion to the moves
that are waiting, up to about 20 µs among 20,000 and 120 µs among 100,000. A budget counts only bytes,
and a tick also takes 0.1 µs for each move that it ends, so one that ends 20,000 tiny moves takes 2 ms.

bench/requests.stet asks for room among 10,000 blocks and as many holes. 99% of requests take a few µs,
and 99% of 64 KB ticks under 140 µs. The first tick for which a request waits takes 0.3 to 0.8 ms,
since it has to index the blocks. Ten times as many blocks are little slower. From then on, each
`allocate`, `free` and `resize` also keeps that index up to date. Overtaking later shifts takes time
in proportion to them: a tick took 0.3 ms among 2,000. Among 20,000 it took 1 ms, and shifted fewer
blocks to keep to that, so the request took ten times as long as it did alone.

## What's proved, and what's tested
These are proved for every call that returns, in heaps of any size, and at every stage of a direct
move, a slide, a retargeted move or a shift. *Free memory* here leaves out what the heap has cleared for
another block's request. That's proved to be nothing in a program that never asks for room. In one that
does, it's only tested that the heap keeps back no more than it should.
- **A read returns the latest bytes written.** A tick changes no block's bytes, a resize keeps those
  that still fit, and no call on one block changes another's. A view has the same bytes, and what's
  written through it is read back.
- **A drop keeps just the bytes after those dropped,** and the block's room and all of it that was ready.
  It changes no other block's bytes or forecast. It's refused only as `:unknown_block`, `:out_of_range`
  or `:still_moving`, in that order. The block stays contiguous unless there's too little free memory
  after it for its ready room. If what's left is no less than the room, the dropped bytes are given back
  at once. Dropping 0 changes nothing.
- **A tick copies no more than it reports,** counting a byte each time that it's copied. It reports
  no more than its budget, and all of it unless every block is contiguous. `allocate`, `free`,
  `resize`, `drop_start` and `set_room` change no byte of the heap's memory, and `write` copies no more
  than it's given.
- **A tick advances no move while one with an earlier deadline is unfinished.** A move is scheduled
  under the earliest deadline that it has been given, until it's done. No shift begins or advances
  in a tick that leaves a move with a deadline unfinished. A `resize` of a block that's being shifted
  gives it a deadline only if it's beyond the ready room, and otherwise changes the forecast of no move
  that has one.
- **A resize leaves a contiguous block where it is** if it shrinks, or if there's free memory after it
  to grow into and enough bytes are spare. The same goes for a moving block if the bytes that it keeps
  lie in a row, unless the new size is within a room that it has ready.
- **No memory is lost or shared.** Each byte is either held by exactly one block or recorded as free.
- **A block is contiguous again on the very tick that `ticks_left` said,** even while requests wait, if
  the budget stays the same and nothing is resized or freed, or gives room back, meanwhile. Asking for
  more room changes no moving block's forecast. This leaves out the shifts that the heap counts as later.
  It's proved that a move with a deadline never is one, and nor is any while no request waits.
- **Room is granted whenever the bytes add up,** and only then. The spare bytes are counted rightly,
  and never go below 0. The room is ready at once if the block is contiguous and a large enough
  stretch is free memory or its own. Otherwise the request waits, and it isn't proved that it's ever served.
- **Once room is ready, growing within it is never refused** and starts no move, whatever calls come
  in between, unless one frees the block or sets it another room.
- **`:no_room` is only given when there's no room:** too few bytes are spare, or no large enough stretch
  is free memory or the block's own. With enough spare bytes and free memory in a row, a contiguous
  block's `resize` succeeds, and so does `allocate` until there are `max_blocks` blocks. Any block can
  shrink or keep its size. `read` and `write` succeed whenever the bytes are in the block.
- **A refused call changes nothing in the heap.**
- **A freed block's handle is refused for good,** whatever blocks are allocated later.
- **The heap's records of moves and holes never overflow,** however cut up it gets.
- **No call but `new` allocates or frees** system memory.

The claims are on the calls in liveheap.stet, and proved.stet has those about several calls or a
view. The count of copied bytes is kept by core/memory.stet. It leaves out the one byte that's set
aside when a budget ends in mid-swap, until that's stored again. A program that adds this package
proves some of the claims again, which takes about 40 s the first time.

**These are only tested:**
- **That ticks make a waiting request's room ready,** in the order asked, however blocks come, go, record,
  drop or ask again.
- That the shifts which the heap counts as later are just those described above, that they don't multiply a
  request's wait, and that they don't wait for ever.
- That a shift keeps its place among the other shifts when its block is resized within its ready room.
- Which blocks are shifted. Each shift is checked as it begins, so a wrong one would be a panic or
  wasted work, and couldn't lose a byte.
- That a request shifts no block twice or for too much, that it prefers a cheap way, and that no new
  shift begins once it's withdrawn.
- That other blocks don't take the memory that's been cleared for a request.
- That giving room back delays no move.
- That a drop takes no longer for a large block, and where its shift goes and what that costs. That the
  shift's new home has all of the ready room is checked on every call.
- Which of the places with room a block goes to, including whether one that's resized in mid-move
  carries on or turns back.
- That moves with the same deadline go in turn, and what a `resize` or a `free` does to the other
  blocks' forecasts.
- When a block that grows in mid-move, beyond its ready room, is refused with `:too_scattered`, and so
  that one which slides once and then only enlarges its new place never is. The claims would let every
  one of them be. That a contiguous block's slide never begins with too many pieces is checked on every call.
- What a slide costs.
- That the last tick reports no more than it used, and which refusal a `read` or a `write` gives.
- That a new heap has touched all of its pages, so that no later call takes a page fault.

The tests run random calls beside a plain heap that has to give every answer the same, random requests
beside a model of the rules for rooms, requests among blocks that repeat the same calls before every tick,
and tangled moves beside a version that goes byte by byte.
Scripts move the 230 MB recording in five ways and drop its start, check the answers in five minutes of
the live set, play the set of takes, count page faults, and run whole heaps of just under and just over
4 GB. That last one is skipped on a machine with less than 6 GB free.

**It isn't proved that every call returns.** Indexes and arithmetic are checked at run time, where a
failure would be a panic, and some loops are only tested to end.
