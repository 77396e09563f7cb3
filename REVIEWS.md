# Reviews
These are records of what was found at the time. Still open are bugs 3 and 4 of the second look, and
the points for the owner, apart from the first of each review.

## 2027-01-09, after `drop_start` (at 9b48380)
Four bugs. In three, a room that was granted never becomes ready. No byte was lost, and nothing panicked.

I tried 8 million runs of 400 random calls in heaps of 8 to 30,000 bytes, checking the bytes, the spare
bytes, the forecasts, the order of requests and each drop's cost. I also repeated random sets of calls
before every tick while a request waited, asked for room among up to 30,000 blocks that had dropped
their starts, recorded on after a drop, and ran the demo and README.md's examples. A search for slow
calls among a few blocks in 8 MB found no drop over 4 µs, resize over 40 µs or 64 KB tick over 20 µs.

### Bugs, worst first
Blocks are allocated in the order given, and fill the heap.

1. **Two tracks that keep only their latest audio stop a request from ever being served.**
   - Input: A 1,200,000, B 1,200,000, T 100,000, C 100,000, X 50,000. Free X. Give A and B rooms of
     1,200,000, and shrink each to 1,000,000. In each callback, grow A by 1,024 (within its room) and,
     if it's contiguous, drop its start so that 1,000,000 are left. Do the same to B, and tick 65,536.
     At callback 100, ask for a room of 150,000 for T, which is granted.
   - Right: T's room becomes ready, by rule 9. README.md says that it does "however blocks come, go and
     drop", and that you can record during a drop's shift. It takes 3 ticks if neither track does this,
     and 92 if only A does.
   - Seen: T's ready room is still 100,000 at callback 450,000, which is 20 minutes. It's the same if
     the tracks drop before they grow. Once they stop, it's ready in 65 ticks.
   - Recording gives a shift a deadline, and moves with deadlines go first, so the owner may have to
     say which rule gives way. But these tracks never grow beyond their ready rooms.
2. **A request is never served while its block keeps dropping and another keeps asking for room again.**
   - Input: X 9, A 12, B 7, Y 7, W 11. Free X and Y, and ask for a room of 20 for W. Before each tick
     of 8, set A's room to 0. Then, if W is contiguous, resize it to 11 and drop 3. Then set A's room to 19.
   - Right: W's room becomes ready, by rule 9. It asked first, and no move ever has a deadline. It
     takes 7 ticks without A's requests, and 3 without W's drops.
   - Seen: W's ready room is still 18 after 200,000 ticks, as it is with ticks of 2, 4, 10, 12, 13 or 14.
3. **A request is never served if a new block's shift takes just the whole of each tick.**
   - Input: A 5, X 6, B 7, C 2, D 10, Y 3. Free X and Y, and ask for a room of 13 for A. Before each
     tick of 3, free D, allocate a new D of 3, and set its room to 11. Nothing is dropped or resized.
   - Right: A's room becomes ready "however other blocks come and go" (rule 9). It takes 36 ticks of 2,
     or 3 ticks of 4.
   - Seen: A's ready room is still 5 after 1,000,000 ticks.
4. **A drop's shift can cost more than README.md says.**
   - Input: X 60, A 10, W 100, B 830. Free X, and ask for a room of 160 for W. Tick 10, and drop 1 from W.
   - Right: at most 200, since README.md gives "up to two bytes of budget per byte that the block had".
   - Seen: `ticks_left(W, 1)` is 318, and the shift uses that much. No drop that I tried cost over two
     for each byte of the block's size or room, so it may be the sentence that has to change.

### For the owner to decide
These gaps are already named in README.md or NOTES.md. I tried each, and each could hurt a user.
- **A drop can set a block with a room moving,** though the ticket says that nothing else changes (the
  open question in NOTES.md). A room outlasts its take, so that's easy to meet. I dropped 768,000 bytes
  from a hemmed-in recording that filled its room of 230 MB. It then needed 7,019 ticks of 64 KB, or
  19 s, with no view and no second drop. Bugs 1, 2 and 4 all involve such shifts.
- **A handle from another heap isn't detected.** A write with one heap's first handle overwrote
  another heap's first block, with no refusal.
- **New bytes aren't cleared.** A block that was allocated after a drop read back the dropped bytes, so
  a track that's played before it's written can play old audio.
- **A budget doesn't limit how many moves a tick ends.** With 100,000 blocks of one byte moving, a tick
  of 64 KB took 6 ms, where a callback has under 3. With 20,000 it took 1.9 ms.

## 2027-01-09, a second look (at 186bf68)
Four more bugs: a recording that's refused with megabytes spare, and three waits that are far longer than
they need be. No byte was lost, and nothing panicked. The code hasn't changed since the review above.

I looked at large heaps, long runs, and how long a request waits when it is served. These found nothing:
- 600 runs of up to 1.25 million random calls, among up to 60,000 blocks, checking the bytes, the spare
  bytes and the rooms.
- The same calls above one huge block, in heaps just under and over 4 GB. The answers matched a smaller heap's.
- Rule 11, for a million requests among up to 700 blocks, half of which had rooms of their own.
- bench/takes.stet with seeds 1 to 90, and with a count-in dropped from each take for 20 of them. No take
  was cut short, and the longest wait was 63 s. The other benchmarks bear out README.md's times.
- Using the package from another project, by `stet add`.

### Bugs, worst first
Blocks are allocated in the order given, and fill the heap. Every tick is of 65,536, at 375 a second.

1. **A lone recording is refused as "too scattered", though it's never retargeted.**
   - Input: X 8,108,032, A 16,128,000. Free X. In each callback, grow A by 1,024 and tick. It's the same
     if A fills the heap and then drops its first 8,108,032 bytes.
   - Right: each growth succeeds until the heap is full. A slides once, and after that it only "enlarges
     its new place". README.md gives this refusal for a move that "has been retargeted so often".
   - Seen: callbacks 158 to 249 and 251 are refused, with 7.9 MB spare, so a quarter of a second of the
     take has nowhere to go. With X 8,000,000 and A 16,000,000 none is. Of 1,500 random pairs, with X up
     to 8 MB and A up to 88 MB, 110 had refusals. Asking for room before the take avoids this.
2. **One track that keeps only its latest audio turns a wait of 1.3 s into 17 minutes.**
   - Input: A 25,040,000, T 1,000,000, P 40,000, 2,000 clips of 16,000, X 30,000. Free X. Give A a room of
     25,040,000, and shrink it to 23,040,000. Ask for a room of 1,030,000 for T. Before each tick, if A is
     contiguous, grow it by 1,024 and then drop 1,024.
   - Right: a wait of seconds. It takes 490 ticks if A is left alone. T asked before any of A's shifts
     began, and no move ever has a deadline.
   - Seen: 393,536 ticks. If A also records while it's moving, as README.md allows, and drops back to
     23,040,000, it's 944,505 ticks, or 42 minutes. This is akin to bug 1 of the review above, but it
     needs only one track and no deadline, so a cure for that one may not cure it.
3. **Arming 16 tracks at once takes 4 minutes, or 17 s in the opposite order.**
   - Input: 16 tracks of 23,040,000, X 24,576,000. Free X. Ask for a room of 24,576,000 for each track, from
     the last to the first, and then only tick.
   - Right: about half a minute at most, which is README.md's time to shift all 400 MB. Shifting each track
     up once would make all 16 rooms. Rule 11 allows what happens, since it's about one request at a time.
   - Seen: 87,188 ticks (232 s), which use 5.7 GB of budget in a heap of 393 MB. From the first to the last
     it's 6,493 ticks. Five random orders took 87 to 186 s.
4. **A request shifts a whole recording when one of README.md's ways would cost a tiny part of that.**
   - Input: T 1,000,000, B 1,000, C 30,000, R 230,000,000, X 1,000, P 1, Y 30,000. Free X and Y, and ask for
     a room of 1,031,000 for T.
   - Right: 1 tick, by "sending its neighbors to other holes", since B fits in X and C in Y. That's what
     happens if X and Y trade sizes. README.md says that it takes "whichever of these ways looks cheapest".
   - Seen: 7,020 ticks (19 s), using 460,000,001 where 31,000 would do. R has no view meanwhile.
   - Likewise: X 5,000, R 230,000,000, T 1,000,000, and then 400 pairs of a clip of 10,000 and a block of
     16. Free X and each block of 16, and ask for a room of 1,005,000 for T. It takes 3,510 ticks, but only
     84 if X isn't freed.

### For the owner to decide
README.md already names or implies these. I tried each, and each could hurt a user.
- **Making room can make a move miss its deadline,** despite rule 10, since recording gives a shift one.
  Take T 1,000,000, A 60,000,000, X 500,000, C 100,000, P 1, Y 200,000. Free X and Y, give A a room of
  60,000,000, shrink it to 1,000,000, and ask for a room of 1,500,000 for T. For ten callbacks, grow A by
  1,024 and tick. Then grow C to 150,000. Each deadline is a second away, but C's forecast is 1,815 ticks,
  or 4.8 s, while A's mostly empty room is shifted. It's 2 ticks if A isn't recording.
- **An empty track has no neighbors to send away,** though that's how a first take is armed. Take T 0, P 1,
  X 19,990,000, C 16,000, R 230,000,000, Y 16,000, and free X and Y. A room of 20,000,000 for T shifts all
  of R, for 9 s, where sending C to Y would take one tick.
- **Neighbors are sent away on one side only.** Take R 230,000,000, B 20,000, T 1,000,000, C 20,000,
  S 230,000,000, X 40,000, and free X. A room of 1,040,000 for T takes 19 s, though B and C both fit in X.
