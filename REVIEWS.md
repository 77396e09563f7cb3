# Reviews

## 2027-01-09, after `drop_start` (at 9b48380)
Four bugs. In three, a room that was granted never becomes ready. No byte was lost, and nothing panicked.

I tried 8 million runs of 400 random calls in heaps of 8 to 30,000 bytes, checking the bytes, the spare
bytes, the forecasts, the order of requests and each drop's cost. I also repeated random sets of calls
before every tick while a request waited, asked for room among up to 30,000 blocks that had dropped
their starts, recorded on after a drop, and ran the demo and README.md's examples. A search for slow
calls among a few blocks in 8 MB found no drop over 4 µs, resize over 40 µs or 64 KB tick over 20 µs.

### Bugs, worst first
Blocks are allocated in the order given, and fill the heap.

1. **Two tracks that keep only their latest audio stop a request from ever being served.**
   - Input: A 1,200,000, B 1,200,000, T 100,000, C 100,000, X 50,000. Free X. Give A and B rooms of
     1,200,000, and shrink each to 1,000,000. In each callback, grow A by 1,024 (within its room) and,
     if it's contiguous, drop its start so that 1,000,000 are left. Do the same to B, and tick 65,536.
     At callback 100, ask for a room of 150,000 for T, which is granted.
   - Right: T's room becomes ready, by rule 9. README.md says that it does "however blocks come, go and
     drop", and that you can record during a drop's shift. It takes 3 ticks if neither track does this,
     and 92 if only A does.
   - Seen: T's ready room is still 100,000 at callback 450,000, which is 20 minutes. It's the same if
     the tracks drop before they grow. Once they stop, it's ready in 65 ticks.
   - Recording gives a shift a deadline, and moves with deadlines go first, so the owner may have to
     say which rule gives way. But these tracks never grow beyond their ready rooms.
2. **A request is never served while its block keeps dropping and another keeps asking for room again.**
   - Input: X 9, A 12, B 7, Y 7, W 11. Free X and Y, and ask for a room of 20 for W. Before each tick
     of 8, set A's room to 0. Then, if W is contiguous, resize it to 11 and drop 3. Then set A's room to 19.
   - Right: W's room becomes ready, by rule 9. It asked first, and no move ever has a deadline. It
     takes 7 ticks without A's requests, and 3 without W's drops.
   - Seen: W's ready room is still 18 after 200,000 ticks, as it is with ticks of 2, 4, 10, 12, 13 or 14.
3. **A request is never served if a new block's shift takes just the whole of each tick.**
   - Input: A 5, X 6, B 7, C 2, D 10, Y 3. Free X and Y, and ask for a room of 13 for A. Before each
     tick of 3, free D, allocate a new D of 3, and set its room to 11. Nothing is dropped or resized.
   - Right: A's room becomes ready "however other blocks come and go" (rule 9). It takes 36 ticks of 2,
     or 3 ticks of 4.
   - Seen: A's ready room is still 5 after 1,000,000 ticks.
4. **A drop's shift can cost more than README.md says.**
   - Input: X 60, A 10, W 100, B 830. Free X, and ask for a room of 160 for W. Tick 10, and drop 1 from W.
   - Right: at most 200, since README.md gives "up to two bytes of budget per byte that the block had".
   - Seen: `ticks_left(W, 1)` is 318, and the shift uses that much. No drop that I tried cost over two
     for each byte of the block's size or room, so it may be the sentence that has to change.

### For the owner to decide
These gaps are already named in README.md or NOTES.md. I tried each, and each could hurt a user.
- **A drop can set a block with a room moving,** though the ticket says that nothing else changes (the
  open question in NOTES.md). A room outlasts its take, so that's easy to meet. I dropped 768,000 bytes
  from a hemmed-in recording that filled its room of 230 MB. It then needed 7,019 ticks of 64 KB, or
  19 s, with no view and no second drop. Bugs 1, 2 and 4 all involve such shifts.
- **A handle from another heap isn't detected.** A write with one heap's first handle overwrote
  another heap's first block, with no refusal.
- **New bytes aren't cleared.** A block that was allocated after a drop read back the dropped bytes, so
  a track that's played before it's written can play old audio.
- **A budget doesn't limit how many moves a tick ends.** With 100,000 blocks of one byte moving, a tick
  of 64 KB took 6 ms, where a callback has under 3. With 20,000 it took 1.9 ms.
