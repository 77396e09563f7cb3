# Notes

## Open questions about the spec
- **Does rule 14 cover a block that was retargeted again and again before its slide?** It doesn't now.
  Such a block may be near its 32 pieces already, and no resize may copy a byte to tidy it. So I took
  the rule to be about a slide that begins from rest, or from a move to a separate hole.

## Rules that must always hold
1. I read back the latest bytes that I wrote, at every stage of a move, whatever other blocks do.
2. No tick copies more than the budget that I gave it, and no other call moves any of my bytes.
3. The move with the earliest deadline goes first.
4. A block that can grow where it stands is never moved, except by the shifts that a request needs.
5. A block is contiguous again on the very tick that I was told, even if it's next to be shifted. The
   one exception is a shift that a drop or a room began after a request was asked, while that still waits.
6. A call that's refused changes nothing, and I'm never told "no room" when there is room that
   isn't promised to another block.
7. Once the heap is made, no call asks the system for memory.
8. Once room is ready, growing within it is never refused and starts no move, whatever other blocks do.
9. Room is granted whenever the bytes add up, and ticks then make it ready, in the order asked, however
   blocks come, go, record, drop or ask again, so long as the moves with deadlines keep leaving some
   budget over. The spare bytes never go below 0.
10. Making room changes no block's bytes, overruns no budget, and delays no move that has a deadline,
    even while a shifted block records within its ready room.
11. If nothing else changes, a request shifts no block twice, for at most two bytes of budget per byte
    of that block's size or room. Once it's withdrawn, no new shift begins for it.
12. After a drop, I read back just the bytes that I kept, and no other block's bytes change.
13. A drop copies nothing, and takes no longer for a large block than for a small one.
14. A recording that slides to grow, and then only enlarges its new place, is never "too scattered".
15. Shifts that begin after a request was asked don't multiply its wait, and don't wait for it for ever.

## Other rules
- A block's new bytes hold whatever was in that memory, which may be a freed block's data.
- "Can grow where it stands" is judged at each resize. Freeing a neighbor doesn't call off a move, and
  a block that has at least doubled carries on even at its next resize, since turning back would copy
  as much.
- A deadline only orders the moves. One that can't be met isn't refused.
- A budget counts only bytes, and doesn't limit how many moves a tick ends.
- Moves with the same deadline go in the order that they were given it.
- A move that has a deadline keeps the earlier of the two when its block is resized. A shift only gets
  one from a resize beyond the block's ready room. Any other, a shrink included, leaves it its place in line.
- A block that's resized in mid-move stays where its bytes are, if those that it keeps are in one
  piece and it has room there. So shrinking a block can call its move off. Otherwise it goes back to
  where it stood, if there's room there now and either that's less work or its new place can't grow.
- A move frees the old place as it goes, and other blocks can use that memory at once.
- `allocate` takes the first hole that fits. A moving block is put up to its own size into its
  hole, so that the block before the hole can still grow. A slide goes to the very start of its hole.
- Blocks have no alignment and no headers, so they can fill the capacity exactly. A block may be empty.
- A tick with a budget of 0 does nothing, and a budget of 1 is enough to finish any move.
- A size, a room, a budget or a count to drop that's negative or over 2^56, or a forecast for a budget
  of 0, is the caller's bug, and panics.
- A shift comes after every move with a deadline, even the latest that an Int can hold. Shifts go in
  the order that they began, but a request's own go ahead of any that began after it was asked. So does
  one of those that holds the request up, and its block may then be shifted again in the same tick.
- A request that's ready at once goes ahead of those that wait. That includes one that was waiting,
  if I ask again and a resize would now succeed.
- A block that's moving waits for any room beyond what it has, until its move is over.
- Ready room can rise in stages while a request waits.
- Memory that's been cleared for a block is that block's to resize into, and no other's. Any other
  hole can be used while a request waits. What's cleared is at most what the block lacks, or its whole
  room if it's to move there, and one more byte while a block that's moving, or has just moved, holds it up.
- A block that's being shifted can't grow into the memory that it's clearing, or turn back into it.
- A resize within a block's room doesn't call its move off. Giving the room back can.
- Giving room back may bring a forecast forward, and never puts one back.
- A drop is refused as "unknown block", "out of range" or "still moving", in that order, even for a
  count of 0. Dropping every byte is a shrink to 0.
- As with a shrink, a drop leaves a block its room and what's ready of it, so only the bytes beyond the
  room become spare.
- A drop may begin a shift to keep its block's ready room. That only goes as far as the room needs, back
  into the dropped bytes. But if the first waiting request was about to shift that block, the drop sends
  it there instead, so a block that keeps dropping can't hold a request up. If the request is its own,
  its ready room rises then.
- A waiting request takes no step while a move has a deadline, or a shift that began before it was
  asked is unfinished. One whose amount changes counts as asked when it first had to wait.
