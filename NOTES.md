# Notes

## Rules that must always hold
1. I read back the latest bytes that I wrote, at every stage of a move or a shift, whatever other blocks
   do. After a drop, I read back just the bytes that I kept.
2. No tick copies more than the budget that I gave it, even to make a room, and no other call copies any
   of my bytes. So a drop takes no longer for a large block than for a small one.
3. The move with the earliest deadline goes first. Making a room delays no move that has a deadline, even
   while a shifted block records within its ready room.
4. A block that can grow where it stands is never moved, except by the shifts that a request needs.
5. A block is contiguous again on the very tick that I was told, even if it's next to be shifted. The
   one exception is a shift that a drop or a room began after a request was asked, while that still waits.
6. A call that's refused changes nothing, and I'm never told "no room" when there is space that
   isn't promised to another block.
7. Once the heap is made, no call asks the system for memory.
8. Once room is ready, growing within it is never refused and starts no move, whatever other blocks do.
9. Room is granted whenever the bytes add up, and the spare bytes never go below 0. Ticks then make it
   ready, in the order asked, however blocks come, go, record, drop or ask again, so long as the moves with
   deadlines keep leaving some budget over. Shifts that begin after a request was asked don't multiply its
   wait, and don't wait for it for ever.
10. If nothing else changes, a request shifts no block twice, for at most two bytes of budget per byte
    of that block's size or room. Once it's withdrawn, no new shift begins for it.
11. A recording that slides to grow, from rest or from a move to a separate hole, and then only enlarges
    its new place, is never "too scattered".

## Other rules
Where blocks go:
- `allocate` takes the first hole that fits. A moving block is put up to its own size into its
  hole, so that the block before the hole can still grow. A slide goes to the very start of its hole.
- Blocks have no alignment and no headers, so they can fill the capacity exactly. A block may be empty.
- A move frees the old place as it goes, and other blocks can use that memory at once.
- "Can grow where it stands" is judged at each resize. Freeing a neighbor doesn't call off a move, and
  a block that has at least doubled carries on even at its next resize, since turning back would copy
  as much.
- A block that's resized in mid-move stays where its bytes are, if those that it keeps are in one
  piece and it has space there. So shrinking a block can call its move off. Otherwise it goes back to
  where it stood, if there's space there now and either that's less work or its new place can't grow.

The order of moves:
- A deadline only orders the moves. One that can't be met isn't refused.
- Moves with the same deadline go in the order that they were given it, and a move keeps the earlier of
  its deadlines when its block is resized.
- A shift comes after every move with a deadline, even the latest that an Int can hold.
- Shifts go in the order that they began, but a request's own go ahead of any that began after it was
  asked, except the one that completes its room. That one only goes ahead of those that began after the
  next waiting request was asked, if there is one.
- A later shift that holds a request up goes ahead of the other later shifts.
- A tick with a budget of 0 does nothing, and a budget of 1 is enough to finish any move.

Rooms and requests:
- A request that's ready at once goes ahead of those that wait. That includes one that was waiting,
  if I ask again and a resize would now succeed.
- A waiting request whose amount changes counts as asked when it first had to wait. Nothing is shifted for
  it while a move has a deadline, or a shift that began before it was asked is unfinished.
- A block that's moving waits for any room beyond what it has, until its move is over.
- Ready room can rise in stages while a request waits.
- Memory that's been cleared for a block is that block's to resize into, and no other's, not even the one
  that's being shifted out of it. Any other hole can be used while a request waits. What's cleared is at most
  what the block lacks, or its whole room if it's to move there, and one more byte while a block that's
  moving, or has just moved, holds it up.
- A resize within a block's room doesn't call its move off. Giving the room back can.

Drops:
- Dropping every byte is a shrink to 0.
- A drop's shift only goes as far as the room needs, back into the dropped bytes. But if the first waiting
  request was about to shift that block, the drop sends it there instead. If the request is its own, its
  ready room rises then.
