# Notes

## Open questions about the spec
- **What do a block's new bytes hold?** Whatever was in that memory, which may be a freed block's
  data, as with `malloc` and `realloc`. Clearing them would be the very pause that this heap avoids.
- **When is "can grow where it stands" judged?** At each resize. Freeing a neighbor doesn't call off
  a move that has begun, but the next resize, even to the same size, sends the block back if that
  takes less copying. The new bytes count too, since they may have been written at the new place.
  So a block that has at least doubled carries on, even if none of its bytes has been copied yet.
  Sending it back regardless would keep rule 4 more strictly, and copy more.
- **Should a handle from another heap be refused?** It isn't now: if it matches one of this heap's
  blocks, as any two heaps' first handles do, a call reads, overwrites or frees that block. To refuse
  it, `new` would need a number for each heap, from the caller or from a port such as `Random`.
- **Should a budget also limit how many moves a tick ends?** It counts only bytes now, as the spec
  says, so thousands of moves of a few bytes each make a slow tick (README.md has the times). A charge
  for each move would bound that, and would change every forecast.
- **What is a deadline?** A number on the caller's own clock, which only orders the moves. A deadline
  that can't be met isn't refused. The caller sees that from the forecast, and can grant more.

## Rules that must always hold
1. I read back the latest bytes that I wrote, at every stage of a move, whatever other blocks do.
2. No tick copies more than the budget that I gave it, and no other call moves any of my bytes.
3. The move with the earliest deadline goes first.
4. A block that can grow where it stands is never moved.
5. A block is contiguous again on the very tick that I was told.
6. A call that's refused changes nothing, and I'm never told "no room" when there is room.
7. Once the heap is made, no call asks the system for memory.

## Other rules
- Moves with the same deadline go in the order that they were given it.
- A block that's resized in mid-move keeps the earlier of its two deadlines.
- A block that's resized in mid-move stays where its bytes are, if those that it keeps are in one
  piece and it has room there. So shrinking a block can call its move off. Otherwise it goes back to
  where it stood, if there's room there now and either that's less work or its new place can't grow.
- A move frees the old place as it goes, and other blocks can use that memory at once.
- `allocate` takes the first hole that fits. A moving block is put up to its own size into its
  hole, so that the block before the hole can still grow. A slide goes to the very start of its hole.
- Blocks have no alignment and no headers, so they can fill the capacity exactly. A block may be empty.
- A tick with a budget of 0 does nothing, and a budget of 1 is enough to finish any move.
- A size or a budget that's negative or over 2^56, or a forecast for a budget of 0, is the caller's
  bug, and panics.
