// What each kind of step needs, and where it leaves the bytes in the model.

part of step

// Whether the step can be the next one.
pub spec fn Step.fits(self, spread: Spread) -> Bool {
  match self {
    :fetch(piece) => {
      place = spread.start + piece.offset
      is_next(piece, spread)
        and every address in place..place + piece.size { not spread.has(address) }
    }
    :swap(piece, blocker) => is_next(piece, spread)
      and blocker.is_in(spread)
      and blocker.address == spread.start + piece.offset
      and blocker.size == piece.size <= (piece.address - blocker.address).abs()
    :roll_down(laps) => laps.can_roll_down(spread)
    :roll_up(laps) => laps.can_roll_up(spread)
  }
}

spec fn is_next(piece: Piece, spread: Spread) -> Bool {
  piece.size > 0 and piece.is_in(spread) and spread.is_home_before(piece.offset)
}

spec fn Laps.is_whole(self) -> Bool {
  @length > 0 and @count >= 2 and @piece.size == @count * @length and @piece.size >= 2 * @length
}

spec fn Laps.can_roll_down(self, spread: Spread) -> Bool {
  place = spread.start + @piece.offset
  @is_whole()
    and is_next(@piece, spread)
    and @piece.address == place + @length
    and @piece.address + @piece.size <= spread.start + spread.size()
    and @cost == @count * (@length + spread.occupied(place, @length))
}

spec fn Laps.can_roll_up(self, spread: Spread) -> Bool {
  first = @piece.offset - @length
  @is_whole()
    and @piece.is_in(spread)
    and spread.is_home_before(first)
    and @piece.address == spread.start + first
    and @cost == @count * 2 * @length
}

pub spec fn Step.outcome(self, spread: Spread) -> Spread {
  require @fits(spread)

  match self {
    :fetch(piece) | :swap(piece, _) => spread.settled(piece.offset, piece.size)
    :roll_down(Laps { piece, length, .. }) => spread.rolled_down(piece.offset, piece.size, length)
    :roll_up(Laps { piece, length, .. }) =>
      spread.rolled_up(piece.offset - length, piece.size, length)
  }
}

// Whether the stash has the first few of the block's bytes that were in a lap, and they're now this
// far up from there.
spec fn has_stashed(
  stash: [u8],
  spread: Spread,
  count: Int,
  lap: Span,
  memory: [u8],
  distance: Int,
) -> Bool {
  every offset, address in spread.addresses {
    if offset < count and lap.has(address) {
      stash.get(address - lap.start) == byte_at(memory, address + distance)
    }
  }
}

// The piece's addresses have its bytes, and no others.
spec fn is_only_run(spread: Spread, piece: Piece) -> Bool {
  (every offset, address in spread.addresses {
    if piece.has(address) { offset == piece.offset + address - piece.address }
  }) and every address in piece.address..piece.address + piece.size { spread.has(address) }
}

pub proof fn only_a_run_has_its_addresses(spread: Spread, piece: Piece) {
  require spread.is_distinct(), piece.is_in(spread)
  claim is_only_run(spread, piece)

  prove every offset, address in spread.addresses {
    if piece.has(address) { offset == piece.offset + address - piece.address }
  } by {
    prove spread.addresses[piece.offset + address - piece.address] == address
  }

  prove every address in piece.address..piece.address + piece.size { spread.has(address) } by {
    prove spread.addresses[piece.offset + address - piece.address] == address
  }
}

// A fetch moves one run of bytes, and a swap moves two.
pub proof fn runs_that_move(step: Step, spread: Spread) {
  require spread.is_distinct(), step.fits(spread)
  claim if step is :fetch(piece) {
    place = spread.start + piece.offset
    identical(step.outcome(spread), spread.with_run(piece.offset, place, piece.size))
      and is_only_run(spread, piece)
      and every address in spread.addresses { not place <= address < place + piece.size }
  }

  claim if step is :swap(piece, blocker) {
    halfway = spread.with_run(piece.offset, blocker.address, piece.size)
    identical(step.outcome(spread), halfway.with_run(blocker.offset, piece.address, piece.size))
      and is_only_run(spread, piece)
      and is_only_run(spread, blocker)
      and piece.offset + piece.size <= blocker.offset
  }

  if step is :fetch(piece) {
    place = spread.start + piece.offset
    only_a_run_has_its_addresses(spread, piece)
    prove every address in spread.addresses { not place <= address < place + piece.size } by {
      prove spread.has(address)
    }
  }
}

proof fn a_step_follows_the_model(step: Step, spread: Spread) {
  require spread.is_distinct(), step.fits(spread)
  claim step.outcome(spread).follows(spread, step.cost())

  runs_that_move(step, spread)
  if step is :fetch(piece) {
    model.all_vacant(spread, spread.start + piece.offset, piece.size)
    model.settling(spread, piece.offset, piece.size)
  }

  if step is :swap(piece, blocker) {
    model.all_occupied(spread, blocker.offset, blocker.address, piece.size)

    // A swap is the same as a fetch, but for every place being occupied.
    model.settling(spread, piece.offset, piece.size)
  }

  if step is :roll_down(laps) {
    model.rolling_down(spread, laps.piece.offset, laps.length, laps.count)
  }

  if step is :roll_up(laps) {
    model.rolling_up(spread, laps.piece.offset - laps.length, laps.length, laps.count)
  }
}

// Only a fetch leaves memory outside the home.
pub proof fn what_a_step_gives_up(step: Step, spread: Spread) {
  require spread.is_distinct(), step.fits(spread)

  spec outcome = step.outcome(spread)
  claim outcome.is_within(spread)
  claim every address: Int {
    is_fetched = step is :fetch(piece) and piece.has(address)
    spread.start <= address < spread.start + spread.size()
      or outcome.has(address) == (spread.has(address) and not is_fetched)
  }

  runs_that_move(step, spread)
  if step is :swap(piece, blocker) {
    prove every offset in piece.offset..piece.offset + piece.size {
      outcome.addresses[offset - piece.offset + blocker.offset] == spread.addresses[offset]
    }
  }
}
