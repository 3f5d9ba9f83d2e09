fn played(seed: Seed, variant: Variant, games: Size) -> Tally {
  var tally = Tally(seed, variant)
  tally.play_until(games)
  tally
}

test "pausing and resuming changes nothing" (seed: Seed, variant: Variant, batches: List<u8>) {
  var tally = Tally(seed, variant)
  for batch in batches { tally.play_until(tally.games + batch) }
  expect tally == played(seed, variant, batches.sum(batch => Int(batch)))
}

test "another seed or game number gives other dice" {
  winners = List.filled_by(50, game => winner(1, 7, game))
  expect winners != List.filled_by(50, game => winner(2, 7, game))
  expect Seat.all.all(seat => winners.has(seat))
}

test "the gap is between the best seat and the worst" (seed: Seed, variant: Variant, games: u8) {
  tally = played(seed, variant, games)
  winners = List.filled_by(games, game => winner(seed, variant, game))
  wins = Seat.all.map(seat => winners.count(each => each == seat)).sorted()
  expect tally.gap() == wins[2] - wins[0]
}

test "the smaller gap is fairer, and a tie goes to the milder bonus" {
  mild = played(1, 3, 500)
  lopsided = played(1, 1023, 500)
  expect mild.is_fairer_than(lopsided) and not lopsided.is_fairer_than(mild)

  // After one game, every gap is 1.
  expect played(1, 3, 1).is_fairer_than(played(1, 4, 1))
  expect not played(1, 4, 1).is_fairer_than(played(1, 3, 1))
  expect not mild.is_fairer_than(mild)
}
