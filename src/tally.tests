import ./helpers { played }

test "pausing and resuming changes nothing" (seed: Seed, variant: Variant, batches: List<u8>) {
  var tally = Tally(seed, variant)
  for batch in batches { tally.play_until(tally.games + batch) }
  expect tally == played(seed, variant, batches.sum(batch => Int(batch)))
}

test "another seed or game number gives other dice" {
  winners = List.filled_by(50, game => winner(1, 7, game))
  expect winners != List.filled_by(50, game => winner(2, 7, game))
  expect Seat.all.all(seat => winners.has(seat))
}

test "the gap is between the best seat and the worst" (seed: Seed, variant: Variant, games: u8) {
  tally = played(seed, variant, games)
  winners = List.filled_by(games, game => winner(seed, variant, game))
  wins = Seat.all.map(seat => winners.count(each => each == seat)).sorted()
  expect tally.gap() == wins[2] - wins[0]
}

test "a game is played with its own variant's bonuses, and its own dice" (seed: Seed, game: Size) {
  for variant in 0..1024 {
    var dice = random.stream(Int(seed) * 1024 + variant, game)
    expect winner(seed, variant, game) == race.play(variants.setup(variant), edit dice)
  }
}
