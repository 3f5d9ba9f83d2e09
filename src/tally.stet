// A variant's results so far. Its games are numbered from 0, and each has its own dice, so a game
// comes out the same on any machine.
import random
import ./race { Seat }
import ./variants { Variant }

pub type Seed = u32

// Only `new` and `play_next` can make or change a tally, so this holds of every one that is saved,
// sent or compared.
pub type Tally {
  pub readonly seed: Seed,
  pub readonly variant: Variant,
  pub readonly games: Size = 0,  // This is also the number of the next game.
  first_wins: Size = 0,
  second_wins: Size = 0,
  third_wins: Size = 0,
}
  // Each of the games from 0 up to `games` is counted exactly once, for the seat that won it.
  claim @first_wins == games_won(@seed, @variant, @games, :first)
  claim @second_wins == games_won(@seed, @variant, @games, :second)
  claim @third_wins == games_won(@seed, @variant, @games, :third)
  claim @first_wins + @second_wins + @third_wins == @games

spec fn games_won(seed: Seed, variant: Variant, games: Size, seat: Seat) -> Int {
  if games == 0 { return 0 }
  earlier = games_won(seed, variant, games - 1, seat)
  if winner(seed, variant, games - 1) == seat { earlier + 1 } else { earlier }
}

// Variants don't share dice. If they did, one lucky run for a seat would mislead every comparison
// in the same direction.
pub fn winner(seed: Seed, variant: Variant, game: Size) -> Seat {
  claim never panics
  claim terminates

  var dice = random.stream(Int(seed) * variants.catalog_size + variant, game)
  race.play(variants.setup(variant), edit dice)
}

pub fn Tally.new(seed: Seed, variant: Variant) -> Tally { Tally { seed, variant } }

pub fn Tally.play_next(edit self) {
  claim @games == old @games + 1 and @variant == old @variant and @seed == old @seed

  match winner(@seed, @variant, @games) {
    :first => @first_wins += 1
    :second => @second_wins += 1
    :third => @third_wins += 1
  }

  @games += 1
}

// Plays on until the tally has this many games.
pub fn Tally.play_until(edit self, games: Size) {
  require games >= @games
  claim @games == games and @variant == old @variant and @seed == old @seed

  while @games < games { @play_next() }
}

pub fn Tally.wins(self, seat: Seat) -> Size {
  claim result == games_won(@seed, @variant, @games, seat)

  match seat {
    :first => @first_wins
    :second => @second_wins
    :third => @third_wins
  }
}

pub spec fn Tally.is_start_of(self, longer: Tally) -> Bool {
  @seed == longer.seed and @variant == longer.variant and @games <= longer.games
}

// Going from a tally to a longer one keeps every win, and adds just those of the games in between.
pub proof fn resuming_adds_only_new_games(start: Tally, longer: Tally, seat: Seat) {
  require start.is_start_of(longer)
  claim longer.wins(seat)
    == start.wins(seat) + range_list(start.games, longer.games)
      .count(game => { winner(start.seed, start.variant, game) == seat })

  games_won_between(start.seed, start.variant, start.games, longer.games, seat)
}

proof fn games_won_between(seed: Seed, variant: Variant, from: Size, to: Size, seat: Seat) {
  require from <= to
  claim games_won(seed, variant, to, seat)
    == games_won(seed, variant, from, seat)
      + range_list(from, to).count(game => winner(seed, variant, game) == seat)

  if from < to { games_won_between(seed, variant, from, to - 1, seat) }
}

// How many more games the best seat won than the worst. A perfectly fair variant has no gap.
pub fn Tally.gap(self) -> Size {
  claim every a: Seat, b: Seat { @wins(a) - @wins(b) <= result }
  claim any a in Seat.all {
    any b in Seat.all { @wins(a) - @wins(b) == result }
  }

  most = max(@first_wins, max(@second_wins, @third_wins))
  fewest = min(@first_wins, min(@second_wins, @third_wins))
  most - fewest
}
