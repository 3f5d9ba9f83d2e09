test "a runner moves by the roll, half as far from mud, and hops a rival" {
  expect destination(2, 5, (0, 0)) == 7
  expect destination(9, 5, (0, 0)) == 12
  expect destination(16, 1, (0, 0)) == 17
  expect destination(2, 5, each((7, 0), (0, 7))) == 8
  expect destination(2, 5, (7, 8)) == 8
  expect destination(28, 6, (0, 0)) == finish
}

test "a reroll is spent on a 1, and on nothing else" (seed: u32) {
  var dice = random.new(seed), same_dice = random.new(seed)
  throws = [roll(edit same_dice), roll(edit same_dice)]
  var runner = Runner(Bonus { rerolls: 1 })
  runner.take_turn(edit dice, (0, 0))
  expect runner.square == if throws[0] == 1 { throws[1] } else { throws[0] }
  expect runner.rerolls == if throws[0] == 1 { 0 } else { 1 }
}

fn wins_in_10_000(setup: Setup, seat: Seat) -> Int {
  var dice = random.new(1), wins = 0
  for _ in 0..10_000 {
    if play(setup, edit dice) == seat { wins += 1 }
  }

  wins
}

test "with no bonus, each seat wins more than the next" {
  expect wins_in_10_000(Setup {}, :first) > wins_in_10_000(Setup {}, :second) + 300
  expect wins_in_10_000(Setup {}, :second) > wins_in_10_000(Setup {}, :third) + 300
}

test "either kind of bonus helps the seat that has it" {
  bonus = each(Bonus { head_start: 2 }, Bonus { rerolls: 2 })
  expect wins_in_10_000(Setup { second: bonus }, :second) > wins_in_10_000(Setup {}, :second) + 300
  expect wins_in_10_000(Setup { third: bonus }, :third) > wins_in_10_000(Setup {}, :third) + 300
}

// The game as README.md tells it, with none of the code above.
fn plain_game(setup: Setup, edit dice: random.Rng) -> Seat {
  var squares: List<Int> = [0, setup.second.head_start, setup.third.head_start]
  var rerolls: List<Int> = [0, setup.second.rerolls, setup.third.rerolls]
  loop {
    for player, seat in Seat.all {
      var thrown = Int(dice.next() % 6) + 1
      if thrown == 1 and rerolls[player] > 0 {
        rerolls[player] -= 1
        thrown = Int(dice.next() % 6) + 1
      }

      if [9, 16, 23].has(squares[player]) { thrown = thrown.ceil_div(2) }
      if squares.has(squares[player] + thrown) { thrown += 1 }
      squares[player] += thrown
      if squares[player] >= 30 { return seat }
    }
  }
}

test "agrees with a plain version of the game" (setup: Setup, seed: u32) {
  var dice = random.new(seed), same_dice = random.new(seed)
  for _ in 0..50 {
    expect play(setup, edit dice) == plain_game(setup, edit same_dice)
  }
}
