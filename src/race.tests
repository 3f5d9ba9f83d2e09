test "a runner moves by the roll, half as far from mud, and hops a rival" {
  expect destination(2, 5, (0, 0)) == 7
  expect destination(9, 5, (0, 0)) == 12
  expect destination(16, 1, (0, 0)) == 17
  expect destination(2, 5, each((7, 0), (0, 7))) == 8
  expect destination(2, 5, (7, 8)) == 8
  expect destination(28, 6, (0, 0)) == finish
}

test "a reroll is spent on a 1, and on nothing else" (seed: u32) {
  var dice = random.new(seed), same_dice = random.new(seed)
  throws = [roll(edit same_dice), roll(edit same_dice)]
  var runner = Runner(Bonus { rerolls: 1 })
  runner.take_turn(edit dice, (0, 0))
  expect runner.square == if throws[0] == 1 { throws[1] } else { throws[0] }
  expect runner.rerolls == if throws[0] == 1 { 0 } else { 1 }
}

fn wins_in_10_000(setup: Setup, seat: Seat) -> Int {
  var dice = random.new(1), wins = 0
  for _ in 0..10_000 {
    if play(setup, edit dice) == seat { wins += 1 }
  }

  wins
}

test "with no bonus, each seat wins more than the next" {
  expect wins_in_10_000(Setup {}, :first) > wins_in_10_000(Setup {}, :second) + 300
  expect wins_in_10_000(Setup {}, :second) > wins_in_10_000(Setup {}, :third) + 300
}

test "either kind of bonus helps the seat that has it" {
  bonus = each(Bonus { head_start: 2 }, Bonus { rerolls: 2 })
  expect wins_in_10_000(Setup { second: bonus }, :second) > wins_in_10_000(Setup {}, :second) + 300
  expect wins_in_10_000(Setup { third: bonus }, :third) > wins_in_10_000(Setup {}, :third) + 300
}
