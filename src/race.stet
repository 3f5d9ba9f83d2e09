// The board game under test. Three players take turns to roll a die and move, and the first to
// reach the finish wins. Going first is an advantage, so the later seats get a starting bonus.
import random

const finish = 30
pub const max_head_start = 7
pub const max_rerolls = 3

pub type Seat = first | second | third

pub type HeadStart = Int where 0 <= it <= max_head_start
pub type Rerolls = Int where 0 <= it <= max_rerolls

// A player spends a reroll on the first 1s that they throw, and keeps the second throw.
pub data Bonus { head_start: HeadStart = 0, rerolls: Rerolls = 0 }

// The first seat never has a bonus.
pub data Setup { second: Bonus = Bonus {}, third: Bonus = Bonus {} }

type Roll = Int where 1 <= it <= 6
type Square = Int where 0 <= it <= finish
type Runner { square: Square, rerolls: Rerolls }

fn Runner.new(bonus: Bonus) -> Runner {
  Runner { square: bonus.head_start, rerolls: bonus.rerolls }
}

// The remainder's bias is below one part in 10^18. Unlike `below`, it needs no loop that retries.
fn roll(edit dice: random.Rng) -> Roll { 1 + Int(dice.next() % 6) }

fn is_mud(square: Square) -> Bool { square is 9 | 16 | 23 }

// Mud halves the roll, rounding up. A runner who lands on a rival hops one square further.
fn destination(from: Square, rolled: Roll, rivals: (Square, Square)) -> Square {
  claim from == finish or result > from

  landing = from + if is_mud(from) { (rolled + 1) / 2 } else { rolled }
  hop = if landing == rivals.0 or landing == rivals.1 { 1 } else { 0 }
  min(landing + hop, finish)
}

fn Runner.take_turn(edit self, edit dice: random.Rng, rivals: (Square, Square)) {
  var rolled = roll(edit dice)
  if rolled == 1 and @rerolls > 0 {
    @rerolls -= 1
    rolled = roll(edit dice)
  }

  @square = destination(@square, rolled, rivals)
}

// Plays one game, and returns its winner.
pub fn play(setup: Setup, edit dice: random.Rng) -> Seat {
  claim never panics
  claim terminates

  var first = Runner(Bonus {}), second = Runner(setup.second), third = Runner(setup.third)
  loop {
    decreases finish - first.square

    first.take_turn(edit dice, (second.square, third.square))
    if first.square == finish { return :first }
    second.take_turn(edit dice, (first.square, third.square))
    if second.square == finish { return :second }
    third.take_turn(edit dice, (first.square, second.square))
    if third.square == finish { return :third }
  }
}
