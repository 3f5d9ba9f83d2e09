// What the tests of several modules share.
import ./tally { Seed, Tally }
import ./variants { Variant }

// A generated number whose bound shows where it's used.
pub type UpTo<most> = Int where 1 <= it <= most

// The variant's tally after its first games.
pub fn played(seed: Seed, variant: Variant, games: Size) -> Tally {
  var entry = Tally(seed, variant)
  entry.play_until(games)
  entry
}

// The variants that these are the tallies of.
pub fn numbers(tallies: [Tally]) -> List<Int> { tallies.map(entry => Int(entry.variant)) }
