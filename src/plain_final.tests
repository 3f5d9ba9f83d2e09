// What the tests of the final and of whole runs compare with.
import ./final { Final, Terms }
import ./helpers { numbers }
import ./ladder { Ladder }
import ./race { Seat }
import ./tally { Tally }
import ./variants { Variant }

// How a final ends. Each row is a variant, its last heat, its games and its gap.
pub data Ending { rows: List<(Int, Int, Int, Int)>, still_in: List<Int>, games_left: Int }

pub fn ending(final: Final) -> Ending {
  rows = final.standings().map(each => {
    (Int(each.tally.variant), Int(each.heat), Int(each.tally.games), Int(each.tally.gap()))
  })

  Ending { rows, still_in: numbers(final.next.starts).sorted(), games_left: final.games_left }
}

fn gap_afresh(seed: tally.Seed, variant: Variant, games: Int) -> Int {
  winners = List.filled_by(games, game => tally.winner(seed, variant, game))
  wins = Seat.all.map(seat => winners.count(winner => winner == seat)).sorted()
  wins[2] - wins[0]
}

// A plain version of the final, which plays every game afresh and in one place.
pub fn plain_ending(ladder: Ladder, terms: Terms) -> Ending {
  seed = ladder.plan.seed
  order = numbers(ladder.standings())
  var still_in = copy order.first_items(terms.leaders)
  for variant in terms.invited { still_in.push_unique(variant) }

  var rows = Map<Int, (Int, Int, Int, Int)>()
  for variant in still_in {
    games = Int(ladder.trials[variant].saved.games)
    rows[variant] = (variant, 0, games, gap_afresh(seed, variant, games))
  }

  var heat = 1, total = 2 * Int(ladder.trials[order[0]].saved.games), left = Int(terms.budget)
  while still_in.size > 1 {
    needed = still_in.sum(variant => total - (rows.get(variant) else panic("it entered")).2)
    if needed > left { break }
    left -= needed

    gaps = still_in.map(variant => (variant, gap_afresh(seed, variant, total)))
    smallest = gaps.map(each => each.1).sorted()[0]
    still_in.clear()
    for (variant, gap) in gaps {
      rows[variant] = (variant, heat, total, gap)
      if (gap - smallest).pow(2) <= 9 * total { still_in.push(variant) }
    }

    heat += 1
    total *= 2
  }

  Ending {
    rows: rows.values().sorted_by(row => (-row.2, row.3, row.0)),
    still_in: still_in.sorted(),
    games_left: left,
  }
}
