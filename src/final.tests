import random
import ./ladder { Plan }
import ./race { Seat }

fn played(seed: tally.Seed, variant: Variant, games: Size) -> Tally {
  var entry = Tally(seed, variant)
  entry.play_until(games)
  entry
}

// Plays each batch in one place, by the variants' numbers.
fn completed(plan: Plan) -> Ladder {
  var ladder = Ladder(plan)
  while not ladder.is_complete() {
    for variant in 0..plan.variants {
      _ = ladder.record(played(plan.seed, variant, ladder.goal(variant)))
    }
  }

  ladder
}

// Its standings begin with #19, and #7 and #14 are far down.
const flat = Plan { seed: 18, variants: 20, stages: 1, first_batch: 50, keep_one_in: 3 }

fn numbers(tallies: [Tally]) -> List<Int> { tallies.map(entry => Int(entry.variant)) }

test "the leaders and the invited enter, once each" {
  ladder = completed(flat)
  order = numbers(ladder.standings())
  invited: List<Variant> = [order[19], order[1], order[7], order[19]]
  expect numbers(Final(ladder, Terms { leaders: 2, invited, budget: 1 }).entrants)
    == [order[0], order[1], order[7], order[19]]
  expect Final(ladder, Terms { leaders: each(20, 1024), budget: 1 }).entrants == ladder.standings()
}

test "a lone finalist wins without playing" {
  ladder = completed(flat)
  leader = ladder.standings()[0]
  var final = Final(ladder, Terms { leaders: 1, invited: [leader.variant], budget: each(1, 1000) })
  expect final.winner() == leader.variant and final.is_over() and final.batches().is_empty()
  expect final.record(played(18, leader.variant, 100)) == :stale
  expect final.standings() == [Placing { heat: 0, tally: leader }]
}

test "a heat starts only if all of it fits" {
  ladder = completed(flat)
  expect Final(ladder, Terms { leaders: 3, budget: 150 }).batches().size == 3

  var final = Final(ladder, Terms { leaders: 3, budget: 149 })
  expect final.is_over() and final.winner() is none and final.batches().is_empty()
  expect final.record(played(18, final.entrants[0].variant, 75)) == :stale
}

test "a heat is judged when its last finalist finishes, and one that's out plays no more" {
  var final = Final(completed(flat), Terms { leaders: 1, invited: [19, 7, 14], budget: 1000 })
  for variant in [14, 19, 11] {
    expect final.record(played(18, variant, 100)) == :finished(1, [])
  }

  expect final.record(played(18, 19, 125)) == :stale
  expect final.record(played(18, 7, 75)) == :saved
  expect final.record(played(18, 7, 100)) == :finished(1, [played(18, 14, 100)])

  expect final.record(played(18, 14, 125)) == :stale
  expect final.batches().map(batch => (Int(batch.tally.variant), Int(batch.goal))).sorted()
    == [(7, 200), (11, 200), (19, 200)]
}

// How a final ends. Each row is a variant, its last heat, its games and its gap.
pub data Ending { rows: List<(Int, Int, Int, Int)>, still_in: List<Int>, games_left: Int }

pub fn ending(final: Final) -> Ending {
  rows = final.standings().map(each => {
    (Int(each.tally.variant), Int(each.heat), Int(each.tally.games), Int(each.tally.gap()))
  })

  Ending { rows, still_in: numbers(final.next.starts).sorted(), games_left: final.games_left }
}

fn gap_afresh(seed: tally.Seed, variant: Variant, games: Int) -> Int {
  winners = List.filled_by(games, game => tally.winner(seed, variant, game))
  wins = Seat.all.map(seat => winners.count(winner => winner == seat)).sorted()
  wins[2] - wins[0]
}

// A plain version of the final, which plays every game afresh and in one place.
pub fn plain_ending(ladder: Ladder, terms: Terms) -> Ending {
  seed = ladder.plan.seed
  order = numbers(ladder.standings())
  var still_in = copy order.first_items(terms.leaders)
  for variant in terms.invited { still_in.push_unique(variant) }

  var rows = Map<Int, (Int, Int, Int, Int)>()
  for variant in still_in {
    games = Int(ladder.trials[variant].saved.games)
    rows[variant] = (variant, 0, games, gap_afresh(seed, variant, games))
  }

  var heat = 1, total = 2 * Int(ladder.trials[order[0]].saved.games), left = Int(terms.budget)
  while still_in.size > 1 {
    needed = still_in.sum(variant => total - (rows.get(variant) else panic("it entered")).2)
    if needed > left { break }
    left -= needed

    gaps = still_in.map(variant => (variant, gap_afresh(seed, variant, total)))
    smallest = gaps.map(each => each.1).sorted()[0]
    still_in.clear()
    for (variant, gap) in gaps {
      rows[variant] = (variant, heat, total, gap)
      if (gap - smallest).pow(2) <= 9 * total { still_in.push(variant) }
    }

    heat += 1
    total *= 2
  }

  Ending {
    rows: rows.values().sorted_by(row => (-row.2, row.3, row.0)),
    still_in: still_in.sorted(),
    games_left: left,
  }
}

type Leaders = Int where 1 <= it <= 14
type Guest = Int where 0 <= it < 12
type Short = Int where 1 <= it <= 12
type Modest = Int where 1 <= it <= 6000

test "reports in any order, and old ones again, end as the plain version does" (
  seed: u32,
  first_batch: Short,
  leaders: Leaders,
  guests: List<Guest>,
  budget: Modest,
) {
  ladder = completed(Plan { seed, variants: 12, stages: 3, first_batch, keep_one_in: 2 })
  terms = Terms { leaders, invited: guests.map(guest => Variant(guest)), budget }
  var final = Final(ladder, terms), sent = ladder.standings(), rng = random.new(seed)
  while not final.is_over() {
    batches = final.batches()
    batch = batches[rng.below(batches.size)]
    var report = batch.tally
    report.play_until(rng.between(report.games + 1, batch.goal))
    expect final.record(report) is not :stale
    sent.push(report)
    expect final.record(sent[rng.below(sent.size)]) == :stale
  }

  expect ending(final) == plain_ending(ladder, terms)
  expect final.standings()
      .sum(each => each.tally.games - ladder.trials[each.tally.variant].saved.games)
    == budget - final.games_left
}
