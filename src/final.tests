import random
import ./helpers { UpTo, numbers, played }
import ./ladder { Plan }
import ./plain_final { ending, plain_ending }

// Plays each batch in one place, by the variants' numbers.
fn completed(plan: Plan) -> Ladder {
  var ladder = Ladder(plan)
  while not ladder.is_complete() {
    for variant in 0..plan.variants {
      _ = ladder.record(played(plan.seed, variant, ladder.goal(variant)))
    }
  }

  ladder
}

// Its standings begin with #19, and #7 and #14 are far down.
const flat = Plan { seed: 18, variants: 20, stages: 1, first_batch: 50, keep_one_in: 3 }

test "the leaders and the invited enter, once each" {
  ladder = completed(flat)
  order = numbers(ladder.standings())
  invited: List<Variant> = [order[19], order[1], order[7], order[19]]
  expect numbers(Final(ladder, Terms { leaders: 2, invited, budget: 1 }).entrants)
    == [order[0], order[1], order[7], order[19]]
  expect Final(ladder, Terms { leaders: each(20, 1024), budget: 1 }).entrants == ladder.standings()
}

test "a lone finalist wins without playing" {
  ladder = completed(flat)
  leader = ladder.standings()[0]
  var final = Final(ladder, Terms { leaders: 1, invited: [leader.variant], budget: each(1, 1000) })
  expect final.winner() == leader.variant and final.is_over() and final.batches().is_empty()
  expect final.record(played(18, leader.variant, 100)) == :stale
  expect final.standings() == [Placing { heat: 0, tally: leader }]
}

test "a heat starts only if all of it fits" {
  ladder = completed(flat)
  expect Final(ladder, Terms { leaders: 3, budget: 150 }).batches().size == 3

  var final = Final(ladder, Terms { leaders: 3, budget: 149 })
  expect final.is_over() and final.winner() is none and final.batches().is_empty()
  expect final.record(played(18, final.entrants[0].variant, 75)) == :stale
}

test "a heat is judged when its last finalist finishes, and one that's out plays no more" {
  var final = Final(completed(flat), Terms { leaders: 1, invited: [19, 7, 14], budget: 1000 })
  for variant in [14, 19, 11] {
    expect final.record(played(18, variant, 100)) == :finished(1, [])
  }

  expect final.record(played(18, 19, 125)) == :stale
  expect final.record(played(18, 7, 75)) == :saved
  expect final.record(played(18, 7, 100)) == :finished(1, [played(18, 14, 100)])

  expect final.record(played(18, 14, 125)) == :stale
  expect final.batches().map(batch => (Int(batch.tally.variant), Int(batch.goal))).sorted()
    == [(7, 200), (11, 200), (19, 200)]
}

type Guest = Int where 0 <= it < 12

test "reports in any order, and old ones again, end as the plain version does" (
  seed: u32,
  first_batch: UpTo<12>,
  leaders: UpTo<14>,
  guests: List<Guest>,
  budget: UpTo<6000>,
) {
  ladder = completed(Plan { seed, variants: 12, stages: 3, first_batch, keep_one_in: 2 })
  terms = Terms { leaders, invited: guests.map(guest => Variant(guest)), budget }
  var final = Final(ladder, terms), sent = ladder.standings(), rng = random.new(seed)
  while not final.is_over() {
    batches = final.batches()
    batch = batches[rng.below(batches.size)]
    var report = batch.tally
    report.play_until(rng.between(report.games + 1, batch.goal))
    expect final.record(report) is not :stale
    sent.push(report)
    expect final.record(sent[rng.below(sent.size)]) == :stale
  }

  expect ending(final) == plain_ending(ladder, terms)
  expect final.standings()
      .sum(each => each.tally.games - ladder.trials[each.tally.variant].saved.games)
    == budget - final.games_left
}
