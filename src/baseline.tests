import ./final { Terms }
import ./helpers { UpTo, played }
import ./ladder { Plan }
import ./network { NetworkFaults }
import ./office { Conditions, Playtest }
import ./plain_final { plain_ending }

// Both variants' first games, played afresh.
fn afresh(seed: tally.Seed, best: Variant, baseline: Variant, games: Size) -> Comparison {
  Comparison { best: played(seed, best, games), baseline: played(seed, baseline, games) }
}

// It has the command's default machines and faults.
fn ordinary_playtest(plan: Plan, terms: Terms? = none) -> Playtest {
  network = NetworkFaults { lost: 5, repeated: 5, late: 5 }
  office.run(plan, Conditions { machines: 8, crashes: 1, network }, _ => {}, terms)
}

// #3 leads, and it and #1 reach 140 games. #9 stops at 60, and #10 and #11 at 20.
const twelve = Plan { seed: 1, variants: 12, stages: 3, first_batch: 20, keep_one_in: 2 }

test "the leader goes back to the stage where the baseline stopped" {
  (baseline, games) = each((3, 140), (1, 140), (9, 60), (10, 20))
  expect compare(ordinary_playtest(twelve).ladder, none, baseline) == afresh(1, 3, baseline, games)
}

// #10 comes first after 4,480 games, and #4 is out after 1,120.
const with_guests = Terms { leaders: 1, invited: [10, 11, 4], budget: 20_000 }

test "a finalist is compared on its last heat" {
  Playtest { ladder, final, .. } = ordinary_playtest(twelve, with_guests)
  (baseline, games) = each((10, 4480), (11, 4480), (4, 1120))
  expect compare(ladder, final, baseline) == afresh(1, 10, baseline, games)
}

test "a baseline outside the final goes back to the stage where the best guest stopped" {
  Playtest { ladder, final, .. } = ordinary_playtest(twelve, with_guests)
  expect ladder.trials[1].saved.games == 140
  expect compare(ladder, final, 1) == afresh(1, 10, 1, 20)
}

test "a final that played no heat leaves just the ladder's results" {
  Playtest { ladder, final, .. } = ordinary_playtest(twelve, Terms { ..with_guests, budget: 1 })
  expect compare(ladder, final, 10) == afresh(1, 3, 10, 20)
}

// In their first 1,000 games, #0 has a gap of 160 and #3 of 55.
expect afresh(1, 3, 0, 1000).gain() == 105
expect afresh(1, 0, 3, 1000).gain() == -105

// A plain version, which goes by how far each variant got, and reads no stage's or heat's tallies.
fn plain_comparison(ladder: Ladder, terms: Terms?, baseline: Variant) -> Comparison {
  order = ladder.trials.sorted_by(trial => (-trial.stage, trial.saved.gap(), trial.saved.variant))
  var best = order[0].saved.variant
  if terms is some(asked) {
    rows = plain_ending(ladder, asked).rows
    best = rows[0].0
    if rows.first_where(row => row.0 == baseline) is some((_, heat, games, _)) and heat > 0 {
      return afresh(ladder.plan.seed, best, baseline, games)
    }
  }

  games = min(ladder.trials[best].saved.games, ladder.trials[baseline].saved.games)
  afresh(ladder.plan.seed, best, baseline, games)
}

test "every baseline is compared as the plain version does it" (
  seed: u32,
  size: (UpTo<16>, UpTo<3>),
  asked: (UpTo<16>, UpTo<16>, UpTo<3000>)?,
) {
  (count, stages) = size
  terms =
    asked.map(((leaders, guest, budget)) => Terms { leaders, invited: [guest % count], budget })
  plan = Plan { seed, variants: count, stages, first_batch: 20, keep_one_in: 2 }
  Playtest { ladder, final, .. } = ordinary_playtest(plan, terms)
  for baseline in 0..count {
    expect compare(ladder, final, baseline) == plain_comparison(ladder, terms, baseline)
  }
}
