import ./helpers { numbers, played }

// Its stages end at 1, 3 and 7 games. After one game all gaps tie, so variants rank by number.
// With its seed, a tally is `played(1, variant, games)`.
const small = Plan { seed: 1, variants: 4, stages: 3, first_batch: 1, keep_one_in: 2 }

test "each batch is longer than the one before" {
  expect Ladder(small).stages.map(rung => Int(rung.games)) == [1, 3, 7]
}

test "the largest plan's game numbers fit" {
  plan = Plan { seed: 1, variants: 1024, stages: 11, first_batch: 1_000_000, keep_one_in: 10 }
  expect Ladder(plan).stages[10].games == 11_111_111_111_000_000
}

test "a promotion extends a paused variant, while others haven't started" {
  var ladder = Ladder(small)
  expect ladder.record(played(1, 1, 1)) == :finished(0, [])
  expect ladder.goal(1) == 1
  expect ladder.record(played(1, 2, 1))
    == :finished(0, [Promotion { variant: 1, rank: 1, among: 2 }])
  expect ladder.goal(1) == 3 and ladder.goal(2) == 1
  expect ladder.record(played(1, 1, 2)) == :saved
  expect ladder.record(played(1, 1, 3)) == :finished(1, [])
  expect ladder.standings() == [played(1, 1, 3), played(1, 2, 1)]
}

test "a repeated, late or overlong report changes nothing" {
  var ladder = Ladder(small)
  for report in [played(1, 1, 1), played(1, 2, 1), played(1, 1, 2)] { _ = ladder.record(report) }
  before = copy ladder
  report = each(
    played(1, 1, 2),
    played(1, 1, 1),
    played(1, 1, 4),
    played(1, 2, 1),
    played(1, 2, 3),
    played(1, 3, 0),
  )
  expect ladder.record(report) == :stale
  expect ladder == before
}

test "a tally from another playtest changes nothing" {
  var ladder = Ladder(small)
  foreign = each(played(2, 1, 1), played(1, small.variants, 1))
  expect ladder.record(foreign) == :stale
  expect ladder == Ladder(small)
}

test "the last stage promotes nobody" {
  var ladder = Ladder(Plan { ..small, stages: 1 })
  for variant in [3, 1, 0, 2] {
    expect ladder.record(played(1, variant, 1)) == :finished(0, [])
  }

  expect numbers(ladder.standings()) == [0, 1, 2, 3]
}

// Its stages end at 4, 12 and 28 games, which leave many ties.
const tied = Plan { seed: 1, variants: 12, stages: 3, first_batch: 4, keep_one_in: 2 }

type Contender = Int where 0 <= it < 12
type Arrivals = List<Contender> where it.size <= 80

test "the standings agree with one sort of each variant's last finished batch" (
  seed: Seed,
  arrivals: Arrivals,
) {
  var ladder = Ladder(Plan { ..tied, seed }), latest = Map<Variant, Tally>()
  for variant in arrivals {
    report = played(seed, variant, ladder.goal(variant))
    _ = ladder.record(report)
    latest[variant] = report
    expect ladder.standings()
      == latest.values().sorted_by(entry => (-entry.games, entry.gap(), entry.variant))
  }
}
