import ./helpers { numbers, played }
import ./variants { Variant }

fn finished(seed: tally.Seed, field: [Variant], games: Size) -> Heat {
  var heat = Heat(field.map(variant => Tally(seed, variant)), games)
  for variant in field { expect heat.record(played(seed, variant, games)) }
  heat
}

test "a heat resumes each tally, and isn't finished until all of them are" {
  var heat = Heat([played(1, 3, 30), played(1, 5, 10)], 60)
  expect heat.cost == 80
  expect heat.record(played(1, 3, 60)) and heat.record(played(1, 5, 59))
  expect heat.batches() == [Batch { tally: played(1, 5, 59), goal: 60 }] and not heat.is_finished()
  expect heat.record(played(1, 5, 60))
  expect heat.batches().is_empty() and heat.is_finished()
}

test "a repeated, late, overlong or foreign report changes nothing" {
  var heat = Heat([played(1, 3, 30), played(1, 5, 10)], 60)
  expect heat.record(played(1, 3, 40))
  before = copy heat
  (seed, variant, games) =
    each((1, 3, 40), (1, 3, 35), (1, 5, 10), (1, 3, 61), (2, 3, 50), (1, 4, 50))
  expect not heat.record(played(u32(seed), variant, games))
  expect heat == before
}

test "a finalist that's behind by just the margin stays in, and one more game puts it out" {
  heat = finished(18, [19, 7, 14], 100)
  expect heat.saved.map(entry => Int(entry.gap())) == [2, 32, 33]
  expect numbers(heat.survivors()) == [19, 7] and numbers(heat.losers()) == [14]
}

test "a tie puts nobody out" {
  // After one game, every gap is 1.
  expect numbers(finished(1, [0, 7, 1023], 1).survivors()) == [0, 7, 1023]
}

test "the margin is 3√n at every length, whether or not that's a whole number" {
  games = each(1..=150)
  heat = finished(1, List.filled_by(40, at => at * 7), games)
  smallest = heat.saved.map(entry => Int(entry.gap())).sorted()[0]
  for entry in heat.saved {
    is_out = F64(entry.gap() - smallest) > 3.0 * F64(games).sqrt()
    expect heat.losers().has(entry) == is_out and heat.survivors().has(entry) != is_out
  }
}
