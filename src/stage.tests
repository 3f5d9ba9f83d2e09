import ./helpers { played }

test "the smaller gap is fairer, and a tie goes to the milder bonus" {
  mild = played(1, 3, 500)
  lopsided = played(1, 1023, 500)
  expect is_fairer(mild, lopsided) and not is_fairer(lopsided, mild)

  // After one game, every gap is 1.
  expect is_fairer(played(1, 3, 1), played(1, 4, 1))
  expect not is_fairer(played(1, 4, 1), played(1, 3, 1))
  expect not is_fairer(mild, mild)
}

// After one game all gaps tie, so these variants rank by their numbers.
fn promotions_of(arrivals: [Variant], keep_one_in: OneIn) -> List<Promotion> {
  var stage = Stage(1, keep_one_in)
  for variant in arrivals {
    stage.finish(played(0, variant, 1))
    while stage.promote_next() is not none {}
  }

  stage.promotions
}

test "nobody is promoted until the top fraction holds a whole variant" {
  expect promotions_of([], 3).is_empty()
  expect promotions_of([5, 4], 3).is_empty()
  expect promotions_of([5, 4, 6], 3) == [Promotion { variant: 4, rank: 1, among: 3 }]
}

test "a paused variant is promoted later, once the field has grown" {
  expect promotions_of([1, 2, 7, 8], 2)
    == [Promotion { variant: 1, rank: 1, among: 2 }, Promotion { variant: 2, rank: 2, among: 4 }]
}

test "a fairer latecomer is promoted, and earlier promotions stand" {
  expect promotions_of([9, 8, 7, 6, 5], 3).map(promotion => promotion.variant) == [7, 6, 5]
}

// Six games leave many ties.
test "agrees with sorting the field after each arrival" (
  seed: tally.Seed,
  arrivals: List<Variant>,
  keep_one_in: OneIn,
) {
  var stage = Stage(6, keep_one_in), field = List<(Int, Int)>(), promoted = List<Int>()
  for variant in Set.of(arrivals) {
    entry = played(seed, variant, 6)
    stage.finish(entry)
    while stage.promote_next() is not none {}

    field.push((entry.gap(), variant))
    field.sort()
    for (_, top) in field[..field.size / keep_one_in] { promoted.push_unique(top) }
    expect stage.promotions.map(promotion => Int(promotion.variant)) == promoted
    expect stage.ranking().map(each => (Int(each.gap()), Int(each.variant))) == field
  }
}
