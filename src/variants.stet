// The catalog of starting bonuses. A variant is known everywhere by its number in the catalog.
import ./race { Bonus, Setup }

const bonus_count = (race.max_head_start + 1) * (race.max_rerolls + 1)
pub const catalog_size = bonus_count * bonus_count

pub type Variant = Int where 0 <= it < catalog_size

// A reroll turns a 1 into 3.5 on average, if a 1 comes up, so it's worth about two squares.
fn worth(bonus: Bonus) -> Int { bonus.head_start + 2 * bonus.rerolls }

// Lists every pair of bonuses, mildest first.
fn all_setups() -> List<Setup> {
  var bonuses = List<Bonus>()
  for rerolls in 0..=race.max_rerolls {
    for head_start in 0..=race.max_head_start { bonuses.push(Bonus { head_start, rerolls }) }
  }

  bonuses
    .flat_map(second => bonuses.map(third => Setup { second, third }))
    .sorted_by(setup => worth(setup.second) + worth(setup.third))
}

const catalog: List<Setup> = all_setups()

pub fn setup(variant: Variant) -> Setup { catalog[variant] }

test "the catalog has every pair of bonuses once, mildest first" {
  expect catalog.size == 1024 and Set.of(catalog).size == 1024
  expect setup(0) == Setup {}
  expect setup(1) == Setup { third: Bonus { head_start: 1 } }
  largest = Bonus { head_start: 7, rerolls: 3 }
  expect setup(1023) == Setup { second: largest, third: largest }
}

// There's only one way to put the 1,024 setups in this order, so the test fixes every number.
// It doesn't call `worth`, since a change there is what would renumber them.
test "a variant keeps its number" {
  places = catalog.map(each => {
    Setup { second, third } = each
    squares = second.head_start + third.head_start + 2 * (second.rerolls + third.rerolls)
    (squares, second.rerolls, second.head_start, third.rerolls, third.head_start)
  })

  expect places.is_sorted()
  expect setup(10) == Setup { second: Bonus { head_start: 1 }, third: Bonus { head_start: 2 } }
  expect setup(68) == Setup { second: Bonus { rerolls: 1 }, third: Bonus { rerolls: 2 } }
}

test "a setup never comes before one that gives each seat no more of anything" {
  amounts = catalog.map(each => {
    [each.second.head_start, each.second.rerolls, each.third.head_start, each.third.rerolls]
  })

  for at, earlier in amounts {
    expect amounts[at + 1..].all(later => any part in 0..4 { later[part] > earlier[part] })
  }
}
