// The catalog of starting bonuses. A variant is known everywhere by its number in the catalog.
import ./race { Bonus, Setup }

const bonus_count = (race.max_head_start + 1) * (race.max_rerolls + 1)
pub const catalog_size = bonus_count * bonus_count

pub type Variant = Int where 0 <= it < catalog_size

// A reroll turns a 1 into 3.5 on average, if a 1 comes up, so it's worth about two squares.
fn worth(bonus: Bonus) -> Int { bonus.head_start + 2 * bonus.rerolls }

// Lists every pair of bonuses, mildest first.
fn all_setups() -> List<Setup> {
  var bonuses = List<Bonus>()
  for rerolls in 0..=race.max_rerolls {
    for head_start in 0..=race.max_head_start { bonuses.push(Bonus { head_start, rerolls }) }
  }

  bonuses
    .flat_map(second => bonuses.map(third => Setup { second, third }))
    .sorted_by(setup => worth(setup.second) + worth(setup.third))
}

const catalog: List<Setup> = all_setups()

pub fn setup(variant: Variant) -> Setup { catalog[variant] }

test "the catalog has every pair of bonuses once, mildest first" {
  expect catalog.size == 1024 and Set.of(catalog).size == 1024
  expect setup(0) == Setup {}
  expect setup(1) == Setup { third: Bonus { head_start: 1 } }
  largest = Bonus { head_start: 7, rerolls: 3 }
  expect setup(1023) == Setup { second: largest, third: largest }
}
