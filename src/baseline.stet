// Compares the best variant with a baseline, on results that the playtest already has.
import ./final { Final }
import ./heat { is_beaten, margin }
import ./ladder { Ladder }
import ./tally { Tally }
import ./variants { Variant }

pub type Comparison { pub readonly best: Tally, pub readonly baseline: Tally }
  claim @best.games == @baseline.games

// The tally ranked its variant at a stage, or was judged in a heat.
spec fn is_result(ladder: Ladder, final: Final?, entry: Tally) -> Bool {
  (any rung in ladder.stages { rung.finished.has(entry) })
    or (final is some(held) and any heat in held.judged { heat.saved.has(entry) })
}

// One of the two may have stopped sooner. Gaps only compare over equal numbers of games, so this
// goes back to the last stage or heat that both finished.
pub fn compare(ladder: Ladder, final: Final?, baseline: Variant) -> Comparison {
  require ladder.is_complete() and baseline < ladder.plan.variants
  claim result.baseline.variant == baseline
  claim result.best.variant
    == if final is some(held) {
      held.standings()[0].tally.variant
    } else {
      ladder.standings()[0].variant
    }

  // The playtest already had both results, and has no longer pair on equal games.
  claim is_result(ladder, final, result.best) and is_result(ladder, final, result.baseline)
  claim every a: Tally, b: Tally {
    if a.variant == result.best.variant
        and b.variant == baseline
        and a.games == b.games
        and is_result(ladder, final, a)
        and is_result(ladder, final, b) {
      a.games <= result.best.games
    }
  }

  baseline_results = results_of(ladder, final, baseline)
  shared = results_of(ladder, final, best_variant(ladder, final)).filter_map(best => {
    Comparison {
      best,
      baseline: try baseline_results.first_where(each => each.games == best.games),
    }
  })

  shared.max_by(each => each.best.games) else panic("every variant finishes the first stage")
}

fn best_variant(ladder: Ladder, final: Final?) -> Variant {
  if final is some(held) {
    held.standings()[0].tally.variant
  } else {
    ladder.standings()[0].variant
  }
}

// The variant's tally at the end of each stage that it finished, and of each heat that judged it.
fn results_of(ladder: Ladder, final: Final?, variant: Variant) -> List<Tally> {
  claim every entry in result { entry.variant == variant and is_result(ladder, final, entry) }
  claim every entry: Tally {
    if entry.variant == variant and is_result(ladder, final, entry) { result.has(entry) }
  }

  var results = ladder.stages.filter_map(rung => tally_of(variant, rung.finished))
  if final is some(held) {
    results.append(held.judged.filter_map(heat => tally_of(variant, heat.saved)))
  }

  results
}

fn tally_of(variant: Variant, field: [Tally]) -> Tally? {
  field.first_where(entry => entry.variant == variant)
}

// How much smaller the best variant's gap is, in games. It's below zero if the baseline's is
// smaller.
pub fn Comparison.gain(self) -> Int {
  claim @best.gap() + result == @baseline.gap()

  @baseline.gap() - @best.gap()
}

// The gain, or the loss, is no larger than the final's margin.
pub fn Comparison.is_within_margin(self) -> Bool {
  claim result == (@gain() * @gain() <= 9 * @best.games)

  // A gain only passes for more than luck if it would have put one of the two out of a final.
  claim result == not (is_beaten(@baseline, [@best]) or is_beaten(@best, [@baseline]))

  @gain().abs() <= margin(@best.games)
}
