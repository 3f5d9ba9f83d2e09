// Prints shares, gaps, gains and margins. Each is its exact value rounded, with a half going away
// from zero. The work is in whole numbers, since a float can fall on either side of an exact half.
import ./heat { margin_factor }

// So many games out of a total. A loss keeps its sign even if it rounds to nothing.
pub fn percent(games: Int, total: Size, places: Int) -> Text {
  units = games.abs().mul_div(100 * Int(10).pow(places), total, :half_up)
    else panic("a percentage is of some games, and at most all of them")
  if games < 0 { "-" + decimal_text(units, places) } else { decimal_text(units, places) }
}

// The margin of `heat.margin`, as a percentage with two places. On n games, 3√n games is 300/√n
// points. This starts from the factor, since `heat.margin` has been rounded down to whole games.
pub fn margin_text(games: Size) -> Text {
  hundredths_at_one_game = margin_factor * 100 * 100

  // This is twice the margin in hundredths, rounded down, so it's odd from each half upward.
  doubled = ((2 * hundredths_at_one_game).pow(2) / games).isqrt()
  decimal_text((doubled + 1) / 2, 2)
}

// 593 with two places is 5.93.
fn decimal_text(units: Size, places: Int) -> Text {
  one = Int(10).pow(places)
  "{units / one}.{(units % one).zero_pad(places)}"
}
