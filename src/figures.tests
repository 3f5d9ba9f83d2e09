// The report's tests also use the pub functions here, to read its figures back.
import ./helpers { UpTo }

pub fn read_number(text: Str) -> Int {
  text.trim_prefix("#").replace(",", "").to_int() else panic("it's a number")
}

// Reads a number that has no sign and just this many decimals, in units of the last of them.
fn read_units(text: Str, places: Int) -> Int {
  (whole, some(decimals)) = text.cut('.') else panic("it has a point")
  expect "{read_number(whole).abs()}" == whole and decimals.size == places
  read_number("{whole}{decimals}")
}

// The text is the percentage's nearest neighbor, or the one further from zero if they're as near.
pub fn is_percent(text: Str, games: Int, of: Int, places: Int) -> Bool {
  units = read_units(text.trim_prefix("-"), places)
  doubled = 200 * Int(10).pow(places) * games.abs()
  text.starts_with("-") == (games < 0) and (2 * units - 1) * of <= doubled < (2 * units + 1) * of
}

// The same for 300/√n, with each side squared.
pub fn is_margin(text: Str, games: Int) -> Bool {
  units = read_units(text, 2)
  max(2 * units - 1, 0).pow(2) * games <= 60_000 * 60_000 < (2 * units + 1).pow(2) * games
}

test "a loss that rounds to nothing keeps its minus sign" {
  expect percent(-1, 24_200, 2) == "-0.00" and percent(0, 24_200, 2) == "0.00"
}

test "any percentage is its exact value, rounded" (length: UpTo<8000>) {
  for games in -length..=length {
    for places in 1..=2 {
      expect is_percent(percent(games, length, places), games, length, places)
    }
  }
}

test "any margin is its exact value, rounded" (games: Size) {
  if games > 0 { expect is_margin(margin_text(games), games) }
}

// Only a square can have a margin that's an exact half, and beyond these every margin is 0.00.
test "the margins at and around every square are rounded exactly" {
  for root in 2..=60_001 {
    for games in root * root - 1..=root * root + 1 { expect is_margin(margin_text(games), games) }
  }
}
