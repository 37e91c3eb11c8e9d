// Measures the bias from closing only those whom a sample found to be gone. README.md warns of it.

import random
import rotation { Round }
import ./helpers { random_shops, replacing }

// A fifth of the shops have gone.
fn is_trading(id: Str) -> Bool { not id.ends_with("0") and not id.ends_with("5") }

fn estimate_of_trading(round: Round) -> Int {
  shops = round.samples["sales"].strata[0]
  shops.seats.count(seat => is_trading(seat.id)) * shops.population / shops.seats.size
}

// Of the next sample, only the new quarter has any that have gone. The tolerance is about four
// standard errors.
test "closing only those that a sample found to be gone biases the next round" {
  var rng = random.new(1), office = random_shops(20_000, edit rng)
  office.add_survey("sales", 0, replacing(0.25, :rate(0.1)))
  first = office.draw()
  expect (estimate_of_trading(first) - 16_000).abs() < 700

  for id in first.samples["sales"].members() {
    if not is_trading(id) { office.close_member(id) }
  }

  expect (estimate_of_trading(office.draw()) - 18_450).abs() < 450
}
