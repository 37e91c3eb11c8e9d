// Runs six surveys over a register of a national size, and prints how long each part takes.

import random
import rotation { Design, Office, Stretch, Target }

const member_count = 1_000_000
const category_count = 200
const surveys: List<Text> = ["a", "b", "c", "d", "e", "f"]

fn national_office() -> Office {
  var office = Office.new(), rng = random.new(1)
  for number in 0..member_count {
    position = rotation.position_from_float(rng.float()) else panic("a random float is below 1")
    office.add_member("business-{number}", position, "industry-{rng.below(category_count)}")
  }

  for at, name in surveys {
    per_category: Target = if at % 2 == 0 { :rate(0.05) } else { :size(250) }
    office.add_survey(name, 0, Design { per_category, rotation: :replace(0.25) })
  }

  office.coordinate([:apart(surveys)])
  office
}

fn draw_and_check(edit office: Office) {
  round = office.draw()
  if round.samples["b"].members().size != 250 * category_count { panic("a size isn't exact") }
  if (round.samples["a"].members().size - 50_000).abs() > 1000 { panic("a rate is far off") }
  if round.number > 1 and (round.samples["a"].entered.size - 12_500).abs() > 500 {
    panic("the turnover is far from a quarter")
  }

  overlaps = round.overlaps(surveys.map(name => name[..]))
  if overlaps.any(overlap => overlap.repeats > 0) { panic("the surveys weren't kept apart") }
}

// Each survey gets a sixth of the circle, or nearly, and only the first is due in every round.
fn draw_on_calendars(edit office: Office) {
  office.coordinate([])
  for at, name in surveys {
    stretch = Stretch { start: rotation.Fraction(0.16) * at, length: 0.16 }
    office.redesign_survey(name, Design { ..office.designs()[name], stretch })
  }

  _ = office.draw()
  for number in 0..member_count by 10 { office.close_member("business-{number}") }
  for _ in 0..2 { _ = office.draw_only(surveys[..1]) }
  if Office.from_json(office.to_json()) != office { panic("the resting office didn't read back") }

  round = office.draw()
  closed = round.samples["b"].left.count(change => change.cause == :closed)
  if (closed - 5000).abs() > 300 { panic("the closures are far from a tenth of the sample") }
  if round.samples["b"].members().size != 250 * category_count { panic("a size isn't exact") }
  overlaps = round.overlaps(surveys.map(name => name[..]))
  if not round.spills().is_empty() or overlaps.any(overlap => overlap.repeats > 0) {
    panic("the surveys left their stretches")
  }
}

// A rate of 0.05 now expects 225 from a category, so this minimum applies in most of them.
fn draw_with_minimums(edit office: Office) {
  for name in surveys {
    office.redesign_survey(name, Design { ..office.designs()[name], minimum: 250 })
  }

  round = office.draw()
  strata = round.samples["a"].strata
  if strata.any(stratum => stratum.seats.size < 250) { panic("a rate is short of its minimum") }
  raised = strata.filter(stratum => stratum.minimum_applied)
  if raised.is_empty() { panic("the minimum never applied") }
  if raised.any(stratum => stratum.seats.size > 250) { panic("a minimum took too many") }
}

// Survey a has had the same rate in every category, so new codes cost it no more than its rotation.
fn draw_with_new_codes(edit office: Office) {
  for number in 0..member_count {
    office.change_category("business-{number}", "code-{number / 10 % category_count}")
  }

  draw_and_check(edit office)
}

fn main() {
  started = Clock.monotonic()
  var office = national_office()
  built = Clock.monotonic()
  for _ in 0..8 { draw_and_check(edit office) }
  drawn = Clock.monotonic()
  if Office.from_json(office.to_json()) != office { panic("the office didn't read back") }

  Console.print("building: {built - started}, 8 rounds: {drawn - built}")
  Console.print("saving and reading: {Clock.monotonic() - drawn}")

  read_back = Clock.monotonic()
  draw_with_new_codes(edit office)
  Console.print("new codes for everyone, and a round: {Clock.monotonic() - read_back}")

  recoded = Clock.monotonic()
  draw_on_calendars(edit office)
  Console.print("4 rounds in stretches, and saving and reading: {Clock.monotonic() - recoded}")

  stretched = Clock.monotonic()
  draw_with_minimums(edit office)
  Console.print("a round with minimums: {Clock.monotonic() - stretched}")
}
