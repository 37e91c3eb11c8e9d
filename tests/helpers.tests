import rotation { Design, Fraction, Office, Round, Target }

pub fn tenths(count: Int) -> Fraction { Fraction.units(count * 100_000_000_000) }

// Ten shops, whose ids are 0 to 9, at 0.05, 0.15 and so on up to 0.95.
pub fn ten_shops() -> Office {
  var office = Office.new()
  for at in 0..10 { office.add_member("{at}", tenths(at) + 0.05, "shops") }
  office
}

pub fn still(target: Target) -> Design { Design { per_category: target, rotation: :shift(0) } }

// The ids in a survey's sample, run together.
pub fn chosen(round: Round, survey: Str) -> Text { round.samples[survey].members().join("") }
