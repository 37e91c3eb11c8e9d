import random { Rng }
import rotation { Change, Design, Fraction, Office, Position, Round, Share, Stretch, Target }

pub fn tenths(count: Int) -> Fraction { Fraction.units(count * 100_000_000_000) }

// Ten shops: A at 0.05, B at 0.15, and so on up to J at 0.95.
pub fn ten_shops() -> Office {
  var office = Office.new()
  add_ten_shops(edit office)
  office
}

pub fn add_ten_shops(edit office: Office) {
  for at in 0..10 {
    office.add_member("{Char(u8('A' + at))}", tenths(at) + 0.05, "shops")
  }
}

// Shops at random positions, whose ids count from 0.
pub fn random_shops(count: Size, edit rng: Rng) -> Office {
  var office = Office.new()
  for id in 0..count {
    position = rotation.position_from_float(rng.float()) else panic("a random float is below 1")
    office.add_member("{id}", position, "shops")
  }

  office
}

// Keeps all the office's surveys apart, in the order that they were added.
pub fn kept_apart(take office: Office) -> Office {
  office.coordinate([:apart(office.designs().keys())])
  office
}

pub fn change_all_to(edit office: Office, category: Str) {
  for id in office.members().keys() { office.change_category(id, category) }
}

pub fn shifting(target: Target) -> Design { Design { per_category: target, rotation: :shift(0.1) } }

pub fn still(target: Target) -> Design { Design { per_category: target, rotation: :shift(0) } }

pub fn replacing(share: Share, target: Target) -> Design {
  Design { per_category: target, rotation: :replace(share) }
}

pub fn at_least(minimum: Size, design: Design) -> Design { Design { ..design, minimum } }

pub fn within(start: Position, length: Share, design: Design) -> Design {
  Design { ..design, stretch: Stretch { start, length } }
}

// The ids in a survey's sample, run together.
pub fn chosen(round: Round, survey: Str) -> Text { round.samples[survey].members().join("") }

// Where a survey's arc starts, and who's on it.
pub fn taken(round: Round, survey: Str) -> (Position, Text) {
  sample = round.samples[survey]
  (sample.strata[0].arc.start, sample.members().join(" "))
}

// The survey's next samples. Each round is also drawn by a copy that was saved and read back.
pub fn next_rounds(edit office: Office, count: Size, survey: Str = "sales") -> List<Text> {
  var samples = List<Text>()
  for _ in 0..count {
    var restored = Office.from_json(office.to_json())
    round = office.draw()
    expect restored.draw() == round and restored == office
    samples.push(chosen(round, survey))
  }

  samples
}

// Who entered a survey and who left it, each with the cause.
pub fn turnover_in(round: Round, survey: Str) -> (Text, Text) {
  (listed(round.samples[survey].entered), listed(round.samples[survey].left))
}

fn listed(changes: [Change]) -> Text {
  changes.map(change => "{change.id} {change.cause.name}").join(", ")
}
