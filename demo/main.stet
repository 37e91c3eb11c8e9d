// An office runs three surveys of 1,000 businesses for eight rounds, while the businesses come, go
// and grow. Another runs a monthly and a yearly survey, each at its own pace.

import random { Rng }
import rotation { Design, Office, Position, Round, Stretch }

// A real office draws a member's position once, when it first hears of that member.
fn random_position(edit rng: Rng) -> Position {
  rotation.position_from_float(rng.float()) else panic("a random float is below 1")
}

fn add_surveys(edit office: Office) {
  // A tenth of the small businesses and 30 of the large ones, with about a quarter new each round.
  office.add_survey("sales", start: 0, design: Design {
    per_category: :rate(0.1),
    exceptions: Map.of_pairs([("large", :size(30))]),
    rotation: :replace(0.25),
  })

  office.add_survey("wages", start: 0, design: Design {
    per_category: :size(100),
    exceptions: Map.of_pairs([("large", :size(25))]),
    rotation: :replace(0.25),
  })

  office.add_survey("prices", start: 0, design: Design {
    per_category: :size(0),
    exceptions: Map.of_pairs([("small", :size(50))]),
    rotation: :replace(0.5),
  })

  // Nobody should get both long forms, and prices are compared with the same businesses' sales.
  // Sales leads, so the other two move at its pace while these requests stand.
  office.coordinate([
    :apart(["sales", "wages"]),
    :overlap(leader: "sales", follower: "prices", share: 1),
  ])
}

fn change_population(edit office: Office, edit rng: Rng) {
  for _ in 0..20 {
    office.close_member("B{rng.below(office.members().size)}")
    office.add_member("B{office.members().size}", random_position(edit rng), "small")
  }

  for _ in 0..4 {
    office.change_category("B{rng.below(office.members().size)}", "large")
  }
}

fn print_round(round: Round) {
  Console.print("Round {round.number}")
  for name, sample in round.samples {
    closed = sample.left.count(change => change.cause == :closed)
    turnover = "{sample.entered.size} entered, {sample.left.size} left ({closed} closed)"
    Console.print("  {name}: {sample.members().size} chosen, {turnover}")
  }

  for overlap in round.unavoidable_overlaps {
    surveys = overlap.surveys.join(" and ")
    Console.print("  {surveys} have to share {overlap.shared.size} of the {overlap.category} ones")
  }

  for spill in round.spills() {
    Console.print(
      "  {spill.survey} takes {spill.members.size} {spill.category} ones from outside its stretch"
    )
  }
}

fn print_burden(office: Office) {
  never_chosen = office.members().count((_, member) => member.history.is_empty())
  Console.print("{never_chosen} of {office.members().size} businesses were never chosen.")
  Console.print("B0 was chosen {office.members()["B0"].times_chosen()} times:")
  for spell in office.members()["B0"].history {
    Console.print("  {spell.survey}, from round {spell.first_round} to {spell.last_round}")
  }
}

fn thousand_businesses(edit rng: Rng) -> Office {
  var office = Office.new()
  for number in 0..1000 {
    category = if number < 50 { "large" } else { "small" }
    office.add_member("B{number}", random_position(edit rng), category)
  }

  office
}

// Each survey has its own stretch, so the two stay apart and neither sets the other's pace.
fn run_monthly_and_yearly(edit rng: Rng) {
  var office = thousand_businesses(edit rng)
  office.add_survey("monthly", start: 0, design: Design {
    per_category: :rate(0.1),
    rotation: :replace(0.1),
    stretch: Stretch { start: 0, length: 0.4 },
  })

  office.add_survey("yearly", start: 0.4, design: Design {
    per_category: :rate(0.2),
    exceptions: Map.of_pairs([("large", :size(35))]),
    rotation: :replace(0.25),
    stretch: Stretch { start: 0.4, length: 0.6 },
  })

  Console.print("A monthly and a yearly survey, each January")
  for month in 0..=24 {
    is_january = month % 12 == 0
    round = office.draw_only(if is_january { ["monthly", "yearly"] } else { ["monthly"] })
    if is_january { print_round(round) }
  }

  in_both = office.members()
    .count((_, member) => Set.of(member.history.map(spell => spell.survey)).size > 1)
  Console.print("{in_both} businesses were ever chosen by both.")
}

fn main() {
  var rng = random.new(2027), office = thousand_businesses(edit rng)
  add_surveys(edit office)
  for _ in 0..8 {
    print_round(office.draw())
    change_population(edit office, edit rng)
  }

  print_burden(office)
  run_monthly_and_yearly(edit rng)
}
