// Where a turn of the circle doesn't reach everyone. README.md warns of each of these.

import random
import rotation { Design, Office, Stretch }
import ./helpers { chosen, random_shops, replacing, ten_shops }

// The ids of those whom the survey chooses in any of the next 20 rounds, run together.
fn ever_chosen(edit office: Office, survey: Str) -> Text {
  var ids = Set<Text>()
  for _ in 0..20 { ids.extend(office.draw().samples[survey].members()) }
  ids.keys().sorted().join("")
}

test "a follower that's shorter than its leader's step keeps passing over the same members" {
  var office = ten_shops()
  office.add_survey("a", 0, Design { per_category: :rate(0.5), rotation: :replace(1) })
  office.add_survey("b", 0, Design { per_category: :size(1), rotation: :replace(1) })
  office.coordinate([:overlap("a", "b", 1)])
  expect ever_chosen(edit office, "b") == "AF"
}

test "a fixed size that's replaced quickly passes over members who sit close together" {
  var office = Office.new()
  office.add_member("a", 0.1, "shops")
  office.add_member("b", 0.2, "shops")
  office.add_survey("fast", 0, Design { per_category: :size(1), rotation: :replace(1) })
  office.add_survey("slow", 0, Design { per_category: :size(1), rotation: :replace(0.25) })
  expect ever_chosen(edit office, "fast") == "a" and ever_chosen(edit office, "slow") == "ab"
}

test "a fixed size never reaches the end of a tie that's larger than it is" {
  var office = Office.new()
  for id in ["a", "b", "c"] { office.add_member(id, 0.5, "shops") }
  office.add_survey("sales", 0, Design { per_category: :size(2), rotation: :replace(0.25) })
  expect ever_chosen(edit office, "sales") == "ab"
}

test "a size with too few members in its stretch never rotates, even outside the stretch" {
  var office = ten_shops()
  office.add_survey("sales", 0, Design {
    per_category: :size(3),
    rotation: :replace(0.25),
    stretch: Stretch { start: 0.4, length: 0.2 },
  })

  expect ever_chosen(edit office, "sales") == "EFG"
}

test "a step that's as long as its stretch leaves the arc where it was" {
  var office = ten_shops()
  office.add_survey("sales", 0, Design {
    per_category: :rate(0.1),
    rotation: :shift(0.3),
    stretch: Stretch { start: 0.4, length: 0.3 },
  })

  expect ever_chosen(edit office, "sales") == "E"
}

const quarterly = Design { per_category: :rate(0.2), rotation: :shift(0.25) }
const yearly = replacing(0.25, :rate(0.3))

// The yearly survey's samples over ten years, in which nothing is reported.
fn yearly_samples(edit office: Office) -> List<Text> {
  var samples = List<Text>()
  for _ in 0..10 {
    round = office.draw()
    expect round.unavoidable_overlaps.is_empty() and round.spills().is_empty()
    samples.push(chosen(round, "yearly"))
    for _ in 0..3 { _ = office.draw_only(["quarterly"]) }
    office = Office.from_json(office.to_json())
  }

  samples
}

test "a follower never rotates if its leader makes a whole turn while it isn't due" {
  var office = ten_shops()
  office.add_survey("quarterly", 0, quarterly)
  office.add_survey("yearly", 0, yearly)
  office.coordinate([:apart(["quarterly", "yearly"])])
  expect yearly_samples(edit office).all(sample => sample == "CDE")
}

test "the same yearly survey rotates if stretches keep it apart" {
  var office = ten_shops()
  (first, second) = (Stretch { start: 0, length: 0.4 }, Stretch { start: 0.4, length: 0.6 })
  office.add_survey("quarterly", 0, Design { ..quarterly, stretch: first })
  office.add_survey("yearly", 0.4, Design { ..yearly, stretch: second })
  expect yearly_samples(edit office).join(" ") == "EFG FGH FGH GHI HIJ IJE IJE JEF EFG FGH"
}

// The tolerance is about four standard errors.
test "a small rate that's kept apart behind a minimum or a size never reaches many members" {
  small = replacing(0.25, :rate(0.05))
  (leader, share, tolerance) = each<(Design, F64, F64)>(
    (small, 0.0, 0.0),
    (Design { ..small, minimum: 3 }, 0.39, 0.025),
    (replacing(0.25, :size(3)), 0.42, 0.025),
  )

  var rng = random.new(1), never_chosen = 0
  for _ in 0..200 {
    var office = random_shops(20, edit rng)
    office.add_survey("sales", 0, leader)
    office.add_survey("wages", 0, small)
    office.coordinate([:apart(["sales", "wages"])])
    for _ in 0..400 { _ = office.draw() }
    never_chosen += office.members()
      .count((_, member) => { member.history.all(spell => spell.survey != "wages") })
  }

  expect (F64(never_chosen) / F64(200 * 20) - share).abs() <= tolerance
}
