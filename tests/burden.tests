// Where a turn of the circle doesn't reach everyone. README.md warns of each of these.

import rotation { Design, Office, Stretch }
import ./helpers { ten_shops }

// The ids of those whom the survey chooses in any of the next 20 rounds, run together.
fn ever_chosen(edit office: Office, survey: Str) -> Text {
  var ids = Set<Text>()
  for _ in 0..20 { ids.extend(office.draw().samples[survey].members()) }
  ids.keys().sorted().join("")
}

test "a follower that's shorter than its leader's step keeps passing over the same members" {
  var office = ten_shops()
  office.add_survey("a", 0, Design { per_category: :rate(0.5), rotation: :replace(1) })
  office.add_survey("b", 0, Design { per_category: :size(1), rotation: :replace(1) })
  office.coordinate([:overlap("a", "b", 1)])
  expect ever_chosen(edit office, "b") == "05"
}

test "a fixed size that's replaced quickly passes over members who sit close together" {
  var office = Office.new()
  office.add_member("a", 0.1, "shops")
  office.add_member("b", 0.2, "shops")
  office.add_survey("fast", 0, Design { per_category: :size(1), rotation: :replace(1) })
  office.add_survey("slow", 0, Design { per_category: :size(1), rotation: :replace(0.25) })
  expect ever_chosen(edit office, "fast") == "a" and ever_chosen(edit office, "slow") == "ab"
}

test "a fixed size never reaches the end of a tie that's larger than it is" {
  var office = Office.new()
  for id in ["a", "b", "c"] { office.add_member(id, 0.5, "shops") }
  office.add_survey("sales", 0, Design { per_category: :size(2), rotation: :replace(0.25) })
  expect ever_chosen(edit office, "sales") == "ab"
}

test "a size with too few members in its stretch never rotates, even outside the stretch" {
  var office = ten_shops()
  office.add_survey("sales", 0, Design {
    per_category: :size(3),
    rotation: :replace(0.25),
    stretch: Stretch { start: 0.4, length: 0.2 },
  })

  expect ever_chosen(edit office, "sales") == "456"
}

test "a step that's as long as its stretch leaves the arc where it was" {
  var office = ten_shops()
  office.add_survey("sales", 0, Design {
    per_category: :rate(0.1),
    rotation: :shift(0.3),
    stretch: Stretch { start: 0.4, length: 0.3 },
  })

  expect ever_chosen(edit office, "sales") == "4"
}
