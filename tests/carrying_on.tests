// Where a survey carries on from when it stops following.

import rotation { Change, Design, Office }
import ./helpers { kept_apart, still, taken }

// Five shops that are unevenly spaced. Sales takes two of them, from 0.
fn five_shops(wages: Design) -> Office {
  var office = Office.new()
  office.add_member("baker", 0.1, "shops")
  office.add_member("cooper", 0.2, "shops")
  office.add_member("draper", 0.3, "shops")
  office.add_member("florist", 0.5, "shops")
  office.add_member("grocer", 0.9, "shops")
  office.add_survey("sales", 0, still(:size(2)))
  office.add_survey("wages", 0, wages)
  office
}

test "a survey that's no longer kept apart carries on from its even start" {
  var office = kept_apart(five_shops(still(:size(2))))
  first = office.draw()
  expect taken(first, "sales") == (0, "baker cooper")
  expect taken(first, "wages") == (0.200_000_000_001, "draper florist")

  office.coordinate([])
  second = office.draw()
  expect taken(second, "sales") == (0, "baker cooper")
  expect taken(second, "wages") == (0.4, "florist grocer")
  expect second.samples["wages"].entered == [Change { id: "grocer", cause: :arc_changed }]
  expect second.samples["wages"].left == [Change { id: "draper", cause: :arc_changed }]
}

test "a survey that no longer overlaps another carries on from its even start" {
  var office = five_shops(still(:size(2)))
  office.coordinate([:overlap("sales", "wages", 0)])
  expect taken(office.draw(), "wages") == (0.5, "florist grocer")
  office.coordinate([])
  expect taken(office.draw(), "wages") == (0.6, "grocer baker")
}

test "a survey whose leader comes to take everyone steps on from its even start" {
  var office = kept_apart(five_shops(Design { per_category: :rate(0.45), rotation: :shift(0.1) }))
  expect office.draw().samples["wages"].members() == ["draper", "florist"]

  for id in ["baker", "cooper", "draper"] { office.close_member(id) }
  second = office.draw()
  expect taken(second, "wages") == (0.5, "florist grocer")
  expect second.unavoidable_overlaps.map(found => (found.surveys, found.unavoidable_repeats))
    == [(["sales", "wages"], 2)]
}

test "an even start goes through every link of a chain" {
  var office = five_shops(still(:size(2)))
  office.add_survey("stocks", 0, still(:size(2)))
  office.coordinate([:apart(["sales", "wages"]), :overlap("wages", "stocks", 0.25)])
  expect office.draw().samples["stocks"].members() == ["cooper", "draper"]

  office.coordinate([:overlap("wages", "stocks", 0.25)])
  second = office.draw()
  expect taken(second, "wages") == (0.4, "florist grocer")
  expect taken(second, "stocks") == (0.3, "draper florist")

  office.coordinate([])
  expect taken(office.draw(), "stocks") == (0.1, "baker cooper")
}

test "a rate that only rates have placed carries on from where it is" {
  var office = kept_apart(five_shops(still(:rate(0.3))))
  office.redesign_survey("sales", still(:rate(0.25)))
  expect taken(office.draw(), "wages") == (0.25, "draper florist")
  office.coordinate([])
  expect taken(office.draw(), "wages") == (0.25, "draper florist")
}

test "an office that's read back has its even starts" {
  var original = kept_apart(five_shops(still(:size(2))))
  _ = original.draw()
  var restored = Office.from_json(original.to_json())
  original.coordinate([])
  restored.coordinate([])
  second = restored.draw()
  expect second == original.draw() and taken(second, "wages") == (0.4, "florist grocer")
}
