// How arcs move in a category that has no open member, and where its members then find them.

import rotation { Design, Office, Request, Stretch }
import ./helpers {
  add_ten_shops, change_all_to, chosen, next_rounds, replacing, shifting, still, ten_shops,
  turnover_in,
}

test "a rotation carries on when its members are given a new category" {
  var office = ten_shops()
  office.add_survey("sales", 0, Design { ..replacing(0.25, :rate(0.4)), minimum: each(0, 2) })
  expect next_rounds(edit office, 5) == ["ABCD", "BCDE", "CDEF", "DEFG", "EFGH"]

  change_all_to(edit office, "retail")
  if each(false, true) { office = Office.from_json(office.to_json()) }
  sixth = office.draw()
  expect chosen(sixth, "sales") == "FGHI"
  expect turnover_in(sixth, "sales") == ("I changed_category", "E changed_category")
  expect next_rounds(edit office, 1) == ["GHIJ"]
}

test "an emptied category moves on in each round that the survey is due" {
  (due, sixth) = each<(List<Text>, Text)>((["sales"], "FG"), ([], "CD"))
  var office = ten_shops()
  office.add_survey("sales", 0, replacing(0.5, :rate(0.2)))
  expect next_rounds(edit office, 2) == ["AB", "BC"]

  for id in office.members().keys() { office.close_member(id) }
  for _ in 0..3 {
    expect office.draw_only(due).samples.all((_, sample) => sample.strata.is_empty())
    expect Office.from_json(office.to_json()) == office
  }

  for id in office.members().keys() { office.reopen_member(id) }
  expect next_rounds(edit office, 1) == [sixth]
}

test "a survey that has stopped following carries on in a new category" {
  var office = ten_shops()
  office.add_survey("sales", 0, shifting(:rate(0.2)))
  office.add_survey("wages", 0, shifting(:rate(0.3)))
  office.coordinate([:apart(["sales", "wages"])])
  expect next_rounds(edit office, 2, "wages") == ["CDE", "DEF"]

  office.coordinate([])
  change_all_to(edit office, "retail")
  if each(false, true) { office = Office.from_json(office.to_json()) }
  third = office.draw()
  expect chosen(third, "sales") == "CD" and chosen(third, "wages") == "EFG"
}

test "a new category has gone round the stretch with the others" {
  var office = ten_shops()
  stretch = Stretch { start: 0.8, length: 0.5 }
  office.add_survey("sales", 0.8, Design { ..replacing(0.5, :rate(0.2)), stretch })
  expect next_rounds(edit office, 4) == ["IJ", "JA", "AB", "BC"]
  change_all_to(edit office, "retail")
  expect next_rounds(edit office, 1) == ["CI"]
}

// Adds a survey whose design gives the category a stratum in every round.
fn add_survey_naming(edit office: Office, category: Str) {
  var design = still(:rate(0.1))
  design.exceptions[category] = :size(1)
  office.add_survey("prices", 0, design)
}

test "a category's first sample is the same whether or not another design has named it" {
  (design, empty_rounds, first) = each<(Design, Size, Text)>(
    (replacing(0.5, :rate(0.2)), 5, "FG"),
    (replacing(0.5, :size(2)), 4, "BC"),
    (Design { ..replacing(0.5, :rate(0.2)), minimum: 4 }, 4, "FGHI"),
  )

  var office = Office.new()
  office.add_survey("sales", 0, design)
  if each(true, false) { add_survey_naming(edit office, "shops") }
  _ = next_rounds(edit office, empty_rounds)
  add_ten_shops(edit office)
  expect next_rounds(edit office, 1) == [first]
}

// Wages follows sales for one round with no members. This returns its first sample of the shops,
// once the request has been dropped. Neither rotates, and wages has a start of its own at 0.7.
fn after_following_in_empty(sales: Design, wages: Design, request: Request) -> Text {
  var office = Office.new()
  office.add_survey("sales", 0.2, sales)
  office.add_survey("wages", 0.7, wages)
  if each(true, false) { add_survey_naming(edit office, "shops") }
  office.coordinate([request])
  _ = office.draw()

  office.coordinate([])
  add_ten_shops(edit office)
  next_rounds(edit office, 1, "wages")[0]
}

const plain_rate = still(:rate(0.2))
const rate_with_minimum = Design { ..plain_rate, minimum: 1 }
const fixed_size = still(:size(2))

test "a plain rate leads in an empty category, but a size or a minimum leads nobody" {
  (request, placed) = each<(Request, Text)>(
    (:apart(["sales", "wages"]), "EF"),
    (:overlap("sales", "wages", 0.5), "BC"),
  )

  expect after_following_in_empty(plain_rate, plain_rate, request) == placed
  expect after_following_in_empty(each(rate_with_minimum, fixed_size), plain_rate, request) == "HI"
}

test "in an empty category, a follower's rate counts as just that, and its size as 0" {
  (wages, placed) = each<(Design, Text)>((rate_with_minimum, "BC"), (fixed_size, "CD"))
  expect after_following_in_empty(plain_rate, wages, :overlap("sales", "wages", 0.5)) == placed
  expect after_following_in_empty(plain_rate, wages, :apart(["sales", "wages"])) == "HI"
}

test "a new survey follows its leader in a category that was emptied before it was added" {
  var office = ten_shops()
  office.add_survey("sales", 0, replacing(0.5, :size(2)))
  expect next_rounds(edit office, 3) == ["AB", "BC", "CD"]

  change_all_to(edit office, "retail")
  office.redesign_survey("sales", plain_rate)
  office.add_survey("wages", 0, plain_rate)
  office.coordinate([:apart(["sales", "wages"])])
  expect next_rounds(edit office, 1, "wages") == ["CD"]

  office.coordinate([])
  change_all_to(edit office, "shops")
  expect next_rounds(edit office, 1, "wages") == ["EF"]
}
