// Rounds in which only some of the surveys are due.

import rotation { Design, DrawRefusal, Office }
import ./helpers { chosen, lettered_shops, shifting, still }

test "a survey that sits rounds out has no sample in them, and then takes one step" {
  var office = lettered_shops()
  office.add_survey("sales", 0, shifting(:rate(0.2)))
  office.add_survey("wages", 0.4, shifting(:size(2)))
  expect chosen(office.draw(), "wages") == "EF"
  for _ in 0..2 {
    expect office.draw_only(["sales"]).samples.keys() == ["sales"]
  }

  fourth = office.draw()
  expect chosen(fourth, "sales") == "DE" and chosen(fourth, "wages") == "FG"
}

test "a name that's given twice counts once, and an empty list counts as a round" {
  var office = lettered_shops()
  office.add_survey("sales", 0, shifting(:size(1)))
  first = office.draw_only([])
  expect first.number == 1 and first.samples.is_empty()
  expect chosen(office.draw_only(["sales", "sales"]), "sales") == "A"
  expect chosen(office.draw_only(["sales", "sales"]), "sales") == "B"
  expect office.rounds_drawn == 3 and office.members()["B"].times_chosen() == 1
}

fn three_kept_apart() -> Office {
  var office = lettered_shops()
  office.add_survey("sales", 0, shifting(:rate(0.5)))
  office.add_survey("wages", 0, still(:rate(0.3)))
  office.add_survey("stocks", 0, still(:rate(0.4)))
  office.coordinate([:apart(["sales", "wages", "stocks"])])
  office
}

test "a draw is refused if it names an unknown survey, or a follower without those before it" {
  var office = three_kept_apart()
  expect office.draw_only(["wages"]) fails :leader_not_due("wages", "sales")
  expect office.draw_only(["sales", "stocks"]) fails :leader_not_due("stocks", "wages")
  expect office.draw_only(["sales", "prices"]) fails :unknown_survey("prices")
  expect office == three_kept_apart()
  expect "{DrawRefusal.leader_not_due("wages", "sales")}"
    == "survey wages can't be drawn without sales"
}

test "an apart list is applied and reported among the surveys that are due" {
  var office = three_kept_apart()
  first = office.draw_only(["wages", "sales"])
  expect first.number == 1 and first.unavoidable_overlaps.is_empty()
  expect chosen(first, "sales") == "ABCDE" and chosen(first, "wages") == "FGH"
  expect office.draw_only(["sales"]).unavoidable_overlaps.is_empty()

  third = office.draw_only(["sales", "wages", "stocks"])
  expect chosen(third, "wages") == "HIJ"
  expect third.unavoidable_overlaps.map(found => (found.surveys, found.shared))
    == [(["sales", "wages", "stocks"], ["C", "D"])]

  office.redesign_survey("wages", still(:rate(0.6)))
  expect office.draw_only(["sales", "wages"]).unavoidable_overlaps.map(found => found.surveys)
    == [["sales", "wages"]]
}

test "an overlap's leader can be drawn alone, and its follower can't" {
  var office = lettered_shops()
  office.add_survey("sales", 0, shifting(:size(8)))
  office.add_survey("prices", 0.5, still(:size(3)))
  office.coordinate([:overlap("sales", "prices", 1)])
  expect office.draw_only(["prices"]) fails :leader_not_due("prices", "sales")
  expect office.draw_only(["sales"]).unavoidable_overlaps.is_empty()

  second = office.draw_only(["sales", "prices"])
  expect chosen(second, "prices") == "BCD" and second.unavoidable_overlaps.size == 1
}
