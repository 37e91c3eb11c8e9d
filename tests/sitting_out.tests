// Rounds in which only some of the surveys are due.

import rotation { Design, DrawRefusal, Gap, Office, Spell, Stretch }
import ./helpers { chosen, kept_apart, shifting, still, ten_shops, turnover_in }

test "a survey that sits rounds out has no sample in them, and then takes one step" {
  var office = ten_shops()
  office.add_survey("sales", 0, shifting(:rate(0.2)))
  office.add_survey("wages", 0.4, shifting(:size(2)))
  expect chosen(office.draw(), "wages") == "EF"
  for _ in 0..2 {
    expect office.draw_only(["sales"]).samples.keys() == ["sales"]
  }

  fourth = office.draw()
  expect chosen(fourth, "sales") == "DE" and chosen(fourth, "wages") == "FG"
}

test "a name that's given twice counts once, and an empty list counts as a round" {
  var office = ten_shops()
  office.add_survey("sales", 0, shifting(:size(1)))
  first = office.draw_only([])
  expect first.number == 1 and first.samples.is_empty()
  expect chosen(office.draw_only(["sales", "sales"]), "sales") == "A"
  expect chosen(office.draw_only(["sales", "sales"]), "sales") == "B"
  expect office.rounds_drawn == 3 and office.members()["B"].times_chosen() == 1
}

fn three_kept_apart() -> Office {
  var office = ten_shops()
  office.add_survey("sales", 0, shifting(:rate(0.5)))
  office.add_survey("wages", 0, still(:rate(0.3)))
  office.add_survey("stocks", 0, still(:rate(0.4)))
  kept_apart(office)
}

test "a draw is refused if it names an unknown survey, or a follower without those before it" {
  var office = three_kept_apart()
  expect office.draw_only(["wages"]) fails :leader_not_due("wages", "sales")
  expect office.draw_only(["sales", "stocks"]) fails :leader_not_due("stocks", "wages")
  expect office.draw_only(["sales", "prices"]) fails :unknown_survey("prices")
  stretched = Design { ..shifting(:rate(0.5)), stretch: Stretch { start: 0, length: 0.5 } }
  expect office.redesign_survey("sales", stretched) fails :survey_in_request("sales")
  expect office == three_kept_apart()
  expect "{DrawRefusal.leader_not_due("wages", "sales")}"
    == "survey wages can't be drawn without sales"
}

test "an apart list is applied and reported among the surveys that are due" {
  var office = three_kept_apart()
  first = office.draw_only(["wages", "sales"])
  expect first.number == 1 and first.unavoidable_overlaps.is_empty()
  expect chosen(first, "sales") == "ABCDE" and chosen(first, "wages") == "FGH"
  expect office.draw_only(["sales"]).unavoidable_overlaps.is_empty()

  third = office.draw_only(["sales", "wages", "stocks"])
  expect chosen(third, "wages") == "HIJ"
  expect turnover_in(third, "wages")
    == ("I arc_changed, J arc_changed", "F arc_changed, G arc_changed")
  expect third.unavoidable_overlaps.map(found => (found.surveys, found.shared))
    == [(["sales", "wages", "stocks"], ["C", "D"])]

  office.redesign_survey("wages", still(:rate(0.6)))
  expect office.draw_only(["sales", "wages"]).unavoidable_overlaps.map(found => found.surveys)
    == [["sales", "wages"]]
}

test "an overlap's leader can be drawn alone, and its follower can't" {
  var office = ten_shops()
  office.add_survey("sales", 0, shifting(:size(8)))
  office.add_survey("prices", 0.5, still(:size(3)))
  office.coordinate([:overlap("sales", "prices", 1)])
  expect office.draw_only(["prices"]) fails :leader_not_due("prices", "sales")
  expect office.draw_only(["sales"]).unavoidable_overlaps.is_empty()

  second = office.draw_only(["sales", "prices"])
  expect chosen(second, "prices") == "BCD" and second.unavoidable_overlaps.size == 1
}

// Draws a round with nobody due, and carries on from the office that's read back.
fn rest(edit office: Office) {
  _ = office.draw_only([])
  restored = Office.from_json(office.to_json())
  expect restored == office
  office = restored
}

test "a change that's made and undone while a survey sits out is no change" {
  var office = ten_shops()
  office.add_survey("sales", 0.4, still(:rate(0.2)))
  expect chosen(office.draw(), "sales") == "EF"
  office.close_member("E")
  office.change_category("F", "mills")
  office.redesign_survey("sales", Design {
    ..still(:rate(0.2)),
    exceptions: Map.of_pairs([("mills", :size(0))]),
  })

  rest(edit office)
  office.reopen_member("E")
  rest(edit office)

  fourth = office.draw()
  expect chosen(fourth, "sales") == "E"
  expect turnover_in(fourth, "sales") == ("", "F changed_category")
}

test "each survey's causes go back to its own last round" {
  var office = ten_shops()
  for name in ["slow", "fast"] { office.add_survey(name, 0, still(:rate(0.1))) }
  _ = office.draw()
  office.add_member("K", 0.12, "shops")
  _ = office.draw_only(["fast"])
  rest(edit office)

  for name in ["slow", "fast"] { office.move_survey(name, 0.1) }
  fourth = office.draw()
  expect turnover_in(fourth, "slow") == ("B arc_changed, K arrived", "A arc_changed")
  expect turnover_in(fourth, "fast") == ("B arc_changed, K arc_changed", "A arc_changed")
}

test "a survey that sits out its first rounds looks back to when it was added" {
  var office = ten_shops()
  _ = office.draw()
  office.add_survey("sales", 0, still(:rate(0.1)))
  office.add_member("K", 0.02, "shops")
  rest(edit office)
  expect turnover_in(office.draw(), "sales") == ("A arc_changed, K arrived", "")
}

test "a resting survey that's ended and added again carries on, unless a round comes between" {
  var office = ten_shops()
  office.add_survey("sales", 0, still(:size(1)))
  _ = office.draw()
  rest(edit office)
  office.end_survey("sales")
  has_round_between = each(false, true)
  if has_round_between { rest(edit office) }
  office.add_survey("sales", 0, still(:size(1)))
  expect turnover_in(office.draw(), "sales").0
    == if has_round_between { "A arc_changed" } else { "" }
}

test "nothing about a rest is kept once every survey has been due" {
  var office = ten_shops()
  office.add_survey("sales", 0, still(:size(0)))
  var twin = copy office
  rest(edit office)
  _ = twin.draw()
  expect office.to_json().contains(`"past"`)
  expect office.draw().number == twin.draw().number and office.to_json() == twin.to_json()
}

test "a spell runs on through the rounds that its survey sat out, and only the others count" {
  var office = ten_shops()
  office.add_survey("sales", 0, still(:size(1)))
  for number in 1..=9 {
    if [1, 4, 5, 7].has(number) { _ = office.draw() } else { rest(edit office) }
  }

  member = office.members()["A"]
  sat_out: List<Gap> = [
    Gap { first_round: 2, last_round: 3 },
    Gap { first_round: 6, last_round: 6 },
  ]
  expect member.history
    == [Spell { survey: "sales", category: "shops", first_round: 1, last_round: 7, sat_out }]
  expect member.history[0].rounds() == [1, 4, 5, 7] and member.times_chosen() == 4
}

test "a spell ends in a round that its survey was due in, and didn't choose the member" {
  var office = ten_shops()
  office.add_survey("sales", 0, still(:size(1)))
  _ = office.draw()
  office.close_member("A")
  _ = office.draw()
  office.reopen_member("A")
  rest(edit office)
  _ = office.draw()
  expect office.members()["A"].history.map(spell => spell.rounds()) == [[1], [4]]
}
