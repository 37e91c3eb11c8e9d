import rotation { Design, Office, Spell }
import ./helpers { chosen, still, ten_shops, turnover_in }

// Draws a round, and returns who entered and who left the survey called sales.
fn turnover(edit office: Office) -> (Text, Text) { turnover_in(office.draw(), "sales") }

test "a moving arc lets members in at its front and out at its back" {
  var office = ten_shops()
  office.add_survey("sales", 0, Design { per_category: :size(2), rotation: :shift(0.1) })
  expect turnover(edit office) == ("A arrived, B arrived", "")
  expect turnover(edit office) == ("C arc_changed", "A arc_changed")
}

test "a change says what happened to the member" {
  var office = ten_shops()
  office.add_member("m", 0.12, "mills")
  office.add_survey("sales", 0, Design {
    ..still(:size(0)),
    exceptions: Map.of_pairs([("shops", :rate(0.3))]),
  })

  _ = office.draw()
  office.close_member("A")
  office.change_category("B", "mills")
  office.change_category("m", "shops")
  office.add_member("n", 0.2, "shops")
  expect turnover(edit office) == ("m changed_category, n arrived", "A closed, B changed_category")

  office.reopen_member("A")
  expect turnover(edit office) == ("A arrived", "")
  expect turnover(edit office) == ("", "")
}

test "a member that's chosen in its new category hasn't left, but begins a new spell" {
  var office = ten_shops()
  office.add_survey("sales", 0, still(:rate(0.3)))
  _ = office.draw()
  office.change_category("B", "mills")
  expect turnover(edit office) == ("", "")
  expect office.members()["B"].history == [
    Spell { survey: "sales", category: "shops", first_round: 1, last_round: 1 },
    Spell { survey: "sales", category: "mills", first_round: 2, last_round: 2 },
  ]
}

test "a closed member can change category, and closing or reopening it again does nothing" {
  var office = ten_shops()
  office.add_survey("sales", 0, still(:rate(0.3)))
  expect chosen(office.draw(), "sales") == "ABC"

  for _ in 0..2 { office.close_member("B") }
  office.change_category("B", "mills")
  second = office.draw()
  expect chosen(second, "sales") == "AC" and turnover_in(second, "sales") == ("", "B closed")
  expect second.samples["sales"].strata.map(stratum => stratum.category) == ["shops"]

  for _ in 0..2 { office.reopen_member("B") }
  third = office.draw()
  expect chosen(third, "sales") == "BAC" and turnover_in(third, "sales") == ("B arrived", "")
  expect third.samples["sales"].strata.map(stratum => (stratum.category, stratum.seats.size))
    == [("mills", 1), ("shops", 2)]
  expect office.members()["B"].times_chosen() == 2
  expect office.members()["B"].history == [
    Spell { survey: "sales", category: "shops", first_round: 1, last_round: 1 },
    Spell { survey: "sales", category: "mills", first_round: 3, last_round: 3 },
  ]
}

test "a history has each spell in each survey, and outlasts the member and the survey" {
  var office = ten_shops()
  office.add_survey("sales", 0, Design { per_category: :rate(0.4), rotation: :shift(0.2) })
  office.add_survey("wages", 0.3, still(:size(1)))
  for _ in 0..6 { _ = office.draw() }
  office.close_member("D")
  office.end_survey("wages")
  _ = office.draw()

  expect office.members()["D"].times_chosen() == 9
  expect office.members()["D"].history == [
    Spell { survey: "sales", category: "shops", first_round: 1, last_round: 2 },
    Spell { survey: "wages", category: "shops", first_round: 1, last_round: 6 },
    Spell { survey: "sales", category: "shops", first_round: 6, last_round: 6 },
  ]
}

test "a full turn of the circle burdens everyone equally, wherever they sit" (
  positions: List<rotation.Position>,
) {
  var office = Office.new()
  for at, position in positions { office.add_member("{at}", position, "shops") }
  office.add_survey("sales", 0.33, Design { per_category: :rate(0.2), rotation: :replace(0.25) })
  for _ in 0..20 { _ = office.draw() }
  expect office.members().all((_, member) => member.times_chosen() == 4)
}
