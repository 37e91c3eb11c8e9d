// Surveys that go round a stretch of the circle.

import rotation { Arc, Design, Office, Position, Request, Round, Share, Spill }
import ./helpers { chosen, shifting, still, ten_shops, turnover_in, within }

fn arc_of(round: Round, survey: Str) -> Arc { round.samples[survey].strata[0].arc }

// Where each piece of the survey's arc starts, and its length.
fn pieces_of(round: Round, survey: Str) -> List<(Position, Share)> {
  arc_of(round, survey).pieces().map(piece => (piece.start, piece.length))
}

fn sales_and_wages() -> Office {
  var office = ten_shops()
  office.add_survey("sales", 0, within(0, 0.4, shifting(:rate(0.2))))
  office.add_survey("wages", 0, within(0.4, 0.6, Design {
    per_category: :size(2),
    rotation: :replace(0.5),
  }))

  office
}

test "each survey goes round its own stretch" {
  var office = sales_and_wages(), rounds = List<Round>()
  for _ in 0..6 { rounds.push(office.draw()) }
  expect rounds.map(round => chosen(round, "sales")) == ["AB", "BC", "CD", "DA", "AB", "BC"]
  expect rounds.map(round => chosen(round, "wages")) == ["EF", "FG", "GH", "HI", "IJ", "JE"]
  expect rounds.all(round => round.spills().is_empty())

  arc = arc_of(rounds[3], "sales")
  expect arc.start == 0.3 and arc.length == 0.2
  expect pieces_of(rounds[3], "sales") == [(0.3, 0.1), (0, 0.1)]
  expect arc.is_disjoint_from(Arc { start: 0.4, length: 0.6 })
}

test "a survey in a stretch sits rounds out, whenever the office is saved and read" {
  saved_after = each(0..=4)
  var office = sales_and_wages()
  for number in 1..=4 {
    round = office.draw_only(if number is 1 | 4 { ["sales", "wages"] } else { ["sales"] })
    if number == saved_after { office = Office.from_json(office.to_json()) }
    expect round.samples.has("wages") == (number is 1 | 4)
    if number == 4 {
      expect chosen(round, "wages") == "FG"
      expect turnover_in(round, "wages") == ("G arc_changed", "E arc_changed")
    }
  }

  member = office.members()["F"]
  expect member.history.map(spell => spell.rounds()) == [[1, 4]] and member.times_chosen() == 2
}

test "an arrival and a closure are still the causes after rounds that were sat out" {
  var office = sales_and_wages()
  _ = office.draw()
  office.close_member("E")
  office.add_member("K", 0.52, "shops")
  for _ in 0..2 { _ = office.draw_only(["sales"]) }

  fourth = office.draw()
  expect chosen(fourth, "wages") == "KF"
    and turnover_in(fourth, "wages") == ("K arrived", "E closed")
}

test "an arc that's too long goes once round its stretch, and then on from the stretch's end" {
  var office = ten_shops()
  office.add_survey("three", 0.9, within(0.8, 0.3, shifting(:size(3))))
  office.add_survey("four", 0.9, within(0.8, 0.3, shifting(:size(4))))
  office.add_survey("rate", 0.9, within(0.8, 0.3, shifting(:rate(0.4))))
  first = office.draw()
  second = office.draw()
  expect chosen(first, "three") == "JAI" and chosen(second, "three") == "AIJ"
  for survey in ["four", "rate"] {
    expect chosen(first, survey) == "JAIB" and chosen(second, survey) == "AIJB"
  }

  for round in [first, second] {
    expect round.spills()
      == ["four", "rate"].map(survey => Spill { survey, category: "shops", members: ["B"] })
  }

  expect arc_of(second, "rate").start == 0
  expect pieces_of(second, "rate") == [(0, 0.1), (0.8, 0.2), (0.1, 0.1)]
  expect pieces_of(second, "four") == [(0, 0.1), (0.8, 0.2), (0.1, 0.050_000_000_001)]
}

test "a step that's longer than its stretch goes round it as often as it takes" {
  var office = ten_shops()
  design = Design { per_category: :rate(0.1), rotation: :shift(0.7) }
  office.add_survey("sales", 0.4, within(0.4, 0.3, design))
  for members in ["E", "F", "G", "E"] { expect chosen(office.draw(), "sales") == members }
}

test "a survey carries on from where it is, unless that's outside its new stretch" {
  var office = ten_shops()
  design = shifting(:rate(0.2))
  office.add_survey("sales", 0.3, design)
  expect chosen(office.draw(), "sales") == "DE"
  office.redesign_survey("sales", within(0, 0.5, design))
  expect chosen(office.draw(), "sales") == "EA"
  office.redesign_survey("sales", within(0.6, 0.4, design))
  expect chosen(office.draw(), "sales") == "GH"
  office.redesign_survey("sales", design)
  expect chosen(office.draw(), "sales") == "HI"
}

test "under a shift, a new category keeps up with those that went to the stretch's start" {
  var office = ten_shops()
  office.add_survey("sales", 0, within(0.4, 0.6, shifting(:size(1))))
  _ = office.draw()
  office.change_category("A", "mills")
  expect office.draw().samples["sales"].strata.map(stratum => stratum.arc.start) == [0.5, 0.5]
}

test "no call can leave a request naming a survey with a stretch" {
  var office = ten_shops()
  design = still(:size(1))
  for name in ["sales", "wages"] { office.add_survey(name, 0, design) }
  office.add_survey("stocks", 0, within(0, 1, design))
  office.coordinate([:apart(["sales", "wages"])])
  before = copy office

  name = each("sales", "wages")
  expect office.redesign_survey(name, within(0, 0.5, design)) fails :survey_in_request(at_fault)
    and at_fault == name
  request = each(
    Request.apart(["stocks"]),
    Request.apart([name, "stocks"]),
    Request.overlap("stocks", name, 1),
  )
  expect office.coordinate([request]) fails :survey_in_request("stocks")
  expect office == before
}

test "a saved office is refused if a stretch is empty, or a request names a survey with one" {
  saved = sales_and_wages().to_json()
  (good, bad) = each(
    (`"length":0.400000000000`, `"length":0`),
    (`"requests":[]`, `"requests":[{"apart":["sales","wages"]}]`),
  )

  expect saved.contains(good)
  expect Office.from_json(saved.replace(good, bad)) fails :unreadable(_)
}

test "a rate that's too long for its stretch isn't listed if nobody sits on the rest of its arc" {
  var office = ten_shops()
  office.add_survey("sales", 0, within(0, 0.2, still(:rate(0.25))))
  round = office.draw()
  expect chosen(round, "sales") == "AB" and round.spills().is_empty()
}
