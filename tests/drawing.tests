import rotation { Design, Office, Refusal }
import ./helpers { chosen, still, ten_shops }

test "each survey takes from its own arc" {
  var office = ten_shops()
  office.add_survey("sales", 0.9, still(:rate(0.3)))
  office.add_survey("wages", 0.2, still(:size(4)))
  round = office.draw()
  expect round.number == 1 and office.draw().number == 2
  expect chosen(round, "sales") == "JAB" and chosen(round, "wages") == "CDEF"
}

test "a fixed size stays exact through arrivals and closures" {
  var office = ten_shops()
  office.add_survey("sales", 0, still(:size(3)))
  office.close_member("B")
  expect chosen(office.draw(), "sales") == "ACD"
  office.add_member("n", 0.01, "shops")
  expect chosen(office.draw(), "sales") == "nAC"
  office.reopen_member("B")
  expect chosen(office.draw(), "sales") == "nAB"
}

test "each category has its own target, and a shortfall is reported" {
  var office = ten_shops()
  for id in ["H", "I"] { office.change_category(id, "mills") }
  office.add_survey("sales", 0, Design {
    per_category: :rate(0.2),
    exceptions: Map.of_pairs([("mills", :size(3)), ("banks", :size(2))]),
    rotation: :shift(0),
  })

  round = office.draw()
  strata = round.samples["sales"].strata
  expect chosen(round, "sales") == "HIAB"
  expect strata.map(stratum => stratum.category) == ["banks", "mills", "shops"]
  expect strata.map(stratum => stratum.population) == [0, 2, 8]
  expect strata.map(stratum => stratum.shortfall()) == [2, 1, 0]
}

test "a survey can be redesigned and ended" {
  var office = ten_shops()
  office.add_survey("sales", 0.5, still(:size(1)))
  office.redesign_survey("sales", still(:rate(0.3)))
  expect chosen(office.draw(), "sales") == "FGH"
  expect office.designs() == Map.of_pairs([("sales", still(:rate(0.3)))])
  office.end_survey("sales")
  expect office.draw().samples.is_empty()
}

test "a survey's name has to be new to add it, and known to change it" {
  var office = Office.new()
  design = still(:size(1))
  office.add_survey("sales", 0, design)
  expect office.add_survey("sales", 0.5, design) fails :survey_exists("sales")
  expect office.redesign_survey("wages", design) fails :unknown_survey("wages")
  expect office.move_survey("wages", 0) fails :unknown_survey("wages")
  expect office.end_survey("wages") fails :unknown_survey("wages")
}

// Programs match on every case of a Refusal, so a new case would stop them building.
fn at_fault(refusal: Refusal) -> Text {
  match refusal {
    :member_exists(id) | :unknown_member(id) => id
    :survey_exists(name) | :unknown_survey(name) | :survey_in_request(name) => name
    :follows_twice(name) | :circular_requests(name) => name
    :unreadable(reason) => reason
  }
}

test "a program that matches on every refusal still builds" {
  var office = Office.new()
  expect office.redesign_survey("wages", still(:size(1))) fails refusal
    and at_fault(refusal) == "wages"
  expect office.coordinate([:apart(["sales"])]) fails other and at_fault(other) == "sales"
}
