import rotation { Design, Office }
import ./helpers { still, ten_shops }

const older_office: Str = embed "saved_with_real_starts.json"

fn office_in_use() -> Office {
  var office = ten_shops()
  office.add_survey("sales", 0, Design { per_category: :size(3), rotation: :replace(0.4) })
  office.add_survey("wages", 0, still(:rate(0.2)))
  office.coordinate([:apart(["sales", "wages"])])
  for _ in 0..2 { _ = office.draw() }
  office.close_member("C")
  office
}

test "an office that's read back carries on as the original does" {
  var original = office_in_use()
  var restored = Office.from_json(original.to_json())
  for _ in 0..3 { expect restored.draw() == original.draw() }
  expect restored.to_json() == original.to_json()
}

test "an office with no rests and no stretches is saved as an older one was" {
  expect Office.from_json(older_office).to_json() == older_office.trim_end()
}

test "a damaged office is refused" {
  saved = office_in_use().to_json()
  (good, bad) = each(
    (`"position":0.05`, `"position":1.05`),
    (`"is_open":false,`, ""),
    (`"is_open":false`, `"is_open":false,"is_new":true`),
    (`"J":{`, `"I":{`),
    (`"first_round":1`, `"first_round":3`),
    (`"rounds_drawn":2`, `"rounds_drawn":1`),
    (`["sales","wages"]`, `["sales","prices"]`),
    (`["sales","wages"]`, `["sales","sales"]`),
  )

  expect saved.contains(good)
  expect Office.from_json(saved.replace(good, bad)) fails :unreadable(_)
}

// A saved office that has drawn four rounds. Its one member has these spells, each with its survey
// and its first and last rounds.
fn saved_with(spells: [(Str, Int, Int)]) -> Text {
  var office = Office.new()
  office.add_member("baker", 0.5, "shops")
  for _ in 0..4 { _ = office.draw() }
  written = spells.map(((survey, first, last)) => {
    "\{\"survey\":\"{survey}\",\"category\":\"shops\",\"first_round\":{first},\"last_round\":{last}}"
  })

  office.to_json().replace(`"history":[]`, `"history":[` + written.join(",") + "]")
}

test "requests that aren't in the order that they were saved in are refused" {
  var office = office_in_use()
  office.add_survey("prices", 0, still(:size(1)))
  office.coordinate([:apart(["wages", "prices"]), :apart(["sales", "wages"])])
  (first, second) = (`["sales","wages"]`, `["wages","prices"]`)
  saved = office.to_json()
  expect Office.from_json(saved).requests
    == [:apart(["sales", "wages"]), :apart(["wages", "prices"])]

  swapped = saved.replace(first, "@").replace(second, first).replace("@", second)
  expect Office.from_json(swapped) fails :unreadable(_)
  expect Office.from_json(saved.replace(second, `["prices","wages"]`)) fails :unreadable(_)
}

test "a history that counts a survey twice in a round is refused" {
  saved = each(
    saved_with([("sales", 1, 2), ("sales", 1, 2)]),
    saved_with([("sales", 1, 2), ("sales", 2, 3)]),
    saved_with([("sales", 1, 4), ("wages", 1, 1), ("sales", 2, 2)]),
    saved_with([("sales", 1, 1), ("sales", 3, 4), ("sales", 4, 4)]),
  )

  expect Office.from_json(saved) fails :unreadable(reason) and reason.contains("two spells")
}

test "a history that's out of order is refused" {
  expect Office.from_json(saved_with([
    ("sales", 3, 4),
    (each("sales", "wages"), 1, 1),
  ])) fails :unreadable("member baker has spells out of order")
}

test "a member that was chosen in the last round has to have been open in that category" {
  saved = saved_with([("sales", 4, 4)])
  damaged = `"category_last_round":` + each("null", `"mills"`)
  expect Office.from_json(
    saved.replace(`"category_last_round":"shops"`, damaged)
  ) fails :unreadable(_)
}

test "spells in different surveys can share a round, and those in one survey can touch" {
  saved = saved_with([("sales", 1, 2), ("wages", 1, 4), ("sales", 3, 3)])
  expect Office.from_json(saved).members()["baker"].times_chosen() == 7
}

// A saved office in which every survey has chosen the one member in every round.
fn saved_after(rounds: Int, survey_count: Size) -> Text {
  names = List.filled_by(survey_count, at => "survey {at}")
  saved_with(names.map(name => (name[..], 1, rounds)))
    .replace(`"rounds_drawn":4`, "\"rounds_drawn\":{rounds}")
}

test "a count of rounds that leaves no room for another is refused" {
  saved = office_in_use().to_json().replace(`"rounds_drawn":2`, "\"rounds_drawn\":{1 << 56}")
  expect Office.from_json(saved) fails :unreadable(_)
}

test "a history that's too much to add up is refused, though its rounds are few enough" {
  rounds = 1_000_000_000_000_000
  expect Office.from_json(saved_after(rounds, survey_count: 1)) succeeds
  expect Office.from_json(saved_after(rounds, survey_count: 10_000)) fails :unreadable(_)
}

test "an office that's accepted can carry on, however much it has counted" (
  drawn: Size,
  survey_count: u8,
) {
  rounds = max(each(drawn, drawn / 1000, (1 << 56) - drawn), 1)
  var office = Office.from_json(saved_after(rounds, survey_count)) catch :unreadable(_) {
    expect rounds > 1_000_000_000_000
    return
  }

  office.add_survey("sales", 0, still(:size(1)))
  for later in 1..=3 { expect office.draw().number == rounds + later }
  expect i128(office.members()["baker"].times_chosen()) == i128(rounds) * survey_count + 3
}

test "a damaged record of the rounds that were sat out is refused" {
  var office = Office.new()
  office.add_member("baker", 0.5, "shops")
  office.add_survey("sales", 0, still(:size(1)))
  for number in 1..=7 {
    if number == 7 { office.change_category("baker", "mills") }
    _ = office.draw_only(if [1, 3, 5].has(number) { ["sales"] } else { [] })
  }

  saved = office.to_json()
  (gap, past) = (`{"first_round":4,"last_round":4}`, `{"last_round":6,"category":"shops"}`)
  (good, bad) = each(
    (`{"sales":5}`, `{"sales":7}`),
    (`{"sales":5}`, `{"sales":4}`),
    (gap, `{"first_round":4,"last_round":5}`),
    (gap, `{"first_round":4,"last_round":3}`),
    (gap, `{"first_round":2,"last_round":4}`),
    (`{"first_round":2,"last_round":2}`, `{"first_round":1,"last_round":2}`),
    (past, `{"last_round":7,"category":"shops"}`),
    (past, `{"last_round":6,"category":"mills"}`),
    (past, `{"last_round":6,"category":"shops"},{"last_round":5}`),
  )

  expect saved.contains(good) and Office.from_json(saved) == office
  expect Office.from_json(saved.replace(good, bad)) fails :unreadable(_)
}

test "an office that's cut short is refused" {
  saved = office_in_use().to_json()
  for size in 0..saved.size { expect Office.from_json(saved[..size]) fails :unreadable(_) }
}
