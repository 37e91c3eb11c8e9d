import rotation { Design, Office }
import ./helpers { still, ten_shops }

fn office_in_use() -> Office {
  var office = ten_shops()
  office.add_survey("sales", 0, Design { per_category: :size(3), rotation: :replace(0.4) })
  office.add_survey("wages", 0, still(:rate(0.2)))
  office.coordinate([:apart(["sales", "wages"])])
  for _ in 0..2 { _ = office.draw() }
  office.close_member("2")
  office
}

test "an office that's read back carries on as the original does" {
  var original = office_in_use()
  var restored = Office.from_json(original.to_json())
  for _ in 0..3 { expect restored.draw() == original.draw() }
  expect restored.to_json() == original.to_json()
}

test "a damaged office is refused" {
  saved = office_in_use().to_json()
  (good, bad) = each(
    (`"position":0.05`, `"position":1.05`),
    (`"is_open":false,`, ""),
    (`"is_open":false`, `"is_open":false,"is_new":true`),
    (`"9":{`, `"8":{`),
    (`"first_round":1`, `"first_round":3`),
    (`"rounds_drawn":2`, `"rounds_drawn":1`),
    (`["sales","wages"]`, `["sales","prices"]`),
    (`["sales","wages"]`, `["sales","sales"]`),
  )

  expect saved.contains(good)
  expect Office.from_json(saved.replace(good, bad)) fails :unreadable(_)
}

test "an office that's cut short is refused" {
  saved = office_in_use().to_json()
  for size in 0..saved.size { expect Office.from_json(saved[..size]) fails :unreadable(_) }
}
