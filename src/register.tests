fn Register.ids_in(self, category: Str) -> List<Text> {
  rings = @rings()
  ring = rings.get(category) else return []
  ring.seats.map(seat => seat.id)
}

fn two_shops() -> Register {
  var register = Register.new()
  register.add("baker", 0.6, "shops")
  register.add("grocer", 0.2, "shops")
  register
}

test "a ring has the open members of its category, by position" {
  var register = two_shops()
  register.add("mill", 0.4, "factories")
  expect register.ids_in("shops") == ["grocer", "baker"]

  register.set_open("grocer", false)
  register.set_category("baker", "factories")
  expect register.ids_in("shops") == []
  expect register.ids_in("factories") == ["mill", "baker"]
}

test "equal positions go by id, whichever arrived first" {
  var register = two_shops()
  register.add("florist", 0.2, "shops")
  expect register.ids_in("shops") == ["florist", "grocer", "baker"]
}

test "an id can't be given a second position, even after it has closed" {
  var register = two_shops()
  register.set_open("baker", each(true, false))
  expect register.add("baker", 0.1, "shops") fails :member_exists("baker")

  register.set_open("baker", true)
  expect register.members["baker"].position == 0.6
}

test "a change to an unknown member is refused" {
  var register = two_shops()
  expect register.set_open("tailor", false) fails :unknown_member("tailor")
  expect register.set_category("tailor", "shops") fails :unknown_member("tailor")
  expect register == two_shops()
}
