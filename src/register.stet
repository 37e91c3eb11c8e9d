// Everyone who has ever been in the population. Only this module can change a member.

import ./circle { Position }
import ./refusal { Refusal }
import ./ring { Ring, Seat }

pub type Member {
  pub readonly position: Position,
  pub readonly category: Text,
  pub readonly is_open: Bool = true,
}

// A closed member stays here, so that its id can't come back with another position.
pub type Register { pub readonly members: Map<Text, Member> }

pub fn Register.new() -> Register { Register { members: Map() } }

pub fn Register.add(edit self, id: Str, position: Position, category: Str) {
  if @members.has(id) { fail Refusal.member_exists(id) }
  @members[id] = Member { position, category }
}

pub fn Register.set_open(edit self, id: Str, is_open: Bool) {
  edit member = @members.get(id) else fail Refusal.unknown_member(id)
  member.is_open = is_open
}

pub fn Register.set_category(edit self, id: Str, category: Str) {
  edit member = @members.get(id) else fail Refusal.unknown_member(id)
  member.category = category
}

// A ring for each category that has open members.
pub fn Register.rings(self) -> Map<Text, Ring> {
  var seats_by_category = Map<Text, List<Seat>>()
  for id, member in @members {
    if not member.is_open { continue }
    edit seats = seats_by_category.get_or_insert(member.category, [])
    seats.push(Seat { id, position: member.position })
  }

  var rings = Map<Text, Ring>()
  for (category, seats) in seats_by_category.into_list() { rings[category] = Ring.new(seats) }
  rings
}
