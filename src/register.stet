// Everyone who has ever been in the population. Only this module can change a member.

part register/history, register/standings, register/saved_history

import json { Json }
import ./circle { Position }
import ./refusal { Refusal }
import ./ring { Ring, Seat }

pub type Member {
  pub readonly position: Position,
  pub readonly category: Text,
  pub readonly is_open: Bool,
  pub readonly history: List<Spell>,  // In the order that they began.

  // How it stood in earlier rounds. register/standings.stet explains these two.
  category_last_round: Text?,
  past: List<Standing> = [],
}

pub Member is Json { omits_defaults = true }

// A closed member stays here, so that its id can't come back with another position.
pub type Register { pub readonly members: Map<Text, Member> }
  claim every method { @keeps_positions_of(old self) }

pub Register is Json

pub fn Register.new() -> Register { Register { members: Map() } }

pub fn Register.add(edit self, id: Str, position: Position, category: Str) {
  claim fails == (old @members).has(id)
  claim if succeeds { @members[id].position == position } else { identical(self, old self) }

  if @members.has(id) { fail Refusal.member_exists(id) }
  @members[id] = Member {
    position,
    category,
    is_open: true,
    history: [],
    category_last_round: none,
  }
}

pub fn Register.set_open(edit self, id: Str, is_open: Bool) {
  edit member = @members.get(id) else fail Refusal.unknown_member(id)
  member.is_open = is_open
}

pub fn Register.set_category(edit self, id: Str, category: Str) {
  edit member = @members.get(id) else fail Refusal.unknown_member(id)
  member.category = category
}

// A ring for each category that has open members.
pub fn Register.rings(self) -> Map<Text, Ring> {
  claim every _, member in @members {
    if member.is_open { result.has(member.category) }
  }

  claim every category, ring in result { @is_population(ring.seats, category) }

  var rings = Map<Text, Ring>()
  for category, seats in take @seats_by_category() { rings[category] = Ring.new(seats) }
  rings
}

fn Register.seats_by_category(self) -> Map<Text, List<Seat>> {
  claim every _, member in @members {
    if member.is_open { result.has(member.category) }
  }

  claim every category, seats in result {
    seats.all_distinct(seat => seat.id) and @is_population(seats, category)
  }

  var seats_by_category = Map<Text, List<Seat>>()
  for id, member in @members {
    invariant every category, seats in seats_by_category {
      seats.all_distinct(seat => seat.id)
        and @has_open(seats, category)
        and every seat in seats { not _rest.has(seat.id) }
    }

    invariant every category: Text {
      (seats_by_category.get(category)?.size else 0)
          + _rest.entry_list().count(entry => entry.value.is_open_in(category))
        == @open_count(category)
    }

    invariant every other, earlier in @members {
      if earlier.is_open and not _rest.has(other) {
        seats_by_category.get(earlier.category) is some(seats)
          and seats.has(Seat { id: other, position: earlier.position })
      }
    }

    if not member.is_open { continue }
    edit seats = seats_by_category.get_or_insert(member.category, [])
    seats.push(Seat { id, position: member.position })
  }

  seats_by_category
}

// The terms that the claims use.

// Every earlier member is still here, at the same position.
pub spec fn Register.keeps_positions_of(self, before: Register) -> Bool {
  every id, member in before.members {
    @members.get(id) is some(now) and now.position == member.position
  }
}

// Each seat is an open member of this category, at its own position.
pub spec fn Register.has_open(self, seats: [Seat], category: Str) -> Bool {
  every seat in seats {
    @members.get(seat.id) is some(member)
      and member.is_open
      and member.category == category
      and member.position == seat.position
  }
}

internal spec fn Member.is_open_in(self, category: Str) -> Bool {
  @is_open and @category == category
}

pub spec fn Register.open_count(self, category: Str) -> Int {
  @members.entry_list().count(entry => entry.value.is_open_in(category))
}

// The seats are the category's open members, with none left out and none twice.
pub spec fn Register.is_population(self, seats: [Seat], category: Str) -> Bool {
  @has_open(seats, category)
    and seats.size == @open_count(category)
    and every id, member in @members {
      if member.is_open_in(category) { seats.has(Seat { id, position: member.position }) }
    }
}

// Each open member's category is in the list, which has no repeats.
pub spec fn Register.is_covered_by(self, categories: [Text]) -> Bool {
  categories.all_distinct(category => category) and every _, member in @members {
    if member.is_open { categories.has(member.category) }
  }
}
