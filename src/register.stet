// Everyone who has ever been in the population. Only this module can change a member.

import json { Json }
import ./circle { Position }
import ./refusal { Refusal }
import ./ring { Ring, Seat }

pub type Member {
  pub readonly position: Position,
  pub readonly category: Text,
  pub readonly is_open: Bool,
  pub readonly history: List<Spell>,  // In the order that they began.
  category_last_round: Text?,         // It's none if the member wasn't open then.

  // How it stood before that, oldest first, as far back as any resting survey will look.
  past: List<Standing> = [],
}

// The category that a member was open in, or none, until a change after this round.
data Standing { last_round: Size, category: Text? }

// The category that the member was open in. The round is the last one, or a resting survey's last.
fn Member.category_in(self, round: Size) -> read Text? {
  standing = @past.first_where(each => each.last_round >= round) else return @category_last_round
  standing.category
}

// A run of one survey's rounds, in each of which it chose a member from one category. Both ends are
// included.
pub data Spell {
  survey: Text,
  category: Text,
  first_round: Size,
  last_round: Size,
  sat_out: List<Gap> = [],  // The rounds in between that the survey sat out, in order.
}
  where 1 <= first_round <= last_round,
    every gap in sat_out {
      first_round < gap.first_round and gap.last_round < last_round
    },
    every at in 1..sat_out.size { sat_out[at - 1].last_round + 1 < sat_out[at].first_round }

// Consecutive rounds that a survey sat out. Both ends are included.
pub data Gap { first_round: Size, last_round: Size } where first_round <= last_round

// The rounds that chose the member, in order.
pub fn Spell.rounds(self) -> List<Size> {
  claim every round: Size { result.has(round) == covers([self], @survey, round) }

  var rounds = List<Size>(), next = @first_round
  for at, gap in @sat_out {
    invariant next == if at == 0 { @first_round } else { @sat_out[at - 1].last_round + 1 }
    invariant every earlier in @sat_out[..at] { earlier.last_round < next }
    invariant every round: Size {
      rounds.has(round) == (@first_round <= round < next and is_in_no_gap(round, @sat_out[..at]))
    }

    for round in next..gap.first_round { rounds.push(round) }
    next = gap.last_round + 1
  }

  for round in next..=@last_round { rounds.push(round) }
  rounds
}

fn Spell.has_round(self, round: Size) -> Bool {
  @first_round <= round <= @last_round
    and not @sat_out.any(gap => gap.first_round <= round <= gap.last_round)
}

fn Spell.times_chosen(self) -> Int {
  @last_round - @first_round + 1 - @sat_out.sum(gap => gap.last_round - gap.first_round + 1)
}

// The member's burden so far. Two surveys in the same round count as two.
pub fn Member.times_chosen(self) -> Int { @history.sum(spell => spell.times_chosen()) }

// The most rounds, or times that one member was chosen, that a saved office may have. These go up
// one at a time, so a real office would take decades to get there at a million a second. Beyond it,
// there's far more room than that before a count could overflow.
pub const max_saved_count = 1_000_000_000_000_000

// Says what's wrong with a history that was read from outside, if later rounds couldn't rely on it.
internal fn Member.fault_in_history(
  self,
  rounds_drawn: Size,
  resting_since: Map<Text, Size>,
) -> Text? {
  for at, standing in @past {
    if standing.last_round >= rounds_drawn { return "a change in a round that hasn't been drawn" }
    if at > 0 and standing.last_round <= @past[at - 1].last_round { return "changes out of order" }
  }

  var times_chosen = 0
  for at, spell in @history {
    times_chosen += spell.times_chosen()
    if times_chosen > max_saved_count { return "been chosen more often than any member could be" }
    if spell.last_round > rounds_drawn { return "a spell in a round that hasn't been drawn" }
    if at > 0 and spell.first_round < @history[at - 1].first_round { return "spells out of order" }
    if @history[..at].last_where(other => other.survey == spell.survey) is some(earlier)
        and spell.first_round <= earlier.last_round {
      return "two spells in survey {spell.survey} in round {spell.first_round}"
    }

    last_round = resting_since.get(spell.survey) else rounds_drawn
    if spell.last_round > last_round { return "a spell in a round that its survey sat out" }

    // Otherwise it could be said to have left a sample because it arrived.
    if spell.last_round == last_round and @category_in(last_round) != spell.category {
      return "a spell in the last round, in a category that it wasn't open in"
    }
  }

  none
}

// Why a member entered or left a sample. A reopened member counts as having arrived. The last case
// is for a member that's as it was, when the arc has moved or changed its length.
pub type Cause = arrived | closed | changed_category | arc_changed

// What has changed since the survey's last round. This only makes sense during a draw, before the
// round is recorded.
internal fn Member.cause_of_change(self, since: Size) -> Cause {
  if not @is_open { return :closed }
  category = @category_in(since) else return :arrived
  if category == @category { :arc_changed } else { :changed_category }
}

// A closed member stays here, so that its id can't come back with another position.
pub type Register { pub readonly members: Map<Text, Member> }
  claim every method { @keeps_positions_of(old self) }

// Every earlier member is still here, at the same position.
pub spec fn Register.keeps_positions_of(self, before: Register) -> Bool {
  every id, member in before.members {
    @members.get(id) is some(now) and now.position == member.position
  }
}

// Each seat is an open member of this category, at its own position.
pub spec fn Register.has_open(self, seats: [Seat], category: Str) -> Bool {
  every seat in seats {
    @members.get(seat.id) is some(member)
      and member.is_open
      and member.category == category
      and member.position == seat.position
  }
}

internal spec fn Member.is_open_in(self, category: Str) -> Bool {
  @is_open and @category == category
}

pub spec fn Register.open_count(self, category: Str) -> Int {
  @members.entry_list().count(entry => entry.value.is_open_in(category))
}

// The seats are the category's open members, with none left out and none twice.
pub spec fn Register.is_population(self, seats: [Seat], category: Str) -> Bool {
  @has_open(seats, category)
    and seats.size == @open_count(category)
    and every id, member in @members {
      if member.is_open_in(category) { seats.has(Seat { id, position: member.position }) }
    }
}

// Each open member's category is in the list, which has no repeats.
pub spec fn Register.is_covered_by(self, categories: [Text]) -> Bool {
  categories.all_distinct(category => category) and every _, member in @members {
    if member.is_open { categories.has(member.category) }
  }
}

// Whether the member's history says that this survey chose it in this round.
pub spec fn Register.was_chosen(self, id: Text, survey: Text, round: Int) -> Bool {
  opaque

  @members.get(id) is some(member) and covers(member.history, survey, round)
}

spec fn covers(history: [Spell], survey: Text, round: Int) -> Bool {
  any spell in history {
    spell.survey == survey
      and spell.first_round <= round <= spell.last_round
      and is_in_no_gap(round, spell.sat_out)
  }
}

spec fn is_in_no_gap(round: Int, gaps: [Gap]) -> Bool {
  every gap in gaps { round < gap.first_round or round > gap.last_round }
}

pub spec fn Register.has_histories_of(self, before: Register) -> Bool {
  every id, member in @members { member.history == (before.members.get(id)?.history else []) }
}

// The histories have what they had before, and this survey's choice of these members in this round.
pub spec fn Register.has_gained(
  self,
  before: Register,
  ids: [Text],
  survey: Text,
  round: Int,
) -> Bool {
  every id: Text {
    every name: Text {
      every number: Size {
        @was_chosen(id, name, number)
          == (before.was_chosen(id, name, number)
            or (ids.has(id) and name == survey and number == round))
      }
    }
  }
}

pub Register is Json
pub Member is Json { omits_defaults = true }
pub Spell is Json { omits_defaults = true }

pub fn Register.new() -> Register { Register { members: Map() } }

pub fn Register.add(edit self, id: Str, position: Position, category: Str) {
  claim fails == (old @members).has(id)
  claim if succeeds { @members[id].position == position } else { identical(self, old self) }

  if @members.has(id) { fail Refusal.member_exists(id) }
  @members[id] = Member {
    position,
    category,
    is_open: true,
    history: [],
    category_last_round: none,
  }
}

pub fn Register.set_open(edit self, id: Str, is_open: Bool) {
  edit member = @members.get(id) else fail Refusal.unknown_member(id)
  member.is_open = is_open
}

pub fn Register.set_category(edit self, id: Str, category: Str) {
  edit member = @members.get(id) else fail Refusal.unknown_member(id)
  member.category = category
}

// A ring for each category that has open members.
pub fn Register.rings(self) -> Map<Text, Ring> {
  claim every _, member in @members {
    if member.is_open { result.has(member.category) }
  }

  claim every category, ring in result { @is_population(ring.seats, category) }

  var rings = Map<Text, Ring>()
  for category, seats in take @seats_by_category() { rings[category] = Ring.new(seats) }
  rings
}

fn Register.seats_by_category(self) -> Map<Text, List<Seat>> {
  claim every _, member in @members {
    if member.is_open { result.has(member.category) }
  }

  claim every category, seats in result {
    seats.all_distinct(seat => seat.id) and @is_population(seats, category)
  }

  var seats_by_category = Map<Text, List<Seat>>()
  for id, member in @members {
    invariant every category, seats in seats_by_category {
      seats.all_distinct(seat => seat.id)
        and @has_open(seats, category)
        and every seat in seats { not _rest.has(seat.id) }
    }

    invariant every category: Text {
      (seats_by_category.get(category)?.size else 0)
          + _rest.entry_list().count(entry => entry.value.is_open_in(category))
        == @open_count(category)
    }

    invariant every other, earlier in @members {
      if earlier.is_open and not _rest.has(other) {
        seats_by_category.get(earlier.category) is some(seats)
          and seats.has(Seat { id: other, position: earlier.position })
      }
    }

    if not member.is_open { continue }
    edit seats = seats_by_category.get_or_insert(member.category, [])
    seats.push(Seat { id, position: member.position })
  }

  seats_by_category
}

// The ids that each survey chose in the round that's given for it. Both are by the survey's name.
pub fn Register.chosen_in(self, rounds: Map<Text, Size>) -> Map<Text, Set<Text>> {
  claim every survey, round in rounds {
    every id: Text { lists(result, survey, id) == @was_chosen(id, survey, round) }
  }

  var chosen = Map<Text, Set<Text>>()
  earliest = rounds.values().min() else return chosen
  for id, member in @members {
    invariant every survey, round in rounds {
      every other: Text {
        lists(chosen, survey, other) == (not _rest.has(other) and @was_chosen(other, survey, round))
      }
    }

    list_member(edit chosen, id, member.history, rounds, earliest)
  }

  chosen
}

fn list_member(
  edit chosen: Map<Text, Set<Text>>,
  id: Text,
  history: [Spell],
  rounds: Map<Text, Size>,
  earliest: Size,
) {
  proved require every _, round in rounds { earliest <= round }
  claim every survey, round in rounds {
    every other: Text {
      lists(chosen, survey, other)
        == (lists(old chosen, survey, other) or (other == id and covers(history, survey, round)))
    }
  }

  for at, spell in history {
    invariant every survey, round in rounds {
      every other: Text {
        lists(chosen, survey, other)
          == (lists(old chosen, survey, other)
            or (other == id and covers(history[..at], survey, round)))
      }
    }

    // Most spells ended long ago, and needn't be looked up.
    if spell.last_round < earliest { continue }
    if rounds.get(spell.survey) is some(round) and spell.has_round(round) {
      edit ids = chosen.get_or_insert(spell.survey, Set())
      ids.add(id)
    }
  }
}

pub spec fn lists(chosen: Map<Text, Set<Text>>, survey: Text, id: Text) -> Bool {
  chosen.get(survey) is some(ids) and ids.has(id)
}

// Adds a round to the history of each member that a survey chose. It sat out any rounds between
// `since` and this one.
pub fn Register.record_all(edit self, ids: [Text], survey: Text, round: Size, since: Size) {
  claim @has_gained(old self, ids, survey, round)

  for id in ids { @record(id, survey, round, since) }
}

fn Register.record(edit self, id: Text, survey: Text, round: Size, since: Size) {
  require since < round
  claim @has_gained(old self, [id], survey, round)

  edit member = @members.get(id) else panic("only members are chosen")
  if edit member.history.last_where(spell => spell.survey == survey) is some(latest)
      and latest.last_round == since
      and latest.category == member.category {
    latest.last_round = round
    if since + 1 < round {
      latest.sat_out.push(Gap { first_round: since + 1, last_round: round - 1 })
    }

    return
  }

  member.history.push(Spell {
    survey,
    category: member.category,
    first_round: round,
    last_round: round,
  })
}

// Remembers how each member stands in this round, so that later ones can say what has changed. No
// survey will look further back than `earliest`.
pub fn Register.finish_round(edit self, round: Size, earliest: Size) {
  claim @has_histories_of(old self)

  for _, edit member in @members {
    category: Text? = if member.is_open { member.category } else { none }
    if earliest < round and category != member.category_last_round {
      member.past.push(Standing { last_round: round - 1, category: member.category_last_round })
    }

    member.past.retain(standing => standing.last_round >= earliest)
    member.category_last_round = category
  }
}
