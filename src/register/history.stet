// A member's history: which surveys chose it in which rounds.

part of register

// A run of one survey's rounds, in each of which it chose a member from one category. Both ends are
// included.
pub data Spell {
  survey: Text,
  category: Text,
  first_round: Size,
  last_round: Size,
  sat_out: List<Gap> = [],  // The rounds in between that the survey sat out, in order.
}
  where 1 <= first_round <= last_round,
    every gap in sat_out {
      first_round < gap.first_round and gap.last_round < last_round
    },
    every at in 1..sat_out.size { sat_out[at - 1].last_round + 1 < sat_out[at].first_round }

pub Spell is Json { omits_defaults = true }

// Consecutive rounds that a survey sat out. Both ends are included.
pub data Gap { first_round: Size, last_round: Size } where first_round <= last_round

// The rounds that chose the member, in order.
pub fn Spell.rounds(self) -> List<Size> {
  claim every round: Size { result.has(round) == covers([self], @survey, round) }

  var rounds = List<Size>(), next = @first_round
  for at, gap in @sat_out {
    invariant next == if at == 0 { @first_round } else { @sat_out[at - 1].last_round + 1 }
    invariant every earlier in @sat_out[..at] { earlier.last_round < next }
    invariant every round: Size {
      rounds.has(round) == (@first_round <= round < next and is_in_no_gap(round, @sat_out[..at]))
    }

    for round in next..gap.first_round { rounds.push(round) }
    next = gap.last_round + 1
  }

  for round in next..=@last_round { rounds.push(round) }
  rounds
}

fn Spell.has_round(self, round: Size) -> Bool {
  @first_round <= round <= @last_round
    and not @sat_out.any(gap => gap.first_round <= round <= gap.last_round)
}

fn Spell.times_chosen(self) -> Int {
  @last_round - @first_round + 1 - @sat_out.sum(gap => gap.last_round - gap.first_round + 1)
}

// The member's burden so far. Two surveys in the same round count as two.
pub fn Member.times_chosen(self) -> Int { @history.sum(spell => spell.times_chosen()) }

// Adds a round to the history of each member that a survey chose. It sat out any rounds between
// `since` and this one.
pub fn Register.record_all(edit self, ids: [Text], survey: Text, round: Size, since: Size) {
  claim @has_gained(old self, ids, survey, round)

  for id in ids { @record(id, survey, round, since) }
}

fn Register.record(edit self, id: Text, survey: Text, round: Size, since: Size) {
  require since < round
  claim @has_gained(old self, [id], survey, round)

  edit member = @members.get(id) else panic("only members are chosen")
  if edit member.history.last_where(spell => spell.survey == survey) is some(latest)
      and latest.last_round == since
      and latest.category == member.category {
    latest.last_round = round
    if since + 1 < round {
      latest.sat_out.push(Gap { first_round: since + 1, last_round: round - 1 })
    }

    return
  }

  member.history.push(Spell {
    survey,
    category: member.category,
    first_round: round,
    last_round: round,
  })
}

// The ids that each survey chose in the round that's given for it. Both are by the survey's name.
pub fn Register.chosen_in(self, rounds: Map<Text, Size>) -> Map<Text, Set<Text>> {
  claim every survey, round in rounds {
    every id: Text { lists(result, survey, id) == @was_chosen(id, survey, round) }
  }

  var chosen = Map<Text, Set<Text>>()
  earliest = rounds.values().min() else return chosen
  for id, member in @members {
    invariant every survey, round in rounds {
      every other: Text {
        lists(chosen, survey, other) == (not _rest.has(other) and @was_chosen(other, survey, round))
      }
    }

    list_member(edit chosen, id, member.history, rounds, earliest)
  }

  chosen
}

fn list_member(
  edit chosen: Map<Text, Set<Text>>,
  id: Text,
  history: [Spell],
  rounds: Map<Text, Size>,
  earliest: Size,
) {
  proved require every _, round in rounds { earliest <= round }
  claim every survey, round in rounds {
    every other: Text {
      lists(chosen, survey, other)
        == (lists(old chosen, survey, other) or (other == id and covers(history, survey, round)))
    }
  }

  for at, spell in history {
    invariant every survey, round in rounds {
      every other: Text {
        lists(chosen, survey, other)
          == (lists(old chosen, survey, other)
            or (other == id and covers(history[..at], survey, round)))
      }
    }

    // Most spells ended long ago, and needn't be looked up.
    if spell.last_round < earliest { continue }
    if rounds.get(spell.survey) is some(round) and spell.has_round(round) {
      edit ids = chosen.get_or_insert(spell.survey, Set())
      ids.add(id)
    }
  }
}

// The terms that the claims use.

// Whether the member's history says that this survey chose it in this round.
pub spec fn Register.was_chosen(self, id: Text, survey: Text, round: Int) -> Bool {
  opaque

  @members.get(id) is some(member) and covers(member.history, survey, round)
}

spec fn covers(history: [Spell], survey: Text, round: Int) -> Bool {
  any spell in history {
    spell.survey == survey
      and spell.first_round <= round <= spell.last_round
      and is_in_no_gap(round, spell.sat_out)
  }
}

spec fn is_in_no_gap(round: Int, gaps: [Gap]) -> Bool {
  every gap in gaps { round < gap.first_round or round > gap.last_round }
}

pub spec fn Register.has_histories_of(self, before: Register) -> Bool {
  every id, member in @members { member.history == (before.members.get(id)?.history else []) }
}

// The histories have what they had before, and this survey's choice of these members in this round.
pub spec fn Register.has_gained(
  self,
  before: Register,
  ids: [Text],
  survey: Text,
  round: Int,
) -> Bool {
  every id: Text {
    every name: Text {
      every number: Size {
        @was_chosen(id, name, number)
          == (before.was_chosen(id, name, number)
            or (ids.has(id) and name == survey and number == round))
      }
    }
  }
}

pub spec fn lists(chosen: Map<Text, Set<Text>>, survey: Text, id: Text) -> Bool {
  chosen.get(survey) is some(ids) and ids.has(id)
}
