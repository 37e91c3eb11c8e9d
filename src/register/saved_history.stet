// Checks a member's history that was read from a saved office.

part of register

// The most rounds, or times that one member was chosen, that a saved office may have. These go up
// one at a time, so a real office would take decades to get there at a million a second. Beyond it,
// there's far more room than that before a count could overflow.
pub const max_saved_count = 1_000_000_000_000_000

// Says what's wrong with a history that was read from outside, if later rounds couldn't rely on it.
internal fn Member.fault_in_history(
  self,
  rounds_drawn: Size,
  resting_since: Map<Text, Size>,
) -> Text? {
  if @fault_in_standings(rounds_drawn) is some(fault) { return fault }

  var times_chosen = 0
  for at, spell in @history {
    times_chosen += spell.times_chosen()
    if times_chosen > max_saved_count { return "been chosen more often than any member could be" }
    if spell.last_round > rounds_drawn { return "a spell in a round that hasn't been drawn" }
    if at > 0 and spell.first_round < @history[at - 1].first_round { return "spells out of order" }
    if @history[..at].last_where(other => other.survey == spell.survey) is some(earlier)
        and spell.first_round <= earlier.last_round {
      return "two spells in survey {spell.survey} in round {spell.first_round}"
    }

    last_round = resting_since.get(spell.survey) else rounds_drawn
    if spell.last_round > last_round { return "a spell in a round that its survey sat out" }

    // Otherwise it could be said to have left a sample because it arrived.
    if spell.last_round == last_round and @category_in(last_round) != spell.category {
      return "a spell in the last round, in a category that it wasn't open in"
    }
  }

  none
}
