// How each member stood in earlier rounds, which says why it has entered or left a sample.
//
// A member's standing in a round is the category that it was open in, or none. Its standings make
// one timeline, with an entry for each run of rounds in which it stood the same. The runs that have
// ended are in `past`, and the one that reaches the last round is `category_last_round`. After
// round 7, a shop that was closed for rounds 4 and 5, and came back as a mill, has:
//
//   rounds up to 3   past[0]               Standing { last_round: 3, category: "shops" }
//   rounds 4 and 5   past[1]               Standing { last_round: 5, category: none }
//   rounds 6 and 7   category_last_round   "mills"
//
// A run that has ended is only kept while a resting survey may look back to it, so `past` is mostly
// empty. The two stay separate fields because that's how a Member is saved, by callers too. Apart
// from a new member's, only this file reads or writes them.

part of register

// A run that has ended. It began just after the one before it.
data Standing { last_round: Size, category: Text? }

// The member's standing in the last round, or in a resting survey's last.
fn Member.category_in(self, round: Size) -> read Text? {
  standing = @past.first_where(each => each.last_round >= round) else return @category_last_round
  standing.category
}

// Adds a round to the timeline, and forgets the runs that ended before `earliest`.
fn Member.record_standing(edit self, round: Size, earliest: Size) {
  category: Text? = if @is_open { @category } else { none }
  if earliest < round and category != @category_last_round {
    @past.push(Standing { last_round: round - 1, category: @category_last_round })
  }

  @past.retain(standing => standing.last_round >= earliest)
  @category_last_round = category
}

// Remembers how each member stands in this round, so that later ones can say what has changed. No
// survey will look further back than `earliest`.
pub fn Register.record_standings(edit self, round: Size, earliest: Size) {
  claim @has_histories_of(old self)

  for _, edit member in @members { member.record_standing(round, earliest) }
}

// Says what's wrong with a timeline that was read from outside.
fn Member.fault_in_standings(self, rounds_drawn: Size) -> Text? {
  for at, standing in @past {
    if standing.last_round >= rounds_drawn { return "a change in a round that hasn't been drawn" }
    if at > 0 and standing.last_round <= @past[at - 1].last_round { return "changes out of order" }
  }

  none
}

// Why a member entered or left a sample. A reopened member counts as having arrived. The last case
// is for a member that's as it was, when the arc has moved or changed its length.
pub type Cause = arrived | closed | changed_category | arc_changed

// What has changed since the survey's last round. This only makes sense during a draw, before the
// round is recorded.
internal fn Member.cause_of_change(self, since: Size) -> Cause {
  if not @is_open { return :closed }
  category = @category_in(since) else return :arrived
  if category == @category { :arc_changed } else { :changed_category }
}
