# Notes

## Rules that must always hold
1. A member's position never changes, even if it closes, reopens or changes category.
2. Surveys with disjoint arcs never share a member in that round. In a stretch, an arc is the pieces that it really covers.
3. A fixed-size sample has exactly that many different members, or everyone if there are too few.
4. A rate above 0 takes at least its minimum, or everyone if there are too few. Where the minimum applies, the survey takes no more than that, and counts as that fixed size in the other rules.
5. Surveys that are kept apart, and are due, share nobody while they fit. When they don't, they overlap no more than they must, and the round says so.
6. Only open members are chosen, and only in their current category.
7. The lists of who entered and left, and each member's history, agree with the samples that were drawn.
8. A call that's refused changes nothing.
9. With uniformly random positions that all differ, a category's open members have the same chance of being in a survey, whenever they arrived and whatever requests have come and gone. Where a survey that follows nobody begins its arc never depends on the members' positions, not even through whether a minimum applied, so if it has a rate and no minimum, that's each member's chance. An office that was saved before there were even starts is excused from all of this for the starts that it held.
10. A survey takes nobody from outside its stretch while the stretch has room, and the round lists everyone that it does take from there. So surveys whose stretches don't overlap share nobody else, in one round or across any two.
11. No request names a survey that has a stretch.
12. A survey that no request has placed gets the same samples, entries, leavers and causes as if the rounds that it sat out had never been drawn.
13. In each round that a survey is due, its arcs move on alike in every category that has no open member, whether it's named by a design, has been emptied or is yet to be used. So in a new office whose designs are all rates, with no minimums or exceptions, a member's category makes no difference to whether it's chosen.
14. A survey's design never changes the sample of another that no requests have ever tied to it. It can only give that sample a stratum for an empty category.

## Other rules
**Arcs**
- A fixed-size arc ends just after its last member, or is the whole circle if it takes everyone, even in a stretch.
- A rate whose arc starts where a fixed-size sample has split a tie skips the tied members that come before the split. They don't count toward its minimum.
- A stratum's `arc` has its `start`, its total `length`, and the `pieces()` of the circle that it really covers, which `contains` and `is_disjoint_from` go by. The pieces are in order along it, as its members are, and none is empty. A piece ends where the arc or its stretch does, and may cross 0.
- For `:replace` and for even starts, a size counts as itself over that round's population, rounded to twelve places, half to even. One that takes everyone counts as the whole circle. A rate above 0 counts as the larger of itself and what a size of its minimum would, whether or not the minimum applied.
- Stretches and requests apply in an empty category too. There a size or a minimum takes everyone, and so leads nobody. For `:replace` and for even starts there, a size counts as 0, and a rate as just that rate, whatever its minimum.

**Minimums**
- A design's minimum holds for each of its rates above 0, including exceptions. The rate is tried afresh in each round.
- A follower's rate is tried where its request would place that rate, and a rate in a stretch on the pieces that it would cover. The size that replaces it has the same start, or lies where the request would place that size.
- Where a minimum applies, the stratum's `target` is that size. It counts as a fixed size in requests, reports and stretches, so it may have a `shortfall()`, and its rate adds nothing to an `excess_rate`.

**Stretches**
- A stretch includes its start, has a length above 0 and up to 1, and may cross 0.
- Steps are as long as they'd be without it. A step or an arc that reaches its end carries on from its start, and a step goes round it as often as it takes.
- If the place that a survey would begin at or step from is outside its stretch, it begins at the stretch's start, with no step. Otherwise it carries on from where it is when a stretch is given, changed or removed.

**Requests**
- Requests that name an unknown survey, have one follow twice or go around in a circle are refused.
- A survey takes all or none of a category, and so leads nobody there, if its rate is 0 or 1, its size is 0, or its size or its rate's minimum is at least the population. A rate that just happens to take everyone still leads. In an `:apart` list such a survey keeps to its own arc, and the others lie as if it weren't listed. Its followers still need it to be due.
- A survey stops following in a category when its request is dropped or replaced, when its leader comes to take all or nothing, or when it comes to do so itself in an `:apart` list. Unless something else now places it, it takes one step of its own rotation from its last even start there, in which its own size or minimum counts as a rate too. While it follows, it's placed against its leader's real arc, and a round always reports the real arcs.
- Surveys that are kept apart have no gap between them, so a member can go straight from one into the one before it in the list.
- A fixed-size follower shares the nearest whole number of members, with a half going up. For a rate, the share is of its arc. A follower shares less than was asked if the leader is too small, and more if the category is too crowded.
- An `:overlap` request is in `unavoidable_overlaps` whenever its two surveys couldn't be disjoint, even if it asked for that much overlap.
- Requests are applied and reported among the surveys that are due, so a report on an `:apart` list names only those.
- Where rates and sizes are mixed, whether surveys could be disjoint, and the unavoidable repeats, are worked out from the sizes of the samples that were drawn.

**Rounds and histories**
- A round has a stratum for each category that has an open member, or that any design names, even that of a survey which sits the round out.
- `draw_only` counts a name that's given twice once, and an empty list still counts as a round.
- Entering and leaving compare whole samples, so a member that changes category and is still chosen does neither, but begins a new spell. The earlier sample is empty if no survey of that name was in the round that it's compared with.
- An ended survey is in no later round, so nobody is listed as leaving it. Its spells stay in the histories, and a new survey with the same name continues them. If no round is drawn in between, the rounds that the old one had just sat out count as the new one's, as they do after `move_survey`.
- Closing a closed member, or reopening an open one, does nothing. A closed member can change category.

**Saved offices**
- A saved office is refused if its requests have been put in an order that can't be applied, or one of them names a survey with a stretch.
- It's refused if a member's spells are out of order, count a survey twice in a round or reach a round that hasn't been drawn, or if a member was chosen in a survey's last round from a category that it wasn't open in.
- It's refused if its record of the rounds that were sat out doesn't fit its spells or its count of rounds, if it has more than 10^15 rounds, or if a member has been chosen more often than that.
