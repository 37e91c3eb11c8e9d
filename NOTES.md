# Notes

## Open questions about the spec
- **Does a rate with a minimum lead in an empty category's even starts?** The ticket says that a minimum leads nobody there, but also that for even starts a rate counts as just that rate. The package takes the first for who leads, and the second for the arc's length. So the followers move by their own rotation there, and one that stops following can be out of step in a new category, even if the minimum never applied in the old one.

## Rules that must always hold
1. A member's position never changes, even if it closes, reopens or changes category.
2. Surveys with disjoint arcs never share a member in that round. In a stretch, an arc is the pieces that it really covers.
3. A fixed-size sample has exactly that many different members, or everyone if there are too few.
4. Surveys that are kept apart, and are due, share nobody while they fit. When they don't, they overlap no more than they must, and the round says so.
5. Only open members are chosen, and only in their current category.
6. The lists of who entered and left, and each member's history, agree with the samples that were drawn.
7. A call that's refused changes nothing.
8. With uniformly random positions that all differ, a category's open members have the same chance of being in a survey, whenever they arrived and whatever requests have come and gone. An office that was saved before there were even starts is excused for the starts that it held.
9. Where a survey that follows nobody begins its arc never depends on the members' positions, not even through whether a minimum applied. So if it has a rate and no minimum, that's each member's chance. An older office is excused as in rule 8.
10. A survey takes nobody from outside its stretch while the stretch has room, and the round lists everyone that it does take from there. So surveys whose stretches don't overlap share nobody else, in one round or across any two.
11. A survey that no request has placed gets the same samples, entries, leavers and causes as if the rounds that it sat out had never been drawn.
12. No request names a survey that has a stretch.
13. A rate above 0 never takes fewer than its minimum, unless the category has too few, and then it takes them all.
14. Where the minimum applies, the survey takes no more than that, and counts as that fixed size in the rules above.
15. In each round that a survey is due, its arcs move on alike in every category that has no open member, whether it's named by a design, has been emptied or is yet to be used.
16. In a new office whose designs are all rates, with no minimums or exceptions, a member's category makes no difference to whether it's chosen.
17. A survey's design never changes the sample of another that no requests have ever tied to it. It can only give that sample a stratum for an empty category.
18. How arcs move in empty categories never changes the strata of a category that has had an open member in every round.

## Other rules
- Two members can be given the same position, since short random numbers collide in any large register.
- A rate whose arc starts where a fixed-size sample has split a tie skips the tied members that come before the split. They don't count toward its minimum.
- A follower's rate is tried where its request would place that rate, and a rate in a stretch on the pieces that it would cover.
- A minimum above 0 counts as applied in a category with no more members than that, even if the rate is 1, its arc holds them all or the category is empty. A minimum of 0 never applies.
- A fixed-size arc ends just after its last member, or is the whole circle if it takes everyone, even in a stretch.
- An arc's pieces are in order along it, and none is empty. A piece ends where the arc or its stretch does, and may cross 0.
- Under `:replace`, a size that takes everyone counts as the whole circle, unless the category is empty.
- A step that's longer than its stretch goes round it as often as it takes.
- A round has a stratum for each category that has an open member, or that any design names, even that of a survey which sits the round out.
- A survey takes all or none of a category, and so leads nobody there, if its rate is 0 or 1, its size is 0, or its size or its rate's minimum is at least the population. A rate that just happens to take everyone still leads. In an `:apart` list such a survey keeps to its own arc, and the others lie as if it weren't listed.
- Surveys that are kept apart have no gap between them, so a member can go straight from one into the one before it in the list.
- A fixed-size follower shares the nearest whole number of members, with a half going up. For a rate, the share is of its arc. A follower shares less than was asked if the leader is too small, and more if the category is too crowded.
- An `:overlap` request is in `unavoidable_overlaps` whenever its two surveys couldn't be disjoint, even if it asked for that much overlap.
- Where rates and sizes are mixed, whether surveys could be disjoint, and the unavoidable repeats, are worked out from the sizes of the samples that were drawn.
- An `:overlap` with a share of 0 is also reported whenever its surveys share a member. If a split tie has left members out of both, the report's `excess_rate` and `unavoidable_repeats` can both be 0.
- A survey's even start (README.md, "When a survey stops following") uses the population of the round that it's for. Each size over that population is rounded to twelve places, half to even, as for `:replace`. A size of 0, or any size in an empty category, counts as a rate of 0, and any other that takes everyone as a rate of 1.
- For even starts and for `:replace`, a rate above 0 counts as the larger of that rate and what a size of its minimum would count as, whether or not the minimum applied. In an empty category that's just the rate.
- Entering and leaving compare a survey's whole sample with its sample in the last round that it didn't sit out. That sample is empty if no survey of its name was in that round. A member that changes category and is still chosen does neither, but begins a new spell.
- An ended survey is in no later round, so nobody is listed as leaving it. Its spells stay in the histories, and a new survey with the same name continues them. If no round is drawn in between, the rounds that the old one had just sat out count as the new one's, as they do after `move_survey`.
- A follower needs its leader to be due even where the leader takes all or nothing. A report on an `:apart` list names only the surveys that were due.
- Closing a closed member, or reopening an open one, does nothing. A closed member can change category.
- A saved office is refused if its requests have been put in an order that can't be applied, if a member's spells are out of order, count a survey twice in a round or reach a round that hasn't been drawn, or if it was chosen in a survey's last round from a category that it wasn't open in. So is one whose record of the rounds that were sat out doesn't fit its spells or its count of rounds, or in which a request names a survey with a stretch. So is one with more than 10^15 rounds, or a member that's been chosen more often than that. Damage that leaves a possible office isn't noticed.
- Requests that name an unknown survey, have one follow twice or go around in a circle are refused. So is ending a survey that a request names.
