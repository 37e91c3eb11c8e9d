# Notes

## Open questions about the spec
- **Is a fixed size per category, or for the whole population?** Taken as per category, as in a stratified survey. To sample the whole population at once, put everyone in one category.
- **What if two members are given the same position?** Both are accepted, since short random numbers collide in any large register. The one with the lower id comes first.
- **Does every survey run in every round?** Yes. To rest one, give it a size of 0.

## Rules that must always hold
1. A member's position never changes, even if it closes, reopens or changes category.
2. Surveys with disjoint arcs never share a member in that round.
3. A fixed-size sample has exactly that many different members, or everyone if there are too few.
4. Surveys that are kept apart share nobody while they fit. When they don't, they overlap no more than they must, and the round says so.
5. Only open members are chosen, and only in their current category.
6. The lists of who entered and left, and each member's history, agree with the samples that were drawn.
7. A call that's refused changes nothing.
