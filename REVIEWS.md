# Reviews

## 2027-01-07, of commit 62d41b4
**No bug was found.** All of this went through a separate program that added the package:
- 10,000 random histories of 14 rounds matched a new model in Python, in every sample, arc, shortfall, cause, report, spill and count of times chosen. They mixed minimums with ties, chains of requests, stretches, rounds sat out, and saving and reading.
- 5,900 saved offices with one name or value replaced were each refused, or else drew and saved again without a panic.
- Odd ids and names (empty, quotes, NUL, emoji, 2 MB) were saved and read back. Empty requests, floats at the edges and README.md's examples all worked.
- A round of six surveys over a million members took 0.4 s in 200 categories, 1.3 s in 50,000, and 3.3 s with everyone tied. Five million members (a 1 GB save), 300 surveys and 1,000 rounds each took seconds too.

### For the owner to decide
Each of these was seen, and follows the written rules, but could hurt an office. The ten shops are A at 0.05, B at 0.15, and so on to J at 0.95.

README.md doesn't make the first three plain:
1. **A small rate that's kept apart behind a minimum never reaches many members.** Give sales and wages a rate of 0.05 and `:replace(0.25)`, and keep wages apart behind sales. In 400 rounds, wages reaches all of 20 members. Give sales a minimum of 3, and wages never takes 39% of them on average, so the rest bear its whole burden. Of the ten shops, it then takes nobody in any round. A leader with a size of 3 does much the same (42%). README.md warns of a follower that's shorter than its leader's step, but with 20 members this one is longer.
2. **In a stretch, a minimum can stop `:replace` from rotating.** Take 15 members, six of them in a stretch of 0.2, and a rate of 0.05 with a minimum of 3 and `:replace(1)`. The step is just the stretch's length, so the same three were taken in all of 100 rounds, and nothing was reported. README.md advises a longer stretch, but gives this danger only for `:shift`.
3. **With a minimum, `:replace` can fall further short than README.md's table shows.** This bears on the open question in NOTES.md. With a rate of 0.05 and a minimum of 3, `:replace(0.25)` renews 19% in a category of 4. In one of 20 it renews 8%, if it's kept apart behind the same rate with no minimum. On its own, with a minimum of 2 out of 20, `:replace(1)` renews 76%, and never reaches a fifth of the members.

README.md or NOTES.md gives the rest:

4. **Surveys that no request ties together can overlap with no report.** Rates of 0.1 that start at 0 and at 0.1 are disjoint, but share shop B once the first has a minimum of 3. And `:apart(["a", "b"])` with `:apart(["a", "c"])` gives b and c the very same sample, if their targets are the same.
5. **A follower's rate may not be its members' chance, and its stratum doesn't say so.** A rate of 0.2 that overlaps by 0.5 the second of two surveys that are kept apart, each a rate of 0.05 with a minimum of 4, takes 4.9 of 20. Weighting by the rate would be 22% too high.
6. **Tied members aren't treated alike.** Of three at one position, a size of 1 took the lowest id in all of 40 rounds.
7. **A saved office whose position was changed from 0.05 to 0.55 is accepted,** so the member moves with no warning.
8. **A new survey with an ended one's name inherits its last sample,** if no round came between. Its first round listed A as leaving, though it had never chosen A.
