# Reviews

## 2027-01-07, of commit 62d41b4
**No bug was found.** All of this went through a separate program that added the package:
- 10,000 random histories of 14 rounds matched a new model in Python, in every sample, arc, shortfall, cause, report, spill and count of times chosen. They mixed minimums with ties, chains of requests, stretches, rounds sat out, and saving and reading.
- 5,900 saved offices with one name or value replaced were each refused, or else drew and saved again without a panic.
- Odd ids and names (empty, quotes, NUL, emoji, 2 MB) were saved and read back. Empty requests, floats at the edges and README.md's examples all worked.
- A round of six surveys over a million members took 0.4 s in 200 categories, 1.3 s in 50,000, and 3.3 s with everyone tied. Five million members (a 1 GB save), 300 surveys and 1,000 rounds each took seconds too.

### For the owner to decide
Each of these was seen, and follows the written rules, but could hurt an office. The ten shops are A at 0.05, B at 0.15, and so on to J at 0.95.

README.md doesn't make the first three plain:
1. **A small rate that's kept apart behind a minimum never reaches many members.** Give sales and wages a rate of 0.05 and `:replace(0.25)`, and keep wages apart behind sales. In 400 rounds, wages reaches all of 20 members. Give sales a minimum of 3, and wages never takes 39% of them on average, so the rest bear its whole burden. Of the ten shops, it then takes nobody in any round. A leader with a size of 3 does much the same (42%). README.md warns of a follower that's shorter than its leader's step, but with 20 members this one is longer.
2. **In a stretch, a minimum can stop `:replace` from rotating.** Take 15 members, six of them in a stretch of 0.2, and a rate of 0.05 with a minimum of 3 and `:replace(1)`. The step is just the stretch's length, so the same three were taken in all of 100 rounds, and nothing was reported. README.md advises a longer stretch, but gives this danger only for `:shift`.
3. **With a minimum, `:replace` can fall further short than README.md's table shows.** This bears on the open question in NOTES.md. With a rate of 0.05 and a minimum of 3, `:replace(0.25)` renews 19% in a category of 4. In one of 20 it renews 8%, if it's kept apart behind the same rate with no minimum. On its own, with a minimum of 2 out of 20, `:replace(1)` renews 76%, and never reaches a fifth of the members.

README.md or NOTES.md gives the rest:

4. **Surveys that no request ties together can overlap with no report.** Rates of 0.1 that start at 0 and at 0.1 are disjoint, but share shop B once the first has a minimum of 3. And `:apart(["a", "b"])` with `:apart(["a", "c"])` gives b and c the very same sample, if their targets are the same.
5. **A follower's rate may not be its members' chance, and its stratum doesn't say so.** A rate of 0.2 that overlaps by 0.5 the second of two surveys that are kept apart, each a rate of 0.05 with a minimum of 4, takes 4.9 of 20. Weighting by the rate would be 22% too high.
6. **Tied members aren't treated alike.** Of three at one position, a size of 1 took the lowest id in all of 40 rounds.
7. **A saved office whose position was changed from 0.05 to 0.55 is accepted,** so the member moves with no warning.
8. **A new survey with an ended one's name inherits its last sample,** if no round came between. Its first round listed A as leaving, though it had never chosen A.

## 2027-01-07, of commit 8ab9076
**No bug was found.** The code is as it was for the review above, so this one tried other things, again through a separate program:
- **Earlier versions.** Commits f1674d5, e066357, 4223307 and f2581a7 were built, and each saved 1,000 random offices, which all open today. Today's answers match theirs, both from the start and after reading those saves. For the first two, only the 500 histories with no requests were compared, since the rules for requests have changed.
- **Changes that shouldn't matter,** in 2,000 random histories: turning the whole circle, reversing the order of the first arrivals, and rewriting a save with Python's JSON library and a byte-order mark. None changed a sample, a cause or a report. Sorting the save's names only reordered the surveys, the members and their spells.
- **Saves with parts missing.** Two saves were refused wherever they were cut, as were a save given twice and one with an id twice. Of 11,235 with one field or item removed, each was refused, or else drew, saved and read back.
- **Long lives.** A million members in six surveys ran for 240 rounds at under a second each, and the 1.5 GB save read back. So did one of 4.6 GB. Two surveys that took turns for 4,000 rounds, 3,000 surveys that each ran once, a chain of 2,000 surveys, and a size and a minimum of 2^56 all worked.
- **Misuse.** The compiler stops a caller from changing a position or the requests directly, or reading an office without `from_json`.

### For the owner to decide
Each of these was seen, and follows the written rules, but could hurt an office. The numbers carry on from the list above, and the ten shops are the same.

9. **Under `:replace`, a new name for a category sends its rotation back to the beginning.** With a start of 0, a rate of 0.4 and `:replace(0.25)`, round 5 has EFGH. Change all ten shops to the category "retail", and round 6 has BCDE and not FGHI. So three quarters of the sample is new, and B, C and D are back just after their turns. A revision of industry codes would do this to a whole register. NOTES.md gives the rule for a new category, but README.md doesn't warn of it. `:shift(0.1)` gives FGHI.
10. **A follower that's due less often than its leader may never rotate.** A quarterly survey has a start of 0, a rate of 0.2 and `:shift(0.25)`. A yearly one, with a rate of 0.3 and `:replace(0.25)`, is kept apart behind it and is due in every fourth round. It took CDE in all of ten years, and nothing was reported. README.md advises listing the most frequent first, and only warns of a follower that's shorter than its leader's step, which this one isn't.
11. **A fixed size spreads the burden unevenly.** Take 100 members at random positions, and `:replace(0.25)` for 100 rounds, which is one turn of the circle. A rate of 0.04 chooses everyone exactly 4 times. With a size of 4, the most burdened member is chosen 10 times on average over 500 offices, and up to 16, and the least burdened 0.7 times. README.md's equal chances are over the random positions, and it doesn't say that a member's own burden can be this far off.
12. **Closing only the members that a survey found to be gone biases its next round.** Of 20,000 members, 15,928 were still trading. With a rate of 0.1 and `:replace(0.25)`, and weighting by population over size, round 1 estimated 15,909. After the others in that sample were closed, round 2 estimated 18,475, which is 16% too high. That comes with permanent random numbers, but README.md doesn't say that closures should come from a source other than the samples.
13. **A survey can change another's sample with no request between them.** A survey has a start of 0, a rate of 0.2 and `:replace(0.5)`. Draw five rounds, and then add the ten shops. Round 6 has BC, but it has FG if another survey's design had an exception for shops all along, since that gave the empty category a stratum.
14. **README.md's "draw once before you drop its requests", for an older office, needs the followers to be due.** Read tests/saved_with_real_starts.json, draw sales alone, drop the request and draw. Wages starts at its old, biased 0.200000000001. It starts at 0.4 if the first draw was of both.
