# rotation

A Stet package for an office that runs several recurring surveys of a changing population. Each member has one permanent random position on a circle, and each survey takes the members on an arc that moves a little every round. So a sample has continuity, and everyone's turn comes to an end.

Add it with `stet add DIR stats/rotation`, where DIR is this folder.

```stet
import stats/rotation { Design, Office }

fn main() {
  var office = Office.new()
  office.add_member("baker", position: 0.12, category: "shops")
  office.add_member("grocer", position: 0.31, category: "shops")
  office.add_member("florist", position: 0.58, category: "shops")
  office.add_member("tailor", position: 0.87, category: "shops")

  office.add_survey("sales", start: 0, design: Design { per_category: :size(2), rotation: :shift(0.25) })
  office.add_survey("wages", start: 0, design: Design { per_category: :size(2), rotation: :shift(0.25) })
  office.coordinate([:apart(["sales", "wages"])])

  first = office.draw()
  Console.print(first.samples["sales"].members().join(" "))  // baker grocer
  Console.print(first.samples["wages"].members().join(" "))  // florist tailor

  office.close_member("tailor")
  second = office.draw()
  Console.print(second.samples["sales"].entered[0].id)            // florist
  Console.print(second.samples["sales"].left[0].id)               // baker
  Console.print(second.unavoidable_overlaps[0].shared.join(" "))  // grocer
  Console.print("{office.members()["grocer"].times_chosen()}")    // 3
}
```

demo/main.stet runs three surveys of 1,000 businesses for eight rounds, and then a monthly and a yearly one.

## The calls
| To | Call on an `Office` |
|-|-|
| Follow the population | `add_member`, `close_member`, `reopen_member`, `change_category` |
| Set up surveys | `add_survey`, `redesign_survey`, `move_survey`, `end_survey`, `designs` |
| Ask for more or less overlap | `coordinate`, which replaces all earlier requests |
| Draw the next round of every survey | `draw` |
| Draw only the surveys that are due | `draw_only` |
| See anyone's history | `members()[id].history` and `times_chosen()` |
| Carry on another day | `to_json`, and `Office.from_json` |

A call that's refused fails with a `Refusal`, or for `draw_only` a `DrawRefusal`.

**Positions** are yours to supply, uniformly at random from 0 up to 1. They and the rates are exact decimals with twelve places. `rotation.position_from_float` converts a float.

**Closures and changes of category should come from a source other than the samples.** Most of a sample is in the next one too, so correcting only its members biases that round: with a rate of 0.1 and `:replace(0.25)`, where a fifth of 20,000 members had gone, the next estimate of those still trading was about 15% too high.

**A `Design`** has a target `per_category`, and `exceptions` for categories that need another. `:rate(0.1)` takes everyone on a tenth of the circle, and `:size(30)` takes the next 30 members of each category. To sample the whole population at once, put everyone in one category.

A design's `rotation` sets the overlap between rounds. `:shift(0.02)` moves the arcs by that much of the circle, and `:replace(0.25)` moves each by a quarter of its expected length, so that about a quarter of the sample is new. A fixed size's real length varies, so a large step doesn't reach everyone. With `:replace(1)`, a size of 4 out of 100 keeps about a fifth of its sample, and passes over a fifth of the members on each turn of the circle. With `:replace(0.25)` it passes over fewer than 1 in 100.

**A `Request`** ties surveys together, in each category:
- `:apart(["a", "b", "c"])` lays their arcs end to end. List all that have to be apart from each other in one request.
- `:overlap(leader: "a", follower: "b", share: 0.5)` draws half of b's sample from a's. With a share of 1, the smaller sample is inside the larger.

The first survey leads. **The others move at the leader's pace, and not by their own rotation,** or they would drift out of place. So a follower that's much smaller than its leader is renewed much faster. To keep surveys apart at their own paces, give them stretches instead. If a follower is shorter than the leader's step, it passes members over, and can keep returning to the same few. A survey can lead in any number of requests, and follow in one.

**A small rate that's kept apart behind a minimum or a size never reaches many members,** even where it's longer than its leader's step. A rate of 0.05, behind the same rate with a minimum of 3, never took 39% of 20 members on average in 400 rounds of `:replace(0.25)`.

Where a survey takes all of a category or none of it, it leads nobody. There the next in an `:apart` list leads, and an `:overlap` follower moves by its own rotation. So give every follower a rotation that suits it.

**A `Round`** has a `Sample` for each survey, with its `members()`, and those who `entered` and `left`, each with a cause. Its `strata` give each category's population, arc, chosen members and `shortfall()`. `unavoidable_overlaps` lists each request and category where the rates add up to more than 1, or the samples to more than the population, with the excess and who bears it. It also lists any `:overlap` with a share of 0 whose surveys had to share a member. Such a report's `is_unavoidable()` can be false, where a split tie has left members out of both samples, so go by the list. `overlaps(["a", "b"])` gives the same figures for any surveys.

A round of six surveys over a million members takes about a second.

## A rate with a minimum
A rate of 0.05 often takes nobody from a category of 20. This survey takes at least 3 from each category that has that many:

```stet
office.add_survey("stocks", start: 0, design: Design {
  per_category: :rate(0.05),
  minimum: 3,
  rotation: :replace(0.25),
})

for stratum in office.draw().samples["stocks"].strata {
  if stratum.minimum_applied { Console.print("{stratum.category} needed the minimum") }
}
```

The `minimum` is 0 unless it's given. It holds in every category whose target is a rate above 0, including exceptions. Fixed sizes and rates of 0 ignore it.

If the rate's arc holds at least the minimum, the survey takes just those members. Otherwise it takes a fixed size of the minimum in that round, from the same start, or from where its request would place that size. A category with no more members than the minimum is always taken whole by that size, with any `shortfall()`.

Where that happens, the stratum's `minimum_applied` is true and its `target` is the size. What this page says of a fixed size's arc, stretch, requests and reports then holds for it, so its rate adds nothing to an `excess_rate`. The design keeps its rate, which is tried afresh in each round.

**A rate with a minimum can take more than the rate, so weight each of its strata by its population over its size,** which is `population` over `seats.size`. Do that even where the minimum didn't apply.

`:replace` steps by its share of the rate, or of the minimum over the population if that's more, whether or not the minimum applied. Where those two are close, the sample is on average larger than either, so somewhat less than the share is new. These are for `:replace(0.25)` in a category of 20:

| A rate of | with a minimum of | renews on average |
|-|-|-|
| 0.05 | 3 | 25% |
| 0.05 | 2 | 24% |
| 0.05 | 1 | 18% |
| 0.2 | 4 | 21% |
| 0.4 | 4 | 25% |

## Calendars and stretches
Here a monthly survey keeps 90% of its sample from month to month, a yearly one keeps 75% from year to year, and nobody is ever in both. `Stretch` is imported as `Design` is.

```stet
office.add_survey("monthly", start: 0, design: Design {
  per_category: :rate(0.1),
  rotation: :replace(0.1),
  stretch: Stretch { start: 0, length: 0.4 },
})

office.add_survey("yearly", start: 0.4, design: Design {
  per_category: :rate(0.2),
  rotation: :replace(0.25),
  stretch: Stretch { start: 0.4, length: 0.6 },
})

for month in 0..36 {
  round = office.draw_only(if month % 12 == 0 { ["monthly", "yearly"] } else { ["monthly"] })
  for spill in round.spills() { Console.print("{spill.survey} is short of room in {spill.category}") }
}
```

**A survey that isn't due sits the round out.** It has no sample in that round, and its arcs stand still. When it's next due it takes one step, and who entered and left, and why, is judged as if those rounds had never been drawn. A name that's given twice counts once, and an empty list still counts as a round.

A `Spell` runs on through such rounds, and lists them in `sat_out`. So use its `rounds()` for those that chose the member, and not every round from its first to its last. `times_chosen()` counts only those.

A draw is refused if it names an unknown survey, or a follower without its leader. In an `:apart` list a survey needs all those before it, so list the most frequent first. Requests are applied and reported among the surveys that are due.

**A follower that's due less often than its leader may never rotate,** since it moves by all of its leader's steps in between, which may make whole turns, as four quarters of `:shift(0.25)` do for a yearly follower. Nothing reports this, and giving the surveys stretches in place of the request avoids it.

**A survey with a `stretch` goes round that part of the circle,** in every category. A stretch includes its start, has a length above 0 and up to 1, and may cross 0. Steps are as long as they'd be without it, and steps and arcs that reach its end carry on from its start. If the place that a survey would begin at or step from is outside its stretch, it begins at the stretch's start, with no step. Otherwise it carries on from where it is when a stretch is given, changed or removed.

If the stretch is too short for a rate, or has too few members for a size, the arc goes once round it and then on from its end. A round's `spills()` lists each survey and category that took members from outside, and who they are. Surveys whose stretches don't overlap share nobody else, in one round or across any two.

A stratum's `arc` has its `start`, its total `length`, and the `pieces()` of the circle that it really covers, which `contains` and `is_disjoint_from` go by. Members are in order along it, with ties by id.

Stretches may overlap. But no request can name a survey that has one, so `coordinate` and `redesign_survey` refuse that with `:survey_in_request`.

**To choose stretches,** lay them side by side, and share out the circle in proportion to each survey's largest rate, counting a size or a minimum as that number over its category's population. Each should be well above that rate, since the rate over the length is the share of the survey's rounds that a member of the stretch spends in its sample. Above, that's a quarter of the months and a third of the years. To lengthen the rest between turns, lengthen the stretch. Keep a `:shift` well below the stretch's length, since a step of exactly that length leaves the arc where it was.

**A small category may have too few members in a stretch to rotate.** Of 20 members, a stretch of 0.2 holds 4 on average, and often fewer. A size of 4 then takes all of them every time, and makes up any lack with the same few just past the stretch's end, who may be in the next survey's stretch. If there are exactly enough, nothing is listed, but the sample still never changes. Give such a category a smaller size, or the survey a longer stretch.

## When a survey stops following
A survey stops following in a category when its request is dropped or replaced, when its leader comes to take all or nothing, or when it comes to do so itself in an `:apart` list. Unless something else now places it, it carries on by one step of its own rotation from its last *even start* there. That's where its arc would have begun if every fixed size in its chain of requests, including its own, were a rate of the size over that round's population. A rate with a minimum counts as it does for `:replace`, whether or not the minimum applied. So the members' positions never steer a survey that follows nobody. While a survey follows, it's placed against its leader's real arc, and a `Round` always reports the real arcs.

**That keeps the chances equal, and costs some continuity in that one round.** Where a fixed size had a part in placing the arc, it jumps from its real start to its even one. That can replace some or all of the sample, on top of its rotation, and the surveys that still follow it jump too. A small follower of a large fixed size loses most:

| A survey with `:shift(0)` and a size of | that was kept apart behind | in a category of | keeps on average |
|-|-|-|-|
| 100 | a size of 100 | 1,000 | 92% |
| 4 | a size of 4 | 20 | 65% |
| 10 | a size of 500 | 1,000 | 25% |

A minimum can cause the same jump if it applied, or if the minimum over the population is more than the rate. Where no fixed size or minimum had a part, not even its own, the two starts are the same and nothing is lost.

An office that was saved before this package had even starts still opens, and the starts that it holds count as even starts until its next draw. So draw once before you drop its requests. If a survey carries on from one of those old starts, and a fixed size placed it, the bias stays and the chances aren't equal until you call `move_survey`.

## New and empty categories
In each round that a survey is due, its arcs move on alike in every category that has no open member, whether a design names it, it has been emptied or it's yet to be used. So in a new office whose designs are all rates, with no minimums or exceptions, a member's category makes no difference to whether it's chosen, and new industry codes leave the samples as they would have been. And a survey's design never changes who's chosen by another that no requests have ever tied to it.

Stretches and requests apply in an empty category too. A size or a minimum takes all of it, and so leads nobody there. For its `:replace` steps and even starts, a rate counts as just that rate, whatever its minimum, and a fixed size counts as 0.

**A new category can still be out of step with an old one where a size, a minimum or an exception set either's pace or place.** Members who move to it can then be chosen again just after their turn. For example, a fixed size under `:replace` stands still until a category has members, so it begins one step on from the survey's start. A new category can also be out of step in an older office, which was saved before arcs moved this way and carries on from the starts that it holds.

`move_survey` brings a survey's categories together again, at the start that you give it. For a survey that follows another, move its leader too.

## A member's chance
With uniformly random positions that all differ, a category's open members have the same chance of being in a survey, whenever they arrived and whatever requests have come and gone. That holds with stretches too, since it's a matter of chance which members sit in one, and with minimums. For a rate with no minimum, that chance is the rate, as long as no fixed size or minimum is placing its arc, as when it follows nobody. It's also the rate in an `:apart` list that has room to spare, if no fixed size or minimum is placing the list's leader.

**Otherwise a rate's expected size can be too high or too low in each category, by about one member, or more in a long chain of requests,** since its arc has been placed by where members happen to sit. That matters where a stratum is small, so weight a stratum by its population over its size, and not by its rate. These are for 20 members, where a rate of 0.2 should take 4:

| A rate of 0.2 that | Takes on average |
|-|-|
| overlaps by 0.5 the second of two sizes of 4 that are kept apart | 4.9 |
| does the same with a share of 0 | 4.4 |
| is kept apart from a size of 4, which overlaps a third survey by 0 | 3.0 |
| is kept apart from a size of 18, so that they often don't fit | 3.2 |
| ends a chain of five surveys, three of them sizes of 4 | 2.4 |

test/chances.stet lists the biased layouts of up to three surveys.

**Members at the same position go by id, so a fixed size favors the lower ids,** and may never reach the rest. No weight for a whole stratum corrects that, so use all twelve places, and extend short random numbers with more random digits before you add them.

## What's proved
These rules hold for every call that returns. The proofs don't say that a call can't panic, and they leave out two jobs that are only tested:
- **Placing the arcs.** That includes where an arc starts, how far it rotates and which way it goes round a stretch. So nothing is proved about a member's chance, or about the share that `:replace` or `:overlap` gives.
- **Saving and reading.** It isn't proved that `to_json` and `from_json` keep the positions, the histories or anything else.

**The samples** that `draw` and `draw_only` return:
- The surveys that are due have a sample, and no others do. Each has exactly one stratum for each category that has an open member, and its `population` is the number of those members.
- A stratum has its design's target, unless `minimum_applied` is true. Then its target is a size of the minimum, and the rules here treat it as a fixed size, and not as a rate.
- Everyone in a stratum is an open member of that category, lies on the arc that's reported, and is listed once.
- A fixed size is exact, or takes everyone if there are too few.
- A rate has an arc of that length, and takes every open member on it. The proof leaves out members at the arc's very start, where a tie may have been split.
- A design's rate above 0 takes at least its minimum, or everyone if there are too few. Where the minimum applied, it takes no more than that.
- A minimum only applies if both it and the rate are above 0, and never to a fixed size. It then always applies in a category with no more members than the minimum. In a larger category, it's only tested that a rate whose arc holds enough is left alone.
- A survey takes nobody from outside its design's stretch until it has all of the category's open members inside. A rate also has to be more than the stretch's length to go outside. `spills()` lists exactly those who were taken from outside, by survey and category.

**Overlap,** among the surveys that are due:
- Surveys with disjoint arcs share no member. An arc's `pieces()` cover exactly what it contains, and don't overlap.
- In each category, the surveys of an `:apart` request share no member if they fit. They fit if their samples add up to no more than the population, or if they're all rates, with no minimum applied, that add up to no more than 1.
- If their samples add up to more than the population, every open member is in one of them, so there are no more repeats than there must be.
- `unavoidable_overlaps` lists a request and a category exactly when the rates add up to more than 1, the samples add up to more than the population, or an `:overlap` with a share of 0 shares a member. Its `excess_rate`, `unavoidable_repeats` and `shared` members are right.

**From round to round:**
- No call changes a member's position, or forgets a member.
- A draw adds its samples to the histories, and nothing else changes their record of which survey chose whom in which round. A spell's `rounds()` agrees with that record.
- Those who entered and left are exactly the difference between a sample and the one that's recorded for the last round that its survey didn't sit out.
- A survey that sits a round out keeps its design, and its arcs stand still.
- A survey that's due, and follows in no request, takes its own next step in every category that has no open member, whatever the other designs are. How far that step goes, and how followers move there, is only tested.

**Changes and refusals:**
- A call that's refused changes nothing.
- A call about one member or survey is refused exactly when it adds one that exists, changes one that doesn't, or would end or give a stretch to a survey that a request names. Otherwise the member or survey is added, closed, reopened, ended, or given its new category or design, as was asked. That `move_survey` moves the arcs is only tested.
- `draw_only` is refused exactly when it names an unknown survey, or a follower without all the surveys before it in its request.
- Only `coordinate` changes the requests. They're then the ones that it was given, perhaps in another order. Which requests it refuses is only tested.
- No request ever names a survey that has a stretch.

## What's only tested
In each round of 1,200 random histories that are full of ties, in which members and surveys come and go. In 900 of them surveys sit rounds out, in 600 of those they have stretches, and in 300 of those minimums too:
- Where each arc starts: how it moves, in a stretch or an empty category too, which survey leads, where one carries on from when it stops following, and that `:apart` leaves no gaps. Where a fixed-size arc ends, that it passes nobody over, how ties are split, and who's taken at an arc's very start.
- That a survey which follows nobody starts at the same place when the members sit elsewhere.
- That a survey which no request places gets the same samples, entries, leavers and causes in an office that never draws the rounds that it sits out.
- That in a category with more members than the minimum, it only applies if the rate's arc holds too few.
- The share that an `:overlap` request gives.
- A report's `repeats`, and that it's listed once.
- The causes of entering and leaving, each spell's category, that a spell runs on through rounds that are sat out, `times_chosen()`, and the order of the lists, including an arc's members and pieces.
- That a call changes no state, category or design beyond what it was asked to, that `designs()` returns the designs, and which requests `coordinate` refuses.
- That an empty category which a design names has a stratum.
- That a saved office reads back, and carries on as the original would.

By running other random histories in two offices, 600 for each rule: that with plain rates a member's category makes no difference, and that a design never changes who's chosen by a survey that no request has tied to it.

By worked examples, as most of those are too: `shortfall()`, `overlaps`, `position_from_float`, that a damaged office is refused, and that an older one carries on.

By measuring: each member's chance, over 10,000 offices of 20 members, in every chain of up to three surveys, with and without arrivals, after its requests are dropped, in stretches, and in the other layouts above. With a minimum, it's measured for surveys that follow nobody, or have just stopped. No limit on the bias is proved. The shares that a survey keeps when it stops following are measured too, as are those of a monthly, a quarterly and a yearly survey in stretches, and those that `:replace` renews with a minimum. So are the share that a small follower never reaches, and the bias from closing only a sample's members.

## What's checked at run time
`from_json` checks the requests, the stretches, the histories, the rounds that were sat out and the counts that it reads. It can't notice damage that leaves a possible office, such as a changed position. A `Stretch` with a length of 0, or an `Arc` that starts outside its stretch, can't be built: the compiler refuses it where it can tell, and otherwise it panics. Lookups and arithmetic that only a bug could break are checked on every call.
