# rotation

This Stet package draws the samples for an office that runs several recurring surveys of a changing population. It controls how much the samples overlap, between rounds and between surveys, and spreads the burden of being chosen.

Each member has one permanent random position on a circle. Each survey takes the members on an arc of that circle, and the arc moves a little in every round, so everyone's turn comes to an end.

The main rules about samples, overlap and histories are [proved](#whats-proved), while placing the arcs and saving are [only tested](#whats-only-tested). Read [Limits](#limits) before you design a real survey.

## Draw a round, save the office and carry on
Make a program and add the package to it, where DIR is the full path of this folder.

```sh
stet new office tool empty
cd office
stet add DIR stats/rotation
```

Put this in src/main.stet. Each example on this page is a whole program, and is followed by what it prints.

```stet
import io
import stats/rotation { Design, Office, Round }

fn main() {
  set_up_and_draw()
  carry_on()  // A real office would run this on another day.
}

fn set_up_and_draw() {
  var office = Office.new()
  office.add_member("baker", position: 0.12, category: "shops")
  office.add_member("grocer", position: 0.31, category: "shops")
  office.add_member("florist", position: 0.58, category: "shops")
  office.add_member("tailor", position: 0.87, category: "shops")

  // Each survey takes two shops, and moves by a quarter of the circle.
  design = Design { per_category: :size(2), rotation: :shift(0.25) }
  office.add_survey("sales", start: 0, design: design)
  office.add_survey("wages", start: 0, design: design)
  office.coordinate([:apart(["sales", "wages"])])

  print_round(office.draw())
  io.save("office.json", office.to_json())
}

fn carry_on() {
  var office = Office.from_json(io.read("office.json"))
  office.close_member("tailor")
  office.add_member("cooper", position: 0.74, category: "shops")

  print_round(office.draw())
  Console.print("The grocer has been chosen {office.members()["grocer"].times_chosen()} times.")
  io.save("office.json", office.to_json())
}

fn print_round(round: Round) {
  for survey, sample in round.samples {
    Console.print("Round {round.number} of {survey} has {sample.members().join(" and ")}.")
    for change in sample.left { Console.print("  {change.id} left: {change.cause.name}") }
  }
}
```

Run `stet needs --fix`, which lets the program use office.json, and then `stet run`.

```text
Round 1 of sales has baker and grocer.
Round 1 of wages has florist and tailor.
Round 2 of sales has grocer and florist.
  baker left: arc_changed
Round 2 of wages has cooper and baker.
  florist left: arc_changed
  tailor left: closed
The grocer has been chosen 2 times.
```

For a larger example, demo/main.stet runs three surveys of 1,000 businesses, and then a monthly and a yearly one. A round of six surveys over a million members takes about a second.

## The basics
| To | Call on an `Office` |
|-|-|
| Follow the population | `add_member`, `close_member`, `reopen_member`, `change_category` |
| Set up surveys | `add_survey`, `redesign_survey`, `move_survey`, `end_survey`, `designs` |
| Ask for more or less overlap | `coordinate`, which replaces all earlier requests |
| Draw the next round of every survey | `draw` |
| Draw only the surveys that are due | `draw_only` |
| See anyone's history | `members()[id].history` and `times_chosen()` |
| Carry on another day | `to_json`, and `Office.from_json` |

A call that's refused fails with a `Refusal`, or for `draw_only` a `DrawRefusal`.

**You supply each position,** uniformly at random from 0 up to 1. Positions and rates are exact decimals with twelve places, and `rotation.position_from_float` converts a float.

**A `Design` says what a survey takes.** It has a target `per_category`, and `exceptions` for the categories that need another. `:rate(0.1)` takes everyone on a tenth of the circle, and `:size(30)` takes the next 30 members. To sample the whole population at once, put everyone in one category.

**Its `rotation` sets the overlap between rounds.** `:shift(0.02)` moves the arcs by that much of the circle. `:replace(0.25)` moves each by a quarter of its expected length, so that about a quarter of the sample is new. Arcs move on in empty categories too.

**A `Request` ties surveys together** in each category, in one of two ways.
- `:apart(["a", "b", "c"])` lays their arcs end to end.
- `:overlap(leader: "a", follower: "b", share: 0.5)` draws half of b's sample from a's. With a share of 1, the smaller sample is inside the larger.

The first survey leads, and the others follow at its pace, and not by their own rotation. A survey can lead in any number of requests, and follow in one. Where it takes all of a category or none of it, it leads nobody. There the next in an `:apart` list leads, and an `:overlap` follower moves by its own rotation, so give every follower a rotation that suits it.

**A `Round` has a `Sample` for each survey,** with its `members()`, and those who `entered` and `left`, each with a cause. Its `strata` give each category's population, arc, chosen members and `shortfall()`.

**A round's `unavoidable_overlaps` says where a request couldn't be met.** Each report names the category, and gives the excess and who bears it. `overlaps(["a", "b"])` gives the same figures for any surveys.

[NOTES.md](NOTES.md) has the finer rules, such as exactly where an arc starts and ends.

## A rate with a minimum
A low rate often takes nobody from a small category. This survey takes at least 3 from each category that has that many. Here and below, the positions are evenly spaced only to keep the examples short.

```stet
import stats/rotation { Design, Fraction, Office }

fn main() {
  var office = Office.new()
  for n in 0..100 { office.add_member("shop {n}", Fraction(0.01) * n, "shops") }
  for n in 0..20 { office.add_member("mill {n}", Fraction(0.05) * n, "mills") }

  office.add_survey("stocks", start: 0, design: Design {
    per_category: :rate(0.05),
    minimum: 3,
    rotation: :replace(0.25),
  })

  for stratum in office.draw().samples["stocks"].strata {
    reason = if stratum.minimum_applied { "minimum" } else { "rate" }
    Console.print("The {reason} took {stratum.seats.size} {stratum.category}.")
  }
}
```

```text
The minimum took 3 mills.
The rate took 5 shops.
```

The `minimum` is 0 unless it's given, and fixed sizes and rates of 0 ignore it. In any round where a rate's arc holds too few, the survey takes a fixed size of the minimum instead, and the stratum's `minimum_applied` is true.

## Calendars and stretches
Here a monthly survey keeps 90% of its sample from month to month, a yearly one keeps 75% from year to year, and nobody is ever in both.

```stet
import stats/rotation { Design, Fraction, Office, Stretch }

fn main() {
  var office = Office.new()
  for n in 0..1000 { office.add_member("shop {n}", Fraction(0.001) * n, "shops") }

  office.add_survey("monthly", start: 0, design: Design {
    per_category: :rate(0.1),
    rotation: :replace(0.1),
    stretch: Stretch { start: 0, length: 0.4 },
  })

  office.add_survey("yearly", start: 0.4, design: Design {
    per_category: :rate(0.2),
    rotation: :replace(0.25),
    stretch: Stretch { start: 0.4, length: 0.6 },
  })

  for month in 0..=12 {
    round = office.draw_only(if month % 12 == 0 { ["monthly", "yearly"] } else { ["monthly"] })
    for spill in round.spills() { Console.print("{spill.survey} lacks room in {spill.category}.") }
    if month < 12 { continue }
    for survey, sample in round.samples {
      Console.print("Of {sample.members().size} in {survey}, {sample.entered.size} are new.")
    }
  }
}
```

```text
Of 100 in monthly, 10 are new.
Of 200 in yearly, 50 are new.
```

**A survey that isn't due sits the round out.** It has no sample in that round, and its arcs stand still. When it's next due it takes one step, and who entered and left, and why, is judged as if those rounds had never been drawn. A `Spell` in a member's history runs on through such rounds and lists them in `sat_out`, so use its `rounds()` for those that chose the member. `times_chosen()` counts only those.

A draw is refused if it names an unknown survey, or a follower without its leader. In an `:apart` list a survey needs all those before it, so list the most frequent first.

**A survey with a `stretch` goes round only that part of the circle,** in every category. That keeps surveys apart at their own paces. If the stretch is too short for a rate, or has too few members for a size, the arc goes once round it and then on from its end, and the round's `spills()` lists who was taken from outside. Surveys whose stretches don't overlap share nobody else, in one round or across any two.

Stretches may overlap. A request can't name a survey that has one, which `coordinate` and `redesign_survey` refuse with `:survey_in_request`.

**To choose stretches,** lay them side by side, and share out the circle in proportion to each survey's largest rate, counting a size or a minimum as that number over its category's population. Make each well above that rate, since the rate over the length is the share of the survey's rounds that a member of the stretch spends in its sample. Above, that's a quarter of the months and a third of the years. A longer stretch gives a longer rest between turns.

## Limits
tests/readme.tests has the tests behind these warnings and figures, under the same headings.

### Estimates
With uniformly random positions that all differ, a category's open members have the same chance of being in a survey, whenever they arrived and whatever requests have come and gone. That holds with stretches and minimums too. For a rate with no minimum, that chance is the rate if no fixed size or minimum is placing its arc, as when it follows nobody. It's also the rate in an `:apart` list that has room to spare, if no fixed size or minimum is placing the list's leader.

**Otherwise, weight a stratum by its `population` over its `seats.size`, and not by its rate.** A rate with a minimum can take more than the rate, so always weight it that way, even where the minimum didn't apply. A rate whose arc is placed by where members happen to sit can take too many or too few in each category, by about one member, or more in a long chain of requests. Of 20 members, a rate of 0.2 should take 4:

| A rate of 0.2 that | Takes on average |
|-|-|
| overlaps by 0.5 the second of two sizes of 4 that are kept apart | 4.9 |
| does the same with a share of 0 | 4.4 |
| is kept apart from a size of 4, which overlaps a third survey by 0 | 3.0 |
| is kept apart from a size of 18, so that they often don't fit | 3.2 |
| ends a chain of five surveys, three of them sizes of 4 | 2.4 |

test/chances.stet measures these, and lists the biased layouts of up to three surveys.

**Take closures and changes of category from a source other than the samples.** Most of a sample is in the next one too, so correcting only its members biases that round. With a rate of 0.1 and `:replace(0.25)`, where a fifth of 20,000 members had gone, the next estimate of those still trading was about 15% too high.

**Members at the same position go by id, so a fixed size favors the lower ids,** and may never reach the rest. No weight for a whole stratum corrects that. Use all twelve places, and extend short random numbers with more random digits before you add them.

### Slow or uneven rotation
**A fixed size with a large step doesn't reach everyone,** since its real length varies. With `:replace(1)`, a size of 4 out of 100 keeps about a fifth of its sample, and passes over a fifth of the members on each turn of the circle. With `:replace(0.25)` it passes over fewer than 1 in 100.

**A minimum that's close to what its rate expects renews less than its share.** A `:replace` step goes by the larger of the two, and the sample is on average larger than either. These are for `:replace(0.25)` in a category of 20:

| A rate of | with a minimum of | renews on average |
|-|-|-|
| 0.05 | 3 | 25% |
| 0.05 | 2 | 24% |
| 0.05 | 1 | 18% |
| 0.2 | 4 | 21% |
| 0.4 | 4 | 25% |

**A follower that's much smaller than its leader is renewed much faster.** If it's shorter than the leader's step, it passes members over, and can keep returning to the same few.

**A small rate that's kept apart behind a minimum or a size never reaches many members,** even where it's longer than its leader's step. A rate of 0.05, behind the same rate with a minimum of 3, never took 39% of 20 members on average in 400 rounds of `:replace(0.25)`.

**A follower that's due less often than its leader may never rotate.** It moves by all of its leader's steps in between, and those may make whole turns, as four quarters of `:shift(0.25)` do for a yearly follower. Nothing reports this. To avoid it, give the surveys stretches in place of the request.

**A step that's exactly as long as its stretch leaves the arc where it was,** so keep steps well below that. This goes for a `:shift`, and for a `:replace` whose step a minimum has lengthened.

**A small category may have too few members in a stretch to rotate.** Of 20 members, a stretch of 0.2 holds 4 on average, and often fewer. A size of 4 then takes all of them every time, and makes up any lack with the same few just past the stretch's end, who may be in the next survey's stretch. If there are exactly enough, nothing is listed, but the sample still never changes. Give such a category a smaller size, or the survey a longer stretch.

### Overlap
**List all the surveys that have to be apart from each other in one request.** Two that are each kept apart behind a third can have the very same sample, and nothing reports it.

**Go by the list in `unavoidable_overlaps`, and not by `is_unavoidable()`.** That can be false for an `:overlap` with a share of 0, where a split tie has left members out of both samples.

### Changing requests and categories
**A survey can lose much of its sample in the round that it stops following,** as when its request is dropped. To keep the chances equal, it carries on from its *even start*, which is where its arc would have begun if every fixed size in its chain of requests were a rate. That jump comes on top of its rotation, and the surveys that still follow it jump too. A small follower of a large fixed size loses most:

| A survey with `:shift(0)` and a size of | that was kept apart behind | in a category of | keeps on average |
|-|-|-|-|
| 100 | a size of 100 | 1,000 | 92% |
| 4 | a size of 4 | 20 | 65% |
| 10 | a size of 500 | 1,000 | 25% |

A minimum can cause the same jump if it applied, or if the minimum over the population is more than the rate. Where no fixed size or minimum had a part, not even its own, the two starts are the same and nothing is lost.

**A new category can be out of step with an old one where a size, a minimum or an exception set either's pace or place.** Members who move to it can then be chosen again just after their turn. For example, a fixed size under `:replace` stands still until a category has members, so it begins one step on from the survey's start. A rate with a minimum leads nobody in an empty category, so a survey that stops following one can be out of step there, even if the minimum never applied.

`move_survey` brings a survey's categories together again, at the start that you give it. For a survey that follows another, move its leader too.

### Saved offices
**`from_json` can't notice damage that leaves a possible office,** such as a changed position. It does check the requests, the stretches, the histories, the rounds that were sat out and the counts.

**If an office was saved before this package had even starts, draw once with its followers due before you drop its requests.** Until then, the starts that it holds count as even starts. If a survey carries on from one that a fixed size placed, the chances aren't equal until you call `move_survey`.

**An office that was saved before arcs moved in empty categories** also carries on from the starts that it holds, so a new category can be out of step in it.

## What's proved
These rules hold for every call that returns, but it isn't proved that a call can't panic. Placing the arcs and saving are left out, so nothing is proved about a member's chance, the share that `:replace` or `:overlap` gives, or what a saved office keeps.

**These hold of the samples** that `draw` and `draw_only` return:
- The surveys that are due have a sample, and no others do. Each has exactly one stratum for each category that has an open member, and its `population` is the number of those members.
- A stratum has its design's target, unless its minimum applied. It then counts as a fixed size of the minimum, and not as a rate.
- Everyone in a stratum is an open member of that category, lies on the arc that's reported, and is listed once.
- A fixed size is exact, or takes everyone if there are too few.
- A rate has an arc of that length, and takes every open member on it. The proof leaves out members at the arc's very start, where a tie may have been split.
- A design's rate above 0 takes at least its minimum, or everyone if there are too few.
- A minimum only applies if both it and the rate are above 0, and never to a fixed size. It then always applies in a category with no more members than the minimum. In a larger category, it's only tested that a rate whose arc holds enough is left alone.
- A survey takes nobody from outside its design's stretch until it has all of the category's open members inside. A rate also has to be more than the stretch's length to go outside. `spills()` lists exactly those who were taken from outside, by survey and category.

**These hold of the overlap** among the surveys that are due:
- Surveys with disjoint arcs share no member. An arc's `pieces()` cover exactly what it contains, and don't overlap.
- In each category, the surveys of an `:apart` request share no member if they fit. They fit if their samples add up to no more than the population, or if they're all rates, with no minimum applied, that add up to no more than 1.
- If their samples add up to more than the population, every open member is in one of them, so there are no more repeats than there must be.
- `unavoidable_overlaps` lists a request and a category exactly when the rates add up to more than 1, the samples add up to more than the population, or an `:overlap` with a share of 0 shares a member. Its `excess_rate`, `unavoidable_repeats` and `shared` members are right.

**These hold from round to round:**
- No call changes a member's position, or forgets a member.
- A draw adds its samples to the histories, and nothing else changes their record of which survey chose whom in which round. A spell's `rounds()` agrees with that record.
- Those who entered and left are exactly the difference between a sample and the one that's recorded for the last round that its survey didn't sit out.
- A survey that sits a round out keeps its design, and its arcs stand still.
- A survey that's due, and follows in no request, takes its own next step in every category that has no open member, whatever the other designs are. How far that step goes, and how followers move there, is only tested.

**These hold of changes and refusals:**
- A call that's refused changes nothing.
- A call about one member or survey is refused exactly when it adds one that exists, changes one that doesn't, or would end or give a stretch to a survey that a request names. Otherwise the member or survey is added, closed, reopened, ended, or given its new category or design, as was asked. That `move_survey` moves the arcs is only tested.
- `draw_only` is refused exactly when it names an unknown survey, or a follower without all the surveys before it in its request.
- Only `coordinate` changes the requests. They're then the ones that it was given, perhaps in another order. Which requests it refuses is only tested.
- No request ever names a survey that has a stretch.

## What's only tested
**Where the arcs lie and how they move is checked against a plain model,** in each round of 1,200 random histories that are full of ties. Surveys sit rounds out in 900 of them, have stretches in 600, and have minimums in 300.

The model checks where each arc starts and ends, alone or under a request, and exactly who's on it. It also checks the causes, spells, counts and reports, the order of each list, the strata of empty categories, which requests are refused, and that a call changes only what it was asked to. In every round, the office is saved and read back, and has to be the same.

**Four rules are tested by running at least 600 random histories in two offices each.**
- A survey that no request places gets the same samples, entries, leavers and causes in an office that never draws the rounds that it sits out.
- A survey that follows nobody starts at the same place when the members sit elsewhere.
- With plain rates, a member's category makes no difference to whether it's chosen.
- A survey's design never changes who's chosen by another that no requests have ever tied to it.

**Worked examples cover most of that too.** They alone cover `overlaps`, `position_from_float`, a fixed size's `shortfall()`, that a damaged office is refused, and that an older one carries on.

**Each member's chance is measured,** over 10,000 offices of 20 members, and no limit on the bias is proved. That covers stretches, the layouts under Limits, and every chain of up to three surveys, with and without arrivals, and after its requests are dropped. With a minimum, it only covers surveys that follow nobody, or have just stopped. The other figures on this page are measured too.

**Some things are checked as the program runs.** A `Stretch` with a length of 0, or an `Arc` that starts outside its stretch, can't be built. The compiler refuses it where it can tell, and otherwise it panics. Lookups and arithmetic that only a bug could break are checked on every call.
