// The tests behind README.md's warnings and figures, under the same headings and in the same order.
// Two are scripts, since they need an optimized build: test/chances.stet measures the table of what
// a rate takes on average, and test/national_register.stet times a million members.

import random
import rotation { Design, Office, Round, Share, Stretch, Target }
import ./helpers {
  at_least, change_all_to, chosen, next_rounds, random_shops, replacing, shifting, still, taken,
  ten_shops, within,
}

// Calendars and stretches

test "monthly, quarterly and yearly surveys each keep their own pace, and never share a member" {
  var rng = random.new(1), office = random_shops(5000, edit rng)
  office.add_survey("monthly", 0, within(0, 0.4, Design {
    per_category: :rate(0.1),
    rotation: :replace(0.1),
  }))

  office.add_survey("quarterly", 0, within(0.4, 0.1, Design {
    per_category: :rate(0.02),
    rotation: :replace(0.25),
  }))

  office.add_survey("yearly", 0, within(0.5, 0.5, Design {
    per_category: :rate(0.2),
    rotation: :replace(0.25),
  }))

  calendar: List<(Text, Int, F64)> = [
    ("monthly", 1, 0.9),
    ("quarterly", 3, 0.75),
    ("yearly", 12, 0.75),
  ]

  var kept = Map<Text, Int>(), left = Map<Text, Int>()
  for month in 0..121 {
    round = office.draw_only(calendar.filter(each => month % each.1 == 0).map(each => each.0))
    expect round.spills().is_empty()
    for name, sample in round.samples {
      kept.get_or_insert(name, 0) += sample.members().size - sample.entered.size
      left.get_or_insert(name, 0) += sample.left.size
    }
  }

  for (name, _, share) in calendar {
    expect (F64(kept[name]) / F64(kept[name] + left[name]) - share).abs() < 0.01
  }

  expect office.members()
    .all((_, member) => Set.of(member.history.map(spell => spell.survey)).size == 1)
}

// Limits: estimates

// A fifth of the shops have gone.
fn is_trading(id: Str) -> Bool { not id.ends_with("0") and not id.ends_with("5") }

fn estimate_of_trading(round: Round) -> Int {
  shops = round.samples["sales"].strata[0]
  shops.seats.count(seat => is_trading(seat.id)) * shops.population / shops.seats.size
}

// Of the next sample, only the new quarter has any that have gone. The tolerance is about four
// standard errors.
test "closing only those that a sample found to be gone biases the next round" {
  var rng = random.new(1), office = random_shops(20_000, edit rng)
  office.add_survey("sales", 0, replacing(0.25, :rate(0.1)))
  first = office.draw()
  expect (estimate_of_trading(first) - 16_000).abs() < 700

  for id in first.samples["sales"].members() {
    if not is_trading(id) { office.close_member(id) }
  }

  expect (estimate_of_trading(office.draw()) - 18_450).abs() < 450
}

// The ids of those whom the survey chooses in any of the next 20 rounds, run together.
fn ever_chosen(edit office: Office, survey: Str) -> Text {
  var ids = Set<Text>()
  for _ in 0..20 { ids.extend(office.draw().samples[survey].members()) }
  ids.keys().sorted().join("")
}

test "a fixed size never reaches the end of a tie that's larger than it is" {
  var office = Office.new()
  for id in ["a", "b", "c"] { office.add_member(id, 0.5, "shops") }
  office.add_survey("sales", 0, Design { per_category: :size(2), rotation: :replace(0.25) })
  expect ever_chosen(edit office, "sales") == "ab"
}

// Limits: slow or uneven rotation

test "a fixed size that's replaced quickly passes over members who sit close together" {
  var office = Office.new()
  office.add_member("a", 0.1, "shops")
  office.add_member("b", 0.2, "shops")
  office.add_survey("fast", 0, Design { per_category: :size(1), rotation: :replace(1) })
  office.add_survey("slow", 0, Design { per_category: :size(1), rotation: :replace(0.25) })
  expect ever_chosen(edit office, "fast") == "a" and ever_chosen(edit office, "slow") == "ab"
}

// A size of 4 out of 100 makes one turn of the circle. This returns the share of a sample that's
// kept in the next, and the share of the members that are passed over.
fn shares_in_one_turn(replaced: Share, rounds: Size) -> (F64, F64) {
  var rng = random.new(1), left = 0, passed_over = 0
  for _ in 0..200 {
    var office = random_shops(100, edit rng)
    office.add_survey("sales", 0, replacing(replaced, :size(4)))
    for _ in 0..rounds { left += office.draw().samples["sales"].left.size }
    passed_over += office.members().count((_, member) => member.history.is_empty())
  }

  (1.0 - F64(left) / F64(200 * 4 * (rounds - 1)), F64(passed_over) / F64(200 * 100))
}

test "a size of 4 out of 100 passes over a fifth of the members, unless its steps are short" {
  (kept, passed_over) = shares_in_one_turn(1, rounds: 25)
  expect (kept - 0.2).abs() < 0.02 and (passed_over - 0.2).abs() < 0.02
  expect shares_in_one_turn(0.25, rounds: 100).1 < 0.01
}

// The share of a sample that's new under `:replace(0.25)`, in categories of 20 at random positions.
fn share_renewed(rate: Share, minimum: Size) -> F64 {
  design = Design { per_category: :rate(rate), rotation: :replace(0.25), minimum }
  var rng = random.new(1), entered = 0, taken = 0
  for _ in 0..400 {
    var office = random_shops(20, edit rng)
    office.add_survey("sales", 0, design)
    _ = office.draw()
    for _ in 0..40 {
      round = office.draw()
      entered += round.samples["sales"].entered.size
      taken += round.samples["sales"].members().size
    }
  }

  F64(entered) / F64(taken)
}

test "replace renews about its share, and less where the rate expects just the minimum" {
  (rate, minimum, share) = each<(Share, Size, F64)>(
    (0.05, 3, 0.25),
    (0.05, 2, 0.24),
    (0.05, 1, 0.18),
    (0.2, 4, 0.21),
    (0.4, 4, 0.25),
  )

  expect (share_renewed(rate, minimum) - share).abs() < 0.01
}

test "a follower that's shorter than its leader's step keeps passing over the same members" {
  var office = ten_shops()
  office.add_survey("a", 0, Design { per_category: :rate(0.5), rotation: :replace(1) })
  office.add_survey("b", 0, Design { per_category: :size(1), rotation: :replace(1) })
  office.coordinate([:overlap("a", "b", 1)])
  expect ever_chosen(edit office, "b") == "AF"
}

// The tolerance is about four standard errors.
test "a small rate that's kept apart behind a minimum or a size never reaches many members" {
  small = replacing(0.25, :rate(0.05))
  (leader, share, tolerance) = each<(Design, F64, F64)>(
    (small, 0.0, 0.0),
    (Design { ..small, minimum: 3 }, 0.39, 0.025),
    (replacing(0.25, :size(3)), 0.42, 0.025),
  )

  var rng = random.new(1), never_chosen = 0
  for _ in 0..200 {
    var office = random_shops(20, edit rng)
    office.add_survey("sales", 0, leader)
    office.add_survey("wages", 0, small)
    office.coordinate([:apart(["sales", "wages"])])
    for _ in 0..400 { _ = office.draw() }
    never_chosen += office.members()
      .count((_, member) => { member.history.all(spell => spell.survey != "wages") })
  }

  expect (F64(never_chosen) / F64(200 * 20) - share).abs() <= tolerance
}

const quarterly = Design { per_category: :rate(0.2), rotation: :shift(0.25) }

const yearly = replacing(0.25, :rate(0.3))

// The yearly survey's samples over ten years, in which nothing is reported.
fn yearly_samples(edit office: Office) -> List<Text> {
  var samples = List<Text>()
  for _ in 0..10 {
    round = office.draw()
    expect round.unavoidable_overlaps.is_empty() and round.spills().is_empty()
    samples.push(chosen(round, "yearly"))
    for _ in 0..3 { _ = office.draw_only(["quarterly"]) }
    office = Office.from_json(office.to_json())
  }

  samples
}

test "a follower never rotates if its leader makes a whole turn while it isn't due" {
  var office = ten_shops()
  office.add_survey("quarterly", 0, quarterly)
  office.add_survey("yearly", 0, yearly)
  office.coordinate([:apart(["quarterly", "yearly"])])
  expect yearly_samples(edit office).all(sample => sample == "CDE")
}

test "the same yearly survey rotates if stretches keep it apart" {
  var office = ten_shops()
  (first, second) = (Stretch { start: 0, length: 0.4 }, Stretch { start: 0.4, length: 0.6 })
  office.add_survey("quarterly", 0, Design { ..quarterly, stretch: first })
  office.add_survey("yearly", 0.4, Design { ..yearly, stretch: second })
  expect yearly_samples(edit office).join(" ") == "EFG FGH FGH GHI HIJ IJE IJE JEF EFG FGH"
}

test "a step that's as long as its stretch leaves the arc where it was" {
  var office = ten_shops()
  office.add_survey("sales", 0, Design {
    per_category: :rate(0.1),
    rotation: :shift(0.3),
    stretch: Stretch { start: 0.4, length: 0.3 },
  })

  expect ever_chosen(edit office, "sales") == "E"
}

test "a minimum's step goes round its stretch, and gets nowhere if they're the same length" {
  (length, samples) = each<(Share, List<Text>)>(
    (0.3, ["ABC", "ABC", "ABC", "ABC"]),
    (0.5, ["ABC", "DEA", "BCD", "EAB"]),
  )

  var office = ten_shops(), design = at_least(3, replacing(1, :rate(0.05)))
  design.stretch = Stretch { start: 0, length }
  office.add_survey("sales", 0, design)
  for members in samples {
    round = office.draw()
    expect chosen(round, "sales") == members and round.spills().is_empty()
  }
}

test "a size with too few members in its stretch never rotates, even outside the stretch" {
  var office = ten_shops()
  office.add_survey("sales", 0, Design {
    per_category: :size(3),
    rotation: :replace(0.25),
    stretch: Stretch { start: 0.4, length: 0.2 },
  })

  expect ever_chosen(edit office, "sales") == "EFG"
}

// Limits: overlap

test "two surveys that are each kept apart behind a third share members, with no report" {
  var office = ten_shops()
  office.add_survey("sales", 0, still(:rate(0.2)))
  for name in ["wages", "stocks"] { office.add_survey(name, 0, still(:rate(0.3))) }
  office.coordinate([:apart(["sales", "wages"]), :apart(["sales", "stocks"])])
  round = office.draw()
  expect ["sales", "wages", "stocks"].map(name => chosen(round, name)) == ["AB", "CDE", "CDE"]
  expect round.unavoidable_overlaps == []

  [found] = round.overlaps(["wages", "stocks"]) else panic("there's one category")
  expect found.shared == ["C", "D", "E"] and found.repeats == 3 and found.unavoidable_repeats == 0
}

test "a share of 0 that can't be met is reported, even if a split tie makes the samples fit" {
  var office = Office.new()
  office.add_member("baker", 0.1, "shops")
  office.add_member("florist", 0.1, "shops")
  office.add_member("grocer", 0.7, "shops")
  office.add_survey("a", 0, still(:size(1)))
  office.add_survey("b", 0, still(:size(2)))
  office.add_survey("c", 0, still(:rate(0.7)))
  office.coordinate([:apart(["a", "b"]), :overlap("b", "c", 0)])

  // The baker is in neither b nor c, so their samples add up to no more than the population.
  round = office.draw()
  expect round.samples["b"].members() == ["florist", "grocer"]
  expect round.samples["c"].members() == ["grocer"]
  expect round.unavoidable_overlaps.map(found => (found.surveys, found.shared))
    == [(["b", "c"], ["grocer"])]
  expect not round.unavoidable_overlaps[0].is_unavoidable()
}

// Limits: changing requests and categories

// The share of the follower's sample that's still there once it's no longer kept apart from its
// leader, over many offices with random positions. Neither survey rotates.
fn share_kept(population: Size, leader: Target, follower: Size, office_count: Size) -> F64 {
  var rng = random.new(1), left = 0
  for _ in 0..office_count {
    var office = random_shops(population, edit rng)
    office.add_survey("leader", 0, still(leader))
    office.add_survey("follower", 0, still(:size(follower)))
    office.coordinate([:apart(["leader", "follower"])])
    _ = office.draw()
    office.coordinate([])
    left += office.draw().samples["follower"].left.size
  }

  1.0 - F64(left) / F64(follower * office_count)
}

// Each tolerance is about four standard errors.
test "a survey that follows a fixed size loses part of its sample when it stops" {
  expect (share_kept(1000, :size(100), 100, office_count: 100) - 0.92).abs() < 0.025
  expect (share_kept(20, :size(4), 4, office_count: 2000) - 0.65).abs() < 0.025
  expect (share_kept(1000, :size(500), 10, office_count: 400) - 0.25).abs() < 0.065
}

test "a survey that's only kept apart from a rate loses nobody when it stops" {
  expect share_kept(20, :rate(0.2), 4, office_count: 100) == 1.0
}

test "a new category is out of step where a size set the pace" {
  var office = ten_shops()
  office.add_survey("sales", 0, replacing(0.25, :size(4)))
  expect next_rounds(edit office, 5).last() == "EFGH"
  change_all_to(edit office, "retail")
  expect next_rounds(edit office, 1) == ["BCDE"]
}

test "a new category is out of step behind a minimum, even one that never applied" {
  (category, wages) = each<(Text, Text)>(("shops", "EFG"), ("retail", "CDE"))
  var office = ten_shops()
  office.add_survey("sales", 0, Design { ..shifting(:rate(0.2)), minimum: 1 })
  office.add_survey("wages", 0, shifting(:rate(0.3)))
  office.coordinate([:apart(["sales", "wages"])])
  for members in ["CDE", "DEF"] {
    round = office.draw()
    expect chosen(round, "wages") == members
    expect not round.samples["sales"].strata[0].minimum_applied
  }

  office.coordinate([])
  change_all_to(edit office, category)
  third = office.draw()
  expect chosen(third, "sales") == "CD" and chosen(third, "wages") == wages
}

test "a move brings a survey's categories together again" {
  var office = ten_shops()
  office.add_survey("sales", 0, replacing(0.25, :size(4)))
  _ = next_rounds(edit office, 3)
  change_all_to(edit office, "retail")
  _ = office.draw()

  office.move_survey("sales", 0.5)
  change_all_to(edit office, each("shops", "retail", "stores"))
  expect next_rounds(edit office, 2) == ["FGHI", "GHIJ"]
}

// Limits: saved offices

// What an earlier version, which kept each arc's real start, saved after one round of two sizes of
// 2 that are kept apart.
const saved_with_real_starts: Str = embed "saved_with_real_starts.json"

test "the starts in an older office count as its even starts" {
  var office = Office.from_json(saved_with_real_starts)
  office.coordinate([])
  expect taken(office.draw(), "wages") == (0.200_000_000_001, "draper florist")
}

test "an older office has true even starts once it has drawn under its requests" {
  var office = Office.from_json(saved_with_real_starts)
  expect taken(office.draw(), "wages") == (0.200_000_000_001, "draper florist")
  office.coordinate([])
  expect taken(office.draw(), "wages") == (0.4, "florist grocer")
}

test "a follower in an older office keeps its old start through a round that it sits out" {
  var office = Office.from_json(saved_with_real_starts)
  _ = office.draw_only(["sales"])
  office.coordinate([])
  expect taken(office.draw(), "wages") == (0.200_000_000_001, "draper florist")
}

// What an earlier version, whose arcs stood still in a category with no stratum, saved after five
// rounds of a rate of 0.4 with `:replace(0.25)`.
const saved_after_five_rounds: Str = embed "saved_after_five_rounds.json"

test "an older office carries on from the starts that it holds" {
  (category, samples) =
    each<(Text, List<Text>)>(("shops", ["FGHI", "GHIJ"]), ("retail", ["BCDE", "CDEF"]))

  var office = Office.from_json(saved_after_five_rounds)
  change_all_to(edit office, category)
  expect next_rounds(edit office, 2) == samples
}
