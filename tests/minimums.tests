// Rates that have a minimum number of members.

import rotation { Design, Office, Position, Round, Share, Spill, Stratum, Stretch, Target }
import ./helpers { at_least, chosen, kept_apart, shifting, still, ten_shops, turnover_in }

fn first_stratum(round: Round, survey: Str) -> read Stratum { round.samples[survey].strata[0] }

test "a minimum only applies where the rate's arc holds fewer" {
  (rate, samples, length, applied) = each<(Share, List<Text>, Share, Bool)>(
    (0.1, ["ABC", "BCD"], 0.250_000_000_001, true),
    (0.3, ["ABC", "BCD"], 0.3, false),
    (0.4, ["ABCD", "BCDE"], 0.4, false),
  )

  var office = ten_shops()
  design = at_least(3, shifting(:rate(rate)))
  office.add_survey("sales", 0, design)
  for members in samples {
    round = office.draw()
    stratum = first_stratum(round, "sales")
    expect chosen(round, "sales") == members and stratum.arc.length == length
    expect stratum.minimum_applied == applied
    expect stratum.target == if applied { :size(3) } else { :rate(rate) }
  }

  expect office.designs()["sales"] == design
}

test "the rate is tried afresh in each round, whenever the office is saved and read" {
  saved_after = each(0..=2)
  var office = ten_shops()
  office.add_survey("sales", 0, at_least(3, still(:rate(0.3))))
  expect chosen(office.draw(), "sales") == "ABC"
  if saved_after == 1 { office = Office.from_json(office.to_json()) }

  office.close_member("B")
  second = office.draw()
  expect chosen(second, "sales") == "ACD" and first_stratum(second, "sales").minimum_applied
  expect turnover_in(second, "sales") == ("D arc_changed", "B closed")
  if saved_after == 2 { office = Office.from_json(office.to_json()) }

  office.add_member("K", 0.12, "shops")
  third = office.draw()
  expect chosen(third, "sales") == "AKC" and not first_stratum(third, "sales").minimum_applied
  expect turnover_in(third, "sales") == ("K arrived", "D arc_changed")
  expect Office.from_json(office.to_json()) == office
}

test "a saved minimum that isn't a whole number is refused" {
  var office = Office.new()
  office.add_survey("sales", 0, at_least(3, still(:rate(0.3))))
  damaged = office.to_json().replace(`"minimum":3`, each(`"minimum":-3`, `"minimum":3.5`))
  expect Office.from_json(damaged) fails :unreadable(_)
}

fn shops_and_farms() -> Office {
  var office = ten_shops()
  office.add_member("X", 0.2, "farms")
  office.add_member("Y", 0.7, "farms")
  office
}

test "a category with too few members is taken whole, with a shortfall" {
  var office = shops_and_farms()
  office.add_survey("sales", 0, at_least(3, still(:rate(0.1))))
  round = office.draw()
  expect chosen(round, "sales") == "XYABC"
  expect round.samples["sales"].strata.map(stratum => stratum.shortfall()) == [1, 0]
}

test "a rate of 0 and a fixed size ignore the minimum" {
  (target, members) = each<(Target, Text)>((:rate(0), "ABC"), (:size(1), "XABC"))
  var office = shops_and_farms(), design = at_least(3, still(:rate(0.1)))
  design.exceptions["farms"] = target
  office.add_survey("sales", 0, design)
  round = office.draw()
  farms = first_stratum(round, "sales")
  expect chosen(round, "sales") == members and farms.shortfall() == 0 and not farms.minimum_applied
}

test "a category with no more than the minimum is taken by that size, even if the rate holds it" {
  (rate, minimum) = (each<Share>(0.96, 1), each<Size>(10, 11, 1 << 56))
  var office = ten_shops()
  office.add_survey("sales", 0, at_least(minimum, still(:rate(rate))))
  office = Office.from_json(office.to_json())
  round = office.draw()
  shops = first_stratum(round, "sales")
  expect shops.seats.size == 10 and shops.minimum_applied and shops.arc.length == 1
  expect shops.shortfall() == minimum - 10
}

test "an empty category is short of its whole minimum, and a minimum of 0 never applies" {
  minimum = each<Size>(0, 3)
  var office = Office.new(), design = at_least(minimum, still(:size(1)))
  design.exceptions["farms"] = :rate(0.1)
  office.add_survey("sales", 0, design)
  round = office.draw()
  farms = first_stratum(round, "sales")
  expect farms.shortfall() == minimum and farms.minimum_applied == (minimum > 0)
}

fn two_surveys(sales: Design, wages: Design) -> Office {
  var office = ten_shops()
  office.add_survey("sales", 0, sales)
  office.add_survey("wages", 0.6, wages)
  office
}

test "a survey is kept apart from all that a minimum takes" {
  var office = kept_apart(two_surveys(at_least(3, still(:rate(0.1))), still(:rate(0.2))))
  round = office.draw()
  expect chosen(round, "sales") == "ABC" and chosen(round, "wages") == "DE"
  expect round.unavoidable_overlaps.is_empty()
}

test "minimums that don't fit are reported as sizes are" {
  var office =
    kept_apart(two_surveys(at_least(3, still(:rate(0.1))), at_least(8, still(:rate(0.2)))))
  round = office.draw()
  expect chosen(round, "sales") == "ABC" and chosen(round, "wages") == "DEFGHIJA"
  expect round.unavoidable_overlaps.map(found => (found.unavoidable_repeats, found.shared))
    == [(1, ["A"])]
}

test "a rate that gave way to its minimum adds nothing to the excess rate" {
  var office = kept_apart(two_surveys(at_least(7, still(:rate(0.6))), still(:rate(0.6))))
  expect office.draw().unavoidable_overlaps.map(found => (found.excess_rate, found.repeats))
    == [(0, 3)]
}

test "a minimum that takes everyone leads nobody" {
  var office = kept_apart(two_surveys(at_least(10, still(:rate(0.1))), still(:rate(0.2))))
  if each(false, true) { office.coordinate([:overlap("sales", "wages", 1)]) }
  expect chosen(office.draw(), "wages") == "GH"
}

test "those before a split tie don't count toward a minimum" {
  var office = kept_apart(two_surveys(still(:size(1)), at_least(2, still(:rate(0.05)))))
  office.add_member("K", 0.05, "shops")
  round = office.draw()
  expect chosen(round, "sales") == "A" and chosen(round, "wages") == "KB"
}

test "a follower's minimum lies where its request would place that size" {
  var office = ten_shops()
  office.add_survey("sales", 0.5, still(:size(4)))
  office.add_survey("wages", 0, at_least(4, still(:rate(0.1))))
  office.coordinate([:overlap("sales", "wages", 0.5)])
  round = office.draw()
  expect chosen(round, "sales") == "FGHI" and chosen(round, "wages") == "DEFG"
}

test "a minimum goes round its stretch before it leaves it" {
  (minimum, members, spills) = each<(Size, Text, List<Spill>)>(
    (3, "JAI", []),
    (4, "JAIB", [Spill { survey: "sales", category: "shops", members: ["B"] }]),
  )

  var office = ten_shops(), design = at_least(minimum, still(:rate(0.1)))
  design.stretch = Stretch { start: 0.8, length: 0.3 }
  office.add_survey("sales", 0.9, design)
  round = office.draw()
  expect chosen(round, "sales") == members and round.spills() == spills
}

test "replace renews its share of a minimum, or of the rate if that's more" {
  (rate, minimum) = each<(Share, Size)>((0.01, 4), (0.4, 2))
  var office = ten_shops()
  office.add_survey("sales", 0, Design {
    per_category: :rate(rate),
    rotation: :replace(0.25),
    minimum,
  })

  for members in ["ABCD", "BCDE", "CDEF"] { expect chosen(office.draw(), "sales") == members }
}

test "a step is the same whether or not the minimum applied" {
  (start, applied) = each<(Position, Bool)>((0, true), (0.04, false))
  var office = ten_shops()
  office.add_survey("sales", start, Design {
    per_category: :rate(0.25),
    rotation: :replace(0.5),
    minimum: 3,
  })

  expect first_stratum(office.draw(), "sales").minimum_applied == applied
  expect first_stratum(office.draw(), "sales").arc.start == start + 0.15
}

test "an even start is the same whether or not the leader's minimum applied" {
  (start, applied) = each<(Position, Bool)>((0, true), (0.04, false))
  var office = kept_apart(two_surveys(at_least(3, still(:rate(0.25))), still(:rate(0.2))))
  office.move_survey("sales", start)
  expect first_stratum(office.draw(), "sales").minimum_applied == applied
  office.coordinate([])
  expect first_stratum(office.draw(), "wages").arc.start == start + 0.3
}
