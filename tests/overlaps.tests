import rotation { Office, Overlap, Target }
import ./helpers { kept_apart, still, ten_shops }

// The surveys are called a, b, c and so on.
fn surveys_of(targets: [Target]) -> Office {
  var office = ten_shops()
  for at, target in targets { office.add_survey("{Char(u8('a' + at))}", 0, still(target)) }
  office
}

test "rates that add up to exactly 1 fit" {
  var office = kept_apart(surveys_of(List.filled(10, Target.rate(0.1))))
  expect office.draw().unavoidable_overlaps == []
  expect office.members().all((_, member) => member.times_chosen() == 1)
}

test "three rates that only fit in pairs are reported" {
  var office = kept_apart(surveys_of([:rate(0.4), :rate(0.4), :rate(0.4)]))
  expect office.draw().unavoidable_overlaps == [
    Overlap {
      surveys: ["a", "b", "c"],
      category: "shops",
      excess_rate: 0.2,
      unavoidable_repeats: 2,
      repeats: 2,
      shared: ["A", "B"],
    },
  ]
}

test "rates that don't fit are reported even if nobody sits in the overlap" {
  var office = kept_apart(surveys_of([:rate(0.5), :rate(0.51)]))
  [found] = office.draw().unavoidable_overlaps else panic("there's one category")
  expect found.excess_rate == 0.01 and found.unavoidable_repeats == 0 and found.shared == []
}

test "sizes stay exact when they don't fit, and the repeats are spread out" {
  var office = kept_apart(surveys_of([:size(9), :size(9), :size(5)]))
  round = office.draw()
  expect round.samples.map((_, sample) => sample.members().size) == [9, 9, 5]
  [found] = round.unavoidable_overlaps else panic("there's one category")
  expect found.excess_rate == 0 and found.unavoidable_repeats == 13 and found.repeats == 13
  expect office.members().all((_, member) => 2 <= member.times_chosen() <= 3)
}

test "only the crowded category is reported" {
  var office = kept_apart(surveys_of([:size(2), :size(1)]))
  for id in ["D", "E"] { office.change_category(id, "mills") }
  expect office.draw().unavoidable_overlaps.map(found => (found.category, found.shared))
    == [("mills", ["D"])]
}

test "an overlap that has to be more than was asked is reported" {
  var office = kept_apart(surveys_of([:rate(0.7), :rate(0.6)]))
  office.coordinate([:overlap("a", "b", 0)])
  [found] = office.draw().unavoidable_overlaps else panic("there's one category")
  expect found.excess_rate == 0.3 and found.shared == ["E", "F", "G"]
}

test "any surveys can be compared, and an overlap that could be avoided is told apart" {
  var office = kept_apart(surveys_of([:rate(0.3), :size(2)]))
  office.coordinate([])
  round = office.draw()
  expect round.unavoidable_overlaps == []
  [found] = round.overlaps(["a", "b", "a"]) else panic("there's one category")
  expect found.shared == ["A", "B"] and found.repeats == 2 and not found.is_unavoidable()
  expect round.overlaps(["a", "x"]) fails :unknown_survey("x")
  expect round.overlaps([]) == []
}
