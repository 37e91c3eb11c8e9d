import rotation { Design, Fraction, Office, Position, Request, Rotation, Share, Target }
import ./helpers { chosen, still, ten_shops, tenths }

// Three surveys that would all start at 0. Only a moves by itself, by one shop each round.
fn three_surveys(a: Target, b: Target, c: Target) -> Office {
  var office = ten_shops()
  office.add_survey("a", 0, Design { per_category: a, rotation: :shift(0.1) })
  office.add_survey("b", 0, still(b))
  office.add_survey("c", 0, still(c))
  office
}

fn next_round(edit office: Office) -> Text {
  round = office.draw()
  "{chosen(round, "a")} {chosen(round, "b")} {chosen(round, "c")}"
}

test "surveys that are kept apart lie end to end, and move with the first" {
  var office = three_surveys(:rate(0.3), :size(3), :rate(0.4))
  office.coordinate([:apart(["a", "b", "c"])])
  expect next_round(edit office) == "ABC DEF GHIJ"
  expect next_round(edit office) == "BCD EFG HIJA"
}

test "fixed sizes stay apart when a closure lengthens an arc" {
  var office = three_surveys(:size(3), :size(3), :size(3))
  office.coordinate([:apart(["a", "b", "c"])])
  office.close_member("B")
  expect next_round(edit office) == "ACD EFG HIJ"
}

test "requests can be listed in any order" {
  var office = three_surveys(:size(2), :size(2), :size(2))
  office.coordinate([:apart(["b", "c"]), :apart(["a", "b"])])
  expect next_round(edit office) == "AB CD EF"
}

test "where the leader takes nothing, the next survey leads from its own arc" {
  var office = three_surveys(each(Target.size(0), Target.rate(0)), :size(2), :size(2))
  office.move_survey("b", 0.5)
  office.coordinate([:apart(["a", "b", "c"])])
  expect next_round(edit office) == " FG HI"
}

test "a survey that follows a census still gives every member its turn" {
  var office = ten_shops()
  pace = Rotation.replace(each<Share>(1, 0.5))
  office.add_survey("a", 0, Design {
    per_category: each(Target.size(10), Target.rate(1)),
    rotation: pace,
  })

  office.add_survey("b", 0, Design { per_category: :size(2), rotation: pace })
  office.coordinate([each(Request.overlap("a", "b", 1), Request.apart(["a", "b"]))])

  var ever_chosen = Set<Text>()
  for _ in 0..10 { ever_chosen.extend(office.draw().samples["b"].members()) }
  expect ever_chosen.size == 10
}

// Such a survey overlaps the others just as much wherever they lie, so moving them could only harm.
test "naming a survey that takes nobody or everybody changes nobody's sample" (
  positions: List<Position>,
  starts: [Position; 3],
  rotations: [Rotation; 3],
  targets: [Target; 2],
) {
  var named = Office.new()
  for at, position in positions { named.add_member("{at}", position, "shops") }
  all_or_nothing =
    each<Target>(:size(0), :rate(0), :rate(1), :size(positions.size), :size(positions.size + 1))
  for at, (name, target) in [("b", targets[0]), ("c", targets[1]), ("a", all_or_nothing)] {
    named.add_survey(name, starts[at], Design { per_category: target, rotation: rotations[at] })
  }

  (request, without_a) = each<(Request, Request)>(
    (:overlap("a", "b", 0), :apart([])),
    (:overlap("a", "b", 1), :apart([])),
    (:apart(["a", "b", "c"]), :apart(["b", "c"])),
    (:apart(["b", "a", "c"]), :apart(["b", "c"])),
  )

  var unnamed = copy named
  named.coordinate([request])
  unnamed.coordinate([without_a])
  for _ in 0..4 {
    (drawn, expected) = (named.draw(), unnamed.draw())
    for survey in ["b", "c"] { expect drawn.samples[survey] == expected.samples[survey] }
  }
}

test "a survey moves by its own rotation once its request is dropped" {
  var office = three_surveys(:size(2), :size(2), :size(1))
  office.coordinate([:apart(["a", "b"])])
  expect next_round(edit office) == "AB CD A"
  office.coordinate([])
  expect next_round(edit office) == "BC CD A"
}

test "requests that can't be followed are refused, and the old ones stay" {
  var office = three_surveys(:size(2), :size(2), :size(2))
  office.coordinate([:apart(["a", "b"])])
  expect office.coordinate([:apart(["a", "x"])]) fails :unknown_survey("x")
  expect office.coordinate([:apart(["a", "c"]), :apart(["b", "c"])]) fails :follows_twice("c")
  expect office.coordinate([:apart(["a", "b"]), :apart(["b", "a"])]) fails :circular_requests("a")
  expect office.coordinate([:apart(["a", "a"])]) fails :circular_requests("a")
  expect office.end_survey("b") fails :survey_in_request("b")
  expect next_round(edit office) == "AB CD AB"
}

test "a request that names fewer than two surveys changes nothing" {
  var office = three_surveys(:size(1), :size(1), :size(1))
  office.coordinate([:apart([]), :apart(["b"])])
  expect next_round(edit office) == "A A A"
}

test "an overlap takes that share of the follower's sample from the leader's" {
  leader = each(Target.rate(0.5), Target.size(5))
  follower = each(Target.rate(0.4), Target.size(4))
  (share, expected) = each<(Share, Text)>((0, "GHIJ"), (0.25, "HIJA"), (0.5, "IJAB"), (1, "ABCD"))
  var office = three_surveys(leader, follower, :size(0))
  office.coordinate([:overlap(leader: "a", follower: "b", share)])
  expect next_round(edit office) == "ABCDE {expected} "
}

test "a fixed-size follower shares the nearest whole number of members, with a half going up" {
  (share, expected) = each<(Share, Text)>((0.5, "CDE"), (0.49, "BCD"))
  var office = ten_shops()
  office.add_survey("sales", 0.3, still(:size(4)))
  office.add_survey("wages", 0, still(:size(3)))
  office.coordinate([:overlap("sales", "wages", share)])
  round = office.draw()
  expect chosen(round, "sales") == "DEFG" and chosen(round, "wages") == expected
}

test "a rate follower shares that part of its sample, for any rate and share" {
  var office = Office.new()
  for at in 0..100 {
    office.add_member("{at}", Fraction.units(at * 10_000_000_000), "shops")
  }

  (leader, follower, share) = (each(2, 7), each(1..=10), each(0..=10))  // All are in tenths.
  office.add_survey("a", 0.03, still(:rate(tenths(leader))))
  office.add_survey("b", 0.5, still(:rate(tenths(follower))))
  office.coordinate([:overlap("a", "b", tenths(share))])

  round = office.draw()
  forced = (leader + follower - 10) * 10
  expect round.samples["b"].members().size == follower * 10
  expect round.overlaps(["a", "b"])[0].repeats == max(min(follower * share, leader * 10), forced)
}

test "a full overlap puts the smaller sample inside the larger, round after round" {
  var office = three_surveys(:size(2), :rate(0.4), :size(1))
  office.move_survey("b", 0.5)
  office.coordinate([:overlap("a", "b", 1), :overlap("a", "c", 1)])
  expect next_round(edit office) == "AB ABCD A"
  expect next_round(edit office) == "BC BCDE B"
}

test "a survey can overlap one that's kept apart from a third" {
  var office = three_surveys(:size(3), :size(4), :size(2))
  office.coordinate([:overlap("b", "c", 1), :apart(["a", "b"])])
  expect next_round(edit office) == "ABC DEFG DE"
}

test "an overlap with a leader that takes nothing leaves the follower on its own arc" {
  var office = three_surveys(:size(0), :size(2), :size(0))
  office.move_survey("b", 0.5)
  office.coordinate([:overlap("a", "b", 1)])
  expect next_round(edit office) == " FG "
}
