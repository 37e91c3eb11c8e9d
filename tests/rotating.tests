import rotation { Design, Position, Target }
import ./helpers { next_rounds, still, ten_shops }

test "a shift moves the arc around the circle" {
  var office = ten_shops()
  office.add_survey("sales", 0.5, Design { per_category: :rate(0.3), rotation: :shift(0.2) })
  expect next_rounds(edit office, 4) == ["FGH", "HIJ", "JAB", "BCD"]
}

test "replace renews a share of the sample" {
  var office = ten_shops()
  target = each(Target.rate(0.4), Target.size(4))
  office.add_survey("sales", 0, Design { per_category: target, rotation: :replace(0.25) })
  expect next_rounds(edit office, 3) == ["ABCD", "BCDE", "CDEF"]
}

test "a sample of one still rotates, by less than a member each round" {
  var office = ten_shops()
  office.add_survey("sales", 0.01, Design { per_category: :size(1), rotation: :replace(0.5) })
  expect next_rounds(edit office, 5) == ["A", "B", "B", "C", "C"]
}

test "replace moves each category at its own pace" {
  var office = ten_shops()
  office.add_survey("sales", 0, Design {
    per_category: :rate(0.4),
    exceptions: Map.of_pairs([("mills", :rate(0.1))]),
    rotation: :replace(0.5),
  })

  _ = office.draw()
  expect office.draw().samples["sales"].strata.map(stratum => stratum.arc.start) == [0.05, 0.2]
}

test "replace takes a category's pace from its own size, up to the whole circle" {
  (size, start) = each<(Size, Position)>((0, 0), (4, 0.1), (10, 0.25), (11, 0.25))
  var office = ten_shops()
  office.add_survey("sales", 0, Design {
    per_category: :size(2),
    exceptions: Map.of_pairs([("shops", :size(size))]),
    rotation: :replace(0.25),
  })

  _ = office.draw()
  expect office.draw().samples["sales"].strata[0].arc.start == start
}

test "under a shift, a new or long-empty category starts where the others do" {
  var office = ten_shops()
  office.add_member("m", 0.5, "mills")
  office.add_survey("sales", 0, Design { per_category: :rate(0.3), rotation: :shift(0.1) })
  _ = office.draw()
  office.close_member("m")
  _ = next_rounds(edit office, 2)

  office.reopen_member("m")
  office.add_member("b", 0.5, "banks")
  expect office.draw().samples["sales"].strata.map(stratum => stratum.arc.start) == [0.3, 0.3, 0.3]
}

test "a new rotation applies from the next draw, and a move starts over" {
  var office = ten_shops()
  office.add_survey("sales", 0, still(:size(2)))
  expect next_rounds(edit office, 2) == ["AB", "AB"]
  office.redesign_survey("sales", Design { per_category: :size(2), rotation: :shift(0.1) })
  expect next_rounds(edit office, 1) == ["BC"]
  office.move_survey("sales", 0.7)
  expect next_rounds(edit office, 2) == ["HI", "IJ"]
}
