// Measures how much of its sample a survey keeps when it stops following. README.md gives these.

import random
import rotation { Office, Target }
import ./helpers { random_shops, still }

// The share of the follower's sample that's still there once it's no longer kept apart from its
// leader, over many offices with random positions. Neither survey rotates.
fn share_kept(population: Size, leader: Target, follower: Size, office_count: Size) -> F64 {
  var rng = random.new(1), left = 0
  for _ in 0..office_count {
    var office = random_shops(population, edit rng)
    office.add_survey("leader", 0, still(leader))
    office.add_survey("follower", 0, still(:size(follower)))
    office.coordinate([:apart(["leader", "follower"])])
    _ = office.draw()
    office.coordinate([])
    left += office.draw().samples["follower"].left.size
  }

  1.0 - F64(left) / F64(follower * office_count)
}

// Each tolerance is about four standard errors.
test "a survey that follows a fixed size loses part of its sample when it stops" {
  expect (share_kept(1000, :size(100), 100, office_count: 100) - 0.92).abs() < 0.025
  expect (share_kept(20, :size(4), 4, office_count: 2000) - 0.65).abs() < 0.025
  expect (share_kept(1000, :size(500), 10, office_count: 400) - 0.25).abs() < 0.065
}

test "a survey that's only kept apart from a rate loses nobody when it stops" {
  expect share_kept(20, :rate(0.2), 4, office_count: 100) == 1.0
}
