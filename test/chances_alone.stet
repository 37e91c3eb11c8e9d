// Measures each member's chance once a survey has stopped following, in a stretch, and with a
// minimum.

import rotation { Design, Office, Rotation, Share, Stretch }
import ./support/measuring {
  all_chains, arrival_count, chances_in, design_of, drop_requests_after_a_round, faults_in, kinds,
}

// The follower's arc begins at a member's own position.
fn size_behind_size(pace: Rotation) -> Office {
  var office = Office.new()
  for survey in ["leader", "follower"] {
    office.add_survey(survey, 0.3, Design { per_category: :size(4), rotation: pace })
  }

  office.coordinate([:overlap("leader", "follower", 0)])
  office
}

// Each chain's second survey now leads, from wherever the first left it.
fn drop_first_links_after_a_round(edit office: Office) {
  _ = office.draw()
  kept = office.requests.filter(request => not kinds.any(kind => request.surveys()[0] == kind.0))
  office.coordinate(kept) catch _ { panic("some of the requests can be followed, as all could") }
}

// Once a survey's request is dropped, later arrivals have the same chance as the others.
fn faults_in_carrying_on() -> List<Text> {
  paces: List<Rotation> = [:shift(0), :replace(0.25)]
  paces.flat_map(pace => {
    chances = chances_in(size_behind_size(pace), arrival_count, drop_requests_after_a_round)
    faults_in(chances).map(fault => "carrying on by {pace}, {fault}")
  })
}

// No chain leaves a bias behind it, whether all of its requests are dropped or only the first. What
// remains is then a chain of two at most, and none of those is biased.
fn faults_after_following() -> List<Text> {
  all_dropped = chances_in(all_chains(), arrival_count, drop_requests_after_a_round)
  first_dropped = chances_in(all_chains(), arrival_count, drop_first_links_after_a_round)
  faults_in(all_dropped).map(fault => "with its requests dropped, {fault}")
    + faults_in(first_dropped).map(fault => "with its first request dropped, {fault}")
}

// A stretch favors nobody, whether it has room or not, and nor does a round that's sat out.
fn faults_in_stretches() -> List<Text> {
  lengths: List<Share> = [0.1, 0.25, 0.7]
  var office = Office.new()
  for (kind, target) in kinds {
    for length in lengths {
      design = Design { ..design_of(target), stretch: Stretch { start: 0.85, length } }
      office.add_survey("{kind} in a stretch of {length}", 0.9, design)
    }
  }

  faults_in(chances_in(office, arrival_count, (edit each) => {
    _ = each.draw()
    _ = each.draw_only([]) catch _ { panic("a round with nobody due can always be drawn") }
  }))
}

// The minimum applies about two times in five. The larger of 4 and what a rate of 0.2 takes from 20
// members has a mean of 4.7.
fn faults_with_minimums() -> List<Text> {
  design = Design { per_category: :rate(0.2), rotation: :replace(0.5), minimum: 4 }
  var office = Office.new()
  for name in ["leader", "kept apart", "overlapping"] { office.add_survey(name, 0.3, design) }
  stretch = Stretch { start: 0.85, length: 0.25 }
  office.add_survey("in a stretch", 0.9, Design { ..design, stretch })
  office.coordinate([:apart(["leader", "kept apart"]), :overlap("kept apart", "overlapping", 0.5)])

  chances = chances_in(office, arrival_count, drop_requests_after_a_round)
  means = Map.of(chances.keys(), name => (name, 4.7))
  faults_in(chances, means).map(fault => "with a minimum, {fault}")
}

fn main() -> u8 {
  faults = faults_in_carrying_on()
    + faults_after_following()
    + faults_in_stretches()
    + faults_with_minimums()
  for fault in faults { Console.print(fault) }
  Console.print("{faults.size} faults")
  if faults.is_empty() { 0 } else { 1 }
}
