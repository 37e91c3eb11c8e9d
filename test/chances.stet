// Measures each member's chance of being chosen, over many offices of 20 members at random
// positions. A survey has a rate of 0.2 or a size of 4, so it should take 4 of them on average.
//
// A survey's name spells its layout. "size | size, 0.5 rate" is a rate that overlaps by 0.5 a size
// that's kept apart from another size.

import random { Rng }
import rotation { Design, Office, Request, Rotation, Share, Stretch, Target }

const office_count = 10_000
const member_count = 20
const kinds: List<(Text, Target)> = [("rate", :rate(0.2)), ("size", :size(4))]
const shares: List<Share> = [0, 0.5, 1]

// These are about four standard errors of a mean size, and five of one member's chance.
const size_tolerance = 0.075
const chance_tolerance = 0.02

// The layouts whose mean isn't 4, because the members' own positions have placed a rate's arc.
// README.md warns of them. Any other layout has to be unbiased.
const biased_means: Map<Text, F64> = Map.of_pairs([
  ("size | rate, 0 rate", 4.41),
  ("size | size, 0 rate", 4.41),
  ("size | rate, 0.5 rate", 4.86),
  ("size | size, 0.5 rate", 4.86),
  ("rate, 0 size | rate", 3.0),
  ("size, 0 size | rate", 3.0),
  ("rate, 0 size, 0.5 rate", 4.86),
  ("size, 0 size, 0.5 rate", 4.86),
  ("rate, 0 size, 1 rate", 4.41),
  ("size, 0 size, 1 rate", 4.41),
  ("rate, 0.5 size, 0.5 rate", 4.35),
  ("size, 0.5 size, 0.5 rate", 4.35),
  ("rate, 0.5 size, 1 rate", 4.06),
  ("size, 0.5 size, 1 rate", 4.06),
  ("rate after a crowded size", 3.2),
  ("rate at the end of a chain of five", 2.35),
])

// The last few members arrive after the first round, where a measurement has two.
const arrival_count = 5

fn design_of(target: Target) -> Design { Design { per_category: target, rotation: :shift(0.9) } }

// Adds a survey for each way to follow this one, and returns their names.
fn add_followers(edit office: Office, leader: Text) -> List<Text> {
  var requests = copy office.requests, names = List<Text>()
  for (kind, target) in kinds {
    var ways: List<Request> = [:apart([leader, "{leader} | {kind}"])]
    for share in shares {
      ways.push(:overlap(leader, "{leader}, {share.text().without_trailing_zeros()} {kind}", share))
    }

    for request in ways {
      name = request.surveys()[1]
      office.add_survey(name, 0, design_of(target))
      requests.push(request)
      names.push(name)
    }
  }

  office.coordinate(requests)
  names
}

// Every chain of up to three surveys.
fn all_chains() -> Office {
  var office = Office.new()
  for (kind, target) in kinds {
    office.add_survey(kind, 0.3, design_of(target))
    for second in add_followers(edit office, kind) { _ = add_followers(edit office, second) }
  }

  office
}

fn rate_after_size(name: Text, size: Size) -> Office {
  var office = Office.new()
  office.add_survey("leader", 0.3, design_of(:size(size)))
  office.add_survey(name, 0, design_of(:rate(0.2)))
  office.coordinate([:apart(["leader", name])])
  office
}

// It's "size | size, 0 rate, 0 size | rate", in which the bias of each part adds up.
fn chain_of_five(name: Text) -> Office {
  var office = Office.new()
  for survey in ["a", "b", "d"] { office.add_survey(survey, 0.3, design_of(:size(4))) }
  for survey in ["c", name] { office.add_survey(survey, 0.3, design_of(:rate(0.2))) }
  office.coordinate([
    :apart(["a", "b"]),
    :overlap("b", "c", 0),
    :overlap("c", "d", 0),
    :apart(["d", name]),
  ])
  office
}

// The follower's arc begins at a member's own position.
fn size_behind_size(pace: Rotation) -> Office {
  var office = Office.new()
  for survey in ["leader", "follower"] {
    office.add_survey(survey, 0.3, Design { per_category: :size(4), rotation: pace })
  }

  office.coordinate([:overlap("leader", "follower", 0)])
  office
}

fn add_members(edit office: Office, edit rng: Rng, count: Size) {
  for _ in 0..count {
    position = rotation.position_from_float(rng.float()) else panic("a random float is below 1")
    office.add_member("{office.members().size}", position, "shops")
  }
}

// Gives a copy of the office new members each time, of whom the last few arrive after `prepare`.
// Returns each member's chance, by survey.
fn chances_in(planned: Office, arrivals: Size, prepare: fn(edit Office)) -> Map<Text, List<F64>> {
  var rng = random.new(1), counts = Map<Text, List<Int>>()
  for _ in 0..office_count {
    var office = copy planned
    add_members(edit office, edit rng, member_count - arrivals)
    prepare(edit office)
    add_members(edit office, edit rng, arrivals)
    for name, sample in office.draw().samples {
      edit times = counts.get_or_insert_by(name, () => List.filled(member_count, 0))
      for id in sample.members() { times[id.to_int() else panic("an id is a number")] += 1 }
    }
  }

  Map.of_pairs(counts.map((name, times) => (name, times.map(n => F64(n) / F64(office_count)))))
}

fn drop_requests_after_a_round(edit office: Office) {
  _ = office.draw()
  office.coordinate([]) catch _ { panic("no requests can always be followed") }
}

// Each chain's second survey now leads, from wherever the first left it.
fn drop_first_links_after_a_round(edit office: Office) {
  _ = office.draw()
  kept = office.requests.filter(request => not kinds.any(kind => request.surveys()[0] == kind.0))
  office.coordinate(kept) catch _ { panic("some of the requests can be followed, as all could") }
}

fn main() -> u8 {
  var chances = chances_in(all_chains(), 0, (edit _) => {})
  crowded = "rate after a crowded size"
  chances[crowded] = chances_in(rate_after_size(crowded, 18), 0, (edit _) => {})[crowded]
  dropped = "rate whose request was dropped"
  chances[dropped] =
    chances_in(rate_after_size(dropped, 4), 0, drop_requests_after_a_round)[dropped]
  long = "rate at the end of a chain of five"
  chances[long] = chances_in(chain_of_five(long), 0, (edit _) => {})[long]

  var faults =
    biased_means.keys().filter(name => not chances.has(name)).map(name => "{name}: no such layout")
  faults.append(faults_in(chances, biased_means))

  // While the requests stand, those who have just arrived have the same chance as the others.
  with_arrivals = chances_in(all_chains(), arrival_count, (edit office) => { _ = office.draw() })
  faults.append(faults_in(with_arrivals, biased_means).map(fault => "with arrivals, {fault}"))
  faults.append(faults_in_carrying_on())
  faults.append(faults_after_following())
  faults.append(faults_in_stretches())

  for fault in faults { Console.print(fault) }
  Console.print("{chances.size} layouts, {faults.size} faults")
  if faults.is_empty() { 0 } else { 1 }
}

fn faults_in(chances: Map<Text, List<F64>>, biased: Map<Text, F64> = Map()) -> List<Text> {
  var faults = List<Text>()
  for name, of_members in chances {
    (mean, expected) = (of_members.sum(), biased.get(name) else 4.0)
    if (mean - expected).abs() > size_tolerance {
      faults.push("{name}: the mean size is {mean.to_fixed(2)}, and not {expected}")
    }

    if of_members.any(chance => (chance - mean / F64(member_count)).abs() > chance_tolerance) {
      faults.push("{name}: the members' chances aren't equal")
    }
  }

  faults
}

// Once a survey's request is dropped, later arrivals have the same chance as the others.
fn faults_in_carrying_on() -> List<Text> {
  paces: List<Rotation> = [:shift(0), :replace(0.25)]
  paces.flat_map(pace => {
    chances = chances_in(size_behind_size(pace), arrival_count, drop_requests_after_a_round)
    faults_in(chances).map(fault => "carrying on by {pace}, {fault}")
  })
}

// No chain leaves a bias behind it, whether all of its requests are dropped or only the first. What
// remains is then a chain of two at most, and none of those is biased.
fn faults_after_following() -> List<Text> {
  all_dropped = chances_in(all_chains(), arrival_count, drop_requests_after_a_round)
  first_dropped = chances_in(all_chains(), arrival_count, drop_first_links_after_a_round)
  faults_in(all_dropped).map(fault => "with its requests dropped, {fault}")
    + faults_in(first_dropped).map(fault => "with its first request dropped, {fault}")
}

// A stretch favors nobody, whether it has room or not, and nor does a round that's sat out.
fn faults_in_stretches() -> List<Text> {
  lengths: List<Share> = [0.1, 0.25, 0.7]
  var office = Office.new()
  for (kind, target) in kinds {
    for length in lengths {
      design = Design { ..design_of(target), stretch: Stretch { start: 0.85, length } }
      office.add_survey("{kind} in a stretch of {length}", 0.9, design)
    }
  }

  faults_in(chances_in(office, arrival_count, (edit each) => {
    _ = each.draw()
    _ = each.draw_only([]) catch _ { panic("a round with nobody due can always be drawn") }
  }))
}
