// Measures each member's chance of being chosen, over many offices of 20 members at random
// positions. A survey has a rate of 0.2 or a size of 4, so it should take 4 of them on average.
//
// A survey's name spells its layout. "size | size, 0.5 rate" is a rate that overlaps by 0.5 a size
// that's kept apart from another size.

import random { Rng }
import rotation { Design, Office, Request, Share, Target }

const office_count = 10_000
const member_count = 20
pub const kinds: List<(Text, Target)> = [("rate", :rate(0.2)), ("size", :size(4))]
const shares: List<Share> = [0, 0.5, 1]

// These are about four standard errors of a mean size, and five of one member's chance.
const size_tolerance = 0.075
const chance_tolerance = 0.02

// The last few members arrive after the first round, where a measurement has two.
pub const arrival_count = 5

pub fn design_of(target: Target) -> Design {
  Design { per_category: target, rotation: :shift(0.9) }
}

// Adds a survey for each way to follow this one, and returns their names.
fn add_followers(edit office: Office, leader: Text) -> List<Text> {
  var requests = copy office.requests, names = List<Text>()
  for (kind, target) in kinds {
    var ways: List<Request> = [:apart([leader, "{leader} | {kind}"])]
    for share in shares {
      ways.push(:overlap(leader, "{leader}, {share.text().without_trailing_zeros()} {kind}", share))
    }

    for request in ways {
      name = request.surveys()[1]
      office.add_survey(name, 0, design_of(target))
      requests.push(request)
      names.push(name)
    }
  }

  office.coordinate(requests)
  names
}

// Every chain of up to three surveys.
pub fn all_chains() -> Office {
  var office = Office.new()
  for (kind, target) in kinds {
    office.add_survey(kind, 0.3, design_of(target))
    for second in add_followers(edit office, kind) { _ = add_followers(edit office, second) }
  }

  office
}

fn add_members(edit office: Office, edit rng: Rng, count: Size) {
  for _ in 0..count {
    position = rotation.position_from_float(rng.float()) else panic("a random float is below 1")
    office.add_member("{office.members().size}", position, "shops")
  }
}

// Gives a copy of the office new members each time, of whom the last few arrive after `prepare`.
// Returns each member's chance, by survey.
pub fn chances_in(
  planned: Office,
  arrivals: Size,
  prepare: fn(edit Office),
) -> Map<Text, List<F64>> {
  var rng = random.new(1), counts = Map<Text, List<Int>>()
  for _ in 0..office_count {
    var office = copy planned
    add_members(edit office, edit rng, member_count - arrivals)
    prepare(edit office)
    add_members(edit office, edit rng, arrivals)
    for name, sample in office.draw().samples {
      edit times = counts.get_or_insert_by(name, () => List.filled(member_count, 0))
      for id in sample.members() { times[id.to_int() else panic("an id is a number")] += 1 }
    }
  }

  Map.of_pairs(counts.map((name, times) => (name, times.map(n => F64(n) / F64(office_count)))))
}

pub fn drop_requests_after_a_round(edit office: Office) {
  _ = office.draw()
  office.coordinate([]) catch _ { panic("no requests can always be followed") }
}

pub fn faults_in(chances: Map<Text, List<F64>>, biased: Map<Text, F64> = Map()) -> List<Text> {
  var faults = List<Text>()
  for name, of_members in chances {
    (mean, expected) = (of_members.sum(), biased.get(name) else 4.0)
    if (mean - expected).abs() > size_tolerance {
      faults.push("{name}: the mean size is {mean.to_fixed(2)}, and not {expected}")
    }

    if of_members.any(chance => (chance - mean / F64(member_count)).abs() > chance_tolerance) {
      faults.push("{name}: the members' chances aren't equal")
    }
  }

  faults
}
