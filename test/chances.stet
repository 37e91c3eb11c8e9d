// Measures each member's chance in every layout of requests. support/measuring.stet says how, and
// how a survey's name spells its layout.

import rotation { Office }
import ./support/measuring {
  all_chains, arrival_count, chances_in, design_of, drop_requests_after_a_round, faults_in,
}

// The layouts whose mean isn't 4, because the members' own positions have placed a rate's arc.
// README.md warns of them. Any other layout has to be unbiased.
const biased_means: Map<Text, F64> = Map.of_pairs([
  ("size | rate, 0 rate", 4.41),
  ("size | size, 0 rate", 4.41),
  ("size | rate, 0.5 rate", 4.86),
  ("size | size, 0.5 rate", 4.86),
  ("rate, 0 size | rate", 3.0),
  ("size, 0 size | rate", 3.0),
  ("rate, 0 size, 0.5 rate", 4.86),
  ("size, 0 size, 0.5 rate", 4.86),
  ("rate, 0 size, 1 rate", 4.41),
  ("size, 0 size, 1 rate", 4.41),
  ("rate, 0.5 size, 0.5 rate", 4.35),
  ("size, 0.5 size, 0.5 rate", 4.35),
  ("rate, 0.5 size, 1 rate", 4.06),
  ("size, 0.5 size, 1 rate", 4.06),
  ("rate after a crowded size", 3.2),
  ("rate at the end of a chain of five", 2.35),
])

fn rate_after_size(name: Text, size: Size) -> Office {
  var office = Office.new()
  office.add_survey("leader", 0.3, design_of(:size(size)))
  office.add_survey(name, 0, design_of(:rate(0.2)))
  office.coordinate([:apart(["leader", name])])
  office
}

// It's "size | size, 0 rate, 0 size | rate", in which the bias of each part adds up.
fn chain_of_five(name: Text) -> Office {
  var office = Office.new()
  for survey in ["a", "b", "d"] { office.add_survey(survey, 0.3, design_of(:size(4))) }
  for survey in ["c", name] { office.add_survey(survey, 0.3, design_of(:rate(0.2))) }
  office.coordinate([
    :apart(["a", "b"]),
    :overlap("b", "c", 0),
    :overlap("c", "d", 0),
    :apart(["d", name]),
  ])
  office
}

fn main() -> u8 {
  var chances = chances_in(all_chains(), 0, (edit _) => {})
  crowded = "rate after a crowded size"
  chances[crowded] = chances_in(rate_after_size(crowded, 18), 0, (edit _) => {})[crowded]
  dropped = "rate whose request was dropped"
  chances[dropped] =
    chances_in(rate_after_size(dropped, 4), 0, drop_requests_after_a_round)[dropped]
  long = "rate at the end of a chain of five"
  chances[long] = chances_in(chain_of_five(long), 0, (edit _) => {})[long]

  var faults =
    biased_means.keys().filter(name => not chances.has(name)).map(name => "{name}: no such layout")
  faults.append(faults_in(chances, biased_means))

  // While the requests stand, those who have just arrived have the same chance as the others.
  with_arrivals = chances_in(all_chains(), arrival_count, (edit office) => { _ = office.draw() })
  faults.append(faults_in(with_arrivals, biased_means).map(fault => "with arrivals, {fault}"))

  for fault in faults { Console.print(fault) }
  Console.print("{chances.size} layouts, {faults.size} faults")
  if faults.is_empty() { 0 } else { 1 }
}
