// Runs long random histories, and checks each round against a plain record of what was asked and
// drawn. Positions are coarse, so that ties and the ends of arcs are met all the time.

import random { Rng }
import rotation { Design, Fraction, Office, Position, Request, Round, Share, Stratum, Target }
import ./helpers { tenths }

const categories: List<Text> = ["mills", "shops"]
const surveys: List<Text> = ["a", "b", "c", "d"]

data Business { position: Position, category: Text, is_open: Bool }

// One business being chosen: the round, the survey, the id and the category.
type Pick = (Int, Text, Text, Text)

data Model {
  businesses: Map<Text, Business> = Map(),
  designs: Map<Text, Design> = Map(),
  requests: List<Request> = [],
  picks: List<Pick> = [],
  rounds: Int = 0,
}

fn one_of(edit rng: Rng, names: [Text]) -> Text { names[rng.below(names.size)] }

fn random_share(edit rng: Rng) -> Share { tenths(rng.below(11)) }

fn random_position(edit rng: Rng) -> Position {
  tenths(rng.below(10)) + if rng.below(4) == 0 { 0.099_999_999_999 } else { 0 }
}

fn random_target(edit rng: Rng) -> Target {
  if rng.below(2) == 0 { return :size(rng.below(7)) }
  :rate(min(random_share(edit rng), random_share(edit rng)))
}

fn random_design(edit rng: Rng) -> Design {
  share = random_share(edit rng)
  Design {
    per_category: random_target(edit rng),
    exceptions: Map.of_pairs([(one_of(edit rng, categories), random_target(edit rng))]),
    rotation: if rng.below(2) == 0 { :shift(share) } else { :replace(share) },
  }
}

fn random_request(edit rng: Rng) -> Request {
  var names = copy surveys
  rng.shuffle(edit names)
  if rng.below(2) == 0 { return :overlap(names[0], names[1], random_share(edit rng)) }
  :apart(names[..2 + rng.below(3)])
}

// Makes a random change, in the model too unless it's refused.
fn change(edit office: Office, edit model: Model, edit rng: Rng) {
  id = "{rng.below(30)}"
  category = one_of(edit rng, categories)
  survey = one_of(edit rng, surveys)
  match rng.below(10) {
    0..=3 => {
      position = random_position(edit rng)
      office.add_member(id, position, category)
      expect not model.businesses.has(id)
      model.businesses[id] = Business { position, category, is_open: true }
    }
    4 => {
      is_open = rng.below(2) == 0
      if is_open { office.reopen_member(id) } else { office.close_member(id) }
      model.businesses[id].is_open = is_open
    }
    5 => {
      office.change_category(id, category)
      model.businesses[id].category = category
    }
    6 => {
      design = random_design(edit rng)
      office.redesign_survey(survey, design)
      model.designs[survey] = design
    }
    7 => office.move_survey(survey, random_position(edit rng))
    else => {
      var requests = List<Request>()
      for _ in 0..rng.below(4) { requests.push(random_request(edit rng)) }
      office.coordinate(requests)
      model.requests = requests
    }
  }
}

fn Model.open_in(self, category: Str) -> List<Text> {
  @businesses.filter((_, business) => business.is_open and business.category == category).keys()
}

fn Model.chosen(self, round: Int, survey: Str) -> Set<Text> {
  Set.of(@picks.filter(pick => pick.0 == round and pick.1 == survey).map(pick => pick.2))
}

fn ids(stratum: Stratum) -> Set<Text> { Set.of(stratum.seats.map(seat => seat.id)) }

// It looks on this lap of the circle and the next, where the code measures a distance.
fn is_inside(stratum: Stratum, position: Position) -> Bool {
  laps: [Fraction; 2] = [position, position + 1]
  laps.any(at => stratum.arc.start <= at < stratum.arc.start + stratum.arc.length)
}

fn Model.check_stratum(self, survey: Str, stratum: Stratum) {
  design = @designs[survey]
  open = @open_in(stratum.category)
  chosen = ids(stratum)
  expect stratum.target == (design.exceptions.get(stratum.category) else design.per_category)
  expect stratum.population == open.size and chosen.size == stratum.seats.size
  expect chosen.all(id => open.has(id) and is_inside(stratum, @businesses[id].position))

  match stratum.target {
    :rate(rate) => expect stratum.arc.length == rate
    :size(size) => expect chosen.size == min(size, open.size)
  }

  // Nobody in the arc is passed over, except where a fixed size has split a tie.
  follows = @requests.any(request => request.surveys()[1..].has(survey))
  for id in open {
    position = @businesses[id].position
    if chosen.has(id) or not is_inside(stratum, position) { continue }
    expect open.count(other => @businesses[other].position == position) > 1
    expect (follows and position == stratum.arc.start)
      or (stratum.target is :size(_) and stratum.seats.last()?.position == position)
  }
}

fn Model.check_turnover(self, round: Round) {
  for survey, sample in round.samples {
    before = @chosen(@rounds - 1, survey)
    now = @chosen(@rounds, survey)
    expect sample.entered.map(entry => entry.id) == now.difference(before).keys().sorted()
    expect sample.left.map(entry => entry.id) == before.difference(now).keys().sorted()
  }
}

fn Model.check_members(self, office: Office) {
  var picks = List<Pick>()
  for id, member in office.members() {
    expect @businesses[id]
      == Business { position: member.position, category: member.category, is_open: member.is_open }
    expect member.times_chosen() == @picks.count(pick => pick.2 == id)
    for spell in member.history {
      for round in spell.first_round..=spell.last_round {
        picks.push((round, spell.survey, id, spell.category))
      }
    }
  }

  expect office.members().size == @businesses.size and picks.sorted() == @picks.sorted()
}

fn check_disjoint_arcs(round: Round) {
  strata = round.samples.values().flat_map(sample => sample.strata)
  for a in strata {
    for b in strata {
      if a.arc.is_disjoint_from(b.arc) { expect not ids(a).has_any(ids(b)) }
    }
  }
}

// The strata are those of the request's surveys, in one category. Returns whether it's crowded.
fn check_request(round: Round, request: Request, strata: [Stratum]) -> Bool {
  population = strata[0].population
  total = strata.sum(stratum => stratum.seats.size)
  rates = strata.sum(stratum => if stratum.target is :rate(rate) { Fraction(rate) } else { 0 })
  everyone = strata.flat_map(stratum => ids(stratum).keys())
  shared = Set.of(everyone.filter(id => everyone.count(other => other == id) > 1))

  match request {
    :apart(_) => {
      expect Set.of(everyone).size == min(total, population)
      if rates <= 1 and strata.all(stratum => stratum.target is :rate(_)) {
        expect shared.is_empty()
      }
    }
    :overlap(_, _, share) => check_overlap(strata[0], strata[1], share)
  }

  reports = round.unavoidable_overlaps.filter(
    found => found.surveys == request.surveys() and found.category == strata[0].category
  )
  if total <= population and rates <= 1 { return false }

  [report] = reports else panic("a crowded category is reported once")
  expect report.excess_rate == max(rates - 1, 0)
  expect report.unavoidable_repeats == max(total - population, 0)
  expect report.repeats == total - Set.of(everyone).size
  expect report.shared == shared.keys().sorted()
  true
}

fn check_overlap(leader: Stratum, follower: Stratum, share: Share) {
  shared = ids(leader).intersection(ids(follower)).size
  (led, followed) = (leader.seats.size, follower.seats.size)
  forced = led + followed - leader.population
  if share == 1 { expect shared == min(led, followed) }
  if share == 0 and forced <= 0 { expect shared == 0 }
  if follower.target is :size(_) {
    expect shared == max(min((share * followed + 0.5).to_int(:down), led), forced)
  }
}

fn Model.check_requests(self, round: Round) {
  var crowded = 0
  for request in @requests {
    for at in 0..round.samples["a"].strata.size {
      strata = request.surveys().map(name => round.samples[name].strata[at])
      if check_request(round, request, strata) { crowded += 1 }
    }
  }

  expect round.unavoidable_overlaps.size == crowded
}

fn draw_and_check(edit office: Office, edit model: Model) {
  round = office.draw()
  model.rounds += 1
  expect round.number == model.rounds and round.samples.keys() == surveys
  expect office.designs() == model.designs
  for survey, sample in round.samples {
    expect sample.strata.sum(stratum => stratum.population)
      == model.businesses.count((_, business) => business.is_open)
    for stratum in sample.strata {
      model.check_stratum(survey, stratum)
      for id in ids(stratum) {
        model.picks.push((model.rounds, survey, id, stratum.category))
      }
    }
  }

  check_disjoint_arcs(round)
  model.check_requests(round)
  model.check_turnover(round)
  model.check_members(office)
}

test "every rule holds in every round of a random history" {
  var rng = random.new(u64(each(0..300))), office = Office.new(), model = Model {}
  for survey in surveys {
    model.designs[survey] = random_design(edit rng)
    office.add_survey(survey, random_position(edit rng), model.designs[survey])
  }

  for _ in 0..15 {
    for _ in 0..rng.below(16) {
      before = copy office
      change(edit office, edit model, edit rng) catch _ { expect office == before }
    }

    expect Office.from_json(office.to_json()) == office
    draw_and_check(edit office, edit model)
  }
}
