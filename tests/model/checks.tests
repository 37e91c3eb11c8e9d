// Checks each call and each round of an office against the model.

import rotation { Fraction, Office, Position, Request, Round, Share, Spell, Spill, Stratum }
import ./arc_model
import ./office_model { Business, Call, Model, Pick }

// A call is refused only with a reason, and then it changes nothing.
pub fn call_and_check(edit office: Office, edit model: Model, call: Call) {
  refusals = model.refusals(call)
  if refusals.is_empty() {
    call_office(edit office, call)
    model.apply(call)
  } else {
    before = copy office
    expect call_office(edit office, call) fails refusal and refusals.has(refusal)
    expect office == before
  }
}

fn call_office(edit office: Office, call: Call) {
  match call {
    :add_member(id, position, category) => office.add_member(id, position, category)
    :close_member(id) => office.close_member(id)
    :reopen_member(id) => office.reopen_member(id)
    :change_category(id, category) => office.change_category(id, category)
    :add_survey(name, start, design) => office.add_survey(name, start, design)
    :redesign_survey(name, design) => office.redesign_survey(name, design)
    :move_survey(name, start) => office.move_survey(name, start)
    :end_survey(name) => office.end_survey(name)
    :coordinate(requests) => office.coordinate(requests)
  }
}

// Returns whether these surveys can be drawn. If they can't, it checks that the office refuses.
pub fn check_can_draw(edit office: Office, model: Model, due: [Text]) -> Bool {
  refusals = model.draw_refusals(due)
  if refusals.is_empty() { return true }
  before = copy office
  expect office.draw_only(due) fails refusal and refusals.has(refusal)
  expect office == before
  false
}

// Checks the round that the office has just drawn, and adds it to the model.
pub fn check_round(office: Office, edit model: Model, round: Round, due: [Text]) {
  model.rounds += 1
  model.asked = model.requests_among(due)
  for survey in model.surveys.filter(name => not due.has(name)) {
    model.sat_out.add((model.rounds, survey))
  }

  expect round.number == model.rounds
  expect round.samples.keys() == model.surveys.filter(name => due.has(name))
  expect office.designs() == model.designs and office.designs().keys() == model.surveys
  for survey, sample in round.samples {
    expect sample.strata.map(stratum => stratum.category) == model.categories_in_use()
    expect sample.strata.sum(stratum => stratum.population)
      == model.businesses.count((_, business) => business.is_open)
    for stratum in sample.strata {
      model.check_stratum(survey, stratum)
      for id in ids(stratum) {
        model.picks.push((model.rounds, survey, id, stratum.category))
      }
    }
  }

  check_disjoint_arcs(round)
  model.check_minimums(round)
  model.check_starts(round)
  model.check_spills(round)
  model.check_requests(round)
  model.check_turnover(round)
  model.check_members(office)

  model.businesses_in[model.rounds] = model.businesses
  model.move_surveys_on(round)
}

fn Model.check_stratum(self, survey: Str, stratum: Stratum) {
  design = @designs[survey]
  open = @open_in(stratum.category)
  chosen = ids(stratum)
  expect stratum.population == open.size and chosen.size == stratum.seats.size
  expect stratum.arc.stretch == design.stretch
  if design.stretch is some(stretch) {
    return arc_model.check_walk(stratum, stretch, @seats_in(stratum.category))
  }

  expect chosen.all(id => open.has(id) and is_inside(stratum, @businesses[id].position))

  match stratum.target {
    :rate(rate) => expect stratum.arc.length == rate
    :size(size) => {
      expect chosen.size == min(size, open.size)
      arc_model.check_fixed_size_length(stratum, size)
    }
  }

  // Nobody in the arc is passed over, except where a fixed size has split a tie, by id.
  follows = @asked.any(request => request.surveys()[1..].has(survey))
  for id in open {
    position = @businesses[id].position
    if chosen.has(id) or not is_inside(stratum, position) { continue }
    expect open.count(other => @businesses[other].position == position) > 1
    tied = stratum.seats.filter(seat => seat.position == position)
    expect (follows and position == stratum.arc.start and tied.all(seat => id < seat.id))
      or (stratum.target is :size(_)
        and stratum.seats.last() is some(last)
        and last.position == position
        and last.id < id)
  }
}

fn ids(stratum: Stratum) -> Set<Text> { Set.of(stratum.seats.map(seat => seat.id)) }

// It looks on this lap of the circle and the next, where the code measures a distance.
fn is_inside(stratum: Stratum, position: Position) -> Bool {
  laps: [Fraction; 2] = [position, position + 1]
  laps.any(at => stratum.arc.start <= at < stratum.arc.start + stratum.arc.length)
}

fn check_disjoint_arcs(round: Round) {
  strata = round.samples.values().flat_map(sample => sample.strata)
  for a in strata {
    for b in strata {
      if a.arc.is_disjoint_from(b.arc) { expect not ids(a).has_any(ids(b)) }
    }
  }
}

fn Model.check_minimums(self, round: Round) {
  for at, category in @categories_in_use() {
    (strata, open) = (strata_at(round, at), @seats_in(category))
    for survey in strata.keys() {
      arc_model.check_minimum(survey, @designs[survey], @asked, strata, open)
    }
  }
}

// Each arc is where a request puts it, or else one step on from its last even start.
fn Model.check_starts(self, round: Round) {
  for at, category in @categories_in_use() {
    strata = strata_at(round, at)
    open = @seats_in(category)
    for survey, stratum in strata {
      if arc_model.check_placed_start(survey, @asked, strata, open) { continue }
      @tracks[survey].check_own_start(@designs[survey], stratum)
    }
  }
}

// One category's strata, by survey.
pub fn strata_at(round: Round, at: Size) -> Map<Text, Stratum> {
  Map.of_pairs(round.samples.map((survey, sample) => (survey, sample.strata[at])))
}

// A survey only leaves its stretch for want of room, and everyone that it takes there is listed.
fn Model.check_spills(self, round: Round) {
  var spills = List<Spill>()
  for survey, sample in round.samples {
    stretch = @designs[survey].stretch else continue
    for stratum in sample.strata {
      outside = stratum.seats.filter(seat => not arc_model.is_in(stretch, seat.position))
      if outside.is_empty() { continue }
      spills.push(Spill {
        survey,
        category: stratum.category,
        members: outside.map(seat => seat.id),
      })

      expect match stratum.target {
        :rate(rate) => rate > stretch.length
        :size(size) =>
          size > @seats_in(stratum.category).count(seat => arc_model.is_in(stretch, seat.position))
      }
    }
  }

  expect round.spills() == spills
}

fn Model.check_requests(self, round: Round) {
  var crowded = 0
  for request in @asked {
    for at in 0..@categories_in_use().size {
      strata = request.surveys().map(name => round.samples[name].strata[at])
      if @check_request(round, request, strata) { crowded += 1 }
    }
  }

  expect round.unavoidable_overlaps.size == crowded
}

// The strata are those of the request's surveys, in one category. Returns whether it's crowded.
fn Model.check_request(self, round: Round, request: Request, strata: [Stratum]) -> Bool {
  population = strata[0].population
  total = strata.sum(stratum => stratum.seats.size)
  rates = strata.sum(stratum => if stratum.target is :rate(rate) { Fraction(rate) } else { 0 })
  everyone = strata.flat_map(stratum => ids(stratum).keys())
  shared = Set.of(everyone.filter(id => everyone.count(other => other == id) > 1))

  match request {
    :apart(_) => {
      expect Set.of(everyone).size == min(total, population)
      if rates <= 1 and strata.all(stratum => stratum.target is :rate(_)) {
        expect shared.is_empty()
      }
    }
    :overlap(_, _, share) => @check_overlap(strata[0], strata[1], share)
  }

  reports = round.unavoidable_overlaps.filter(
    found => found.surveys == request.surveys() and found.category == strata[0].category
  )
  is_unmet = request is :overlap(_, _, share) and share == 0 and not shared.is_empty()
  if total <= population and rates <= 1 and not is_unmet { return false }

  [report] = reports else panic("a crowded category is reported once")
  expect report.excess_rate == max(rates - 1, 0)
  expect report.unavoidable_repeats == max(total - population, 0)
  expect report.repeats == total - Set.of(everyone).size
  expect report.shared == shared.keys().sorted()
  true
}

fn Model.check_overlap(self, leader: Stratum, follower: Stratum, share: Share) {
  shared = ids(leader).intersection(ids(follower)).size
  (led, followed) = (leader.seats.size, follower.seats.size)
  forced = led + followed - leader.population
  if share == 1 { expect shared == min(led, followed) }
  if share == 0 and forced <= 0 and shared > 0 {
    // Only a rate that's too long can do this, when those before a split tie are in neither sample.
    expect follower.target is :rate(rate) and leader.arc.length + rate > 1
    passed_over = @open_in(leader.category).count(id => {
      @businesses[id].position == leader.arc.start
        and not ids(leader).has(id)
        and not ids(follower).has(id)
    })

    expect shared == forced + passed_over
  }

  if follower.target is :size(_) {
    expect shared == max(min((share * followed + 0.5).to_int(:down), led), forced)
  }
}

fn Model.check_turnover(self, round: Round) {
  for survey, sample in round.samples {
    since = @round_before(@rounds, survey)
    before = @chosen(since, survey)
    now = @chosen(@rounds, survey)
    expect sample.members().sorted() == now.keys().sorted()
    expect sample.entered == @changes(now.difference(before), since)
    expect sample.left == @changes(before.difference(now), since)
  }
}

fn Model.check_members(self, office: Office) {
  var picks = List<Pick>()
  for id, member in office.members() {
    expect @businesses[id]
      == Business { position: member.position, category: member.category, is_open: member.is_open }
    expect member.times_chosen() == @picks.count(pick => pick.2 == id)
    @check_spells(member.history)
    for spell in member.history {
      for round in spell.rounds() { picks.push((round, spell.survey, id, spell.category)) }
    }
  }

  expect office.members().keys() == @businesses.keys() and picks.sorted() == @picks.sorted()
}

// Spells are in the order that they began, and none is just the rest of another. Each has all the
// rounds between its ends, but for those that its survey sat out.
fn Model.check_spells(self, history: [Spell]) {
  expect history.map(spell => spell.first_round).is_sorted()
  for spell in history {
    expect not history.any(next => {
      (next.survey, next.category, @round_before(next.first_round, next.survey))
        == (spell.survey, spell.category, spell.last_round)
    })

    for round in spell.first_round..=spell.last_round {
      expect spell.rounds().has(round) != @sat_out.has((round, spell.survey))
    }
  }
}
