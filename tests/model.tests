// Runs long random histories, and checks each round against a plain record of what was asked and
// drawn. Positions are coarse, so that ties and the ends of arcs are met all the time.

import random { Rng }
import rotation {
  Cause, Change, Design, DrawRefusal, Fraction, Office, Position, Refusal, Request, Round, Seat,
  Share, Spell, Spill, Stratum, Stretch, Target,
}
import ./arcs { EvenArc, Track }
import ./helpers { tenths }

const categories: List<Text> = ["banks", "mills", "shops"]
const surveys: List<Text> = ["a", "b", "c", "d", "e"]

data Business { position: Position, category: Text, is_open: Bool }

// One business being chosen: the round, the survey, the id and the category.
type Pick = (Int, Text, Text, Text)

// What a history uses. Each includes those before it.
type Features = plain | sitting_out | stretches | minimums

data Model {
  features: Features,
  businesses: Map<Text, Business> = Map(),
  businesses_in: Map<Int, Map<Text, Business>> = Map(),  // By round.
  surveys: List<Text> = [],                              // In the order that they were added.
  designs: Map<Text, Design> = Map(),
  tracks: Map<Text, Track> = Map(),
  requests: List<Request> = [],
  asked: List<Request> = [],  // The requests among the surveys that are due.
  picks: List<Pick> = [],
  sat_out: Set<(Int, Text)> = Set(),  // Each has a round, and a survey that wasn't due in it.
  rounds: Int = 0,
}

type Call =
  | add_member(Text, Position, Text)
  | close_member(Text)
  | reopen_member(Text)
  | change_category(Text, Text)
  | add_survey(Text, Position, Design)
  | redesign_survey(Text, Design)
  | move_survey(Text, Position)
  | end_survey(Text)
  | coordinate(List<Request>)

fn one_of(edit rng: Rng, names: [Text]) -> Text { names[rng.below(names.size)] }

// Banks are rare, so that a category often has one member or none.
fn random_category(edit rng: Rng) -> Text {
  if rng.below(12) == 0 { "banks" } else { one_of(edit rng, ["mills", "shops"]) }
}

// Most are tenths, so that arcs end on members. The rest use all twelve places.
fn random_share(edit rng: Rng) -> Share {
  if rng.below(5) == 0 {
    Fraction.units(rng.below(1_000_000_000_000))
  } else {
    tenths(rng.below(11))
  }
}

fn random_position(edit rng: Rng) -> Position {
  tenths(rng.below(10)) + if rng.below(4) == 0 { 0.099_999_999_999 } else { 0 }
}

fn random_target(edit rng: Rng) -> Target {
  if rng.below(2) == 0 { return :size(rng.below(7)) }
  :rate(min(random_share(edit rng), random_share(edit rng)))
}

fn Model.random_design(self, edit rng: Rng) -> Design {
  share = random_share(edit rng)
  var exceptions = Map<Text, Target>()
  for _ in 0..rng.below(3) {
    exceptions[random_category(edit rng)] = random_target(edit rng)
  }

  Design {
    per_category: random_target(edit rng),
    exceptions,
    rotation: if rng.below(2) == 0 { :shift(share) } else { :replace(share) },
    stretch: if @features is :stretches | :minimums and rng.below(2) == 0 {
      random_stretch(edit rng)
    } else {
      none
    },
    minimum: if @features == :minimums { rng.below(6) } else { 0 },
  }
}

// A few are as short as they can be.
fn random_stretch(edit rng: Rng) -> Stretch {
  Stretch {
    start: random_position(edit rng),
    length: max(random_share(edit rng), 0.000_000_000_001),
  }
}

// It mostly names surveys that are running with no stretch, so that it's often accepted.
fn random_request(edit rng: Rng, running: [Text]) -> Request {
  var names: List<Text> = if running.size < 2 or rng.below(10) == 0 { surveys } else { running }
  rng.shuffle(edit names)
  if rng.below(2) == 0 { return :overlap(names[0], names[1], random_share(edit rng)) }
  :apart(names[..2 + rng.below(names.size - 1)])
}

fn Model.random_call(self, edit rng: Rng) -> Call {
  id = "{rng.below(30)}"
  survey = one_of(edit rng, surveys)
  match rng.below(24) {
    0..=7 => :add_member(id, random_position(edit rng), random_category(edit rng))
    8..=9 => :close_member(id)
    10..=11 => :reopen_member(id)
    12..=13 => :change_category(id, random_category(edit rng))
    14..=15 => :add_survey(survey, random_position(edit rng), @random_design(edit rng))
    16..=17 => :redesign_survey(survey, @random_design(edit rng))
    18 => :move_survey(survey, random_position(edit rng))
    19 => :end_survey(survey)
    else => {
      running = @surveys.filter(name => not @has_stretch(name))
      var requests = List<Request>()
      for _ in 0..rng.below(4) { requests.push(random_request(edit rng, running)) }
      :coordinate(requests)
    }
  }
}

fn call_office(edit office: Office, call: Call) {
  match call {
    :add_member(id, position, category) => office.add_member(id, position, category)
    :close_member(id) => office.close_member(id)
    :reopen_member(id) => office.reopen_member(id)
    :change_category(id, category) => office.change_category(id, category)
    :add_survey(name, start, design) => office.add_survey(name, start, design)
    :redesign_survey(name, design) => office.redesign_survey(name, design)
    :move_survey(name, start) => office.move_survey(name, start)
    :end_survey(name) => office.end_survey(name)
    :coordinate(requests) => office.coordinate(requests)
  }
}

fn Model.apply(edit self, call: Call) {
  match call {
    :add_member(id, position, category) => {
      @businesses[id] = Business { position, category, is_open: true }
    }
    :close_member(id) => @businesses[id].is_open = false
    :reopen_member(id) => @businesses[id].is_open = true
    :change_category(id, category) => @businesses[id].category = category
    :add_survey(name, start, design) => {
      @surveys.push(name)
      @tracks[name] = Track.new(start, categories)
      @designs[name] = design
    }
    :redesign_survey(name, design) => @designs[name] = design
    :move_survey(name, start) => @tracks[name] = Track.new(start, categories)
    :end_survey(name) => {
      @surveys = @surveys.filter(other => other != name)
      _ = @designs.swap_remove(name)
    }
    :coordinate(requests) => @requests = requests
  }
}

// Every reason that the office could give for refusing the call.
fn Model.refusals(self, call: Call) -> List<Refusal> {
  match call {
    :add_member(id, _, _) => if @businesses.has(id) { [:member_exists(id)] } else { [] }
    :close_member(id) | :reopen_member(id) | :change_category(id, _) => {
      if @businesses.has(id) { [] } else { [:unknown_member(id)] }
    }
    :add_survey(name, _, _) => if @surveys.has(name) { [:survey_exists(name)] } else { [] }
    :move_survey(name, _) => @unknown_among([name])
    :redesign_survey(name, design) if design.stretch is none => @unknown_among([name])
    :redesign_survey(name, _) | :end_survey(name) => {
      is_named = @requests.any(request => request.surveys().has(name))
      if is_named { [:survey_in_request(name)] } else { @unknown_among([name]) }
    }
    :coordinate(requests) => {
      names = requests.flat_map(request => request.surveys())
      stretched = names.filter(name => @has_stretch(name))
      @unknown_among(names)
        + tangles_in(requests)
        + stretched.map(name => Refusal.survey_in_request(name))
    }
  }
}

fn Model.has_stretch(self, name: Str) -> Bool {
  @designs.get(name) is some(design) and design.stretch is not none
}

fn Model.unknown_among(self, names: [Text]) -> List<Refusal> {
  names.filter(name => not @surveys.has(name)).map(name => Refusal.unknown_survey(name))
}

fn leaders_of(name: Text, requests: [Request]) -> List<Text> {
  followed = requests.filter(request => request.surveys()[1..].has(name))
  followed.map(request => request.surveys()[0])
}

fn tangles_in(requests: [Request]) -> List<Refusal> {
  var found = List<Refusal>()
  for name in surveys {
    if leaders_of(name, requests).size > 1 { found.push(:follows_twice(name)) }

    // A chain of leaders that's longer than the list of surveys has gone around in a circle.
    var above: List<Text> = [name]
    for _ in surveys { above = above.flat_map(each => leaders_of(each, requests)) }
    if not above.is_empty() { found.push(:circular_requests(name)) }
  }

  found
}

// A call is refused only with a reason, and then it changes nothing.
fn call_and_check(edit office: Office, edit model: Model, call: Call) {
  refusals = model.refusals(call)
  if refusals.is_empty() {
    call_office(edit office, call)
    model.apply(call)
  } else {
    before = copy office
    expect call_office(edit office, call) fails refusal and refusals.has(refusal)
    expect office == before
  }
}

// Every reason that the office could give for refusing to draw these surveys.
fn Model.draw_refusals(self, due: [Text]) -> List<DrawRefusal> {
  var found =
    due.filter(name => not @surveys.has(name)).map(name => DrawRefusal.unknown_survey(name))
  for request in @requests {
    names = request.surveys()
    for at, name in names {
      for earlier in names[..at] {
        if due.has(name) and not due.has(earlier) { found.push(:leader_not_due(name, earlier)) }
      }
    }
  }

  found
}

// Tries random lists of names until one can be drawn, and checks that the others are refused.
fn random_due(edit office: Office, model: Model, edit rng: Rng) -> List<Text> {
  loop {
    var due = List<Text>()
    for _ in 0..rng.below(10) {
      due.push(
        one_of(
          edit rng,
          if model.surveys.is_empty() or rng.below(20) == 0 { surveys } else { model.surveys },
        )
      )
    }

    refusals = model.draw_refusals(due)
    if refusals.is_empty() { return due }
    before = copy office
    expect office.draw_only(due) fails refusal and refusals.has(refusal)
    expect office == before
  }
}

fn Model.requests_among(self, due: [Text]) -> List<Request> {
  var asked = List<Request>()
  for request in @requests {
    names = request.surveys().filter(name => due.has(name))
    if names.size > 1 {
      asked.push(if request is :apart(_) { :apart(names) } else { request })
    }
  }

  asked
}

// The last round before this one that the survey didn't sit out.
fn Model.round_before(self, round: Int, survey: Text) -> Int {
  var earlier = round - 1
  while @sat_out.has((earlier, survey)) { earlier -= 1 }
  earlier
}

// Those that have an open member, or that a design names, in order.
fn Model.categories_in_use(self) -> List<Text> {
  categories.filter(category => {
    not @open_in(category).is_empty()
      or @designs.any((_, design) => design.exceptions.has(category))
  })
}

fn Model.open_in(self, category: Str) -> List<Text> {
  @businesses.filter((_, business) => business.is_open and business.category == category).keys()
}

fn Model.seats_in(self, category: Str) -> List<Seat> {
  @open_in(category).map(id => Seat { id, position: @businesses[id].position })
}

fn Model.chosen(self, round: Int, survey: Str) -> Set<Text> {
  Set.of(@picks.filter(pick => pick.0 == round and pick.1 == survey).map(pick => pick.2))
}

fn ids(stratum: Stratum) -> Set<Text> { Set.of(stratum.seats.map(seat => seat.id)) }

// It looks on this lap of the circle and the next, where the code measures a distance.
fn is_inside(stratum: Stratum, position: Position) -> Bool {
  laps: [Fraction; 2] = [position, position + 1]
  laps.any(at => stratum.arc.start <= at < stratum.arc.start + stratum.arc.length)
}

fn Model.check_stratum(self, survey: Str, stratum: Stratum) {
  design = @designs[survey]
  open = @open_in(stratum.category)
  chosen = ids(stratum)
  expect stratum.population == open.size and chosen.size == stratum.seats.size
  expect stratum.arc.stretch == design.stretch
  if design.stretch is some(stretch) {
    return arcs.check_walk(stratum, stretch, @seats_in(stratum.category))
  }

  expect chosen.all(id => open.has(id) and is_inside(stratum, @businesses[id].position))

  match stratum.target {
    :rate(rate) => expect stratum.arc.length == rate
    :size(size) => {
      expect chosen.size == min(size, open.size)
      arcs.check_fixed_size_length(stratum, size)
    }
  }

  // Nobody in the arc is passed over, except where a fixed size has split a tie, by id.
  follows = @asked.any(request => request.surveys()[1..].has(survey))
  for id in open {
    position = @businesses[id].position
    if chosen.has(id) or not is_inside(stratum, position) { continue }
    expect open.count(other => @businesses[other].position == position) > 1
    tied = stratum.seats.filter(seat => seat.position == position)
    expect (follows and position == stratum.arc.start and tied.all(seat => id < seat.id))
      or (stratum.target is :size(_)
        and stratum.seats.last() is some(last)
        and last.position == position
        and last.id < id)
  }
}

// A survey only leaves its stretch for want of room, and everyone that it takes there is listed.
fn Model.check_spills(self, round: Round) {
  var spills = List<Spill>()
  for survey, sample in round.samples {
    stretch = @designs[survey].stretch else continue
    for stratum in sample.strata {
      outside = stratum.seats.filter(seat => not arcs.is_in(stretch, seat.position))
      if outside.is_empty() { continue }
      spills.push(Spill {
        survey,
        category: stratum.category,
        members: outside.map(seat => seat.id),
      })

      expect match stratum.target {
        :rate(rate) => rate > stretch.length
        :size(size) =>
          size > @seats_in(stratum.category).count(seat => arcs.is_in(stretch, seat.position))
      }
    }
  }

  expect round.spills() == spills
}

// One category's strata, by survey.
fn strata_at(round: Round, at: Size) -> Map<Text, Stratum> {
  Map.of_pairs(round.samples.map((survey, sample) => (survey, sample.strata[at])))
}

// Each arc is where a request puts it, or else one step on from its last even start.
fn Model.check_starts(self, round: Round) {
  for at, category in @categories_in_use() {
    strata = strata_at(round, at)
    open = @seats_in(category)
    for survey, stratum in strata {
      if arcs.check_placed_start(survey, @asked, strata, open) { continue }
      @tracks[survey].check_own_start(@designs[survey], stratum)
    }
  }
}

// The surveys that were due move on in every category.
fn Model.keep_even_starts(edit self, round: Round) {
  even_arcs = Map.of(categories, category => (category, @even_arcs_in(category, round)))
  for survey in round.samples.keys() {
    starts = Map.of(categories, category => {
      (category, arcs.even_start(survey, @asked, even_arcs[category]))
    })

    @tracks[survey].finish_round(starts)
  }
}

fn Model.even_arcs_in(self, category: Text, round: Round) -> Map<Text, EvenArc> {
  Map.of(round.samples.keys(), survey => {
    design = @designs[survey]
    if @open_in(category).is_empty() {
      return (survey, @tracks[survey].even_arc_in_empty(design, category))
    }

    at = @categories_in_use().find(category) else panic("it has an open member")
    (survey, arcs.even_arc_of(design, round.samples[survey].strata[at]))
  })
}

fn Model.check_minimums(self, round: Round) {
  for at, category in @categories_in_use() {
    (strata, open) = (strata_at(round, at), @seats_in(category))
    for survey in strata.keys() {
      arcs.check_minimum(survey, @designs[survey], @asked, strata, open)
    }
  }
}

fn Model.cause_for(self, id: Str, since: Int) -> Cause {
  now = @businesses[id]
  if not now.is_open { return :closed }
  if since == 0 { return :arrived }
  match @businesses_in[since].get(id) {
    some(before) if before == now => :arc_changed
    some(before) if before.is_open => :changed_category
    else => :arrived
  }
}

fn Model.changes(self, ids: Set<Text>, since: Int) -> List<Change> {
  ids.keys().sorted().map(id => Change { id, cause: @cause_for(id, since) })
}

fn Model.check_turnover(self, round: Round) {
  for survey, sample in round.samples {
    since = @round_before(@rounds, survey)
    before = @chosen(since, survey)
    now = @chosen(@rounds, survey)
    expect sample.members().sorted() == now.keys().sorted()
    expect sample.entered == @changes(now.difference(before), since)
    expect sample.left == @changes(before.difference(now), since)
  }
}

// Spells are in the order that they began, and none is just the rest of another. Each has all the
// rounds between its ends, but for those that its survey sat out.
fn Model.check_spells(self, history: [Spell]) {
  expect history.map(spell => spell.first_round).is_sorted()
  for spell in history {
    expect not history.any(next => {
      (next.survey, next.category, @round_before(next.first_round, next.survey))
        == (spell.survey, spell.category, spell.last_round)
    })

    for round in spell.first_round..=spell.last_round {
      expect spell.rounds().has(round) != @sat_out.has((round, spell.survey))
    }
  }
}

fn Model.check_members(self, office: Office) {
  var picks = List<Pick>()
  for id, member in office.members() {
    expect @businesses[id]
      == Business { position: member.position, category: member.category, is_open: member.is_open }
    expect member.times_chosen() == @picks.count(pick => pick.2 == id)
    @check_spells(member.history)
    for spell in member.history {
      for round in spell.rounds() { picks.push((round, spell.survey, id, spell.category)) }
    }
  }

  expect office.members().keys() == @businesses.keys() and picks.sorted() == @picks.sorted()
}

fn check_disjoint_arcs(round: Round) {
  strata = round.samples.values().flat_map(sample => sample.strata)
  for a in strata {
    for b in strata {
      if a.arc.is_disjoint_from(b.arc) { expect not ids(a).has_any(ids(b)) }
    }
  }
}

// The strata are those of the request's surveys, in one category. Returns whether it's crowded.
fn Model.check_request(self, round: Round, request: Request, strata: [Stratum]) -> Bool {
  population = strata[0].population
  total = strata.sum(stratum => stratum.seats.size)
  rates = strata.sum(stratum => if stratum.target is :rate(rate) { Fraction(rate) } else { 0 })
  everyone = strata.flat_map(stratum => ids(stratum).keys())
  shared = Set.of(everyone.filter(id => everyone.count(other => other == id) > 1))

  match request {
    :apart(_) => {
      expect Set.of(everyone).size == min(total, population)
      if rates <= 1 and strata.all(stratum => stratum.target is :rate(_)) {
        expect shared.is_empty()
      }
    }
    :overlap(_, _, share) => @check_overlap(strata[0], strata[1], share)
  }

  reports = round.unavoidable_overlaps.filter(
    found => found.surveys == request.surveys() and found.category == strata[0].category
  )
  is_unmet = request is :overlap(_, _, share) and share == 0 and not shared.is_empty()
  if total <= population and rates <= 1 and not is_unmet { return false }

  [report] = reports else panic("a crowded category is reported once")
  expect report.excess_rate == max(rates - 1, 0)
  expect report.unavoidable_repeats == max(total - population, 0)
  expect report.repeats == total - Set.of(everyone).size
  expect report.shared == shared.keys().sorted()
  true
}

fn Model.check_overlap(self, leader: Stratum, follower: Stratum, share: Share) {
  shared = ids(leader).intersection(ids(follower)).size
  (led, followed) = (leader.seats.size, follower.seats.size)
  forced = led + followed - leader.population
  if share == 1 { expect shared == min(led, followed) }
  if share == 0 and forced <= 0 and shared > 0 {
    // Only a rate that's too long can do this, when those before a split tie are in neither sample.
    expect follower.target is :rate(rate) and leader.arc.length + rate > 1
    passed_over = @open_in(leader.category).count(id => {
      @businesses[id].position == leader.arc.start
        and not ids(leader).has(id)
        and not ids(follower).has(id)
    })

    expect shared == forced + passed_over
  }

  if follower.target is :size(_) {
    expect shared == max(min((share * followed + 0.5).to_int(:down), led), forced)
  }
}

fn Model.check_requests(self, round: Round) {
  var crowded = 0
  for request in @asked {
    for at in 0..@categories_in_use().size {
      strata = request.surveys().map(name => round.samples[name].strata[at])
      if @check_request(round, request, strata) { crowded += 1 }
    }
  }

  expect round.unavoidable_overlaps.size == crowded
}

// If no surveys are named, all are due.
fn draw(edit office: Office, named: List<Text>?) -> Round {
  if named is some(due) { office.draw_only(due) } else { office.draw() }
}

fn draw_and_check(edit office: Office, edit model: Model, named: List<Text>?) {
  round = draw(edit office, named)
  due = named else model.surveys
  model.rounds += 1
  model.asked = model.requests_among(due)
  for survey in model.surveys.filter(name => not due.has(name)) {
    model.sat_out.add((model.rounds, survey))
  }

  expect round.number == model.rounds
  expect round.samples.keys() == model.surveys.filter(name => due.has(name))
  expect office.designs() == model.designs and office.designs().keys() == model.surveys
  for survey, sample in round.samples {
    expect sample.strata.map(stratum => stratum.category) == model.categories_in_use()
    expect sample.strata.sum(stratum => stratum.population)
      == model.businesses.count((_, business) => business.is_open)
    for stratum in sample.strata {
      model.check_stratum(survey, stratum)
      for id in ids(stratum) {
        model.picks.push((model.rounds, survey, id, stratum.category))
      }
    }
  }

  check_disjoint_arcs(round)
  model.check_minimums(round)
  model.check_starts(round)
  model.check_spills(round)
  model.check_requests(round)
  model.check_turnover(round)
  model.check_members(office)

  model.businesses_in[model.rounds] = model.businesses
  model.keep_even_starts(round)
}

fn add_first_surveys(edit office: Office, edit model: Model, edit rng: Rng) {
  for survey in surveys[..4] {
    call = Call.add_survey(survey, random_position(edit rng), model.random_design(edit rng))
    call_and_check(edit office, edit model, call)
  }
}

fn check_random_history(seed: Int, features: Features) {
  var rng = random.new(u64(seed)), office = Office.new(), model = Model { features }
  add_first_surveys(edit office, edit model, edit rng)
  for _ in 0..15 {
    for _ in 0..rng.below(20) {
      call_and_check(edit office, edit model, model.random_call(edit rng))
    }

    // Half of the time, the history carries on from the office that was read back.
    restored = Office.from_json(office.to_json())
    expect restored == office
    if rng.below(2) == 0 { office = restored }
    named: List<Text>? = if features == :plain or rng.below(6) == 0 {
      none
    } else {
      random_due(edit office, model, edit rng)
    }

    draw_and_check(edit office, edit model, named)
  }
}

test "every rule holds in every round of a random history" {
  check_random_history(each(0..300), :plain)
}

test "every rule holds when surveys sit rounds out" {
  check_random_history(each(0..300), :sitting_out)
}

test "every rule holds when surveys have stretches too" {
  check_random_history(each(0..300), :stretches)
}

test "every rule holds when rates have minimums too" {
  check_random_history(each(0..300), :minimums)
}

// The twin has the same history, but never draws a round that survey a sits out.
test "a survey that no request places is drawn as if the rounds that it sat out never were" {
  features = each(Features.sitting_out, Features.stretches, Features.minimums)
  var rng = random.new(u64(each(0..300))), office = Office.new(), model = Model { features }
  add_first_surveys(edit office, edit model, edit rng)
  var twin = copy office, twin_model = copy model
  for _ in 0..20 {
    for _ in 0..rng.below(15) {
      call = model.random_call(edit rng)
      if call is :coordinate(requests) and not leaders_of("a", requests).is_empty() { continue }
      call_and_check(edit office, edit model, call)
      call_and_check(edit twin, edit twin_model, call)
    }

    due = random_due(edit office, model, edit rng)
    round = office.draw_only(due)
    if model.surveys.has("a") and not due.has("a") { continue }
    twin_round = twin.draw()
    if due.has("a") { expect round.samples["a"] == twin_round.samples["a"] }
  }

  for id, member in office.members() {
    expect spell_lengths(member.history, "a") == spell_lengths(twin.members()[id].history, "a")
  }
}

fn spell_lengths(history: [Spell], survey: Str) -> List<Int> {
  history.filter(spell => spell.survey == survey).map(spell => spell.rounds().size)
}

// The twin has the same history, but each of its members sits somewhere else.
test "where a survey that follows nobody starts never depends on the members' positions" {
  features = each(Features.all)
  var rng = random.new(u64(each(0..300))), office = Office.new(), model = Model { features }
  add_first_surveys(edit office, edit model, edit rng)
  var twin = copy office, twin_model = copy model
  for _ in 0..15 {
    for _ in 0..rng.below(20) {
      call = model.random_call(edit rng)
      call_and_check(edit office, edit model, call)
      call_and_check(edit twin, edit twin_model, match call {
        :add_member(id, _, category) => :add_member(id, random_position(edit rng), category)
        else => call
      })
    }

    named: List<Text>? = if features == :plain {
      none
    } else {
      random_due(edit office, model, edit rng)
    }

    (round, twin_round) = (draw(edit office, named), draw(edit twin, named))
    asked = model.requests_among(round.samples.keys())
    for at in 0..model.categories_in_use().size {
      (strata, twin_strata) = (strata_at(round, at), strata_at(twin_round, at))
      for survey in round.samples.keys() {
        if arcs.placement_of(survey, asked, strata) is not none { continue }
        expect strata[survey].arc.start == twin_strata[survey].arc.start
      }
    }
  }
}

// Any design in it is one rate, with no minimum or exceptions.
fn Model.random_call_with_plain_rate(self, edit rng: Rng) -> Call {
  Design { rotation, stretch, .. } = @random_design(edit rng)
  design = Design { per_category: :rate(random_share(edit rng)), rotation, stretch }
  match @random_call(edit rng) {
    :add_survey(name, start, _) => :add_survey(name, start, design)
    :redesign_survey(name, _) => :redesign_survey(name, design)
    call => call
  }
}

// The twin has the same history, but so many categories that they're often new or emptied.
test "where all designs are plain rates, a member's category makes no difference to its samples" {
  var rng = random.new(u64(each(0..300))), office = Office.new()
  var model = Model { features: each(Features.sitting_out, Features.stretches) }
  var twin = copy office, twin_model = copy model
  for _ in 0..20 {
    for _ in 0..rng.below(20) {
      call = model.random_call_with_plain_rate(edit rng)
      category = "code {rng.below(20)}"
      call_and_check(edit office, edit model, call)
      call_and_check(edit twin, edit twin_model, match call {
        :add_member(id, position, _) => :add_member(id, position, category)
        :change_category(id, _) => :change_category(id, category)
        else => call
      })
    }

    due = random_due(edit office, model, edit rng)
    (round, twin_round) = (office.draw_only(due), twin.draw_only(due))
    for survey, sample in round.samples {
      expect sample.members().sorted() == twin_round.samples[survey].members().sorted()
    }
  }
}

// The twin has the same history, but two more surveys, which are only ever tied to each other. They
// get new designs before every round.
test "a design never changes the sample of a survey that no request has tied to it" {
  features = each(Features.sitting_out, Features.minimums)
  var rng = random.new(u64(each(0..300))), office = Office.new(), model = Model { features }
  add_first_surveys(edit office, edit model, edit rng)
  var twin = copy office, twin_model = copy model
  strangers: List<Text> = ["x", "y"]
  for name in strangers { twin.add_survey(name, 0, model.random_design(edit rng)) }
  for _ in 0..15 {
    for _ in 0..rng.below(10) {
      call = model.random_call(edit rng)
      call_and_check(edit office, edit model, call)
      call_and_check(edit twin, edit twin_model, call)
    }

    for name in strangers {
      twin.redesign_survey(name, Design { ..model.random_design(edit rng), stretch: none })
    }

    twin.coordinate(office.requests + [:apart(strangers)])
    due = random_due(edit office, model, edit rng)
    (round, twin_round) = (office.draw_only(due), twin.draw_only(due + strangers[..rng.below(3)]))
    for survey, sample in round.samples {
      expect with_members(sample.strata) == with_members(twin_round.samples[survey].strata)
    }
  }
}

// Any design can give an empty category a stratum.
fn with_members(strata: [Stratum]) -> List<Stratum> {
  strata.filter(stratum => stratum.population > 0)
}
