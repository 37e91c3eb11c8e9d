// Ties the members and the surveys together, and draws each round.

part proofs/office

import json { Json }
import ./apart
import ./circle { Position }
import ./layout { Layout, Wish }
import ./refusal { DrawRefusal, Refusal }
import ./register { Member, Register }
import ./requests { Request }
import ./ring { Ring, Seat }
import ./round { Round, Sample }
import ./stratum { Stratum }
import ./survey { Design, Survey }

// Changes take effect at the next draw.
pub type Office {
  register: Register,
  surveys: Map<Text, Survey>,
  pub readonly requests: List<Request>,  // In the order that they're applied.
  pub readonly rounds_drawn: Size,

  // For each survey that sat out the last round, the last one that it didn't. This goes by name, as
  // the histories do, so it outlasts a survey that's moved, or ended and added again.
  resting_since: Map<Text, Size> = Map(),
}
  // The requests can be applied one by one, without any undoing another.
  // allow(slow-guard): It only grows with the number of surveys, as the work of `coordinate` does.
  claim requests.are_in_working_order(@requests)
  claim every request in @requests {
    every name in request.surveys() { @surveys.has(name) }
  }

  // No request names a survey that has a stretch.
  claim every request in @requests {
    every name in request.surveys() { @surveys.get(name)?.design.stretch is none }
  }

  // A member's position never changes.
  claim every method { @register.keeps_positions_of(old @register) }

  // Only a draw changes the histories.
  claim every method except [draw, draw_only, draw_among, record] {
    @rounds_drawn == old @rounds_drawn
      and @register.has_histories_of(old @register)
      and identical(@resting_since, old @resting_since)
  }

  // A request stands until the next `coordinate`.
  claim every method except [coordinate] { @requests == old @requests }

  // A call that's refused changes nothing.
  claim every method {
    if fails { identical(self, old self) }
  }

// This isn't public, so that every office that's read goes through from_json's checks.
Office is Json { omits_defaults = true }

pub fn Office.new() -> Office {
  Office { register: Register.new(), surveys: Map(), requests: [], rounds_drawn: 0 }
}

// Adds a member. Its position should be uniformly random, and is its own for good.
pub fn Office.add_member(edit self, id: Str, position: Position, category: Str) fails Refusal {
  claim fails == (old self).members().has(id)
  claim if succeeds {
    @members()[id].position == position and @members()[id].is_open_in(category)
  }

  @register.add(id, position, category)
}

// Leaves a member out of later rounds. Closing it again does nothing.
pub fn Office.close_member(edit self, id: Str) fails Refusal {
  claim succeeds == (old self).members().has(id)
  claim if succeeds { not @members()[id].is_open }

  @register.set_open(id, false)
}

// Brings a closed member back, at the position that it always had.
pub fn Office.reopen_member(edit self, id: Str) fails Refusal {
  claim succeeds == (old self).members().has(id)
  claim if succeeds { @members()[id].is_open }

  @register.set_open(id, true)
}

pub fn Office.change_category(edit self, id: Str, category: Str) fails Refusal {
  claim succeeds == (old self).members().has(id)
  claim if succeeds { @members()[id].category == category }

  @register.set_category(id, category)
}

// Every member and its history, by id and in order of arrival. Closed ones are included.
pub fn Office.members(self) -> read Map<Text, Member> { @register.members }

// Adds a survey. Its arcs begin at `start` in its first round, unless a request places them.
pub fn Office.add_survey(edit self, name: Str, start: Position, take design: Design) fails Refusal {
  claim fails == (old @surveys).has(name)
  claim if succeeds { @surveys[name].design == old design }

  if @surveys.has(name) { fail :survey_exists(name) }
  @surveys[name] = Survey.new(start, design)
}

// Each survey's design, by name and in the order that they were added.
pub fn Office.designs(self) -> Map<Text, Design> {
  Map.of_pairs(@surveys.map((name, survey) => (name, survey.design)))
}

// Changes what a survey asks for. Its arcs carry on from where they are, unless that's outside its
// stretch. It can't be given a stretch while a request names it.
pub fn Office.redesign_survey(edit self, name: Str, take design: Design) fails Refusal {
  claim succeeds
    == ((old @surveys).has(name)
      and ((old design).stretch is none
        or not @requests.any(request => request.surveys().has(name))))
  claim if succeeds { @surveys[name].design == old design }

  if design.stretch is not none and @is_in_a_request(name) { fail :survey_in_request(name) }
  edit survey = @surveys.get(name) else fail :unknown_survey(name)
  survey.design = design
}

// Makes a survey's arcs begin at `start` in the next round, unless a request places them.
pub fn Office.move_survey(edit self, name: Str, start: Position) fails Refusal {
  claim succeeds == (old @surveys).has(name)
  claim if succeeds { @surveys[name].design == (old @surveys)[name].design }

  edit survey = @surveys.get(name) else fail :unknown_survey(name)
  survey = Survey.new(start, survey.design)
}

pub fn Office.end_survey(edit self, name: Str) fails Refusal {
  claim succeeds
    == ((old @surveys).has(name) and not @requests.any(request => request.surveys().has(name)))
  claim if succeeds {
    @surveys.keys() == (old @surveys).keys().filter(other => other != name)
  }

  if not @surveys.has(name) { fail :unknown_survey(name) }
  if @is_in_a_request(name) { fail :survey_in_request(name) }
  @surveys.retain((other, _) => other != name)
}

fn Office.is_in_a_request(self, name: Str) -> Bool {
  @requests.any(request => request.surveys().has(name))
}

// Replaces all the requests. A survey that no longer follows another carries on from its even
// start, which is where its last arc would have begun if every fixed size and minimum were a rate.
// No request can name a survey that has a stretch.
pub fn Office.coordinate(edit self, wanted: [Request]) fails Refusal {
  claim if succeeds { is_permutation(@requests, wanted) }

  ordered = requests.in_working_order(wanted, @surveys.keys())
  for request in ordered {
    for name in request.surveys() {
      if @surveys[name].design.stretch is not none { fail :survey_in_request(name) }
    }
  }

  @requests = ordered
}

// Draws the next round of every survey.
pub fn Office.draw(edit self) -> Round {
  claim @has_drawn(result, old self, Set.of((old @surveys).keys()), old @requests)

  @draw_among(Set.of(@surveys.keys()), @requests)
}

// Draws the next round of the surveys that are due. The others sit it out, so they have no sample
// in it, and their arcs stand still.
pub fn Office.draw_only(edit self, due: [Text]) -> Round fails DrawRefusal {
  claim succeeds
    == (due.all(name => (old @surveys).has(name))
      and requests.have_leaders(old @requests, Set.of(due)))
  claim if succeeds {
    @has_drawn(result, old self, Set.of(due), requests.among(old @requests, Set.of(due)))
  }

  if due.first_where(name => not @surveys.has(name)) is some(name) { fail :unknown_survey(name) }
  names = Set.of(due)
  requests.check_leaders(@requests, names)
  @draw_among(names, requests.among(@requests, names))
}

fn Office.draw_among(edit self, due: Set<Text>, asked: [Request]) -> Round {
  proved require @can_draw(due, asked)
  claim @has_drawn(result, old self, due, asked)

  layouts = @layouts(asked)
  drawn = round.round_of(@rounds_drawn + 1, @next_samples(layouts, due, asked), asked)
  proof @disjoint_arcs_share_nobody(drawn.samples, due)
  @keep_even_starts(layouts, due, asked)
  @record(drawn)
  drawn
}

fn Office.next_samples(
  self,
  layouts: [Layout],
  due: Set<Text>,
  asked: [Request],
) -> Map<Text, Sample> {
  proved require @can_draw(due, asked) and @is_laid_out_in(layouts) and keep_apart(layouts, asked)
  claim @is_drawn_in(result, due) and @keeps_apart_in(result, asked) and @lists_turnover_in(result)

  before = @register.chosen_in(@last_rounds_of(due.keys()))
  var samples = Map<Text, Sample>()
  for name, _ in @surveys {
    // All the samples are cut from the same layouts, which is what keeps them apart.
    invariant every other, sample in samples { are_given_by(layouts, other, sample.strata) }
    invariant every other: Text {
      samples.has(other) == (due.has(other) and not _rest.has(other))
    }

    invariant @lists_turnover_in(samples)
    invariant every other, sample in samples {
      @surveys.get(other) is some(survey) and @is_sample_for(sample.strata, survey.design)
    }

    if not due.has(name) { continue }
    strata = @strata_for(name, layouts)
    samples[name] =
      round.sample_of(strata, before.get(name) else Set(), @last_round_of(name), @register)
  }

  proof @layouts_keep_apart(layouts, samples, asked)
  samples
}

// The last round that the survey didn't sit out. It may have been added since.
fn Office.last_round_of(self, survey: Str) -> Size { @resting_since.get(survey) else @rounds_drawn }

fn Office.last_rounds_of(self, surveys: [Text]) -> Map<Text, Size> {
  claim every name: Text {
    result.has(name) == surveys.has(name)
      and if result.has(name) { result[name] == @last_round_of(name) }
  }

  Map.of(surveys, name => (name, @last_round_of(name)))
}

fn Office.strata_for(self, survey: Str, layouts: [Layout]) -> List<Stratum> {
  proved require @surveys.has(survey) and @is_laid_out_in(layouts)
  claim @is_sample_for(result, @surveys[survey].design) and are_given_by(layouts, survey, result)

  strata = layouts.map(each => each.stratum_for(survey))
  prove strata.map(each => each.category) == layouts.map(each => each.category)
  strata
}

// Where the next arcs lie in each category.
fn Office.layouts(self, asked: [Request]) -> List<Layout> {
  proved require requests.are_in_working_order(asked)
  claim @is_laid_out_in(result) and keep_apart(result, asked)

  rings = @rings()
  spec categories = rings.map(entry => entry.0)
  var layouts = List<Layout>()
  for at, (category, ring) in take rings {
    invariant layouts.map(each => each.category) == categories[..at]

    // The prover can find this, but only by a long search.
    invariant every each in layouts {
      @register.is_population(each.ring.seats, each.category)
        and @is_wished_in(each.wishes, each.category, each.ring.seats.size)
    }

    wishes = @wishes_in(category, ring.seats.size)
    layouts.push(Layout.new(category, ring, wishes, asked))
  }

  layouts
}

fn Office.wishes_in(self, category: Str, population: Size) -> Map<Text, Wish> {
  claim @is_wished_in(result, category, population)

  var wishes = Map<Text, Wish>()
  for name, survey in @surveys { wishes[name] = survey.wish_in(category, population) }
  wishes
}

fn Office.wishes_in_unused(self) -> Map<Text, Wish> {
  claim every name, survey in @surveys { result.get(name) == survey.wish_in_unused() }

  var wishes = Map<Text, Wish>()
  for name, survey in @surveys { wishes[name] = survey.wish_in_unused() }
  wishes
}

// Moves the surveys that are due on in every category, whether or not it has a layout.
//
// A real start can depend on where the members sit. If a survey carried on from there, their
// chances would differ from a later arrival's.
fn Office.keep_even_starts(edit self, layouts: [Layout], due: Set<Text>, asked: [Request]) {
  proved require @is_laid_out_in(layouts)
  claim @has_moved_on_from(old self, due, asked)

  unused = layout.even_starts(@wishes_in_unused(), 0, asked)
  listed = @even_starts_by_category(layouts, unused, asked)
  for name, edit survey in @surveys {
    invariant every other, now in @surveys {
      if due.has(other) and not _rest.has(other) {
        every category: Text {
          (listed.get(category) else unused).get(other) == now.last_start_in(category)
        }
      }
    }

    if due.has(name) {
      survey.finish_round(starts_of(name, listed), others: unused[name])
    }
  }
}

// Each category's starts are by survey. An emptied category is left out once they're the same as an
// unused one's, which saves later rounds from working through it.
fn Office.even_starts_by_category(
  self,
  layouts: [Layout],
  unused: Map<Text, Position>,
  asked: [Request],
) -> Map<Text, Map<Text, Position>> {
  proved require @is_laid_out_in(layouts)
  proved require every name, survey in @surveys {
    requests.follows_in(asked, name) or unused.get(name) == survey.wish_in_unused().start
  }

  claim every category: Text {
    @are_own_starts(result.get(category) else unused, category, asked)
  }

  var listed = Map<Text, Map<Text, Position>>()
  for at, each in layouts {
    invariant every category, starts in listed { @are_own_starts(starts, category, asked) }
    invariant every i in 0..at { listed.has(layouts[i].category) }

    listed[each.category] = layout.even_starts(each.wishes, each.ring.seats.size, asked)
  }

  spec laid = listed
  categories = @categories_with_starts()
  for category in categories {
    invariant every other, starts in listed { @are_own_starts(starts, other, asked) }
    invariant every other, _ in laid { listed.has(other) }
    invariant every other in categories {
      _rest.has(other) or listed.has(other) or @are_own_starts(unused, other, asked)
    }

    if listed.has(category) { continue }
    starts = layout.even_starts(@wishes_in(category, 0), 0, asked)
    if starts != unused { listed[category] = starts }
  }

  listed
}

// Those in which any survey has a start of its own. Its followers need one there too.
fn Office.categories_with_starts(self) -> Set<Text> {
  claim every _, survey in @surveys {
    every category in survey.listed_categories() { result.has(category) }
  }

  var categories = Set<Text>()
  for _, survey in @surveys { categories.extend(survey.listed_categories()) }
  categories
}

fn starts_of(survey: Str, listed: Map<Text, Map<Text, Position>>) -> Map<Text, Position> {
  claim every category: Text { result.has(category) == listed.has(category) }
  claim every category, starts in listed { result.get(category) == starts.get(survey) }

  var own = Map<Text, Position>()
  for category, starts in listed { own[category] = starts[survey] }
  own
}

fn Office.record(edit self, drawn: Round) {
  claim @rounds_drawn == drawn.number and @has_recorded(drawn, old @register)
  claim @knows_last_rounds(drawn, old self)

  for name, sample in drawn.samples {
    invariant every id: Text {
      every survey: Text {
        every number: Size {
          @register.was_chosen(id, survey, number)
            == ((old @register).was_chosen(id, survey, number)
              or (number == drawn.number
                and not _rest.has(survey)
                and drawn.has_chosen(id, survey)))
        }
      }
    }

    @register.record_all(sample.members(), name, drawn.number, since: @last_round_of(name))
  }

  resting = @surveys.keys().filter(name => not drawn.samples.has(name))
  @resting_since = @last_rounds_of(resting)
  @register.finish_round(drawn.number, earliest: @resting_since.values().min() else drawn.number)
  @rounds_drawn = drawn.number
}

// The categories in order, each with its ring. One that a design names is here even if it's empty,
// so that its shortfall is reported.
fn Office.rings(self) -> List<(Text, Ring)> {
  claim @register.is_covered_by(result.map(entry => entry.0))
  claim @has_exceptions_only_in(result.map(entry => entry.0))
  claim every entry in result { @register.is_population(entry.1.seats, entry.0) }

  var rings = @register.rings()
  for _, survey in @surveys {
    for category, _ in survey.design.exceptions {
      if not rings.has(category) { rings[category] = Ring.new([]) }
    }
  }

  prove @has_exceptions_only_in(rings.keys())
  var in_order = rings.into_list()
  in_order.sort_by(((category, _)) => category[..])
  in_order
}

// Everything that's needed to carry on later, from `Office.from_json`.
pub fn Office.to_json(self) -> Text { json.encode(self) }

// Reads what `to_json` wrote.
pub fn Office.from_json(saved: [u8]) -> Office fails Refusal {
  office = json.decode_saved<Office>(saved) catch e { fail :unreadable("{e}") }
  if office.rounds_drawn > register.max_saved_count {
    fail :unreadable("it has more rounds than any office could have drawn")
  }

  for name, since in office.resting_since {
    if since >= office.rounds_drawn {
      fail :unreadable("survey {name} sat out a round that hasn't been drawn")
    }
  }

  for id, member in office.register.members {
    if member.fault_in_history(office.rounds_drawn, office.resting_since) is some(fault) {
      fail :unreadable("member {id} has {fault}")
    }
  }

  office
}

// The terms that the claims use.

// All that a draw promises, of the surveys that are due and the requests among them.
spec fn Office.has_drawn(
  self,
  drawn: Round,
  before: Office,
  due: Set<Text>,
  asked: [Request],
) -> Bool {
  // Each of them is drawn, in every category that has an open member, as its design says.
  before.is_drawn_in(drawn.samples, due)
    // In each category, the surveys of an `:apart` request share nobody if they fit. If they don't,
    // they leave nobody out, so they overlap no more than they must.
    and before.keeps_apart_in(drawn.samples, asked)
    // A request is reported in just those categories where its surveys ask for too much, or share a
    // member though it asked for a share of 0.
    and drawn.reports_crowding(asked)
    // Surveys with disjoint arcs have no member in common, in the same category or in any two.
    and share_nobody_on_disjoint_arcs(drawn.samples)
    // The histories gain just this round's samples, and lose nothing.
    and drawn.number == before.rounds_drawn + 1
    and @rounds_drawn == drawn.number
    and @has_recorded(drawn, before.register)
    // Those who entered and left are just the difference from the survey's sample in its last
    // round, which is the last that it didn't sit out.
    and before.lists_turnover_in(drawn.samples)
    and @knows_last_rounds(drawn, before)
    // One that follows in no request takes its own step in every category with no open member.
    and @has_moved_on_from(before, due, asked)
    // A survey that sits the round out is just as it was, so its arcs stand still.
    and @keeps_resting_surveys_of(before, due)
}

spec fn share_nobody_on_disjoint_arcs(samples: Map<Text, Sample>) -> Bool {
  every _, a in samples {
    every _, b in samples { a.shares_nobody_on_disjoint_arcs(b) }
  }
}

// The surveys exist, and the requests can be applied among them.
spec fn Office.can_draw(self, due: Set<Text>, asked: [Request]) -> Bool {
  (every name in due { @surveys.has(name) })
    and requests.are_in_working_order(asked)
    and every request in asked {
      every name in request.surveys() { due.has(name) and @can_be_requested(name) }
    }
}

spec fn Office.can_be_requested(self, name: Text) -> Bool {
  @surveys.get(name) is some(survey) and survey.design.stretch is none
}

spec fn Office.lists_turnover_in(self, samples: Map<Text, Sample>) -> Bool {
  every name, sample in samples {
    every id: Text {
      sample.lists_turnover_of(id, @register.was_chosen(id, name, @last_round_of(name)))
    }
  }
}

spec fn Office.keeps_resting_surveys_of(self, before: Office, due: Set<Text>) -> Bool {
  every name, survey in before.surveys {
    @surveys.get(name) is some(now) and (due.has(name) or identical(now, survey))
  }
}

// A wish goes by that survey alone, so no other design has a part in where these arcs have got to.
spec fn Office.has_moved_on_from(self, before: Office, due: Set<Text>, asked: [Request]) -> Bool {
  every name, survey in before.surveys {
    if due.has(name) and not requests.follows_in(asked, name) {
      @surveys.get(name) is some(now) and every category: Text {
        if before.register.open_count(category) == 0 {
          now.last_start_in(category) == survey.wish_in(category, 0).start
        }
      }
    }
  }
}

// If the category is empty, each survey that follows nobody starts where it wished to.
spec fn Office.are_own_starts(
  self,
  starts: Map<Text, Position>,
  category: Text,
  asked: [Request],
) -> Bool {
  every name, survey in @surveys {
    if @register.open_count(category) == 0 and not requests.follows_in(asked, name) {
      starts.get(name) == survey.wish_in(category, 0).start
    }
  }
}

// This round is now every survey's last, except for those that sat it out.
spec fn Office.knows_last_rounds(self, drawn: Round, before: Office) -> Bool {
  every name: Text {
    has_sat_out = before.surveys.has(name) and not drawn.samples.has(name)
    @last_round_of(name) == if has_sat_out { before.last_round_of(name) } else { drawn.number }
  }
}

spec fn Office.has_recorded(self, drawn: Round, before: Register) -> Bool {
  every id: Text {
    every survey: Text {
      every number: Size {
        @register.was_chosen(id, survey, number)
          == (before.was_chosen(id, survey, number)
            or (number == drawn.number and drawn.has_chosen(id, survey)))
      }
    }
  }
}

spec fn Office.keeps_apart_in(self, samples: Map<Text, Sample>, asked: [Request]) -> Bool {
  opaque

  every request in asked {
    every _, sample in samples {
      every at in 0..sample.strata.size { @keeps_apart_at(samples, request, at) }
    }
  }
}

spec fn Office.keeps_apart_at(self, samples: Map<Text, Sample>, request: Request, at: Int) -> Bool {
  if request is :apart(names) {
    round.have_strata_at(samples, names, at) and @are_spread(round.strata_at(samples, names, at))
  }
}

spec fn Office.are_spread(self, strata: [Stratum]) -> Bool {
  opaque

  first = strata.first() else return true
  population = @register.open_count(first.category)
  strata.all(each => each.category == first.category)
    and (if apart.fit(strata, population) { apart.share_nobody(strata) })
    and if apart.total_size(strata) >= population {
      every id, member in @register.members {
        if member.is_open_in(first.category) {
          strata.any(each => each.seats.has(Seat { id, position: member.position }))
        }
      }
    }
}

spec fn are_given_by(layouts: [Layout], survey: Str, strata: [Stratum]) -> Bool {
  strata.size == layouts.size and every at, each in strata { layouts[at].gives(survey, each) }
}

spec fn Office.is_drawn_in(self, samples: Map<Text, Sample>, due: Set<Text>) -> Bool {
  (every name in due { samples.has(name) }) and every name, sample in samples {
    due.has(name)
      and @surveys.get(name) is some(survey)
      and @is_sample_for(sample.strata, survey.design)
  }
}

spec fn Office.is_sample_for(self, strata: [Stratum], design: Design) -> Bool {
  opaque

  @register.is_covered_by(strata.map(each => each.category))
    and every each in strata { @is_drawn_as_asked(each, design) }
}

spec fn Office.is_drawn_as_asked(self, drawn: Stratum, design: Design) -> Bool {
  population = @register.open_count(drawn.category)
  drawn.meets(design.asks_of(drawn.category))
    and drawn.population == population
    and keeps_to_minimum(drawn, design, population)
    and @register.has_open(drawn.seats, drawn.category)
    and drawn.arc.stretch == design.stretch
    and (every id, member in @register.members {
      if member.is_open_in(drawn.category) {
        drawn.prefers_if_in_stretch(Seat { id, position: member.position })
      }
    })
    and match drawn.target {
      :size(size) => drawn.seats.size == min(size, population)
      :rate(rate) => drawn.arc.length == rate and every id, member in @register.members {
        if member.is_open_in(drawn.category) {
          drawn.has_if_on_arc(Seat { id, position: member.position })
        }
      }
    }
}

// A rate above 0 takes at least its minimum, or everyone, and no more where the minimum applied.
spec fn keeps_to_minimum(drawn: Stratum, design: Design, population: Int) -> Bool {
  least = min(design.minimum, population)
  (if design.asks_of(drawn.category).target is :rate(rate) and rate > 0 {
    drawn.seats.size >= least
  }) and if drawn.minimum_applied { drawn.seats.size == least }
}

spec fn Office.is_laid_out_in(self, layouts: [Layout]) -> Bool {
  opaque

  @register.is_covered_by(layouts.map(each => each.category))
    and @has_exceptions_only_in(layouts.map(each => each.category))
    and every each in layouts {
      @register.is_population(each.ring.seats, each.category)
        and @is_wished_in(each.wishes, each.category, each.ring.seats.size)
    }
}

spec fn Office.has_exceptions_only_in(self, categories: [Text]) -> Bool {
  every _, survey in @surveys {
    every category, _ in survey.design.exceptions { categories.has(category) }
  }
}

spec fn keep_apart(layouts: [Layout], asked: [Request]) -> Bool {
  every each in layouts { each.keeps_apart(asked) }
}

spec fn Office.is_wished_in(
  self,
  wishes: Map<Text, Wish>,
  category: Str,
  population: Size,
) -> Bool {
  every name, survey in @surveys {
    wishes.get(name) is some(wish)
      and wish.quota == survey.design.asks_of(category)
      and wish.stretch == survey.design.stretch
      and wish.start == survey.wish_in(category, population).start
  }
}
