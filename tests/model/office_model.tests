// A plain record of what an office was asked and what it drew, and what should follow from that.
// arc_model.tests has the rest of the model. Neither shares any code with the package.

import rotation { Cause, Change, Design, DrawRefusal, Position, Refusal, Request, Round, Seat }
import ./arc_model { EvenArc, Track }

const categories: List<Text> = ["banks", "mills", "shops"]

pub const surveys: List<Text> = ["a", "b", "c", "d", "e"]

pub data Business { position: Position, category: Text, is_open: Bool }

// One business being chosen: the round, the survey, the id and the category.
pub type Pick = (Int, Text, Text, Text)

pub data Model {
  businesses: Map<Text, Business> = Map(),
  businesses_in: Map<Int, Map<Text, Business>> = Map(),  // By round.
  surveys: List<Text> = [],                              // In the order that they were added.
  designs: Map<Text, Design> = Map(),
  tracks: Map<Text, Track> = Map(),
  requests: List<Request> = [],
  asked: List<Request> = [],  // The requests among the surveys that are due.
  picks: List<Pick> = [],
  sat_out: Set<(Int, Text)> = Set(),  // Each has a round, and a survey that wasn't due in it.
  rounds: Int = 0,
}

pub type Call =
  | add_member(Text, Position, Text)
  | close_member(Text)
  | reopen_member(Text)
  | change_category(Text, Text)
  | add_survey(Text, Position, Design)
  | redesign_survey(Text, Design)
  | move_survey(Text, Position)
  | end_survey(Text)
  | coordinate(List<Request>)

pub fn Model.apply(edit self, call: Call) {
  match call {
    :add_member(id, position, category) => {
      @businesses[id] = Business { position, category, is_open: true }
    }
    :close_member(id) => @businesses[id].is_open = false
    :reopen_member(id) => @businesses[id].is_open = true
    :change_category(id, category) => @businesses[id].category = category
    :add_survey(name, start, design) => {
      @surveys.push(name)
      @tracks[name] = Track.new(start, categories)
      @designs[name] = design
    }
    :redesign_survey(name, design) => @designs[name] = design
    :move_survey(name, start) => @tracks[name] = Track.new(start, categories)
    :end_survey(name) => {
      @surveys = @surveys.filter(other => other != name)
      _ = @designs.swap_remove(name)
    }
    :coordinate(requests) => @requests = requests
  }
}

// Every reason that the office could give for refusing the call.
pub fn Model.refusals(self, call: Call) -> List<Refusal> {
  match call {
    :add_member(id, _, _) => if @businesses.has(id) { [:member_exists(id)] } else { [] }
    :close_member(id) | :reopen_member(id) | :change_category(id, _) => {
      if @businesses.has(id) { [] } else { [:unknown_member(id)] }
    }
    :add_survey(name, _, _) => if @surveys.has(name) { [:survey_exists(name)] } else { [] }
    :move_survey(name, _) => @unknown_among([name])
    :redesign_survey(name, design) if design.stretch is none => @unknown_among([name])
    :redesign_survey(name, _) | :end_survey(name) => {
      is_named = @requests.any(request => request.surveys().has(name))
      if is_named { [:survey_in_request(name)] } else { @unknown_among([name]) }
    }
    :coordinate(requests) => {
      names = requests.flat_map(request => request.surveys())
      stretched = names.filter(name => @has_stretch(name))
      @unknown_among(names)
        + tangles_in(requests)
        + stretched.map(name => Refusal.survey_in_request(name))
    }
  }
}

pub fn Model.has_stretch(self, name: Str) -> Bool {
  @designs.get(name) is some(design) and design.stretch is not none
}

fn Model.unknown_among(self, names: [Text]) -> List<Refusal> {
  names.filter(name => not @surveys.has(name)).map(name => Refusal.unknown_survey(name))
}

pub fn leaders_of(name: Text, requests: [Request]) -> List<Text> {
  followed = requests.filter(request => request.surveys()[1..].has(name))
  followed.map(request => request.surveys()[0])
}

fn tangles_in(requests: [Request]) -> List<Refusal> {
  var found = List<Refusal>()
  for name in surveys {
    if leaders_of(name, requests).size > 1 { found.push(:follows_twice(name)) }

    // A chain of leaders that's longer than the list of surveys has gone around in a circle.
    var above: List<Text> = [name]
    for _ in surveys { above = above.flat_map(each => leaders_of(each, requests)) }
    if not above.is_empty() { found.push(:circular_requests(name)) }
  }

  found
}

// Every reason that the office could give for refusing to draw these surveys.
pub fn Model.draw_refusals(self, due: [Text]) -> List<DrawRefusal> {
  var found =
    due.filter(name => not @surveys.has(name)).map(name => DrawRefusal.unknown_survey(name))
  for request in @requests {
    names = request.surveys()
    for at, name in names {
      for earlier in names[..at] {
        if due.has(name) and not due.has(earlier) { found.push(:leader_not_due(name, earlier)) }
      }
    }
  }

  found
}

pub fn Model.requests_among(self, due: [Text]) -> List<Request> {
  var asked = List<Request>()
  for request in @requests {
    names = request.surveys().filter(name => due.has(name))
    if names.size > 1 {
      asked.push(if request is :apart(_) { :apart(names) } else { request })
    }
  }

  asked
}

// The last round before this one that the survey didn't sit out.
pub fn Model.round_before(self, round: Int, survey: Text) -> Int {
  var earlier = round - 1
  while @sat_out.has((earlier, survey)) { earlier -= 1 }
  earlier
}

// Those that have an open member, or that a design names, in order.
pub fn Model.categories_in_use(self) -> List<Text> {
  categories.filter(category => {
    not @open_in(category).is_empty()
      or @designs.any((_, design) => design.exceptions.has(category))
  })
}

pub fn Model.open_in(self, category: Str) -> List<Text> {
  @businesses.filter((_, business) => business.is_open and business.category == category).keys()
}

pub fn Model.seats_in(self, category: Str) -> List<Seat> {
  @open_in(category).map(id => Seat { id, position: @businesses[id].position })
}

pub fn Model.chosen(self, round: Int, survey: Str) -> Set<Text> {
  Set.of(@picks.filter(pick => pick.0 == round and pick.1 == survey).map(pick => pick.2))
}

pub fn Model.changes(self, ids: Set<Text>, since: Int) -> List<Change> {
  ids.keys().sorted().map(id => Change { id, cause: @cause_for(id, since) })
}

fn Model.cause_for(self, id: Str, since: Int) -> Cause {
  now = @businesses[id]
  if not now.is_open { return :closed }
  if since == 0 { return :arrived }
  match @businesses_in[since].get(id) {
    some(before) if before == now => :arc_changed
    some(before) if before.is_open => :changed_category
    else => :arrived
  }
}

// The surveys that were due move on in every category.
pub fn Model.move_surveys_on(edit self, round: Round) {
  even_arcs = Map.of(categories, category => (category, @even_arcs_in(category, round)))
  for survey in round.samples.keys() {
    starts = Map.of(categories, category => {
      (category, arc_model.even_start(survey, @asked, even_arcs[category]))
    })

    @tracks[survey].finish_round(starts)
  }
}

fn Model.even_arcs_in(self, category: Text, round: Round) -> Map<Text, EvenArc> {
  Map.of(round.samples.keys(), survey => {
    design = @designs[survey]
    if @open_in(category).is_empty() {
      return (survey, @tracks[survey].even_arc_in_empty(design, category))
    }

    at = @categories_in_use().find(category) else panic("it has an open member")
    (survey, arc_model.even_arc_of(design, round.samples[survey].strata[at]))
  })
}
