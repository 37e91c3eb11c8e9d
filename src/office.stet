// Ties the members and the surveys together. This file has the calls that change an office, and its
// parts have the work behind a draw, saving, and what a draw promises.

part office/drawing, office/moving_on, office/saving, office/promises, proofs/office

import json { Json }
import ./apart
import ./circle { Position }
import ./layout { Layout, Wish }
import ./refusal { DrawRefusal, Refusal }
import ./register { Member, Register }
import ./requests { Request }
import ./ring { Ring, Seat }
import ./round { Round, Sample }
import ./stratum { Stratum }
import ./survey { Category, Design, Starts, Survey }

// Changes take effect at the next draw.
pub type Office {
  register: Register,
  surveys: Map<Text, Survey>,
  pub readonly requests: List<Request>,  // In the order that they're applied.
  pub readonly rounds_drawn: Size,

  // For each survey that sat out the last round, the last one that it didn't. This goes by name, as
  // the histories do, so it outlasts a survey that's moved, or ended and added again.
  resting_since: Map<Text, Size> = Map(),
}
  // The requests can be applied one by one, without any undoing another.
  // allow(slow-guard): It only grows with the number of surveys, as the work of `coordinate` does.
  claim requests.are_in_working_order(@requests)
  claim every request in @requests {
    every name in request.surveys() { @surveys.has(name) }
  }

  // No request names a survey that has a stretch.
  claim every request in @requests {
    every name in request.surveys() { @surveys.get(name)?.design.stretch is none }
  }

  // A member's position never changes.
  claim every method { @register.keeps_positions_of(old @register) }

  // Only a draw changes the histories.
  claim every method except [draw, draw_only, draw_among, record] {
    @rounds_drawn == old @rounds_drawn
      and @register.has_histories_of(old @register)
      and identical(@resting_since, old @resting_since)
  }

  // A request stands until the next `coordinate`.
  claim every method except [coordinate] { @requests == old @requests }

  // A call that's refused changes nothing.
  claim every method {
    if fails { identical(self, old self) }
  }

pub fn Office.new() -> Office {
  Office { register: Register.new(), surveys: Map(), requests: [], rounds_drawn: 0 }
}

// Adds a member. Its position should be uniformly random, and is its own for good.
pub fn Office.add_member(edit self, id: Str, position: Position, category: Str) fails Refusal {
  claim fails == (old self).members().has(id)
  claim if succeeds {
    @members()[id].position == position and @members()[id].is_open_in(category)
  }

  @register.add(id, position, category)
}

// Leaves a member out of later rounds. Closing it again does nothing.
pub fn Office.close_member(edit self, id: Str) fails Refusal {
  claim succeeds == (old self).members().has(id)
  claim if succeeds { not @members()[id].is_open }

  @register.set_open(id, false)
}

// Brings a closed member back, at the position that it always had.
pub fn Office.reopen_member(edit self, id: Str) fails Refusal {
  claim succeeds == (old self).members().has(id)
  claim if succeeds { @members()[id].is_open }

  @register.set_open(id, true)
}

pub fn Office.change_category(edit self, id: Str, category: Str) fails Refusal {
  claim succeeds == (old self).members().has(id)
  claim if succeeds { @members()[id].category == category }

  @register.set_category(id, category)
}

// Every member and its history, by id and in order of arrival. Closed ones are included.
pub fn Office.members(self) -> read Map<Text, Member> { @register.members }

// Adds a survey. Its arcs begin at `start` in its first round, unless a request places them.
pub fn Office.add_survey(edit self, name: Str, start: Position, take design: Design) fails Refusal {
  claim fails == (old @surveys).has(name)
  claim if succeeds { @surveys[name].design == old design }

  if @surveys.has(name) { fail :survey_exists(name) }
  @surveys[name] = Survey.new(start, design)
}

// Each survey's design, by name and in the order that they were added.
pub fn Office.designs(self) -> Map<Text, Design> {
  Map.of_pairs(@surveys.map((name, survey) => (name, survey.design)))
}

// Changes what a survey asks for. Its arcs carry on from where they are, unless that's outside its
// stretch. It can't be given a stretch while a request names it.
pub fn Office.redesign_survey(edit self, name: Str, take design: Design) fails Refusal {
  claim succeeds
    == ((old @surveys).has(name)
      and ((old design).stretch is none
        or not @requests.any(request => request.surveys().has(name))))
  claim if succeeds { @surveys[name].design == old design }

  if design.stretch is not none and @is_in_a_request(name) { fail :survey_in_request(name) }
  edit survey = @surveys.get(name) else fail :unknown_survey(name)
  survey.design = design
}

// Makes a survey's arcs begin at `start` in the next round, unless a request places them.
pub fn Office.move_survey(edit self, name: Str, start: Position) fails Refusal {
  claim succeeds == (old @surveys).has(name)
  claim if succeeds { @surveys[name].design == (old @surveys)[name].design }

  edit survey = @surveys.get(name) else fail :unknown_survey(name)
  survey = Survey.new(start, survey.design)
}

pub fn Office.end_survey(edit self, name: Str) fails Refusal {
  claim succeeds
    == ((old @surveys).has(name) and not @requests.any(request => request.surveys().has(name)))
  claim if succeeds {
    @surveys.keys() == (old @surveys).keys().filter(other => other != name)
  }

  if not @surveys.has(name) { fail :unknown_survey(name) }
  if @is_in_a_request(name) { fail :survey_in_request(name) }
  @surveys.retain((other, _) => other != name)
}

fn Office.is_in_a_request(self, name: Str) -> Bool {
  @requests.any(request => request.surveys().has(name))
}

// Replaces all the requests. A survey that no longer follows another carries on from its even
// start, which is where its last arc would have begun if every fixed size and minimum were a rate.
// No request can name a survey that has a stretch.
pub fn Office.coordinate(edit self, wanted: [Request]) fails Refusal {
  claim if succeeds { is_permutation(@requests, wanted) }

  ordered = requests.in_working_order(wanted, @surveys.keys())
  for request in ordered {
    for name in request.surveys() {
      if @surveys[name].design.stretch is not none { fail :survey_in_request(name) }
    }
  }

  @requests = ordered
}

// Draws the next round of every survey.
pub fn Office.draw(edit self) -> Round {
  claim @has_drawn(result, old self, Set.of((old @surveys).keys()), old @requests)

  @draw_among(Set.of(@surveys.keys()), @requests)
}

// Draws the next round of the surveys that are due. The others sit it out, so they have no sample
// in it, and their arcs stand still.
pub fn Office.draw_only(edit self, due: [Text]) -> Round fails DrawRefusal {
  claim succeeds
    == (due.all(name => (old @surveys).has(name))
      and requests.have_leaders(old @requests, Set.of(due)))
  claim if succeeds {
    @has_drawn(result, old self, Set.of(due), requests.among(old @requests, Set.of(due)))
  }

  if due.first_where(name => not @surveys.has(name)) is some(name) { fail :unknown_survey(name) }
  names = Set.of(due)
  requests.check_leaders(@requests, names)
  @draw_among(names, requests.among(@requests, names))
}
