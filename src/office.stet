// Ties the members and the surveys together, and draws each round.

import ./circle { Position }
import ./refusal { Refusal }
import ./register { Member, Register }
import ./ring { Ring }
import ./round { Round, Sample, Stratum }
import ./survey { Design, Survey }

// Changes take effect at the next draw. A call that's refused changes nothing.
pub type Office { register: Register, surveys: Map<Text, Survey>, pub readonly rounds_drawn: Size }

pub fn Office.new() -> Office {
  Office { register: Register.new(), surveys: Map(), rounds_drawn: 0 }
}

// Adds a member. Its position should be uniformly random, and is its own for good.
pub fn Office.add_member(edit self, id: Str, position: Position, category: Str) fails Refusal {
  @register.add(id, position, category)
}

// Leaves a member out of later rounds. Closing it again does nothing.
pub fn Office.close_member(edit self, id: Str) fails Refusal { @register.set_open(id, false) }

// Brings a closed member back, at the position that it always had.
pub fn Office.reopen_member(edit self, id: Str) fails Refusal { @register.set_open(id, true) }

pub fn Office.change_category(edit self, id: Str, category: Str) fails Refusal {
  @register.set_category(id, category)
}

// Every member, open or closed, by id and in order of arrival.
pub fn Office.members(self) -> read Map<Text, Member> { @register.members }

// Adds a survey, whose first arc in each category begins at `start`.
pub fn Office.add_survey(edit self, name: Str, start: Position, take design: Design) fails Refusal {
  if @surveys.has(name) { fail :survey_exists(name) }
  @surveys[name] = Survey.new(start, design)
}

// Changes what a survey asks for. Its arcs carry on from where they are.
pub fn Office.redesign_survey(edit self, name: Str, take design: Design) fails Refusal {
  edit survey = @surveys.get(name) else fail :unknown_survey(name)
  survey.design = design
}

// Makes a survey's next arc in each category begin at `start`.
pub fn Office.move_survey(edit self, name: Str, start: Position) fails Refusal {
  edit survey = @surveys.get(name) else fail :unknown_survey(name)
  survey = Survey.new(start, survey.design)
}

pub fn Office.end_survey(edit self, name: Str) fails Refusal {
  if not @surveys.has(name) { fail :unknown_survey(name) }
  @surveys.retain((other, _) => other != name)
}

// Draws the next round of every survey.
pub fn Office.draw(edit self) -> Round {
  var samples = Map<Text, Sample>()
  for name, _ in @surveys { samples[name] = Sample { strata: [] } }

  for (category, ring) in @rings() {
    for name, survey in @surveys {
      target = survey.design.target_in(category)
      span = ring.span(ring.mark_at(survey.next_start(category, ring.seats.size)), target)
      samples[name].strata.push(round.stratum_of(category, ring, target, span))
    }
  }

  for name, edit survey in @surveys {
    survey.finish_round(samples[name].strata.map(stratum => (stratum.category, stratum.arc.start)))
  }

  @rounds_drawn += 1
  Round { number: @rounds_drawn, samples }
}

// The categories in order, each with its ring. One that a design names is here even if it's empty,
// so that its shortfall is reported.
fn Office.rings(self) -> List<(Text, Ring)> {
  var rings = @register.rings()
  for _, survey in @surveys {
    for category, _ in survey.design.exceptions {
      if not rings.has(category) { rings[category] = Ring.new([]) }
    }
  }

  var in_order = rings.into_list()
  in_order.sort_by(((category, _)) => category[..])
  in_order
}
