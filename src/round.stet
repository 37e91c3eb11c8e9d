// What a draw returns.

import ./overlap { Overlap }
import ./refusal { Refusal }
import ./register { Cause, Register }
import ./requests { Request }
import ./stratum { Stratum }

pub type Round {
  pub readonly number: Size,                // The first round is 1.
  pub readonly samples: Map<Text, Sample>,  // By the survey's name.

  // Each request and category in which the surveys ask for too much to be kept apart, or in which a
  // share of 0 couldn't be met.
  pub readonly unavoidable_overlaps: List<Overlap>,
}

// Every sample has to have a stratum for the same categories.
pub fn round_of(number: Size, take samples: Map<Text, Sample>, requests: [Request]) -> Round {
  claim result.number == number
    and result.reports_crowding(requests)
    and identical(result.samples, old samples)

  unavoidable_overlaps = requests.flat_map(request => reports_for(request, samples))
  Round { number, samples, unavoidable_overlaps }
}

fn reports_for(request: Request, samples: Map<Text, Sample>) -> List<Overlap> {
  claim reports_all(result, samples, request)
  claim every found in result { is_report_for(found, samples, request) }

  overlaps = overlaps_in(samples, request.surveys())
  prove every at, found in overlaps {
    must_report(request, found) == is_crowded_at(samples, request, at)
  } by {
    if found.shared.first() is some(id) {
      prove found.shared.has(id)
        and overlap.times_in(strata_at(samples, request.surveys(), at), id) > 1
    }
  }

  overlaps.filter(found => must_report(request, found))
}

// A follower with a share of 0 is as far from its leader as it can be, so it only shares a member
// if it has to. The samples' sizes can hide that, since neither survey takes those before a split
// tie.
fn must_report(request: Request, found: Overlap) -> Bool {
  found.is_unavoidable()
    or (request is :overlap(_, _, share) and share == 0 and not found.shared.is_empty())
}

// How these surveys overlap in each category, whether or not a request ties them.
pub fn Round.overlaps(self, surveys: [Str]) -> List<Overlap> fails Refusal {
  var names = List<Text>()
  for name in surveys {
    if not @samples.has(name) { fail :unknown_survey(name) }
    names.push_unique(name)
  }

  overlaps_in(@samples, names)
}

fn overlaps_in(samples: Map<Text, Sample>, surveys: [Text]) -> List<Overlap> {
  claim every at, found in result { describes(found, samples, surveys, at) }
  claim if surveys.size > 0 { not have_strata_at(samples, surveys, result.size) }

  first = surveys.first() else return []
  List.filled_by(samples[first].strata.size, at => {
    overlap.overlap_of(surveys, surveys.map(name => samples[name].strata[at]))
  })
}

// The members that a survey took from outside its stretch in one category, in order along its arc.
pub data Spill { survey: Text, category: Text, members: List<Text> }

// Each survey and category that took members from outside its stretch, for want of room in it.
pub fn Round.spills(self) -> List<Spill> {
  claim every name, sample in @samples {
    every stratum in sample.strata {
      if stratum.has_spilled() {
        any spill in result { spill.describes(name, stratum) }
      }
    }
  }

  claim every spill in result {
    @samples.get(spill.survey) is some(sample) and any stratum in sample.strata {
      stratum.has_spilled() and spill.describes(spill.survey, stratum)
    }
  }

  var spills = List<Spill>()
  for survey, sample in @samples {
    for stratum in sample.strata {
      members = stratum.ids_outside_stretch()
      if not members.is_empty() {
        spills.push(Spill { survey, category: stratum.category, members })
      }
    }
  }

  spills
}

// One survey's sample in one round.
pub data Sample {
  strata: List<Stratum>,  // In order of category.

  // How it differs from the survey's sample in the last round that it didn't sit out, in order of
  // id.
  entered: List<Change>,
  left: List<Change>,
}

pub data Change { id: Text, cause: Cause }

// `before` has the ids that the survey chose in its last round, which is `since`.
pub fn sample_of(
  take strata: List<Stratum>,
  before: Set<Text>,
  since: Size,
  register: Register,
) -> Sample {
  claim result.strata == old strata
  claim every id: Text { result.lists_turnover_of(id, before.has(id)) }

  now = Set.of(ids_in(strata))
  Sample {
    strata,
    entered: changes(now.difference(before), since, register),
    left: changes(before.difference(now), since, register),
  }
}

fn changes(ids: Set<Text>, since: Size, register: Register) -> List<Change> {
  claim every id: Text { result.any(change => change.id == id) == ids.has(id) }

  ids.keys().sorted().map(id => Change { id, cause: register.members[id].cause_of_change(since) })
}

// The ids of those who were chosen, by category and then along the arc.
pub fn Sample.members(self) -> List<Text> {
  claim result.size == @strata.sum(stratum => stratum.seats.size)
  claim every id: Text { result.has(id) == @has(id) }

  ids_in(@strata)
}

fn ids_in(strata: [Stratum]) -> List<Text> {
  strata.flat_map(stratum => stratum.seats.map(seat => seat.id))
}

// The terms that the claims use.

spec fn Spill.describes(self, survey: Text, stratum: Stratum) -> Bool {
  @survey == survey and @category == stratum.category and stratum.has_just_these_outside(@members)
}

internal spec fn Round.has_chosen(self, id: Text, survey: Text) -> Bool {
  @samples.get(survey) is some(sample) and sample.has(id)
}

internal spec fn Sample.has(self, id: Text) -> Bool {
  any stratum in @strata {
    any seat in stratum.seats { seat.id == id }
  }
}

internal spec fn Round.reports_crowding(self, requests: [Request]) -> Bool {
  opaque

  (every request in requests { reports_all(@unavoidable_overlaps, @samples, request) })
    and every found in @unavoidable_overlaps {
      any request in requests { is_report_for(found, @samples, request) }
    }
}

spec fn reports_all(reports: [Overlap], samples: Map<Text, Sample>, request: Request) -> Bool {
  every at: Size {
    if is_crowded_at(samples, request, at) {
      any found in reports { describes(found, samples, request.surveys(), at) }
    }
  }
}

spec fn is_report_for(found: Overlap, samples: Map<Text, Sample>, request: Request) -> Bool {
  any at: Size {
    is_crowded_at(samples, request, at) and describes(found, samples, request.surveys(), at)
  }
}

// The request's surveys ask for too much, or they share a member though it asked for a share of 0.
spec fn is_crowded_at(samples: Map<Text, Sample>, request: Request, at: Int) -> Bool {
  if not have_strata_at(samples, request.surveys(), at) { return false }
  strata = strata_at(samples, request.surveys(), at)
  overlap.are_crowded(strata)
    or (request is :overlap(_, _, share)
      and share == 0
      and any id: Text { overlap.times_in(strata, id) > 1 })
}

spec fn describes(found: Overlap, samples: Map<Text, Sample>, surveys: [Text], at: Int) -> Bool {
  have_strata_at(samples, surveys, at) and found.measures(surveys, strata_at(samples, surveys, at))
}

internal spec fn Sample.lists_turnover_of(self, id: Text, was_chosen: Bool) -> Bool {
  opaque

  @entered.any(change => change.id == id) == (@has(id) and not was_chosen)
    and @left.any(change => change.id == id) == (was_chosen and not @has(id))
}

internal spec fn Sample.shares_nobody_on_disjoint_arcs(self, other: Sample) -> Bool {
  opaque

  every mine in @strata {
    every theirs in other.strata {
      if mine.arc.is_disjoint_from(theirs.arc) { mine.shares_nobody_with(theirs) }
    }
  }
}

internal spec fn have_strata_at(samples: Map<Text, Sample>, surveys: [Text], at: Int) -> Bool {
  every name in surveys {
    samples.get(name) is some(sample) and 0 <= at < sample.strata.size
  }
}

internal spec fn strata_at(samples: Map<Text, Sample>, surveys: [Text], at: Int) -> [Stratum] {
  require have_strata_at(samples, surveys, at)

  surveys.map(name => samples[name].strata[at])
}
