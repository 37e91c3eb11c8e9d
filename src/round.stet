// What a draw returns.

import ./circle { Arc }
import ./register { Cause, Register }
import ./ring { Ring, Seat, Span, Target }

pub data Round {
  number: Size,                // The first round is 1.
  samples: Map<Text, Sample>,  // By the survey's name.
}

// One survey's sample in one round.
pub data Sample {
  strata: List<Stratum>,  // In order of category.

  // How it differs from the survey's sample in the round before, in order of id.
  entered: List<Change>,
  left: List<Change>,
}

pub data Change { id: Text, cause: Cause }

// `before` has the ids that the survey chose in the round before.
pub fn sample_of(take strata: List<Stratum>, before: Set<Text>, register: Register) -> Sample {
  now = Set.of(ids_in(strata))
  Sample {
    strata,
    entered: changes(now.difference(before), register),
    left: changes(before.difference(now), register),
  }
}

fn changes(ids: Set<Text>, register: Register) -> List<Change> {
  ids.keys().sorted().map(id => Change { id, cause: register.members[id].cause_of_change() })
}

// The ids of those who were chosen, by category and then along the arc.
pub fn Sample.members(self) -> List<Text> { ids_in(@strata) }

fn ids_in(strata: [Stratum]) -> List<Text> {
  strata.flat_map(stratum => stratum.seats.map(seat => seat.id))
}

// The part of a sample that comes from one category.
pub type Stratum {
  pub readonly category: Text,
  pub readonly population: Size,  // How many open members the category has.
  pub readonly target: Target,
  pub readonly arc: Arc,
  pub readonly seats: List<Seat>,  // Those who were chosen, in order along the arc.
}

pub fn stratum_of(category: Str, ring: Ring, target: Target, span: Span) -> Stratum {
  Stratum {
    category,
    population: ring.seats.size,
    target,
    arc: span.arc(),
    seats: ring.seats_in(span),
  }
}

// How many members a fixed-size sample is short of, because the category has too few.
pub fn Stratum.shortfall(self) -> Int {
  match @target {
    :rate(_) => 0
    :size(size) => size - @seats.size
  }
}
