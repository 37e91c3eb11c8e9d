// Makes random histories of an office. Positions are coarse, so that ties and the ends of arcs are
// met all the time.

import random { Rng }
import rotation { Design, Fraction, Office, Position, Request, Round, Share, Stretch, Target }
import ../helpers { tenths }
import ./checks
import ./office_model { Call, Model, surveys }

// What a history uses. Each includes those before it.
pub type Features = plain | sitting_out | stretches | minimums

pub data History { rng: Rng, features: Features, office: Office, model: Model }

// It has no members or surveys.
pub fn History.empty(seed: Int, features: Features) -> History {
  History { rng: random.new(u64(seed)), features, office: Office.new(), model: Model {} }
}

// It has four random surveys, and no members.
pub fn History.new(seed: Int, features: Features) -> History {
  var history = History.empty(seed, features)
  for survey in surveys[..4] {
    call = Call.add_survey(survey, random_position(edit history.rng), history.random_design())
    history.make(call)
  }

  history
}

pub fn History.make(edit self, call: Call) {
  checks.call_and_check(edit @office, edit @model, call)
}

// If no surveys are named, all are due.
pub fn History.draw(edit self, named: List<Text>?) -> Round {
  if named is some(due) { @office.draw_only(due) } else { @office.draw() }
}

// Tries random lists of names until one can be drawn, and checks that the others are refused.
pub fn History.random_due(edit self) -> List<Text> {
  loop {
    var due = List<Text>()
    for _ in 0..@rng.below(10) {
      names = if @model.surveys.is_empty() or @rng.below(20) == 0 {
        surveys
      } else {
        @model.surveys
      }

      due.push(one_of(edit @rng, names))
    }

    if checks.check_can_draw(edit @office, @model, due) { return due }
  }
}

pub fn History.random_call(edit self) -> Call {
  id = "{@rng.below(30)}"
  survey = one_of(edit @rng, surveys)
  match @rng.below(24) {
    0..=7 => :add_member(id, random_position(edit @rng), random_category(edit @rng))
    8..=9 => :close_member(id)
    10..=11 => :reopen_member(id)
    12..=13 => :change_category(id, random_category(edit @rng))
    14..=15 => :add_survey(survey, random_position(edit @rng), @random_design())
    16..=17 => :redesign_survey(survey, @random_design())
    18 => :move_survey(survey, random_position(edit @rng))
    19 => :end_survey(survey)
    else => {
      running = @model.surveys.filter(name => not @model.has_stretch(name))
      var requests = List<Request>()
      for _ in 0..@rng.below(4) { requests.push(random_request(edit @rng, running)) }
      :coordinate(requests)
    }
  }
}

pub fn History.random_design(edit self) -> Design {
  share = random_share(edit @rng)
  var exceptions = Map<Text, Target>()
  for _ in 0..@rng.below(3) {
    exceptions[random_category(edit @rng)] = random_target(edit @rng)
  }

  Design {
    per_category: random_target(edit @rng),
    exceptions,
    rotation: if @rng.below(2) == 0 { :shift(share) } else { :replace(share) },
    stretch: if @features is :stretches | :minimums and @rng.below(2) == 0 {
      random_stretch(edit @rng)
    } else {
      none
    },
    minimum: if @features == :minimums { @rng.below(6) } else { 0 },
  }
}

fn one_of(edit rng: Rng, names: [Text]) -> Text { names[rng.below(names.size)] }

// Banks are rare, so that a category often has one member or none.
fn random_category(edit rng: Rng) -> Text {
  if rng.below(12) == 0 { "banks" } else { one_of(edit rng, ["mills", "shops"]) }
}

// Most are tenths, so that arcs end on members. The rest use all twelve places.
pub fn random_share(edit rng: Rng) -> Share {
  if rng.below(5) == 0 {
    Fraction.units(rng.below(1_000_000_000_000))
  } else {
    tenths(rng.below(11))
  }
}

pub fn random_position(edit rng: Rng) -> Position {
  tenths(rng.below(10)) + if rng.below(4) == 0 { 0.099_999_999_999 } else { 0 }
}

fn random_target(edit rng: Rng) -> Target {
  if rng.below(2) == 0 { return :size(rng.below(7)) }
  :rate(min(random_share(edit rng), random_share(edit rng)))
}

// A few are as short as they can be.
fn random_stretch(edit rng: Rng) -> Stretch {
  Stretch {
    start: random_position(edit rng),
    length: max(random_share(edit rng), 0.000_000_000_001),
  }
}

// It mostly names surveys that are running with no stretch, so that it's often accepted.
fn random_request(edit rng: Rng, running: [Text]) -> Request {
  var names: List<Text> = if running.size < 2 or rng.below(10) == 0 { surveys } else { running }
  rng.shuffle(edit names)
  if rng.below(2) == 0 { return :overlap(names[0], names[1], random_share(edit rng)) }
  :apart(names[..2 + rng.below(names.size - 1)])
}
