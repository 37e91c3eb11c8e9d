// What a survey asks for, and how its arcs move from round to round.

part saved_survey

import ./circle { Position, Share, Stretch }
import ./layout { Wish }
import ./quota { Quota }
import ./ring { Target }

pub data Design {
  per_category: Target,
  exceptions: Map<Text, Target> = Map(),  // The categories that have a target of their own.
  rotation: Rotation,
  stretch: Stretch? = none,  // The part of the circle that it goes round, in every category.
  minimum: Size = 0,         // The fewest members that a rate above 0 takes from a category.
}

// How far a survey's arcs move forward between rounds.
// - `shift` is a part of the circle. It keeps the arcs of all categories starting together, so a
//   member that changes category tends to stay in the sample. With 0, they stand still.
// - `replace` is a part of each arc, so about that share of each category's sample is new.
pub type Rotation = shift(Share) | replace(Share)

pub fn Design.target_in(self, category: Str) -> Target {
  @exceptions.get(category) else @per_category
}

// A category's name, or none for all the others, which no member, exception or start names.
pub type Category = Str?

fn Design.quota_in(self, category: Category) -> Quota {
  target = if category is some(name) { @target_in(name) } else { @per_category }
  Quota { target, minimum: @minimum }
}

// The claims use this in place of quota_in, so that one slip can't change both.
internal spec fn Design.asks_of(self, category: Category) -> Quota {
  target = if category is some(name) and @exceptions.has(name) {
    @exceptions[name]
  } else {
    @per_category
  }

  Quota { target, minimum: @minimum }
}

// How far the arc moves in a category with this many members. It doesn't depend on their positions,
// since steering by those would bias the samples.
fn Design.step_for(self, quota: Quota, population: Size) -> Share {
  match @rotation {
    :shift(distance) => distance
    :replace(share) => circle.part_of(quota.expected_length(population), share)
  }
}

// Where an arc begins after a step, which goes round the stretch if there is one.
fn Design.after_step(self, from: Position, step: Share) -> Position {
  if @stretch is some(stretch) { stretch.step(from, step) } else { circle.forward(from, step) }
}

// A start for each category that's listed, and one for all the others.
pub data Starts { listed: Map<Text, Position> = Map(), others: Position }

pub fn Starts.start_in(self, category: Category) -> Position {
  name = category else return @others
  @listed.get(name) else @others
}

pub type Survey {
  pub design: Design,

  // Where its arcs stand between rounds. A draw moves them to that round's even starts. An office
  // that an earlier version saved has real starts here, which count as even.
  pub readonly starts: Starts,

  has_been_drawn: Bool,  // Since it was added or moved.
}

pub fn Survey.new(start: Position, take design: Design) -> Survey {
  Survey { design, starts: Starts { others: start }, has_been_drawn: false }
}

// What it would take from this category in its next round, if there were no requests.
pub fn Survey.wish_in(self, category: Category, population: Size) -> Wish {
  quota = @design.quota_in(category)
  start = if @has_been_drawn {
    @design.after_step(@starts.start_in(category), @design.step_for(quota, population))
  } else {
    // Its first arcs all begin at the one start that it was given, so they take no step, and it
    // doesn't matter what a saved office may have listed.
    @design.after_step(@starts.others, 0)
  }

  Wish { start, quota, stretch: @design.stretch }
}

pub fn Survey.move_on_to(edit self, take even_starts: Starts) {
  @starts = even_starts
  @has_been_drawn = true
}
