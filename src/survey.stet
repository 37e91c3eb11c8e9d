// What a survey asks for, and how its arcs move from round to round.

part saved_survey

import ./circle { Position, Share, Stretch }
import ./layout { Wish }
import ./quota { Quota }
import ./ring { Target }

pub data Design {
  per_category: Target,
  exceptions: Map<Text, Target> = Map(),  // The categories that have a target of their own.
  rotation: Rotation,
  stretch: Stretch? = none,  // The part of the circle that it goes round, in every category.
  minimum: Size = 0,         // The fewest members that a rate above 0 takes from a category.
}

// How far a survey's arcs move forward between rounds.
// - `shift` is a part of the circle. It keeps the arcs of all categories starting together, so a
//   member that changes category tends to stay in the sample. With 0, they stand still.
// - `replace` is a part of each arc, so about that share of each category's sample is new.
pub type Rotation = shift(Share) | replace(Share)

pub fn Design.target_in(self, category: Str) -> Target {
  @exceptions.get(category) else @per_category
}

fn Design.quota_in(self, category: Str) -> Quota {
  Quota { target: @target_in(category), minimum: @minimum }
}

// The claims use this in place of quota_in, so that one slip can't change both.
internal spec fn Design.asks_of(self, category: Str) -> Quota {
  target = if @exceptions.has(category) { @exceptions[category] } else { @per_category }
  Quota { target, minimum: @minimum }
}

// How far the arc moves in a category with this many members. It doesn't depend on their positions,
// since steering by those would bias the samples.
fn Design.step_for(self, quota: Quota, population: Size) -> Share {
  match @rotation {
    :shift(distance) => distance
    :replace(share) => circle.part_of(quota.expected_length(population), share)
  }
}

// Where an arc begins after a step, which goes round the stretch if there is one.
fn Design.after_step(self, from: Position, step: Share) -> Position {
  if @stretch is some(stretch) { stretch.step(from, step) } else { circle.forward(from, step) }
}

pub type Survey {
  pub design: Design,
  has_been_drawn: Bool,

  // The last even start in each category that's listed, and the one that all the others share. An
  // office that an earlier version saved has real starts here, which count as even.
  category_starts: Map<Text, Position>,
  start: Position,
}

pub fn Survey.new(start: Position, take design: Design) -> Survey {
  Survey { design, has_been_drawn: false, category_starts: Map(), start }
}

pub fn Survey.last_start_in(self, category: Str) -> Position {
  @category_starts.get(category) else @start
}

// What it would take from this category in its next round, if there were no requests.
pub fn Survey.wish_in(self, category: Str, population: Size) -> Wish {
  @wish_after(@last_start_in(category), @design.quota_in(category), population)
}

// The same for a category that's yet to be used, by a member or a design.
pub fn Survey.wish_in_unused(self) -> Wish {
  quota = Quota { target: @design.per_category, minimum: @design.minimum }
  @wish_after(@start, quota, population: 0)
}

fn Survey.wish_after(self, last: Position, quota: Quota, population: Size) -> Wish {
  start = if @has_been_drawn {
    @design.after_step(last, @design.step_for(quota, population))
  } else {
    @design.after_step(@start, 0)
  }

  Wish { start, quota, stretch: @design.stretch }
}

pub fn Survey.listed_categories(self) -> List<Text> { @category_starts.keys() }

// Remembers a round's even starts: those of some categories, and the one for all the others.
pub fn Survey.finish_round(edit self, take listed: Map<Text, Position>, others: Position) {
  @category_starts = listed
  @start = others
  @has_been_drawn = true
}
