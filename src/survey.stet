// What a survey asks for, and how its arcs move from round to round.

part saved_survey

import ./circle { Position, Share, Stretch }
import ./quota { Quota }
import ./ring { Target }

pub data Design {
  per_category: Target,
  exceptions: Map<Text, Target> = Map(),  // The categories that have a target of their own.
  rotation: Rotation,
  stretch: Stretch? = none,  // The part of the circle that it goes round, in every category.
  minimum: Size = 0,         // The fewest members that a rate above 0 takes from a category.
}

// How far a survey's arcs move forward between rounds.
// - `shift` is a part of the circle. It keeps the arcs of all categories starting together, so a
//   member that changes category tends to stay in the sample. With 0, they stand still.
// - `replace` is a part of each arc, so about that share of each category's sample is new.
pub type Rotation = shift(Share) | replace(Share)

pub fn Design.target_in(self, category: Str) -> Target {
  @exceptions.get(category) else @per_category
}

internal fn Design.quota_in(self, category: Str) -> Quota {
  Quota { target: @target_in(category), minimum: @minimum }
}

// The claims use this in place of quota_in, so that one slip can't change both.
internal spec fn Design.asks_of(self, category: Str) -> Quota {
  target = if @exceptions.has(category) { @exceptions[category] } else { @per_category }
  Quota { target, minimum: @minimum }
}

// How far the arc moves in a category with this many members. It doesn't depend on their positions,
// since steering by those would bias the samples.
fn Design.step_in(self, category: Str, population: Size) -> Share {
  match @rotation {
    :shift(distance) => distance
    :replace(share) => circle.part_of(@quota_in(category).expected_length(population), share)
  }
}

// Where an arc begins after a step, which goes round the stretch if there is one.
fn Design.after_step(self, from: Position, step: Share) -> Position {
  if @stretch is some(stretch) { stretch.step(from, step) } else { circle.forward(from, step) }
}

pub type Survey {
  pub design: Design,
  has_been_drawn: Bool,

  // The last even start in each category that has been drawn, and where the arc would have begun in
  // any other. An office that an earlier version saved has real starts here, which count as even.
  category_starts: Map<Text, Position>,
  start: Position,
}

pub fn Survey.new(start: Position, take design: Design) -> Survey {
  Survey { design, has_been_drawn: false, category_starts: Map(), start }
}

// Where the next arc begins in this category, unless a request places it.
pub fn Survey.next_start(self, category: Str, population: Size) -> Position {
  if not @has_been_drawn { return @design.after_step(@start, 0) }
  last = @category_starts.get(category) else @start
  @design.after_step(last, @design.step_in(category, population))
}

// Remembers a round's even starts, by category.
pub fn Survey.finish_round(edit self, even_starts: [(Text, Position)]) {
  // Categories that are empty for now have to keep up with the others. Even in the first round,
  // those may have gone to the start of a stretch.
  if @design.rotation is :shift(distance) {
    step: Share = if @has_been_drawn { distance } else { 0 }
    @start = @design.after_step(@start, step)
    for _, edit start in @category_starts { start = @design.after_step(start, step) }
  }

  for (category, start) in even_starts { @category_starts[category] = start }
  @has_been_drawn = true
}
