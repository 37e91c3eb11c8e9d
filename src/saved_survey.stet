// How a survey is saved. One with no minimum is written just as it was before there were any.
//
// `omits_defaults` on Design would leave out its empty exceptions too, and a stand-in for Design
// itself would stop the build of a caller that saves one.

part of survey

pub data SavedSurvey {
  design: SavedDesign,
  has_been_drawn: Bool,
  category_starts: Map<Text, Position>,
  start: Position,
}

pub data SavedDesign {
  per_category: Target,
  exceptions: Map<Text, Target> = Map(),
  rotation: Rotation,
  stretch: Stretch? = none,
  minimum: Size? = none,
}

pub Survey is StandIn {
  fn stand_in(self) -> SavedSurvey {
    SavedSurvey {
      design: @design.saved(),
      has_been_drawn: @has_been_drawn,
      category_starts: @starts.listed,
      start: @starts.others,
    }
  }

  fn from_stand_in(take saved: SavedSurvey) -> Survey? {
    SavedSurvey { design, has_been_drawn, category_starts, start } = take saved
    starts = Starts { listed: category_starts, others: start }
    Survey { design: design.restored(), starts, has_been_drawn }
  }
}

fn Design.saved(self) -> SavedDesign {
  Design { per_category, exceptions, rotation, stretch, minimum } = self
  given: Size? = if minimum > 0 { minimum } else { none }
  SavedDesign { per_category, exceptions, rotation, stretch, minimum: given }
}

fn SavedDesign.restored(take self) -> Design {
  SavedDesign { per_category, exceptions, rotation, stretch, minimum } = take self
  Design { per_category, exceptions, rotation, stretch, minimum: minimum else 0 }
}
