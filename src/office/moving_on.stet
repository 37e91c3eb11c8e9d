// Where the surveys carry on from, once a round has been drawn.

part of office

// Moves the surveys that are due on to this round's even starts, in every category, whether or not
// it has a layout.
//
// A real start can depend on where the members sit. If a survey carried on from there, their
// chances would differ from a later arrival's.
fn Office.move_surveys_on(edit self, layouts: [Layout], due: Set<Text>, asked: [Request]) {
  proved require @is_laid_out_in(layouts) and @can_draw(due, asked)
  claim @has_moved_on_from(old self, due, asked) and @keeps_resting_surveys_of(old self, due)

  var by_survey = @even_starts_by_survey(layouts, due, asked)
  spec all = by_survey
  for name, edit survey in @surveys {
    invariant every other, _ in _rest { identical(by_survey.get(other), all.get(other)) }
    invariant every other, now in @surveys {
      if due.has(other) and not _rest.has(other) { identical(all.get(other), some(now.starts)) }
    }

    if by_survey.swap_remove(name) is some(starts) { survey.move_on_to(starts) }
  }
}

fn Office.even_starts_by_survey(
  self,
  layouts: [Layout],
  due: Set<Text>,
  asked: [Request],
) -> Map<Text, Starts> {
  proved require @is_laid_out_in(layouts) and @can_draw(due, asked)
  claim every name: Text { result.has(name) == due.has(name) }
  claim every name, own in result {
    every category: Text { @is_own_start(own.start_in(category), name, category, asked) }
  }

  others = layout.even_starts(@wishes_in(category: none, population: 0), 0, asked)
  var by_survey = with_none_listed(due, others)
  for at, each in layouts {
    invariant @are_right_so_far(by_survey, due, others, asked)
    invariant every i in 0..at { all_list(by_survey, layouts[i].category) }

    starts = layout.even_starts(each.wishes, each.ring.seats.size, asked)
    prove @are_own_starts(starts, each.category, asked)
    list_category(edit by_survey, each.category, starts)
  }

  emptied = @emptied_categories(layouts)
  for category in emptied {
    invariant @are_right_so_far(by_survey, due, others, asked)
    invariant every each in layouts { all_list(by_survey, each.category) }
    invariant every other in emptied {
      _rest.has(other) or all_list(by_survey, other) or @are_own_starts(others, other, asked)
    }

    // One that has fallen in step with the others isn't listed, so later rounds can pass over it.
    starts = layout.even_starts(@wishes_in(category, population: 0), 0, asked)
    prove @are_own_starts(starts, category, asked)
    if starts != others { list_category(edit by_survey, category, starts) }
  }

  prove every category: Text {
    all_list(by_survey, category) or @are_own_starts(others, category, asked)
  }

  by_survey
}

fn with_none_listed(due: Set<Text>, others: Map<Text, Position>) -> Map<Text, Starts> {
  claim every name: Text { result.has(name) == due.has(name) }
  claim every name, own in result { own.listed.is_empty() and others.get(name) == own.others }

  var by_survey = Map<Text, Starts>()
  for name in due { by_survey[name] = Starts { others: others[name] } }
  by_survey
}

// Gives each survey its start in the category. Both maps are by survey.
fn list_category(edit by_survey: Map<Text, Starts>, category: Text, starts: Map<Text, Position>) {
  claim every name: Text { by_survey.has(name) == (old by_survey).has(name) }
  claim all_list(by_survey, category)
  claim every other: Text {
    if all_list(old by_survey, other) { all_list(by_survey, other) }
  }

  claim every name, own in by_survey {
    before = (old by_survey)[name]
    own.others == before.others and every other, start in own.listed {
      start == if other == category { starts.get(name) } else { before.listed.get(other) }
    }
  }

  for name, edit own in by_survey { own.listed[category] = starts[name] }
}

// Those that have no layout, but that some survey lists. Its followers need a start there too.
fn Office.emptied_categories(self, layouts: [Layout]) -> Set<Text> {
  claim every _, survey in @surveys {
    every category, _ in survey.starts.listed {
      result.has(category) or layouts.any(each => each.category == category)
    }
  }

  laid_out = Set.of(layouts.map(each => each.category))
  var emptied = Set<Text>()
  for _, survey in @surveys {
    for category, _ in survey.starts.listed {
      if not laid_out.has(category) { emptied.add(category) }
    }
  }

  emptied
}

// The terms that the claims use.

// If the category is empty and the survey follows nobody, this is where it wished to start.
spec fn Office.is_own_start(
  self,
  start: Position?,
  survey: Text,
  category: Text,
  asked: [Request],
) -> Bool {
  if @register.open_count(category) == 0 and not requests.follows_in(asked, survey) {
    @surveys.get(survey) is some(known) and start == known.wish_in(category, 0).start
  }
}

spec fn Office.are_own_starts(
  self,
  starts: Map<Text, Position>,
  category: Text,
  asked: [Request],
) -> Bool {
  every name, _ in @surveys { @is_own_start(starts.get(name), name, category, asked) }
}

spec fn Office.are_right_so_far(
  self,
  by_survey: Map<Text, Starts>,
  due: Set<Text>,
  others: Map<Text, Position>,
  asked: [Request],
) -> Bool {
  (every name: Text { by_survey.has(name) == due.has(name) }) and every name, own in by_survey {
    others.get(name) == own.others
      and every category, start in own.listed { @is_own_start(start, name, category, asked) }
  }
}

spec fn all_list(by_survey: Map<Text, Starts>, category: Text) -> Bool {
  every _, own in by_survey { own.listed.has(category) }
}
