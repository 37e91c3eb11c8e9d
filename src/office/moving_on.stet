// Where the surveys carry on from, once a round has been drawn.

part of office

// Moves the surveys that are due on in every category, whether or not it has a layout.
//
// A real start can depend on where the members sit. If a survey carried on from there, their
// chances would differ from a later arrival's.
fn Office.keep_even_starts(edit self, layouts: [Layout], due: Set<Text>, asked: [Request]) {
  proved require @is_laid_out_in(layouts)
  claim @has_moved_on_from(old self, due, asked)

  unused = layout.even_starts(@wishes_in_unused(), 0, asked)
  listed = @even_starts_by_category(layouts, unused, asked)
  for name, edit survey in @surveys {
    invariant every other, now in @surveys {
      if due.has(other) and not _rest.has(other) {
        every category: Text {
          (listed.get(category) else unused).get(other) == now.last_start_in(category)
        }
      }
    }

    if due.has(name) {
      survey.finish_round(starts_of(name, listed), others: unused[name])
    }
  }
}

fn Office.wishes_in_unused(self) -> Map<Text, Wish> {
  claim every name, survey in @surveys { result.get(name) == survey.wish_in_unused() }

  var wishes = Map<Text, Wish>()
  for name, survey in @surveys { wishes[name] = survey.wish_in_unused() }
  wishes
}

// Each category's starts are by survey. An emptied category is left out once they're the same as an
// unused one's, which saves later rounds from working through it.
fn Office.even_starts_by_category(
  self,
  layouts: [Layout],
  unused: Map<Text, Position>,
  asked: [Request],
) -> Map<Text, Map<Text, Position>> {
  proved require @is_laid_out_in(layouts)
  proved require every name, survey in @surveys {
    requests.follows_in(asked, name) or unused.get(name) == survey.wish_in_unused().start
  }

  claim every category: Text {
    @are_own_starts(result.get(category) else unused, category, asked)
  }

  var listed = Map<Text, Map<Text, Position>>()
  for at, each in layouts {
    invariant every category, starts in listed { @are_own_starts(starts, category, asked) }
    invariant every i in 0..at { listed.has(layouts[i].category) }

    listed[each.category] = layout.even_starts(each.wishes, each.ring.seats.size, asked)
  }

  spec laid = listed
  categories = @categories_with_starts()
  for category in categories {
    invariant every other, starts in listed { @are_own_starts(starts, other, asked) }
    invariant every other, _ in laid { listed.has(other) }
    invariant every other in categories {
      _rest.has(other) or listed.has(other) or @are_own_starts(unused, other, asked)
    }

    if listed.has(category) { continue }
    starts = layout.even_starts(@wishes_in(category, 0), 0, asked)
    if starts != unused { listed[category] = starts }
  }

  listed
}

// Those in which any survey has a start of its own. Its followers need one there too.
fn Office.categories_with_starts(self) -> Set<Text> {
  claim every _, survey in @surveys {
    every category in survey.listed_categories() { result.has(category) }
  }

  var categories = Set<Text>()
  for _, survey in @surveys { categories.extend(survey.listed_categories()) }
  categories
}

fn starts_of(survey: Str, listed: Map<Text, Map<Text, Position>>) -> Map<Text, Position> {
  claim every category: Text { result.has(category) == listed.has(category) }
  claim every category, starts in listed { result.get(category) == starts.get(survey) }

  var own = Map<Text, Position>()
  for category, starts in listed { own[category] = starts[survey] }
  own
}

// The terms that the claims use.

// If the category is empty, each survey that follows nobody starts where it wished to.
spec fn Office.are_own_starts(
  self,
  starts: Map<Text, Position>,
  category: Text,
  asked: [Request],
) -> Bool {
  every name, survey in @surveys {
    if @register.open_count(category) == 0 and not requests.follows_in(asked, name) {
      starts.get(name) == survey.wish_in(category, 0).start
    }
  }
}
