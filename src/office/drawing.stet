// The stages of a draw, in the order that they run.

part of office

fn Office.draw_among(edit self, due: Set<Text>, asked: [Request]) -> Round {
  proved require @can_draw(due, asked)
  claim @has_drawn(result, old self, due, asked)

  layouts = @layouts(asked)
  drawn = round.round_of(@rounds_drawn + 1, @next_samples(layouts, due, asked), asked)
  proof @disjoint_arcs_share_nobody(drawn.samples, due)
  @move_surveys_on(layouts, due, asked)
  @record(drawn)
  drawn
}

// Where the next arcs lie in each category.
fn Office.layouts(self, asked: [Request]) -> List<Layout> {
  proved require requests.are_in_working_order(asked)
  claim @is_laid_out_in(result) and keep_apart(result, asked)

  rings = @rings()
  spec categories = rings.map(entry => entry.0)
  var layouts = List<Layout>()
  for at, (category, ring) in take rings {
    invariant layouts.map(each => each.category) == categories[..at]

    // The prover can find this, but only by a long search.
    invariant every each in layouts {
      @register.is_population(each.ring.seats, each.category)
        and @is_wished_in(each.wishes, each.category, each.ring.seats.size)
    }

    wishes = @wishes_in(category, ring.seats.size)
    layouts.push(Layout.new(category, ring, wishes, asked))
  }

  layouts
}

// The categories in order, each with its ring. One that a design names is here even if it's empty,
// so that its shortfall is reported.
fn Office.rings(self) -> List<(Text, Ring)> {
  claim @register.is_covered_by(result.map(entry => entry.0))
  claim @has_exceptions_only_in(result.map(entry => entry.0))
  claim every entry in result { @register.is_population(entry.1.seats, entry.0) }

  var rings = @register.rings()
  for _, survey in @surveys {
    for category, _ in survey.design.exceptions {
      if not rings.has(category) { rings[category] = Ring.new([]) }
    }
  }

  prove @has_exceptions_only_in(rings.keys())
  var in_order = rings.into_list()
  in_order.sort_by(((category, _)) => category[..])
  in_order
}

fn Office.wishes_in(self, category: Category, population: Size) -> Map<Text, Wish> {
  claim @is_wished_in(result, category, population)

  var wishes = Map<Text, Wish>()
  for name, survey in @surveys { wishes[name] = survey.wish_in(category, population) }
  wishes
}

fn Office.next_samples(
  self,
  layouts: [Layout],
  due: Set<Text>,
  asked: [Request],
) -> Map<Text, Sample> {
  proved require @can_draw(due, asked) and @is_laid_out_in(layouts) and keep_apart(layouts, asked)
  claim @is_drawn_in(result, due) and @keeps_apart_in(result, asked) and @lists_turnover_in(result)

  before = @register.chosen_in(@last_rounds_of(due.keys()))
  var samples = Map<Text, Sample>()
  for name, _ in @surveys {
    // All the samples are cut from the same layouts, which is what keeps them apart.
    invariant every other, sample in samples { are_given_by(layouts, other, sample.strata) }
    invariant every other: Text {
      samples.has(other) == (due.has(other) and not _rest.has(other))
    }

    invariant @lists_turnover_in(samples)
    invariant every other, sample in samples {
      @surveys.get(other) is some(survey) and @is_sample_for(sample.strata, survey.design)
    }

    if not due.has(name) { continue }
    strata = @strata_for(name, layouts)
    samples[name] =
      round.sample_of(strata, before.get(name) else Set(), @last_round_of(name), @register)
  }

  proof @layouts_keep_apart(layouts, samples, asked)
  samples
}

// The last round that the survey didn't sit out. It may have been added since.
fn Office.last_round_of(self, survey: Str) -> Size { @resting_since.get(survey) else @rounds_drawn }

fn Office.last_rounds_of(self, surveys: [Text]) -> Map<Text, Size> {
  claim every name: Text {
    result.has(name) == surveys.has(name)
      and if result.has(name) { result[name] == @last_round_of(name) }
  }

  Map.of(surveys, name => (name, @last_round_of(name)))
}

fn Office.strata_for(self, survey: Str, layouts: [Layout]) -> List<Stratum> {
  proved require @surveys.has(survey) and @is_laid_out_in(layouts)
  claim @is_sample_for(result, @surveys[survey].design) and are_given_by(layouts, survey, result)

  strata = layouts.map(each => each.stratum_for(survey))
  prove strata.map(each => each.category) == layouts.map(each => each.category)
  strata
}

fn Office.record(edit self, drawn: Round) {
  claim @rounds_drawn == drawn.number and @has_recorded(drawn, old @register)
  claim @knows_last_rounds(drawn, old self)

  for name, sample in drawn.samples {
    invariant every id: Text {
      every survey: Text {
        every number: Size {
          @register.was_chosen(id, survey, number)
            == ((old @register).was_chosen(id, survey, number)
              or (number == drawn.number
                and not _rest.has(survey)
                and drawn.has_chosen(id, survey)))
        }
      }
    }

    @register.record_all(sample.members(), name, drawn.number, since: @last_round_of(name))
  }

  resting = @surveys.keys().filter(name => not drawn.samples.has(name))
  @resting_since = @last_rounds_of(resting)
  @register.record_standings(
    drawn.number,
    earliest: @resting_since.values().min() else drawn.number,
  )
  @rounds_drawn = drawn.number
}

// The terms that the claims use.

// The surveys exist, and the requests can be applied among them.
spec fn Office.can_draw(self, due: Set<Text>, asked: [Request]) -> Bool {
  (every name in due { @surveys.has(name) })
    and requests.are_in_working_order(asked)
    and every request in asked {
      every name in request.surveys() { due.has(name) and @can_be_requested(name) }
    }
}

spec fn Office.can_be_requested(self, name: Text) -> Bool {
  @surveys.get(name) is some(survey) and survey.design.stretch is none
}

spec fn Office.is_laid_out_in(self, layouts: [Layout]) -> Bool {
  opaque

  @register.is_covered_by(layouts.map(each => each.category))
    and @has_exceptions_only_in(layouts.map(each => each.category))
    and every each in layouts {
      @register.is_population(each.ring.seats, each.category)
        and @is_wished_in(each.wishes, each.category, each.ring.seats.size)
    }
}

spec fn Office.has_exceptions_only_in(self, categories: [Text]) -> Bool {
  every _, survey in @surveys {
    every category, _ in survey.design.exceptions { categories.has(category) }
  }
}

spec fn Office.is_wished_in(
  self,
  wishes: Map<Text, Wish>,
  category: Category,
  population: Size,
) -> Bool {
  every name, survey in @surveys {
    wishes.get(name) is some(wish)
      and wish.quota == survey.design.asks_of(category)
      and wish.stretch == survey.design.stretch
      and wish.start == survey.wish_in(category, population).start
  }
}

spec fn keep_apart(layouts: [Layout], asked: [Request]) -> Bool {
  every each in layouts { each.keeps_apart(asked) }
}

spec fn are_given_by(layouts: [Layout], survey: Str, strata: [Stratum]) -> Bool {
  strata.size == layouts.size and every at, each in strata { layouts[at].gives(survey, each) }
}
