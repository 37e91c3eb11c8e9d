// What `draw` and `draw_only` are proved to do, and the terms that say it.

part of office

// All that a draw promises, of the surveys that are due and the requests among them.
spec fn Office.has_drawn(
  self,
  drawn: Round,
  before: Office,
  due: Set<Text>,
  asked: [Request],
) -> Bool {
  // Each of them is drawn, in every category that has an open member, as its design says.
  before.is_drawn_in(drawn.samples, due)
    // In each category, the surveys of an `:apart` request share nobody if they fit. If they don't,
    // they leave nobody out, so they overlap no more than they must.
    and before.keeps_apart_in(drawn.samples, asked)
    // A request is reported in just those categories where its surveys ask for too much, or share a
    // member though it asked for a share of 0.
    and drawn.reports_crowding(asked)
    // Surveys with disjoint arcs have no member in common, in the same category or in any two.
    and share_nobody_on_disjoint_arcs(drawn.samples)
    // The histories gain just this round's samples, and lose nothing.
    and drawn.number == before.rounds_drawn + 1
    and @rounds_drawn == drawn.number
    and @has_recorded(drawn, before.register)
    // Those who entered and left are just the difference from the survey's sample in its last
    // round, which is the last that it didn't sit out.
    and before.lists_turnover_in(drawn.samples)
    and @knows_last_rounds(drawn, before)
    // One that follows in no request takes its own step in every category with no open member.
    and @has_moved_on_from(before, due, asked)
    // A survey that sits the round out is just as it was, so its arcs stand still.
    and @keeps_resting_surveys_of(before, due)
}

spec fn Office.is_drawn_in(self, samples: Map<Text, Sample>, due: Set<Text>) -> Bool {
  (every name in due { samples.has(name) }) and every name, sample in samples {
    due.has(name)
      and @surveys.get(name) is some(survey)
      and @is_sample_for(sample.strata, survey.design)
  }
}

spec fn Office.is_sample_for(self, strata: [Stratum], design: Design) -> Bool {
  opaque

  @register.is_covered_by(strata.map(each => each.category))
    and every each in strata { @is_drawn_as_asked(each, design) }
}

spec fn Office.is_drawn_as_asked(self, drawn: Stratum, design: Design) -> Bool {
  population = @register.open_count(drawn.category)
  drawn.meets(design.asks_of(drawn.category))
    and drawn.population == population
    and keeps_to_minimum(drawn, design, population)
    and @register.has_open(drawn.seats, drawn.category)
    and drawn.arc.stretch == design.stretch
    and (every id, member in @register.members {
      if member.is_open_in(drawn.category) {
        drawn.prefers_if_in_stretch(Seat { id, position: member.position })
      }
    })
    and match drawn.target {
      :size(size) => drawn.seats.size == min(size, population)
      :rate(rate) => drawn.arc.length == rate and every id, member in @register.members {
        if member.is_open_in(drawn.category) {
          drawn.has_if_on_arc(Seat { id, position: member.position })
        }
      }
    }
}

// A rate above 0 takes at least its minimum, or everyone, and no more where the minimum applied.
spec fn keeps_to_minimum(drawn: Stratum, design: Design, population: Int) -> Bool {
  least = min(design.minimum, population)
  (if design.asks_of(drawn.category).target is :rate(rate) and rate > 0 {
    drawn.seats.size >= least
  }) and if drawn.minimum_applied { drawn.seats.size == least }
}

spec fn Office.keeps_apart_in(self, samples: Map<Text, Sample>, asked: [Request]) -> Bool {
  opaque

  every request in asked {
    every _, sample in samples {
      every at in 0..sample.strata.size { @keeps_apart_at(samples, request, at) }
    }
  }
}

spec fn Office.keeps_apart_at(self, samples: Map<Text, Sample>, request: Request, at: Int) -> Bool {
  if request is :apart(names) {
    round.have_strata_at(samples, names, at) and @are_spread(round.strata_at(samples, names, at))
  }
}

spec fn Office.are_spread(self, strata: [Stratum]) -> Bool {
  opaque

  first = strata.first() else return true
  population = @register.open_count(first.category)
  strata.all(each => each.category == first.category)
    and (if apart.fit(strata, population) { apart.share_nobody(strata) })
    and if apart.total_size(strata) >= population {
      every id, member in @register.members {
        if member.is_open_in(first.category) {
          strata.any(each => each.seats.has(Seat { id, position: member.position }))
        }
      }
    }
}

spec fn share_nobody_on_disjoint_arcs(samples: Map<Text, Sample>) -> Bool {
  every _, a in samples {
    every _, b in samples { a.shares_nobody_on_disjoint_arcs(b) }
  }
}

spec fn Office.has_recorded(self, drawn: Round, before: Register) -> Bool {
  every id: Text {
    every survey: Text {
      every number: Size {
        @register.was_chosen(id, survey, number)
          == (before.was_chosen(id, survey, number)
            or (number == drawn.number and drawn.has_chosen(id, survey)))
      }
    }
  }
}

spec fn Office.lists_turnover_in(self, samples: Map<Text, Sample>) -> Bool {
  every name, sample in samples {
    every id: Text {
      sample.lists_turnover_of(id, @register.was_chosen(id, name, @last_round_of(name)))
    }
  }
}

// This round is now every survey's last, except for those that sat it out.
spec fn Office.knows_last_rounds(self, drawn: Round, before: Office) -> Bool {
  every name: Text {
    has_sat_out = before.surveys.has(name) and not drawn.samples.has(name)
    @last_round_of(name) == if has_sat_out { before.last_round_of(name) } else { drawn.number }
  }
}

// A wish goes by that survey alone, so no other design has a part in where these arcs have got to.
spec fn Office.has_moved_on_from(self, before: Office, due: Set<Text>, asked: [Request]) -> Bool {
  every name, survey in before.surveys {
    if due.has(name) and not requests.follows_in(asked, name) {
      @surveys.get(name) is some(now) and every category: Text {
        if before.register.open_count(category) == 0 {
          now.starts.start_in(category) == survey.wish_in(category, 0).start
        }
      }
    }
  }
}

spec fn Office.keeps_resting_surveys_of(self, before: Office, due: Set<Text>) -> Bool {
  every name, survey in before.surveys {
    @surveys.get(name) is some(now) and (due.has(name) or identical(now, survey))
  }
}
