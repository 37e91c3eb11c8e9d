// Carries what's known of each category's layout over to the samples of a round.

part of office

proof fn Office.layouts_keep_apart(
  self,
  layouts: [Layout],
  samples: Map<Text, Sample>,
  asked: [Request],
) {
  require @is_laid_out_in(layouts) and keep_apart(layouts, asked)
  require every request in asked {
    every name in request.surveys() { samples.has(name) and @can_be_requested(name) }
  }

  require every name, sample in samples { are_given_by(layouts, name, sample.strata) }
  claim @keeps_apart_in(samples, asked)

  prove every request in asked {
    every at in 0..layouts.size { @keeps_apart_at(samples, request, at) }
  } by {
    if request is :apart(names) {
      @layout_keeps_apart(layouts[at], asked, names, round.strata_at(samples, names, at))
    }
  }
}

proof fn Office.layout_keeps_apart(
  self,
  laid: Layout,
  asked: [Request],
  names: List<Text>,
  strata: [Stratum],
) {
  require @register.is_population(laid.ring.seats, laid.category)
  require laid.keeps_apart(asked) and asked.has(:apart(names))
  require strata.size == names.size and every at, each in strata { laid.gives(names[at], each) }
  require every each in strata { each.arc.stretch is none }
  claim @are_spread(strata)

  laid.gives_spread_strata(asked, names, strata)
}

// A member has one position, whichever strata it's in.
proof fn Office.disjoint_arcs_share_nobody(self, samples: Map<Text, Sample>, due: Set<Text>) {
  require @is_drawn_in(samples, due)
  claim share_nobody_on_disjoint_arcs(samples)

  prove every _, sample in samples {
    every each in sample.strata { @register.has_open(each.seats, each.category) }
  }
}
