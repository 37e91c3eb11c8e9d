// How much some surveys overlap in a category, and how much of that no placing of arcs could avoid.

import ./apart
import ./circle { Fraction }
import ./stratum { Stratum }

pub data Overlap {
  surveys: List<Text>,
  category: Text,

  // By how much the surveys' rates add up to more than 1, or else 0. Fixed sizes don't count here.
  excess_rate: Fraction,

  // By how much the samples' sizes add up to more than the population, or else 0. Samples of those
  // sizes can't be drawn with fewer repeats.
  unavoidable_repeats: Int,

  // How many times a member was chosen again. One that's in three of the samples counts as two.
  repeats: Int,

  // The ids of those who are in more than one of the samples, in order.
  shared: List<Text>,
}

// Whether the surveys ask for too much to be kept apart. It can be false for a share of 0 that's in
// a round's `unavoidable_overlaps`, so go by that list.
pub fn Overlap.is_unavoidable(self) -> Bool { @excess_rate > 0 or @unavoidable_repeats > 0 }

// There's a stratum for each survey, and they're all from one category in one round.
pub fn overlap_of(surveys: [Text], strata: [Stratum]) -> Overlap {
  require strata.size > 0
  claim result.measures(surveys, strata)

  var times_chosen = Map<Text, Int>()
  for at, stratum in strata {
    invariant every id: Text { (times_chosen.get(id) else 0) == times_in(strata[..at], id) }

    for done, seat in stratum.seats {
      invariant every id: Text {
        (times_chosen.get(id) else 0)
          == times_in(strata[..at], id) + stratum.seats[..done].count(each => each.id == id)
      }

      times_chosen.increment(seat.id)
    }
  }

  prove strata.sum(rate_of).units == total_rate(strata)
  total = strata.sum(stratum => stratum.seats.size)
  Overlap {
    surveys,
    category: strata[0].category,
    excess_rate: max(strata.sum(rate_of) - 1, 0),
    unavoidable_repeats: max(total - strata[0].population, 0),
    repeats: total - times_chosen.size,
    shared: times_chosen.filter((_, times) => times > 1).keys().sorted(),
  }
}

fn rate_of(stratum: Stratum) -> Fraction {
  match stratum.target {
    :rate(rate) => rate
    :size(_) => 0
  }
}

// The terms that the claims use.

// It names these surveys and their category, and says by how much they ask for too much, and
// who is shared.
internal spec fn Overlap.measures(self, surveys: [Text], strata: [Stratum]) -> Bool {
  strata.first() is some(first)
    and @surveys == surveys
    and @category == first.category
    and @excess_rate.units == max(total_rate(strata) - circle.ticks_per_lap, 0)
    and @unavoidable_repeats == max(apart.total_size(strata) - first.population, 0)
    and every id: Text { @shared.has(id) == (times_in(strata, id) > 1) }
}

pub spec fn are_crowded(strata: [Stratum]) -> Bool {
  strata.first() is some(first)
    and (apart.total_size(strata) > first.population or total_rate(strata) > circle.ticks_per_lap)
}

pub spec fn times_in(strata: [Stratum], id: Text) -> Int {
  strata.sum(each => each.seats.count(seat => seat.id == id))
}

spec fn total_rate(strata: [Stratum]) -> Int {
  strata.sum(each => if each.target is :rate(rate) { rate.units } else { 0 })
}
