// The part of the model that says where each arc has to lie. office_model.tests has the rest. It's
// written from README.md and NOTES.md, and shares no arithmetic with the package.

import rotation { Arc, Design, Fraction, Position, Request, Seat, Share, Stratum, Stretch, Target }

const lap = 1_000_000_000_000  // The circle's length, in its smallest steps.

fn on_circle(steps: Int) -> Position { Fraction.units(steps.floor_mod(lap)) }

fn share_of(length: Int, share: Share) -> Int {
  length.mul_div(share.units, lap, :half_even) else panic("it's no more than a lap")
}

// How far the position is past the stretch's start.
fn offset_in(stretch: Stretch, position: Position) -> Int {
  (position.units - stretch.start.units).floor_mod(lap)
}

pub fn is_in(stretch: Stretch, position: Position) -> Bool {
  offset_in(stretch, position) < stretch.length.units
}

fn stepped(design: Design, from: Position, step: Int) -> Position {
  stretch = design.stretch else return on_circle(from.units + step)
  if not is_in(stretch, from) { return stretch.start }
  on_circle(stretch.start.units + (offset_in(stretch, from) + step).floor_mod(stretch.length.units))
}

// One survey's last even start in every category, whether or not that was drawn.
pub type Track { starts: Map<Text, Position>, has_been_drawn: Bool }

pub fn Track.new(start: Position, categories: [Text]) -> Track {
  Track { starts: Map.of(categories, category => (category, start)), has_been_drawn: false }
}

// Checks the start of an arc that no request has placed.
pub fn Track.check_own_start(self, design: Design, stratum: Stratum) {
  last = @starts[stratum.category]
  if not @has_been_drawn {
    expect stratum.arc.start == stepped(design, last, 0)
    return
  }

  match design.rotation {
    :shift(distance) => expect stratum.arc.start == stepped(design, last, distance.units)
    :replace(share) => {
      (part, whole) = expected_length(design, stratum)
      step = share.units.mul_div(part, whole, :down) else panic("it's no more than a lap")

      // Nothing says how the twelfth place is rounded.
      expect [-1, 0, 1].any(error => stratum.arc.start == stepped(design, last, step + error))
    }
  }
}

fn asked_of(design: Design, stratum: Stratum) -> Target {
  design.exceptions.get(stratum.category) else design.per_category
}

// The length as a ratio. It goes by what was asked, and not by whether a minimum applied.
fn expected_length(design: Design, stratum: Stratum) -> (Int, Int) {
  match asked_of(design, stratum) {
    :rate(rate) => {
      (part, whole) = ratio_of(design.minimum, stratum.population)
      if rate > 0 and part * lap > rate.units * whole { (part, whole) } else { (rate.units, lap) }
    }
    :size(size) => ratio_of(size, stratum.population)
  }
}

// A size that takes everyone has the whole circle, but counts as 0 in an empty category.
fn ratio_of(size: Int, population: Int) -> (Int, Int) {
  if population == 0 { (0, 1) } else { (min(size, population), population) }
}

// Checks that the minimum applied just where it should, and that the stratum has the right target.
pub fn check_minimum(
  survey: Text,
  design: Design,
  requests: [Request],
  strata: Map<Text, Stratum>,
  open: [Seat],
) {
  stratum = strata[survey]
  asked = asked_of(design, stratum)
  expect stratum.target == if stratum.minimum_applied { :size(design.minimum) } else { asked }

  rate: Share = if asked is :rate(given) { given } else { 0 }
  if rate == 0 or design.minimum == 0 {
    expect not stratum.minimum_applied
  } else if open.size <= design.minimum {
    expect stratum.minimum_applied and stratum.shortfall() == design.minimum - open.size
  } else if not stratum.minimum_applied {
    expect stratum.seats.size >= design.minimum
  } else if placement_of(survey, requests, strata) is some((:overlap(_, _, share), leader))
      and share < 1 {
    start = strata[leader].arc.start.units + share_of(rate.units, share) - rate.units
    expect open.count(seat => on_circle(seat.position.units - start) < rate) < design.minimum
  } else {
    // From the same start, the minimum's last member is past the end of the rate's arc.
    expect stratum.arc.length > rate
  }
}

// There's an even start for every category.
pub fn Track.finish_round(edit self, take even_starts: Map<Text, Position>) {
  @starts = even_starts
  @has_been_drawn = true
}

// The request that places a survey, and the survey that it's placed against. It's none if the
// survey follows nobody. Here and below, the strata are by survey, and are all from one category.
pub fn placement_of(
  survey: Text,
  requests: [Request],
  strata: Map<Text, Stratum>,
) -> (Request, Text)? {
  placement_by(survey, requests, name => takes_all_or_nothing(strata[name]))
}

fn placement_by(
  survey: Text,
  requests: [Request],
  leads_nobody: fn(Text) -> Bool,
) -> (Request, Text)? {
  request = try requests.first_where(each => each.surveys()[1..].has(survey))
  if request is :apart(_) and leads_nobody(survey) { return none }
  names = request.surveys()
  earlier = names[..names.find(survey) else panic("it follows")]
  (request, try earlier.last_where(name => not leads_nobody(name)))
}

// Checks the start of a survey's arc if a request places it, and returns whether one does.
pub fn check_placed_start(
  survey: Text,
  requests: [Request],
  strata: Map<Text, Stratum>,
  open: [Seat],
) -> Bool {
  (request, ahead) = placement_of(survey, requests, strata) else return false
  match request {
    :apart(_) => expect strata[survey].arc.start == next_start_after(strata[ahead], open)
    :overlap(_, _, share) => check_follower(strata[ahead].arc, strata[survey], share)
  }

  true
}

// What a survey counts as for a category's even starts. The start only holds if it follows nobody.
pub data EvenArc { start: Position, length: Int, leads_nobody: Bool }

pub fn even_arc_of(design: Design, stratum: Stratum) -> EvenArc {
  (part, whole) = expected_length(design, stratum)
  EvenArc {
    start: stratum.arc.start,
    length: lap.mul_div(part, whole, :half_even) else panic("it's no more than a lap"),
    leads_nobody: takes_all_or_nothing(stratum),
  }
}

// It's the same whether or not the empty category has a stratum.
pub fn Track.even_arc_in_empty(self, design: Design, category: Str) -> EvenArc {
  target = design.exceptions.get(category) else design.per_category
  length = if target is :rate(rate) { rate.units } else { 0 }
  step = match design.rotation {
    :shift(distance) => distance.units
    :replace(share) => share_of(length, share)
  }

  EvenArc {
    start: stepped(design, @starts[category], if @has_been_drawn { step } else { 0 }),
    length,
    leads_nobody: length == 0 or length == lap or design.minimum > 0,
  }
}

// Where a survey's arc would begin if every arc had its expected length. The arcs are by survey.
pub fn even_start(survey: Text, requests: [Request], arcs: Map<Text, EvenArc>) -> Position {
  (request, ahead) =
    placement_by(survey, requests, name => arcs[name].leads_nobody) else return arcs[survey].start
  offset = match request {
    :apart(_) => arcs[ahead].length
    :overlap(_, _, share) => share_of(arcs[survey].length, share) - arcs[survey].length
  }

  on_circle(even_start(ahead, requests, arcs).units + offset)
}

// The follower's share begins where the leader does, and the rest of it lies behind that.
fn check_follower(leader: Arc, follower: Stratum, share: Share) {
  match follower.target {
    :rate(rate) => {
      asked = share_of(rate.units, share)
      forced = leader.length.units + rate.units - lap
      expect common_length(leader, follower.arc) == max(min(asked, leader.length.units), forced)
      expect follower.arc.start == on_circle(leader.start.units + asked - rate.units)
    }
    :size(_) => {
      count = follower.seats.size
      is_all_shared = (share * count + 0.5).to_int(:down) == count
      expect follower.arc.start
        == if is_all_shared { leader.start } else { follower.seats[0].position }
    }
  }
}

// How much of the circle is in both arcs. It lays b beside a on three laps in a row.
fn common_length(a: Arc, b: Arc) -> Int {
  [-lap, 0, lap].sum(offset => {
    start = b.start.units + offset
    end = min(a.start.units + a.length.units, start + b.length.units)
    max(end - max(a.start.units, start), 0)
  })
}

// It goes by what was asked, so a rate that just happens to take everyone doesn't count.
fn takes_all_or_nothing(stratum: Stratum) -> Bool {
  match stratum.target {
    :rate(rate) => rate == 0 or rate == 1
    :size(_) => stratum.seats.is_empty() or stratum.seats.size == stratum.population
  }
}

// It's the end of the arc, unless a fixed size has left some of a tie for the next survey.
fn next_start_after(stratum: Stratum, open: [Seat]) -> Position {
  if stratum.target is :size(size) {
    last = stratum.seats[size - 1]
    if open.any(seat => seat.position == last.position and seat.id > last.id) {
      return last.position
    }
  }

  on_circle(stratum.arc.start.units + stratum.arc.length.units)
}

// A fixed-size arc ends just after its last member, or is the whole circle if it takes everyone.
pub fn check_fixed_size_length(stratum: Stratum, size: Size) {
  if size == 0 {
    expect stratum.arc.length == 0
  } else if size >= stratum.population {
    expect stratum.arc.length == 1
  } else {
    (first, last) = (stratum.seats[0], stratum.seats[size - 1])
    has_lapped = first.position == last.position and first.id > last.id
    reach = on_circle(last.position.units - stratum.arc.start.units).units + 1
    expect stratum.arc.length.units == if has_lapped { lap } else { reach }
  }
}

// Checks the members, the length and the pieces of an arc in a stretch. It walks to the stretch's
// end, then from the stretch's start, and then round the rest of the circle.
pub fn check_walk(stratum: Stratum, stretch: Stretch, open: [Seat]) {
  (start, end) = (offset_in(stretch, stratum.arc.start), stretch.length.units)
  legs: List<(Int, Int)> = [(start, end), (0, start), (end, lap)]

  // Each member, after how far the walk has gone to reach it.
  var met = List<(Int, Seat)>(), walked = 0
  for (from, to) in legs {
    for seat in open.sorted_by(seat => (offset_in(stretch, seat.position), seat.id[..])) {
      offset = offset_in(stretch, seat.position)
      if from <= offset < to { met.push((walked + offset - from, seat)) }
    }

    walked += to - from
  }

  (count, length) = match stratum.target {
    :rate(rate) => (met.count(each => each.0 < rate.units), rate.units)
    :size(0) => (0, 0)
    :size(size) if size >= met.size => (met.size, lap)
    :size(size) => (size, met[size - 1].0 + 1)
  }

  expect stratum.seats == met[..count].map(each => each.1) and stratum.arc.length.units == length

  var pieces = List<Arc>(), rest = length
  for (from, to) in legs {
    part = min(rest, to - from)
    if part > 0 {
      pieces.push(Arc {
        start: on_circle(stretch.start.units + from),
        length: Fraction.units(part),
      })
    }

    rest -= part
  }

  expect stratum.arc.pieces() == pieces
}
