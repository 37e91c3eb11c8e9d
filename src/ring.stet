// One category's members in order around the circle, and how a survey takes some of them.

import ./circle { Arc, Position, Share }

// How much a survey takes from a category: everyone in an arc of this length, or this many members.
pub type Target = rate(Share) | size(Size)

// A member, and where it sits on the circle.
pub data Seat { id: Text, position: Position }

pub type Ring { pub readonly seats: List<Seat> }
  claim every j in 0..@seats.size {
    every i in 0..j { @seats[i].position <= @seats[j].position }
  }
  claim @seats.all_distinct(seat => seat.id)

// A place in a ring, with `rank` seats before it. A position alone wouldn't do, since a fixed-size
// sample can end between two members who have the same one.
pub data Mark { position: Position, rank: Size }

// What a target takes from a ring: the `count` seats that follow `start`.
pub data Span { target: Target, start: Mark, end: Mark, length: Share, count: Size }

pub fn Span.arc(self) -> Arc { Arc { start: @start.position, length: @length } }

// Ties go by id, so that a sample doesn't depend on the order in which members arrived.
pub fn Ring.new(take seats: List<Seat>) -> Ring {
  proved require seats.all_distinct(seat => seat.id)
  claim is_permutation(result.seats, old seats)

  seats.sort_with((a, b) => a.position < b.position or (a.position == b.position and a.id < b.id))
  Ring { seats }
}

// The place just before any members at this position.
pub fn Ring.mark_at(self, position: Position) -> Mark {
  claim @has_mark(result) and result.position == position
  claim every i in 0..result.rank { @seats[i].position < position }

  Mark { position, rank: @seats.partition_point(seat => seat.position < position) }
}

// Where a span for this target has to start, for `share` of it to lie after the mark.
pub fn Ring.mark_behind(self, mark: Mark, target: Target, share: Share) -> Mark {
  proved require @has_mark(mark)
  claim @has_mark(result)

  match target {
    :rate(rate) => {
      behind = rate - circle.part_of(rate, share)
      if behind == 0 { mark } else { @mark_at(circle.forward(mark.position, 1 - behind)) }
    }
    :size(size) => {
      count = min(size, @seats.size)
      behind = count - circle.part_of_count(count, share)
      if behind == 0 { return mark }
      rank = @index_after(mark, @seats.size - behind)
      Mark { position: @seats[rank].position, rank }
    }
  }
}

pub fn Ring.span(self, start: Mark, target: Target) -> Span {
  proved require @has_mark(start)
  claim result.target == target and result.start == start
  claim @has_span(result) and @meets_target(result)

  match target {
    :rate(rate) => @span_of_rate(start, rate)
    :size(size) => @span_of_size(start, size)
  }
}

fn Ring.span_of_rate(self, start: Mark, rate: Share) -> Span {
  proved require @has_mark(start)
  claim result.start == start and @has_span(result) and result.length == rate
  claim result.end.position == circle.forward(start.position, rate)

  // Nobody in the arc is passed over, unless the start splits a tie.
  claim every i, seat in @seats {
    if result.arc().contains(seat.position) and not @takes(result, i) {
      i < start.rank and seat.position == start.position
    }
  }

  target = Target.rate(rate)
  if rate == 0 { return empty_span(start, target) }
  if rate == 1 { return @full_span(start, target) }

  end = @mark_at(circle.forward(start.position, rate))
  passes_zero = end.position < start.position
  count = if passes_zero { @seats.size - start.rank + end.rank } else { end.rank - start.rank }
  Span { target, start, end, length: rate, count }
}

// The arc stops just after its last member, or is the whole circle if it takes everyone.
fn Ring.span_of_size(self, start: Mark, size: Size) -> Span {
  proved require @has_mark(start)
  claim result.start == start and @has_span(result) and result.count == min(size, @seats.size)

  target = Target.size(size)
  if size == 0 { return empty_span(start, target) }
  if size >= @seats.size { return @full_span(start, target) }

  last = @index_after(start, size - 1)
  position = @seats[last].position
  splits_tie = last + 1 < @seats.size and @seats[last + 1].position == position
  end = if splits_tie {
    Mark { position, rank: last + 1 }
  } else {
    @mark_at(circle.forward(position, circle.tick))
  }

  // If the start splits a tie, the span can go all the way around to that same position.
  laps = last < start.rank and position == start.position
  length: Share = if laps { 1 } else { circle.distance(start.position, position) + circle.tick }
  Span { target, start, end, length, count: size }
}

fn empty_span(start: Mark, target: Target) -> Span {
  Span { target, start, end: start, length: 0, count: 0 }
}

fn Ring.full_span(self, start: Mark, target: Target) -> Span {
  Span { target, start, end: start, length: 1, count: @seats.size }
}

// The members of a span, in order along its arc.
pub fn Ring.seats_in(self, span: Span) -> List<Seat> {
  proved require @has_span(span)
  claim result.size == span.count and result.all_distinct(seat => seat.id)
  claim every seat in result {
    any i in 0..@seats.size { @takes(span, i) and @seats[i] == seat }
  }

  claim every i, seat in @seats {
    if @takes(span, i) { result.has(seat) }
  }

  claim every seat in result { @seats.has(seat) and span.arc().contains(seat.position) }

  List.filled_by(span.count, steps => @seats[@index_after(span.start, steps)])
}

fn Ring.index_after(self, mark: Mark, steps: Size) -> Size {
  index = mark.rank + steps
  if index < @seats.size { index } else { index - @seats.size }
}

// The terms that the claims use.

pub spec fn Ring.has_mark(self, mark: Mark) -> Bool {
  mark.rank <= @seats.size and every i, seat in @seats {
    if i < mark.rank { seat.position <= mark.position } else { seat.position >= mark.position }
  }
}

// The span ends `count` seats after it starts, and all of those are in its arc.
pub spec fn Ring.has_span(self, span: Span) -> Bool {
  @has_mark(span.start)
    and @has_mark(span.end)
    and span.count <= @seats.size
    and (span.length > 0 or span.count == 0)
    and @is_after(span.end, span.start, span.count)
    and every i, seat in @seats {
      if @takes(span, i) { span.arc().contains(seat.position) }
    }
}

pub spec fn Ring.is_after(self, mark: Mark, start: Mark, count: Int) -> Bool {
  passed = start.rank + count - mark.rank
  passed == 0 or passed == @seats.size or passed == 2 * @seats.size
}

// Whether the seat at this index is one of the `count` that follow `start`.
pub spec fn Ring.is_among(self, index: Int, start: Mark, count: Int) -> Bool {
  start.rank <= index < start.rank + count or index + @seats.size < start.rank + count
}

pub spec fn Ring.takes(self, span: Span, index: Int) -> Bool {
  @is_among(index, span.start, span.count)
}

pub spec fn Ring.meets_target(self, span: Span) -> Bool {
  match span.target {
    :rate(rate) => @meets_rate(span, rate)
    :size(size) => span.count == min(size, @seats.size)
  }
}

spec fn Ring.meets_rate(self, span: Span, rate: Share) -> Bool {
  span.length == rate
    and span.end.position == circle.forward(span.start.position, rate)
    and (rate < 1 or span.count == @seats.size)
    and every i, seat in @seats {
      if span.arc().contains(seat.position) and seat.position != span.start.position {
        @takes(span, i)
      }
    }
}
