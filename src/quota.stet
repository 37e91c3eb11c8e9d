// What a design asks of one category, and when a rate gives way to its minimum.

import ./circle { Fraction, Share }
import ./ring { Mark, Ring, Span, Target }

pub data Quota { target: Target, minimum: Size = 0 }

// Fixed sizes and rates of 0 ignore the minimum.
fn Quota.has_minimum(self) -> Bool { @minimum > 0 and @target is :rate(rate) and rate > 0 }

// Whether the minimum takes the whole category, whatever the rate's arc holds.
fn Quota.minimum_takes_all(self, population: Size) -> Bool {
  @has_minimum() and population <= @minimum
}

// Tries the target, and if the minimum then applies, cuts a sample of that size instead. `cut`
// takes a target's members from wherever the caller places it.
pub fn Quota.cut_sample<Cut: Owned>(
  self,
  population: Size,
  size_of: fn(Cut) -> Size,
  cut: fn(Target) -> Cut,
) -> Cut {
  tried = cut(@target)
  is_short = @has_minimum() and size_of(tried) < @minimum
  if is_short or @minimum_takes_all(population) { cut(:size(@minimum)) } else { tried }
}

// Whether it takes the same members wherever its span starts. A rate that just happens to take all
// or none of them doesn't count, since steering by their positions would bias the samples.
pub fn Quota.is_all_or_nothing(self, population: Size) -> Bool {
  match @target {
    :rate(rate) => rate == 0 or rate == 1 or @minimum_takes_all(population)
    :size(size) => size == 0 or size >= population
  }
}

// How long the arc would be if the members were evenly spaced. Whether the minimum really applied
// plays no part, since that would let their positions steer the survey. In an empty category, a
// size or a minimum has no length.
pub fn Quota.expected_length(self, population: Size) -> Share {
  match @target {
    :rate(rate) if @has_minimum() => max(rate, length_of_size(@minimum, population))
    :rate(rate) => rate
    :size(size) => length_of_size(size, population)
  }
}

fn length_of_size(size: Size, population: Size) -> Share {
  if size == 0 or population == 0 { return 0 }
  if size >= population { return 1 }
  Fraction.from_ratio(size, population, :half_even) else panic("it's below 1")
}

pub fn Quota.span_from(self, ring: Ring, start: Mark) -> Span {
  proved require ring.has_mark(start)
  claim result.start == start and @is_met_by(ring, result)

  @cut_sample(ring.seats.size, span => span.count, target => ring.span(start, target))
}

// A span with `share` of it after the mark. The rate and the size each have their own start.
pub fn Quota.span_across(self, ring: Ring, mark: Mark, share: Share) -> Span {
  proved require ring.has_mark(mark)
  claim @is_met_by(ring, result)

  @cut_sample(
    ring.seats.size,
    span => span.count,
    target => ring.span(ring.mark_behind(mark, target, share), target),
  )
}

// The terms that the claims use.

pub spec fn Quota.is_met_by(self, ring: Ring, span: Span) -> Bool {
  ring.has_span(span)
    and ring.meets_target(span)
    and @allows(span.target, span.count, ring.seats.size)
    and if @target == :rate(1) { span.count == ring.seats.size }
}

// A rate with a minimum only stands if it takes that many, from a category that has more. Nothing
// else ever gives way, and it only does so to a size of the minimum.
pub spec fn Quota.allows(self, drawn: Target, count: Int, population: Int) -> Bool {
  if @target is :rate(rate) and rate > 0 and @minimum > 0 {
    drawn == :size(@minimum) or (drawn == @target and count >= @minimum and population > @minimum)
  } else {
    drawn == @target
  }
}
