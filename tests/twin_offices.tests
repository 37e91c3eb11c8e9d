// Runs each random history in two offices that differ in one way, which shouldn't matter.

import rotation { Design, Spell, Stratum }
import ./model/arc_model
import ./model/checks { strata_at }
import ./model/history_maker { Features, History, random_position, random_share }
import ./model/office_model { Call, leaders_of }

// Makes some random calls in a history and in its twin. `next_calls` gives one for each, or none to
// leave that call out.
fn call_both(
  edit history: History,
  edit twin: History,
  fewer_than: Size,
  next_calls: fn(edit History) -> (Call, Call)?,
) {
  for _ in 0..history.rng.below(fewer_than) {
    (call, twin_call) = next_calls(edit history) else continue
    history.make(call)
    twin.make(twin_call)
  }
}

fn same_calls(edit history: History) -> (Call, Call)? {
  call = history.random_call()
  (call, call)
}

// The twin has the same history, but never draws a round that survey a sits out.
test "a survey that no request places is drawn as if the rounds that it sat out never were" {
  features = each(Features.sitting_out, Features.stretches, Features.minimums)
  var history = History.new(each(0..300), features), twin = copy history
  for _ in 0..20 {
    call_both(edit history, edit twin, fewer_than: 15, calls_that_never_place_a)
    due = history.random_due()
    round = history.draw(due)
    if history.model.surveys.has("a") and not due.has("a") { continue }
    twin_round = twin.office.draw()
    if due.has("a") { expect round.samples["a"] == twin_round.samples["a"] }
  }

  for id, member in history.office.members() {
    twin_member = twin.office.members()[id]
    expect spell_lengths(member.history, "a") == spell_lengths(twin_member.history, "a")
  }
}

fn calls_that_never_place_a(edit history: History) -> (Call, Call)? {
  call = history.random_call()
  if call is :coordinate(requests) and not leaders_of("a", requests).is_empty() { return none }
  (call, call)
}

fn spell_lengths(history: [Spell], survey: Str) -> List<Int> {
  history.filter(spell => spell.survey == survey).map(spell => spell.rounds().size)
}

// The twin has the same history, but each of its members sits somewhere else.
test "where a survey that follows nobody starts never depends on the members' positions" {
  features = each(Features.all)
  var history = History.new(each(0..300), features), twin = copy history
  for _ in 0..15 {
    call_both(edit history, edit twin, fewer_than: 20, calls_with_other_positions)
    named: List<Text>? = if features == :plain { none } else { history.random_due() }
    (round, twin_round) = (history.draw(named), twin.draw(named))
    asked = history.model.requests_among(round.samples.keys())
    for at in 0..history.model.categories_in_use().size {
      (strata, twin_strata) = (strata_at(round, at), strata_at(twin_round, at))
      for survey in round.samples.keys() {
        if arc_model.placement_of(survey, asked, strata) is not none { continue }
        expect strata[survey].arc.start == twin_strata[survey].arc.start
      }
    }
  }
}

fn calls_with_other_positions(edit history: History) -> (Call, Call)? {
  call = history.random_call()
  :add_member(id, _, category) = call else return (call, call)
  (call, :add_member(id, random_position(edit history.rng), category))
}

// The twin has the same history, but so many categories that they're often new or emptied.
test "where all designs are plain rates, a member's category makes no difference to its samples" {
  var history = History.empty(each(0..300), each(Features.sitting_out, Features.stretches))
  var twin = copy history
  for _ in 0..20 {
    call_both(edit history, edit twin, fewer_than: 20, calls_with_other_categories)
    due = history.random_due()
    (round, twin_round) = (history.draw(due), twin.draw(due))
    for survey, sample in round.samples {
      expect sample.members().sorted() == twin_round.samples[survey].members().sorted()
    }
  }
}

fn calls_with_other_categories(edit history: History) -> (Call, Call)? {
  call = random_call_with_plain_rate(edit history)
  category = "code {history.rng.below(20)}"
  match call {
    :add_member(id, position, _) => (call, :add_member(id, position, category))
    :change_category(id, _) => (call, :change_category(id, category))
    else => (call, call)
  }
}

// Any design in it is one rate, with no minimum or exceptions.
fn random_call_with_plain_rate(edit history: History) -> Call {
  Design { rotation, stretch, .. } = history.random_design()
  design = Design { per_category: :rate(random_share(edit history.rng)), rotation, stretch }
  match history.random_call() {
    :add_survey(name, start, _) => :add_survey(name, start, design)
    :redesign_survey(name, _) => :redesign_survey(name, design)
    call => call
  }
}

// The twin has the same history, but two more surveys, which are only ever tied to each other. They
// get new designs before every round.
test "a design never changes the sample of a survey that no request has tied to it" {
  features = each(Features.sitting_out, Features.minimums)
  var history = History.new(each(0..300), features), twin = copy history
  strangers: List<Text> = ["x", "y"]
  for name in strangers { twin.office.add_survey(name, 0, history.random_design()) }
  for _ in 0..15 {
    call_both(edit history, edit twin, fewer_than: 10, same_calls)
    for name in strangers {
      twin.office.redesign_survey(name, Design { ..history.random_design(), stretch: none })
    }

    twin.office.coordinate(history.office.requests + [:apart(strangers)])
    due = history.random_due()
    (round, twin_round) = (history.draw(due), twin.draw(due + strangers[..history.rng.below(3)]))
    for survey, sample in round.samples {
      expect with_members(sample.strata) == with_members(twin_round.samples[survey].strata)
    }
  }
}

// Any design can give an empty category a stratum.
fn with_members(strata: [Stratum]) -> List<Stratum> {
  strata.filter(stratum => stratum.population > 0)
}
