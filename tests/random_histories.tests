// Runs long random histories, and checks every call and round against the model in model/.

import rotation { Office }
import ./model/checks
import ./model/history_maker { Features, History }

fn check_random_history(seed: Int, features: Features) {
  var history = History.new(seed, features)
  for _ in 0..15 {
    for _ in 0..history.rng.below(20) {
      call = history.random_call()
      history.make(call)
    }

    // Half of the time, the history carries on from the office that was read back.
    restored = Office.from_json(history.office.to_json())
    expect restored == history.office
    if history.rng.below(2) == 0 { history.office = restored }

    are_all_due = features == :plain or history.rng.below(6) == 0
    named: List<Text>? = if are_all_due { none } else { history.random_due() }
    round = history.draw(named)
    due = named else history.model.surveys
    checks.check_round(history.office, edit history.model, round, due)
  }
}

test "every rule holds in every round of a random history" {
  check_random_history(each(0..300), :plain)
}

test "every rule holds when surveys sit rounds out" {
  check_random_history(each(0..300), :sitting_out)
}

test "every rule holds when surveys have stretches too" {
  check_random_history(each(0..300), :stretches)
}

test "every rule holds when rates have minimums too" {
  check_random_history(each(0..300), :minimums)
}
