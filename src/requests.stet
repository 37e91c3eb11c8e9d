// Requests for more or less overlap between surveys.
//
// In each request, one survey leads and keeps its arc. The others are placed by it, and so they
// move with it, whatever their own start and rotation are. But a survey leads nobody in a category
// that it takes all or none of.

import ./circle { Share }
import ./refusal { DrawRefusal, Refusal }

// - `apart` lays the surveys end to end, in this order, so that they share nobody if they fit.
// - `overlap` draws this share of the follower's sample from the leader's, as far as their sizes
//   allow. With 1, the smaller sample is inside the larger.
pub type Request = apart(List<Text>) | overlap(leader: Text, follower: Text, share: Share)

// The surveys that it names, with the leader first.
pub fn Request.surveys(self) -> List<Text> {
  match self {
    :apart(names) => names
    :overlap(leader, follower, _) => [leader, follower]
  }
}

// Checks the requests, and orders them so that a survey is placed before it leads any other.
pub fn in_working_order(requests: [Request], surveys: [Text]) -> List<Request> fails Refusal {
  claim if succeeds {
    is_permutation(result, requests)
      and are_in_working_order(result)
      and name_only(requests, surveys)
  }

  var unplaced = followers_in(requests, surveys)
  var waiting = copy requests, ordered = List<Request>()
  while not waiting.is_empty() {
    decreases waiting.size
    invariant is_permutation(ordered + waiting, requests)
    invariant are_in_working_order(ordered)
      and follow_once(waiting)
      and has_followers(unplaced, waiting)
    invariant every request in ordered {
      every name in request.surveys() { not unplaced.has(name) }
    }

    ready = waiting.find_where(request => not request.is_led_by_any(unplaced))
      else fail :circular_requests(waiting[0].surveys()[0])
    request = waiting.remove(ready)
    remove_all(edit unplaced, request.surveys())
    ordered.push(request)
  }

  ordered
}

fn remove_all(edit set: Set<Text>, names: [Text]) {
  claim every name: Text {
    set.has(name) == ((old set).has(name) and not names.has(name))
  }

  for name in names { set.swap_remove(name) }
}

fn Request.is_led_by_any(self, names: Set<Text>) -> Bool {
  @surveys().first() is some(leader) and names.has(leader)
}

// An arc can only be in one place, so a survey can only follow in one request.
fn followers_in(requests: [Request], surveys: [Text]) -> Set<Text> fails Refusal {
  claim if succeeds {
    name_only(requests, surveys) and follow_once(requests) and has_followers(result, requests)
  }

  var followers = Set<Text>()
  for done, request in requests {
    invariant follow_once(requests[..done]) and has_followers(followers, requests[..done])

    add_followers(edit followers, request.surveys(), surveys)
  }

  followers
}

fn add_followers(edit followers: Set<Text>, names: [Text], surveys: [Text]) fails Refusal {
  claim if succeeds {
    (every name in names { surveys.has(name) })
      and have_no_repeats_from(names, 1)
      and every name: Text {
        if places(names, name) {
          followers.has(name) and not (old followers).has(name)
        } else {
          followers.has(name) == (old followers).has(name)
        }
      }
  }

  for at, name in names {
    if not surveys.has(name) { fail :unknown_survey(name) }
    if at == 0 { continue }
    if followers.has(name) { fail :follows_twice(name) }
    followers.add(name)
  }
}

// Refuses a follower that's due while a survey before it in its request isn't.
pub fn check_leaders(requests: [Request], due: Set<Text>) fails DrawRefusal {
  claim succeeds == have_leaders(requests, due)

  for request in requests {
    names = request.surveys()
    count = count_due(names, due)
    if names[count..].first_where(name => due.has(name)) is some(follower) {
      fail :leader_not_due(follower, leader: names[count])
    }
  }
}

// What the requests ask of the surveys that are due.
pub fn among(requests: [Request], due: Set<Text>) -> List<Request> {
  proved require are_in_working_order(requests) and have_leaders(requests, due)
  claim are_in_working_order(result) and are_due_parts(result, requests, due)

  var parts = List<Request>()
  for request in requests {
    match request {
      :apart(names) => parts.push(:apart(names[..count_due(names, due)]))
      :overlap(_, follower, _) => if due.has(follower) { parts.push(request) }
    }
  }

  parts
}

// How many are due before the first that isn't.
fn count_due(names: [Text], due: Set<Text>) -> Size {
  names.find_where(name => not due.has(name)) else names.size
}

// The terms that the claims use.

// A survey is only due along with all those before it in a request.
pub spec fn have_leaders(requests: [Request], due: Set<Text>) -> Bool {
  every request in requests {
    every j, later in request.surveys() {
      every i in 0..j { due.has(request.surveys()[i]) or not due.has(later) }
    }
  }
}

// The parts are the requests, without the surveys that aren't due.
pub spec fn are_due_parts(parts: [Request], requests: [Request], due: Set<Text>) -> Bool {
  (every part in parts {
    any request in requests { is_due_part(part, request, due) }
  })
    and every request in requests {
      if request is :apart(_) or request.surveys().all(name => due.has(name)) {
        any part in parts { is_due_part(part, request, due) }
      }
    }
}

spec fn is_due_part(part: Request, request: Request, due: Set<Text>) -> Bool {
  match request {
    :apart(names) => part is :apart(kept)
      and kept.size <= names.size
      and kept == names[..kept.size]
      and every at, name in names { due.has(name) == (at < kept.size) }
    :overlap(leader, follower, _) => part == request and due.has(leader) and due.has(follower)
  }
}

// No request names a survey twice, or moves one that an earlier request has named.
pub spec fn are_in_working_order(requests: [Request]) -> Bool {
  every j, later in requests {
    have_no_repeats_from(later.surveys(), 0) and every i in 0..j {
      every name in requests[i].surveys() { not places(later.surveys(), name) }
    }
  }
}

// Whether a request with these names would place this survey, which is any of them but the first.
pub spec fn places(names: [Text], survey: Text) -> Bool {
  any at in 1..names.size { names[at] == survey }
}

pub spec fn follows_in(requests: [Request], survey: Text) -> Bool {
  any request in requests { places(request.surveys(), survey) }
}

pub spec fn have_no_repeats_from(names: [Text], first: Size) -> Bool {
  every j in first..names.size {
    every i in first..j { names[i] != names[j] }
  }
}

spec fn name_only(requests: [Request], surveys: [Text]) -> Bool {
  every request in requests {
    every name in request.surveys() { surveys.has(name) }
  }
}

spec fn follow_once(requests: [Request]) -> Bool {
  every j, later in requests {
    have_no_repeats_from(later.surveys(), 1) and every i in 0..j {
      every name: Text {
        not (places(requests[i].surveys(), name) and places(later.surveys(), name))
      }
    }
  }
}

spec fn has_followers(names: Set<Text>, requests: [Request]) -> Bool {
  every request in requests {
    every name: Text {
      if places(request.surveys(), name) { names.has(name) }
    }
  }
}
