// Requests for more or less overlap between surveys.
//
// In each request, one survey leads and keeps its arc. The others are placed by it, and so they
// move with it, whatever their own start and rotation are.

import ./circle { Share }
import ./refusal { Refusal }

// - `apart` lays the surveys end to end, in this order, so that they share nobody if they fit.
// - `overlap` draws this share of the follower's sample from the leader's, as far as their sizes
//   allow. With 1, the smaller sample is inside the larger.
pub type Request = apart(List<Text>) | overlap(leader: Text, follower: Text, share: Share)

// The surveys that it names, with the leader first.
pub fn Request.surveys(self) -> List<Text> {
  match self {
    :apart(names) => names
    :overlap(leader, follower, _) => [leader, follower]
  }
}

// Checks the requests, and orders them so that a survey is placed before it leads any other.
pub fn in_working_order(requests: [Request], surveys: [Text]) -> List<Request> fails Refusal {
  var unplaced = followers_in(requests, surveys)
  var waiting = copy requests, ordered = List<Request>()
  while not waiting.is_empty() {
    decreases waiting.size

    ready = waiting.find_where(request => not request.is_led_by_any(unplaced))
      else fail :circular_requests(waiting[0].surveys()[0])
    request = waiting.remove(ready)
    for name in request.surveys() { unplaced.swap_remove(name) }
    ordered.push(request)
  }

  ordered
}

fn Request.is_led_by_any(self, names: Set<Text>) -> Bool {
  @surveys().first() is some(leader) and names.has(leader)
}

// An arc can only be in one place, so a survey can only follow in one request.
fn followers_in(requests: [Request], surveys: [Text]) -> Set<Text> fails Refusal {
  var followers = Set<Text>()
  for request in requests {
    for at, name in request.surveys() {
      if not surveys.has(name) { fail :unknown_survey(name) }
      if at == 0 { continue }
      if followers.has(name) { fail :follows_twice(name) }
      followers.add(name)
    }
  }

  followers
}
