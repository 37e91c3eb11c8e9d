// Why a call was refused. A case holds the id or the name that's at fault, or else the reason.
pub type Refusal =
  | member_exists(Text)
  | unknown_member(Text)
  | survey_exists(Text)
  | unknown_survey(Text)
  | survey_in_request(Text)
  | follows_twice(Text)
  | circular_requests(Text)
  | unreadable(reason: Text)

pub Refusal is Shown {
  fn text(self) -> Text {
    match self {
      :member_exists(id) => "member {id} already has a position"
      :unknown_member(id) => "there's no member {id}"
      :survey_exists(name) => "there's already a survey {name}"
      :unknown_survey(name) => "there's no survey {name}"
      :survey_in_request(name) =>
        "survey {name} can't end while a request names it, nor have a stretch"
      :follows_twice(name) => "survey {name} is asked to follow twice"
      :circular_requests(name) => "the requests that place survey {name} go around in a circle"
      :unreadable(reason) => "the saved office can't be read: {reason}"
    }
  }
}

// Why `draw_only` was refused. A new case in Refusal would break the programs that match on that.
pub type DrawRefusal = unknown_survey(Text) | leader_not_due(follower: Text, leader: Text)

pub DrawRefusal is Shown {
  fn text(self) -> Text {
    match self {
      :unknown_survey(name) => Refusal.unknown_survey(name).text()
      :leader_not_due(follower, leader) => "survey {follower} can't be drawn without {leader}"
    }
  }
}
