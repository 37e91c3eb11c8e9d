// Why a call was refused. A case holds the id or the name that's at fault, or else the reason.
pub type Refusal =
  | member_exists(Text)
  | unknown_member(Text)
  | survey_exists(Text)
  | unknown_survey(Text)
  | survey_in_request(Text)
  | follows_twice(Text)
  | circular_requests(Text)
  | unreadable(reason: Text)

pub Refusal is Shown {
  fn text(self) -> Text {
    match self {
      :member_exists(id) => "member {id} already has a position"
      :unknown_member(id) => "there's no member {id}"
      :survey_exists(name) => "there's already a survey {name}"
      :unknown_survey(name) => "there's no survey {name}"
      :survey_in_request(name) => "survey {name} can't end while a request names it"
      :follows_twice(name) => "survey {name} is asked to follow twice"
      :circular_requests(name) => "the requests that place survey {name} go around in a circle"
      :unreadable(reason) => "the saved office can't be read: {reason}"
    }
  }
}
