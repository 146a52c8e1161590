// Works out when a person signed up, and where they came from.
import time
import zone
import ./activity { Action }

// The week is named by its Monday, and is none for someone who hasn't signed up.
pub data Cohort { week: time.Date?, source: Text? }

// With no `signup_action`, a person signs up when their account is first seen.
pub data CohortRules { signup_action: Text? = none, local_zone: zone.Zone = zone.Zone.new_utc() }

// `started` is when the person's furthest attempt began.
pub fn CohortRules.cohort(self, actions: [Action], started: Moment) -> Cohort {
  signed_up =
    actions.filter_map(action => if @is_signup(action) { action.time } else { none }).min()
  Cohort {
    week: signed_up.map(moment => @local_zone.to_local(moment).date.monday()),
    source: first_source(actions, until: max(started, signed_up else started)),
  }
}

fn CohortRules.is_signup(self, action: Action) -> Bool {
  if @signup_action is some(name) { action.name == name } else { action.account is not none }
}

// A later source, such as a reminder mail, didn't bring the person in. It would also look better
// than it is, since only those who stayed can have it. A tie goes by name, and not by row order.
fn first_source(actions: [Action], until: Moment) -> Text? {
  (moment, source) = try actions.filter_map(action => (action.time, try action.source)).min()
  if moment <= until { source } else { none }
}
