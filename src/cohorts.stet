// Works out when a person signed up, and where they came from.
import time
import zone
import ./activity { Action }
import ./attempts { Step }

// The week is named by its Monday, and is none for someone who hasn't signed up.
pub data Cohort { week: time.Date?, source: Text? }

// With no `signup_action`, a person signs up when their account is first seen.
pub data CohortRules { signup_action: Text? = none, local_zone: zone.Zone = zone.Zone.new_utc() }

pub fn CohortRules.cohort(self, actions: [Action], first_step: Step) -> Cohort {
  signed_up =
    actions.filter_map(action => if @is_signup(action) { action.time } else { none }).min()
  Cohort {
    week: signed_up.map(moment => @local_zone.to_local(moment).date.monday()),
    source: @first_source(actions, first_step),
  }
}

fn CohortRules.is_signup(self, action: Action) -> Bool {
  if @signup_action is some(name) { action.name == name } else { action.account is not none }
}

// A source that comes after both signing up and starting, such as a reminder mail, didn't bring the
// person in. Only earlier rows decide that, or a source could get just the people who did well.
// A tie goes by name, and not by row order.
fn CohortRules.first_source(self, actions: [Action], first_step: Step) -> Text? {
  (moment, source) = try actions.filter_map(action => (action.time, try action.source)).min()
  had_signed_up = actions.any(action => action.time < moment and @is_signup(action))
  had_started = actions.any(action => action.time < moment and first_step.is_done_by(action))
  if had_signed_up and had_started { none } else { source }
}
