// Works out when a person signed up, and where they came from.
import time
import zone
import ./activity { Action }
import ./attempts { Funnel }

// The week is named by its Monday, and is none for someone who hasn't signed up.
pub data Cohort { week: time.Date?, source: Text? }

// With no `signup_action`, a person signs up when their account is first seen.
pub data CohortRules { signup_action: Text? = none, local_zone: zone.Zone = zone.Zone.new_utc() }

pub fn CohortRules.cohort(self, actions: [Action], funnel: Funnel) -> Cohort {
  signed_up =
    actions.filter_map(action => if @is_signup(action, funnel) { action.time } else { none }).min()
  Cohort {
    week: signed_up.map(moment => @local_zone.to_local(moment).date.monday()),
    source: @first_source(actions, funnel),
  }
}

fn CohortRules.is_signup(self, action: Action, funnel: Funnel) -> Bool {
  name = @signup_action else return action.account is not none
  if funnel.step_named(name) is some(step) { step.is_done_by(action) } else { action.name == name }
}

// A source that comes after both signing up and starting, such as a reminder mail, didn't bring the
// person in. Only earlier rows decide that, or a source could get just the people who did well.
// A tie goes by name, and not by row order.
fn CohortRules.first_source(self, actions: [Action], funnel: Funnel) -> Text? {
  (moment, source) = try actions.filter_map(action => (action.time, try action.source)).min()
  had_signed_up = actions.any(action => action.time < moment and @is_signup(action, funnel))
  had_started = actions.any(action => action.time < moment and funnel.steps[0].is_done_by(action))
  if had_signed_up and had_started { none } else { source }
}
