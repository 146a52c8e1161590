// Gives a world to the real program.
import ../activity { Action }
import ../attempts { Funnel }
import ../cohorts { CohortRules }
import ../report { Report, Request }
import ./worlds { World }

fn optional(text: Str) -> Text? {
  if text.is_empty() { none } else { text }
}

pub fn real_funnel(world: World) -> Funnel {
  var funnel = Funnel(world.steps, 24h * world.limit)
  for (step, action) in world.ors { funnel.add_way(step, action) }
  funnel
}

pub fn real_report(world: World) -> Report {
  actions = world.rows.map(row => Action {
    time: world.moment(row.day),
    name: row.name,
    account: optional(row.account),
    device: optional(row.device),
    source: optional(row.source),
  })

  request = Request {
    funnel: real_funnel(world),
    as_of: world.as_of.map(day => world.moment(day)),
    cohort_rules: CohortRules {
      signup_action: optional(world.signup),
      local_zone: world.local_zone(),
    },
    ignored: world.ignored,
  }

  report.build(actions, request, now: world.moment(world.today))
}
