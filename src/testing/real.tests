// Gives a world to the real program: straight to `report.build`, or as a command line and a file.
import ../activity { Action }
import ../attempts { Funnel }
import ../cohorts { CohortRules }
import ../report { Report, Request }
import ./sheets { Sheet }
import ./worlds { World }

fn optional(text: Str) -> Text? {
  if text.is_empty() { none } else { text }
}

pub fn real_funnel(world: World) -> Funnel {
  var funnel = Funnel(world.steps, 24h * world.limit)
  for (step, action) in world.ors { funnel.add_way(step, action) }
  funnel
}

pub fn real_report(world: World) -> Report {
  actions = world.rows.map(row => Action {
    time: world.moment(row.day),
    name: row.name,
    account: optional(row.account),
    device: optional(row.device),
    source: optional(row.source),
  })

  request = Request {
    funnel: real_funnel(world),
    as_of: world.as_of.map(day => world.moment(day)),
    cohort_rules: CohortRules {
      signup_action: optional(world.signup),
      local_zone: world.local_zone(),
    },
    ignored: world.ignored,
  }

  report.build(actions, request, now: world.moment(world.today))
}

// The command reads the simulated clock, which is on 1 March 2027. That's day 364 of a world.
pub fn on_simulated_clock(take world: World) -> World { World { ..world, today: 364 } }

// A row on this day is in the future, even by that clock.
pub const future_day = 9000

pub fn command_line(world: World) -> Text {
  var line = "- {world.steps.join(" ")} --within {world.limit}d --zone {world.zone_name}"
  if world.as_of is some(day) { line += " --as-of {local_time(world, day)}" }
  if world.signup != "" { line += " --signup {world.signup}" }
  for (step, action) in world.ors { line += " --or {step}={action}" }
  for pattern in world.ignored { line += " --ignore '{pattern}'" }
  line
}

// The two formats differ in their headings too.
pub fn csv_file(world: World) -> Text {
  sheet = Sheet {
    headings: ["source", "event", "time", "device_id", "user_id"],
    rows: world.rows.map(row => {
      [row.source, row.name, local_time(world, row.day), row.device, row.account]
    }),
  }

  sheet.csv()
}

pub fn json_file(world: World) -> Text {
  sheet = Sheet {
    headings: ["time", "event", "userId", "anonymousId", "properties.utm_source"],
    rows: world.rows.map(row => {
      [local_time(world, row.day), row.name, row.account, row.device, row.source]
    }),
  }

  sheet.json_lines(is_nested: true)
}

// The times have no offset, so they're only right if they're read in the world's zone.
fn local_time(world: World, day: Int) -> Text {
  world.local_zone().format("%FT%T", world.moment(day))
}
