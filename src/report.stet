// Works out the report's numbers from a file's actions.
import ./activity { Action }
import ./attempts { Funnel }
import ./people
import ./tally { StepCount }
import ./timing { Timing }

pub data Request { funnel: Funnel, as_of: Moment? = none }

pub data Report {
  funnel: Funnel,
  as_of: Moment,
  overall: List<StepCount>,
  step_timings: List<Timing?>,  // Each is the time from that step to the next.
  total_timing: Timing?,
  never_started: Int,  // These people are in the file, but never did the first step.
  later_rows: Int,     // These rows are dated after `as_of`.
  unassigned_rows: Int,
}

pub table Refusal | message: Str {
  future_as_of    | "--as-of is in the future, when nobody can know who will have dropped out"
  no_rows         | "the file has no rows that are dated before now"
}

pub fn build(take actions: List<Action>, request: Request, now: Moment) -> Report {
  as_of = report_time(actions, request.as_of, now)
  later_rows = actions.count(action => action.time > as_of)
  actions.retain(action => action.time <= as_of)
  everyone = people.identify(actions)
  funnel = request.funnel
  started = everyone.actions.filter_map((_, history) => funnel.progress(history, as_of))
  last_step = funnel.steps.size - 1
  Report {
    funnel,
    as_of,
    overall: tally.count_steps(started, funnel.steps.size),
    step_timings: List.filled_by(last_step, step => timing.between(started, step, step + 1)),
    total_timing: timing.between(started, 0, last_step),
    never_started: everyone.actions.size - started.size,
    later_rows,
    unassigned_rows: everyone.unassigned_rows,
  }
}

// The file can't show what happened after it was exported, so time stops at its latest row. A row
// from a device whose clock is years ahead mustn't run out everyone's time.
fn report_time(actions: [Action], requested: Moment?, now: Moment) -> Moment {
  if requested is some(time) {
    if time > now { fail Refusal.future_as_of }
    return time
  }

  actions.map(action => action.time).filter(time => time <= now).max() else fail Refusal.no_rows
}
