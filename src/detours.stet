// Finds what dropouts did instead of their next step.
import ./activity { Action }
import ./attempts { Attempt, Funnel }
import ./noise

// What one dropout did after the last step that they reached.
pub data Aftermath {
  step: Int,
  detours: Set<Text>,  // These were done before the time limit ran out, and aren't ignored.
  did_next_step_late: Bool,
}

pub data Detour { name: Text, people: Int }

// What the people who dropped out after one step did. The commonest detour comes first.
pub data Exits { detours: List<Detour>, did_nothing: Int, did_next_step_late: Int }

pub fn aftermath(
  funnel: Funnel,
  attempt: Attempt,
  actions: [Action],
  ignored: [Text],
) -> Aftermath {
  require attempt.size < funnel.steps.size

  step = attempt.size - 1
  var found = Aftermath { step, detours: Set(), did_next_step_late: false }
  for action in actions {
    if action.name.is_empty() or action.time <= attempt[step].time { continue }
    if action.time - attempt[0].time <= funnel.limit {
      found.detours.add(action.name)
    } else if funnel.steps[step + 1].is_done_by(action) {
      found.did_next_step_late = true
    }
  }

  found.detours.retain(name => not noise.is_ignored(name, ignored))
  found
}

// Counts people and not rows, so that one person who reloads a page all day isn't a trend.
pub fn exits_after(step: Int, dropouts: [Aftermath]) -> Exits {
  here = dropouts.filter(dropout => dropout.step == step)
  var people_by_name = Map<Text, Int>()
  for dropout in here {
    for name in dropout.detours { people_by_name.increment(name) }
  }

  detours = people_by_name.map((name, people) => Detour { name, people })
  Exits {
    detours: detours.sorted_by(detour => (-detour.people, detour.name[..])),
    did_nothing: here.count(dropout => dropout.detours.is_empty()),
    did_next_step_late: here.count(dropout => dropout.did_next_step_late),
  }
}
