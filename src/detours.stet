// Finds what dropouts did instead of their next step.
import ./activity { Action }
import ./attempts { Attempt, Deed, Funnel }
import ./noise

// What one dropout did after the last step that they reached.
pub data Aftermath {
  step: Int,
  detours: Set<Text>,  // These were done before the time limit ran out, and aren't ignored.
  did_next_step_late: Bool,
}

pub data Detour { name: Text, people: Int }

// What the people who dropped out after one step did. The commonest detour comes first.
pub data Exits { detours: List<Detour>, did_nothing: Int, did_next_step_late: Int }

// The person did the action called `name` after the attempt's last step, and within its limit.
pub spec fn follows(name: Str, attempt: [Deed], funnel: Funnel, actions: [Action]) -> Bool {
  name.size > 0 and attempt.size > 0 and any action in actions {
    action.name == name
      and action.time > attempt[attempt.size - 1].time
      and action.time.micros() - attempt[0].time.micros() <= funnel.limit.micros()
  }
}

// The person dropped out after `step`, and did `name` in the time that their winning attempt had
// left. What's ignored plays no part in this.
pub spec fn was_taken(
  name: Str,
  step: Int,
  funnel: Funnel,
  actions: [Action],
  as_of: Moment,
) -> Bool {
  step + 1 < funnel.steps.size and funnel.has_run_out(actions, as_of) and any attempt: List<Deed> {
    funnel.is_winner(attempt, actions)
      and attempt.size == step + 1
      and follows(name, attempt, funnel, actions)
  }
}

// Winning attempts all have the same times, so any one of them decides the detours.
pub proof fn winner_decides(attempt: [Deed], funnel: Funnel, actions: [Action], as_of: Moment) {
  require funnel.is_winner(attempt, actions)
  claim every step: Int {
    every name: Text {
      was_taken(name, step, funnel, actions, as_of)
        == (attempt.size == step + 1
          and attempt.size < funnel.steps.size
          and funnel.has_run_out(actions, as_of)
          and follows(name, attempt, funnel, actions))
    }
  }
}

// Each detour that any of these dropouts took after `step` is listed, with the number who took it.
pub spec fn Exits.tallies(self, step: Int, dropouts: [Aftermath]) -> Bool {
  (every detour in @detours {
    detour.people > 0
      and detour.people
        == dropouts.count(dropout => dropout.step == step and dropout.detours.has(detour.name))
  })
    and every dropout in dropouts {
      every name in dropout.detours {
        dropout.step != step or any detour in @detours { detour.name == name }
      }
    }
}

pub fn aftermath(
  funnel: Funnel,
  attempt: Attempt,
  actions: [Action],
  ignored: [Text],
) -> Aftermath {
  require attempt.size < funnel.steps.size
  claim result.step == attempt.size - 1
  claim every name: Text {
    result.detours.has(name)
      == (follows(name, attempt, funnel, actions) and not noise.is_ignored(name, ignored))
  }

  step = attempt.size - 1
  var found = Aftermath { step, detours: Set(), did_next_step_late: false }
  for index, action in actions {
    invariant every name: Text {
      found.detours.has(name) == follows(name, attempt, funnel, actions[..index])
    }

    if action.name.is_empty() or action.time <= attempt[step].time { continue }
    if action.time - attempt[0].time <= funnel.limit {
      found.detours.add(action.name)
    } else if funnel.steps[step + 1].is_done_by(action) {
      found.did_next_step_late = true
    }
  }

  found.detours.retain(name => not noise.is_ignored(name, ignored))
  found
}

// Counts people and not rows, so that one person who reloads a page all day isn't a trend.
pub fn exits_after(step: Int, dropouts: [Aftermath]) -> Exits {
  claim result.tallies(step, dropouts)

  here = dropouts.filter(dropout => dropout.step == step)
  var people_by_name = Map<Text, Int>()
  for index, dropout in here {
    invariant every name: Text {
      (people_by_name.get(name) else 0) == here[..index].count(done => done.detours.has(name))
    }

    invariant every _, people in people_by_name { people > 0 }

    for name in dropout.detours {
      invariant every other: Text {
        (people_by_name.get(other) else 0)
          == here[..index].count(done => done.detours.has(other))
            + if dropout.detours.has(other) and not _rest.has(other) { 1 } else { 0 }
      }

      people_by_name.increment(name)
    }
  }

  detours = people_by_name.map((name, people) => Detour { name, people })
  prove every name, people in people_by_name {
    people == dropouts.count(dropout => dropout.step == step and dropout.detours.has(name))
  }

  prove every detour in detours { people_by_name.get(detour.name) == detour.people }
  prove every name, _ in people_by_name {
    any detour in detours { detour.name == name }
  }

  prove every dropout in here {
    every name in dropout.detours { people_by_name.has(name) }
  }

  Exits {
    detours: detours.sorted_by(detour => (-detour.people, detour.name[..])),
    did_nothing: here.count(dropout => dropout.detours.is_empty()),
    did_next_step_late: here.count(dropout => dropout.did_next_step_late),
  }
}
