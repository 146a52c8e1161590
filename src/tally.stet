// Counts a group of people at each step.
import ./activity { Action }
import ./attempts { Funnel, Outcome, Progress }

// Those who are still going or have dropped out are counted at the last step that they reached.
pub data StepCount { reached: Int, still_going: Int, dropped: Int }

// No step has more people than the one before it, and everyone who's missing from a step is either
// still going or a dropout at the one before.
pub spec fn narrows(counts: [StepCount]) -> Bool {
  every step in 1..counts.size {
    counts[step].reached <= counts[step - 1].reached
      and counts[step - 1].reached - counts[step].reached
        == counts[step - 1].still_going + counts[step - 1].dropped
  }
}

// Each of these people, who each have one history, counts at the steps of their furthest attempt.
pub spec fn are_exact_counts(
  counts: [StepCount],
  funnel: Funnel,
  histories: [List<Action>],
  as_of: Moment,
) -> Bool {
  counts.size == funnel.steps.size and every step, count in counts {
    count.reached == histories.count(history => funnel.reaches(history, step))
      and count.dropped == histories.count(
        history => funnel.stops_at(history, step) and funnel.has_run_out(history, as_of)
      )
      and count.still_going == histories.count(
        history => funnel.stops_at(history, step) and not funnel.has_run_out(history, as_of)
      )
  }
}

pub fn count_steps(people: [Progress], step_count: Size) -> List<StepCount> {
  proved require every person in people { person.fits(step_count) }
  claim result.size == step_count and narrows(result)
  claim if step_count > 0 { result[0].reached == people.size }
  claim every step, count in result {
    count.reached == people.count(person => person.attempt.size > step)
      and count.dropped
        == people.count(person => person.attempt.size == step + 1 and person.outcome == :dropped)
      and count.still_going == people.count(
        person => person.attempt.size == step + 1 and person.outcome == :still_going
      )
  }

  List.filled_by(step_count, step => StepCount {
    reached: people.count(person => person.attempt.size > step),
    still_going: people.count(person => person.is_at(step, :still_going)),
    dropped: people.count(person => person.is_at(step, :dropped)),
  })
}

pub data Totals { started: Int, completed: Int, still_going: Int, dropped: Int }

pub fn totals(counts: [StepCount]) -> Totals {
  require counts.size > 0

  Totals {
    started: counts[0].reached,
    completed: counts[counts.size - 1].reached,
    still_going: counts.sum(count => count.still_going),
    dropped: counts.sum(count => count.dropped),
  }
}
