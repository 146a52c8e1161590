// Counts a group of people at each step.
import ./attempts { Outcome, Progress }

// Those who are still going or have dropped out are counted at the last step that they reached.
pub data StepCount { reached: Int, still_going: Int, dropped: Int }

pub fn count_steps(people: [Progress], step_count: Size) -> List<StepCount> {
  List.filled_by(step_count, step => StepCount {
    reached: people.count(person => person.attempt.size > step),
    still_going: people.count(person => person.is_at(step, :still_going)),
    dropped: people.count(person => person.is_at(step, :dropped)),
  })
}

pub data Totals { started: Int, completed: Int, still_going: Int, dropped: Int }

pub fn totals(counts: [StepCount]) -> Totals {
  require counts.size > 0

  Totals {
    started: counts[0].reached,
    completed: counts[counts.size - 1].reached,
    still_going: counts.sum(count => count.still_going),
    dropped: counts.sum(count => count.dropped),
  }
}
