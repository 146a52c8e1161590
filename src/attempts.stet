// Finds how far one person got through the steps, and whether they still have time.
import ./activity { Action }

pub type Steps = List<Text> where it.size > 0
pub type TimeLimit = Duration where it > 0s

// The limit covers a whole attempt, from its first step to its last.
pub data Funnel { steps: Steps, limit: TimeLimit }

// The time of each step that was reached.
pub type Attempt = List<Moment> where it.size > 0

pub type Outcome = completed | still_going | dropped

pub data Progress { attempt: Attempt, outcome: Outcome }

// Steps are numbered from 0.
pub fn Progress.is_at(self, step: Int, outcome: Outcome) -> Bool {
  @attempt.size - 1 == step and @outcome == outcome
}

// Returns none for someone who never did the first step.
pub fn Funnel.progress(self, actions: [Action], as_of: Moment) -> Progress? {
  attempt = try @furthest_attempt(actions)
  if attempt.size == @steps.size { return Progress { attempt, outcome: :completed } }

  // Any attempt that's still open could yet be completed, even if it isn't the furthest.
  has_time = actions.any(action => action.name == @steps[0] and as_of - action.time <= @limit)
  Progress { attempt, outcome: if has_time { :still_going } else { :dropped } }
}

// Each time that the person did the first step starts an attempt. The earliest wins a tie.
fn Funnel.furthest_attempt(self, actions: [Action]) -> Attempt? {
  step_times = @steps.map(step => sorted_times(actions, step))
  var best = List<Moment>()
  for start in step_times[0] {
    attempt = @attempt_from(start, step_times)
    if attempt.size > best.size { best = attempt }
  }

  Attempt.of(best)
}

fn sorted_times(actions: [Action], name: Str) -> List<Moment> {
  actions.filter(action => action.name == name).map(action => action.time).sorted()
}

// Taking each step at its first chance leaves the most time for the rest.
fn Funnel.attempt_from(self, start: Moment, step_times: [List<Moment>]) -> List<Moment> {
  var attempt: List<Moment> = [start]
  for step in 1..@steps.size {
    chances = step_times[step]
    time = chances.get(chances.partition_point(time => not @can_follow(attempt, time))) else break
    if time - start > @limit { break }
    attempt.push(time)
  }

  attempt
}

// Clocks are coarse, so different actions may share an instant. But an action that's listed twice
// has to happen at two different times, or one row could pass for both steps.
fn Funnel.can_follow(self, attempt: [Moment], time: Moment) -> Bool {
  next_step = @steps[attempt.size]
  every step, earlier in attempt {
    if @steps[step] == next_step { earlier < time } else { earlier <= time }
  }
}
