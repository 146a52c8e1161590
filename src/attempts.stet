// Finds how far one person got through the steps, and whether they still have time.
import ./activity { Action }

pub type Steps = List<Text> where it.size > 0
pub type TimeLimit = Duration where it > 0s

// The limit covers a whole attempt, from its first step to its last.
pub data Funnel { steps: Steps, limit: TimeLimit }

// The time of each step that was reached.
pub type Attempt = List<Moment> where it.size > 0

pub type Outcome = completed | still_going | dropped

pub data Progress { attempt: Attempt, outcome: Outcome }

pub spec fn Progress.fits(self, step_count: Int) -> Bool {
  (@outcome == :completed) == (@attempt.size == step_count)
}

// Steps are numbered from 0.
pub fn Progress.is_at(self, step: Int, outcome: Outcome) -> Bool {
  @attempt.size - 1 == step and @outcome == outcome
}

spec fn did(actions: [Action], name: Str, time: Moment) -> Bool {
  any action in actions { action.name == name and action.time == time }
}

pub spec fn Funnel.is_started(self, actions: [Action]) -> Bool {
  any action in actions { action.name == @steps[0] }
}

// The person really did each step at its time, in order, within the limit, and no row serves twice.
pub spec fn Funnel.is_valid(self, attempt: [Moment], actions: [Action]) -> Bool {
  attempt.size <= @steps.size
    and (every step, time in attempt { did(actions, @steps[step], time) })
    and (every time in attempt { time.micros() - attempt[0].micros() <= @limit.micros() })
    and every step, time in attempt {
      every earlier in 0..step {
        attempt[earlier] < time or (attempt[earlier] == time and @steps[earlier] != @steps[step])
      }
    }
}

// Every time limit that this person ever started had run out by `moment`.
pub spec fn Funnel.has_run_out(self, actions: [Action], moment: Moment) -> Bool {
  every action in actions {
    if action.name == @steps[0] { action.time.micros() + @limit.micros() < moment.micros() }
  }
}

// Some valid attempt of this person's gets as far as `step`.
pub spec fn Funnel.reaches(self, actions: [Action], step: Int) -> Bool {
  any attempt: List<Moment> { attempt.size > step and @is_valid(attempt, actions) }
}

// The person's furthest attempt ends at `step`, and that's short of the finish.
pub spec fn Funnel.stops_at(self, actions: [Action], step: Int) -> Bool {
  step + 1 < @steps.size and @reaches(actions, step) and not @reaches(actions, step + 1)
}

pub spec fn Progress.describes(self, funnel: Funnel, actions: [Action], as_of: Moment) -> Bool {
  @fits(funnel.steps.size)
    and @attempt.size <= funnel.steps.size
    and (every step in 0..funnel.steps.size {
      (@attempt.size > step) == funnel.reaches(actions, step)
    })
    and (@outcome == :completed or (@outcome == :dropped) == funnel.has_run_out(actions, as_of))
}

// Returns none for someone who never did the first step.
pub fn Funnel.progress(self, actions: [Action], as_of: Moment) -> Progress? {
  claim (result is not none) == @is_started(actions)
  claim (result is not none) == @reaches(actions, 0)
  claim if result is some(progress) { progress.describes(self, actions, as_of) }
  claim if result is some(progress) {
    @is_valid(progress.attempt, actions) and every other: List<Moment> {
      if @is_valid(other, actions) { other.size <= progress.attempt.size }
    }
  }

  claim if result is some(progress) {
    (progress.outcome == :completed) == (progress.attempt.size == @steps.size)
  }

  claim if result is some(progress) and progress.outcome != :completed {
    (progress.outcome == :dropped) == @has_run_out(actions, as_of)
  }

  attempt = try @furthest_attempt(actions)
  if attempt.size == @steps.size { return Progress { attempt, outcome: :completed } }

  // Any attempt that's still open could yet be completed, even if it isn't the furthest.
  has_time = actions.any(action => action.name == @steps[0] and as_of - action.time <= @limit)
  Progress { attempt, outcome: if has_time { :still_going } else { :dropped } }
}

// Each time that the person did the first step starts an attempt. The earliest wins a tie.
fn Funnel.furthest_attempt(self, actions: [Action]) -> Attempt? {
  claim (result is not none) == @is_started(actions)
  claim if result is some(best) {
    @is_valid(best, actions) and every other: List<Moment> {
      if @is_valid(other, actions) { other.size <= best.size }
    }
  }

  step_times = @steps.map(step => sorted_times(actions, step))
  var best = List<Moment>()
  for index, start in step_times[0] {
    invariant @is_valid(best, actions) and (best.size > 0) == (index > 0)
    invariant every other: List<Moment> {
      if other.size > 0 and @is_valid(other, actions) and step_times[0][..index].has(other[0]) {
        other.size <= best.size
      }
    }

    attempt = @attempt_from(start, step_times, actions)
    if attempt.size > best.size { best = attempt }
  }

  Attempt.of(best)
}

spec fn lists_times(times: [Moment], actions: [Action], name: Str) -> Bool {
  (every later, time in times {
    every earlier in 0..later { times[earlier] <= time }
  })
    and (every time in times { did(actions, name, time) })
    and every action in actions {
      if action.name == name { times.has(action.time) }
    }
}

fn sorted_times(actions: [Action], name: Str) -> List<Moment> {
  claim lists_times(result, actions, name)

  actions.filter(action => action.name == name).map(action => action.time).sorted()
}

// Taking each step at its first chance leaves the most time for the rest. Only the claims read
// `actions`.
fn Funnel.attempt_from(
  self,
  start: Moment,
  step_times: [List<Moment>],
  actions: [Action],
) -> List<Moment> {
  proved require step_times.size == @steps.size and did(actions, @steps[0], start)
  proved require every step, times in step_times { lists_times(times, actions, @steps[step]) }
  claim result.size > 0 and @is_valid(result, actions)
  claim every other: List<Moment> {
    if other.size > 0 and other[0] == start and @is_valid(other, actions) {
      other.size <= result.size
    }
  }

  var attempt: List<Moment> = [start]
  for step in 1..@steps.size {
    invariant attempt.size == step and attempt[0] == start and @is_valid(attempt, actions)
    invariant every other: List<Moment> {
      if other.size > 0 and other[0] == start and @is_valid(other, actions) {
        every done in 0..min(step, other.size) { attempt[done] <= other[done] }
      }
    }

    chances = step_times[step]
    time = chances.get(chances.partition_point(time => not @can_follow(attempt, time))) else break
    if time - start > @limit { break }
    attempt.push(time)
  }

  attempt
}

// Clocks are coarse, so different actions may share an instant. But an action that's listed twice
// has to happen at two different times, or one row could pass for both steps.
fn Funnel.can_follow(self, attempt: [Moment], time: Moment) -> Bool {
  next_step = @steps[attempt.size]
  every step, earlier in attempt {
    if @steps[step] == next_step { earlier < time } else { earlier <= time }
  }
}
