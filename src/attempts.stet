// Finds how far one person got through the steps, and whether they still have time.
import ./activity { Action }
import ./search

pub type StepNames = List<Text> where it.size > 0
pub type TimeLimit = Duration where it > 0s

// A step's ways are the actions that do it. Its own comes first.
pub data Step { name: Text, ways: List<Text> }
pub type Steps = List<Step> where it.size > 0

pub fn Step.new(name: Str) -> Step { Step { name, ways: [name] } }

pub fn Step.is_done_by(self, action: Action) -> Bool { @ways.has(action.name) }

// The limit covers a whole attempt, from its first step to its last.
pub data Funnel { steps: Steps, limit: TimeLimit }

pub fn Funnel.new(names: StepNames, limit: TimeLimit) -> Funnel {
  Funnel { steps: names.map(name => Step(name)), limit }
}

pub fn Funnel.step_named(self, name: Str) -> read Step? {
  @steps.first_where(step => step.name == name)
}

// This has the same steps and limit as `narrower`, and at least the same ways, in any order.
pub spec fn Funnel.widens(self, narrower: Funnel) -> Bool {
  @limit == narrower.limit
    and @steps.size == narrower.steps.size
    and every at, step in narrower.steps {
      @steps[at].name == step.name and every way in step.ways { @steps[at].ways.has(way) }
    }
}

// Makes `action` do the step called `name` too, wherever that's listed.
pub fn Funnel.add_way(edit self, name: Str, action: Str) {
  claim @widens(old self)
  claim every at, before in old @steps {
    is_new = before.name == name and not before.ways.has(action)
    @steps[at].ways == if is_new { before.ways + [action] } else { before.ways }
  }

  for edit step in @steps {
    if step.name == name { step.ways.push_unique(action) }
  }
}

// When a step was done, and how. `way` is a position in that step's ways.
pub data Deed { time: Moment, way: Size }

// There's a deed for each step that was reached.
pub type Attempt = List<Deed> where it.size > 0

pub type Outcome = completed | still_going | dropped

pub data Progress { attempt: Attempt, outcome: Outcome }

pub spec fn Progress.fits(self, step_count: Int) -> Bool {
  (@outcome == :completed) == (@attempt.size == step_count)
}

// Steps are numbered from 0.
pub fn Progress.is_at(self, step: Int, outcome: Outcome) -> Bool {
  @attempt.size - 1 == step and @outcome == outcome
}

pub fn Progress.took(self, step: Int, way: Int) -> Bool {
  claim result == (0 <= step < @attempt.size and @attempt[step].way == way)

  @attempt.get(step) is some(deed) and deed.way == way
}

pub spec fn Step.was_done(self, deed: Deed, actions: [Action]) -> Bool {
  deed.way < @ways.size
    and any action in actions { action.name == @ways[deed.way] and action.time == deed.time }
}

pub spec fn Funnel.is_started(self, actions: [Action]) -> Bool {
  any action in actions { @steps[0].is_done_by(action) }
}

// The person really did each step in that way at that time, in order and within the limit. Steps
// that share an instant are different steps, done by different actions.
pub spec fn Funnel.is_valid(self, attempt: [Deed], actions: [Action]) -> Bool {
  attempt.size <= @steps.size
    and (every step, deed in attempt { @steps[step].was_done(deed, actions) })
    and (every deed in attempt {
      deed.time.micros() - attempt[0].time.micros() <= @limit.micros()
    })
    and every step, deed in attempt {
      every earlier in 0..step {
        attempt[earlier].time < deed.time
          or (attempt[earlier].time == deed.time
            and @steps[earlier].name != @steps[step].name
            and @steps[earlier].ways[attempt[earlier].way] != @steps[step].ways[deed.way])
      }
    }
}

pub spec fn is_never_later(attempt: [Deed], other: [Deed]) -> Bool {
  every step, deed in attempt {
    if step < other.size { deed.time <= other[step].time }
  }
}

pub spec fn are_tied(attempt: [Deed], other: [Deed]) -> Bool {
  attempt.size == other.size and every step, deed in attempt { deed.time == other[step].time }
}

pub spec fn agree_before(step: Int, attempt: [Deed], other: [Deed]) -> Bool {
  step <= attempt.size
    and step <= other.size
    and every earlier in 0..step { attempt[earlier] == other[earlier] }
}

// No valid attempt gets further, or gets as far and does any step sooner. If one has all the same
// times, this has the earlier way at the first step where they differ.
pub spec fn Funnel.is_winner(self, attempt: [Deed], actions: [Action]) -> Bool {
  @is_valid(attempt, actions) and every other: List<Deed> {
    if @is_valid(other, actions) {
      other.size <= attempt.size
        and (other.size < attempt.size or is_never_later(attempt, other))
        and every step, deed in attempt {
          if are_tied(attempt, other) and agree_before(step, attempt, other) {
            deed.way <= other[step].way
          }
        }
    }
  }
}

// Every time limit that this person ever started had run out by `moment`.
pub spec fn Funnel.has_run_out(self, actions: [Action], moment: Moment) -> Bool {
  every action in actions {
    if @steps[0].is_done_by(action) { action.time.micros() + @limit.micros() < moment.micros() }
  }
}

// Some valid attempt of this person's gets as far as `step`.
pub spec fn Funnel.reaches(self, actions: [Action], step: Int) -> Bool {
  any attempt: List<Deed> { attempt.size > step and @is_valid(attempt, actions) }
}

// The person's furthest attempt ends at `step`, and that's short of the finish.
pub spec fn Funnel.stops_at(self, actions: [Action], step: Int) -> Bool {
  step + 1 < @steps.size and @reaches(actions, step) and not @reaches(actions, step + 1)
}

pub spec fn Progress.describes(self, funnel: Funnel, actions: [Action], as_of: Moment) -> Bool {
  @fits(funnel.steps.size)
    and @attempt.size <= funnel.steps.size
    and (every step in 0..funnel.steps.size {
      (@attempt.size > step) == funnel.reaches(actions, step)
    })
    and (@outcome == :completed or (@outcome == :dropped) == funnel.has_run_out(actions, as_of))
}

// Returns none for someone who never did the first step.
pub fn Funnel.progress(self, actions: [Action], as_of: Moment) -> Progress? {
  claim (result is not none) == @is_started(actions)
  claim (result is not none) == @reaches(actions, 0)
  claim if result is some(progress) { progress.describes(self, actions, as_of) }
  claim if result is some(progress) { @is_winner(progress.attempt, actions) }

  attempt = try search.furthest_attempt(self, actions)
  if attempt.size == @steps.size { return Progress { attempt, outcome: :completed } }

  // Any attempt that's still open could yet be completed, even if it isn't the furthest.
  has_time = actions.any(action => @steps[0].is_done_by(action) and as_of - action.time <= @limit)
  Progress { attempt, outcome: if has_time { :still_going } else { :dropped } }
}

pub proof fn wider_reaches_as_far(narrower: Funnel, wider: Funnel, actions: [Action], step: Size) {
  require wider.widens(narrower)
  claim if narrower.reaches(actions, step) { wider.reaches(actions, step) }

  prove every attempt: List<Deed> {
    if attempt.size > step and narrower.is_valid(attempt, actions) { wider.reaches(actions, step) }
  } by {
    renumbered = range_list(0, attempt.size).map(at => Deed {
      time: attempt[at].time,
      way: wider.steps[at].ways.find(narrower.steps[at].ways[attempt[at].way]) else 0,
    })

    prove wider.is_valid(renumbered, actions)
  }
}
