// Works out the report's numbers from a file's actions.
import time
import ./activity { Action }
import ./attempts { Funnel, Progress }
import ./cohorts { Cohort, CohortRules }
import ./detours { Aftermath, Exits }
import ./noise
import ./people { People, PersonId }
import ./tally { StepCount }
import ./timing { Timing }
import ./warnings { Warning }

part proofs/report_rules, proofs/report

pub data Request {
  funnel: Funnel,
  as_of: Moment? = none,
  cohort_rules: CohortRules = CohortRules {},
  ignored: List<Text> = [],  // What these patterns cover isn't a detour, but can still do a step.
}

// The counts at each step for the people who share a key, such as a week or a source.
pub type Breakdown<K> = Map<K, List<StepCount>>

// The people whose attempt did a step in one way, and their time from the step before.
pub data WayLine { counts: List<StepCount>, timing: Timing? }

pub data Report {
  funnel: Funnel,
  as_of: Moment,
  overall: List<StepCount>,
  by_way: List<List<WayLine>>,  // Each step has a line for each way, unless it has only one.
  step_timings: List<Timing?>,  // Each is the time from that step to the next.
  total_timing: Timing?,
  exits: List<Exits>,  // There's one for each step but the last.
  by_week: Breakdown<time.Date?>,
  by_source: Breakdown<Text?>,
  by_cohort: Breakdown<Cohort>,
  never_started: Int,   // These people are in the file, but never did the first step.
  later_rows: Int = 0,  // These rows are dated after `as_of`.
  unassigned_rows: Int,
  warnings: List<Warning> = [],  // These are the ones about its people.
}

pub table Refusal | message: Str {
  future_as_of    | "--as-of is in the future, when nobody can know who will have dropped out"
  no_rows         | "the file has no rows that are dated before now"
}

// What's known of one person who did the first step.
data Journey {
  history: ProofOnly<List<Action>>,
  progress: Progress,
  cohort: Cohort,
  aftermath: Aftermath?,
}

pub fn build(take actions: List<Action>, request: Request, now: Moment) -> Report {
  claim fails
    == if request.as_of is some(asked) {
      asked > now
    } else {
      every action in old actions { action.time > now }
    }

  claim if succeeds {
    result.as_of <= now
      and if request.as_of is some(asked) {
        result.as_of == asked
      } else {
        is_latest(result.as_of, old actions, now)
      }
  }

  claim if succeeds {
    result.funnel == request.funnel and result.counts_each_row_and_person_once(old actions)
  }

  claim if succeeds {
    result.every_table_narrows() and result.breakdowns_add_up() and result.ways_add_up()
  }

  claim if succeeds { result.lists_the_detours_taken(old actions, request) }
  claim if succeeds { result.merges_no_accounts(old actions) }
  claim if succeeds { result.blames_nobody_early(old actions) }
  claim if succeeds { result.warns_when_due(old actions, request) }

  as_of = report_time(actions, request.as_of, now)
  later_rows = actions.count(action => action.time > as_of)
  actions.retain(action => action.time <= as_of)
  spec rows = actions
  older_time = warnings.latest_older_time(actions, as_of)
  everyone = people.identify(actions)
  proof accounts_are_starters(everyone, rows, request.funnel)
  proof starters_have_time(everyone, rows, request.funnel, as_of)
  Report {
    ..summarize(everyone, request, as_of),
    later_rows,
    warnings: warnings.about_people(everyone, request, as_of, older_time, proof_only(rows)),
  }
}

// Works out the tables for these people.
fn summarize(everyone: People, request: Request, as_of: Moment) -> Report {
  claim identical(result.funnel, request.funnel) and result.as_of == as_of
  claim result.unassigned_rows == everyone.unassigned_rows
  claim result.counts_each_person_once(everyone)
  claim result.lists_detours_of(everyone, request)
  claim result.every_table_narrows() and result.breakdowns_add_up() and result.ways_add_up()

  funnel = request.funnel
  journeys = request.journeys(everyone, as_of)
  started = journeys.map(journey => journey.progress)
  dropouts = journeys.filter_map(journey => journey.aftermath)
  last_step = funnel.steps.size - 1
  exits = List.filled_by(last_step, step => detours.exits_after(step, dropouts))
  prove every step, found in exits {
    are_detours(found, step, histories(journeys), request, as_of)
  } by {
    tallies_are_detours(found, step, journeys, request, as_of)
  }

  Report {
    funnel,
    as_of,
    overall: count_journeys(journeys, funnel, as_of),
    by_way: List.filled_by(funnel.steps.size, step => way_lines(journeys, funnel, as_of, step)),
    step_timings: List.filled_by(last_step, step => timing.between(started, step, step + 1)),
    total_timing: timing.between(started, 0, last_step),
    exits,
    by_week: break_down(journeys, funnel, as_of, cohort => cohort.week),
    by_source: break_down(journeys, funnel, as_of, cohort => cohort.source),
    by_cohort: break_down(journeys, funnel, as_of, cohort => cohort),
    never_started: everyone.actions.size - started.size,
    unassigned_rows: everyone.unassigned_rows,
  }
}

fn Request.journeys(self, everyone: People, as_of: Moment) -> List<Journey> {
  claim every journey in result { journey.progress.describes(@funnel, journey.history, as_of) }
  claim every journey in result { @funnel.is_winner(journey.progress.attempt, journey.history) }
  claim every journey in result { journey.holds_own_detours(self, as_of) }
  claim identical(histories(result), starters(everyone, @funnel))
  claim result.size == everyone.actions.values().count(history => @funnel.is_started(history))

  var journeys = List<Journey>()
  for _, history in everyone.actions {
    if @journey(history, as_of) is some(journey) { journeys.push(journey) }
  }

  journeys
}

fn Request.journey(self, actions: [Action], as_of: Moment) -> Journey? {
  claim (result is not none) == @funnel.is_started(actions)
  claim if result is some(journey) {
    identical(journey.history, actions) and journey.progress.describes(@funnel, actions, as_of)
  }

  claim if result is some(journey) { @funnel.is_winner(journey.progress.attempt, actions) }
  claim if result is some(journey) { journey.holds_own_detours(self, as_of) }

  progress = try @funnel.progress(actions, as_of)

  // The claims speak of any winning attempt, and this one stands for them all.
  proof detours.winner_decides(progress.attempt, @funnel, actions, as_of)
  cohort = @cohort_rules.cohort(actions, @funnel)
  aftermath = match progress.outcome {
    :dropped => some(detours.aftermath(@funnel, progress.attempt, actions, @ignored))
    :completed | :still_going => none
  }

  Journey { history: proof_only(actions), progress, cohort, aftermath }
}

// Only the claims read `as_of`.
fn count_journeys(journeys: [Journey], funnel: Funnel, as_of: Moment) -> List<StepCount> {
  proved require every journey in journeys {
    journey.progress.describes(funnel, journey.history, as_of)
  }

  claim tally.narrows(result) and result[0].reached == journeys.size
  claim tally.are_exact_counts(result, funnel, histories(journeys), as_of)
  claim every step, count in result {
    count.reached == journeys.count(journey => journey.progress.attempt.size > step)
  }

  tally.count_steps(journeys.map(journey => journey.progress), funnel.steps.size)
}

fn way_lines(journeys: [Journey], funnel: Funnel, as_of: Moment, step: Size) -> List<WayLine> {
  proved require step < funnel.steps.size
  proved require every journey in journeys {
    journey.progress.describes(funnel, journey.history, as_of)
      and funnel.is_winner(journey.progress.attempt, journey.history)
  }

  claim are_way_lines(result, journeys, funnel, as_of, step)
  claim if funnel.steps[step].ways.size == 1 {
    result.size == 0
  } else {
    result.size == funnel.steps[step].ways.size
      and reached_on(result, step)
        == journeys.count(journey => journey.progress.attempt.size > step)
  }

  way_count = funnel.steps[step].ways.size
  if way_count == 1 { return [] }
  var lines = List<WayLine>()
  for way in 0..way_count {
    invariant lines.size == way and are_way_lines(lines, journeys, funnel, as_of, step)
    invariant reached_on(lines, step) == took_before(journeys, step, way)

    proof one_more_way(journeys, step, way)
    members = journeys.filter(journey => journey.progress.took(step, way))
    takers = members.map(member => member.progress)
    counts = count_journeys(members, funnel, as_of)
    prove counts[step].reached == members.size
    lines.push(WayLine {
      counts,
      timing: if step == 0 { none } else { timing.between(takers, step - 1, step) },
    })
  }

  lines
}

fn break_down<K: Key + Copy>(
  journeys: [Journey],
  funnel: Funnel,
  as_of: Moment,
  key: fn(Cohort) -> K,
) -> Breakdown<K> {
  proved require every journey in journeys {
    journey.progress.describes(funnel, journey.history, as_of)
  }

  claim is_broken_down(result, journeys, funnel, as_of, key)
  claim every _, counts in result { tally.narrows(counts) }
  claim headcount(result) == journeys.size

  groups = journeys.group_by(journey => key(journey.cohort))
  proof sum_by_groups(journeys, journey => key(journey.cohort), groups, _ => 1)
  prove groups.entry_list().sum(group => group.value.size) == journeys.size
  var breakdown = Map<K, List<StepCount>>()
  for label, members in groups {
    invariant headcount(breakdown) + _rest.entry_list().sum(group => group.value.size)
      == journeys.size
    invariant every done, _ in breakdown { not _rest.has(done) }
    invariant every done, _ in groups { _rest.has(done) or breakdown.has(done) }
    invariant every done, counts in breakdown {
      tally.are_exact_counts(
        counts,
        funnel,
        histories(journeys.filter(journey => key(journey.cohort) == done)),
        as_of,
      )
    }

    breakdown[label] = count_journeys(members, funnel, as_of)
  }

  breakdown
}

// The file can't show what happened after it was exported, so time stops at its latest row. A row
// that's dated after `now` must be wrong, and mustn't run out everyone's time.
fn report_time(actions: [Action], requested: Moment?, now: Moment) -> Moment {
  if requested is some(as_of) {
    if as_of > now { fail Refusal.future_as_of }
    return as_of
  }

  actions.map(action => action.time).filter(moment => moment <= now).max() else fail Refusal.no_rows
}
