// Works out the report's numbers from a file's actions.
import time
import ./activity { Action }
import ./attempts { Funnel, Progress }
import ./cohorts { Cohort, CohortRules }
import ./detours { Aftermath, Exits }
import ./noise
import ./people { People, PersonId }
import ./tally { StepCount }
import ./timing { Timing }
import ./warnings { Warning }

pub data Request {
  funnel: Funnel,
  as_of: Moment? = none,
  cohort_rules: CohortRules = CohortRules {},
  ignored: List<Text> = [],  // What these patterns cover isn't a detour, but can still do a step.
}

// The counts at each step for the people who share a key, such as a week or a source.
pub type Breakdown<K> = Map<K, List<StepCount>>

// The people whose attempt did a step in one way, and their time from the step before.
pub data WayLine { counts: List<StepCount>, timing: Timing? }

pub data Report {
  funnel: Funnel,
  as_of: Moment,
  overall: List<StepCount>,
  by_way: List<List<WayLine>>,  // Each step has a line for each way, unless it has only one.
  step_timings: List<Timing?>,  // Each is the time from that step to the next.
  total_timing: Timing?,
  exits: List<Exits>,  // There's one for each step but the last.
  by_week: Breakdown<time.Date?>,
  by_source: Breakdown<Text?>,
  by_cohort: Breakdown<Cohort>,
  never_started: Int,  // These people are in the file, but never did the first step.
  later_rows: Int,     // These rows are dated after `as_of`.
  unassigned_rows: Int,
  warnings: List<Warning>,  // These are the ones about its people.
}

pub table Refusal | message: Str {
  future_as_of    | "--as-of is in the future, when nobody can know who will have dropped out"
  no_rows         | "the file has no rows that are dated before now"
}

// What's known of one person who did the first step.
data Journey {
  history: ProofOnly<List<Action>>,
  progress: Progress,
  cohort: Cohort,
  aftermath: Aftermath?,
}

spec fn Journey.has_detour(self, step: Int, name: Str) -> Bool {
  @aftermath is some(found) and found.step == step and found.detours.has(name)
}

// The journey has just the detours that the person took, less those that are ignored.
spec fn Journey.has_right_detours(self, request: Request, as_of: Moment) -> Bool {
  every step: Int {
    every name: Text {
      @has_detour(step, name)
        == (detours.was_taken(name, step, request.funnel, @history, as_of)
          and not noise.is_ignored(name, request.ignored))
    }
  }
}

spec fn Report.narrows(self) -> Bool {
  tally.narrows(@overall)
    and (every _, counts in @by_week { tally.narrows(counts) })
    and (every _, counts in @by_source { tally.narrows(counts) })
    and every _, counts in @by_cohort { tally.narrows(counts) }
}

spec fn headcount<K: Key>(breakdown: Breakdown<K>) -> Int {
  breakdown.values().sum(counts => if counts.size > 0 { counts[0].reached } else { 0 })
}

spec fn starters(everyone: People, funnel: Funnel) -> [List<Action>] {
  everyone.actions.values().filter(history => funnel.is_started(history))
}

spec fn histories(journeys: [Journey]) -> [List<Action>] {
  journeys.map(journey => journey.history)
}

// Everyone has a line, and each line has the right counts for the people with its key.
spec fn is_broken_down<K: Key + Copy>(
  breakdown: Breakdown<K>,
  journeys: [Journey],
  funnel: Funnel,
  as_of: Moment,
  key: fn(Cohort) -> K,
) -> Bool {
  (every journey in journeys { breakdown.has(key(journey.cohort)) })
    and every label, counts in breakdown {
      members = journeys.filter(journey => key(journey.cohort) == label)
      tally.are_right(counts, funnel, histories(members), as_of)
    }
}

// Each of these people is put in one cohort, which all three tables use. This doesn't say which.
spec fn Report.breaks_down(self, members: [List<Action>]) -> Bool {
  any journeys: List<Journey> {
    identical(histories(journeys), members)
      and is_broken_down(@by_week, journeys, @funnel, @as_of, cohort => cohort.week)
      and is_broken_down(@by_source, journeys, @funnel, @as_of, cohort => cohort.source)
      and is_broken_down(@by_cohort, journeys, @funnel, @as_of, cohort => cohort)
  }
}

// Each way's line has the right counts for the people whose attempt did `step` that way.
spec fn are_way_lines(
  lines: [WayLine],
  journeys: [Journey],
  funnel: Funnel,
  as_of: Moment,
  step: Int,
) -> Bool {
  every way, line in lines {
    members = journeys.filter(journey => journey.progress.took(step, way))
    tally.are_right(line.counts, funnel, histories(members), as_of)
  }
}

// Each of these people is on the lines of the ways that their winning attempt used, and no others.
spec fn Report.splits_by_way(self, members: [List<Action>]) -> Bool {
  any journeys: List<Journey> {
    identical(histories(journeys), members)
      and (every journey in journeys {
        @funnel.is_winner(journey.progress.attempt, journey.history)
      })
      and every step, lines in @by_way { are_way_lines(lines, journeys, @funnel, @as_of, step) }
  }
}

// A step with several ways has a line for each, and they add up to the table of steps.
spec fn Report.ways_add_up(self) -> Bool {
  @by_way.size == @funnel.steps.size
    and @overall.size == @funnel.steps.size
    and every step, lines in @by_way {
      if @funnel.steps[step].ways.size == 1 {
        lines.size == 0
      } else {
        lines.size == @funnel.steps[step].ways.size
          and reached_on(lines, step) == @overall[step].reached
      }
    }
}

spec fn reached_on(lines: [WayLine], step: Int) -> Int {
  lines.sum(line => if 0 <= step < line.counts.size { line.counts[step].reached } else { 0 })
}

// Each of these people counts once: at the steps that they reached, or as never having started.
spec fn Report.counts(self, everyone: People) -> Bool {
  started = starters(everyone, @funnel)
  tally.are_right(@overall, @funnel, started, @as_of)
    and @breaks_down(started)
    and @splits_by_way(started)
    and @overall[0].reached == started.size
    and @never_started == everyone.actions.size - started.size
}

// The report counts the people who own the rows up to its time. Every row is in one of their
// histories, or in one of the two numbers of rows that were left out.
spec fn Report.is_right_for(self, actions: [Action]) -> Bool {
  rows = actions.filter(action => action.time <= @as_of)
  @later_rows == actions.count(action => action.time > @as_of)
    and @unassigned_rows == rows.count(row => not people.has_owner(row, rows))
    and any everyone: People {
      everyone.are_owners_of(rows)
        and @counts(everyone)
        and everyone.actions.values().sum(history => history.size) + @unassigned_rows + @later_rows
          == actions.size
    }
}

// Each detour that these people took is listed with the number who took it, unless it's ignored.
spec fn are_detours(
  exits: Exits,
  step: Int,
  members: [List<Action>],
  request: Request,
  as_of: Moment,
) -> Bool {
  (every detour in exits.detours {
    not noise.is_ignored(detour.name, request.ignored)
      and detour.people > 0
      and detour.people == members.count(
        history => detours.was_taken(detour.name, step, request.funnel, history, as_of)
      )
  })
    and every history in members {
      every name: Text {
        if detours.was_taken(name, step, request.funnel, history, as_of)
            and not noise.is_ignored(name, request.ignored) {
          any detour in exits.detours { detour.name == name }
        }
      }
    }
}

spec fn Report.lists_detours(self, everyone: People, request: Request) -> Bool {
  @exits.size == request.funnel.steps.size - 1 and every step, exits in @exits {
    are_detours(exits, step, starters(everyone, request.funnel), request, @as_of)
  }
}

spec fn Report.has_right_detours(self, actions: [Action], request: Request) -> Bool {
  any everyone: People {
    everyone.are_owners_of(actions.filter(action => action.time <= @as_of))
      and @lists_detours(everyone, request)
  }
}

spec fn Report.adds_up(self) -> Bool {
  headcount(@by_week) == @overall[0].reached
    and headcount(@by_source) == @overall[0].reached
    and headcount(@by_cohort) == @overall[0].reached
}

// Whatever devices they share, two accounts that did the first step are never shown as one person.
spec fn Report.merges_no_accounts(self, actions: [Action]) -> Bool {
  every accounts: Set<Text> {
    if every account in accounts {
      any action in actions {
        action.account == account and @funnel.steps[0].is_done_by(action) and action.time <= @as_of
      }
    } {
      @overall[0].reached >= accounts.size
    }
  }
}

// While even the file's earliest attempt has time left, no step shows a dropout.
spec fn Report.blames_nobody_early(self, actions: [Action]) -> Bool {
  if every action in actions {
    not @funnel.steps[0].is_done_by(action)
      or @as_of.micros() - action.time.micros() <= @funnel.limit.micros()
  } {
    every count in @overall { count.dropped == 0 }
  } else {
    true
  }
}

spec fn is_latest(moment: Moment, actions: [Action], now: Moment) -> Bool {
  (any action in actions { action.time == moment })
    and every action in actions { action.time <= moment or action.time > now }
}

spec fn Report.warns_when_due(self, actions: [Action], request: Request) -> Bool {
  rows = actions.filter(action => action.time <= @as_of)
  warnings.has_wrong_date_when_due(@warnings, rows, request, @as_of)
    and warnings.has_signed_out_ids_when_due(@warnings, rows)
}

pub fn build(take actions: List<Action>, request: Request, now: Moment) -> Report {
  claim fails
    == if request.as_of is some(asked) {
      asked > now
    } else {
      every action in old actions { action.time > now }
    }

  claim if succeeds {
    result.as_of <= now
      and if request.as_of is some(asked) {
        result.as_of == asked
      } else {
        is_latest(result.as_of, old actions, now)
      }
  }

  claim if succeeds {
    result.funnel == request.funnel and result.is_right_for(old actions)
  }

  claim if succeeds {
    result.narrows() and result.adds_up() and result.ways_add_up()
  }

  claim if succeeds { result.has_right_detours(old actions, request) }
  claim if succeeds { result.merges_no_accounts(old actions) }
  claim if succeeds { result.blames_nobody_early(old actions) }
  claim if succeeds { result.warns_when_due(old actions, request) }

  as_of = report_time(actions, request.as_of, now)
  later_rows = actions.count(action => action.time > as_of)
  actions.retain(action => action.time <= as_of)
  spec rows = actions
  older_time = warnings.latest_older_time(actions, as_of)
  everyone = people.identify(actions)
  proof accounts_are_starters(everyone, rows, request.funnel)
  proof starters_have_time(everyone, rows, request.funnel, as_of)
  due = warnings.about_people(everyone, request, as_of, older_time, proof_only(rows))
  summarize(everyone, request, as_of, later_rows, due)
}

fn summarize(
  everyone: People,
  request: Request,
  as_of: Moment,
  later_rows: Int,
  take due: List<Warning>,
) -> Report {
  claim identical(result.funnel, request.funnel) and result.as_of == as_of
  claim result.later_rows == later_rows and result.unassigned_rows == everyone.unassigned_rows
  claim result.warnings == old due
  claim result.counts(everyone)
  claim result.lists_detours(everyone, request)
  claim result.narrows() and result.adds_up() and result.ways_add_up()

  funnel = request.funnel
  journeys = request.journeys(everyone, as_of)
  started = journeys.map(journey => journey.progress)
  dropouts = journeys.filter_map(journey => journey.aftermath)
  last_step = funnel.steps.size - 1
  exits = List.filled_by(last_step, step => detours.exits_after(step, dropouts))
  prove every step, found in exits {
    are_detours(found, step, histories(journeys), request, as_of)
  } by {
    tallies_are_detours(found, step, journeys, request, as_of)
  }

  Report {
    funnel,
    as_of,
    overall: count_journeys(journeys, funnel, as_of),
    by_way: List.filled_by(funnel.steps.size, step => way_lines(journeys, funnel, as_of, step)),
    step_timings: List.filled_by(last_step, step => timing.between(started, step, step + 1)),
    total_timing: timing.between(started, 0, last_step),
    exits,
    by_week: break_down(journeys, funnel, as_of, cohort => cohort.week),
    by_source: break_down(journeys, funnel, as_of, cohort => cohort.source),
    by_cohort: break_down(journeys, funnel, as_of, cohort => cohort),
    never_started: everyone.actions.size - started.size,
    later_rows,
    unassigned_rows: everyone.unassigned_rows,
    warnings: due,
  }
}

fn Request.journeys(self, everyone: People, as_of: Moment) -> List<Journey> {
  claim every journey in result { journey.progress.describes(@funnel, journey.history, as_of) }
  claim every journey in result { @funnel.is_winner(journey.progress.attempt, journey.history) }
  claim every journey in result { journey.has_right_detours(self, as_of) }
  claim identical(histories(result), starters(everyone, @funnel))
  claim result.size == everyone.actions.values().count(history => @funnel.is_started(history))

  var journeys = List<Journey>()
  for _, history in everyone.actions {
    if @journey(history, as_of) is some(journey) { journeys.push(journey) }
  }

  journeys
}

fn Request.journey(self, actions: [Action], as_of: Moment) -> Journey? {
  claim (result is not none) == @funnel.is_started(actions)
  claim if result is some(journey) {
    identical(journey.history, actions) and journey.progress.describes(@funnel, actions, as_of)
  }

  claim if result is some(journey) { @funnel.is_winner(journey.progress.attempt, actions) }
  claim if result is some(journey) { journey.has_right_detours(self, as_of) }

  progress = try @funnel.progress(actions, as_of)
  proof detours.winner_decides(progress.attempt, @funnel, actions, as_of)
  cohort = @cohort_rules.cohort(actions, @funnel)
  aftermath = match progress.outcome {
    :dropped => some(detours.aftermath(@funnel, progress.attempt, actions, @ignored))
    :completed | :still_going => none
  }

  Journey { history: proof_only(actions), progress, cohort, aftermath }
}

// Only the claims read `as_of`.
fn count_journeys(journeys: [Journey], funnel: Funnel, as_of: Moment) -> List<StepCount> {
  proved require every journey in journeys {
    journey.progress.describes(funnel, journey.history, as_of)
  }

  claim tally.narrows(result) and result[0].reached == journeys.size
  claim tally.are_right(result, funnel, histories(journeys), as_of)
  claim every step, count in result {
    count.reached == journeys.count(journey => journey.progress.attempt.size > step)
  }

  tally.count_steps(journeys.map(journey => journey.progress), funnel.steps.size)
}

fn way_lines(journeys: [Journey], funnel: Funnel, as_of: Moment, step: Size) -> List<WayLine> {
  proved require step < funnel.steps.size
  proved require every journey in journeys {
    journey.progress.describes(funnel, journey.history, as_of)
      and funnel.is_winner(journey.progress.attempt, journey.history)
  }

  claim are_way_lines(result, journeys, funnel, as_of, step)
  claim if funnel.steps[step].ways.size == 1 {
    result.size == 0
  } else {
    result.size == funnel.steps[step].ways.size
      and reached_on(result, step)
        == journeys.count(journey => journey.progress.attempt.size > step)
  }

  way_count = funnel.steps[step].ways.size
  if way_count == 1 { return [] }
  var lines = List<WayLine>()
  for way in 0..way_count {
    invariant lines.size == way and are_way_lines(lines, journeys, funnel, as_of, step)
    invariant reached_on(lines, step) == took_before(journeys, step, way)

    proof one_more_way(journeys, step, way)
    members = journeys.filter(journey => journey.progress.took(step, way))
    takers = members.map(member => member.progress)
    counts = count_journeys(members, funnel, as_of)
    prove counts[step].reached == members.size
    lines.push(WayLine {
      counts,
      timing: if step == 0 { none } else { timing.between(takers, step - 1, step) },
    })
  }

  lines
}

fn break_down<K: Key + Copy>(
  journeys: [Journey],
  funnel: Funnel,
  as_of: Moment,
  key: fn(Cohort) -> K,
) -> Breakdown<K> {
  proved require every journey in journeys {
    journey.progress.describes(funnel, journey.history, as_of)
  }

  claim is_broken_down(result, journeys, funnel, as_of, key)
  claim every _, counts in result { tally.narrows(counts) }
  claim headcount(result) == journeys.size

  groups = journeys.group_by(journey => key(journey.cohort))
  proof sum_by_groups(journeys, journey => key(journey.cohort), groups, _ => 1)
  prove groups.entry_list().sum(group => group.value.size) == journeys.size
  var breakdown = Map<K, List<StepCount>>()
  for label, members in groups {
    invariant headcount(breakdown) + _rest.entry_list().sum(group => group.value.size)
      == journeys.size
    invariant every done, _ in breakdown { not _rest.has(done) }
    invariant every done, _ in groups { _rest.has(done) or breakdown.has(done) }
    invariant every done, counts in breakdown {
      tally.are_right(
        counts,
        funnel,
        histories(journeys.filter(journey => key(journey.cohort) == done)),
        as_of,
      )
    }

    breakdown[label] = count_journeys(members, funnel, as_of)
  }

  breakdown
}

// The file can't show what happened after it was exported, so time stops at its latest row. A row
// that's dated after `now` must be wrong, and mustn't run out everyone's time.
fn report_time(actions: [Action], requested: Moment?, now: Moment) -> Moment {
  if requested is some(as_of) {
    if as_of > now { fail Refusal.future_as_of }
    return as_of
  }

  actions.map(action => action.time).filter(moment => moment <= now).max() else fail Refusal.no_rows
}

// This many people did `step` in a way that's listed before `way`.
spec fn took_before(journeys: [Journey], step: Int, way: Int) -> Int {
  journeys.count(journey => journey.progress.attempt.get(step) is some(deed) and deed.way < way)
}

proof fn one_more_way(journeys: [Journey], step: Size, way: Size) {
  claim took_before(journeys, step, way + 1)
    == took_before(journeys, step, way)
      + journeys.filter(journey => journey.progress.took(step, way)).size
}

proof fn counts_agree(journeys: [Journey], step: Int, name: Text) {
  spec dropouts = journeys.filter_map(journey => journey.aftermath)
  claim dropouts.count(dropout => dropout.step == step and dropout.detours.has(name))
    == journeys.count(journey => journey.has_detour(step, name))

  if journeys.size > 0 { counts_agree(journeys[..journeys.size - 1], step, name) }
}

proof fn tallies_are_detours(
  exits: Exits,
  step: Int,
  journeys: [Journey],
  request: Request,
  as_of: Moment,
) {
  require every journey in journeys { journey.has_right_detours(request, as_of) }
  require exits.tallies(step, journeys.filter_map(journey => journey.aftermath))
  claim are_detours(exits, step, histories(journeys), request, as_of)

  prove every detour in exits.detours {
    detour.people == journeys.count(journey => journey.has_detour(step, detour.name))
  } by {
    counts_agree(journeys, step, detour.name)
  }

  prove every detour in exits.detours { not noise.is_ignored(detour.name, request.ignored) }
  prove every detour in exits.detours {
    detour.people == journeys.count(
      journey => detours.was_taken(detour.name, step, request.funnel, journey.history, as_of)
    )
  }
}

proof fn accounts_are_starters(everyone: People, rows: [Action], funnel: Funnel) {
  require everyone.are_owners_of(rows)
  claim every accounts: Set<Text> {
    if every account in accounts {
      any row in rows { row.account == account and funnel.steps[0].is_done_by(row) }
    } {
      starters(everyone, funnel).size >= accounts.size
    }
  } by {
    started = everyone.actions.entry_list().filter(entry => funnel.is_started(entry.value))
    prove started.size == starters(everyone, funnel).size
    ids = started.map(entry => entry.key)
    prove every account in accounts {
      everyone.actions.get(:account(account)) is some(history) and funnel.is_started(history)
    }

    prove every account in accounts { ids.has(:account(account)) }
    pigeonhole(accounts.keys(), account => PersonId.account(account), ids)
  }
}

proof fn starters_have_time(everyone: People, rows: [Action], funnel: Funnel, as_of: Moment) {
  require everyone.are_owners_of(rows)
  claim if every row in rows {
    not funnel.steps[0].is_done_by(row)
      or as_of.micros() - row.time.micros() <= funnel.limit.micros()
  } {
    every history in starters(everyone, funnel) { not funnel.has_run_out(history, as_of) }
  }
}

// Adding ways never lowers the number of people who reach any step.
pub proof fn more_ways_lose_nobody(before: Report, after: Report, everyone: People) {
  require before.counts(everyone) and after.counts(everyone) and after.funnel.widens(before.funnel)
  claim every step, count in before.overall { count.reached <= after.overall[step].reached } by {
    all = everyone.actions.values()
    prove every history in all {
      if before.funnel.reaches(history, step) { after.funnel.reaches(history, step) }
    } by {
      attempts.wider_reaches_as_far(before.funnel, after.funnel, history, step)
    }

    prove every history in all {
      if before.funnel.is_started(history) { after.funnel.is_started(history) }
    }

    prove count.reached == all.count(
      history => before.funnel.is_started(history) and before.funnel.reaches(history, step)
    )
    prove after.overall[step].reached == all.count(
      history => after.funnel.is_started(history) and after.funnel.reaches(history, step)
    )
  }
}

// Whatever else two requests ignore, a detour that the second doesn't ignore keeps its number.
pub proof fn ignoring_changes_no_other_detour(
  before: Report,
  after: Report,
  everyone: People,
  first: Request,
  second: Request,
) {
  require before.lists_detours(everyone, first) and after.lists_detours(everyone, second)
  require identical(first.funnel, second.funnel) and before.as_of == after.as_of
  claim every step, exits in before.exits {
    every detour in exits.detours {
      noise.is_ignored(detour.name, second.ignored) or after.exits[step].detours.has(detour)
    }
  }
}
