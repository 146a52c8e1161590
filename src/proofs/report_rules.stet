// The rules that `build` claims, and two that follow from them.
part of report

spec fn Report.every_table_narrows(self) -> Bool {
  tally.narrows(@overall)
    and (every _, counts in @by_week { tally.narrows(counts) })
    and (every _, counts in @by_source { tally.narrows(counts) })
    and every _, counts in @by_cohort { tally.narrows(counts) }
}

spec fn starters(everyone: People, funnel: Funnel) -> [List<Action>] {
  everyone.actions.values().filter(history => funnel.is_started(history))
}

spec fn histories(journeys: [Journey]) -> [List<Action>] {
  journeys.map(journey => journey.history)
}

// Everyone has a line, and each line has the right counts for the people with its key.
spec fn is_broken_down<K: Key + Copy>(
  breakdown: Breakdown<K>,
  journeys: [Journey],
  funnel: Funnel,
  as_of: Moment,
  key: fn(Cohort) -> K,
) -> Bool {
  (every journey in journeys { breakdown.has(key(journey.cohort)) })
    and every label, counts in breakdown {
      members = journeys.filter(journey => key(journey.cohort) == label)
      tally.are_exact_counts(counts, funnel, histories(members), as_of)
    }
}

// Each of these people is put in one cohort, which all three tables use. This doesn't say which.
spec fn Report.puts_each_in_one_cohort(self, members: [List<Action>]) -> Bool {
  any journeys: List<Journey> {
    identical(histories(journeys), members)
      and is_broken_down(@by_week, journeys, @funnel, @as_of, cohort => cohort.week)
      and is_broken_down(@by_source, journeys, @funnel, @as_of, cohort => cohort.source)
      and is_broken_down(@by_cohort, journeys, @funnel, @as_of, cohort => cohort)
  }
}

// Each way's line has the right counts for the people whose attempt did `step` that way.
spec fn are_way_lines(
  lines: [WayLine],
  journeys: [Journey],
  funnel: Funnel,
  as_of: Moment,
  step: Int,
) -> Bool {
  every way, line in lines {
    members = journeys.filter(journey => journey.progress.took(step, way))
    tally.are_exact_counts(line.counts, funnel, histories(members), as_of)
  }
}

// Each of these people is on the lines of the ways that their winning attempt used, and no others.
spec fn Report.puts_each_on_winning_ways(self, members: [List<Action>]) -> Bool {
  any journeys: List<Journey> {
    identical(histories(journeys), members)
      and (every journey in journeys {
        @funnel.is_winner(journey.progress.attempt, journey.history)
      })
      and every step, lines in @by_way { are_way_lines(lines, journeys, @funnel, @as_of, step) }
  }
}

// A step with several ways has a line for each, and they add up to the table of steps.
spec fn Report.ways_add_up(self) -> Bool {
  @by_way.size == @funnel.steps.size
    and @overall.size == @funnel.steps.size
    and every step, lines in @by_way {
      if @funnel.steps[step].ways.size == 1 {
        lines.size == 0
      } else {
        lines.size == @funnel.steps[step].ways.size
          and reached_on(lines, step) == @overall[step].reached
      }
    }
}

spec fn reached_on(lines: [WayLine], step: Int) -> Int {
  lines.sum(line => if 0 <= step < line.counts.size { line.counts[step].reached } else { 0 })
}

// Each of these people counts once: at the steps that they reached, or as never having started.
spec fn Report.counts_each_person_once(self, everyone: People) -> Bool {
  started = starters(everyone, @funnel)
  tally.are_exact_counts(@overall, @funnel, started, @as_of)
    and @puts_each_in_one_cohort(started)
    and @puts_each_on_winning_ways(started)
    and @overall[0].reached == started.size
    and @never_started == everyone.actions.size - started.size
}

// The report counts the people who own the rows up to its time. Every row is in one of their
// histories, or in one of the two numbers of rows that were left out.
spec fn Report.counts_each_row_and_person_once(self, actions: [Action]) -> Bool {
  rows = actions.filter(action => action.time <= @as_of)
  @later_rows == actions.count(action => action.time > @as_of)
    and @unassigned_rows == rows.count(row => not people.has_owner(row, rows))
    and any everyone: People {
      everyone.are_owners_of(rows)
        and @counts_each_person_once(everyone)
        and everyone.actions.values().sum(history => history.size) + @unassigned_rows + @later_rows
          == actions.size
    }
}

// Each detour that these people took is listed with the number who took it, unless it's ignored.
spec fn are_detours(
  exits: Exits,
  step: Int,
  members: [List<Action>],
  request: Request,
  as_of: Moment,
) -> Bool {
  (every detour in exits.detours {
    not noise.is_ignored(detour.name, request.ignored)
      and detour.people > 0
      and detour.people == members.count(
        history => detours.was_taken(detour.name, step, request.funnel, history, as_of)
      )
  })
    and every history in members {
      every name: Text {
        if detours.was_taken(name, step, request.funnel, history, as_of)
            and not noise.is_ignored(name, request.ignored) {
          any detour in exits.detours { detour.name == name }
        }
      }
    }
}

spec fn Report.lists_detours_of(self, everyone: People, request: Request) -> Bool {
  @exits.size == request.funnel.steps.size - 1 and every step, exits in @exits {
    are_detours(exits, step, starters(everyone, request.funnel), request, @as_of)
  }
}

spec fn Report.lists_the_detours_taken(self, actions: [Action], request: Request) -> Bool {
  any everyone: People {
    everyone.are_owners_of(actions.filter(action => action.time <= @as_of))
      and @lists_detours_of(everyone, request)
  }
}

spec fn headcount<K: Key>(breakdown: Breakdown<K>) -> Int {
  breakdown.values().sum(counts => if counts.size > 0 { counts[0].reached } else { 0 })
}

// The tables by week, by source and by both each start with as many people as the table of steps.
spec fn Report.breakdowns_add_up(self) -> Bool {
  headcount(@by_week) == @overall[0].reached
    and headcount(@by_source) == @overall[0].reached
    and headcount(@by_cohort) == @overall[0].reached
}

// Whatever devices they share, two accounts that did the first step are never shown as one person.
spec fn Report.merges_no_accounts(self, actions: [Action]) -> Bool {
  every accounts: Set<Text> {
    if every account in accounts {
      any action in actions {
        action.account == account and @funnel.steps[0].is_done_by(action) and action.time <= @as_of
      }
    } {
      @overall[0].reached >= accounts.size
    }
  }
}

// While even the file's earliest attempt has time left, no step shows a dropout.
spec fn Report.blames_nobody_early(self, actions: [Action]) -> Bool {
  if every action in actions {
    not @funnel.steps[0].is_done_by(action)
      or @as_of.micros() - action.time.micros() <= @funnel.limit.micros()
  } {
    every count in @overall { count.dropped == 0 }
  } else {
    true
  }
}

spec fn is_latest(moment: Moment, actions: [Action], now: Moment) -> Bool {
  (any action in actions { action.time == moment })
    and every action in actions { action.time <= moment or action.time > now }
}

spec fn Report.warns_when_due(self, actions: [Action], request: Request) -> Bool {
  rows = actions.filter(action => action.time <= @as_of)
  warnings.has_wrong_date_when_due(@warnings, rows, request, @as_of)
    and warnings.has_signed_out_ids_when_due(@warnings, rows)
}

// Adding ways never lowers the number of people who reach any step.
pub proof fn more_ways_lose_nobody(before: Report, after: Report, everyone: People) {
  require before.counts_each_person_once(everyone)
    and after.counts_each_person_once(everyone)
    and after.funnel.widens(before.funnel)
  claim every step, count in before.overall { count.reached <= after.overall[step].reached } by {
    all = everyone.actions.values()
    prove every history in all {
      if before.funnel.reaches(history, step) { after.funnel.reaches(history, step) }
    } by {
      attempts.wider_reaches_as_far(before.funnel, after.funnel, history, step)
    }

    prove every history in all {
      if before.funnel.is_started(history) { after.funnel.is_started(history) }
    }

    prove count.reached == all.count(
      history => before.funnel.is_started(history) and before.funnel.reaches(history, step)
    )
    prove after.overall[step].reached == all.count(
      history => after.funnel.is_started(history) and after.funnel.reaches(history, step)
    )
  }
}

// Whatever else two requests ignore, a detour that the second doesn't ignore keeps its number.
pub proof fn ignoring_changes_no_other_detour(
  before: Report,
  after: Report,
  everyone: People,
  first: Request,
  second: Request,
) {
  require before.lists_detours_of(everyone, first) and after.lists_detours_of(everyone, second)
  require identical(first.funnel, second.funnel) and before.as_of == after.as_of
  claim every step, exits in before.exits {
    every detour in exits.detours {
      noise.is_ignored(detour.name, second.ignored) or after.exits[step].detours.has(detour)
    }
  }
}
