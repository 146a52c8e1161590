// The terms and lemmas that show that the report keeps its rules.
part of report

spec fn Journey.has_detour(self, step: Int, name: Str) -> Bool {
  @aftermath is some(found) and found.step == step and found.detours.has(name)
}

// The journey has just the detours that the person took, less those that are ignored.
spec fn Journey.holds_own_detours(self, request: Request, as_of: Moment) -> Bool {
  every step: Int {
    every name: Text {
      @has_detour(step, name)
        == (detours.was_taken(name, step, request.funnel, @history, as_of)
          and not noise.is_ignored(name, request.ignored))
    }
  }
}

// This many people did `step` in a way that's listed before `way`.
spec fn took_before(journeys: [Journey], step: Int, way: Int) -> Int {
  journeys.count(journey => journey.progress.attempt.get(step) is some(deed) and deed.way < way)
}

proof fn one_more_way(journeys: [Journey], step: Size, way: Size) {
  claim took_before(journeys, step, way + 1)
    == took_before(journeys, step, way)
      + journeys.filter(journey => journey.progress.took(step, way)).size
}

proof fn dropouts_match_journeys(journeys: [Journey], step: Int, name: Text) {
  spec dropouts = journeys.filter_map(journey => journey.aftermath)
  claim dropouts.count(dropout => dropout.step == step and dropout.detours.has(name))
    == journeys.count(journey => journey.has_detour(step, name))

  if journeys.size > 0 {
    dropouts_match_journeys(journeys[..journeys.size - 1], step, name)
  }
}

proof fn tallies_are_detours(
  exits: Exits,
  step: Int,
  journeys: [Journey],
  request: Request,
  as_of: Moment,
) {
  require every journey in journeys { journey.holds_own_detours(request, as_of) }
  require exits.tallies(step, journeys.filter_map(journey => journey.aftermath))
  claim are_detours(exits, step, histories(journeys), request, as_of)

  prove every detour in exits.detours {
    detour.people == journeys.count(journey => journey.has_detour(step, detour.name))
  } by {
    dropouts_match_journeys(journeys, step, detour.name)
  }

  prove every detour in exits.detours { not noise.is_ignored(detour.name, request.ignored) }
  prove every detour in exits.detours {
    detour.people == journeys.count(
      journey => detours.was_taken(detour.name, step, request.funnel, journey.history, as_of)
    )
  }
}

proof fn accounts_are_starters(everyone: People, rows: [Action], funnel: Funnel) {
  require everyone.are_owners_of(rows)
  claim every accounts: Set<Text> {
    if every account in accounts {
      any row in rows { row.account == account and funnel.steps[0].is_done_by(row) }
    } {
      starters(everyone, funnel).size >= accounts.size
    }
  } by {
    started = everyone.actions.entry_list().filter(entry => funnel.is_started(entry.value))
    prove started.size == starters(everyone, funnel).size
    ids = started.map(entry => entry.key)
    prove every account in accounts {
      everyone.actions.get(:account(account)) is some(history) and funnel.is_started(history)
    }

    prove every account in accounts { ids.has(:account(account)) }
    pigeonhole(accounts.keys(), account => PersonId.account(account), ids)
  }
}

proof fn starters_have_time(everyone: People, rows: [Action], funnel: Funnel, as_of: Moment) {
  require everyone.are_owners_of(rows)
  claim if every row in rows {
    not funnel.steps[0].is_done_by(row)
      or as_of.micros() - row.time.micros() <= funnel.limit.micros()
  } {
    every history in starters(everyone, funnel) { not funnel.has_run_out(history, as_of) }
  }
}
