// The terms and lemmas that show that the search finds the winning attempt.
part of search

spec fn is_in_order(deeds: [Deed]) -> Bool {
  every later, deed in deeds {
    every earlier in 0..later { deeds[earlier].time <= deed.time }
  }
}

spec fn lists_chances(chances: [Deed], step: Step, actions: [Action]) -> Bool {
  is_in_order(chances) and every deed: Deed { chances.has(deed) == step.was_done(deed, actions) }
}

spec fn Search.was_done(self, step: Int, deed: Deed) -> Bool {
  0 <= step < @funnel.steps.size and @funnel.steps[step].was_done(deed, @actions)
}

spec fn Search.is_valid(self, attempt: [Deed]) -> Bool { @funnel.is_valid(attempt, @actions) }

spec fn Search.is_furthest(self, attempt: [Deed]) -> Bool {
  every other: List<Deed> {
    if @is_valid(other) { other.size <= attempt.size }
  }
}

spec fn Search.is_earliest(self, attempt: [Deed]) -> Bool {
  every other: List<Deed> {
    if @is_valid(other) and other.size == attempt.size { attempts.is_never_later(attempt, other) }
  }
}

spec fn Search.has_earliest_ways(self, attempt: [Deed], step_count: Int) -> Bool {
  every other: List<Deed> {
    if @is_valid(other) and attempts.are_tied(attempt, other) {
      every step, deed in attempt {
        if step < step_count and attempts.agree_before(step, attempt, other) {
          deed.way <= other[step].way
        }
      }
    }
  }
}

// `longer` begins with all the times of `attempt`, and with its first `kept` ways.
spec fn continues(longer: [Deed], attempt: [Deed], kept: Int) -> Bool {
  longer.size >= attempt.size
    and (every step, deed in attempt { longer[step].time == deed.time })
    and attempts.agree_before(kept, longer, attempt)
}

// `other` is valid, begins with the same `kept` deeds as `attempt`, and does none of its steps
// sooner.
spec fn Search.trails(self, other: [Deed], attempt: [Deed], kept: Int) -> Bool {
  @is_valid(other)
    and attempts.agree_before(kept, attempt, other)
    and attempts.is_never_later(attempt, other)
}

spec fn Search.action_of(self, step: Int, deed: Deed) -> Text {
  if 0 <= step < @funnel.steps.size and deed.way < @funnel.steps[step].ways.size {
    @funnel.steps[step].ways[deed.way]
  } else {
    ""
  }
}

// The step `held` uses the action that `deed` needs to do `step`, at the same instant.
spec fn Search.holds(self, attempt: [Deed], held: Int, step: Int, deed: Deed) -> Bool {
  0 <= held < attempt.size
    and attempt[held].time == deed.time
    and @action_of(held, attempt[held]) == @action_of(step, deed)
}

spec fn Search.is_free(self, attempt: [Deed], step: Int, deed: Deed) -> Bool {
  every held in 0..attempt.size { not @holds(attempt, held, step, deed) }
}

// The action that `deed` needs is held by a step that must be kept, or has been tried.
spec fn Search.is_blocked(
  self,
  attempt: [Deed],
  step: Int,
  deed: Deed,
  kept: Int,
  tried: [Size],
) -> Bool {
  any held: Size {
    @holds(attempt, held, step, deed) and (held < kept or tried.has(held))
  }
}

spec fn Search.is_stuck(
  self,
  attempt: [Deed],
  step: Int,
  time: Moment,
  kept: Int,
  tried: [Size],
) -> Bool {
  every deed: Deed {
    if @was_done(step, deed) and deed.time == time { @is_blocked(attempt, step, deed, kept, tried) }
  }
}

// Each step that was tried has nowhere to move, apart from those that are `pending`.
spec fn Search.are_dead_ends(
  self,
  attempt: [Deed],
  kept: Int,
  tried: [Size],
  pending: [Size],
) -> Bool {
  every step in tried {
    pending.has(step)
      or (kept <= step < attempt.size and @is_stuck(attempt, step, attempt[step].time, kept, tried))
  }
}

// If the next step is stuck, then it and the tried steps have one action too few between them. So
// no other choice of ways could do it at that instant either.
proof fn too_few_actions(
  search: Search,
  attempt: [Deed],
  other: [Deed],
  kept: Size,
  tried: [Size],
) {
  require search.is_valid(attempt) and attempt.size > 0 and kept <= attempt.size
  require search.are_dead_ends(attempt, kept, tried, [])
  require every held in tried { attempt[held].time == attempt[attempt.size - 1].time }
  require search.trails(other, attempt, kept) and other.size > attempt.size
  claim not search.is_stuck(attempt, attempt.size, other[attempt.size].time, kept, tried)

  next = attempt.size
  time = other[next].time
  if search.is_stuck(attempt, next, time, kept, tried) {
    prove search.is_blocked(attempt, next, other[next], kept, tried)
    prove time == attempt[next - 1].time
    steps = range_list(0, next).filter(step => tried.any(held => held == step))
    held_actions = steps.map(step => search.action_of(step, attempt[step]))
    prove every step in tried { other[step].time == time }
    prove every step in tried { steps.has(step) }
    prove every step in tried { held_actions.has(search.action_of(step, attempt[step])) }
    needy = steps + [next]
    prove every step in needy { kept <= step <= next and other[step].time == time }
    prove every step in needy { search.is_blocked(attempt, step, other[step], kept, tried) }
    prove needy.all_distinct(step => step)
    pigeonhole(needy, step => search.action_of(step, other[step]), held_actions)
  }
}

proof fn no_rival_is_stuck(search: Search, attempt: [Deed], kept: Size, tried: [Size]) {
  require search.is_valid(attempt) and attempt.size > 0 and kept <= attempt.size
  require search.are_dead_ends(attempt, kept, tried, [])
  require every held in tried { attempt[held].time == attempt[attempt.size - 1].time }
  claim every other: List<Deed> {
    if search.trails(other, attempt, kept) and other.size > attempt.size {
      not search.is_stuck(attempt, attempt.size, other[attempt.size].time, kept, tried)
    }
  } by {
    too_few_actions(search, attempt, other, kept, tried)
  }
}
