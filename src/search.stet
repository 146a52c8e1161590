// Finds one person's furthest attempt, over every choice of times and ways.
import ./activity { Action }
import ./attempts { Attempt, Deed, Funnel, Step }

part proofs/search

// `chances` has all the deeds that could do each step, in order of time. Only claims read
// `actions`.
type Search { funnel: read Funnel, actions: [Action], chances: List<List<Deed>> }
  claim @chances.size == @funnel.steps.size
  claim every step, deeds in @chances { lists_chances(deeds, @funnel.steps[step], @actions) }

// Each time that the person did the first step starts an attempt. The earliest wins a tie.
pub fn furthest_attempt(funnel: Funnel, actions: [Action]) -> Attempt? {
  claim (result is not none) == funnel.is_started(actions)
  claim if result is some(best) { funnel.is_winner(best, actions) }

  search = Search { funnel, actions, chances: funnel.steps.map(step => chances_for(step, actions)) }
  var best = List<Deed>()
  for index, start in search.chances[0] {
    invariant search.is_valid(best) and (best.size > 0) == (index > 0)
    invariant every other: List<Deed> {
      if other.size > 0 and search.is_valid(other) and search.chances[0][..index].has(other[0]) {
        other.size <= best.size
      }
    }

    // An attempt that starts later never does a step sooner.
    invariant search.is_earliest(best)

    attempt = search.extended([start], kept: 0)
    if attempt.size > best.size { best = attempt }
  }

  Attempt.of(search.with_earliest_ways(best))
}

// Keeps the attempt's times, and gives each step in turn the first way that still allows them.
fn Search.with_earliest_ways(self, take attempt: List<Deed>) -> List<Deed> {
  proved require @is_valid(attempt) and @is_furthest(attempt) and @is_earliest(attempt)
  claim @is_valid(result) and attempts.are_tied(result, old attempt)
  claim @has_earliest_ways(result, result.size)

  for step in 0..attempt.size {
    // The times never change.
    invariant @is_valid(attempt) and attempts.are_tied(attempt, old attempt)
    invariant @has_earliest_ways(attempt, step)  // The steps before this one are settled.

    chances = @chances_at(step, attempt[step].time)
    for index, deed in chances {
      invariant @is_valid(attempt) and attempts.are_tied(attempt, old attempt)
      invariant @has_earliest_ways(attempt, step)
      invariant every other: List<Deed> {
        if @is_valid(other)
            and attempts.are_tied(attempt, other)
            and attempts.agree_before(step, attempt, other)
            and chances[..index].has(other[step]) {
          attempt[step].way <= other[step].way
        }
      }

      if deed.way >= attempt[step].way or @holder(attempt[..step], step, deed) is not none {
        continue
      }

      rival = @extended(attempt[..step] + [deed], kept: step + 1)
      if have_same_times(rival, attempt) { attempt = rival }
    }
  }

  attempt
}

fn have_same_times(a: [Deed], b: [Deed]) -> Bool {
  a.size == b.size and every step, deed in a { deed.time == b[step].time }
}

fn chances_for(step: Step, actions: [Action]) -> List<Deed> {
  claim lists_chances(result, step, actions)
  claim result.is_empty() == every action in actions { not step.is_done_by(action) }

  var deeds = List<Deed>()
  for way, name in step.ways {
    invariant every deed: Deed {
      deeds.has(deed) == (deed.way < way and step.was_done(deed, actions))
    }

    for index, action in actions {
      invariant every deed: Deed {
        deeds.has(deed)
          == ((deed.way < way and step.was_done(deed, actions))
            or (deed.way == way and step.was_done(deed, actions[..index])))
      }

      if action.name == name { deeds.push(Deed { time: action.time, way }) }
    }
  }

  prove every action in actions {
    if step.ways.find(action.name) is some(way) { deeds.has(Deed { time: action.time, way }) }
  }

  deeds.sort_by(deed => deed.time)
  deeds.dedup()  // Otherwise each attempt could try every copy of a repeated row.
  deeds
}

// Taking each step at its first chance leaves the most time for the rest. The first `kept` deeds
// keep their ways.
fn Search.extended(self, take attempt: List<Deed>, kept: Size) -> List<Deed> {
  proved require @is_valid(attempt) and attempt.size > 0 and kept <= attempt.size
  claim @is_valid(result) and continues(result, old attempt, kept)
  claim every other: List<Deed> {
    if @trails(other, old attempt, kept) {
      @trails(other, result, kept) and (other.size <= result.size or other[0].time > result[0].time)
    }
  }

  while attempt.size < @funnel.steps.size {
    // The attempt stays valid as it grows, and keeps its first `kept` deeds.
    invariant @is_valid(attempt) and continues(attempt, old attempt, kept)

    // No other attempt overtakes this one.
    invariant every other: List<Deed> {
      if @trails(other, old attempt, kept) { @trails(other, attempt, kept) }
    }

    if not @advance(edit attempt, kept) { break }
  }

  attempt
}

// Adds the next step at its first chance, and returns false if it has none.
fn Search.advance(self, edit attempt: List<Deed>, kept: Size) -> Bool {
  proved require @is_valid(attempt)
    and 0 < attempt.size < @funnel.steps.size
    and kept <= attempt.size
  claim @is_valid(attempt) and continues(attempt, old attempt, kept)
  claim every other: List<Deed> {
    if @trails(other, old attempt, kept) {
      @trails(other, attempt, kept)
        and (result or other.size <= attempt.size or other[0].time > attempt[0].time)
    }
  }

  step = attempt.size
  first = @chances[step].partition_point(deed => not @can_follow(attempt, deed.time))
  chances = @chances[step][first..]
  prove is_in_order(chances)
  prove every deed: Deed {
    chances.has(deed) == (@was_done(step, deed) and @can_follow(attempt, deed.time))
  }

  prove every other: List<Deed> {
    if @trails(other, attempt, kept) and other.size > step {
      @can_follow(attempt, other[step].time) and chances.has(other[step])
    }
  }

  var tried = List<Size>()
  for index, deed in chances {
    invariant identical(attempt, old attempt) and @are_dead_ends(attempt, kept, tried, [])
    invariant every done in 0..index { @is_blocked(attempt, step, chances[done], kept, tried) }
    invariant every held in tried { attempt[held].time == attempt[step - 1].time }

    proof no_rival_is_stuck(self, attempt, kept, tried)
    if deed.time - attempt[0].time > @funnel.limit { return false }
    if @make_room(edit attempt, step, deed, kept, edit tried) {
      attempt.push(deed)
      return true
    }
  }

  proof no_rival_is_stuck(self, attempt, kept, tried)
  false
}

// Clocks are coarse, so different steps may share an instant. But a step that's listed twice has to
// happen at two different times.
fn Search.can_follow(self, attempt: [Deed], time: Moment) -> Bool {
  next_name = @funnel.steps[attempt.size].name
  every step, earlier in attempt {
    if @funnel.steps[step].name == next_name { earlier.time < time } else { earlier.time <= time }
  }
}

// Frees the action that `deed` needs to do `step`, by moving the step that holds it to another way
// at the same instant, which may move others in turn. This is the augmenting path of bipartite
// matching. No step is tried twice, where trying every choice of ways would take exponential time.
fn Search.make_room(
  self,
  edit attempt: List<Deed>,
  step: Size,
  deed: Deed,
  kept: Size,
  edit tried: List<Size>,
) -> Bool {
  proved require @is_valid(attempt) and @was_done(step, deed)
  claim @is_valid(attempt) and attempts.are_tied(attempt, old attempt)
  claim every held in 0..attempt.size {
    if held < kept or (old tried).has(held) { attempt[held] == (old attempt)[held] }
  }

  claim every held in old tried { tried.has(held) }
  claim if result { @is_free(attempt, step, deed) }
  claim if not result {
    identical(attempt, old attempt)
      and @is_blocked(attempt, step, deed, kept, tried)
      and @are_dead_ends(attempt, kept, tried, old tried)
      and every held in tried { (old tried).has(held) or attempt[held].time == deed.time }
  }

  holder = @holder(attempt, step, deed) else return true
  if holder < kept or tried.has(holder) { return false }
  tried.push(holder)
  others = @chances_at(holder, deed.time)
  for index, other in others {
    invariant identical(attempt, old attempt) and tried.has(holder)
    invariant every done in 0..index { @is_blocked(attempt, holder, others[done], kept, tried) }
    invariant @are_dead_ends(attempt, kept, tried, old tried + [holder])
    invariant every held in tried { (old tried).has(held) or attempt[held].time == deed.time }

    if @make_room(edit attempt, holder, other, kept, edit tried) {
      attempt[holder] = other
      return true
    }
  }

  false
}

// Finds the step of the attempt that uses the same action at the same instant as `deed` would.
fn Search.holder(self, attempt: [Deed], step: Size, deed: Deed) -> Size? {
  claim if result is some(held) {
    @holds(attempt, held, step, deed)
  } else {
    @is_free(attempt, step, deed)
  }

  action = @funnel.steps[step].ways[deed.way]
  for other, held in attempt {
    if held.time == deed.time and @funnel.steps[other].ways[held.way] == action { return other }
  }

  none
}

fn Search.chances_at(self, step: Size, time: Moment) -> [Deed] {
  claim every deed: Deed {
    result.has(deed) == (@was_done(step, deed) and deed.time == time)
  }

  chances = @chances[step]
  first = chances.partition_point(deed => deed.time < time)
  chances[first..chances.partition_point(deed => deed.time <= time)]
}
