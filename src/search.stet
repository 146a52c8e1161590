// Finds one person's furthest attempt, over every choice of times and ways.
import ./activity { Action }
import ./attempts { Attempt, Deed, Funnel, Step }

// `chances` has all the deeds that could do each step, in order of time.
data Search { funnel: read Funnel, chances: List<List<Deed>> }

// Each time that the person did the first step starts an attempt. The earliest wins a tie.
pub fn furthest_attempt(funnel: Funnel, actions: [Action]) -> Attempt? {
  claim (result is not none) == funnel.is_started(actions)
  claim if result is some(best) {
    funnel.is_valid(best, actions) and every other: List<Deed> {
      if funnel.is_valid(other, actions) { other.size <= best.size }
    }
  }

  search = Search { funnel, chances: funnel.steps.map(step => chances_for(step, actions)) }
  var best = List<Deed>()
  for start in search.chances[0] {
    attempt = search.extended([start], kept: 0)
    if attempt.size > best.size { best = attempt }
  }

  Attempt.of(search.with_earliest_ways(best))
}

// Keeps the attempt's times, and gives each step in turn the first way that still allows them.
fn Search.with_earliest_ways(self, take attempt: List<Deed>) -> List<Deed> {
  for step in 0..attempt.size {
    for deed in @chances_at(step, attempt[step].time) {
      if deed.way >= attempt[step].way or @holder(attempt[..step], step, deed) is not none {
        continue
      }

      rival = @extended(attempt[..step] + [deed], kept: step + 1)
      if have_same_times(rival, attempt) { attempt = rival }
    }
  }

  attempt
}

fn have_same_times(a: [Deed], b: [Deed]) -> Bool {
  a.size == b.size and every step, deed in a { deed.time == b[step].time }
}

spec fn lists_chances(chances: [Deed], step: Step, actions: [Action]) -> Bool {
  (every later, deed in chances {
    every earlier in 0..later { chances[earlier].time <= deed.time }
  }) and every deed: Deed { chances.has(deed) == step.was_done(deed, actions) }
}

fn chances_for(step: Step, actions: [Action]) -> List<Deed> {
  claim lists_chances(result, step, actions)

  var deeds = List<Deed>()
  for way, name in step.ways {
    for action in actions {
      if action.name == name { deeds.push(Deed { time: action.time, way }) }
    }
  }

  deeds.sort_by(deed => deed.time)
  deeds.dedup()  // Otherwise each attempt could try every copy of a repeated row.
  deeds
}

// Taking each step at its first chance leaves the most time for the rest. The first `kept` deeds
// keep their ways.
fn Search.extended(self, take attempt: List<Deed>, kept: Size) -> List<Deed> {
  while attempt.size < @funnel.steps.size {
    if not @advance(edit attempt, kept) { break }
  }

  attempt
}

// Adds the next step at its first chance, and returns false if it has none.
fn Search.advance(self, edit attempt: List<Deed>, kept: Size) -> Bool {
  step = attempt.size
  chances = @chances[step]
  var tried = List<Size>()
  for deed in chances[chances.partition_point(deed => not @can_follow(attempt, deed.time))..] {
    if deed.time - attempt[0].time > @funnel.limit { break }
    if @make_room(edit attempt, step, deed, kept, edit tried) {
      attempt.push(deed)
      return true
    }
  }

  false
}

// Clocks are coarse, so different steps may share an instant. But a step that's listed twice has to
// happen at two different times.
fn Search.can_follow(self, attempt: [Deed], time: Moment) -> Bool {
  next_name = @funnel.steps[attempt.size].name
  every step, earlier in attempt {
    if @funnel.steps[step].name == next_name { earlier.time < time } else { earlier.time <= time }
  }
}

// Frees the action that `deed` needs to do `step`, by moving the step that holds it to another way
// at the same instant, which may move others in turn. This is the augmenting path of bipartite
// matching. No step is tried twice, where trying every choice of ways would take exponential time.
fn Search.make_room(
  self,
  edit attempt: List<Deed>,
  step: Size,
  deed: Deed,
  kept: Size,
  edit tried: List<Size>,
) -> Bool {
  holder = @holder(attempt, step, deed) else return true
  if holder < kept or tried.has(holder) { return false }
  tried.push(holder)
  for other in @chances_at(holder, deed.time) {
    if @make_room(edit attempt, holder, other, kept, edit tried) {
      attempt[holder] = other
      return true
    }
  }

  false
}

// Finds the step of the attempt that uses the same action at the same instant as `deed` would.
fn Search.holder(self, attempt: [Deed], step: Size, deed: Deed) -> Size? {
  action = @funnel.steps[step].ways[deed.way]
  for other, held in attempt {
    if held.time == deed.time and @funnel.steps[other].ways[held.way] == action { return other }
  }

  none
}

fn Search.chances_at(self, step: Size, time: Moment) -> [Deed] {
  chances = @chances[step]
  first = chances.partition_point(deed => deed.time < time)
  chances[first..chances.partition_point(deed => deed.time <= time)]
}
