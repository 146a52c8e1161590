// Sums up how long people took. Averages would be swamped by the few who come back days later.
import ./attempts { Progress }

pub data Timing { median: Duration, ninetieth_percentile: Duration }

// Covers the people who reached the step `to`, and is none if nobody did.
pub fn between(people: [Progress], from: Size, to: Size) -> Timing? {
  require from <= to

  var waits =
    people.filter_map(person => (try person.attempt.get(to)).time - person.attempt[from].time)
  if waits.is_empty() { return none }
  waits.sort()
  Timing {
    median: (waits[(waits.size - 1) / 2] + waits[waits.size / 2]) / 2,
    ninetieth_percentile: waits[(waits.size * 9).ceil_div(10) - 1],
  }
}
