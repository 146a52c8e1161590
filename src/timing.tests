import ./testing/helpers { attempt_at }

fn at_hours(hours: [Int]) -> Progress { Progress { attempt: attempt_at(hours), outcome: :dropped } }

fn timing_of(waits: [Int]) -> Timing? { between(waits.map(wait => at_hours([0, wait])), 0, 1) }

test "the median is the middle wait, or halfway between the middle two" {
  expect timing_of([4])?.median == 4h
  expect timing_of([50, 1, 2])?.median == 2h
  expect timing_of([50, 1, 2, 3])?.median == 2.5h
}

test "the 90th percentile is the shortest wait that covers nine in ten" {
  expect timing_of([4])?.ninetieth_percentile == 4h
  expect timing_of([10, 9, 8, 7, 6, 5, 4, 3, 2, 1])?.ninetieth_percentile == 9h
  expect timing_of([11, 10, 9, 8, 7, 6, 5, 4, 3, 2, 1])?.ninetieth_percentile == 10h
}

test "only those who got there are timed" {
  people = [at_hours([0]), at_hours([0, 1]), at_hours([2, 5, 9])]
  expect between(people, 1, 2)?.median == 4h
  expect between(people, 0, 2)?.median == 7h
  expect between(people, 2, 3) is none
}
