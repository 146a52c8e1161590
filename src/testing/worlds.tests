// Draws random histories, each with the options for a report on it. Time is in days.
import random
import tzdata
import zone
import ./helpers { hour }

// An empty text stands for a missing value.
pub data Row { day: Int, name: Text, account: Text, device: Text, source: Text }

pub data World {
  rows: List<Row>,
  steps: List<Text>,
  ors: List<(Text, Text)> = [],  // Each is a step, and another action that does it.
  ignored: List<Text> = [],
  limit: Int,
  today: Int,
  as_of: Int?,
  signup: Text,
  zone_name: Text,
  hour_of_day: Int,  // Everything happens at this hour, in UTC.
}

fn pick(edit rng: random.Rng, choices: Str) -> Text {
  choices.split(',').list()[rng.below(choices.count(",") + 1)]
}

// There are few days and names, so that ties, shared devices and repeated steps are common.
pub fn random_world(edit rng: random.Rng) -> World {
  var rows = List<Row>(), steps = List<Text>()
  for _ in 0..rng.below(50) {
    rows.push(Row {
      day: rng.below(16),
      name: pick(edit rng, "a,a,b,b,c,x,"),
      account: pick(edit rng, "ann,bob,cat,,"),
      device: pick(edit rng, "d1,d2,d3,d4,d5,ann,"),
      source: pick(edit rng, "ads,blog,(unknown),,,,"),
    })
  }

  for _ in 0..=rng.below(4) { steps.push(pick(edit rng, "a,b,c")) }
  World {
    rows,
    steps,
    limit: 1 + rng.below(6),
    today: 10 + rng.below(10),
    as_of: if rng.below(2) == 0 { 6 + rng.below(14) } else { none },
    signup: pick(edit rng, "a,b,x,,,"),
    zone_name: pick(edit rng, "UTC,Asia/Tokyo,America/New_York"),
    hour_of_day: rng.below(24),
  }
}

pub fn random_world_with_ways(edit rng: random.Rng) -> World {
  var world = random_world(edit rng)
  for _ in 0..=rng.below(4) {
    world.ors.push((pick(edit rng, world.steps.join(",")), pick(edit rng, "a,b,c,x")))
  }

  world
}

// The patterns may cover steps, ways and the signup action, as well as names that are only detours.
pub fn noisy_world(edit rng: random.Rng) -> World {
  var world = random_world_with_ways(edit rng)
  for edit row in world.rows {
    if rng.below(3) == 0 { row.name = pick(edit rng, "ax,x,xy,X,x*,x*y") }
  }

  for _ in 0..=rng.below(3) {
    world.ignored.push(pick(edit rng, "a,b,c,x,xy,X,x*y,a*,x*,xy*,x**,*x,*,z,z*"))
  }

  world
}

// Nearly everything happens at one instant, so that the steps compete for the same actions.
pub fn crowded_world(edit rng: random.Rng) -> World {
  var world = random_world(edit rng)
  world.steps = List.filled_by(3 + rng.below(4), _ => pick(edit rng, "a,b,c,d,e,f,g,h"))
  for _ in 0..world.steps.size * 3 {
    world.ors.push((pick(edit rng, world.steps.join(",")), pick(edit rng, "a,b,c,d,x")))
  }

  for edit row in world.rows {
    row.day = [0, 1, 1, 1, 1, 2][rng.below(6)]
    row.name = pick(edit rng, "a,b,c,d,x")
  }

  world
}

pub fn World.moment(self, day: Int) -> Moment { hour(day * 24 + @hour_of_day) }

pub fn World.local_zone(self) -> zone.Zone { tzdata.load(@zone_name) else panic("that's a zone") }
