// Writes numbers for people to read.

// Rounding never turns "a few" into 0% or "nearly all" into 100%.
pub fn percent(part: Int, whole: Int) -> Text {
  if whole == 0 { return "-" }
  rounded = (part * 200 + whole) / (whole * 2)
  if rounded == 0 and part > 0 { return "<1%" }
  if rounded == 100 and part < whole { return ">99%" }
  "{rounded}%"
}

pub fn people(count: Int) -> Text { counted(count, "person", "people") }

pub fn rows(count: Int) -> Text { counted(count, "row", "rows") }

fn counted(count: Int, singular: Str, plural: Str) -> Text {
  "{count.with_commas()} {if count == 1 { singular } else { plural }}"
}

const units: [(Str, Duration); 4] = [("d", 24h), ("h", 1h), ("m", 1m), ("s", 1s)]

// Gives the two largest units and drops the rest, as in "2d 3h".
pub fn rough_duration(length: Duration) -> Text {
  largest = units.find_where(unit => length >= unit.1) else return duration(length)
  duration(length.round_down(units[min(largest + 1, units.size - 1)].1))
}

// Gives every unit down to whole seconds, as in "2d 3h 5s".
pub fn duration(length: Duration) -> Text {
  var parts = List<Text>(), rest = length
  for (name, unit) in units {
    count = rest / unit
    if count > 0 { parts.push("{count}{name}") }
    rest -= unit * count
  }

  if parts.is_empty() { "<1s" } else { parts.join(" ") }
}

expect percent(1, 3) == "33%" and percent(2, 3) == "67%" and percent(1, 8) == "13%"
expect percent(0, 5) == "0%" and percent(5, 5) == "100%" and percent(0, 0) == "-"
expect percent(1, 1000) == "<1%" and percent(999, 1000) == ">99%"
expect people(1) == "1 person" and people(1200) == "1,200 people"
expect duration(168h) == "7d" and duration(51h + 5s) == "2d 3h 5s"
expect rough_duration(0s) == "<1s" and rough_duration(59.9s) == "59s"
expect rough_duration(51h + 59m) == "2d 3h" and rough_duration(24h + 5m) == "1d"
