import ../activity { Action }
import ../attempts { Attempt, Deed, Funnel }

// The time that's `hours` into Monday, 2 March 2026, in UTC.
pub fn hour(hours: Int) -> Moment { Moment.from_seconds(1_772_409_600) + 1h * hours }

// Reads `ways` such as "a=x b=y" as the action x doing step a too, and y doing b.
pub fn ten_hour_funnel(steps: Str, ways: Str = "") -> Funnel {
  var funnel = Funnel(steps.words().map(step => "{step}"), 10h)
  for way in ways.words() { funnel.add_way(way[..1], way[2..]) }
  funnel
}

pub fn attempt_at(hours: [Int]) -> Attempt { hours.map(at => Deed { time: hour(at), way: 0 }) }

// Reads "a0 b3" as action a at hour 0, and action b at hour 3.
pub fn history(text: Str) -> List<Action> {
  text.words().map(word => {
    Action { name: word[..1], time: hour(word[1..].to_int() else panic("an hour follows")) }
  })
}
