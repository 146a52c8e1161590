// A mistyped step looks just like one where everybody gives up, so it needs a warning.
import ./activity { Action }
import ./noise

const max_suggestions = 10

// Returns none if the file has every one of the `wanted` actions, and each of the `ignored`
// patterns covers some action.
pub fn warning(wanted: [Text], ignored: [Text], actions: [Action]) -> Text? {
  var rows_by_name = Map<Text, Int>()
  for action in actions {
    if not action.name.is_empty() { rows_by_name.increment(action.name) }
  }

  unused = ignored.filter(pattern => not rows_by_name.any((name, _) => noise.covers(pattern, name)))
  missing = Set.of(wanted.filter(name => not rows_by_name.has(name)) + unused).keys()
  if missing.is_empty() { return none }
  problem = "the file has no action called {quoted(missing).join(" or ")}"
  if rows_by_name.is_empty() { return problem }
  commonest = rows_by_name.map((name, rows) => (-rows, name)).sorted().map(entry => entry.1)
  "{problem}. Its commonest are {quoted(commonest.first_items(max_suggestions)).join(", ")}"
}

fn quoted(names: [Text]) -> List<Text> { names.map(name => "\"{name}\"") }
