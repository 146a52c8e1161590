// Reads a file that has a JSON object on each line.
import json
import ../activity { Action }
import ./cells
import ./json_keys { MemberFinder, Place }
import ./layout { ByField, Field, Layout, by_field, line_error, unclear_account }

// Lines may differ in their members, so a column is only missing if no line has it.
pub fn parse(text: Str, layout: Layout) -> List<Action> {
  claim if succeeds {
    result.size == text.lines().count(line => not line.is_blank())
  }

  claim if succeeds { cells.has_no_stand_ins(layout, result) }

  var actions = List<Action>(), finder = MemberFinder(layout), seen = Seen {}
  for index, line in text.lines() {
    if line.is_blank() { continue }
    row = json_cells(layout, line, index + 1, edit finder, edit seen) catch e {
      fail line_error(index + 1, "{e}")
    }

    if not seen.fields.has(:time) { fail layout.missing_column(:time) }
    actions.push(cells.parse_action(layout, by_field(field => row.at(field)[..]), index + 1))
  }

  layout.check_columns(field => seen.fields.has(field))
  if seen.has_user_id and seen.first_fallback_line is some(line) { fail unclear_account(line) }
  actions
}

// What the JSON lines so far have had. A member counts even if it's null.
data Seen {
  fields: Set<Field> = Set(),
  has_user_id: Bool = false,
  first_fallback_line: Int? = none,  // This line's account came from `fallback_account`.
}

// Takes each field from the first of its places that has a value.
fn json_cells(
  layout: Layout,
  line: Str,
  line_number: Int,
  edit finder: MemberFinder,
  edit seen: Seen,
) -> ByField<Text> {
  document = json.parse(line)
  members = document.root().entries()  // This fails unless the line is an object.
  var row = by_field(_ => Text())
  for Place { field, is_fallback, path } in finder.places_among(members) {
    if not row.at(field).is_empty() { continue }
    var node = document.root()
    for key in path { node = node.at(key) }
    if node.value() is :missing { continue }
    seen.fields.add(field)
    if field == :account and not is_fallback { seen.has_user_id = true }
    if node.value() is :null { continue }
    cell: Text = if node.value() is :number(digits) { digits } else { node.text() }
    if not cells.has_value(layout, field, cell) { continue }
    row.at(field) = cell
    if is_fallback {
      seen.first_fallback_line = seen.first_fallback_line else line_number
    }
  }

  row
}
