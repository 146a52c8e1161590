// Reads a file that has a JSON object on each line.
import json
import ../activity { Action }
import ./account_ids { AccountCheck }
import ./cells
import ./json_keys { PlaceFinder, Place }
import ./layout { ByField, Field, Layout, by_field, line_error }

// Lines may differ in their keys, so what the file has or lacks is only known at its end.
pub fn parse(text: Str, layout: Layout) -> List<Action> {
  claim if succeeds {
    result.size == text.lines().count(line => not line.is_blank())
  }

  claim if succeeds { cells.has_no_stand_ins(layout, result) }

  var actions = List<Action>(), reader = LineReader { finder: PlaceFinder(layout) }
  for index, line in text.lines() {
    if line.is_blank() { continue }
    row = reader.row(layout, line, index + 1) catch e { fail line_error(index + 1, "{e}") }
    if not reader.fields.has(:time) { fail layout.missing_column(:time) }
    actions.push(cells.parse_action(layout, by_field(field => row.at(field)[..]), index + 1))
  }

  layout.check_columns(field => reader.fields.has(field))
  reader.accounts.refuse_if_unclear()
  actions
}

type LineReader {
  finder: PlaceFinder,
  fields: Set<Field> = Set(),  // Some line so far had a key for each of these, even a null one.
  accounts: AccountCheck = AccountCheck(),
}

// Takes each field's cell from the first of its places that has a value.
fn LineReader.row(edit self, layout: Layout, line: Str, line_number: Int) -> ByField<Text> {
  document = json.parse(line)
  members = document.root().entries()  // This fails unless the line is an object.
  var row = by_field(_ => Text())
  for Place { field, name, path } in @finder.places_among(members) {
    if not row.at(field).is_empty() { continue }
    var node = document.root()
    for key in path { node = node.at(key) }
    if node.value() is :missing { continue }
    @fields.add(field)
    if field == :account { @accounts.note_column(name) }
    if node.value() is :null { continue }
    cell: Text = if node.value() is :number(digits) { digits } else { node.text() }
    if not cells.has_value(layout, field, cell) { continue }
    row.at(field) = cell
    if field == :account { @accounts.note_value(name, line_number) }
  }

  row
}
