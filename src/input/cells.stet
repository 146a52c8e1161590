// Turns a row's cells into an action, and says which cells count as empty.
import unicode
import ../activity { Action }
import ../timestamps
import ./layout { ByField, Field, Layout, line_error }

// A field's cell is empty if the file has no value for it.
pub fn parse_action(layout: Layout, row: ByField<Str>, line: Int) -> Action {
  time_text = unicode.trim(row.time)
  time = timestamps.parse(time_text, layout.local_zone)
    else fail line_error(line, "\"{time_text}\" isn't a time such as 2026-03-02T09:30:00Z")
  Action {
    time,
    name: unicode.trim(row.event),
    account: value(layout, :account, row.account),
    device: value(layout, :device, row.device),
    source: value(layout, :source, row.source),
  }
}

// Returns the cell trimmed, or none if it counts as empty.
fn value(layout: Layout, field: Field, cell: Str) -> Str? {
  from cell

  trimmed = unicode.trim(cell)
  is_empty = match field {
    :time | :event => trimmed.is_empty()
    :account => is_missing(trimmed) or layout.signed_out.has(trimmed)
    :device => is_missing(trimmed) or trimmed == untracked_device
    :source => is_missing(trimmed)
  }

  if is_empty { none } else { trimmed }
}

pub fn has_value(layout: Layout, field: Field, cell: Str) -> Bool {
  value(layout, field, cell) is not none
}

// Exports spell a missing value in many ways. Taking one for an ID would merge everyone who has it.
const missing_values: [Str; 7] = ["", "null", "\\N", "undefined", "none", "nan", "n/a"]

// Every phone that has tracking turned off gives this ID.
const untracked_device = "00000000-0000-0000-0000-000000000000"

fn is_missing(value: Str) -> Bool {
  missing_values.any(missing => value.equals_no_case_ascii(missing))
}

// An ID that strangers share would make them one person.
pub spec fn has_no_stand_ins(layout: Layout, actions: [Action]) -> Bool {
  every action in actions {
    (if action.account is some(id) { not layout.signed_out.has(id) })
      and action.device != "00000000-0000-0000-0000-000000000000"
  }
}
