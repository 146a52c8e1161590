// Reads a file of actions.
import csv
import unicode
import zone
import ./activity { Action }
import ./timestamps

// A field's column is the first of its usual names that the file has, unless the user names one.
pub table Field | usual_names: Str {
  time          | "timestamp time event_time created_at date"
  event         | "event event_name event_type action"
  account       | "user_id userId account_id"
  device        | "anonymous_id anonymousId device_id visitor_id"
  source        | "source utm_source"
}

pub data Layout { columns: Map<Field, Text> = Map(), local_zone: zone.Zone = zone.Zone.new_utc() }

pub data InputError { message: Text }

pub fn read_actions(bytes: [u8], layout: Layout) -> List<Action> {
  text = bytes.utf8() else fail InputError { message: "the file isn't UTF-8 text" }
  read_csv(text, layout) catch csv.ParseError(e) { fail line_error(e.line, "{e.kind.message()}") }
}

fn read_csv(text: Str, layout: Layout) -> List<Action> {
  var rows = csv.reader(text, csv.guess_separator(text)), actions = List<Action>()
  if not rows.next() { fail InputError { message: "the file is empty" } }
  header = rows.row.map(name => loose_name(name))
  positions = Field.all.map(field => {
    layout.names_for(field).filter_map(name => header.find(loose_name(name))).first()
  })

  layout.check_columns(field => positions[Int(field)] is not none)

  while rows.next() {
    if rows.row.size != header.size {
      problem = "it has {rows.row.size.with_noun("cell", "cells")}, and the header {header.size}"
      fail line_error(rows.line, problem)
    }

    cells = positions.map(position => if position is some(at) { rows.row[at][..] } else { "" })
    actions.push(layout.parse_action(cells, rows.line))
  }

  actions
}

// Makes "User ID", "userId" and "user_id" the same.
fn loose_name(name: Str) -> Text { name.lower_ascii().replace("_", "").replace(" ", "") }

fn Layout.names_for(self, field: Field) -> List<Text> {
  if @columns.get(field) is some(name) { return [name] }
  field.usual_names.words().map(name => "{name}")
}

fn Layout.check_columns(self, is_present: fn(Field) -> Bool) {
  for field in Field.all {
    is_required = match field {
      :time | :event => true
      :account => not is_present(:device)
      :device | :source => false
    }

    if (is_required or @columns.has(field)) and not is_present(field) {
      message = "there's no column called \"{@names_for(field)[0]}\"."
        + " Use --{field.name}-column to say which one has the {field.name}"
      fail InputError { message }
    }
  }
}

// There's a cell for each Field, which is empty if the file has no value for it.
fn Layout.parse_action(self, cells: [Str], line: Int) -> Action {
  time_text = unicode.trim(cells[Int(Field.time)])
  time = timestamps.parse(time_text, @local_zone)
    else fail line_error(line, "\"{time_text}\" isn't a time such as 2026-03-02T09:30:00Z")
  Action {
    time,
    name: unicode.trim(cells[Int(Field.event)]),
    account: optional_cell(cells[Int(Field.account)]),
    device: optional_cell(cells[Int(Field.device)]),
    source: optional_cell(cells[Int(Field.source)]),
  }
}

// Exports spell a missing value in many ways. Taking one for an ID would merge everyone who has it.
const missing_values: [Str; 7] = ["", "null", "\\N", "undefined", "none", "nan", "n/a"]

fn optional_cell(cell: Str) -> Text? {
  value = unicode.trim(cell)
  if missing_values.any(missing => value.equals_no_case_ascii(missing)) { none } else { value }
}

fn line_error(line: Int, problem: Str) -> InputError {
  InputError { message: "line {line}: {problem}" }
}
