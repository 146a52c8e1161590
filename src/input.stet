// Reads a file of actions, in CSV or JSON Lines.
import csv
import json
import unicode
import zone
import ./activity { Action }
import ./headings { Name }
import ./timestamps

// A field's column is the first of its usual names that the file has, unless the user names one.
pub table Field | is_required: Bool | usual_names: Str {
  time          | true              | "timestamp time event_time created_at date"
  event         | true              | "event event_name event_type action"
  account       | true              | "user_id account_id"
  device        | false             | "anonymous_id device_id visitor_id"
  source        | false             | "source utm_source properties.utm_source context.campaign.source"
}

// This often names a company, so it only stands for a person in a file that has no user ID.
const fallback_account = "account_id"

pub data Layout {
  columns: Map<Field, Text> = Map(),
  local_zone: zone.Zone = zone.Zone.new_utc(),
  signed_out: Set<Text> = Set(),  // These account IDs count as empty cells.
}

pub data InputError { message: Text }

pub data Contents {
  actions: List<Action>,
  swallowing_line: Int? = none,  // The first row with a cell that may hold other rows begins here.
}

pub fn parse(bytes: [u8], layout: Layout) -> Contents {
  claim if succeeds {
    bytes.utf8() is some(whole)
      and result.actions.size == layout.row_count(whole.trim_prefix("\u{feff}"))
  }

  claim if succeeds { layout.has_no_stand_ins(result.actions) }

  decoded = bytes.utf8() else fail InputError { message: "the file isn't UTF-8 text" }
  text = decoded.trim_prefix("\u{feff}")
  if text.trim_start().starts_with("\{") {
    return Contents { actions: read_json_lines(text, layout) }
  }

  if text.trim_start().strip_prefix("[") is some(items) and items.trim_start().starts_with("\{") {
    fail InputError {
      message: "this is a JSON array. Export CSV, or JSON with one object per line",
    }
  }

  read_csv(text, layout) catch csv.ParseError(e) { fail line_error(e.line, "{e.kind.message()}") }
}

// An ID that strangers share would make them one person.
spec fn Layout.has_no_stand_ins(self, actions: [Action]) -> Bool {
  every action in actions {
    (if action.account is some(id) { not @signed_out.has(id) })
      and action.device != "00000000-0000-0000-0000-000000000000"
  }
}

spec fn Layout.row_count(self, text: Str) -> Int {
  if text.trim_start().starts_with("\{") {
    text.lines().count(line => not line.is_blank())
  } else {
    @record_count(text) - 1
  }
}

spec fn Layout.record_count(self, text: Str) -> Int {
  csv.table_of(csv.without_bom(text, true), @find_separator(text)).size
}

fn read_csv(text: Str, layout: Layout) -> Contents {
  // The first is the header.
  claim if succeeds { result.actions.size == layout.record_count(text) - 1 }
  claim if succeeds { layout.has_no_stand_ins(result.actions) }

  separator = layout.find_separator(text)
  var rows = csv.reader(text, separator), actions = List<Action>()
  if not rows.next() { fail InputError { message: "the file is empty" } }
  header = rows.row.map(heading => Name(heading))
  positions = Field.all.map(field => layout.columns_for(field, header))
  layout.check_columns(field => not positions[Int(field)].is_empty())
  fallback_positions = if layout.columns.has(:account) {
    []
  } else {
    headings.columns(header, Name(fallback_account), is_given: false)
  }

  var swallowing_line: Int? = if may_hold_rows(rows.row, separator) { rows.line } else { none }
  while rows.next() {
    invariant 1 + actions.size + csv.table_of(rows.remaining(), rows.separator_byte()).size
      == layout.record_count(text)

    if rows.row.size != header.size {
      problem = "it has {rows.row.size.with_noun("cell", "cells")}, and the header {header.size}"
      fail line_error(rows.line, problem)
    }

    if swallowing_line is none and may_hold_rows(rows.row, separator) {
      swallowing_line = rows.line
    }

    cells = Field.all.map(field => layout.best_cell(field, rows.row, positions[Int(field)]))
    if fallback_positions.any(at => layout.has_value(:account, rows.row[at]))
        and not layout.has_value(:account, cells[Int(Field.account)]) {
      fail unclear_account(rows.line)
    }

    actions.push(layout.parse_action(cells, rows.line))
  }

  Contents { actions, swallowing_line }
}

const separators: [csv.Separator; 4] = [',', ';', '\t', '|']

// Takes the first separator with which the header has the required columns. If there's none, the
// one that comes closest lets the refusal name the column that's really missing.
fn Layout.find_separator(self, text: Str) -> csv.Separator {
  // The guess stands only if the header is broken with every separator, and words that refusal.
  var best = csv.guess_separator(text.trim_start().cut('\n').0), most = -1
  for separator in separators {
    count = @required_columns_in(text, separator) else continue
    if count > most { (best, most) = (separator, count) }
  }

  best
}

// Returns none if the header isn't valid CSV with that separator.
fn Layout.required_columns_in(self, text: Str, separator: csv.Separator) -> Int? {
  var rows = csv.reader(text, separator)
  _ = rows.next() catch _ { return none }
  header = rows.row.map(heading => Name(heading))
  Field.all.count(field => field.is_required and not @columns_for(field, header).is_empty())
}

// Two stray quotes make one cell of all that's between them. If the row still has as many cells as
// the header, that cell has a line break and a whole row's separators.
fn may_hold_rows(row: [Text], separator: csv.Separator) -> Bool {
  row.any(cell => cell.has('\n') and cell.bytes.count(byte => byte == separator) >= row.size - 1)
}

// Finds the first of the field's names that the header has. It may be there in several spellings.
fn Layout.columns_for(self, field: Field, header: [Name]) -> List<Int> {
  for name in @names_for(field) {
    found = headings.columns(header, Name(name), is_given: @columns.has(field))
    if not found.is_empty() { return found }
  }

  []
}

// Picks the first of those cells that has a value, if any has.
fn Layout.best_cell(self, field: Field, row: [Text], positions: [Int]) -> Str {
  if positions is [only] { return row[only] }
  for at in positions {
    if @has_value(field, row[at]) { return row[at] }
  }

  ""
}

// Lines may differ in their members, so a column is only missing if no line has it.
fn read_json_lines(text: Str, layout: Layout) -> List<Action> {
  claim if succeeds {
    result.size == text.lines().count(line => not line.is_blank())
  }

  claim if succeeds { layout.has_no_stand_ins(result) }

  var actions = List<Action>(), finder = MemberFinder(layout), seen = Seen {}
  for index, line in text.lines() {
    if line.is_blank() { continue }
    cells = layout.json_cells(line, index + 1, edit finder, edit seen) catch e {
      fail line_error(index + 1, "{e}")
    }

    if not seen.fields.has(:time) { fail layout.missing_column(:time) }
    actions.push(layout.parse_action(cells.map(cell => cell[..]), index + 1))
  }

  layout.check_columns(field => seen.fields.has(field))
  if seen.has_user_id and seen.first_fallback_line is some(line) { fail unclear_account(line) }
  actions
}

// One of the names under which a JSON line may have a field.
data JsonName {
  field: Field,
  is_given: Bool,
  flat: Name,
  path: List<Text>,  // If the name has a dot, these exact keys are tried before the flat one.
}

// A place where a JSON line may have a field's value. Its keys lead there, from the outermost.
data Place { field: Field, is_fallback: Bool, path: List<Text> }

// Matching keys is slow, and lines mostly repeat them, so this remembers what it has worked out.
type MemberFinder {
  names: List<JsonName>,
  key_ids: Map<Text, Int?> = Map(),  // Each is a position in `keys`, if the key matches any name.
  keys: List<Text> = [],
  places: Map<List<Int>, List<Place>> = Map(),  // These are by the IDs of a line's keys.
}

fn MemberFinder.new(layout: Layout) -> MemberFinder {
  names = Field.all.flat_map(field => layout.names_for(field).map(name => JsonName {
    field,
    is_given: layout.columns.has(field),
    flat: Name(name),
    path: if name.has('.') { name.split('.').map(key => "{key}") } else { [] },
  }))

  MemberFinder { names }
}

fn MemberFinder.key_id(edit self, key: Str) -> Int? {
  if @key_ids.get(key) is some(id) { return id }
  name = Name(key)
  var id: Int? = none
  if @names.any(wanted => wanted.flat.matches(name)) {
    id = @keys.size
    @keys.push(key)
  }

  @key_ids[key] = id
  id
}

// Lists the places of a line with these members, in the order in which they're tried.
fn MemberFinder.places_among(edit self, members: json.Members) -> edit List<Place> {
  var ids = List<Int>()
  for member in members {
    if @key_id(member.name) is some(id) { ids.push(id) }
  }

  @places.get_or_insert_by(ids, () => places_for(@names, ids.map(id => @keys[id])))
}

fn places_for(names: [JsonName], keys: [Text]) -> List<Place> {
  header = keys.map(key => Name(key))
  var places = List<Place>()
  for JsonName { field, is_given, flat, path } in names {
    is_fallback = field == :account and flat.spelling == fallback_account
    if not path.is_empty() { places.push(Place { field, is_fallback, path }) }
    for at in headings.members(header, flat, is_given) {
      places.push(Place { field, is_fallback, path: [keys[at]] })
    }
  }

  places
}

// What the JSON lines so far have had. A member counts even if it's null.
data Seen {
  fields: Set<Field> = Set(),
  has_user_id: Bool = false,
  first_fallback_line: Int? = none,  // This line's account came from `fallback_account`.
}

// Takes each field from the first of its places that has a value.
fn Layout.json_cells(
  self,
  line: Str,
  line_number: Int,
  edit finder: MemberFinder,
  edit seen: Seen,
) -> List<Text> {
  document = json.parse(line)
  members = document.root().entries()  // This fails unless the line is an object.
  var cells = List.filled(Field.all.size, Text())
  for Place { field, is_fallback, path } in finder.places_among(members) {
    if not cells[Int(field)].is_empty() { continue }
    var node = document.root()
    for key in path { node = node.at(key) }
    if node.value() is :missing { continue }
    seen.fields.add(field)
    if field == :account and not is_fallback { seen.has_user_id = true }
    if node.value() is :null { continue }
    cell: Text = if node.value() is :number(digits) { digits } else { node.text() }
    if not @has_value(field, cell) { continue }
    cells[Int(field)] = cell
    if is_fallback {
      seen.first_fallback_line = seen.first_fallback_line else line_number
    }
  }

  cells
}

// Returns the cell trimmed, or none if it counts as empty.
fn Layout.value(self, field: Field, cell: Str) -> Str? {
  from cell

  value = unicode.trim(cell)
  is_empty = match field {
    :time | :event => value.is_empty()
    :account => is_missing(value) or @signed_out.has(value)
    :device => is_missing(value) or value == untracked_device
    :source => is_missing(value)
  }

  if is_empty { none } else { value }
}

fn Layout.has_value(self, field: Field, cell: Str) -> Bool { @value(field, cell) is not none }

fn Layout.names_for(self, field: Field) -> List<Text> {
  if @columns.get(field) is some(name) { return [name] }
  field.usual_names.words().map(name => "{name}")
}

// If the accounts' column were overlooked, everyone who shares a device would be merged.
fn Layout.check_columns(self, is_present: fn(Field) -> Bool) {
  for field in Field.all {
    if (field.is_required or @columns.has(field)) and not is_present(field) {
      fail @missing_column(field)
    }
  }
}

fn Layout.missing_column(self, field: Field) -> InputError {
  message = "there's no column called \"{@names_for(field)[0]}\"."
    + " Use --{field.name}-column to say which one has the {field.name}"
  InputError { message }
}

// Ignoring the ID could merge two accounts on one device, and using it could merge colleagues.
fn unclear_account(line: Int) -> InputError {
  problem = "it has an {fallback_account} but no user ID."
    + " Use --account-column to say which of them stands for one person"
  line_error(line, problem)
}

// There's a cell for each Field, which is empty if the file has no value for it.
fn Layout.parse_action(self, cells: [Str], line: Int) -> Action {
  time_text = unicode.trim(cells[Int(Field.time)])
  time = timestamps.parse(time_text, @local_zone)
    else fail line_error(line, "\"{time_text}\" isn't a time such as 2026-03-02T09:30:00Z")
  Action {
    time,
    name: unicode.trim(cells[Int(Field.event)]),
    account: @value(:account, cells[Int(Field.account)]),
    device: @value(:device, cells[Int(Field.device)]),
    source: @value(:source, cells[Int(Field.source)]),
  }
}

// Exports spell a missing value in many ways. Taking one for an ID would merge everyone who has it.
const missing_values: [Str; 7] = ["", "null", "\\N", "undefined", "none", "nan", "n/a"]

// Every phone that has tracking turned off gives this ID.
const untracked_device = "00000000-0000-0000-0000-000000000000"

fn is_missing(value: Str) -> Bool {
  missing_values.any(missing => value.equals_no_case_ascii(missing))
}

fn line_error(line: Int, problem: Str) -> InputError {
  InputError { message: "line {line}: {problem}" }
}
