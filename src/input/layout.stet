// What to look for in a file, whatever its format.
import zone
import ./headings { Name }

// A field's column is the first of its usual names that the file has, unless the user names one.
pub table Field | is_required: Bool | usual_names: Str {
  time          | true              | "timestamp time event_time created_at date"
  event         | true              | "event event_name event_type action"
  account       | true              | "user_id account_id"
  device        | false             | "anonymous_id device_id visitor_id"
  source        | false             | "source utm_source properties.utm_source context.campaign.source"
}

// Holds something for each field, such as a row's cells.
pub data ByField<T> { time: T, event: T, account: T, device: T, source: T }

pub fn by_field<T, E>(value_for: fn(Field) -> T fails E) -> ByField<T> {
  ByField {
    time: value_for(:time),
    event: value_for(:event),
    account: value_for(:account),
    device: value_for(:device),
    source: value_for(:source),
  }
}

pub fn ByField.at(self, field: Field) -> edit T {
  match field {
    :time => @time
    :event => @event
    :account => @account
    :device => @device
    :source => @source
  }
}

pub data Layout {
  columns: Map<Field, Text> = Map(),
  local_zone: zone.Zone = zone.Zone.new_utc(),
  signed_out: Set<Text> = Set(),  // These account IDs count as empty cells.
}

pub data InputError { message: Text }

pub fn line_error(line: Int, problem: Str) -> InputError {
  InputError { message: "line {line}: {problem}" }
}

pub fn Layout.names_for(self, field: Field) -> List<Text> {
  if @columns.get(field) is some(name) { return [name] }
  field.usual_names.words().map(name => "{name}")
}

// Finds the first of the field's names that the header has. It may be there in several spellings.
pub fn Layout.positions_for(self, field: Field, header: [Name]) -> List<Int> {
  for name in @names_for(field) {
    found = headings.column_positions(header, Name(name), is_given: @columns.has(field))
    if not found.is_empty() { return found }
  }

  []
}

// If the accounts' column were overlooked, everyone who shares a device would be merged.
pub fn Layout.check_columns(self, is_present: fn(Field) -> Bool) {
  for field in Field.all {
    if (field.is_required or @columns.has(field)) and not is_present(field) {
      fail @missing_column(field)
    }
  }
}

pub fn Layout.missing_column(self, field: Field) -> InputError {
  message = "there's no column called \"{@names_for(field)[0]}\"."
    + " Use --{field.name}-column to say which one has the {field.name}"
  InputError { message }
}
