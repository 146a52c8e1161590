// Signs that the file is misleading the report. The file can't settle them, so they're only warned
// of, and never change a number. This module decides when each is due, and words it.
import csv
import zone
import ./activity { Action }
import ./input { Contents }
import ./noise
import ./people { People, PersonId }
import ./report { Request }

part proofs/warnings

// They're printed in this order.
pub type Warning =
  | missing_actions(names: List<Text>, commonest: List<Text>)
  | stray_quotes(line: Int)
  | no_accounts
  | wrong_date(latest_older_row: Moment)
  | signed_out_id(id: Text)

pub fn Warning.message(self, local_zone: zone.Zone) -> Text {
  match self {
    :missing_actions(names, commonest) => {
      problem = "the file has no action called {quoted(names).join(" or ")}"
      if commonest.is_empty() { return problem }
      "{problem}. Its commonest are {quoted(commonest).join(", ")}"
    }
    :stray_quotes(line) => "the row that begins on line {line} has a quoted cell that seems to hold"
      + " other rows, which aren't counted. Look for stray quotes there and further on"
    :no_accounts => "no row has an account, so each device is counted as one person."
      + " If the IDs are under another heading, name it with --account-column"

    // The option's value is exact, since a time that's cut to the minute would leave that row out.
    :wrong_date(older) => "at most one person has rows in the {recent_hours} hours up to the"
      + " report's time, so a wrong date may have turned people into dropouts. The latest older row"
      + " is at {local_zone.format("%F %H:%M %Z", older)}. To end there, use --as-of {older}"
    :signed_out_id(id) => "the account ID \"{id}\" is counted as one person."
      + " If it means that nobody is signed in, use --signed-out {id}"
  }
}

fn quoted(names: [Text]) -> List<Text> { names.map(name => "\"{name}\"") }

// These go by the whole file, including any rows after the report's time.
pub fn about_file(contents: Contents, request: Request) -> List<Warning> {
  var wanted = request.funnel.steps.flat_map(step => step.ways)
  if request.cohort_rules.signup_action is some(name) { wanted.push(name) }
  [
    missing_actions(wanted, request.ignored, contents.actions),
    contents.quotes.warning,
    no_accounts(contents.actions),
  ].filter_map(warning => warning)
}

// These go by the people who own the rows up to the report's time. `older_time` comes from
// `latest_older_time`, since a row that's nobody's counts for that too.
pub fn about_people(
  everyone: People,
  request: Request,
  as_of: Moment,
  older_time: Moment?,
  rows: ProofOnly<List<Action>>,
) -> List<Warning> {
  proved require everyone.are_owners_of(rows) and is_latest_older_time(older_time, rows, as_of)
  claim has_wrong_date_when_due(result, rows, request, as_of)
  claim has_signed_out_ids_when_due(result, rows)

  var found = List<Warning>()
  if request.as_of is none
      and older_time is some(moment)
      and not finds_two_recent_people(everyone, as_of, rows) {
    found.push(:wrong_date(moment))
  }

  found + placeholder_accounts(everyone, rows).map(id => Warning.signed_out_id(id))
}

const max_suggestions = 10

// A mistyped step looks just like one where everybody gives up. This is none if the file has every
// one of the `wanted` actions, and each of the `ignored` patterns covers some action.
fn missing_actions(wanted: [Text], ignored: [Text], actions: [Action]) -> Warning? {
  var rows_by_name = Map<Text, Int>()
  for action in actions {
    if not action.name.is_empty() { rows_by_name.increment(action.name) }
  }

  unused = ignored.filter(pattern => not rows_by_name.any((name, _) => noise.covers(pattern, name)))
  missing = Set.of(wanted.filter(name => not rows_by_name.has(name)) + unused).keys()
  if missing.is_empty() { return none }
  commonest = rows_by_name.map((name, rows) => (-rows, name)).sorted().map(entry => entry.1)
  :missing_actions(missing, commonest.first_items(max_suggestions))
}

// The CSV reader shows this each row, since the cells aren't kept. Only the first suspect is named.
pub type QuoteWatch { warning: Warning? = none }

pub fn QuoteWatch.new() -> QuoteWatch { QuoteWatch {} }

pub fn QuoteWatch.note_row(edit self, row: [Text], separator: csv.Separator, line: Int) {
  if @warning is none and may_hold_rows(row, separator) { @warning = :stray_quotes(line) }
}

// Two stray quotes make one cell of all that's between them. If the row still has as many cells as
// the header, that cell has a line break and a whole row's separators.
fn may_hold_rows(row: [Text], separator: csv.Separator) -> Bool {
  row.any(cell => cell.has('\n') and cell.bytes.count(byte => byte == separator) >= row.size - 1)
}

fn no_accounts(actions: [Action]) -> Warning? {
  if actions.all(action => action.account is none) { :no_accounts } else { none }
}

// A date may be wrong if at most one person has rows in this long before the report's time.
const recent_hours = 72

fn is_recent(action: Action, as_of: Moment) -> Bool { as_of - action.time <= 1h * recent_hours }

fn finds_two_recent_people(everyone: People, as_of: Moment, rows: ProofOnly<List<Action>>) -> Bool {
  proved require everyone.are_owners_of(rows)
  claim result == has_two_recent_people(rows, as_of)

  var first: PersonId? = none
  for person, history in everyone.actions {
    invariant if first is some(found) {
      has_recent_row(found, rows, as_of) and not _rest.has(found)
    }

    invariant every done, _ in everyone.actions {
      if not _rest.has(done) and has_recent_row(done, rows, as_of) { first == done }
    }

    prove history.any(action => is_recent(action, as_of)) == has_recent_row(person, rows, as_of)
    if history.any(action => is_recent(action, as_of)) {
      if first is not none { return true }
      first = person
    }
  }

  false
}

pub fn latest_older_time(actions: [Action], as_of: Moment) -> Moment? {
  claim is_latest_older_time(result, actions, as_of)

  actions.filter_map(action => if is_recent(action, as_of) { none } else { action.time }).max()
}

// Unlike the values that are always missing, any of these could be a real account's ID.
const likely_placeholders: [Str; 5] = ["0", "-1", "na", "guest", "anonymous"]

fn is_likely_placeholder(id: Str) -> Bool {
  likely_placeholders.any(placeholder => id.equals_no_case_ascii(placeholder))
}

// These are sorted, so that the order of the file's rows doesn't show.
fn placeholder_accounts(everyone: People, rows: ProofOnly<List<Action>>) -> List<Text> {
  proved require everyone.are_owners_of(rows)
  claim are_placeholders_in(result, rows)

  var ids = List<Text>()
  for person, _ in everyone.actions {
    invariant every id in ids {
      is_likely_placeholder(id) and any row in rows { row.account == id }
    }

    invariant every done, _ in everyone.actions {
      if not _rest.has(done) and done is :account(id) and is_likely_placeholder(id) { ids.has(id) }
    }

    if person is :account(id) and is_likely_placeholder(id) { ids.push(id) }
  }

  prove every row in rows {
    if row.account is some(id) {
      people.owns(:account(id), row, rows) and everyone.actions.has(:account(id))
    }
  }

  prove are_placeholders_in(ids, rows)
  ids.sorted()
}
