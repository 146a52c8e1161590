// Signs that the file is misleading the report. The file can't settle them, so they're only warned
// of, and never change a number.
import zone
import ./activity { Action }
import ./people { People, PersonId }

// A report's time is doubted if at most one person has rows in this long before it.
const recent_hours = 72

fn is_recent(action: Action, as_of: Moment) -> Bool { as_of - action.time <= 1h * recent_hours }

pub fn finds_two_recent_people(everyone: People, as_of: Moment) -> Bool {
  var first: PersonId? = none
  for person, history in everyone.actions {
    if history.any(action => is_recent(action, as_of)) {
      if first is not none { return true }
      first = person
    }
  }

  false
}

pub fn latest_older_time(actions: [Action], as_of: Moment) -> Moment? {
  actions.filter_map(action => if is_recent(action, as_of) { none } else { action.time }).max()
}

// The option's value is exact, since a time that's cut to the minute would leave that row out.
pub fn gap_warning(before_gap: Moment, local_zone: zone.Zone) -> Text {
  "at most one person has rows in the {recent_hours} hours up to the report's time, so a wrong"
    + " date may have turned people into dropouts. The latest older row is at"
    + " {local_zone.format("%F %H:%M %Z", before_gap)}. To end there, use --as-of {before_gap}"
}

// Unlike the values that are always missing, any of these could be a real account's ID.
const likely_placeholders: [Str; 5] = ["0", "-1", "na", "guest", "anonymous"]

fn is_likely_placeholder(id: Str) -> Bool {
  likely_placeholders.any(placeholder => id.equals_no_case_ascii(placeholder))
}

// These are sorted, so that the order of the file's rows doesn't show.
pub fn doubted_accounts(everyone: People) -> List<Text> {
  var ids = List<Text>()
  for person, _ in everyone.actions {
    if person is :account(id) and is_likely_placeholder(id) { ids.push(id) }
  }

  ids.sorted()
}

pub fn account_warning(id: Str) -> Text {
  "the account ID \"{id}\" is counted as one person."
    + " If it means that nobody is signed in, use --signed-out {id}"
}

pub const no_accounts_warning = "no row has an account, so each device is counted as one person."
  + " If the IDs are under another heading, name it with --account-column"

pub fn quotes_warning(line: Int) -> Text {
  "the row that begins on line {line} has a quoted cell that seems to hold other rows, which"
    + " aren't counted. Look for stray quotes there and further on"
}
