// Signs that the file is misleading the report. The file can't settle them, so they're only warned
// of, and never change a number.
import zone
import ./activity { Action }
import ./people { People, PersonId }

// A report's time is doubted if at most one person has rows in this long before it.
const recent_hours = 72

fn is_recent(action: Action, as_of: Moment) -> Bool { as_of - action.time <= 1h * recent_hours }

spec fn is_older(moment: Moment, as_of: Moment) -> Bool {
  as_of.micros() - moment.micros() > 72h.micros()
}

spec fn has_recent_row(person: PersonId, rows: [Action], as_of: Moment) -> Bool {
  any row in rows {
    not is_older(row.time, as_of) and people.owns(person, row, rows)
  }
}

pub spec fn has_two_recent_people(rows: [Action], as_of: Moment) -> Bool {
  any a: PersonId {
    any b: PersonId {
      a != b and has_recent_row(a, rows, as_of) and has_recent_row(b, rows, as_of)
    }
  }
}

pub spec fn is_latest_older_time(moment: Moment?, rows: [Action], as_of: Moment) -> Bool {
  if moment is some(latest) {
    is_older(latest, as_of)
      and (any row in rows { row.time == latest })
      and every row in rows { row.time <= latest or not is_older(row.time, as_of) }
  } else {
    every row in rows { not is_older(row.time, as_of) }
  }
}

pub fn finds_two_recent_people(
  everyone: People,
  as_of: Moment,
  rows: ProofOnly<List<Action>>,
) -> Bool {
  proved require everyone.are_owners_of(rows)
  claim result == has_two_recent_people(rows, as_of)

  var first: PersonId? = none
  for person, history in everyone.actions {
    invariant if first is some(found) {
      has_recent_row(found, rows, as_of) and not _rest.has(found)
    }

    invariant every done, _ in everyone.actions {
      if not _rest.has(done) and has_recent_row(done, rows, as_of) { first == done }
    }

    prove history.any(action => is_recent(action, as_of)) == has_recent_row(person, rows, as_of)
    if history.any(action => is_recent(action, as_of)) {
      if first is not none { return true }
      first = person
    }
  }

  false
}

pub fn latest_older_time(actions: [Action], as_of: Moment) -> Moment? {
  claim is_latest_older_time(result, actions, as_of)

  actions.filter_map(action => if is_recent(action, as_of) { none } else { action.time }).max()
}

// The option's value is exact, since a time that's cut to the minute would leave that row out.
pub fn gap_warning(before_gap: Moment, local_zone: zone.Zone) -> Text {
  "at most one person has rows in the {recent_hours} hours up to the report's time, so a wrong"
    + " date may have turned people into dropouts. The latest older row is at"
    + " {local_zone.format("%F %H:%M %Z", before_gap)}. To end there, use --as-of {before_gap}"
}

// Unlike the values that are always missing, any of these could be a real account's ID.
const likely_placeholders: [Str; 5] = ["0", "-1", "na", "guest", "anonymous"]

fn is_likely_placeholder(id: Str) -> Bool {
  likely_placeholders.any(placeholder => id.equals_no_case_ascii(placeholder))
}

pub spec fn are_placeholders_in(ids: [Text], rows: [Action]) -> Bool {
  (every id in ids {
    is_likely_placeholder(id) and any row in rows { row.account == id }
  })
    and every row in rows {
      if row.account is some(id) and is_likely_placeholder(id) { ids.has(id) }
    }
}

// These are sorted, so that the order of the file's rows doesn't show.
pub fn doubted_accounts(everyone: People, rows: ProofOnly<List<Action>>) -> List<Text> {
  proved require everyone.are_owners_of(rows)
  claim are_placeholders_in(result, rows)

  var ids = List<Text>()
  for person, _ in everyone.actions {
    invariant every id in ids {
      is_likely_placeholder(id) and any row in rows { row.account == id }
    }

    invariant every done, _ in everyone.actions {
      if not _rest.has(done) and done is :account(id) and is_likely_placeholder(id) { ids.has(id) }
    }

    if person is :account(id) and is_likely_placeholder(id) { ids.push(id) }
  }

  prove every row in rows {
    if row.account is some(id) {
      people.owns(:account(id), row, rows) and everyone.actions.has(:account(id))
    }
  }

  prove are_placeholders_in(ids, rows)
  ids.sorted()
}

pub fn account_warning(id: Str) -> Text {
  "the account ID \"{id}\" is counted as one person."
    + " If it means that nobody is signed in, use --signed-out {id}"
}

pub const no_accounts_warning = "no row has an account, so each device is counted as one person."
  + " If the IDs are under another heading, name it with --account-column"

pub fn quotes_warning(line: Int) -> Text {
  "the row that begins on line {line} has a quoted cell that seems to hold other rows, which"
    + " aren't counted. Look for stray quotes there and further on"
}
