// The terms in which the claims say when a warning is due.
part of warnings

// The warning is there just when no time was asked for, at most one person has rows near the
// report's time, and there's an older row. It gives the latest of those.
pub spec fn has_wrong_date_when_due(
  found: [Warning],
  rows: [Action],
  request: Request,
  as_of: Moment,
) -> Bool {
  every moment: Moment {
    found.has(:wrong_date(moment))
      == (request.as_of is none
        and not has_two_recent_people(rows, as_of)
        and is_latest_older_time(moment, rows, as_of))
  }
}

// There's a warning for just those accounts in the rows whose ID is a likely placeholder.
pub spec fn has_signed_out_ids_when_due(found: [Warning], rows: [Action]) -> Bool {
  every id: Text {
    found.has(:signed_out_id(id))
      == (is_likely_placeholder(id) and any row in rows { row.account == id })
  }
}

spec fn is_older(moment: Moment, as_of: Moment) -> Bool {
  as_of.micros() - moment.micros() > 72h.micros()
}

spec fn has_recent_row(person: PersonId, rows: [Action], as_of: Moment) -> Bool {
  any row in rows {
    not is_older(row.time, as_of) and people.owns(person, row, rows)
  }
}

spec fn has_two_recent_people(rows: [Action], as_of: Moment) -> Bool {
  any a: PersonId {
    any b: PersonId {
      a != b and has_recent_row(a, rows, as_of) and has_recent_row(b, rows, as_of)
    }
  }
}

spec fn is_latest_older_time(moment: Moment?, rows: [Action], as_of: Moment) -> Bool {
  if moment is some(latest) {
    is_older(latest, as_of)
      and (any row in rows { row.time == latest })
      and every row in rows { row.time <= latest or not is_older(row.time, as_of) }
  } else {
    every row in rows { not is_older(row.time, as_of) }
  }
}

spec fn are_placeholders_in(ids: [Text], rows: [Action]) -> Bool {
  (every id in ids {
    is_likely_placeholder(id) and any row in rows { row.account == id }
  })
    and every row in rows {
      if row.account is some(id) and is_likely_placeholder(id) { ids.has(id) }
    }
}
