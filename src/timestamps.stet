// Reads times in the forms that databases and analytics tools export.
import zone

// A time with no offset of its own is read in `local_zone`.
pub fn parse(text: Str, local_zone: zone.Zone) -> Moment? {
  if parse_unix_time(text) is some(moment) { return moment }
  iso_text = if text.strip_suffix(" UTC") is some(rest) { "{rest}Z" } else { "{text}" }
  match (try zone.parse_iso8601(iso_text)).moment_in(local_zone) {
    :unique(moment) | :ambiguous(moment, _) | :skipped(_, moment) => moment
  }
}

// The number of digits gives the unit, for any time from 1980 to 2286. Other lengths are refused,
// so that a date such as 20260302 or a row number isn't taken for a moment in 1970.
table places_to_microseconds(digit_count: Int) -> Int? {
  9..=10  => 6
  12..=13 => 3
  15..=16 => 0
  else    => none
}

// As a Unix time, a date and time such as 202603020930 would be in the 1970s.
const start_of_1980 = Moment.from_seconds(315_532_800)

fn parse_unix_time(text: Str) -> Moment? {
  (whole, after_point) = text.cut('.')
  places = try places_to_microseconds(whole.size)
  fraction = after_point else ""
  if not fraction.bytes.all(byte => byte.is_digit()) { return none }
  micros = "{whole}{fraction.first_bytes(places).pad_end(places, '0')}"
  moment = try Moment.checked_from_micros(try micros.parse_digits(10))
  if moment >= start_of_1980 { moment } else { none }
}
