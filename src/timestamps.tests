import time
import tzdata
import ./testing/helpers { hour }

fn in_utc(text: Str) -> Moment? { parse(text, zone.Zone.new_utc()) }

fn in_new_york(text: Str) -> Moment? {
  parse(text, tzdata.load("America/New_York") else panic("that's a zone"))
}

test "the usual exports' forms give the same moment" {
  text = each(
    "2026-03-02T09:00:00Z",
    "2026-03-02T10:00:00.000+01:00",
    "2026-03-02 09:00:00+00",
    "2026-03-02 09:00:00 UTC",
    "1772442000",
    "1772442000000",
    "1772442000000000",
  )
  expect in_utc(text) == hour(9)
  expect in_new_york(text) == hour(9)
}

test "fractions of a second are kept to the microsecond" {
  expect in_utc("1772442000.25") == hour(9) + 250ms
  expect in_utc("1772442000.1234567") == hour(9) + 123_456us
  expect in_utc("1772442000001.5") == hour(9) + 1500us
}

test "a time with no offset is local, and a date alone is its first instant" {
  expect in_utc("2026-03-02 09:00") == hour(9)
  expect in_new_york("2026-03-02 09:00") == hour(14)
  expect in_new_york(each("2026-03-02", "20260302")) == hour(5)
}

test "a local time that the clocks repeat or skip is still read" {
  expect in_new_york("2026-11-01 01:30") == in_utc("2026-11-01 05:30")
  expect in_new_york("2026-03-08 02:30") == in_utc("2026-03-08 07:30")
}

test "what's unclear is refused" {
  expect in_utc(each("", "42", "03/02/2026", "2026-02-30", "-177244200", "1772442000.x")) is none
}

test "no text panics" (text: Text) { _ = in_new_york(text) }

test "a date and time with no separators isn't taken for milliseconds in 1976" {
  expect in_utc("202603020900") is none
}

// Ten or sixteen such digits are also a Unix time after 2033, and a report leaves out the future.
test "a date's digits never pass for some other day before 2033" (day: u16, minute: u16) {
  moment = Moment.from_seconds(946_684_800) + 24h * (Int(day) % 36_500) + 1m * (Int(minute) % 1440)
  digits = zone.Zone.new_utc().format("%Y%m%d%H%M%S", moment) + "000000"
  for size in 8..=digits.size {
    found = in_utc(digits[..size]) else continue
    expect time.date(found) == time.date(moment) or time.date(found).year >= 2033
  }
}

test "Unix times are read from 1980 on" {
  zeros = each("", "000", "000000")
  expect in_utc("315532800{zeros}") == Moment.from_seconds(315_532_800)
  expect in_utc("315532799{zeros}") is none
}
