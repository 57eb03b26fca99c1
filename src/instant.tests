// These tests call the real Go library.
import time

test "an instant is written in UTC, to the nanosecond" {
  expect parse("2027-01-08T14:30:00+01:00").utc() == "2027-01-08T13:30:00Z"
  expect parse("2026-12-31T23:45:00.50-05:45").utc() == "2027-01-01T05:30:00.5Z"
  expect parse("2027-01-08T14:30:00,123456789-00:00").utc() == "2027-01-08T14:30:00.123456789Z"
  expect parse("1969-12-31T23:59:59.999999999Z") == Instant(-1)
  expect parse("2027-01-08T4:30:00Z").utc() == "2027-01-08T04:30:00Z"
}

test "a time with no offset is refused" {
  expect parse(each("2027-01-08T14:30:00", "2027-01-08T14:30:00.25")) fails :no_offset
}

test "digits that Go would drop are refused" {
  fraction = each("1234567891", "0000000000", "9".repeat(40))
  text = "2027-01-08T14:30:00{each(".", ",")}{fraction}{each("Z", "+01:00")}"
  expect GoTime.parse([text]) is [:parsed(_)]
  expect parse(text) fails :too_precise
}

test "offsets that only Go allows are refused" {
  expect parse(
    "2027-01-08T14:30:00{each("+24:00", "-24:00", "+01:60", "-00:60")}"
  ) fails :bad_offset
  expect parse("2027-01-08T23:59:00+23:59").utc() == "2027-01-08T00:00:00Z"
}

test "other texts are malformed" {
  text = each(
    "",
    "2027-01-08",
    "2027-02-29T00:00:00Z",
    "2016-12-31T23:59:60Z",
    "2027-01-08 14:30:00Z",
    "2027-01-08T14:30:00 CET",
    "2027-01-08T14:30:00+0100",
    "2027-01-08T14:30:00+25:00",
    "2027-01-08T14:30:00.Z",
    "2027-01-08T14:30:00Z ",
  )

  expect parse(text) fails :malformed
}

test "the first and last instants are read, and an offset can't go past them" {
  expect parse("0000-01-01T00:00:00Z").utc() == "0000-01-01T00:00:00Z"
  expect parse("9999-12-31T23:59:59.999999999Z") == end_of_9999
  expect parse("0000-01-01T00:00:00+00:01") fails :out_of_range
  expect parse("9999-12-31T23:59:59-00:01") fails :out_of_range
}

test "a batch gets an answer for each text from one call to Go, and an empty one needs no call" {
  texts: List<Str> = [
    "1970-01-01T00:00:00", "1970-01-01T01:00:00+01:00", "1970-01-01T00:00:00.0000000001Z",
  ]
  expect parse_batch(texts) == [:refused(:no_offset), :accepted(0), :refused(:too_precise)]
  expect parse_batch([]).is_empty()
  expect GoTime.parse.calls.size == 1
}

test "any offset gives the same instant" (nanos: Int, offset: time.Offset) {
  expect parse(Timestamp.from_nanos(nanos).format_with_offset(offset)) == Instant(nanos)
}

test "an instant reads back from its text" (instant: Instant) {
  expect parse(instant.utc()) == instant
}

test "every offset up to 23:59 is applied, and no larger one is accepted" {
  for sign in [1, -1] {
    for hours in 0..=25 {
      for minutes in 0..=61 {
        offset = "{if sign > 0 { "+" } else { "-" }}{hours.zero_pad(2)}:{minutes.zero_pad(2)}"
        text = "1970-01-01T00:00:00{offset}"
        if hours <= 23 and minutes <= 59 {
          expect parse(text) == Instant(-sign * (hours * 60 + minutes) * 60 * 1_000_000_000)
        } else if hours <= 24 and minutes <= 60 {
          expect parse(text) fails :bad_offset
        } else {
          expect parse(text) fails :malformed
        }
      }
    }
  }
}

test "any fraction is rounded to a whole second, before 1970 too" {
  (second, next) = each(
    ("2027-01-07T09:00:00", "2027-01-07T09:00:01"),
    ("1969-12-31T23:59:59", "1970-01-01T00:00:00"),
    ("0000-01-01T00:00:00", "0000-01-01T00:00:01"),
  )

  at = parse("{second}.{each("000000001", "5", "999999999")}Z")
  expect at.round_down(:whole_seconds).utc() == "{second}Z"
  expect at.round_up(:whole_seconds)?.utc() == "{next}Z"
  expect at.round_down(:nanoseconds) == at and at.round_up(:nanoseconds) == at
}

test "a whole second isn't moved" {
  at = parse(each("0000-01-01T00:00:00Z", "1969-12-31T23:59:59Z", "9999-12-31T23:59:59Z"))
  expect at.round_down(:whole_seconds) == at and at.round_up(:whole_seconds) == at
}

test "nothing is rounded up into the year 10000" {
  at = each(parse("9999-12-31T23:59:59.000000001Z"), end_of_9999)
  expect at.round_up(:whole_seconds) is none
  expect at.round_down(:whole_seconds).utc() == "9999-12-31T23:59:59Z"
}
