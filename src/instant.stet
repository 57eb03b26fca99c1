// Instants, which Go's time.Parse reads. This module refuses the texts that Go would misread.
import time { Timestamp }
import ./go_time { GoTime, Reading }

const nanos_per_second = 1_000_000_000
const nanos_per_ms = 1_000_000
const max_fraction_digits = 9
const digits = ascii_set("0123456789")
const decimal_marks = ascii_set(".,")

// RFC 3339 can write the years 0 to 9999.
const first_nano = i128(-62_167_219_200) * nanos_per_second
const last_nano = i128(253_402_300_800) * nanos_per_second - 1

// How many milliseconds a listed instant may be off by, either way.
pub type TimeError = Int where 0 <= it <= max_error_ms

const max_error_ms = 86_400_000
const margin = i128(max_error_ms) * nanos_per_ms

// The nanoseconds since 1970 in UTC. The offset isn't kept, so nothing can depend on it. An error
// can take a Time outside the years 0 to 9999, so only an Instant can be read or written.
pub type Time = distinct i128 where first_nano - margin <= i128(it) <= last_nano + margin
pub type Instant = Time where first_nano <= i128(it) <= last_nano

// The last instant that can be read or written.
pub const end_of_9999 = Instant(last_nano)

// A bound that leaves nothing out, not even a backup at the end of 9999 with the largest error.
pub const no_time_limit = Time(i128(end_of_9999) + margin)

pub fn earliest(listed: Instant, error: TimeError) -> Time {
  claim i128(result) == i128(listed) - error * 1_000_000

  Time(i128(listed) - error * nanos_per_ms)
}

pub fn latest(listed: Instant, error: TimeError) -> Time {
  claim i128(result) == i128(listed) + error * 1_000_000

  Time(i128(listed) + error * nanos_per_ms)
}

// How finely an instant may be given.
pub type Precision = nanoseconds | whole_seconds

pub spec fn Precision.allows(self, at: Instant) -> Bool {
  self is :nanoseconds or i128(at) % 1_000_000_000 == 0
}

pub fn Instant.round_down(self, precision: Precision) -> Instant {
  claim result <= self and precision.allows(result)
  claim every at: Instant {
    if at <= self and precision.allows(at) { at <= result }
  }

  if precision is :nanoseconds { return self }
  Instant(i128(self) - i128(self).floor_mod(nanos_per_second))
}

// Returns none if rounding would leave the year 9999.
pub fn Instant.round_up(self, precision: Precision) -> Instant? {
  claim if result is some(rounded) { rounded >= self and precision.allows(rounded) }
  claim every at: Instant {
    if at >= self and precision.allows(at) { result is some(rounded) and rounded <= at }
  }

  if precision is :nanoseconds { return self }
  Instant.of(i128(self) + (-i128(self)).floor_mod(nanos_per_second))
}

pub table Problem | message: Str {
  malformed       | "isn't a valid time such as 2027-01-08T14:30:00+01:00"
  no_offset       | "needs an offset, such as Z or +01:00"
  bad_offset      | "has an offset of over 23 hours or 59 minutes"
  too_precise     | "has more than 9 fractional digits"
  out_of_range    | "is outside the years 0 to 9999 in UTC"
}

pub type ParsedTime = accepted(Instant) | refused(Problem)

// What holds of every accepted time, whether it's parsed alone or in a batch.
pub spec fn is_read_from(at: Instant, text: Str) -> Bool {
  came_from_go(at, text) and has_no_tenth_digit(text)
}

// Whether Go returned this instant for the text, with nothing of the offset that it was written
// with.
spec fn came_from_go(at: Instant, text: Str) -> Bool {
  any GoTime.parse(asked) returned readings {
    any i in 0..asked.size {
      asked[i] == text
        and readings.get(i) is some(:parsed(unix))
        and i128(at) == unix.seconds * 1_000_000_000 + unix.nanos
    }
  }
}

// Whether Go would have no tenth fractional digit to drop.
spec fn has_no_tenth_digit(text: Str) -> Bool {
  if text.bytes.find_where(byte => byte is '.' | ',') is some(mark) {
    mark + 10 >= text.size or any i in 1..=10 { not text[mark + i].is_digit() }
  }
}

pub fn parse(text: Str) -> Instant {
  claim if succeeds { is_read_from(result, text) }
  claim before GoTime.parse(asked) { asked == [text] }

  match parse_batch([text])[0] {
    :accepted(at) => at
    :refused(problem) => fail problem
  }
}

// Parses the texts with one call to Go. That runs in another process, and on a busy machine each
// call waits for it to get a core, so use this in place of calling `parse` in a loop.
pub fn parse_batch(texts: [Str]) -> List<ParsedTime> {
  claim result.size == texts.size
  claim every i, text in texts {
    if result[i] is :accepted(at) { is_read_from(at, text) }
  }

  if texts.is_empty() { return [] }
  readings = GoTime.parse(texts)
  List.filled_by(texts.size, i => from_reading(texts[i], readings[i]))
}

fn from_reading(text: Str, reading: Reading) -> ParsedTime {
  unix = match reading {
    :parsed(parsed) => parsed
    :no_offset => return :refused(:no_offset)
    :malformed => return :refused(:malformed)
  }

  if count_fraction_digits(text) > max_fraction_digits { return :refused(:too_precise) }
  if has_oversized_offset(text) { return :refused(:bad_offset) }

  nanos = i128(unix.seconds) * nanos_per_second + unix.nanos
  at = Instant.of(nanos) else return :refused(:out_of_range)
  :accepted(at)
}

// Go takes a comma for a decimal point too, and drops the digits after the ninth without an error.
fn count_fraction_digits(text: [u8]) -> Int {
  mark = text.find_in(decimal_marks) else return 0
  text.skip(mark + 1, digits) - (mark + 1)
}

// Go allows 24 hours and 60 minutes in an offset, which RFC 3339 doesn't.
fn has_oversized_offset(text: [u8]) -> Bool {
  text.last_items(6) is ['+' | '-', '2', '4', ..] | ['+' | '-', _, _, ':', '6', '0']
}

// Writes the instant in UTC, with no zeros at the end of its fraction.
pub fn Instant.utc(self) -> Text {
  seconds = Int(i128(self).floor_div(nanos_per_second))
  nanos = Int(i128(self).floor_mod(nanos_per_second))
  timestamp = Timestamp.from_stand_in((seconds, nanos)) else panic("an Instant fits a Timestamp")
  timestamp.text()
}
