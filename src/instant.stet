// Instants, which Go's time.Parse reads. This module refuses the texts that Go would misread.
import time { Timestamp }
import ./go_time { GoTime, Reading }

const nanos_per_second = 1_000_000_000
const nanos_per_ms = 1_000_000
const max_fraction_digits = 9
const digits = ascii_set("0123456789")
const decimal_marks = ascii_set(".,")

// RFC 3339 can write the years 0 to 9999.
const first_nano = i128(-62_167_219_200) * nanos_per_second
const last_nano = i128(253_402_300_800) * nanos_per_second - 1

// How many milliseconds a listed instant may be off by, either way.
pub type TimeError = Int where 0 <= it <= max_error_ms

const max_error_ms = 86_400_000
const margin = i128(max_error_ms) * nanos_per_ms

// The nanoseconds since 1970 in UTC. The offset isn't kept, so nothing can depend on it. An error
// can take a Time outside the years 0 to 9999, so only an Instant can be read or written.
pub type Time = distinct i128 where first_nano - margin <= i128(it) <= last_nano + margin
pub type Instant = Time where first_nano <= i128(it) <= last_nano

// The last instant that can be read or written.
pub const end_of_9999 = Instant(last_nano)

// A bound that leaves nothing out, not even a backup at the end of 9999 with the largest error.
pub const no_time_limit = Time(last_nano + margin)

pub fn earliest(listed: Instant, error: TimeError) -> Time {
  claim i128(result) == i128(listed) - error * 1_000_000

  Time(i128(listed) - error * nanos_per_ms)
}

pub fn latest(listed: Instant, error: TimeError) -> Time {
  claim i128(result) == i128(listed) + error * 1_000_000

  Time(i128(listed) + error * nanos_per_ms)
}

// How finely an instant may be given.
pub type Precision = nanoseconds | whole_seconds

pub spec fn Precision.allows(self, at: Instant) -> Bool {
  self is :nanoseconds or i128(at) % 1_000_000_000 == 0
}

pub fn Instant.round_down(self, precision: Precision) -> Instant {
  claim result <= self and precision.allows(result)
  claim every at: Instant {
    if at <= self and precision.allows(at) { at <= result }
  }

  if precision is :nanoseconds { return self }
  Instant(i128(self) - i128(self).floor_mod(nanos_per_second))
}

// Returns none if rounding would leave the year 9999.
pub fn Instant.round_up(self, precision: Precision) -> Instant? {
  claim if result is some(rounded) { rounded >= self and precision.allows(rounded) }
  claim every at: Instant {
    if at >= self and precision.allows(at) { result is some(rounded) and rounded <= at }
  }

  if precision is :nanoseconds { return self }
  Instant.of(i128(self) + (-i128(self)).floor_mod(nanos_per_second))
}

pub table Problem | message: Str {
  malformed       | "isn't a valid time such as 2027-01-08T14:30:00+01:00"
  no_offset       | "needs an offset, such as Z or +01:00"
  bad_offset      | "has an offset of over 23 hours or 59 minutes"
  too_precise     | "has more than 9 fractional digits"
  out_of_range    | "is outside the years 0 to 9999 in UTC"
}

pub fn parse(text: Str) -> Instant {
  // The result is the instant that Go read, with nothing of the offset that it was written with.
  claim if succeeds {
    any GoTime.parse(asked) returned readings {
      asked == [text]
        and readings is [:parsed(unix)]
        and i128(result) == unix.seconds * 1_000_000_000 + unix.nanos
    }
  }

  // Go never had a tenth fractional digit to drop.
  claim if succeeds and text.bytes.find_where(byte => byte is '.' | ',') is some(mark) {
    mark + 10 >= text.size or any i in 1..=10 { not text[mark + i].is_digit() }
  }

  from_reading(text, GoTime.parse([text])[0])
}

// Go runs in another process, and on a busy machine each call waits for that to get a core. So a
// call takes many texts. It doesn't take them all, so that a bad entry stops the reading early.
const texts_per_call = 4096

// Parses a list of texts in order. Use it in place of calling `parse` in a loop.
pub type Parser { texts: List<Str>, done: Size, batch: List<Reading> }

pub fn Parser.new(take texts: List<Str>) -> Parser { Parser { texts, done: 0, batch: [] } }

pub fn Parser.parse_next(edit self, text: Str) -> Instant {
  require @done < @texts.size and text == @texts[@done]

  place = @done % texts_per_call
  if place == 0 {
    @batch = GoTime.parse(@texts[@done..].first_items(texts_per_call))
  }

  @done += 1
  from_reading(text, @batch[place])
}

fn from_reading(text: Str, reading: Reading) -> Instant {
  unix = match reading {
    :parsed(parsed) => parsed
    :no_offset => fail Problem.no_offset
    :malformed => fail Problem.malformed
  }

  if count_fraction_digits(text) > max_fraction_digits { fail Problem.too_precise }
  if has_oversized_offset(text) { fail Problem.bad_offset }
  Instant.of(i128(unix.seconds) * nanos_per_second + unix.nanos) else fail Problem.out_of_range
}

// Go takes a comma for a decimal point too, and drops the digits after the ninth without an error.
fn count_fraction_digits(text: [u8]) -> Int {
  mark = text.find_in(decimal_marks) else return 0
  text.skip(mark + 1, digits) - (mark + 1)
}

// Go allows 24 hours and 60 minutes in an offset, which RFC 3339 doesn't.
fn has_oversized_offset(text: [u8]) -> Bool {
  text.last_items(6) is ['+' | '-', '2', '4', ..] | ['+' | '-', _, _, ':', '6', '0']
}

// Writes the instant in UTC, with no zeros at the end of its fraction.
pub fn Instant.utc(self) -> Text {
  seconds = Int(i128(self).floor_div(nanos_per_second))
  nanos = Int(i128(self).floor_mod(nanos_per_second))
  timestamp = Timestamp.from_stand_in((seconds, nanos)) else panic("an Instant fits a Timestamp")
  timestamp.text()
}
