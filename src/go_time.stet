// Go's time.Parse. go_time.go answers the port.

// The seconds since 1970 in UTC, and the nanoseconds within that second.
pub data UnixTime { seconds: Int, nanos: Nanos }
pub type Nanos = Int where 0 <= it < 1_000_000_000

pub type Reading = parsed(UnixTime) | no_offset | malformed

pub port GoTime {
  // Parses each text with the RFC 3339 layout. A time that only lacks its offset is `no_offset`.
  parse(texts: [Str]) readonly -> List<Reading>
    guarded claim result.size == texts.size
}
