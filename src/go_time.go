// The Go side of go_time.stet. stet adds its types and a main function to this package.
package main

import "time"

// Parse returns a reading for each text, in order.
func Parse(texts []string) []Reading {
	readings := make([]Reading, len(texts))
	for i, text := range texts {
		readings[i] = parseOne(text)
	}

	return readings
}

// parseOne reads text with the RFC 3339 layout, which needs Z or a numeric offset.
func parseOne(text string) Reading {
	if parsed, err := time.Parse(time.RFC3339, text); err == nil {
		return ReadingParsed{UnixTime{Seconds: Int(parsed.Unix()), Nanos: parsed.Nanosecond()}}
	}

	// Go takes a time in this layout to be in UTC. That's a guess, so it only picks the message.
	if _, err := time.Parse("2006-01-02T15:04:05", text); err == nil {
		return ReadingNoOffset{}
	}

	return ReadingMalformed{}
}
