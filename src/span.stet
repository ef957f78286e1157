// Times and lengths of time, in whole minutes.

import time

// The start of the year 10000.
export const last_minute = 4_223_371_680

// Minutes since 1970 began in UTC. A change of the clocks can't stretch a wait that's counted so.
pub type Minute = Int where 0 <= it <= last_minute, "a time must be in the years 1970 to 9999"

pub type Minutes = Int where 0 <= it <= last_minute, "a duration can't be negative"
pub type PositiveMinutes = Int where 1 <= it <= last_minute, "a duration must be at least a minute"

// As in "2026-03-01 10:00 UTC".
pub fn utc_text(minute: Minute) -> Text {
  moment = Moment.from_seconds(minute * 60)
  clock = time.time_of_day(moment)
  "{time.date(moment)} {clock.hour.zero_pad(2)}:{clock.minute.zero_pad(2)} UTC"
}

// The minutes from `start` up to `end`. The next thing may begin at `end`.
pub data Span { start: Minute, end: Minute } where start < end, "a span must end after it starts"

pub fn Span.minutes(self) -> Int { @end - @start }

pub fn Span.has(self, minute: Int) -> Bool { @start <= minute < @end }

pub fn Span.contains(self, inner: Span) -> Bool { @start <= inner.start and inner.end <= @end }

pub fn Span.overlaps(self, other: Span) -> Bool { @start < other.end and other.start < @end }
