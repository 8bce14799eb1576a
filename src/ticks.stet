// The schedule's time, which moves in steps of five minutes, as airport slots do.
import time { Timestamp }

pub const tick_minutes = 5
pub const ticks_per_hour = 60 / tick_minutes
const tick_length = 1m * tick_minutes

// Steps since the start of 1970, in UTC. `now` is always a Moment, and `now_tick` is the step that
// it's in.
pub type Tick = Int

pub spec fn micros_at(tick: Int) -> Int { tick * 5 * 60 * 1_000_000 }

pub fn at_or_before(moment: Moment) -> Tick {
  claim micros_at(result) <= moment.micros() < micros_at(result + 1)

  moment.micros().floor_div(tick_length.micros())
}

pub fn at_or_after(moment: Moment) -> Tick {
  claim micros_at(result - 1) < moment.micros() <= micros_at(result)

  moment.micros().ceil_div(tick_length.micros())
}

pub fn moment_of(tick: Tick) -> Moment {
  // That covers the years 0 to 9999, and more.
  claim if -1_000_000_000 <= tick <= 1_000_000_000 { result.micros() == micros_at(tick) }

  Moment.epoch() + tick_length * tick
}

pub fn timestamp(tick: Tick) -> Timestamp { Timestamp.of(moment_of(tick)) }

// `end` isn't part of the span, so one may start as another ends.
pub data Span { start: Tick, end: Tick }

pub fn Span.overlaps(self, other: Span) -> Bool { @start < other.end and other.start < @end }

// A timestamp stops at the years 0 and 9999, so a reply would show any other time wrongly.
pub fn Span.can_be_shown(self) -> Bool {
  timestamp(@start).moment() == moment_of(@start) and timestamp(@end).moment() == moment_of(@end)
}

// This can't overflow, which matters to the claims about every possible slot: they'd say nothing if
// testing one could panic.
pub fn Span.length(self) -> i128 { i128(@end) - i128(@start) }
