// Converts a counter's values to dates and back.

must only panic explicitly

import ./calendar { Calendar }
import ./instants { DateTime, instant_of, time_at }
import ./ticks { Tick, Timebase, later_ticks_come_later, max_tick }

pub const max_width = 64

pub type Width = Int where 1 <= it <= max_width

// One of a device's counters. It holds zero at the epoch, and goes up by one on each tick.
pub type Counter {
  pub readonly width: Width,
  pub readonly calendar: Calendar,
  internal timebase: Timebase,
}

internal fn Counter.new(width: Width, calendar: Calendar, timebase: Timebase) -> Counter {
  Counter { width, calendar, timebase }
}

// The lowest value that's too wide for the counter, and so the number of ticks between its wraps.
pub fn Counter.limit(self) -> i128 {
  claim result == 2.power(@width) and 2 <= result <= 1 << 64

  2 * i128(u64(1) << (@width - 1))
}

pub fn Counter.count_at(self, tick: Tick) -> u64 { u64(tick % @limit()) }

// Returns what the device displays while the counter holds `count`.
pub fn Counter.shown_time(self, count: u64) -> DateTime {
  require count < @limit()

  time_at(@calendar, @timebase.instant_of(count))
}

// Returns the value to which the device would set the counter for a time, which is rounded down to
// a tick. It's none if the time is outside the counter's range, or isn't in the device's calendar.
pub fn Counter.count_for(self, shown: DateTime) -> u64? {
  tick = try latest_tick(@timebase, @calendar, shown)
  if tick < @limit() { u64(tick) } else { none }
}

// Returns the true time at which a tick comes.
pub fn Counter.true_time(self, tick: Tick) -> DateTime {
  time_at(:gregorian, @timebase.instant_of(tick))
}

// Returns the latest tick that has come by a true time. It's none if the time is before the epoch,
// is after the last Tick, or isn't in the true calendar.
pub fn Counter.tick_at(self, true_time: DateTime) -> Tick? {
  latest_tick(@timebase, :gregorian, true_time)
}

fn latest_tick(timebase: Timebase, calendar: Calendar, time: DateTime) -> Tick? {
  claim every tick: Tick {
    if calendar.has(time.date) and timebase.instant_of(tick) == instant_of(calendar, time) {
      result == some(tick)
    }
  }

  prove every a: Tick {
    every b: Tick { (a < b) == (timebase.instant_of(a) < timebase.instant_of(b)) }
  } by {
    later_ticks_come_later(timebase, a, b)
  }

  instant = instant_of(calendar, time)
  if not calendar.has(time.date) { return none }
  if instant < timebase.epoch or instant > timebase.instant_of(max_tick) { return none }
  next = timebase.first_tick_from(instant)
  if timebase.instant_of(next) == instant { next } else { next - 1 }
}

pub proof fn shown_time_converts_back(counter: Counter, count: u64) {
  require count < 2.power(counter.width)
  claim counter.count_for(counter.shown_time(count)) == some(count)
}

pub proof fn true_time_converts_back(counter: Counter, tick: Tick) {
  claim counter.tick_at(counter.true_time(tick)) == some(tick)
}
