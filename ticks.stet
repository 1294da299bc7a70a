// Says when each tick of a device's clock comes.

must only panic explicitly

import ./instants { Instant, NearInstant, nanoseconds_per_second }

// With these limits a tick is at least a nanosecond, so each has an instant of its own, and the
// arithmetic fits in 128 bits.
pub const max_tick_seconds = 100_000_000
pub const max_tick_divisor = nanoseconds_per_second

pub type TickSeconds = Int where 1 <= it <= max_tick_seconds
pub type TickDivisor = Int where 1 <= it <= max_tick_divisor

// The range holds any 64-bit count, and 10,000 years of the shortest tick.
pub const max_tick: i128 = 400_000_000_000_000_000_000

// A number of ticks since the epoch. Unlike a counter, it never wraps.
pub type Tick = i128 where 0 <= it <= max_tick

// The lowest number that a signed 64-bit counter holds.
pub const min_signed_tick: i128 = -9_223_372_036_854_775_808

// A number of ticks after the epoch, or before it if it's negative.
pub type SignedTick = i128 where min_signed_tick <= it <= max_tick

// Tick 0 comes at the epoch, and each lasts `seconds / divided_by` seconds.
pub data Timebase { epoch: NearInstant, seconds: TickSeconds, divided_by: TickDivisor }

// Each instant is worked out from the epoch and rounded down, so rounding never adds up.
pub fn Timebase.instant_of_tick(self, tick: SignedTick) -> Instant {
  claim if tick >= 0 { result >= @epoch + tick } else { result <= @epoch + tick }

  // It's no later than the exact time, and less than a nanosecond earlier.
  claim 0 <= tick * @seconds * 1_000_000_000 - (result - @epoch) * @divided_by < @divided_by

  @epoch + (tick * @scaled_length()).floor_div(@divided_by)
}

// Returns the first tick that comes at or after an instant.
pub fn Timebase.first_tick_from(self, instant: Instant) -> Tick {
  proved require instant <= @instant_of_tick(max_tick)
  claim every tick: Tick { (tick >= result) == (@instant_of_tick(tick) >= instant) }

  if instant <= @epoch { return 0 }
  ((instant - @epoch) * @divided_by - 1) / @scaled_length() + 1
}

// Returns the last tick that comes at or before an instant, counting back past the epoch too.
pub fn Timebase.last_tick_by(self, instant: Instant) -> SignedTick {
  proved require @instant_of_tick(min_signed_tick) <= instant <= @instant_of_tick(max_tick)
  claim every tick: SignedTick { (tick <= result) == (@instant_of_tick(tick) <= instant) }

  ((instant + 1 - @epoch) * @divided_by - 1).floor_div(@scaled_length())
}

// The length of `divided_by` ticks, in nanoseconds.
fn Timebase.scaled_length(self) -> Int { @seconds * nanoseconds_per_second }

pub proof fn later_ticks_come_later(timebase: Timebase, a: SignedTick, b: SignedTick) {
  claim (a < b) == (timebase.instant_of_tick(a) < timebase.instant_of_tick(b))
}

// A number of ticks lasts as long wherever it starts, apart from rounding.
pub proof fn ticks_pass_evenly(timebase: Timebase, from: SignedTick, to: SignedTick) {
  require from <= to

  spec exact = (to - from) * timebase.seconds * 1_000_000_000
  spec rounding =
    timebase.instant_of_tick(to) - timebase.instant_of_tick(from) - exact / timebase.divided_by
  claim 0 <= rounding <= 1
  claim if timebase.seconds * 1_000_000_000 % timebase.divided_by == 0 { rounding == 0 }
}
