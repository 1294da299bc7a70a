// Converts a counter's values to dates and back.

must only panic explicitly

import ./calendar { Calendar, first_of_march, first_slip_is_in_march_2100, numbers_follow_dates }
import ./instants { DateTime, Instant, Offset, instant_of_time, nanoseconds_per_day, time_at }
import ./ticks { SignedTick, Tick, Timebase, later_ticks_come_later, max_tick, min_signed_tick }

pub const max_width = 64

pub type Width = Int where 1 <= it <= max_width

// One of a device's counters. It holds zero at the epoch, and goes up by one on each tick. Its
// value, or count, is always its bits. If it's signed, the upper half of those stand for negative
// numbers.
pub type Counter {
  pub readonly width: Width,
  pub readonly is_signed: Bool,
  pub readonly calendar: Calendar,
  internal readonly timebase: Timebase,
}
  claim starts_on_true_date(@calendar, @timebase)

// Whether a calendar is right at the epoch, and stays so until 1 March 2100.
internal spec fn starts_on_true_date(calendar: Calendar, timebase: Timebase) -> Bool {
  epoch = time_at(:gregorian, timebase.epoch).date
  calendar is :gregorian or first_of_march(1900) <= epoch < first_of_march(2100)
}

internal fn Counter.new(
  width: Width,
  calendar: Calendar,
  timebase: Timebase,
  is_signed: Bool = false,
) -> Counter {
  proved require starts_on_true_date(calendar, timebase)

  Counter { width, is_signed, calendar, timebase }
}

// The lowest value that's too wide for the counter, and so the number of ticks between its wraps.
pub fn Counter.limit(self) -> i128 {
  claim result == 2.power(@width) and 2 <= result <= 1 << 64

  2 * i128(u64(1) << (@width - 1))
}

pub fn Counter.lowest_number(self) -> SignedTick {
  claim 2 * result == if @is_signed { -(2.power(@width)) } else { 0 }

  if @is_signed { -(@limit() >> 1) } else { 0 }
}

pub fn Counter.highest_number(self) -> SignedTick {
  claim result == @lowest_number() + 2.power(@width) - 1

  @lowest_number() + @limit() - 1
}

// Returns the number that a value stands for.
pub fn Counter.number_of(self, count: u64) -> SignedTick {
  require count < @limit()
  claim result
    == count - if @is_signed and 2 * count >= 2.power(@width) { 2.power(@width) } else { 0 }

  if @is_signed and count > @highest_number() { count - @limit() } else { count }
}

pub fn Counter.count_at(self, tick: Tick) -> u64 {
  claim result == tick % 2.power(@width)

  u64(tick % @limit())
}

// Returns what the device displays while the counter holds `count`.
pub fn Counter.shown_time(self, count: u64) -> DateTime {
  require count < @limit()
  claim @calendar.has(result.date)
    and instant_of_time(@calendar, result) == @timebase.instant_of_tick(@number_of(count))

  time_at(@calendar, @timebase.instant_of_tick(@number_of(count)))
}

// Returns the value to which the device would set the counter for a time, which is rounded down to
// a tick. It's none if the time is outside the counter's range, or isn't in the device's calendar.
pub fn Counter.count_for(self, shown: DateTime) -> u64? {
  claim never panics

  // The counter is never set to a value that it can't hold.
  claim if result is some(count) { count < 2.power(@width) }

  spec wanted = instant_of_time(@calendar, shown)
  claim (result is not none)
    == (@calendar.has(shown.date)
      and @timebase.instant_of_tick(@lowest_number())
        <= wanted
        < @timebase.instant_of_tick(@highest_number() + 1))
  claim if result is some(count) { is_latest_tick(@timebase, @number_of(count), wanted) }

  if not @calendar.has(shown.date) { return none }
  instant = instant_of_time(@calendar, shown)
  if instant < @timebase.instant_of_tick(@lowest_number()) { return none }
  if instant >= @timebase.instant_of_tick(@highest_number() + 1) { return none }
  proof later_ticks_come_later(@timebase, @lowest_number(), min_signed_tick)
  proof later_ticks_come_later(@timebase, max_tick, @highest_number() + 1)
  number = @timebase.last_tick_by(instant)
  u64(if number < 0 { number + @limit() } else { number })
}

// Returns the true time at which a tick comes.
pub fn Counter.true_time(self, tick: Tick) -> DateTime {
  claim Calendar.gregorian.has(result.date)
    and instant_of_time(:gregorian, result) == @timebase.instant_of_tick(tick)

  time_at(:gregorian, @timebase.instant_of_tick(tick))
}

// Returns the latest tick that has come by a true time. It's none if the time is before the epoch,
// is after the last Tick, or isn't in the true calendar.
pub fn Counter.tick_at(self, true_time: DateTime) -> Tick? {
  spec wanted = instant_of_time(:gregorian, true_time)
  claim (result is not none)
    == (Calendar.gregorian.has(true_time.date)
      and @timebase.epoch <= wanted <= @timebase.instant_of_tick(max_tick))
  claim if result is some(tick) { is_latest_tick(@timebase, tick, wanted) }

  if not Calendar.gregorian.has(true_time.date) { return none }
  instant = instant_of_time(:gregorian, true_time)
  if instant < @timebase.epoch or instant > @timebase.instant_of_tick(max_tick) { return none }
  @timebase.last_tick_by(instant)
}

// What a counter holds and shows at one tick, beside the truth.
pub data Reading {
  tick: Tick,
  count: u64,
  shown_time: DateTime,
  true_time: DateTime,
  // What to add to the shown time, counting days as the device does. See `Counter.correct`.
  correction: Offset,
  // The part of the correction that's due to the calendar. The rest is due to wraps and overflows.
  calendar_days: i128,
  // What `number` gives if that's negative, and so isn't the count. Call `number` to read it. It's
  // stored this way so that a caller who builds an unsigned counter's reading can leave it out.
  negative_number: Int? = none,
}

// Returns the number that the count stands for, as `Counter.number_of` does.
pub fn Reading.number(self) -> i128 {
  if @negative_number is some(number) { number } else { @count }
}

pub fn Counter.reading(self, tick: Tick) -> Reading {
  claim result.tick == tick and result.count == tick % 2.power(@width)
  claim result.shown_time == @shown_time(result.count) and result.true_time == @true_time(tick)
  claim result.number() == @number_of(result.count)

  count = @count_at(tick)
  number = @number_of(count)
  true_time = @true_time(tick)
  days_behind = @calendar.days_behind(true_time.date)
  shown = @timebase.instant_of_tick(number)
  lost_to_rollovers = @timebase.instant_of_tick(tick) - shown
  Reading {
    tick,
    count,
    shown_time: time_at(@calendar, shown),
    true_time,
    correction: Offset { nanoseconds: lost_to_rollovers + days_behind * nanoseconds_per_day },
    calendar_days: days_behind,
    negative_number: if number < 0 { Int(number) } else { none },
  }
}

// Adds a correction to a shown time. Days are counted on the device's calendar, so one day after
// 28 February 2100 may be the 29th. It's none if the shown time isn't in that calendar, or the sum
// is out of range. Only a signed counter's range goes back before the true year 0.
pub fn Counter.correct(self, shown: DateTime, correction: Offset) -> DateTime? {
  spec corrected = instant_of_time(@calendar, shown) + correction.nanoseconds
  claim (result is not none)
    == (@calendar.has(shown.date)
      and (@is_signed or corrected >= 0)
      and Instant.of(corrected) is not none)
  claim if result is some(time) {
    @calendar.has(time.date) and instant_of_time(@calendar, time) == corrected
  }

  if not @calendar.has(shown.date) { return none }
  sum = try instant_of_time(@calendar, shown).checked_add(correction.nanoseconds)
  if sum < 0 and not @is_signed { return none }
  time_at(@calendar, try Instant.of(sum))
}

// Whether the ticks that have come by an instant are exactly those up to `latest`.
pub spec fn is_latest_tick(timebase: Timebase, latest: Int, instant: Int) -> Bool {
  every tick: SignedTick {
    (tick <= latest) == (timebase.instant_of_tick(tick) <= instant)
  }
}

pub proof fn shown_time_converts_back(counter: Counter, count: u64) {
  require count < 2.power(counter.width)
  claim counter.count_for(counter.shown_time(count)) == some(count)

  // No two ticks share an instant, so the number that's found is the only one that fits.
  spec number = counter.number_of(count)
  later_ticks_come_later(counter.timebase, number, counter.lowest_number())
  later_ticks_come_later(counter.timebase, number, number + 1)
}

pub proof fn true_time_converts_back(counter: Counter, tick: Tick) {
  claim counter.tick_at(counter.true_time(tick)) == some(tick)

  later_ticks_come_later(counter.timebase, max_tick, tick)
  later_ticks_come_later(counter.timebase, tick, min(tick + 1, max_tick))
}

pub proof fn correction_gives_true_time(counter: Counter, tick: Tick) {
  spec reading = counter.reading(tick)
  claim counter.correct(reading.shown_time, reading.correction) == some(counter.true_time(tick))

  spec true_time = counter.true_time(tick)
  spec sum = instant_of_time(counter.calendar, reading.shown_time) + reading.correction.nanoseconds
  prove sum == instant_of_time(counter.calendar, true_time)
  numbers_follow_dates(counter.calendar, time_at(counter.calendar, sum).date, true_time.date)
}

pub proof fn correction_starts_in_march_2100(counter: Counter, tick: Tick) {
  spec date = counter.true_time(tick).date
  spec days_behind = counter.reading(tick).calendar_days
  claim if counter.calendar is :gregorian or date < first_of_march(2100) { days_behind == 0 }
  claim if counter.calendar is :every_fourth_year {
    (days_behind == 1) == (first_of_march(2100) <= date < first_of_march(2200))
  }

  if counter.calendar is :every_fourth_year { first_slip_is_in_march_2100(date) }
}

// Until its first wrap or overflow, or 1 March 2100, a device shows the true time.
pub proof fn device_starts_out_right(counter: Counter, count: u64) {
  require count <= counter.highest_number()
  require counter.calendar is :gregorian or counter.true_time(count).date < first_of_march(2100)
  claim counter.shown_time(count) == counter.true_time(count)

  correction_starts_in_march_2100(counter, count)
  numbers_follow_dates(
    counter.calendar,
    counter.shown_time(count).date,
    counter.true_time(count).date,
  )
}

// Until its first wrap or overflow, a counter needs no correction but the calendar's.
pub proof fn only_slips_need_correcting_until_rollover(counter: Counter, tick: Tick) {
  require tick <= counter.highest_number()

  spec reading = counter.reading(tick)
  claim reading.correction.nanoseconds == reading.calendar_days * 86_400_000_000_000
}
