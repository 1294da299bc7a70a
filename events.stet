// Finds what a counter holds as a span opens, and steps it through the ticks in the span at which
// it wraps, overflows or slips.

must only panic explicitly

import ./calendar { Date, numbers_follow_dates }
import ./counters { Counter, Reading, is_latest_tick }
import ./instants { DateTime, Offset, instant_of_time }
import ./spans { Span }
import ./ticks { Tick, later_ticks_come_later, max_tick }

// A tick at which the counter wraps or overflows, or its calendar slips, or both. A calendar slips
// when it falls another day behind the true one.
pub data Event { reading: Reading, wrap: Wrap?, overflow: Overflow? = none, is_slip: Bool }

// What the display does when its counter returns to zero. It jumps from `shown_before`, which is
// what it showed one tick earlier, to the epoch. For a signed counter that's one tick forward.
pub data Wrap { shown_before: DateTime, jump: Offset }

// The same facts about a signed counter's step from its highest number to its lowest.
pub type Overflow = Wrap

// A wrap or an overflow, for code that handles both alike. The record itself has to be called Wrap,
// since that's the name that a caller sees when it prints one.
pub type Rollover = Wrap

// Returns the reading that the device holds as the span opens, whose tick may be from before the
// span. If the span opens before the epoch it's tick 0's, and if it ends before then there's none.
pub fn start_reading(counter: Counter, span: Span) -> Reading? {
  claim (result is none) == (span.end() <= counter.timebase.epoch)
  claim if result is some(start) {
    start == counter.reading(start.tick)
      and if span.start() < counter.timebase.epoch {
        start.tick == 0
      } else {
        is_latest_tick(counter.timebase, start.tick, span.start())
      }
  }

  if span.end() <= counter.timebase.epoch { return none }
  opening = max(span.start(), counter.timebase.epoch)
  next_tick = counter.timebase.first_tick_from(opening + 1)
  counter.reading(next_tick - 1)
}

// The events that are still to come. A narrow counter can have billions, so they aren't a list.
pub type Events { pub readonly counter: Counter, next_tick: Tick, end_tick: Tick }

// Returns the counter's events in the span, in the order that they happen.
pub fn Events.new(counter: Counter, span: Span) -> Events {
  claim result.counter == counter
  claim every tick: Tick {
    result.covers(tick) == (span.start() <= counter.timebase.instant_of_tick(tick) < span.end())
  }

  Events {
    counter,
    next_tick: counter.timebase.first_tick_from(span.start()),
    end_tick: counter.timebase.first_tick_from(span.end()),
  }
}

pub Events is Iterator {
  fn next(edit self) -> Event? {
    claim @counter == old @counter
    claim if result is some(event) {
      (old self).covers(event.reading.tick) and event.is_true_of(@counter)
    }

    claim (old self).wrap_count()
      == @wrap_count() + if result is some(event) and event.wrap is not none { 1 } else { 0 }

    claim (old self).overflow_count()
      == @overflow_count()
        + if result is some(event) and event.overflow is not none { 1 } else { 0 }

    // It moves to just after the event, and passes over no other on the way.
    claim every tick: Tick {
      if result is some(event) and tick >= event.reading.tick {
        @covers(tick) == (tick > event.reading.tick and (old self).covers(tick))
      } else {
        not @covers(tick) and not ((old self).covers(tick) and has_event(@counter, tick))
      }
    }

    slip = first_slip_from(@counter, @next_tick)
    wrap = first_wrap_from(@counter, @next_tick)
    overflow = first_overflow_from(@counter, @next_tick)
    tick = min(min(wrap, overflow else wrap), slip else @end_tick)
    proof count_up_to_wrap(@counter, @next_tick, min(tick, @end_tick))
    proof count_up_to_overflow(@counter, @next_tick, min(tick, @end_tick))
    if tick >= @end_tick {
      @next_tick = @end_tick
      return none
    }

    @next_tick = tick + 1
    Event {
      reading: @counter.reading(tick),
      wrap: if wrap == tick { wrap_of(@counter) } else { none },
      overflow: if overflow == tick { overflow_of(@counter) } else { none },
      is_slip: slip == tick,
    }
  }
}

// Returns the reading at the first tick that's still to come, whether or not it's an event. It's
// here for callers who want the first tick inside a span. Reports don't use it: a `start` row has
// the tick that's held as the span opens, which may be earlier.
pub fn Events.first_reading(self) -> Reading? {
  claim if result is some(first) {
    @covers(first.tick) and first == @counter.reading(first.tick)
  }

  claim every tick: Tick {
    if @covers(tick) { result is some(first) and first.tick <= tick }
  }

  if @next_tick < @end_tick { @counter.reading(@next_tick) } else { none }
}

// Returns how many wraps are still to come, without stepping through them.
pub fn Events.wrap_count(self) -> i128 {
  claim result
    == wraps_before(@counter, max(@end_tick, @next_tick)) - wraps_before(@counter, @next_tick)

  @repeats_from(first_wrap_from(@counter, @next_tick))
}

// Returns how many overflows are still to come, without stepping through them.
pub fn Events.overflow_count(self) -> i128 {
  claim result
    == overflows_before(@counter, max(@end_tick, @next_tick))
      - overflows_before(@counter, @next_tick)

  @repeats_from(first_overflow_from(@counter, @next_tick) else return 0)
}

// How often, from a tick to the end of the span, the counter holds what it does at that tick.
fn Events.repeats_from(self, first: i128) -> i128 {
  proved require first >= 0

  if first >= @end_tick { 0 } else { (@end_tick - 1 - first) / @counter.limit() + 1 }
}

fn first_wrap_from(counter: Counter, tick: Tick) -> i128 {
  claim result >= tick
  claim every other: Tick {
    if tick <= other <= result { returns_to_zero(counter, other) == (other == result) }
  }

  // The counter holds zero at tick 0 too, but it hasn't returned there.
  start = max(tick, 1)
  count = counter.count_at(start)
  if count == 0 { start } else { start + counter.limit() - count }
}

fn first_overflow_from(counter: Counter, tick: Tick) -> i128? {
  claim (result is not none) == counter.is_signed
  claim if result is some(first) {
    first >= tick and every other: Tick {
      if tick <= other <= first { overflows(counter, other) == (other == first) }
    }
  }

  if not counter.is_signed { return none }
  ticks_to_go = counter.highest_number() + 1 - counter.count_at(tick)
  tick + ticks_to_go + if ticks_to_go < 0 { counter.limit() } else { 0 }
}

fn first_slip_from(counter: Counter, tick: Tick) -> Tick? {
  claim if result is some(slip) { slip >= tick and slips(counter, slip) }
  claim every other: Tick {
    if other >= tick and slips(counter, other) { result is some(slip) and slip <= other }
  }

  previous = max(tick, 1) - 1
  date = try counter.calendar.next_slip_after(counter.true_time(previous).date)
  instant = instant_of_time(:gregorian, DateTime { date })
  prove every later: Tick {
    if later >= previous {
      (counter.reading(later).calendar_days == counter.reading(previous).calendar_days)
        == (counter.timebase.instant_of_tick(later) < instant)
    }
  } by {
    correction_holds_until_slip(counter, previous, later, date)
  }

  prove every a: Tick {
    counter.timebase.instant_of_tick(a) <= counter.timebase.instant_of_tick(max_tick)
  } by {
    later_ticks_come_later(counter.timebase, a, max_tick)
  }

  if instant > counter.timebase.instant_of_tick(max_tick) { return none }
  counter.timebase.first_tick_from(instant)
}

fn wrap_of(counter: Counter) -> Wrap {
  claim is_wrap_of(counter, result)

  rollover_between(counter, u64(counter.limit() - 1), 0)
}

fn overflow_of(counter: Counter) -> Overflow {
  proved require counter.is_signed
  claim is_overflow_of(counter, result)

  highest = u64(counter.highest_number())
  rollover_between(counter, highest, highest + 1)
}

fn rollover_between(counter: Counter, before: u64, after: u64) -> Rollover {
  proved require before < counter.limit(), after < counter.limit()

  nanoseconds = counter.timebase.instant_of_tick(counter.number_of(after))
    - counter.timebase.instant_of_tick(counter.number_of(before))
  Rollover { shown_before: counter.shown_time(before), jump: Offset { nanoseconds } }
}

pub spec fn Events.ticks_left(self) -> Int { max(@end_tick - @next_tick, 0) }

pub spec fn Events.covers(self, tick: Tick) -> Bool { @next_tick <= tick < @end_tick }

pub spec fn returns_to_zero(counter: Counter, tick: Tick) -> Bool {
  tick > 0 and counter.count_at(tick - 1) != 0 and counter.count_at(tick) == 0
}

pub spec fn overflows(counter: Counter, tick: Tick) -> Bool {
  counter.is_signed
    and tick > 0
    and counter.number_of(counter.count_at(tick - 1)) == counter.highest_number()
    and counter.number_of(counter.count_at(tick)) == counter.lowest_number()
}

pub spec fn has_event(counter: Counter, tick: Tick) -> Bool {
  returns_to_zero(counter, tick) or overflows(counter, tick) or slips(counter, tick)
}

// Whether something happens at the event's tick, and the event says just what.
pub spec fn Event.is_true_of(self, counter: Counter) -> Bool {
  @reading == counter.reading(@reading.tick)
    and (@wrap is not none) == returns_to_zero(counter, @reading.tick)
    and (@overflow is not none) == overflows(counter, @reading.tick)
    and @is_slip == slips(counter, @reading.tick)
    and (@wrap is not none or @overflow is not none or @is_slip)
    and (if @wrap is some(wrap) { is_wrap_of(counter, wrap) })
    and if @overflow is some(overflow) { is_overflow_of(counter, overflow) }
}

// Whether the display jumps to the epoch from the counter's highest value, which stands for -1 if
// it's signed.
pub spec fn is_wrap_of(counter: Counter, wrap: Wrap) -> Bool {
  highest = counter.limit() - 1
  number = if counter.is_signed { -1 } else { highest }
  wrap.shown_before == counter.shown_time(u64(highest))
    and wrap.jump.nanoseconds == counter.timebase.epoch - counter.timebase.instant_of_tick(number)
}

// Whether the display jumps from the time of a signed counter's highest number to its lowest's.
pub spec fn is_overflow_of(counter: Counter, overflow: Overflow) -> Bool {
  half = counter.limit() / 2
  overflow.shown_before == counter.shown_time(u64(half - 1))
    and overflow.jump.nanoseconds
      == counter.timebase.instant_of_tick(-half) - counter.timebase.instant_of_tick(half - 1)
}

spec fn wraps_before(counter: Counter, tick: Int) -> Int { (max(tick, 1) - 1) / counter.limit() }

spec fn overflows_before(counter: Counter, tick: Int) -> Int {
  if counter.is_signed { (max(tick, 1) - 1 + counter.limit() / 2) / counter.limit() } else { 0 }
}

pub spec fn slips(counter: Counter, tick: Tick) -> Bool {
  tick > 0 and counter.reading(tick - 1).calendar_days != counter.reading(tick).calendar_days
}

proof fn correction_holds_until_slip(counter: Counter, tick: Tick, later: Tick, slip: Date) {
  require counter.calendar.next_slip_after(counter.true_time(tick).date) == some(slip)
  claim if later >= tick {
    (counter.reading(later).calendar_days == counter.reading(tick).calendar_days)
      == (counter.timebase.instant_of_tick(later)
        < instant_of_time(:gregorian, DateTime { date: slip }))
  }

  later_ticks_come_later(counter.timebase, later, tick)
  numbers_follow_dates(:gregorian, counter.true_time(later).date, counter.true_time(tick).date)
  numbers_follow_dates(:gregorian, counter.true_time(later).date, slip)
}

proof fn count_up_to_wrap(counter: Counter, from: Tick, to: Tick) {
  require to <= first_wrap_from(counter, from)
  claim if from <= to { wraps_before(counter, to) == wraps_before(counter, from) }
  claim wraps_before(counter, to + 1)
    == wraps_before(counter, to) + if returns_to_zero(counter, to) { 1 } else { 0 }
}

proof fn count_up_to_overflow(counter: Counter, from: Tick, to: Tick) {
  require if first_overflow_from(counter, from) is some(first) { to <= first }
  claim if from <= to {
    overflows_before(counter, to) == overflows_before(counter, from)
  }

  claim overflows_before(counter, to + 1)
    == overflows_before(counter, to) + if overflows(counter, to) { 1 } else { 0 }
}
