// Steps a counter through the ticks in a span at which its correction changes.

must only panic explicitly

import ./calendar { Date, numbers_follow_dates }
import ./counters { Counter, Reading }
import ./instants { DateTime, Offset, instant_of }
import ./spans { Span }
import ./ticks { Tick, later_ticks_come_later, max_tick }

// A tick at which the counter wraps, or its calendar slips, or both. A calendar slips when it falls
// another day behind, by counting a leap day that the true one doesn't have.
pub data Event { reading: Reading, wrap: Wrap?, is_slip: Bool }

// What the display does when its counter returns to zero. It jumps from `shown_before`, which is
// what it showed one tick earlier, back to the epoch.
pub data Wrap { shown_before: DateTime, jump: Offset }

// The events that are still to come. A narrow counter can have billions, so they aren't a list.
pub type Events { pub readonly counter: Counter, next_tick: Tick, end_tick: Tick }

// Returns the counter's events in the span, in the order that they happen.
pub fn Events.new(counter: Counter, span: Span) -> Events {
  claim result.counter == counter
  claim every tick: Tick {
    result.covers(tick) == (span.start() <= counter.timebase.instant_of(tick) < span.end())
  }

  Events {
    counter,
    next_tick: counter.timebase.first_tick_from(span.start()),
    end_tick: counter.timebase.first_tick_from(span.end()),
  }
}

pub Events is Iterator {
  fn next(edit self) -> Event? {
    claim @counter == old @counter
    claim if result is some(event) {
      (old self).covers(event.reading.tick) and event.is_true_of(@counter)
    }

    claim (old self).wrap_count()
      == @wrap_count() + if result is some(event) and event.wrap is not none { 1 } else { 0 }

    // It moves to just after the event, and passes over no wrap or slip on the way.
    claim every tick: Tick {
      if result is some(event) and tick >= event.reading.tick {
        @covers(tick) == (tick > event.reading.tick and (old self).covers(tick))
      } else {
        not @covers(tick)
          and not ((old self).covers(tick)
            and (returns_to_zero(@counter, tick) or slips(@counter, tick)))
      }
    }

    slip = first_slip_from(@counter, @next_tick)
    tick = min(first_wrap_from(@counter, @next_tick), slip else @end_tick)
    proof count_up_to_wrap(@counter, @next_tick, min(tick, @end_tick))
    if tick >= @end_tick {
      @next_tick = @end_tick
      return none
    }

    @next_tick = tick + 1
    Event { reading: @counter.reading(tick), wrap: wrap_at(@counter, tick), is_slip: slip == tick }
  }
}

// Returns the reading at the first tick that's still to come, whether or not it's an event.
pub fn Events.first_reading(self) -> Reading? {
  claim if result is some(first) {
    @covers(first.tick) and first == @counter.reading(first.tick)
  }

  claim every tick: Tick {
    if @covers(tick) { result is some(first) and first.tick <= tick }
  }

  if @next_tick < @end_tick { @counter.reading(@next_tick) } else { none }
}

// Returns how many wraps are still to come, without stepping through them.
pub fn Events.wrap_count(self) -> i128 {
  claim result
    == wraps_before(@counter, max(@end_tick, @next_tick)) - wraps_before(@counter, @next_tick)

  first = first_wrap_from(@counter, @next_tick)
  if first >= @end_tick { 0 } else { (@end_tick - 1 - first) / @counter.limit() + 1 }
}

fn first_wrap_from(counter: Counter, tick: Tick) -> i128 {
  claim result >= tick
  claim every other: Tick {
    if tick <= other <= result { returns_to_zero(counter, other) == (other == result) }
  }

  // The counter holds zero at tick 0 too, but it hasn't returned there.
  start = max(tick, 1)
  count = counter.count_at(start)
  if count == 0 { start } else { start + counter.limit() - count }
}

fn first_slip_from(counter: Counter, tick: Tick) -> Tick? {
  claim if result is some(slip) { slip >= tick and slips(counter, slip) }
  claim every other: Tick {
    if other >= tick and slips(counter, other) { result is some(slip) and slip <= other }
  }

  previous = max(tick, 1) - 1
  date = try counter.calendar.next_slip_after(counter.true_time(previous).date)
  instant = instant_of(:gregorian, DateTime { date })
  prove every later: Tick {
    if later >= previous {
      (counter.reading(later).calendar_days == counter.reading(previous).calendar_days)
        == (counter.timebase.instant_of(later) < instant)
    }
  } by {
    correction_holds_until_slip(counter, previous, later, date)
  }

  prove every a: Tick {
    counter.timebase.instant_of(a) <= counter.timebase.instant_of(max_tick)
  } by {
    later_ticks_come_later(counter.timebase, a, max_tick)
  }

  if instant > counter.timebase.instant_of(max_tick) { return none }
  counter.timebase.first_tick_from(instant)
}

fn wrap_at(counter: Counter, tick: Tick) -> Wrap? {
  claim (result is not none) == returns_to_zero(counter, tick)
  claim if result is some(wrap) { is_wrap_of(counter, wrap) }

  if tick == 0 or counter.count_at(tick) != 0 { return none }
  shown_before = counter.shown_time(counter.count_at(tick - 1))
  before = instant_of(counter.calendar, shown_before)
  after = instant_of(counter.calendar, counter.shown_time(0))
  Wrap { shown_before, jump: Offset { nanoseconds: after - before } }
}

pub spec fn Events.ticks_left(self) -> Int { max(@end_tick - @next_tick, 0) }

pub spec fn Events.covers(self, tick: Tick) -> Bool { @next_tick <= tick < @end_tick }

pub spec fn returns_to_zero(counter: Counter, tick: Tick) -> Bool {
  tick > 0 and counter.count_at(tick - 1) != 0 and counter.count_at(tick) == 0
}

// Whether something happens at the event's tick, and the event says just what.
pub spec fn Event.is_true_of(self, counter: Counter) -> Bool {
  @reading == counter.reading(@reading.tick)
    and (@wrap is not none) == returns_to_zero(counter, @reading.tick)
    and @is_slip == slips(counter, @reading.tick)
    and (@wrap is not none or @is_slip)
    and if @wrap is some(wrap) { is_wrap_of(counter, wrap) }
}

// Whether the display jumps from the counter's highest value back to the epoch.
pub spec fn is_wrap_of(counter: Counter, wrap: Wrap) -> Bool {
  highest = counter.limit() - 1
  wrap.shown_before == counter.shown_time(u64(highest))
    and wrap.jump.nanoseconds == counter.timebase.epoch - counter.timebase.instant_of(highest)
}

spec fn wraps_before(counter: Counter, tick: Int) -> Int { (max(tick, 1) - 1) / counter.limit() }

pub spec fn slips(counter: Counter, tick: Tick) -> Bool {
  tick > 0 and counter.reading(tick - 1).calendar_days != counter.reading(tick).calendar_days
}

proof fn correction_holds_until_slip(counter: Counter, tick: Tick, later: Tick, slip: Date) {
  require counter.calendar.next_slip_after(counter.true_time(tick).date) == some(slip)
  claim if later >= tick {
    (counter.reading(later).calendar_days == counter.reading(tick).calendar_days)
      == (counter.timebase.instant_of(later) < instant_of(:gregorian, DateTime { date: slip }))
  }

  later_ticks_come_later(counter.timebase, later, tick)
  numbers_follow_dates(:gregorian, counter.true_time(later).date, counter.true_time(tick).date)
  numbers_follow_dates(:gregorian, counter.true_time(later).date, slip)
}

proof fn count_up_to_wrap(counter: Counter, from: Tick, to: Tick) {
  require to <= first_wrap_from(counter, from)
  claim if from <= to { wraps_before(counter, to) == wraps_before(counter, from) }
  claim wraps_before(counter, to + 1)
    == wraps_before(counter, to) + if returns_to_zero(counter, to) { 1 } else { 0 }
}
