// Steps a counter through the wraps in a span.

must only panic explicitly

import ./counters { Counter, Reading }
import ./instants { DateTime, Offset, instant_of }
import ./spans { Span }
import ./ticks { Tick }

// A tick at which the counter wraps.
pub data Event { reading: Reading, wrap: Wrap? }

// What the display does when its counter returns to zero. It jumps from `shown_before`, which is
// what it showed one tick earlier, back to the epoch.
pub data Wrap { shown_before: DateTime, jump: Offset }

// The events that are still to come. A narrow counter can have billions, so they aren't a list.
pub type Events { pub readonly counter: Counter, next_tick: Tick, end_tick: Tick }

// Returns the counter's events in the span, in the order that they happen.
pub fn Events.new(counter: Counter, span: Span) -> Events {
  claim result.counter == counter
  claim every tick: Tick {
    result.covers(tick) == (span.start() <= counter.timebase.instant_of(tick) < span.end())
  }

  Events {
    counter,
    next_tick: counter.timebase.first_tick_from(span.start()),
    end_tick: counter.timebase.first_tick_from(span.end()),
  }
}

pub Events is Iterator {
  fn next(edit self) -> Event? {
    claim @counter == old @counter
    claim if result is some(event) {
      event.reading == @counter.reading(event.reading.tick)
        and (old self).covers(event.reading.tick)
        and (event.wrap is not none) == returns_to_zero(@counter, event.reading.tick)
    }

    // It moves to just after the event, and passes over no wrap on the way.
    claim every tick: Tick {
      if result is some(event) and tick >= event.reading.tick {
        @covers(tick) == (tick > event.reading.tick and (old self).covers(tick))
      } else {
        not @covers(tick) and not ((old self).covers(tick) and returns_to_zero(@counter, tick))
      }
    }

    tick = first_wrap_from(@counter, @next_tick)
    if tick >= @end_tick {
      @next_tick = @end_tick
      return none
    }

    @next_tick = tick + 1
    Event { reading: @counter.reading(tick), wrap: wrap_at(@counter, tick) }
  }
}

// Returns how many wraps are still to come, without stepping through them.
pub fn Events.wrap_count(self) -> i128 {
  first = first_wrap_from(@counter, @next_tick)
  if first >= @end_tick { 0 } else { (@end_tick - 1 - first) / @counter.limit() + 1 }
}

fn first_wrap_from(counter: Counter, tick: Tick) -> i128 {
  claim result >= tick
  claim every other: Tick {
    if tick <= other <= result { returns_to_zero(counter, other) == (other == result) }
  }

  // The counter holds zero at tick 0 too, but it hasn't returned there.
  start = max(tick, 1)
  count = counter.count_at(start)
  if count == 0 { start } else { start + counter.limit() - count }
}

fn wrap_at(counter: Counter, tick: Tick) -> Wrap? {
  claim (result is not none) == returns_to_zero(counter, tick)

  if tick == 0 or counter.count_at(tick) != 0 { return none }
  shown_before = counter.shown_time(counter.count_at(tick - 1))
  before = instant_of(counter.calendar, shown_before)
  after = instant_of(counter.calendar, counter.shown_time(0))
  Wrap { shown_before, jump: Offset { nanoseconds: after - before } }
}

pub spec fn Events.covers(self, tick: Tick) -> Bool { @next_tick <= tick < @end_tick }

pub spec fn returns_to_zero(counter: Counter, tick: Tick) -> Bool {
  tick > 0 and counter.count_at(tick - 1) != 0 and counter.count_at(tick) == 0
}
