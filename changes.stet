// Finds when a model's devices first need attention in a span.

must only panic explicitly

import ./counters { Counter }
import ./events { Event, Events, overflows, returns_to_zero, slips }
import ./instants { Instant, instant_of_time }
import ./spans { Span }
import ./ticks { Tick, later_ticks_come_later }

// An event after which a counter needs a new correction. That's any but a signed counter's wrap
// alone, where the display just moves on.
pub data Change { counter: Counter, event: Event }

fn Change.instant_by_tick(self) -> Instant {
  @counter.timebase.instant_of_tick(@event.reading.tick)
}

// Returns the earliest change of any of a model's counters. On a tie it's the first counter's.
pub fn first_change(counters: [Counter], span: Span) -> Change? {
  claim is_first_change(result, counters, span)

  var first: Change? = none
  for index, counter in counters {
    invariant is_first_change(first, counters[..index], span)

    event = first_change_of(counter, span) else continue
    change = Change { counter, event }
    if is_sooner(change, first) { first = change }
  }

  first
}

// A signed counter overflows between any two wraps, so this passes over one event at most.
fn first_change_of(counter: Counter, span: Span) -> Event? {
  claim if result is some(event) {
    changes_at(counter, span, event.reading.tick) and event.is_true_of(counter)
  }

  claim every tick: Tick {
    if changes_at(counter, span, tick) {
      result is some(event)
        and counter.timebase.instant_of_tick(event.reading.tick)
          <= counter.timebase.instant_of_tick(tick)
    }
  } by {
    if result is some(event) {
      later_ticks_come_later(counter.timebase, tick, event.reading.tick)
    }
  }

  spec all = Events(counter, span)
  for event in Events(counter, span) {
    invariant every tick: Tick {
      if _rest.covers(tick) { all.covers(tick) }
    }

    invariant every tick: Tick {
      if changes_at(counter, span, tick) { _rest.covers(tick) }
    }

    if not counter.is_signed or event.overflow is not none or event.is_slip { return event }
  }

  none
}

// Whether one change comes before another. None comes after them all.
pub fn is_sooner(a: Change?, b: Change?) -> Bool {
  first = a else return false
  second = b else return true
  first.instant_by_tick() < second.instant_by_tick()
}

// The same instant as `instant_by_tick`, but from the true time that the change's row gives. Claims
// go by this one, so that they fail if the code compares changes by anything else.
pub spec fn Change.instant_by_true_time(self) -> Int {
  instant_of_time(:gregorian, @event.reading.true_time)
}

pub spec fn counts_as_change(counter: Counter, tick: Tick) -> Bool {
  overflows(counter, tick)
    or slips(counter, tick)
    or (not counter.is_signed and returns_to_zero(counter, tick))
}

pub spec fn changes_at(counter: Counter, span: Span, tick: Tick) -> Bool {
  span.start() <= counter.timebase.instant_of_tick(tick) < span.end()
    and counts_as_change(counter, tick)
}

// Whether none of the counters has a change inside the span before an instant.
pub spec fn is_quiet_until(counters: [Counter], span: Span, instant: Int) -> Bool {
  every counter in counters {
    every tick: Tick {
      if changes_at(counter, span, tick) { instant <= counter.timebase.instant_of_tick(tick) }
    }
  }
}

// Whether a change is a real one of these counters, none has an earlier one, and none that's ahead
// of its counter has one at the same time. If there's no change, they have none in the span.
pub spec fn is_first_change(first: Change?, counters: [Counter], span: Span) -> Bool {
  change = first else return is_quiet_until(counters, span, span.end())
  changes_at(change.counter, span, change.event.reading.tick)
    and change.event.is_true_of(change.counter)
    and is_quiet_until(counters, span, change.instant_by_true_time())
    and any index, counter in counters {
      counter == change.counter
        and is_quiet_until(counters[..index], span, change.instant_by_true_time() + 1)
    }
}
