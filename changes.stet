// Finds when a model's devices first need attention in a span.

must only panic explicitly

import ./counters { Counter }
import ./events { Event, Events }
import ./spans { Span }

// An event after which a counter needs a new correction. That's any but a signed counter's wrap
// alone, where the display just moves on.
pub data Change { counter: Counter, event: Event }

// Returns the earliest change of any of a model's counters. On a tie it's the first counter's.
pub fn first_change(counters: [Counter], span: Span) -> Change? {
  var first: Change? = none
  for counter in counters {
    event = first_change_of(counter, span) else continue
    change = Change { counter, event }
    if is_sooner(change, first) { first = change }
  }

  first
}

// A signed counter overflows between any two wraps, so this passes over one event at most.
fn first_change_of(counter: Counter, span: Span) -> Event? {
  for event in Events(counter, span) {
    if not counter.is_signed or event.overflow is not none or event.is_slip { return event }
  }

  none
}

// Whether one change comes before another. None comes after them all.
pub fn is_sooner(a: Change?, b: Change?) -> Bool {
  first = a else return false
  second = b else return true
  first.event.reading.true_time < second.event.reading.true_time
}
