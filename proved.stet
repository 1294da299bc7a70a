// This file is only here for its proofs, which are about several calls. Users can't import it.

import ./calendar { numbers_follow_dates }
import ./counters { Counter }
import ./events { Events, returns_to_zero }
import ./instants { date_from }
import ./spans { Span }
import ./ticks { Tick }

// Stepping through a span's events finds each wrap on the span's days once, in order, and finds no
// others.
pub fn wrap_ticks(counter: Counter, span: Span) -> List<Tick> {
  claim terminates
  claim every tick: Tick {
    result.has(tick) == (is_in_span(counter, span, tick) and returns_to_zero(counter, tick))
  }

  claim every i in 1..result.size { result[i - 1] < result[i] }

  var found = List<Tick>(), events = Events(counter, span)
  spec all = events
  loop {
    decreases events.ticks_left()
    invariant every tick: Tick {
      if events.covers(tick) { all.covers(tick) }
    }

    invariant every tick: Tick {
      found.has(tick)
        == (all.covers(tick) and not events.covers(tick) and returns_to_zero(counter, tick))
    }

    invariant every i in 0..found.size {
      every tick: Tick {
        if events.covers(tick) { found[i] < tick }
      }
    }

    event = events.next() else break
    if event.wrap is not none { found.push(event.reading.tick) }
  }

  prove every tick: Tick { all.covers(tick) == is_in_span(counter, span, tick) } by {
    span_is_whole_days(counter, span, tick)
  }

  found
}

spec fn is_in_span(counter: Counter, span: Span, tick: Tick) -> Bool {
  date_from(span.first_day) <= counter.true_time(tick).date <= date_from(span.last_day)
}

proof fn span_is_whole_days(counter: Counter, span: Span, tick: Tick) {
  claim is_in_span(counter, span, tick)
    == (span.start() <= counter.timebase.instant_of(tick) < span.end())

  spec date = counter.true_time(tick).date
  numbers_follow_dates(:gregorian, date, date_from(span.first_day))
  numbers_follow_dates(:gregorian, date, date_from(span.last_day))
}
