// This file is only here for its proofs, which are about several calls. Users can't import it.

import ./calendar { numbers_follow_dates }
import ./changes { changes_at, counts_as_change, first_change }
import ./counters { Counter }
import ./events { Event, Events, has_event, overflows, returns_to_zero }
import ./instants { date_from, instant_of_time }
import ./spans { Span }
import ./ticks { Tick, later_ticks_come_later, ticks_pass_evenly }

pub type RolloverKind = wrap | overflow

// Stepping through a span's events finds each wrap on the span's days once, in order, and finds no
// others. The same goes for overflows, of which an unsigned counter has none.
pub fn rollover_ticks(kind: RolloverKind, counter: Counter, span: Span) -> List<Tick> {
  claim terminates
  claim every tick: Tick {
    result.has(tick) == (is_in_span(counter, span, tick) and kind.happens_at(counter, tick))
  }

  claim every i in 1..result.size { result[i - 1] < result[i] }
  claim result.size == kind.count_in(Events(counter, span))

  var found = List<Tick>(), events = Events(counter, span)
  spec all = events
  loop {
    decreases events.ticks_left()
    invariant found.size + kind.count_in(events) == kind.count_in(all)

    // Stepping never leaves the span.
    invariant every tick: Tick {
      if events.covers(tick) { all.covers(tick) }
    }

    invariant every tick: Tick {
      found.has(tick)
        == (all.covers(tick) and not events.covers(tick) and kind.happens_at(counter, tick))
    }

    // What's found comes before what's left, which keeps the list in order.
    invariant every i in 0..found.size {
      every tick: Tick {
        if events.covers(tick) { found[i] < tick }
      }
    }

    event = events.next() else break
    rollover = match kind {
      :wrap => event.wrap
      :overflow => event.overflow
    }

    if rollover is not none { found.push(event.reading.tick) }
  }

  prove every tick: Tick { all.covers(tick) == is_in_span(counter, span, tick) } by {
    span_is_whole_days(counter, span, tick)
  }

  found
}

spec fn RolloverKind.happens_at(self, counter: Counter, tick: Tick) -> Bool {
  match self {
    :wrap => returns_to_zero(counter, tick)
    :overflow => overflows(counter, tick)
  }
}

spec fn RolloverKind.count_in(self, events: Events) -> Int {
  match self {
    :wrap => events.wrap_count()
    :overflow => events.overflow_count()
  }
}

spec fn is_in_span(counter: Counter, span: Span, tick: Tick) -> Bool {
  date_from(span.first_day) <= counter.true_time(tick).date <= date_from(span.last_day)
}

proof fn span_is_whole_days(counter: Counter, span: Span, tick: Tick) {
  claim is_in_span(counter, span, tick)
    == (span.start() <= counter.timebase.instant_of_tick(tick) < span.end())

  spec date = counter.true_time(tick).date
  numbers_follow_dates(:gregorian, date, date_from(span.first_day))
  numbers_follow_dates(:gregorian, date, date_from(span.last_day))
}

// A false all-clear is the harm. A display goes back in time just when a signed counter overflows
// or an unsigned one wraps, and at any other tick it goes forward.
pub proof fn display_goes_back_only_at_events(counter: Counter, tick: Tick) {
  require tick > 0

  spec before = instant_of_time(counter.calendar, counter.reading(tick - 1).shown_time)
  spec after = instant_of_time(counter.calendar, counter.reading(tick).shown_time)
  claim if overflows(counter, tick) or (not counter.is_signed and returns_to_zero(counter, tick)) {
    after < before
  } else {
    after > before
  }

  later_ticks_come_later(
    counter.timebase,
    counter.reading(tick - 1).number(),
    counter.reading(tick).number(),
  )
  later_ticks_come_later(
    counter.timebase,
    counter.reading(tick).number(),
    counter.reading(tick - 1).number(),
  )
}

// A row has room for one jump, which is the time shown less the time shown a tick before.
pub proof fn jump_is_what_the_display_does(counter: Counter, event: Event) {
  require event.is_true_of(counter)
  claim event.wrap is none or event.overflow is none
  claim if (event.wrap else event.overflow) is some(rollover) {
    event.reading.tick > 0
      and rollover.shown_before == counter.reading(event.reading.tick - 1).shown_time
      and rollover.jump.nanoseconds
        == instant_of_time(counter.calendar, event.reading.shown_time)
          - instant_of_time(counter.calendar, rollover.shown_before)
  }
}

// An engineer applies one correction until the next event, so it mustn't change before then. Only
// the rounding of a tick that isn't a whole number of nanoseconds may move it.
pub proof fn correction_changes_only_at_events(counter: Counter, from: Tick, to: Tick) {
  require from <= to
  require every tick: Tick {
    if from < tick <= to { not has_event(counter, tick) }
  }

  spec drift =
    counter.reading(to).correction.nanoseconds - counter.reading(from).correction.nanoseconds
  claim -1 <= drift <= 1
  claim if counter.timebase.seconds * 1_000_000_000 % counter.timebase.divided_by == 0 {
    drift == 0
  }

  counter_runs_evenly_between_changes(counter, from, to)
  ticks_pass_evenly(counter.timebase, from, to)
  ticks_pass_evenly(counter.timebase, counter.reading(from).number(), counter.reading(to).number())
}

// An overview that's too late, or that says `none`, would be a false all-clear. Until a model's
// first change, the display only goes forward in the span, and its correction stays as it
// was, apart from a nanosecond of rounding.
pub proof fn nothing_goes_wrong_before_first_change(
  counters: [Counter],
  span: Span,
  counter: Counter,
  from: Tick,
  to: Tick,
) {
  require counters.has(counter), from < to
  require is_in_span(counter, span, from + 1), is_in_span(counter, span, to)
  require if first_change(counters, span) is some(first) {
    counter.timebase.instant_of_tick(to) < first.instant_by_true_time()
  }

  spec before = counter.reading(from)
  spec after = counter.reading(to)
  claim instant_of_time(counter.calendar, before.shown_time)
    < instant_of_time(counter.calendar, after.shown_time)
  claim -1 <= after.correction.nanoseconds - before.correction.nanoseconds <= 1

  span_is_whole_days(counter, span, from + 1)
  span_is_whole_days(counter, span, to)
  prove every tick: Tick {
    if from < tick <= to { not counts_as_change(counter, tick) }
  } by {
    later_ticks_come_later(counter.timebase, tick, from + 1)
    later_ticks_come_later(counter.timebase, to, tick)
    prove not changes_at(counter, span, tick)
  }

  counter_runs_evenly_between_changes(counter, from, to)
  later_ticks_come_later(counter.timebase, before.number(), after.number())
  ticks_pass_evenly(counter.timebase, from, to)
  ticks_pass_evenly(counter.timebase, before.number(), after.number())
}

// Until a change, a counter's number goes up by one on each tick, even through a signed wrap, and
// its calendar falls no further behind.
proof fn counter_runs_evenly_between_changes(counter: Counter, from: Tick, to: Tick) {
  require from <= to
  require every tick: Tick {
    if from < tick <= to { not counts_as_change(counter, tick) }
  }

  claim counter.reading(to).number() - counter.reading(from).number() == to - from
  claim counter.reading(to).calendar_days == counter.reading(from).calendar_days
  decreases to - from

  if from < to {
    counter_runs_evenly_between_changes(counter, from, to - 1)
    number_goes_up_by_one(counter, to)
  }
}

proof fn number_goes_up_by_one(counter: Counter, tick: Tick) {
  require tick > 0, not counts_as_change(counter, tick)
  claim counter.reading(tick).number() == counter.reading(tick - 1).number() + 1
}
