// The terms in which `render_counter` claims that a counter's table is right, and the proof of it.
// None of this runs. A row is *written* once `add_page` has returned for its page.

part of reports

import ./counters { is_latest_tick }
import ./events { has_event }
import ./instants { Instant }
import ./proved { correction_changes_only_at_events }
import ./ticks { Tick }

// Where a row stands in its table. An event's place is its tick, and the start comes before any
// event, even one on tick 0.
const start_place = -1

spec fn Row.place(self) -> Int {
  match self {
    :start(_) => start_place
    :event(event) => event.reading.tick
  }
}

// ---- What's claimed of a table.

spec fn are_true_of(rows: [Row], counter: Counter, span: Span) -> Bool {
  every row in rows { row.is_true_of(counter, span) }
}

// Whether the rows are in order, and all come after those that are written.
spec fn come_next(rows: [Row]) -> Bool {
  (every i in 1..rows.size { rows[i - 1].place() < rows[i].place() })
    and every row in rows { is_written_before(row.place()) }
}

spec fn every_event_is_written(counter: Counter, span: Span) -> Bool {
  every tick: Tick {
    if Events(counter, span).covers(tick) and has_event(counter, tick) { is_written(tick) }
  }
}

// Whether a row is in force at every moment of the span, from the epoch on.
spec fn a_row_is_always_in_force(counter: Counter, span: Span) -> Bool {
  every held: Tick {
    if is_held_during(counter, span, held) { has_written_row_by(held) }
  }
}

// Whether each written row has the correction that the device needs, for as long as it's in force.
spec fn rows_in_force_correct(counter: Counter, span: Span) -> Bool {
  every add_page(rows, _, _) returned _ {
    every row in rows {
      every held: Tick {
        if is_held_during(counter, span, held) and row.is_in_force_at(held) {
          row.corrects(counter, held)
        }
      }
    }
  }
}

// ---- The terms that those rest on.

spec fn Row.is_true_of(self, counter: Counter, span: Span) -> Bool {
  match self {
    :start(reading) => start_reading(counter, span) == some(reading)
    :event(event) => Events(counter, span).covers(event.reading.tick) and event.is_true_of(counter)
  }
}

spec fn Row.reading(self) -> Reading {
  match self {
    :start(reading) => reading
    :event(event) => event.reading
  }
}

// Whether a row's tick has come, and no later row's has.
spec fn Row.is_in_force_at(self, tick: Tick) -> Bool {
  @reading().tick <= tick and every later: Tick {
    if @place() < later <= tick { not is_written(later) }
  }
}

// Whether a row's correction is within a nanosecond of the one that's needed at a tick.
spec fn Row.corrects(self, counter: Counter, tick: Tick) -> Bool {
  drift = counter.reading(tick).correction.nanoseconds - @reading().correction.nanoseconds
  -1 <= drift <= 1
}

// Whether the device holds a tick at some moment of the span.
spec fn is_held_during(counter: Counter, span: Span, tick: Tick) -> Bool {
  any moment: Instant {
    span.start() <= moment < span.end() and is_latest_tick(counter.timebase, tick, moment)
  }
}

spec fn has_row(rows: [Row], place: Int) -> Bool {
  any row in rows { row.place() == place }
}

spec fn is_written(place: Int) -> Bool {
  any add_page(rows, _, _) returned _ { has_row(rows, place) }
}

// Whether a row has been written for this tick or an earlier one.
spec fn has_written_row_by(tick: Tick) -> Bool {
  any add_page(rows, _, _) returned _ {
    any row in rows { row.reading().tick <= tick }
  }
}

// Whether all the rows that have been written stand before a place.
spec fn is_written_before(place: Int) -> Bool {
  every add_page(rows, _, _) returned _ {
    every row in rows { row.place() < place }
  }
}

// ---- Why the claims hold.

spec fn written_rows_are_true_of(counter: Counter, span: Span) -> Bool {
  every add_page(rows, _, _) returned _ { are_true_of(rows, counter, span) }
}

// What holds while a page is being filled, and the events in `rest` are still to come.
spec fn is_under_way(counter: Counter, span: Span, page: [Row], rest: Events) -> Bool {
  all = Events(counter, span)
  stays_in_span = every tick: Tick {
    if rest.covers(tick) { all.covers(tick) }
  }

  // The page stands between the rows that are written and the events that are still to come.
  is_in_order = come_next(page) and every row in page {
    every tick: Tick {
      if rest.covers(tick) { row.place() < tick }
    }
  }

  // Each row is in one of those three places.
  has_start = is_written(start_place) or has_row(page, start_place)
  has_events = every tick: Tick {
    if all.covers(tick) and has_event(counter, tick) {
      is_written(tick) or has_row(page, tick) or rest.covers(tick)
    }
  }

  is_true = written_rows_are_true_of(counter, span) and are_true_of(page, counter, span)
  page.size > 0 and stays_in_span and is_true and is_in_order and has_start and has_events
}

// The start comes no later than any tick that's held during the span, and a row's correction only
// goes out of date at an event inside the span.
proof fn rows_cover_span(counter: Counter, span: Span) {
  claim every held: Tick {
    if is_held_during(counter, span, held) {
      start_reading(counter, span) is some(start) and start.tick <= held
    }
  }

  claim every row: Row {
    every held: Tick {
      if row.is_true_of(counter, span)
          and is_held_during(counter, span, held)
          and row.reading().tick <= held
          and not row.corrects(counter, held) {
        any tick: Tick {
          row.place() < tick <= held
            and Events(counter, span).covers(tick)
            and has_event(counter, tick)
        }
      }
    }
  } by {
    if row.reading().tick <= held and every tick: Tick {
      if row.reading().tick < tick <= held { not has_event(counter, tick) }
    } {
      correction_changes_only_at_events(counter, row.reading().tick, held)
    }
  }
}
