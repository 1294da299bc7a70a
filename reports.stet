// Lays out a model's report as plain text.

must only panic explicitly

import unicode
import ./calendar { Calendar }
import ./counters { Counter, Reading, is_latest_tick }
import ./events { Event, Events, Wrap, has_event, start_reading }
import ./instants { Instant, Offset, date_from, nanoseconds_per_day }
import ./labels { counter_name, event_label }
import ./models { Model, TickLength }
import ./proved { correction_changes_only_at_events }
import ./spans { Span }
import ./ticks { Tick }

// A long table is written a page at a time, each with its own headings, so that a report of any
// length needs little memory.
const rows_per_page = 1000

const headings: List<Text> = [
  "Event", "Tick", "True time", "Shown before", "Shown", "Jump", "Correction",
]

const extra_day_note =
  "A counter's own table includes each extra day, from its first tick on or after 1 March."

// Passes the report to `add` in pieces. `counters` are the model's.
pub fn render<E>(model: Model, counters: [Counter], span: Span, add: fn([u8]) fails E) fails E {
  // Each counter gets one table, in order.
  claim before render_counter(counter, days, _) {
    counters.get(render_counter.calls.size) == some(counter) and days == span
  }

  claim if succeeds {
    render_counter.calls.size == counters.size and render_counter never failed
  }

  // The calendar's table is never left out.
  claim if succeeds { calendar_section(model, span) returned _ }

  add(introduction(model, span))
  add(calendar_section(model, span))
  for counter in counters { render_counter(counter, span, add) }
}

fn introduction(model: Model, span: Span) -> Text {
  calendar = match model.calendar {
    :gregorian => "Gregorian"
    :every_fourth_year => "every fourth year is a leap year"
  }

  facts = unicode.format_table(
    [
      ["Model", model.name],
      ["Epoch", "{model.epoch} {model.epoch_time}"],
      ["Tick", tick_text(model.tick)],
      ["Calendar", calendar],
      ["Span", "{span.first_day} to {span.last_day}"],
    ],
    [],
  )

  """
    Rollover rehearsal report

    {facts}
    Times are in UTC. Add a row's correction to the shown time, until the next row's tick.

    """
}

fn tick_text(tick: TickLength) -> Text {
  if tick.divided_by == 1 { "{tick.seconds} s" } else { "{tick.seconds}/{tick.divided_by} s" }
}

// Lists the calendar's part of the correction by true date. A counter's correction only changes at
// a tick, so its table may have each extra day later.
fn calendar_section(model: Model, span: Span) -> Text {
  claim terminates

  // A chip's table covers each day of the span from its epoch on.
  claim before Calendar.periods(calendar, first, last) {
    calendar == model.calendar
      and first == date_from(max(model.epoch, span.first_day))
      and last == date_from(span.last_day)
  }

  claim if model.calendar is :every_fourth_year
      and max(model.epoch, span.first_day) <= span.last_day {
    Calendar.periods called
  }

  first_day = max(model.epoch, span.first_day)
  if model.calendar is :gregorian or first_day > span.last_day { return "" }

  periods = model.calendar.periods(date_from(first_day), date_from(span.last_day))
  var rows: List<List<Text>> = [["From", "Correction"]]
  for period in periods {
    correction = Offset { nanoseconds: period.days_behind * nanoseconds_per_day }
    rows.push(["{period.from}", "{correction}"])
  }

  """
    Count days as the device does, with a 29 February in every fourth year, even 2100.

    Calendar correction, by true date
    {unicode.format_table(rows, [])}{extra_day_note}

    """
}

// A counter's table has a row for what the device holds as the span opens, and then one for each
// event.
type Row = start(Reading) | event(Event)

fn render_counter<E>(counter: Counter, span: Span, add: fn([u8]) fails E) fails E {
  spec all = Events(counter, span)

  // Every row that's written is true, and comes after all the others, so none is repeated.
  claim before add_page(rows, _, _) {
    every row in rows { row.is_true_of(counter, span) }
  }

  claim before add_page(rows, _, _) {
    (every i in 1..rows.size { rows[i - 1].place() < rows[i].place() })
      and every row in rows { is_written_before(row.place()) }
  }

  // No wrap, overflow or leap day is left out, and nor is the start.
  claim if succeeds {
    every tick: Tick {
      if all.covers(tick) and has_event(counter, tick) { is_written(tick) }
    }
  }

  claim if succeeds and counter.timebase.epoch < span.end() { is_written(start_place) }

  // Whenever an engineer reads the device during the span, a row is in force.
  claim if succeeds {
    every held: Tick {
      if is_held_during(counter, span, held) {
        any add_page(rows, _, _) returned _ {
          any row in rows { row.reading().tick <= held }
        }
      }
    }
  }

  // That row has the correction that the device needs then.
  claim if succeeds {
    every add_page(rows, _, _) returned _ {
      every row in rows {
        every held: Tick {
          if is_held_during(counter, span, held) and row.is_in_force_at(held) {
            row.corrects(counter, held)
          }
        }
      }
    }
  }

  events = Events(counter, span)
  add("\n{table_heading(events)}\n")
  start = start_reading(counter, span) else return add("No tick falls in the span.\n")

  var page: List<Row> = [:start(start)]
  for event in events {
    invariant every tick: Tick {
      if _rest.covers(tick) { all.covers(tick) }
    }

    invariant every row in page { row.is_true_of(counter, span) }
    invariant every add_page(rows, _, _) returned _ {
      every row in rows { row.is_true_of(counter, span) }
    }

    // The page stands between the rows that are written and the events that are still to come.
    invariant every row in page { is_written_before(row.place()) }
    invariant every row in page {
      every tick: Tick {
        if _rest.covers(tick) { row.place() < tick }
      }
    }

    // Each row is in one of those three places.
    invariant is_written(start_place) or has_row(page, start_place)
    invariant every tick: Tick {
      if all.covers(tick) and has_event(counter, tick) {
        is_written(tick) or has_row(page, tick) or _rest.covers(tick)
      }
    }

    prove is_written_before(event.reading.tick) by { prove is_written_before(page[0].place()) }
    if page.size >= rows_per_page {
      add_page(page, "\n", add)
      page.clear()
    }

    page.push(:event(event))
    prove page[page.size - 1].place() == event.reading.tick
  }

  add_page(page, "", add)

  prove every add_page(rows, _, _) returned _ {
    every row in rows { row.is_true_of(counter, span) }
  }

  prove any add_page(rows, _, _) returned _ {
    any row in rows { row.reading().tick == start.tick }
  }

  proof rows_cover_span(counter, span)
}

fn table_heading(events: Events) -> Text {
  name = "{counter_name(events.counter)} counter"
  wraps = counted(events.wrap_count(), "wrap")
  if not events.counter.is_signed { return "{name}: {wraps}" }
  "{name}: {counted(events.overflow_count(), "overflow")}, {wraps}"
}

fn counted(count: i128, noun: Str) -> Text { "{count} {noun}{if count == 1 { "" } else { "s" }}" }

// The proofs about a table follow its rows as far as this function.
fn add_page<E>(rows: [Row], ending: Str, add: fn([u8]) fails E) fails E {
  claim before unicode.format_table(lines, _) {
    lines.size == rows.size + 1 and every i, row in rows { lines[i + 1] == row.cells() }
  }

  claim if succeeds { unicode.format_table.calls.size == 1 }

  add(unicode.format_table([headings] + rows.map(row => row.cells()), [:left, :right]) + ending)
}

fn Row.cells(self) -> List<Text> {
  match self {
    :start(reading) => reading_cells("start", reading, none)
    :event(event) =>
      reading_cells(event_label(event), event.reading, event.wrap else event.overflow)
  }
}

fn reading_cells(label: Str, reading: Reading, step: Wrap?) -> List<Text> {
  [
    label,
    "{reading.tick}",
    "{reading.true_time}",
    step.map(it => "{it.shown_before}") else "",
    "{reading.shown_time}",
    step.map(it => "{it.jump}") else "",
    "{reading.correction}",
  ]
}

// Where a row stands in its table. The start comes before any event, even one on the same tick.
spec fn Row.place(self) -> Int {
  match self {
    :start(_) => start_place
    :event(event) => event.reading.tick
  }
}

const start_place = -1

spec fn Row.is_true_of(self, counter: Counter, span: Span) -> Bool {
  match self {
    :start(reading) => start_reading(counter, span) == some(reading)
    :event(event) => Events(counter, span).covers(event.reading.tick) and event.is_true_of(counter)
  }
}

spec fn Row.reading(self) -> Reading {
  match self {
    :start(reading) => reading
    :event(event) => event.reading
  }
}

// Whether a row's tick has come, and no later row's has.
spec fn Row.is_in_force_at(self, tick: Tick) -> Bool {
  @reading().tick <= tick and every later: Tick {
    if @place() < later <= tick { not is_written(later) }
  }
}

// Whether a row's correction is within a nanosecond of the one that's needed at a tick.
spec fn Row.corrects(self, counter: Counter, tick: Tick) -> Bool {
  drift = counter.reading(tick).correction.nanoseconds - @reading().correction.nanoseconds
  -1 <= drift <= 1
}

// Whether the device holds a tick at some moment of the span.
spec fn is_held_during(counter: Counter, span: Span, tick: Tick) -> Bool {
  any moment: Instant {
    span.start() <= moment < span.end() and is_latest_tick(counter.timebase, tick, moment)
  }
}

spec fn has_row(rows: [Row], place: Int) -> Bool {
  any row in rows { row.place() == place }
}

spec fn is_written(place: Int) -> Bool {
  any add_page(rows, _, _) returned _ { has_row(rows, place) }
}

// Whether all the rows that have been written stand before a place.
spec fn is_written_before(place: Int) -> Bool {
  every add_page(rows, _, _) returned _ {
    every row in rows { row.place() < place }
  }
}

// The start comes no later than any tick that's held during the span, and a row's correction only
// goes out of date at an event inside the span.
proof fn rows_cover_span(counter: Counter, span: Span) {
  claim every held: Tick {
    if is_held_during(counter, span, held) {
      start_reading(counter, span) is some(start) and start.tick <= held
    }
  }

  claim every row: Row {
    every held: Tick {
      if row.is_true_of(counter, span)
          and is_held_during(counter, span, held)
          and row.reading().tick <= held
          and not row.corrects(counter, held) {
        any tick: Tick {
          row.place() < tick <= held
            and Events(counter, span).covers(tick)
            and has_event(counter, tick)
        }
      }
    }
  } by {
    if row.reading().tick <= held and every tick: Tick {
      if row.reading().tick < tick <= held { not has_event(counter, tick) }
    } {
      correction_changes_only_at_events(counter, row.reading().tick, held)
    }
  }
}
