// Lays out a model's report as plain text.

part table_proof

must only panic explicitly

import unicode
import ./calendar { Calendar }
import ./counters { Counter, Reading }
import ./events { Event, Events, Rollover, start_reading }
import ./instants { Offset, date_from, nanoseconds_per_day }
import ./labels { counter_name, event_label }
import ./models { Model, TickLength }
import ./spans { Span }

// A long table is written a page at a time, each with its own headings, so that a report of any
// length needs little memory.
const rows_per_page = 1000

const headings: List<Text> = [
  "Event", "Tick", "True time", "Shown before", "Shown", "Jump", "Correction",
]

const slip_note =
  "A counter's own table includes each extra day, from its first tick on or after 1 March."

// Passes the report to `add` in pieces. `counters` are the model's.
pub fn render<E>(model: Model, counters: [Counter], span: Span, add: fn([u8]) fails E) fails E {
  // Each counter gets one table, in order.
  claim before render_counter(counter, days, _) {
    counters.get(render_counter.calls.size) == some(counter) and days == span
  }

  claim if succeeds {
    render_counter.calls.size == counters.size and render_counter never failed
  }

  // The calendar's table is never left out.
  claim if succeeds { calendar_section(model, span) returned _ }

  add(introduction(model, span))
  add(calendar_section(model, span))
  for counter in counters { render_counter(counter, span, add) }
}

fn introduction(model: Model, span: Span) -> Text {
  calendar = match model.calendar {
    :gregorian => "Gregorian"
    :every_fourth_year => "every fourth year is a leap year"
  }

  facts = unicode.format_table(
    [
      ["Model", model.name],
      ["Epoch", "{model.epoch} {model.epoch_time}"],
      ["Tick", tick_text(model.tick)],
      ["Calendar", calendar],
      ["Span", "{span.first_day} to {span.last_day}"],
    ],
    [],
  )

  """
    Rollover rehearsal report

    {facts}
    Times are in UTC. Add a row's correction to the shown time, until the next row's tick.

    """
}

fn tick_text(tick: TickLength) -> Text {
  if tick.divided_by == 1 { "{tick.seconds} s" } else { "{tick.seconds}/{tick.divided_by} s" }
}

// Lists the calendar's part of the correction by true date. A counter's correction only changes at
// a tick, so its table may have each slip later.
fn calendar_section(model: Model, span: Span) -> Text {
  claim terminates

  // A chip's table covers each day of the span from its epoch on.
  claim before Calendar.periods(calendar, first, last) {
    calendar == model.calendar
      and first == date_from(max(model.epoch, span.first_day))
      and last == date_from(span.last_day)
  }

  claim if model.calendar is :every_fourth_year
      and max(model.epoch, span.first_day) <= span.last_day {
    Calendar.periods called
  }

  first_day = max(model.epoch, span.first_day)
  if model.calendar is :gregorian or first_day > span.last_day { return "" }

  periods = model.calendar.periods(date_from(first_day), date_from(span.last_day))
  var rows: List<List<Text>> = [["From", "Correction"]]
  for period in periods {
    correction = Offset { nanoseconds: period.days_behind * nanoseconds_per_day }
    rows.push(["{period.from}", "{correction}"])
  }

  """
    Count days as the device does, with a 29 February in every fourth year, even 2100.

    Calendar correction, by true date
    {unicode.format_table(rows, [])}{slip_note}

    """
}

// A counter's table has a row for what the device holds as the span opens, and then one for each
// event.
type Row = start(Reading) | event(Event)

// table_proof.stet defines the terms that these claims use.
fn render_counter<E>(counter: Counter, span: Span, add: fn([u8]) fails E) fails E {
  // Every row that's written is true, and comes after all the others, so none is repeated.
  claim before add_page(rows, _, _) { are_true_of(rows, counter, span) }
  claim before add_page(rows, _, _) { come_next(rows) }

  // No event is left out, and nor is the start.
  claim if succeeds { every_event_is_written(counter, span) }
  claim if succeeds and counter.timebase.epoch < span.end() { is_written(start_place) }

  // Whenever an engineer reads the device during the span, a row gives the right correction.
  claim if succeeds { a_row_is_always_in_force(counter, span) }
  claim if succeeds { rows_in_force_correct(counter, span) }

  events = Events(counter, span)
  add("\n{table_heading(events)}\n")
  start = start_reading(counter, span) else return add("No tick falls in the span.\n")

  var page: List<Row> = [:start(start)]
  for event in events {
    invariant is_under_way(counter, span, page, _rest)

    prove is_written_before(event.reading.tick) by { prove is_written_before(page[0].place()) }
    if page.size >= rows_per_page {
      add_page(page, "\n", add)
      page.clear()
    }

    page.push(:event(event))
    prove page[page.size - 1].place() == event.reading.tick
  }

  add_page(page, "", add)

  prove written_rows_are_true_of(counter, span) and has_written_row_by(start.tick)
  proof rows_cover_span(counter, span)
}

fn table_heading(events: Events) -> Text {
  name = "{counter_name(events.counter)} counter"
  wraps = counted(events.wrap_count(), "wrap")
  if not events.counter.is_signed { return "{name}: {wraps}" }
  "{name}: {counted(events.overflow_count(), "overflow")}, {wraps}"
}

fn counted(count: i128, noun: Str) -> Text { "{count} {noun}{if count == 1 { "" } else { "s" }}" }

// The proofs about a table follow its rows as far as this function.
fn add_page<E>(rows: [Row], ending: Str, add: fn([u8]) fails E) fails E {
  claim before unicode.format_table(lines, _) {
    lines.size == rows.size + 1 and every i, row in rows { lines[i + 1] == row.cells() }
  }

  claim if succeeds { unicode.format_table.calls.size == 1 }

  add(unicode.format_table([headings] + rows.map(row => row.cells()), [:left, :right]) + ending)
}

fn Row.cells(self) -> List<Text> {
  match self {
    :start(reading) => reading_cells("start", reading, none)
    :event(event) =>
      reading_cells(event_label(event), event.reading, event.wrap else event.overflow)
  }
}

fn reading_cells(label: Str, reading: Reading, rollover: Rollover?) -> List<Text> {
  [
    label,
    "{reading.tick}",
    "{reading.true_time}",
    rollover.map(it => "{it.shown_before}") else "",
    "{reading.shown_time}",
    rollover.map(it => "{it.jump}") else "",
    "{reading.correction}",
  ]
}
