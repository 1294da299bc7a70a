// Lays out a model's report as plain text.

must only panic explicitly

import unicode
import ./counters { Counter, Reading }
import ./events { Event, Events, Wrap }
import ./instants { Offset, date_from, nanoseconds_per_day }
import ./models { Model, TickLength }
import ./spans { Span }

// A long table is written a page at a time, each with its own headings, so that a report of any
// length needs little memory.
const rows_per_page = 1000

const headings: List<Text> = [
  "Event", "Tick", "True time", "Shown before", "Shown", "Jump", "Correction",
]

// Passes the report to `add` in pieces. `counters` are the model's.
pub fn render<E>(model: Model, counters: [Counter], span: Span, add: fn([u8]) fails E) fails E {
  add(introduction(model, span))
  add(calendar_section(model, span))
  for counter in counters { render_counter(counter, span, add) }
}

fn introduction(model: Model, span: Span) -> Text {
  calendar = match model.calendar {
    :gregorian => "Gregorian"
    :every_fourth_year => "every fourth year is a leap year"
  }

  facts = unicode.format_table(
    [
      ["Model", model.name],
      ["Epoch", "{model.epoch} {model.epoch_time}"],
      ["Tick", tick_text(model.tick)],
      ["Calendar", calendar],
      ["Span", "{span.first_day} to {span.last_day}"],
    ],
    [],
  )

  """
    Rollover rehearsal report

    {facts}
    Times are in UTC. Add a row's correction to the shown time, until the next row's tick.

    """
}

fn tick_text(tick: TickLength) -> Text {
  if tick.divided_by == 1 { "{tick.seconds} s" } else { "{tick.seconds}/{tick.divided_by} s" }
}

// Lists the calendar's part of the correction by true date, which is the same for every counter.
fn calendar_section(model: Model, span: Span) -> Text {
  claim terminates

  first_day = max(model.epoch, span.first_day)
  if model.calendar is :gregorian or first_day > span.last_day { return "" }

  var rows: List<List<Text>> = [["From", "Correction"]], from = date_from(first_day)
  while from <= date_from(span.last_day) {
    // By the year 9999, a calendar is fewer than 100 days behind.
    decreases 100 - model.calendar.days_behind(from)

    correction = Offset { nanoseconds: model.calendar.days_behind(from) * nanoseconds_per_day }
    rows.push(["{from}", "{correction}"])
    from = model.calendar.next_slip_after(from) else break
  }

  """
    Count days as the device does, with a 29 February in every fourth year, even 2100.

    Calendar correction, which each counter's correction includes
    {unicode.format_table(rows, [])}
    """
}

fn render_counter<E>(counter: Counter, span: Span, add: fn([u8]) fails E) fails E {
  events = Events(counter, span)
  wraps = events.wrap_count()
  add("\n{counter.width}-bit counter: {wraps} {if wraps == 1 { "wrap" } else { "wraps" }}\n")
  start = events.first_reading() else return add("No tick falls in the span.\n")

  var page: List<List<Text>> = [headings, row("start", start, none)]
  for event in events {
    if page.size > rows_per_page {
      add(page_text(page) + "\n")
      page = [headings]
    }

    page.push(row(label(event), event.reading, event.wrap))
  }

  add(page_text(page))
}

fn label(event: Event) -> Str {
  if event.wrap is none { "leap day" } else if event.is_slip { "wrap, leap day" } else { "wrap" }
}

fn row(event: Str, reading: Reading, wrap: Wrap?) -> List<Text> {
  [
    event,
    "{reading.tick}",
    "{reading.true_time}",
    wrap.map(it => "{it.shown_before}") else "",
    "{reading.shown_time}",
    wrap.map(it => "{it.jump}") else "",
    "{reading.correction}",
  ]
}

fn page_text(rows: [List<Text>]) -> Text { unicode.format_table(rows, [:left, :right]) }
