// Models, dates and helpers that several modules' tests use.

import time
import ./calendar { Calendar, Date }
import ./counters { Counter }
import ./instants { DateTime }
import ./models { Model, TickLength }
import ./overview
import ./spans { Span }

pub fn day(text: Str) -> time.Date { time.Date.parse(text) else panic("that isn't a date") }

pub fn span(first_day: Str, last_day: Str) -> Span { Span(day(first_day), day(last_day)) }

pub fn midnight(year: u16, month: Int, day_of_month: Int) -> DateTime {
  DateTime { date: Date { year, month, day: day_of_month } }
}

// Counts seconds from 1970.
pub fn unix_model(width: Int, calendar: Calendar = :gregorian) -> Model {
  Model {
    name: "unix",
    counter_widths: [width],
    epoch: day("1970-01-01"),
    tick: TickLength { seconds: 1 },
    calendar,
  }
}

pub fn signed_model(width: Int, calendar: Calendar = :gregorian) -> Model {
  Model { ..unix_model(width, calendar), counter_widths: [], counter_formats: [:signed(width)] }
}

// Counts weeks from the GPS epoch, in 10 bits.
pub fn gps_model() -> Model {
  Model { ..unix_model(10), epoch: day("1980-01-06"), tick: TickLength { seconds: 7 * 86_400 } }
}

// Four models, in no order of urgency.
pub fn mixed_fleet() -> List<Model> {
  [
    Model { ..gps_model(), name: "GPS week stamp", counter_widths: [10, 13] },
    Model {
      ..unix_model(47, :every_fourth_year),
      name: "Flow logger 7/B",
      epoch: day("2000-01-01"),
      tick: TickLength { seconds: 1, divided_by: 32_768 },
    },
    Model { ..signed_model(32), name: "EM-300" },
    Model { ..unix_model(32, :every_fourth_year), name: "EM-200", counter_widths: [32, 31] },
  ]
}

pub fn unix_counter(width: Int, calendar: Calendar = :gregorian) -> Counter {
  unix_model(width, calendar).counters()[0]
}

pub fn signed_counter(width: Int, calendar: Calendar = :gregorian) -> Counter {
  signed_model(width, calendar).counters()[0]
}

pub fn overview_of(fleet: [Model], days: Span) -> Text {
  overview.render(fleet, fleet.map(model => model.counters()), days)
}

// Returns each row of an overview, as its cells that aren't empty with " | " between them.
pub fn overview_rows(text: Str) -> List<Text> {
  text.lines()[3..].map(line => {
    line.split_text("  ").filter(cell => not cell.is_blank()).map(cell => cell.trim()).join(" | ")
  })
}
