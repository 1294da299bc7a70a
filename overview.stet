// Lays out a fleet's overview, which says which model needs attention first.

must only panic explicitly

import unicode
import ./changes { Change, first_change, is_sooner }
import ./counters { Counter }
import ./file_names { file_name }
import ./models { Model }
import ./reports { counter_name, label, start_reading }
import ./spans { Span }

const headings: List<Text> = [
  "Model", "First change", "Counter", "Event", "Wrong at start", "Report",
]

// `position` is the model's in its fleet.
type Row { position: Size, name: Text, change: Change?, is_wrong_at_start: Bool }

// `counters_by_model` has each model's counters, in the fleet's order.
pub fn render(fleet: [Model], counters_by_model: [List<Counter>], span: Span) -> Text {
  proved require counters_by_model.size == fleet.size

  rows = ranked_rows(fleet, counters_by_model, span)
  table = unicode.format_table([headings] + rows.map(row => row.cells()), [])
  "Fleet overview, {span.first_day} to {span.last_day}\n\n{table}"
}

fn ranked_rows(fleet: [Model], counters_by_model: [List<Counter>], span: Span) -> List<Row> {
  proved require counters_by_model.size == fleet.size

  var rows = List<Row>()
  for position, model in fleet {
    counters = counters_by_model[position]
    rows.push(Row {
      position,
      name: model.name,
      change: first_change(counters, span),
      is_wrong_at_start: is_wrong_at_start(counters, span),
    })
  }

  // The sort is stable, so ties keep the fleet's order.
  rows.sort_with((a, b) => is_sooner(a.change, b.change))
  rows
}

fn is_wrong_at_start(counters: [Counter], span: Span) -> Bool {
  counters.any(counter => {
    start_reading(counter, span) is some(start) and start.correction.nanoseconds != 0
  })
}

fn Row.cells(self) -> List<Text> {
  [
    @name,
    @change.map(it => "{it.event.reading.true_time}") else "none",
    @change.map(it => counter_name(it.counter)) else "",
    @change.map(it => "{label(it.event)}") else "",
    if @is_wrong_at_start { "yes" } else { "no" },
    file_name(@name),
  ]
}
