// Lays out a fleet's overview, which says which model needs attention first.

must only panic explicitly

import unicode
import ./changes { Change, first_change, is_first_change, is_sooner }
import ./counters { Counter }
import ./events { start_reading }
import ./file_names { file_name }
import ./labels { counter_name, event_label }
import ./models { Model }
import ./spans { Span }

const headings: List<Text> = [
  "Model", "First change", "Counter", "Event", "Wrong at start", "Report",
]

// What overview.txt holds while reports are being replaced, since the last overview may contradict
// them.
pub const no_overview_line =
  "No overview: the last rehearsal has not finished, and reports here may be old or new.\n"

// `position` is the model's in its fleet.
type Row { position: Size, name: Text, change: Change?, is_wrong_at_start: Bool }

// `counters_by_model` has each model's counters, in the fleet's order.
pub fn render(fleet: [Model], counters_by_model: [List<Counter>], span: Span) -> Text {
  proved require counters_by_model.size == fleet.size

  // The table has the headings, and then just the ranked rows.
  claim before unicode.format_table(lines, _) {
    lines.size == fleet.size + 1 and every i, row in ranked_rows(fleet, counters_by_model, span) {
      lines[i + 1] == row.cells()
    }
  }

  claim unicode.format_table.calls.size == 1

  rows = ranked_rows(fleet, counters_by_model, span)
  table = unicode.format_table([headings] + rows.map(row => row.cells()), [])
  "Fleet overview, {span.first_day} to {span.last_day}\n\n{table}"
}

fn ranked_rows(fleet: [Model], counters_by_model: [List<Counter>], span: Span) -> List<Row> {
  proved require counters_by_model.size == fleet.size

  // Each model has exactly one row, which is true of it.
  claim result.size == fleet.size
  claim every position in 0..fleet.size { result.count(row => row.position == position) == 1 }
  claim every row in result { row.is_true_of(fleet, counters_by_model, span) }
  claim every later in 0..result.size {
    every earlier in 0..later { result[earlier].goes_above(result[later]) }
  }

  var rows = List<Row>()
  for position, model in fleet {
    invariant rows.size == position and every i, row in rows {
      row.position == i and row.is_true_of(fleet, counters_by_model, span)
    }

    counters = counters_by_model[position]
    rows.push(Row {
      position,
      name: model.name,
      change: first_change(counters, span),
      is_wrong_at_start: is_wrong_at_start(counters, span),
    })
  }

  // The sort is stable, so ties keep the fleet's order.
  spec unsorted = rows
  rows.sort_with((a, b) => is_sooner(a.change, b.change))
  prove every later in 0..rows.size {
    every earlier in 0..later { rows[earlier].goes_above(rows[later]) }
  } by {
    tied_items_kept_order(rows, unsorted, earlier, later, (a, b) => is_sooner(a.change, b.change))
  }

  rows
}

fn is_wrong_at_start(counters: [Counter], span: Span) -> Bool {
  counters.any(counter => {
    start_reading(counter, span) is some(start) and start.correction.nanoseconds != 0
  })
}

fn Row.cells(self) -> List<Text> {
  [
    @name,
    @change.map(it => "{it.event.reading.true_time}") else "none",
    @change.map(it => counter_name(it.counter)) else "",
    @change.map(it => "{event_label(it.event)}") else "",
    if @is_wrong_at_start { "yes" } else { "no" },
    file_name(@name),
  ]
}

spec fn Row.is_true_of(
  self,
  fleet: [Model],
  counters_by_model: [List<Counter>],
  span: Span,
) -> Bool {
  model = fleet.get(@position) else return false
  counters = counters_by_model.get(@position) else return false
  @name == model.name
    and is_first_change(@change, counters, span)
    and @is_wrong_at_start == any counter in counters {
      start_reading(counter, span) is some(start) and start.correction.nanoseconds != 0
    }
}

// The order that README.md gives.
spec fn Row.goes_above(self, other: Row) -> Bool {
  match (@change, other.change) {
    (some(a), some(b)) =>
      (a.instant_by_true_time(), @position) < (b.instant_by_true_time(), other.position)
    (some(_), none) => true
    (none, some(_)) => false
    (none, none) => @position < other.position
  }
}
