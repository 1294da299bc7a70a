// Rehearses a small fleet from 2027 to 2210, and writes the reports and their overview into
// ./reports.

import grants
import io
import time
import ../rollover { Model, Span, TickLength }

const fleet: List<Model> = [
  Model {
    name: "EM-200",
    counter_widths: [31, 32],
    epoch: time.Date { year: 1970, month: 1, day: 1 },
    tick: TickLength { seconds: 1 },
    calendar: :every_fourth_year,
  },
  Model {
    name: "EM-300",
    counter_formats: [:signed(32)],
    epoch: time.Date { year: 1970, month: 1, day: 1 },
    tick: TickLength { seconds: 1 },
    calendar: :gregorian,
  },
  Model {
    name: "GPS week stamp",
    counter_widths: [10, 13],
    epoch: time.Date { year: 1980, month: 1, day: 6 },
    tick: TickLength { seconds: 7 * 86_400 },
    calendar: :gregorian,
  },
  Model {
    name: "Flow logger 7/B",
    counter_widths: [47],
    epoch: time.Date { year: 2000, month: 1, day: 1 },
    tick: TickLength { seconds: 1, divided_by: 32_768 },
    calendar: :every_fourth_year,
  },
]

fn main() {
  first_day = time.Date { year: 2027, month: 1, day: 1 }
  last_day = time.Date { year: 2210, month: 12, day: 31 }

  io.make_folders("reports")

  // A fast counter could fill the disk. This fleet's reports are a few kilobytes each.
  folder = grants.writable("reports").with_max_file_size(1_000_000)
  names = rollover.write_reports(folder, fleet, Span(first_day, last_day))
  for name in names { Console.print("wrote reports/{name}") }
}
