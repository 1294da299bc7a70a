// The program that test/real_disk.sh runs. It rehearses a model of each name that it's given, with
// a counter of the given width, and writes the reports into ./reports. A width such as s18 is
// signed.

import grants
import rollover { Model, Span, TickLength }
import time

fn main() {
  args = Env.args()
  format = "{args.first() else panic("the first argument is a width")}"
  width = format.trim_prefix("s").to_int() else panic("the first argument is a width")
  epoch = time.Date { year: 1970, month: 1, day: 1 }
  fleet = args[1..].map(name => Model {
    name: "{name}",
    counter_formats: [if format.starts_with("s") { :signed(width) } else { :unsigned(width) }],
    epoch,
    tick: TickLength { seconds: 1 },
    calendar: :every_fourth_year,
  })

  last_day = time.Date { year: 9999, month: 12, day: 31 }
  _ = rollover.write_reports(grants.writable("reports"), fleet, Span(epoch, last_day))
}
