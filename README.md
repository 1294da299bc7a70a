# rollover
Shows, ahead of time, what a metering device's clock will display when its counters wrap. Give it a list of models, a span of days and a folder. It writes one report for each model, with every wrap, the jump that's shown and the correction to apply. A chip that treats every fourth year as a leap year needs one more day from 1 March 2100, and its report says so.

## Using it
Add the package with `stet add DIR fleet/rollover`, and put `may use files` below its entry in package.stet. This program also needs `may edit reports` in its own limits.

```stet
import grants
import io
import time
import fleet/rollover { Model, Span, TickLength }

fn main() {
  meter = Model {
    name: "EM-200",
    counter_widths: [32],
    epoch: time.Date { year: 1970, month: 1, day: 1 },
    tick: TickLength { seconds: 1 },
    calendar: :every_fourth_year,
  }

  first_day = time.Date { year: 2027, month: 1, day: 1 }
  last_day = time.Date { year: 2150, month: 12, day: 31 }

  io.make_folders("reports")
  folder = grants.writable("reports").with_max_file_size(100_000_000)
  _ = rollover.write_reports(folder, [meter], Span(first_day, last_day))
}
```

reports/EM-200.txt then ends with:

```text
32-bit counter: 1 wrap
Event           Tick  True time            Shown before         Shown                Jump              Correction
start     1798761600  2027-01-01 00:00:00                       2027-01-01 00:00:00                    0
leap day  4107542400  2100-03-01 00:00:00                       2100-02-29 00:00:00                    +1d
wrap      4294967296  2106-02-07 06:28:16  2106-02-06 06:28:15  1970-01-01 00:00:00  -49710d 06:28:15  +49711d 06:28:16
```

Add a row's correction to the shown time, **counting days on the device's own calendar**, until the next row. demo/main.stet rehearses a fleet of three models.

A narrow, fast counter can wrap billions of times, and every wrap gets a row. The package has no limit of its own on that, so give the folder one, as above.

## A model
| Field | What it holds |
|-|-|
| `name` | Anything but a blank. The report is NAME.txt, with `_` for a leading dot, a control character or any of `/\:*?"<>\|`. NAME is cut short if it's over 251 bytes. |
| `counter_widths` | One or more widths, of 1 to 64 bits. Each is a counter of its own. |
| `epoch`, `epoch_time` | When the counters held zero, in UTC. The time is midnight if it's left out. |
| `tick` | 1 to 100,000,000 `seconds`, `divided_by` 1 to 1,000,000,000. A watch crystal is `TickLength { seconds: 1, divided_by: 32_768 }`. |
| `calendar` | `:gregorian` or `:every_fourth_year`. The second needs an epoch from 1 March 1900 to 28 February 2100. |

`write_reports` returns the files' names. It fails with `InvalidModel`, or with `NameClash` if two models would share a file, before it writes anything. If a save fails, it stops with that `io.Error`. `Span` fails with `BackwardSpan` if its last day is before its first.

## The numbers behind a report
`model.counters()` returns a `Counter` for each width.

| Call | What it returns |
|-|-|
| `counter.shown_time(count)`, `counter.count_for(shown)` | What the device displays for a value, and the reverse. The value has to be below `counter.limit()`. |
| `counter.true_time(tick)`, `counter.tick_at(time)` | When a tick really comes, and the reverse. |
| `counter.reading(tick)` | The value, both times and the correction. |
| `counter.correct(shown, correction)` | The shown time with a correction added. |
| `Events(counter, span)` | The wraps and leap days, to loop over. Its `wrap_count()` is instant. |

## What's proved
- Converting a counter to a date and back gives the same counter, for every value below the limit of its width. The same goes for a tick and its true date.
- Stepping through a span finds a wrap at each tick on the span's days where the counter returns to zero, once and in order, and nowhere else. It also finds each tick where the calendar's correction changes, and it always comes to an end.
- For a chip that leaps every fourth year, the calendar's correction is zero before 1 March 2100, and one day exactly from then until 1 March 2200. On the true calendar it's always zero.
- Adding the correction for a tick to the time that's shown gives the true time.
- Both calendars count their days one after another, by their leap years and the lengths of their months.
- A model is accepted exactly when it's within the limits above, and its counters have its widths, epoch, tick and calendar.
- `write_reports` touches files only by saving through a granted folder, under a name with no `/`. If it succeeds, it has made as many saves as there are models. Keeping a save inside the folder is then std's job.
- None of the package's own arithmetic overflows.

## What's only tested
The text of a report, the size of a jump, `wrap_count`, and the length of a tick in nanoseconds are tested against known dates or a counter that's stepped by hand. So is the rounding of a time between two ticks. Finding names that clash, and never leaving a report half written when the disk fails, are tested too. That a value is below its counter's limit is checked on every call of `shown_time`.
