# rollover
A metering device keeps time by counting ticks. When its counter runs out of bits, its clock jumps back, often by decades. This Stet package shows the engineers who look after a fleet when that will happen to each model, what the clock will show, and what correction to apply. It also finds the extra day that a chip needs from 1 March 2100 if it treats every fourth year as a leap year.

You give it a list of models, a span of days and a folder. It writes a report for each model, and an overview that says which model needs attention first.

## Rehearse a fleet
Make a program and add this package to it, where DIR is the full path of the folder that holds this file:

```sh
stet new my-fleet tool empty
cd my-fleet
stet add DIR fleet/rollover
```

Adding it can take a minute or two. In package.stet, change `may run nothing` to `may edit reports`. Below the last line, which begins `package fleet/rollover`, add `may use files`, indented by two spaces. Then put this in src/main.stet:

```stet
import grants
import io
import time
import fleet/rollover { Model, Span, TickLength }

fn main() {
  fleet = [
    Model {
      name: "EM-200",
      counter_widths: [32],
      epoch: time.Date { year: 1970, month: 1, day: 1 },
      tick: TickLength { seconds: 1 },
      calendar: :every_fourth_year,
    },
    Model {
      name: "EM-300",
      counter_formats: [:signed(32)],
      epoch: time.Date { year: 1970, month: 1, day: 1 },
      tick: TickLength { seconds: 1 },
      calendar: :gregorian,
    },
  ]

  first_day = time.Date { year: 2027, month: 1, day: 1 }
  last_day = time.Date { year: 2150, month: 12, day: 31 }

  // A narrow, fast counter can wrap billions of times, so always limit the size of a file.
  io.make_folders("reports")
  folder = grants.writable("reports").with_max_file_size(100_000_000)
  _ = rollover.write_reports(folder, fleet, Span(first_day, last_day))
}
```

Run it:

```sh
stet run
```

It writes three files into reports/. For a larger example, run `stet run demo/main.stet` in this package's folder.

### Read the overview
Start with reports/overview.txt:

```text
Fleet overview, 2027-01-01 to 2150-12-31

Model   First change         Counter        Event     Wrong at start  Report
EM-300  2038-01-19 03:14:08  signed 32-bit  overflow  no              EM-300.txt
EM-200  2100-03-01 00:00:00  32-bit         leap day  no              EM-200.txt
```

Three kinds of event can happen to a counter:
- At a *wrap*, it returns to zero, and the clock shows its epoch again.
- At an *overflow*, a signed counter goes from its highest number to its lowest, as many will in 2038. It wraps later, from -1 to zero, and its clock then just moves on a tick.
- At a *leap day*, a chip has counted a 29 February that the true calendar doesn't have, so it falls a day behind. True leap days aren't events.

A model's *first change* is the true time of its earliest event inside the span, or `none`. A signed counter's wrap alone doesn't count. The earliest change is at the top, `none` comes last, and ties keep the fleet's order. Counter and Event say which row of the report it is. If counters tie, the model's first is named.

*Wrong at start* is `yes` if any of the model's `start` rows has a correction other than 0. It doesn't affect the order, so a model at the bottom may need a correction already.

### Read a report
A report has a table for each counter. reports/EM-200.txt ends with this one:

```text
32-bit counter: 1 wrap
Event           Tick  True time            Shown before         Shown                Jump              Correction
start     1798761600  2027-01-01 00:00:00                       2027-01-01 00:00:00                    0
leap day  4107542400  2100-03-01 00:00:00                       2100-02-29 00:00:00                    +1d
wrap      4294967296  2106-02-07 06:28:16  2106-02-06 06:28:15  1970-01-01 00:00:00  -49710d 06:28:15  +49711d 06:28:16
```

The `start` row is what the device holds as the span opens, and each later row is an event. To get the true time, add a row's correction to the shown time, **counting days on the device's own calendar**, until the next row. The correction covers all the events so far, so don't add the report's "Calendar correction" table to it.

### Describe your own models
| Field | What it holds |
|-|-|
| `name` | Any text that isn't blank. The report is NAME.txt. |
| `counter_widths` | The widths of its unsigned counters, from 1 to 64 bits. |
| `counter_formats` | Counters of either kind and those widths, in any order, such as `[:signed(32), :unsigned(32)]`. They come after any in `counter_widths`. |
| `epoch`, `epoch_time` | When the counters held zero, in UTC. The time is midnight if it's left out. |
| `tick` | 1 to 100,000,000 `seconds`, `divided_by` 1 to 1,000,000,000. A watch crystal is `TickLength { seconds: 1, divided_by: 32_768 }`. |
| `calendar` | `:gregorian` or `:every_fourth_year`. The second needs an epoch from 1 March 1900 to 28 February 2100. |

Either list may be left out, but a model needs at least one counter. Each counter counts every tick, and none carries into another.

`write_reports` returns the reports' names in the fleet's order, without the overview's. It checks the whole fleet before it writes anything, so one bad model stops them all. It fails with `InvalidModel` if a model is outside these limits, or with `NameClash` if two would share a file. If a save fails, even the overview's, it stops with that `io.Error`. `Span` fails with `BackwardSpan` if its last day is before its first.

## What's proved
The compiler proves these for signed and unsigned counters of every width. None of the package's own arithmetic overflows.

- **Models.** A model is accepted exactly when it's within the limits above, and its counters are the ones that it describes.
- **Dates.** Converting a counter to a date and back gives the same counter, for every value below the limit of its width. So does converting a tick to its true date and back. Each of those dates is the right number of ticks from the epoch, rounded down to a nanosecond, and both calendars count their days one after another. `count_for` and `correct` give an answer just when the last section says that they do.
- **Corrections.** Adding a tick's correction to the shown time gives the true time. From its epoch, a device shows the true time until it first has an event. A correction stays the same from one event to the next, to within a nanosecond. For a chip that leaps every fourth year, the calendar's part of the correction is zero before 1 March 2100, and one day from then until 1 March 2200. On the true calendar it's always zero.
- **Events.** Stepping through a span finds each wrap, overflow and leap day inside it, once and in order, finds no others, and comes to an end. The counts of wraps and overflows are right, and so is each jump. A clock goes back just when a signed counter overflows or an unsigned one wraps.
- **Reports.** Each counter has a table, in order. Unless the span ends before the epoch, it has the `start` row and then exactly those events, each with the right values for its tick. At every moment of the span from the epoch on, the row in force has the correction that the device needs, to within a nanosecond. A chip's list of calendar corrections is right for each of those days.
- **The overview.** Each model has exactly one row, with the right first change and "Wrong at start", in the order given above. From the span's first tick until that change, its clocks only go forward, and their corrections stay the same to within a nanosecond.
- **The order of saves.** A fleet is refused only for an invalid model or a clash of names, and before any save. Otherwise the "No overview" line is saved first, then each model's report under its own name, and then the overview. A rehearsal succeeds only after all of those. It fails with an `io.Error` just when a save fails, and starts no save after that.
- **The folder.** Files are touched only by saving through a granted folder. A report's name has at most 255 bytes and none of `/\:*?"<>|`. It doesn't start with a dot, isn't on the list below for Windows, and isn't overview.txt in any mix of capital and small letters.

The proofs follow rows and dates only until they're turned into text. They rely on std and unicode to keep a save inside the folder, to make it whole or not at all, and to say which names differ only in case or in how an accent was typed.

## What's only tested
- **The text** of reports and overviews is tested, with every heading, label, count, date and correction that's printed. tests/stepped_device.tests compares saved files, line by line, with those of a device that's stepped one tick at a time on std's dates. Spacing and pages are tested on fixed reports.
- **Names and messages** are tested: which characters a file's name keeps, which names get a `_` in front, that two models are refused just when a disk that ignores case would give them one file, and what each refusal says.
- **The disk** is tested: that reports reach their files and replace the old ones, that no file is left half written when the disk fails or rehearsals share a folder, and that no overview stands beside a newer report after a failed save, a crash or a power cut. test/real_disk.sh tries links that lead out of the folder, a long name, a fleet of a thousand, and reports of nearly a million rows. Nothing has been run on Windows.

To run the proofs and the tests, use `stet prove --thorough` and `stet test --thorough --scripts`. `sh slow/readme.sh` checks the example above.

## Limits and fine points
### Long reports
Every wrap gets a row, and only the folder's size limit bounds a report. A deadline doesn't stop a long report, but fails its save at the end.

### The folder
- The folder has to exist. New files in it are private to their owner, unless the grant has `new_files: :default`, as in `grants.writable("reports", new_files: :default)`.
- **A report replaces any ordinary file of its name, whatever it holds,** and so does the overview. Clashes are looked for only within one fleet, so if you rehearse "EM/B", and later "EM_B" alone, EM/B's report is lost. Give each fleet a folder of its own. Files with other names are left, even the reports of models that have left the fleet.
- **Nobody should move or replace the folder during a rehearsal.** The granted folder is whatever has its path at each save, and nothing notices a swap. A save may fail, or the rehearsal may succeed with its later files in the folder or link that took its place. They replace files of their names there, and that folder doesn't get the "No overview" line first.

### A rehearsal that doesn't finish
Once a fleet is accepted, and before any report is replaced, overview.txt is replaced by this line:

> No overview: the last rehearsal has not finished, and reports here may be old or new.

If the line can't be saved, no report is. The overview replaces it only after all the reports are saved, so the line stays if the rehearsal fails or is stopped before then. The folder's size limit applies to both. So an overview never stands beside a newer report, unless rehearsals share a folder at the same time, or the folder is replaced during one.

A rehearsal that's stopped can leave a hidden part file, which stays until that model's report is saved again.

### The names of files
- A file's name has `_` in place of a leading dot, a character that's unsafe to print, or any of `/\:*?"<>|`. Files aren't numbered, so rename one of a pair such as "EM/B" and "EM_B", or "mW-1" and "MW-1".
- A name gets `_` in front if it's "overview", in any case. So that reports can be copied to Windows, it also does on every system if the part before its first dot, less any spaces at its end, is CON, PRN, AUX, NUL, COM1 to COM9 or LPT1 to LPT9, in any case. The model "AUX" gets _AUX.txt, and its heading still says AUX.
- Windows may also take COM¹ to COM³, LPT¹ to LPT³, CONIN$ and CONOUT$ for devices. Those keep their names, so rename such a model if its report has to go there.
- NAME is cut short if it's over 251 bytes, counting any `_` in front.

### Ticks and rows
- The `start` row is the last tick at or before 00:00:00 on the span's first day, so its true time can be before the span. If the span opens before the epoch, it's tick 0. If the span ends before the epoch too, the table only says "No tick falls in the span."
- An event is listed and counted just when its tick is inside the span. It has its own row even if that's the `start` row's tick.
- The "Calendar correction" table goes by true date. A counter needs each extra day only from its first tick on or after 1 March, which for a long tick may be days later, so use the counter's own table.
- A tick can't be under a nanosecond, as that of NTP's 64-bit stamp is. If it isn't a whole number of nanoseconds, a row's correction may be a nanosecond out at later ticks. That can cross midnight: a count of sixtieths of a second from 1970 is corrected to 1972-12-31 23:59:59.999999999 as 1973 begins. A tick's own correction, which `counter.reading(tick)` gives, is exact.

### Signed counters
You give and get a signed counter's value as its bits, which count up from zero like any other's. A value of half the limit or more stands for itself less the limit. That negative number shows a time that many ticks before the epoch, on the device's own calendar. Years go on back through 0 to -1, and print as in -0208-05-13. **A device that clamps or rejects a negative number isn't modeled.**

## The numbers behind a report
`model.counters()` returns a `Counter` for each of the model's, in order. It has a `width` and `is_signed`.

| Call | What it returns |
|-|-|
| `counter.shown_time(count)` | What the device displays for a value. |
| `counter.count_for(shown)` | The value for a displayed time. It's none unless the time is in the device's calendar and in the counter's range, which ends a tick after its highest number. |
| `counter.number_of(count)` | The number that a value stands for, from `counter.lowest_number()` to `counter.highest_number()`. |
| `counter.true_time(tick)`, `counter.tick_at(time)` | When a tick really comes, and the reverse. |
| `counter.reading(tick)` | The value, both times and the correction. Its `number()` is what the value stands for, which `negative_number` only stores. |
| `counter.correct(shown, correction)` | The shown time with a correction added. It's none unless the time is in the device's calendar, and the sum is between the true years 0 and 10²¹. For a signed counter, the sum can go back to the year -10²¹. |
| `Events(counter, span)` | The events, to loop over. Each one's `wrap`, `overflow` and `is_slip`, for a leap day, say which it is. `wrap_count()` and `overflow_count()` are instant. |
| `events.first_reading()` | The reading at the first tick inside the span that's still to come. It may be later than a table's `start` row, or be none. |

A time between two ticks gets the earlier one. A value has to be below `counter.limit()`, which is checked on every call of `shown_time` and `number_of`.
