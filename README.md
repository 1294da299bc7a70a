# rollover
Shows, ahead of time, what a metering device's clock will display when its counters wrap or overflow. Give it a list of models, a span of days and a folder. It writes one report for each model, with every wrap and overflow, the jump that's shown and the correction to apply, and an overview that says which model needs attention first. A chip that treats every fourth year as a leap year needs one more day from 1 March 2100, and its report says so. That day is on top of any correction for wraps and overflows.

## Using it
Add the package with `stet add DIR fleet/rollover`, and put `may use files` below its entry in package.stet. This program also needs `may edit reports` in its own limits.

```stet
import grants
import io
import time
import fleet/rollover { Model, Span, TickLength }

fn main() {
  meter = Model {
    name: "EM-200",
    counter_widths: [32],
    epoch: time.Date { year: 1970, month: 1, day: 1 },
    tick: TickLength { seconds: 1 },
    calendar: :every_fourth_year,
  }

  first_day = time.Date { year: 2027, month: 1, day: 1 }
  last_day = time.Date { year: 2150, month: 12, day: 31 }

  io.make_folders("reports")
  folder = grants.writable("reports").with_max_file_size(100_000_000)
  _ = rollover.write_reports(folder, [meter], Span(first_day, last_day))
}
```

reports/EM-200.txt then ends with:

```text
32-bit counter: 1 wrap
Event           Tick  True time            Shown before         Shown                Jump              Correction
start     1798761600  2027-01-01 00:00:00                       2027-01-01 00:00:00                    0
leap day  4107542400  2100-03-01 00:00:00                       2100-02-29 00:00:00                    +1d
wrap      4294967296  2106-02-07 06:28:16  2106-02-06 06:28:15  1970-01-01 00:00:00  -49710d 06:28:15  +49711d 06:28:16
```

Add a row's correction to the shown time, **counting days on the device's own calendar**, until the next row. demo/main.stet rehearses a fleet of four models.

For a chip that leaps every fourth year, a table headed "Calendar correction, by true date" comes before the counters'. Don't add it to theirs. A counter's own table includes each extra day, from its first tick on or after 1 March, which for a long tick may be days later. The report says so too.

The `start` row is the tick that the device holds as the span opens: the last one at or before 00:00:00 on the first day. So its true time can be before the span. If the span opens before the epoch, `start` is tick 0, and if it ends before the epoch too, the table only says "No tick falls in the span." A wrap, an overflow or a leap day has its own row, after `start`, just when its tick is inside the span, and only those wraps and overflows are counted.

If a tick isn't a whole number of nanoseconds, a row's correction may be a nanosecond out at later ticks. That can cross midnight: a count of sixtieths of a second from 1970 is corrected to 1972-12-31 23:59:59.999999999 as 1973 begins. A tick's own correction, which `counter.reading(tick)` gives, is exact.

A narrow, fast counter can wrap billions of times, and every wrap gets a row. The package has no limit of its own on that, and a caller's deadline doesn't stop it. So give the folder a size limit, as above.

## The overview
Each rehearsal also saves overview.txt in the same folder, replacing the last one. This is the one for demo/main.stet:

```text
Fleet overview, 2027-01-01 to 2210-12-31

Model            First change         Counter        Event     Wrong at start  Report
EM-200           2038-01-19 03:14:08  31-bit         wrap      no              EM-200.txt
EM-300           2038-01-19 03:14:08  signed 32-bit  overflow  no              EM-300.txt
GPS week stamp   2038-11-21 00:00:00  10-bit         wrap      yes             GPS week stamp.txt
Flow logger 7/B  2100-03-01 00:00:00  47-bit         leap day  no              Flow logger 7_B.txt
```

A model's *first change* is the true time of its earliest overflow, leap day or unsigned counter's wrap inside the span, or `none`. A signed counter's wrap alone doesn't count, since its display just moves on. Counter and Event say which row of the report that is, and if counters tie, it's the first in the model's order. Rows go by first change, with `none` last, and ties keep the fleet's order.

*Wrong at start* is `yes` if any of the model's `start` rows has a correction other than 0. It doesn't affect the order, so a model at the bottom may need a correction already.

Once a fleet is accepted, and before any report is replaced, overview.txt is replaced by this one line:

```text
No overview: the last rehearsal has not finished, and reports here may be old or new.
```

The overview replaces it last, and only if all the reports were saved. So the line stays if the rehearsal fails or is stopped before then. If the line can't be saved, the rehearsal fails with that error, and saves no report. The folder's size limit applies to both.

So an overview never stands beside a report that was saved after it, unless rehearsals share a folder at the same time, or the folder is replaced during one.

## Signed counters and the year 2038
Many meters keep seconds from 1970 in a signed 32-bit counter. Describe one with `counter_formats`:

```stet
meter = Model {
  name: "EM-300",
  counter_formats: [:signed(32)],
  epoch: time.Date { year: 1970, month: 1, day: 1 },
  tick: TickLength { seconds: 1 },
  calendar: :gregorian,
}
```

Its report for 2027 to 2060 ends with:

```text
signed 32-bit counter: 1 overflow, 0 wraps
Event           Tick  True time            Shown before         Shown                Jump              Correction
start     1798761600  2027-01-01 00:00:00                       2027-01-01 00:00:00                    0
overflow  2147483648  2038-01-19 03:14:08  2038-01-19 03:14:07  1901-12-13 20:45:52  -49710d 06:28:15  +49710d 06:28:16
```

A signed counter's bits count up from zero like any other's, and you give and get its value as those bits. A value of half the limit or more stands for itself less the limit. That number is negative, and shows a time that many ticks before the epoch, on the device's own calendar. Years go on back through 0 to -1, and print as in -0208-05-13. **A device that clamps or rejects a negative number isn't modeled.**

An *overflow* is the step from the highest number to the lowest. It isn't a wrap. A signed counter wraps later, from -1 to zero, and its display then just moves on a tick.

## A model
| Field | What it holds |
|-|-|
| `name` | Anything but a blank. The report is NAME.txt, with `_` for a leading dot, a character that's unsafe to print or any of `/\:*?"<>\|`. A name that Windows reserves gets `_` in front, as below. So does "overview", in any case, since the overview has that file. NAME is cut short if it's over 251 bytes, counting that `_`. |
| `counter_widths` | Widths of 1 to 64 bits. Each is an unsigned counter of its own, which counts every tick and doesn't carry into another. |
| `counter_formats` | Counters of either kind and those widths, in any order, such as `[:signed(32), :unsigned(32), :signed(64)]`. They come after any in `counter_widths`. Either list may be left out, but a model needs at least one counter. |
| `epoch`, `epoch_time` | When the counters held zero, in UTC. The time is midnight if it's left out. |
| `tick` | 1 to 100,000,000 `seconds`, `divided_by` 1 to 1,000,000,000. A watch crystal is `TickLength { seconds: 1, divided_by: 32_768 }`. A tick can't be under a nanosecond, as that of NTP's 64-bit stamp is. |
| `calendar` | `:gregorian` or `:every_fourth_year`. The second needs an epoch from 1 March 1900 to 28 February 2100. |

So that reports can be copied to Windows, a file's name gets `_` in front if the part before its first dot, less any spaces at its end, is CON, PRN, AUX, NUL, COM1 to COM9 or LPT1 to LPT9, in any case. That happens on every system. The model "AUX" gets _AUX.txt, and its heading still says AUX. The list is a limit: Windows may also take COM¹ to COM³, LPT¹ to LPT³, CONIN$ and CONOUT$ for devices, but those keep their names, so rename such a model if its report has to go there.

`write_reports` returns the reports' names in the fleet's order, without the overview's. It fails with `InvalidModel`, or with `NameClash` if two models would share a file, before it writes anything. So one such model stops its whole fleet. Files aren't numbered, so rename one of a pair such as "EM/B" and "EM_B", or "mW-1" and "MW-1". If a save fails, even the overview's, it stops with that `io.Error`. `Span` fails with `BackwardSpan` if its last day is before its first.

## The folder
**A report replaces any ordinary file of its name, whatever it holds.** Clashes are looked for only within one fleet. So if you rehearse "EM/B", and later "EM_B" alone into the same folder, EM/B's report is lost, since nothing can tell that from a renamed model. Give each fleet a folder of its own to avoid that. Files with other names are left, even the reports of models that have left the fleet.

**Nobody should move or replace the folder during a rehearsal.** The granted folder is whatever has its path at each save. If another folder takes its place, or a link to one, the later reports and the overview go there and replace files of their names, and the rehearsal may still succeed. That folder doesn't get the "No overview" line first.

## The numbers behind a report
`model.counters()` returns a `Counter` for each of the model's, in order. It has a `width` and `is_signed`.

| Call | What it returns |
|-|-|
| `counter.shown_time(count)`, `counter.count_for(shown)` | What the device displays for a value, and the reverse. The value has to be below `counter.limit()`. |
| `counter.number_of(count)` | The number that a value stands for, from `counter.lowest_number()` to `counter.highest_number()`. |
| `counter.true_time(tick)`, `counter.tick_at(time)` | When a tick really comes, and the reverse. |
| `counter.reading(tick)` | The value, both times and the correction. Its `number()` is what the value stands for. |
| `counter.correct(shown, correction)` | The shown time with a correction added. |
| `Events(counter, span)` | The wraps, overflows and leap days, to loop over. An event's `wrap`, `overflow` and `is_slip` say which it is. `wrap_count()` and `overflow_count()` are instant. |

## What's proved
These hold for signed and unsigned counters of every width. A *leap day* here is only a false one, such as 29 February 2100, which a chip counts and the true calendar doesn't.

None of the package's own arithmetic overflows.

**Counters and dates**
- Converting a counter to a date and back gives the same counter, for every value below the limit of its width. The same goes for a tick and its true date.
- A value stands for itself, or for itself less the limit if the counter is signed and it's half the limit or more. It shows the time that many ticks from the epoch, rounded down to a nanosecond, on the device's calendar.
- `count_for` gives a value just when the time is in the device's calendar and in the counter's range, which ends a tick after its highest number. The value is always below the limit. A time between two ticks gets the earlier one, from `tick_at` too.
- Tick 0 comes at the model's epoch, and each later tick comes that many tick lengths after it, rounded down to a nanosecond.
- Both calendars count their days one after another, by their leap years and the lengths of their months, before the year 0 too.
- A model is accepted exactly when it's within the limits above, and its counters have its widths and kinds in order, and its epoch, tick and calendar.

**Corrections**
- For a chip that leaps every fourth year, the calendar's correction is zero before 1 March 2100, and one day exactly from then until 1 March 2200. On the true calendar it's always zero. It goes by a tick's true date, so a counter with a long tick needs the day only from its first tick on or after 1 March.
- A device shows the true time until its first wrap or overflow, or for such a chip until 1 March 2100 if that's sooner.
- Adding the correction for a tick to the time that's shown gives the true time.
- `correct` adds any correction to any time in the device's calendar, counting days on that calendar, if the sum is between the true years 0 and 10²¹. For a signed counter, the sum can go back to the year -10²¹.
- A correction stays the same until the next wrap, overflow or leap day. If a tick isn't a whole number of nanoseconds, it stays within one.

**Events**
- Stepping through a span finds a wrap at each tick on the span's days where the counter returns to zero, once and in order, and nowhere else. It also finds each tick where the calendar's correction changes, and it always comes to an end.
- In the same way, it finds an overflow at just those ticks where a signed counter goes from its highest number to its lowest. No tick has both a wrap and an overflow.
- `wrap_count` and `overflow_count` are the numbers of those. Each one's jump is the time shown less the time shown a tick before, and a wrap's ends at the epoch.
- A display goes back in time just when a signed counter overflows or an unsigned one wraps. At every other tick it goes forward.

**Reports**
- A report has a table for each counter, in order. Unless the span ends before the epoch, the table starts with the last tick at or before the span's opening, or with tick 0 if that comes later. Then it has a row for each wrap, overflow and leap day whose tick is inside the span, once and in order, and no others. Each row holds the right values for its tick.
- At every moment of the span from the epoch on, a counter's table has a row in force. That row's correction is the one for the tick that the device holds then, to within a nanosecond.
- For a chip that leaps every fourth year, a report also lists the calendar's correction by date. That list is right for each day of the span from the epoch on. With a long tick, use the counter's own table, since it may need the day later.
- If `write_reports` succeeds, it has laid out each model's report and made one save under that model's file name, and then saved the fleet's overview. No save failed, and no two names clash.
- It fails with an `io.Error` only if a save failed, and it starts no save after that.
- A fleet that's refused is refused before any save. It's called invalid only if a model is outside the limits, and fails with `NameClash` only if two file names clash.
- `write_reports` touches files only by saving through a granted folder, under a name with none of `/\:*?"<>|`. A name has at most 255 bytes, and doesn't start with a dot.
- No report is saved under a name that's on the list above for Windows, or as overview.txt in any mix of capital and small letters.

**The overview**
- It has exactly one row for each model, and those with `none` come last.
- A model's first change is an overflow, a leap day or an unsigned counter's wrap inside the span. It's `none` just when the span has no such event.
- A model is wrong at the start just when one of its `start` rows has a correction other than 0.
- No report's save starts until the "No overview" line has been saved as overview.txt. The only other save of that file is the overview's, after every report has been saved.
- Rows go by the true time of their first change, earliest first, and ties keep the fleet's order.
- None of a model's counters has a change in the span before its first change. On a tie it's the first counter's.
- From the span's first tick until a model's first change, its displays only go forward, and their corrections stay the same to within a nanosecond.

## Where the proofs stop
They follow a counter's rows and the overview's until they're turned into text, and the calendar's table as far as its list of dates and corrections. They say nothing about the text itself, or that its bytes reach the file.

They rely on std and unicode, to keep a save inside the folder, to make it whole or not at all, and to say which names differ only in case or in how an accent was typed.

## What's only tested
- **The text of a report,** which includes its heading, its labels, and each printed count of wraps or overflows, date and correction. tests/stepped_device.tests compares saved reports, line by line, with those of a device that's stepped one tick at a time on std's dates, and reads the calendar's table against a counter's. Spacing and pages are tested on fixed reports.
- **The text of the overview,** which includes its first line, its headings and each printed cell. The same file compares saved overviews with the stepped devices'.
- **Names and messages:** that a file's name keeps a model's other characters and loses those that are unsafe to print, that the `_` for Windows or the overview goes in front of those names and no others, that a pair of models is refused just when a disk that ignores case would give them one file, and what each refusal says.
- **The disk.** Tests show that reports are saved on a disk that works, and replace the files of their names. Simulations test that no report or overview is left half written when the disk fails, or when rehearsals share a folder. They also test that no overview stands beside a newer report, through failed saves, crashes and power cuts. test/real_disk.sh tries links that lead out of the folder, a long name, a fleet of a thousand, and a report of nearly a million rows for each kind of counter. Nothing has been run on Windows.

That a value is below its counter's limit is checked on every call of `shown_time` and `number_of`.
