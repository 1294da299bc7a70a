# Notes

## Open questions
- **What should a chip that leaps every fourth year report if its epoch is before 1 March 1900, or from 1 March 2100 on?** The spec says that its correction is zero before 1 March 2100 and one day from then. That's untrue of such a chip: one that counts from 1 January 1900 is already a day behind by that March. The package refuses these models, and so their whole fleet, so that no report contradicts either the spec or the device. The alternative is to report the day that the chip is really behind.
- **Are a model's counters independent?** The spec gives a model several widths but one epoch and one tick. Each width is taken to be a counter of its own, which starts at zero at the epoch and counts every tick. They aren't fields that carry into each other.
- **Does "the correction is zero before 1 March 2100" leave out wraps?** It's taken to, since a counter that has wrapped is wrong on any calendar. The rule is applied to the calendar's part of the correction, and a report gives that part as well as the total.
- **Is a row's correction good enough if it's a nanosecond out?** It can be at the ticks after the row, if a tick isn't a whole number of nanoseconds. A 32-bit count of sixtieths of a second from 1970 is corrected to 1972-12-31 23:59:59.999999999 when 1973 begins, which is the wrong date if the decimals are cut off. The alternative is to print exact fractions of a second. `Counter.reading` is exact at every tick.
- **Does any device have a tick under a nanosecond, or a counter of over 64 bits?** The spec gives no limits, but these are refused. That rules out NTP's 64-bit stamp, whose tick is 1/2³² of a second, though its 32-bit count of seconds wraps at the same moment. Allowing them needs a finer unit and wider arithmetic.
- **Should models whose file names clash get numbered files?** "EM/B" and "EM_B", or "mW-1" and "MW-1", make the whole fleet fail. Numbers would give each a report, but a model's file would then depend on the rest of the fleet.
- **Will reports be written or opened on Windows?** It reserves names such as AUX, CON and COM1, and a model that's called one of those gets AUX.txt and so on. That hasn't been tried on Windows. The alternative is to add `_` to those names on every system.
- **Should a caller's deadline stop a long report?** It doesn't: only the folder's size limit or a full disk does. The alternative is to ask about the deadline after each page, or to refuse a report of over some number of rows.

## Rules that must always hold
1. Converting a counter to a date and back gives the same counter, for every value below the limit of its width.
2. A wrap is reported exactly at the tick where a counter returns to zero, and nowhere else.
3. For a chip that treats every fourth year as a leap year, the calendar's correction is zero before 1 March 2100, and one day from then until 1 March 2200.
4. Applying the correction for a tick to what a device shows gives the true date and time.
5. Reports are written only into the granted folder.
6. Each model gets a report of its own, and no report is left half written.
7. At every moment of the span from the epoch on, a counter's table has a row in force, and that row's correction is the one that the device needs then, to within a nanosecond.
8. A wrap is listed and counted only if its tick is inside the span.

## Other rules
- All times are UTC without leap seconds, and a device's oscillator is taken not to drift.
- A tick's time is rounded down to a nanosecond, counting from the epoch each time.
- The calendar's correction keeps growing after 2200, by a day on each 1 March that follows a leap day that the true calendar skips.
- The epoch isn't a wrap, since the counter hasn't returned to zero there. A span may begin or end before the epoch, and has no ticks until then.
- A counter's correction changes at a tick. So with a long tick, the extra day is due from its first tick on or after 1 March.
- `Events.first_reading` is the first tick inside the span, so it may be later than a table's `start` row, or be none.
- A table in a report repeats its headings after every 1,000 rows.
- Two models' file names clash if they differ only in case, or in how an accent was typed, since some disks would treat them as one file.
- A symbolic link or a folder that has a report's name isn't replaced. That save fails, even if the link stays inside the granted folder.
- Reports of models that aren't in the fleet are left in the folder.
