# Notes

## Open questions
- **What should a chip that leaps every fourth year report if its epoch is before 1 March 1900, or from 1 March 2100 on?** The spec says that its correction is zero before 1 March 2100 and one day from then. That's untrue of such a chip: one that counts from 1 January 1900 is already a day behind by that March. The package refuses these models, so that no report contradicts either the spec or the device.
- **Are a model's counters independent?** The spec gives a model several widths but one epoch and one tick. Each width is taken to be a counter of its own, which starts at zero at the epoch and counts every tick. They aren't fields that carry into each other.
- **Does "the correction is zero before 1 March 2100" leave out wraps?** It's taken to, since a counter that has wrapped is wrong on any calendar. The rule is applied to the calendar's part of the correction, and a report gives that part as well as the total.

## Rules that must always hold
1. Converting a counter to a date and back gives the same counter, for every value below the limit of its width.
2. A wrap is reported exactly at the tick where a counter returns to zero, and nowhere else.
3. For a chip that treats every fourth year as a leap year, the calendar's correction is zero before 1 March 2100, and one day from then until 1 March 2200.
4. Applying the correction to what a device shows gives the true date and time.
5. Reports are written only into the granted folder.
6. Each model gets a report of its own, and no report is left half written.

## Other rules
- All times are UTC without leap seconds, and a device's oscillator is taken not to drift.
- A tick's time is rounded down to a nanosecond, counting from the epoch each time.
- The calendar's correction keeps growing after 2200, by a day on each 1 March that follows a leap day that the true calendar skips.
- The epoch isn't a wrap, since the counter hasn't returned to zero there. A span may begin or end before the epoch, and has no ticks until then.
- A counter's correction changes at a tick. So with a long tick, the extra day is due from its first tick on or after 1 March.
- With a tick that isn't a whole number of nanoseconds, a row's correction can be a nanosecond out at the ticks after it. `Counter.reading` is exact at every tick.
- A table in a report repeats its headings after every 1,000 rows.
- Two models' file names clash if they differ only in case, or in how an accent was typed, since some disks would treat them as one file.
- Reports of models that aren't in the fleet are left in the folder.
