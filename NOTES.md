# Notes

## Open questions
- **Is it all right that one kind of caller needs an edit for signed counters?** The ticket asks both for new facts in a model, a reading and an event, and that no program need an edit. The new fields have defaults, so code that builds or reads those records compiles as it is. But Stet refuses a pattern that lists every old field of a `Model`, a `Reading` or an `Event` with no `..`, so that has to gain one. The alternative is a second set of types for signed counters.

## Rules that must always hold
1. Converting a counter to a date and back gives the same counter, for every value below the limit of its width, whether it's signed or not.
2. A wrap is reported exactly at the tick where a counter returns to zero, and nowhere else.
3. For a chip that treats every fourth year as a leap year, the calendar's correction is zero before 1 March 2100, and one day from then until 1 March 2200.
4. Applying the correction for a tick to what a device shows gives the true date and time.
5. Reports are written only into the granted folder.
6. Each model gets a report of its own, and no report is left half written.
7. At every moment of the span from the epoch on, a counter's table has a row in force, and that row's correction is the one that the device needs then, to within a nanosecond.
8. A wrap or an overflow is listed and counted only if its tick is inside the span.
9. No report gets a file name that Windows reserves, by the owner's list, on any system.
10. An overflow is reported exactly at each tick in the span where a signed counter goes from its highest number to its lowest, and nowhere else.

## Other rules
- A chip that leaps every fourth year is refused, and its fleet with it, unless its epoch is from 1 March 1900 to 28 February 2100.
- A model's counters are independent. Each starts at zero at the epoch and counts every tick, and none carries into another.
- The 2100 rule is about the calendar's part of the correction. A counter that has wrapped or overflowed needs more, on any calendar.
- A row's correction may be a nanosecond out at later ticks, if a tick isn't a whole number of nanoseconds. A tick's own correction is exact.
- Ticks under a nanosecond and widths over 64 bits are refused.
- A clash of file names refuses the fleet. Files aren't numbered.
- A caller's deadline doesn't stop a report. The folder's size limit bounds it.
- All times are UTC without leap seconds, and a device's oscillator is taken not to drift.
- A tick's time is rounded down to a nanosecond, counting from the epoch each time. A negative number's is too, so it's rounded away from the epoch.
- A signed counter's value is still its bits. One of half the limit or more stands for itself less the limit, and shows a time that many ticks before the epoch.
- Days before the epoch are counted on the device's own calendar, so a chip that leaps every fourth year has a 29 February 1900. The calendar's part of the correction still goes by the true date alone.
- An overflow isn't a wrap. A signed counter wraps from -1 to zero, and that row's jump is one tick forward.
- `correct` gives a sum before the true year 0 only for a signed counter. For an unsigned one it gives none.
- The calendar's correction keeps growing after 2200, by a day on each 1 March that follows a leap day that the true calendar skips.
- The epoch isn't a wrap, since the counter hasn't returned to zero there. A span may begin or end before the epoch, and has no ticks until then.
- A counter's correction changes at a tick. So with a long tick, the extra day is due from its first tick on or after 1 March.
- `Events.first_reading` is the first tick inside the span, so it may be later than a table's `start` row, or be none.
- A table in a report repeats its headings after every 1,000 rows.
- Two models' file names clash if they differ only in case, or in how an accent was typed, since some disks would treat them as one file.
- Only the names on the owner's list get the `_` for Windows.
- Whether Windows reserves a name is judged after its characters are replaced and it's cut short. So "AUX", 300 spaces and "x" gets the `_`, since the cut leaves only spaces after AUX.
- Names are compared for a clash with their `_` for Windows, so "AUX" clashes with "_aux".
- A symbolic link or a folder that has a report's name isn't replaced. That save fails, even if the link stays inside the granted folder.
- Reports of models that aren't in the fleet are left in the folder.
