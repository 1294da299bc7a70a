# Notes

## Open questions
- **May a rehearsal that fails in its very last step leave the real overview?** The "No overview" line is to stay if a rehearsal fails. But a save syncs the folder after it has replaced the file. If that sync fails for the overview, the rehearsal fails with the new overview in place. Every report was saved by then, so the overview is true, and it's left. Putting the line back would take another save on a disk that has just failed.

## Rules that must always hold
1. Converting a counter to a date and back gives the same counter, for every value below the limit of its width, whether it's signed or not.
2. A wrap is reported exactly at the tick where a counter returns to zero, and nowhere else.
3. For a chip that treats every fourth year as a leap year, the calendar's correction is zero before 1 March 2100, and one day from then until 1 March 2200.
4. Applying the correction for a tick to what a device shows gives the true date and time.
5. Reports are written only into the granted folder, which is whatever has its path at each save.
6. Each model of the fleet gets a report of its own, and no report is left half written.
7. At every moment of the span from the epoch on, a counter's table has a row in force, and that row's correction is the one that the device needs then, to within a nanosecond.
8. A wrap or an overflow is listed and counted only if its tick is inside the span.
9. No report gets a file name that Windows reserves, by the owner's list, on any system.
10. An overflow is reported exactly at each tick in the span where a signed counter goes from its highest number to its lowest, and nowhere else.
11. The overview has exactly one row for each model of the fleet. Rows go by first change, earliest first, and those with none come last. Ties keep the fleet's order.
12. A model's first change is an event inside the span, and none of its counters has an earlier one that counts. An overflow, a leap day and an unsigned counter's wrap count. A signed counter's wrap alone doesn't.
13. The overview is saved last, and only if all the reports were. From before the first report is replaced until then, overview.txt holds only the line that says there's no overview.
14. Unless rehearsals share a folder at the same time, or it's replaced during one, an overview never stands beside a report that was saved after it.
15. A fleet that's refused changes nothing in the folder.

## Other rules
- A chip that leaps every fourth year is refused, and its fleet with it, unless its epoch is from 1 March 1900 to 28 February 2100.
- A model's counters are independent. Each starts at zero at the epoch and counts every tick, and none carries into another.
- The 2100 rule is about the calendar's part of the correction. A counter that has wrapped or overflowed needs more, on any calendar.
- A row's correction may be a nanosecond out at later ticks, if a tick isn't a whole number of nanoseconds. A tick's own correction is exact.
- Ticks under a nanosecond and widths over 64 bits are refused.
- A clash of file names refuses the fleet. Clashes are looked for only within one fleet, and files aren't numbered.
- A caller's deadline doesn't stop a report. The folder's size limit bounds it.
- All times are UTC without leap seconds, and a device's oscillator is taken not to drift.
- A tick's time is rounded down to a nanosecond, counting from the epoch each time. A negative number's is too, so it's rounded away from the epoch.
- A signed counter's value is still its bits. One of half the limit or more stands for itself less the limit, and shows a time that many ticks before the epoch.
- Days before the epoch are counted on the device's own calendar, so a chip that leaps every fourth year has a 29 February 1900. The calendar's part of the correction still goes by the true date alone.
- An overflow isn't a wrap. A signed counter wraps from -1 to zero, and that row's jump is one tick forward.
- `correct` gives a sum before the true year 0 only for a signed counter. For an unsigned one it gives none.
- The calendar's correction keeps growing after 2200, by a day on each 1 March that follows a leap day that the true calendar skips.
- The epoch isn't a wrap, since the counter hasn't returned to zero there. A span may begin or end before the epoch, and has no ticks until then.
- A counter's correction changes at a tick. So with a long tick, the extra day is due from its first tick on or after 1 March.
- `Events.first_reading` is the first tick inside the span, so it may be later than a table's `start` row, or be none.
- A table in a report repeats its headings after every 1,000 rows.
- Two models' file names clash if they differ only in case, or in how an accent was typed, since some disks would treat them as one file.
- Only the names on the owner's list get the `_` for Windows.
- Whether Windows reserves a name is judged after its characters are replaced and it's cut short. So "AUX", 300 spaces and "x" gets the `_`, since the cut leaves only spaces after AUX.
- Names are compared for a clash with their `_` for Windows, so "AUX" clashes with "_aux".
- If the granted folder is moved or replaced during a rehearsal, nothing notices. A save may fail, or the rehearsal may succeed with its files split over two folders.
- A symbolic link or a folder that has a report's name, or the overview's, isn't replaced. That save fails, even if the link stays inside the granted folder.
- A report replaces any ordinary file of its name, whatever it holds, even the report of a model from an earlier fleet. So does the overview. Files with other names are left in the folder.
- A report's name gets a `_` if it would clash with overview.txt, so "Overview" gets _Overview.txt, and clashes with "_overview".
- If a signed counter wraps on a leap day's tick, that counts as a change, and the overview gives the row's whole label, "wrap, leap day".
- First changes are compared to the nanosecond.
- The overview doesn't repeat its headings, however many rows it has.
- A caller's pattern that lists every field of a `Model`, a `Reading` or an `Event` from before signed counters needs a `..`.
