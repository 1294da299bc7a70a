# Notes

## Open questions
There are none.

## Rules that must always hold
1. Converting a counter to a date and back gives the same counter, for every value below the limit of its width, whether it's signed or not.
2. A wrap is listed and counted at each tick inside the span where a counter returns to zero, and an overflow at each one where a signed counter goes from its highest number to its lowest. Neither is reported anywhere else.
3. For a chip that treats every fourth year as a leap year, the calendar's correction is zero before 1 March 2100, and one day from then until 1 March 2200.
4. Applying the correction for a tick to what a device shows gives the true date and time.
5. At every moment of the span from the epoch on, a counter's table has a row in force, and that row's correction is the one that the device needs then, to within a nanosecond.
6. A fleet that's refused changes nothing in the folder.
7. Reports are written only into the granted folder, which is whatever has its path at each save.
8. Each model of the fleet gets a report of its own, and no report is left half written.
9. No report gets a file name that Windows reserves, by README.md's list, on any system.
10. The overview has exactly one row for each model of the fleet. Rows go by first change, earliest first, and those with none come last. Ties keep the fleet's order.
11. A model's first change is an event inside the span, and none of its counters has an earlier one that counts. An overflow, a leap day and an unsigned counter's wrap count. A signed counter's wrap alone doesn't.
12. An overview never stands beside a report that was saved after it, unless rehearsals share a folder at the same time, or it's replaced during one. The overview is saved last, and only if all the reports were. From before the first report is replaced until then, overview.txt holds only the "No overview" line. If only the last sync fails, the rehearsal fails, but the true overview may stay.

## Other rules
- All times are UTC without leap seconds, and a device's oscillator is taken not to drift.
- The epoch isn't a wrap, since the counter hasn't returned to zero there.
- The calendar's correction keeps growing after 2200, by a day on each 1 March that follows a 29 February that the true calendar skips.
- A signed counter on a chip that leaps every fourth year counts back through a 29 February 1900. That adds nothing to the calendar's correction, which goes by the true date alone.
- A counter's table repeats its headings after every 1,000 rows. The overview never repeats its own.
- Two file names clash if they differ only in case, or in how an accent was typed. They're compared with any `_` that they got in front, so "AUX" clashes with "_aux", and "Overview" with "_overview".
- Whether Windows reserves a name is judged after its characters are replaced and it's cut short. So "AUX", 300 spaces and "x" gets the `_`, since the cut leaves only spaces after AUX.
- A symbolic link or a folder that has a report's name, or the overview's, isn't replaced. That save fails, even if the link stays inside the granted folder.
- If a signed counter wraps on a leap day's tick, that counts as a change, and the overview gives the row's whole label, "wrap, leap day".
- First changes are compared to the nanosecond.
