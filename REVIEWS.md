# Reviews

## 2027-01-07, at 3a74a52
**No bug found.**

### What was tried
All of it went through a separate program that added the package as README.md says.
- **Answers.** 1,000 random fleets, with 12,000 models and 1.1 million rows, matched a model written in Python for this review: each counter's table, each calendar table and each overview. They leaned on the edges: widths of 1 and 64, both kinds and calendars, the shortest and longest ticks, the years 0 and 9999, one-day spans, 1 March 2100 and 2200, and ties.
- **Single calls.** Round trips at each width's edges, and `correct`, `count_for` and `tick_at` with the largest years and corrections. README.md's example prints what it shows.
- **Names.** Every Unicode character but U+0000, and names that look like paths, devices, table rows or the overview. Each overview's Report cell named a file that was there.
- **The disk.** A missing folder, a symbolic link, a hard link and a pipe at a report's name, six rehearsals at once, and a kill during a save. The kill left the old report whole, and a hidden part file that the next rehearsal removed.
- **Size.** 20,000 models took 16 s, one model with 5,000 counters 2 s, and a 131 MB report 2 s.

### For the owner to decide
README.md or NOTES.md gives each of these, so none counts as a bug. But each could hurt a user. The worst is first.
1. **Should one fast counter cost a fleet its overview?** An unsigned 16-bit counter on a watch crystal wraps 536,500,800 times from 2027 to 2060. With README.md's limit of 100 MB, its save fails, the models after it get no new reports, and there's no new overview, though its row there needs only the first wrap. A 32-bit count of microseconds does the same for 2027 to 2150, at 131 MB. A deadline doesn't help: under one of 100 ms, the first ran for 5 s, until it met a limit of 500 MB.
2. **Should an old overview stay beside newer reports, unmarked?** Rehearse "A" as unsigned 32, with seconds from 1970, for 2027 to 2060. Then make it signed, and rehearse it ahead of the fast counter above, which fails. A.txt now lists the overflow in 2038, while overview.txt, with the same span in its first line, still says `none` and `no` for A. The caller gets the error, but whoever opens the folder sees an all-clear. The ticket asks for this.
3. **Should a model that's already wrong sort last?** A signed 32-bit count of seconds from 1904 has been 136 years out since 1972. For 2027 to 2060 its row is `none` and `yes`, so it goes below every model that's right today and changes later. The ticket asks for this too.
4. **Should the calendar's table warn about a long tick?** Take an unsigned 16-bit count of weeks from 1970, on a chip that leaps every fourth year, for 2100-02-20 to 2100-03-03. The table headed "Calendar correction, which each counter's correction includes" says +1d from 2100-03-01. But the counter's correction is 0 for the whole span, since its next tick is on 4 March. The counter's table is right, and someone who uses the calendar's adds the day too early.
5. **Is a nanosecond's error all right when it changes the date?** For a 32-bit count of sixtieths of a second from 1970, the first wrap's correction turns the tick at 1973-01-01 00:00:00 into 1972-12-31 23:59:59.999999999. A system that drops the decimals puts that reading in the wrong year.

### What's called proved
README.md said more than the claims do in one place, and now says just what's proved. The claims about the overview compare changes by `Change.instant`, as the code does, and none says that it's the true time of the change. In a scratch copy where it returned the counter's epoch, all 143 claims were still proved, while 12 tests failed. So the order of rows by time, and which counter's change is first, are only tested. The committed function is right.
