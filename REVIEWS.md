# Reviews

## 2027-01-07, at 3a74a52
**No bug found.**

### What was tried
All of it went through a separate program that added the package as README.md says.
- **Answers.** 1,000 random fleets, with 12,000 models and 1.1 million rows, matched a model written in Python for this review: each counter's table, each calendar table and each overview. They leaned on the edges: widths of 1 and 64, both kinds and calendars, the shortest and longest ticks, the years 0 and 9999, one-day spans, 1 March 2100 and 2200, and ties.
- **Single calls.** Round trips at each width's edges, and `correct`, `count_for` and `tick_at` with the largest years and corrections. README.md's example prints what it shows.
- **Names.** Every Unicode character but U+0000, and names that look like paths, devices, table rows or the overview. Each overview's Report cell named a file that was there.
- **The disk.** A missing folder, a symbolic link, a hard link and a pipe at a report's name, six rehearsals at once, and a kill during a save. The kill left the old report whole, and a hidden part file that the next rehearsal removed.
- **Size.** 20,000 models took 16 s, one model with 5,000 counters 2 s, and a 131 MB report 2 s.

### For the owner to decide
README.md or NOTES.md gives each of these, so none counts as a bug. But each could hurt a user. The worst is first.
1. **Should one fast counter cost a fleet its overview?** An unsigned 16-bit counter on a watch crystal wraps 536,500,800 times from 2027 to 2060. With README.md's limit of 100 MB, its save fails, the models after it get no new reports, and there's no new overview, though its row there needs only the first wrap. A 32-bit count of microseconds does the same for 2027 to 2150, at 131 MB. A deadline doesn't help: under one of 100 ms, the first ran for 5 s, until it met a limit of 500 MB.
2. **Should an old overview stay beside newer reports, unmarked?** Rehearse "A" as unsigned 32, with seconds from 1970, for 2027 to 2060. Then make it signed, and rehearse it ahead of the fast counter above, which fails. A.txt now lists the overflow in 2038, while overview.txt, with the same span in its first line, still says `none` and `no` for A. The caller gets the error, but whoever opens the folder sees an all-clear. The ticket asks for this.
3. **Should a model that's already wrong sort last?** A signed 32-bit count of seconds from 1904 has been 136 years out since 1972. For 2027 to 2060 its row is `none` and `yes`, so it goes below every model that's right today and changes later. The ticket asks for this too.
4. **Should the calendar's table warn about a long tick?** Take an unsigned 16-bit count of weeks from 1970, on a chip that leaps every fourth year, for 2100-02-20 to 2100-03-03. The table headed "Calendar correction, which each counter's correction includes" says +1d from 2100-03-01. But the counter's correction is 0 for the whole span, since its next tick is on 4 March. The counter's table is right, and someone who uses the calendar's adds the day too early.
5. **Is a nanosecond's error all right when it changes the date?** For a 32-bit count of sixtieths of a second from 1970, the first wrap's correction turns the tick at 1973-01-01 00:00:00 into 1972-12-31 23:59:59.999999999. A system that drops the decimals puts that reading in the wrong year.

### What's called proved
README.md said more than the claims do in one place, and now says just what's proved. The claims about the overview compare changes by `Change.instant`, as the code does, and none says that it's the true time of the change. In a scratch copy where it returned the counter's epoch, all 143 claims were still proved, while 12 tests failed. So the order of rows by time, and which counter's change is first, are only tested. The committed function is right.

## 2027-01-07, a second review, at a58076a
**No bug found.** The first two questions below come closest.

### What was tried
This review looked where the one above didn't, through separate programs that added the package.
- **Reports against each other.** In 300 random fleets, with 3,600 models and 1.2 million rows, each row's printed correction led from its shown time to its true time, and each jump from the time shown before to the time shown. Each overview matched one that was worked out from the reports' text alone. A span that was cut in two beside an event gave the same events and counts as the whole. Tables that end at a page's edge lost no row.
- **Stepping.** `Events` kept its counts right when it was partly used, copied or used up. A signed bit that ticks each nanosecond for 10,000 years has the right counts too.
- **Names.** U+0000, invisible and right-to-left names, a name of a million characters, and pairs that look alike, such as "m²" and "m2".
- **Saves that go wrong.** A write that the system refuses at eight points in a report, a size limit at the exact byte, a limit of eight open files, a grant that leaves out overview.txt, deadlines, a processor limit, Ctrl-C, and a folder that's moved or removed while it's in use. Each save that failed gave an error, and no report was left half written.
- **Size.** Time grows in step with the input: 5,000 models took 3 s and 80,000 took 62 s, and 160,000 counters took 0.7 s. A folder of 80,000 reports doesn't slow a small fleet.
- **As a dependency.** `stet prove deps` proves all 143 claims in a caller's project, which has no copy of proofs/. A caller's release passes, and a `--dev` build writes the same reports as an optimized one.

### For the owner to decide
An owner could fairly accept each of these, so none counts as a bug. The worst is first.
1. **May one model's report replace another's from an earlier rehearsal?** Rehearse "EM/B", as signed 32 with seconds from 1970, for 2027 to 2060. Then rehearse "EM_B", as unsigned 32, into the same folder. It succeeds, and EM_B.txt, which listed EM/B's overflow in 2038, now has EM_B's "0 wraps". In one fleet the pair is refused. The comment on `write_reports` says that a report replaces any file of its name, which suits a model that was renamed. But NOTES.md says, with no exception, that reports of models that aren't in the fleet are left.
2. **Is the granted folder the one at the start, or whatever has its path at each save?** Today it's the second. Rehearse "A", a 26-bit counter on a watch crystal, and then "B", for 2027 to 2060. While A's report is being written, run `mv reports old; mkdir reports`. The rehearsal succeeds and returns A.txt and B.txt, and the overview lists both, but A.txt is in old/. If `reports` becomes a link to another folder instead, B.txt and the overview go there, and replace a B.txt that was there. That takes someone who can rename the granted folder.
3. **Should a stopped rehearsal's part file be cleared away?** Give the folder no size limit, as demo/main.stet does, rehearse a 16-bit counter on a watch crystal for 2027 to 2060, and press Ctrl-C after 5 s. That left a hidden file of 431 MB. A processor limit leaves one too. The review above saw the next rehearsal remove it, but that's only so if it saves the same model's report. Drop the model from the fleet, as a user well might, and the file stays.
4. **Should README.md say that new reports are private?** With the grant in its example, they and the overview get mode 0600, even under a umask of 022, so other engineers on that machine can't open them. The caller has to pass `new_files: :default` to `grants.writable`.
5. **Should README.md say what a deadline does do?** It says that one doesn't stop a report. Under a deadline of 100 ms, a 70 MB report ran for its full 0.8 s, and then its save failed, so the caller waited and got nothing. A long report also holds up the caller's other tasks: one of 281 MB delayed a 10 ms sleep by 3.3 s.
