# Reviews

## 2027-01-08, at ad03be5

Six bugs, all in trends and causes. I found none in `AMEND`, sign-offs, trips' totals or access.

**Tried on the built server, with no fault found:** 6,000 random uploads, trips, amendments and sign-offs
around midnight, against a separate model of `ATTENTION` and of a report's `amended` and `signoff` lines, with
a kill after every 150; two staff amending one trip while its truck uploads, killed midway; sign-offs saved by
the build before `AMEND`; signing off and amending 90 days of eight loads, all out of range (each request took
under 0.3 s); odd numbers, names, times and dates; requests cut off mid-line; a conflict late in a batch; wrong
tokens and roles; and a second server on the same data, through a link.

### Bugs, worst first

Readings are for t1's compartment 1, from `2026-03-02T00:00:00Z`. Unless a case says otherwise, the setpoint
is 4.0, it's 20.0 outdoors, the door is shut and the compressor is running. Cold is 4.0. A trip has the load
`1:2:8`, and has ended after the last reading. "A day of N" is four blocks of six hours. Each has 10 cold
minutes, one at 10.0 with the door open, N at `10 - 4.9 * i / N` for i from 0, and the rest cold.

1. **One odd week lists a sound unit.** Upload 21 days of 60 and 3 days of 75 at 19.9 outdoors, and then 18 days
   of 60 at 20.0. Ask `TREND t1 2026-04-12`.
   - Right: `steady`, by rule 7. Six weeks are compared, and every recovery outside the fourth took 60 minutes.
   - Got: `slower slowdown=25%`, with paces of 1.00, 1.00, 1.00, 1.25, 1.25 and 1.25, and `WORSENING` lists it.
     At 19.9 throughout, it's `steady slowdown=0%`.
   - A worn unit is hidden too. 24 days of 50 at 19.9 and then 18 days of 100 at 20.0 give `steady slowdown=0%`,
     with every pace 1.00. At 19.9 throughout, that's `slower slowdown=100%`.
   - It may be rare. None of 60 units with three odd days in randomly wandering weather was listed.
2. **Five hours with the unit off are blamed on a door.** Upload 10 cold minutes, 5 at 12.0 `open idle`, and one
   each at 9.0 and 6.0. Then, with the unit `off`, one each at 7.0, 8.0, 9.0, 10.0 and 11.0, and 300 at 12.0.
   End with a cold one.
   - Right: `switched_off`. The unit was off as the air warmed by 6°, which README.md puts before `door`.
   - Got: `cause 1 door minutes=309`, and `episode door`. With the 300 at 12.1, both say `switched_off`.
3. **Raising the setpoint is reported as lowering it.** Upload 10 cold minutes, 5 of `9.0 4.0 20.0 open idle`,
   5 of `9.0 5.0 20.0 open idle`, `8.0 5.0 20.0 shut running` and `5.0 5.0 20.0 shut running`.
   - Right: `door`. The setpoint never dropped.
   - Got: `cause 1 setpoint_lowered minutes=10`, and the same cause in `EPISODES`. A defrost gets it too.
4. **A sound unit is listed for the weather.** Upload 28 days of 20 at 20.0 outdoors, and 14 days of 23 at 21.9.
   Those are the whole minutes that a unit logs if it takes 19.9 minutes, and at 6% a degree then takes 22.2.
   Ask `TREND t1 2026-04-12`.
   - Right: not `slower`, by rule 5. README.md's limits say that a unit that slows by 6% a degree isn't listed.
   - Got: `slower slowdown=15%`. A quick unit is listed at just 2% a degree: 4.9 and 5.1 minutes are logged as
     days of 5 and of 6, which give `slower slowdown=20%`.
5. **Lowering the setpoint after a trip puts `failing_cooling` in its report.** Upload 10 cold minutes and 60 at
   5.5, and then 11 with a setpoint of 0.0, in which the air falls from 5.3 by 0.5 a minute. The trip has the
   load `1:2:5`, and ends at 01:00, ten minutes before the setpoint changes.
   - Right: `unclear` or `no_episode`. The air was never over 2° above the old setpoint, and fell at once toward
     the new one. By rule 9, that change isn't to be a cause in the report.
   - Got: `cause 1 failing_cooling minutes=50`. With the setpoint left at 4.0, it's `no_episode minutes=50`.
6. **A pause or a door that comes after the warming is given as its cause.** Upload 10 cold minutes, 10 that rise
   from 6.0 to 15.0 with the compressor running, 10 `idle` that fall from 14.9 to 14.0, and a cold one.
   - Right: `unclear`. README.md's `defrost` needs the air to warm during the pause, and it only fell.
   - Got: the harmless `cause 1 defrost minutes=17`.
   - Likewise, between cold minutes, 15 `idle` that rise from 5.4 to 11.0, one at 10.0 `open idle` and one at 7.0
     are a defrost, but get `door`.

### For the owner to decide

These follow the written rules, or are gaps that README.md or NOTES.md names. I saw each, and each could hurt.

- **A sign-off can cover breaches that nobody saw** (the open question in NOTES.md). A trip had 4 breaches at
  9.0. An earlier end cut them off, and 4 others at 25.0 then arrived. `SIGNOFF … mistake 4` got `OK`, and the
  trip left the list.
- **A later end doesn't reopen a trip for missing minutes.** A signed-off trip of 10 minutes was amended to 610.
  It has `missing=600` that nobody has looked at, and isn't listed.
- **A person can't restate a decision.** Ann accepts, Bob rejects, and Ann accepts again. She gets `OK`, but the
  report still ends with Bob's `rejected`. A resent `AMEND` does the opposite, and undoes Bob's amendment.
- **Small gaps hide a dead unit.** After a week of running at 15.0, with one minute in 30 missing, neither
  `WORSENING` nor `TREND` shows it. Its warm minutes are counted, as `unclear`. `TREND` doesn't show a unit that
  ran at 6.0 all week either.
- **A stall long after a trip takes over its report.** A trip ended with 10 door minutes. The unit was then off
  for ten hours, and ran in vain for 31 minutes. The report says `cause 1 failing_cooling minutes=10`.
- **README.md's limits on trends and stalls are real.** A unit that went from 40 to 110 minutes while it got 2°
  warmer each week is `unknown`. Weeks of 50, 60 and 60 are `slower`. A defrost 130 minutes into a pull-down is
  `failing_cooling`.
- **After a kill, the server starts on a data file that's been cut short.** With half the file gone, it had
  8,880 of 18,000 confirmed readings, and the store logged only that it removed 255 bytes. After a clean stop,
  it refuses such a file, with exit code 4.
