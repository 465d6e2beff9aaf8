# Reviews

Fixed since: bugs 2 and 5 of the first review, its sign-off of an amended trip, and all three bugs of the
second. README.md's limits give the findings that remain.

## 2027-01-08, at ad03be5

Six bugs, all in trends and causes. I found none in `AMEND`, sign-offs, trips' totals or access.

**Tried on the built server, with no fault found:** 6,000 random uploads, trips, amendments and sign-offs
around midnight, against a separate model of `ATTENTION` and of a report's `amended` and `signoff` lines, with
a kill after every 150; two staff amending one trip while its truck uploads, killed midway; sign-offs saved by
the build before `AMEND`; signing off and amending 90 days of eight loads, all out of range (each request took
under 0.3 s); odd numbers, names, times and dates; requests cut off mid-line; a conflict late in a batch; wrong
tokens and roles; and a second server on the same data, through a link.

### Bugs, worst first

Readings are for t1's compartment 1, from `2026-03-02T00:00:00Z`. Unless a case says otherwise, the setpoint
is 4.0, it's 20.0 outdoors, the door is shut and the compressor is running. Cold is 4.0. A trip has the load
`1:2:8`, and has ended after the last reading. "A day of N" is four blocks of six hours. Each has 10 cold
minutes, one at 10.0 with the door open, N at `10 - 4.9 * i / N` for i from 0, and the rest cold.

1. **One odd week lists a sound unit.** Upload 21 days of 60 and 3 days of 75 at 19.9 outdoors, and then 18 days
   of 60 at 20.0. Ask `TREND t1 2026-04-12`.
   - Right: `steady`, by rule 7. Six weeks are compared, and every recovery outside the fourth took 60 minutes.
   - Got: `slower slowdown=25%`, with paces of 1.00, 1.00, 1.00, 1.25, 1.25 and 1.25, and `WORSENING` lists it.
     At 19.9 throughout, it's `steady slowdown=0%`.
   - A worn unit is hidden too. 24 days of 50 at 19.9 and then 18 days of 100 at 20.0 give `steady slowdown=0%`,
     with every pace 1.00. At 19.9 throughout, that's `slower slowdown=100%`.
   - It may be rare. None of 60 units with three odd days in randomly wandering weather was listed.
2. **Five hours with the unit off are blamed on a door.** Upload 10 cold minutes, 5 at 12.0 `open idle`, and one
   each at 9.0 and 6.0. Then, with the unit `off`, one each at 7.0, 8.0, 9.0, 10.0 and 11.0, and 300 at 12.0.
   End with a cold one.
   - Right: `switched_off`. The unit was off as the air warmed by 6°, which README.md puts before `door`.
   - Got: `cause 1 door minutes=309`, and `episode door`. With the 300 at 12.1, both say `switched_off`.
3. **Raising the setpoint is reported as lowering it.** Upload 10 cold minutes, 5 of `9.0 4.0 20.0 open idle`,
   5 of `9.0 5.0 20.0 open idle`, `8.0 5.0 20.0 shut running` and `5.0 5.0 20.0 shut running`.
   - Right: `door`. The setpoint never dropped.
   - Got: `cause 1 setpoint_lowered minutes=10`, and the same cause in `EPISODES`. A defrost gets it too.
4. **A sound unit is listed for the weather.** Upload 28 days of 20 at 20.0 outdoors, and 14 days of 23 at 21.9.
   Those are the whole minutes that a unit logs if it takes 19.9 minutes, and at 6% a degree then takes 22.2.
   Ask `TREND t1 2026-04-12`.
   - Right: not `slower`, by rule 5. README.md's limits say that a unit that slows by 6% a degree isn't listed.
   - Got: `slower slowdown=15%`. A quick unit is listed at just 2% a degree: 4.9 and 5.1 minutes are logged as
     days of 5 and of 6, which give `slower slowdown=20%`.
5. **Lowering the setpoint after a trip puts `failing_cooling` in its report.** Upload 10 cold minutes and 60 at
   5.5, and then 11 with a setpoint of 0.0, in which the air falls from 5.3 by 0.5 a minute. The trip has the
   load `1:2:5`, and ends at 01:00, ten minutes before the setpoint changes.
   - Right: `unclear` or `no_episode`. The air was never over 2° above the old setpoint, and fell at once toward
     the new one. By rule 9, that change isn't to be a cause in the report.
   - Got: `cause 1 failing_cooling minutes=50`. With the setpoint left at 4.0, it's `no_episode minutes=50`.
6. **A pause or a door that comes after the warming is given as its cause.** Upload 10 cold minutes, 10 that rise
   from 6.0 to 15.0 with the compressor running, 10 `idle` that fall from 14.9 to 14.0, and a cold one.
   - Right: `unclear`. README.md's `defrost` needs the air to warm during the pause, and it only fell.
   - Got: the harmless `cause 1 defrost minutes=17`.
   - Likewise, between cold minutes, 15 `idle` that rise from 5.4 to 11.0, one at 10.0 `open idle` and one at 7.0
     are a defrost, but get `door`.

### For the owner to decide

These follow the written rules, or are gaps that README.md or NOTES.md names. I saw each, and each could hurt.

- **A sign-off can cover breaches that nobody saw** (the open question in NOTES.md). A trip had 4 breaches at
  9.0. An earlier end cut them off, and 4 others at 25.0 then arrived. `SIGNOFF … mistake 4` got `OK`, and the
  trip left the list.
- **A later end doesn't reopen a trip for missing minutes.** A signed-off trip of 10 minutes was amended to 610.
  It has `missing=600` that nobody has looked at, and isn't listed.
- **A person can't restate a decision.** Ann accepts, Bob rejects, and Ann accepts again. She gets `OK`, but the
  report still ends with Bob's `rejected`. A resent `AMEND` does the opposite, and undoes Bob's amendment.
- **Small gaps hide a dead unit.** After a week of running at 15.0, with one minute in 30 missing, neither
  `WORSENING` nor `TREND` shows it. Its warm minutes are counted, as `unclear`. `TREND` doesn't show a unit that
  ran at 6.0 all week either.
- **A stall long after a trip takes over its report.** A trip ended with 10 door minutes. The unit was then off
  for ten hours, and ran in vain for 31 minutes. The report says `cause 1 failing_cooling minutes=10`.
- **README.md's limits on trends and stalls are real.** A unit that went from 40 to 110 minutes while it got 2°
  warmer each week is `unknown`. Weeks of 50, 60 and 60 are `slower`. A defrost 130 minutes into a pull-down is
  `failing_cooling`.
- **After a kill, the server starts on a data file that's been cut short.** With half the file gone, it had
  8,880 of 18,000 confirmed readings, and the store logged only that it removed 255 bytes. After a clean stop,
  it refuses such a file, with exit code 4.

## 2027-01-08, again, at f9dab84

Three more bugs. Two hide a worn unit, and one lists a sound one. The code hasn't changed since the review
above, so its six still stand.

**Tried on the built server, with no fault found:** paging 1,298 trips of trailers with look-alike names; 200
pipelined batches, CRLF, wrong counts, and a bad line with more batches behind it; a batch that took 75 s to
arrive; 32 connections that lost coverage; 200 wrong tokens, and bad token settings; 13 million readings from
30 trucks at once, across two kills and a shutdown, all read back; a write that the disk refused; a table file
that was damaged, cut short or removed, and the data folder removed while in use (each gave `ERR down` or exit
code 4); 86,400 one-minute batches; twelve of the largest `TRIPS` at once (up to 41 s, while no upload waited
over 0.02 s); shuffled and resent batches against ordered ones; `EPISODES` over 3,000 periods against one long
one; data saved at d75c398 (only `TREND` differed, as NOTES.md allows); and 600 units that slowed by 10% a week
in random weather, which were all listed.

### Bugs, worst first

The readings and "a day of N" are as above. For the first two, ask `TREND t1 2026-04-26`.

1. **A warm spell hides a unit whose recoveries doubled.** Upload 35 days of 50, then 10 days of 100 at 26.0
   outdoors, and then 11 days of 100 at 20.0.
   - Right: `slower slowdown=100%`. The last two weeks have 16 and 28 pairs of alike recoveries with each of the
     first five, in the same weather, and took twice as long. README.md and NOTES.md pass a week over only for
     too few pairs or for drift.
   - Got: `steady slowdown=0%`, with only the last three weeks shown. If the first seven warm days are never
     uploaded, it's `slower slowdown=100%`.
   - The latest week can be dropped too. 35 days of 50, 7 of 100, 10 of 100 at 26.0, and 4 of 100 at 20.0 give
     `unknown` with `latest=2026-04-12`. And a repaired unit stays listed: 28 days of 50, 14 of 100, 10 of 50 at
     26.0, and 4 of 50 at 20.0 give `slower`. Without the first seven warm days, those are `slower` and `steady`.
2. **Three weeks at double the time are `steady`, if the last had other weather.** Upload five weeks that each
   have 3 days of 50 at 26.0 outdoors and 4 days of 50 at 20.0. Then upload 14 days of 100 at 26.0, and 7 days of
   100 at 20.0.
   - Right: `slower`. Each of the last three weeks has 12 or 16 pairs with each of the first five, with no drift,
     and README.md says that each week is compared with an earlier one.
   - Got: `steady slowdown=100%`, without the sixth and seventh weeks. With all three weeks at 20.0, or all at
     26.0, it's `slower slowdown=100%`.
   - This and the first bug happen in ordinary weather. Of 200 units that went from 30 to 60 minutes for their
     last three weeks, in randomly wandering weather, 3 weren't listed. Of 200 that also switched between chilled
     and frozen about once a week, 15 weren't. In 13 of those 18, slow weeks that had enough pairs were left out.
3. **Ordinary defrosts list a unit that settles 1.1° above its setpoint as `failing`.** Upload seven days of this
   block of six hours: 300 minutes at 5.1, 20 `idle` at 9.0, one each at 8.0, 7.0 and 6.0, and 37 at 5.1. Ask
   `WORSENING 2026-03-08`.
   - Right: not listed. README.md's limits say that a unit that settles up to 2° above its setpoint isn't listed
     for that, and SPEC.md asks that a defrost be told from failing cooling. The unit undid each defrost within
     four minutes, and was never in a pull-down. README.md's stall after "120 of any mix" does fit the readings,
     so it and that limit can't both hold.
   - Got: `failing stalled_minutes=616`, and the week's trip has `cause 1 failing_cooling minutes=560`. With 5.0
     in place of 5.1, it isn't listed, and has `cause 1 defrost minutes=560`. Nor is it listed at 5.1 with no
     defrosts.

### For the owner to decide

These follow the written rules. I saw each, and each could hurt.

- **A report can blame what happened before the trip.** An empty trailer was off for an hour, and was then cooled
  to 5.5 and held there. Its trip began 100 minutes later, in range, and had 10 minutes at 12.0 with the door
  open. The report says `cause 1 switched_off minutes=10`. Rule 9 covers only what comes after a trip.
- **Frequent stops hide a dead unit.** After a week of running at 15.0, with the door open for 2 minutes in every
  30, all 10,080 minutes are put down to `door`. Neither `WORSENING` nor `TREND` shows the unit.
- **A defrost whose heat arrives as the compressor restarts is `unclear`.** The air rose from 4.0 to 5.0 in a pause
  of 20 minutes, and was at 9.0 in the next. A door may come 5 minutes before its episode, but a pause may not, so
  a unit that always defrosts that way gets no recovery timed from it.
