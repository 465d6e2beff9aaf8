# Trailer Warming Explainer

A TCP server that collects readings from refrigerated trailers. It cuts each compartment's history
into warming episodes, gives each a likely cause, totals each trip's minutes out of range, and lists
the trailers whose cooling is getting worse.

## Running it

    stet build
    export TRUCK_TOKENS=t1:example-truck-token STAFF_TOKENS=ann:example-staff-token
    tmp/main --listen 127.0.0.1:7400 --data data

Each variable is a comma-separated list of `name:token`, and a truck's name is its trailer's. Make
real tokens from 16 random bytes, and restart to change them. The protocol isn't encrypted, so keep
it on a private mobile network or behind a TLS proxy.

Then, in another bash shell:

```bash
ask() { exec 3<>/dev/tcp/127.0.0.1/7400; cat >&3; timeout 1 cat <&3; }

ask <<END_OF_INPUT
TRUCK example-truck-token
BATCH t1 1 2027-01-04T09:00:00Z 6
4.0 4.0 21.5 shut running
8.6 4.0 21.5 open idle
9.4 4.0 21.5 open idle
6.5 4.0 21.6 shut running
4.8 4.0 21.6 shut running
-
END_OF_INPUT

ask <<END_OF_INPUT
STAFF example-staff-token
BEGIN t1 dairy 2027-01-04T09:00:00Z 1:2:8
END t1 dairy 2027-01-04T09:06:00Z
REPORT t1 dairy
END_OF_INPUT
```

The report is:

    OK 4
    trip dairy out_of_range out_of_range=2 missing=1 from=2027-01-04T09:00:00Z to=2027-01-04T09:06:00Z ended=yes
    compartment 1 low=2.0 high=8.0 in_range=3 too_warm=2 too_cold=0 missing=1
    cause 1 door minutes=2
    gap 1 from=2027-01-04T09:05:00Z to=2027-01-04T09:06:00Z

## The protocol

Requests and replies are lines of words. A connection begins with `TRUCK token` or `STAFF token`.
Times are RFC 3339 on a whole minute, and a period includes its start but not its end. Temperatures
are in °C, to a tenth. Compartments are numbered 1 to 8.

A truck sends `BATCH trailer compartment first-minute count`, and then a line for each of up to 1,440
consecutive minutes:

    air setpoint outdoor shut|open running|idle|off

`outdoor` may be `-`, and a line that's only `-` is a minute with no reading. `open` means open at any
time in the minute. `idle` is a unit that's on but not cooling, and `off` is one that's switched off.
The reply, `OK n`, counts the new readings, and comes once they're on disk. Batches may come in any
order, and a truck resends any that wasn't confirmed.

Staff send these. The first four reply `OK`, and the others `OK n` followed by n lines.

| Request | What it does |
|-|-|
| `BEGIN trailer trip time compartment:low:high …` | Begins a trip, with a range for each loaded compartment |
| `END trailer trip time` | Ends it |
| `AMEND trailer trip time` | Moves an ended trip's end, earlier or later |
| `SIGNOFF trailer trip accepted\|rejected\|mistake breaches [end]` | Records a decision on an ended trip |
| `TRIPS trailer [after-trip]` | Lists up to 50 trips by name, each with its verdict and minutes out of range |
| `REPORT trailer trip` | Shows one trip by compartment, with its causes and gaps, and then its amendments and sign-offs |
| `ATTENTION` | Lists every trip in the fleet that needs attention, most urgent first |
| `EPISODES trailer compartment from to` | Lists the episodes that overlap a period, each in full. `peak` is its warmest air, and `whole=no` means that one borders on a missing reading |
| `READINGS trailer compartment from to` | Lists the stored readings |
| `WORSENING [date]` | Lists the compartments that are `failing` or `slower`, worst first |
| `TREND trailer [date]` | Shows each compartment's status, and its weeks |

A rejected request changes nothing. After `ERR future`, `ERR conflict time`, `ERR missing`,
`ERR exists`, `ERR ended`, `ERR open` or `ERR changed`, the connection stays open. It's closed after
`ERR denied`, `ERR busy`, `ERR unknown`, `ERR bad part` and `ERR down`, and after a minute of silence.
After `ERR down` or no reply, a write may have been saved, and it's safe to send it again. But if someone
has amended the trip meanwhile, a resent `AMEND` may be taken as a new one, and a resent `SIGNOFF` may get
`ERR changed`, or be taken as a new one if the trip has its end back.

## What the answers mean

**A trip** is `out_of_range` if any load was too warm or too cold in any minute, whatever the cause.
Otherwise it's `incomplete` if any load's reading is missing, `in_progress` until it has ended, and
only then `stayed_cold`. Its line ends with `ended=yes` or `ended=no`, or with `ended=overdue` if it
began more than 90 days ago and hasn't ended. An overdue trip can be ended at a time within its 90 days.

**An amendment** moves an ended trip's end, and every answer then goes by the new one. It gets `ERR future`
for a time over 5 minutes ahead, `ERR missing` for an unknown trip, `ERR open` for one that hasn't ended, and
`ERR bad period` unless the time is after the trip's start by at most 90 days, in that order. Giving the
present end records nothing. `END` never moves an end, and gets `ERR ended` for any but the present one.
Before its sign-offs, `REPORT` has a line for each amendment, oldest first, with the end that it replaced:

    amended by=ann at=2027-01-04T11:00:00Z was=2027-01-04T09:30:00Z

**A trip needs attention** for the first of these reasons that fits, however old it is:

| Reason | The trip |
|-|-|
| `overdue` | Has `ended=overdue` |
| `still_out` | Hasn't ended, and some load's latest reading within it is out of range |
| `silent` | Hasn't ended, is at least 60 minutes old, and some load has no reading in its last 60 |
| `reopened` | Has a breach that its latest sign-off didn't count, from a late reading or a later end |
| `out_of_range` | Has that verdict, ended or not, and no sign-off |
| `incomplete` | Has that verdict, has ended, and has no sign-off |

    attention t1 dairy out_of_range longest=2 breaches=2 out_of_range=2 missing=1 ended=yes

`breaches` is the sum of `too_warm` and `too_cold` over its loads. `longest` is the most minutes out of
range that one load had with no reading in range between them, so a missing minute neither counts nor
ends a run. Lines come in that order of reasons, then by greatest `longest`, greatest `missing`, and
trailer and trip in ASCII order.

**A sign-off** takes a trip off that list, whatever the decision. Its number and its end are the breaches
and the `to=` that the person saw, since a truck may have uploaded more meanwhile, or someone may have amended
the trip. It gets `ERR missing` for an unknown trip, `ERR open` for one that hasn't ended, and `ERR changed` if
either isn't the trip's present one, or if the end is left out and the report has an `amended` line. Anyone
on the staff may sign a trip off again, but a repeat of their own latest decision and number records
nothing, unless the trip is `reopened`. `REPORT` ends with a line for each sign-off, oldest first:

    signoff accepted by=ann at=2027-01-04T12:00:00Z breaches=2

**An episode** is an unbroken run of minutes more than 1° above the setpoint, which at some point is
more than 2° above. Its cause is the first of these that fits:

| Cause | The evidence |
|-|-|
| `failing_cooling` | The cooling *stalled*. With the door shut and the unit on, the air fell less than 0.5° in 30 minutes of running, 45 of idling, or 120 of any mix, and was over 2° above the setpoint in every reading of them, both ends included |
| `switched_off` | The unit was off for 10 or more of the episode's minutes in all, wherever they come. Fewer than 10 count only until the episode's highest rise, and from 5 minutes before it began |
| `setpoint_lowered` | The setpoint dropped by 1° or more as the air warmed, or in the 5 minutes before |
| `door` | The door was open in that time |
| `defrost` | The air warmed during a compressor pause of 10 minutes or more, and the episode is whole |
| `unclear` | None of those |

In the report of an ended trip, an episode's door, setpoint, switching off, pause and highest rise are
taken only from minutes before the trip's end. Stalls, and being whole, go by the full episode. `EPISODES`,
trends and the report of a trip that hasn't ended use the full episode throughout.

**A recovery** is the time that the air takes to get cold again after a door or a defrost, so an episode
that's `switched_off` has none. The last eight weeks are compared using only recoveries that are alike, with
the same trigger, and with the outdoor temperature, the setpoint and the rise each in the same 2° band. A week
is shown and counted if it has ten pairs of those with any week that's shown, earlier or later. But it's
passed over if the small differences outdoors, or in how far that is above the setpoint, would add up to 2°
between it and one that's shown.

**A compartment** is `failing` if it has been stalled for 60 minutes of the last seven days. If not, it's
`slower` if there are two earlier weeks that the latest compared week exceeds by at least 13%, and that
the week before it exceeds by at least 5%, both in minutes and in minutes per degree. With only three or
four compared weeks, one such week is enough, at 15% and 5%. So a partly repaired unit may stay listed.
Otherwise it's `steady`, or `unknown` if fewer than three weeks can be compared or neither of the last
two is among them.

`slowdown` is the second largest of the latest week's slowdowns against the earlier ones, or the largest
with under five weeks, and is never below 0%. Each `cooling` line ends with `latest=`, which is that
week's `ending`, or `-` if no week is shown.

## Limits

- Units must log every minute. A single missing minute is a gap, so a slower logger's trips are never
  `stayed_cold`.
- A defrost late in a long pull-down can count as a stall.
- A unit that settles up to 2° above its setpoint isn't listed for that, and a weak unit that keeps getting
  back to within 2° may never stall.
- One odd week can list a unit that has under five compared weeks.
- If the links between two kinds of weather pass through a week whose times changed along with the weather,
  the change is put down to the wrong weeks, which can list a sound unit for that one week, or hide a worn one.
- Recoveries are timed in whole minutes, so rounding can list a sound unit, most of all a quick one.
- A dead unit isn't listed if it misses a reading or has its door opened every half hour.
- `TREND` doesn't show a unit that has never had a timed recovery or a stall, such as one that always runs 2°
  above its setpoint.
- Days that an earlier build stored keep its stalls and recoveries, until a late reading has them redone.
- A setpoint that's raised after an episode's highest rise can be reported as `setpoint_lowered`, if the
  compressor has been idle since.
- A pause that begins just after the highest rise, or a door that opens in one, can be given as the cause
  though the air only fell.
- A defrost whose heat arrives only as the compressor restarts is `unclear`, and its recovery isn't timed.
- A report can blame what happened before its trip began, such as a unit that was off, if the episode is still
  going on.
- A stall long after a trip's end becomes the cause in its report, if it's in the same episode.
- A later end doesn't reopen a signed-off trip for the missing minutes that it adds.
- A person can't restate their decision after someone else's, since that's taken as a repeat, whereas a resent
  `AMEND` undoes anyone else's since.
- After a kill, the server starts on a data file that has been cut short, without the readings that were lost.
- A trip's minutes after day 90 aren't counted.
- `ATTENTION` looks at every trip, by counts that are saved for each of its days. That takes about 0.4 s
  for 100 trailers with a year of daily trips, and grows with both. A trip that's entered with an old
  start and left open is counted from its readings, which is slower, until the server's next look for
  such trips. It looks every 10 seconds.
- The first start on data from before `ATTENTION` counts its trips before it listens. That takes about
  15 s for 100 trailers with a year of unbroken trips of one load. Older builds can't open the data
  afterward.
- A sign-off from before `AMEND` didn't save which breaches it counted. If its trip is `reopened` when it's
  first amended, it stays so while it has any breach, until it's signed off again. Builds from before `AMEND`
  can't open this one's data.
- A sign-off that names no end is taken to be for the trip as it was ended. If its number was read before
  `END`, the breaches may be others, so name the end.
- A sign-off reads its trip's readings, and saves the minute of each breach. For 90 days with eight loads out
  of range, that holds up other writes for about 0.1 s, and the store logs that the row is large.
- The weather may drift by just under 2° across a trend, so a sound unit that slows by more than 6.3%
  for each degree outdoors can be listed. One that slows by 6% isn't, but for rounding. Where it drifts too
  fast for three weeks to be compared, a worn unit is `unknown`, and isn't listed unless it stalls.

## What's proved, and what isn't

The proofs take the store's word for what it holds, and don't rule out a panic, which would end that
request and save nothing of a change that it interrupts. Parsing, passing a query and the time to
the code that answers it, picking a page of trips, and the text of replies are only tested. The rule
numbers are those in NOTES.md.

**Trips (rules 1 and 2).** Proved, against the stored readings:
- A trip's total is exactly the number of its minutes in which some load is out of range, whatever the
  cause. Its `missing` is exactly the number in which some load has no reading.
- Its verdict is the one described above. So it's `stayed_cold` exactly when it has ended, and every
  load has a reading in range for every one of its minutes.
- A compartment's four counts are exact, and its gaps hold each missing minute once, and no other.
- Its causes and `no_episode` add up to its `too_warm`, and none of them is below zero.
- The first line never shows fewer minutes out of range or missing than a compartment does, and a
  report with a gap never says `stayed_cold`.
- A trip that hasn't ended is counted until now or for its first 90 days, and is overdue exactly when
  that leaves some minutes out. Showing that in its line is only tested.

Which cause a minute gets is only tested. Whole reports are tested against a plain count of minutes.

**Attention and sign-offs (rules 10 to 12).** Proved, against the stored readings:
- A trip with a load out of range in any minute that's counted is listed if it has no sign-off, and so is
  one with more breaches than at its latest sign-off.
- A sign-off is accepted exactly when the trip has ended, its number is the trip's breaches, and it names the
  trip's end, or names none and the trip was never amended. Otherwise it has the refusal described above.
- With the same end, any reading out of range that arrives for a trip raises its breaches. So one that comes
  after the person read that end and number refuses their sign-off, or lists the trip again.
- An amended trip is listed if it has a breach that arrived after its latest sign-off, or that lies beyond
  the end that it had then.
- A sign-off from before `AMEND` saved only a number. If its trip still has that many breaches when it's
  first amended, only those can count as signed for. Otherwise none does.
- A listed trip's breaches, `out_of_range` and `missing` are exact. No write leaves a day's saved counts
  of those out of date.
- A sign-off is added after the trip's others, with the request's decision and number and the sender's
  name, unless it repeats that person's latest and the trip isn't reopened. `OK` is sent only once the store
  has confirmed the write.
- No write changes or removes a sign-off. Signing off changes no reading or trip, and so no verdict or
  count of minutes.

`longest`, the reasons, the order of the list, which other trips are on it, and a sign-off's time are
only tested, and so is that a confirmed sign-off survives a crash. The list's lines are tested against a
plain count of minutes.

**Amendments (rules 13 and 14).** Proved:
- An amendment is accepted unless one of the four refusals above fits, and otherwise gets the first that does.
- Its trip then has the request's end. If that's a new one, the old end is added after the trip's other
  amendments, with the sender's name. `OK` is sent only once the store has confirmed the write.
- It changes no reading, sign-off or other trip, and neither the start nor the ranges of its own.
- No write moves an end without recording the old one, or changes or removes an amendment.

The `amended` lines and their times are only tested. So is that `END` never moves an end, and that a
confirmed amendment survives a crash.

**Episodes and the order of uploads (rule 3).** Proved:
- `EPISODES` finds every episode that overlaps the period, once each and in order. Each is warm
  throughout, goes past 2°, isn't cut off while the air is warm, and is whole exactly when it has a
  reading on each side. If the air is warm for all 90 days before or after the period, it's only
  proved that they overlap it, are in order, and hold each of its minutes that's over 2°.
- An episode's peak is the warmest air in it.
- Accepted batches that hold the same readings for a compartment leave the same readings stored,
  however they were split, ordered or repeated.
- An upload redoes, from the stored readings, each day's summary that's made from one of its new minutes.

It's only tested that the same readings then give the same replies, and that a cause or a summary is
worked out from enough history.

**Causes (rules 9 and 15).** An episode's *trigger* is the cause that it gets unless the cooling stalled. Proved:
- The trigger is never `defrost` or `unclear` if the door was open or the unit off, from 5 minutes before
  the episode until the minute that was picked as its highest rise.
- It's `switched_off` exactly if the unit was off in that time, or for 10 of the episode's minutes. With 10,
  its recovery isn't timed. With 10 before a trip's end, its cause there is `switched_off` or `failing_cooling`.
- It's never `unclear` for a whole episode in which a pause had lasted 10 minutes by that minute.
- Any trigger but `unclear` has some evidence, in the episode or the 5 minutes before it. That's an open
  door, a unit that's off, a pause that has lasted 10 minutes, or two setpoints at least 1° apart.
- In an ended trip's report, an episode's cause is `door`, `setpoint_lowered` or `switched_off` only if
  it has such evidence from before the trip's end.
- The air was over 2° above the setpoint in every reading of a stall. An episode is `failing_cooling` only if
  it had 31 such readings in a row, and a day has no more stalled minutes than it has minutes that end such a
  run. That idling takes 45 minutes, and a mix 120, is only tested.

It isn't proved that the setpoint went down rather than up, or that the evidence came while the air was
warming. REVIEWS.md has a wrong answer for each. Finding the highest rise, noticing every stall, choosing
between the other triggers that fit, and showing the trigger as the cause are only tested.

**Uploads (rule 4).** Proved:
- A batch that reaches the store is accepted unless it runs over 5 minutes into the future or
  contradicts a stored reading, and a conflict names the first such minute. So a resend is no conflict.
- It fills the gaps of its own compartment. It changes no other minute of any trailer, and no trip.
- `OK n` counts the readings that were new, and is sent only once the store has confirmed the write.
- No write changes or removes a reading, or rewrites a trip's start and ranges.

It's only tested that a refused batch leaves nothing behind, and that a confirmed one survives a crash.

**Weather and trends (rules 5, 8 and 16).** Proved:
- A recovery's outdoor temperature is the mean, to a tenth, of those logged while it was timed.
- While it was timed, the door was shut, the unit was on, and no pause of 10 minutes or more went on
  past its first minute.
- Recoveries that are matched between two weeks had the same trigger, and outdoor temperatures,
  setpoints and rises less than 2° apart. Two weeks are linked only by ten or more such pairs.
- The drift that's recorded between any two weeks of a trend is under 2°, both outdoors and in how far
  that is above the setpoint.
- If a week is linked to one in the trend and is left out, each such link would put its drift 2° or more from
  that of a week in the trend. Finding all of two weeks' alike recoveries is only tested.
- A compartment is `steady` only if the latest week of its trend lies in the fourteen days that end on
  the date that's asked about.

It isn't proved that a worn unit is listed, or that a sound one is never listed for the weather (rule 5)
or for one odd week (rule 7). Those are only tested, and REVIEWS.md has a case in which each fails. Working
out the drift, the paces and the rest of the status, picking the weeks that a trend grows from, and putting
days into weeks, are only tested too.

**Access (rule 6).** Proved:
- Each request is made under the name and role that the token check gave its connection. That check is
  Stet's own, and is only tested here.
- A batch is stored only for a truck, and only under its own trailer. Only staff begin, end, amend or
  sign off a trip or run a query, and none of those changes a reading.
- Each of those is done only for a signed-in request. Nothing else reads or changes the data, apart from
  the job that saves trips' daily counts.

It's only tested that staff's valid requests are accepted, that a truck's refusals say nothing of other
trailers or of trips, and that one truck can't take every connection. The proofs cover these five kinds
of write, so a new kind needs a claim of its own.

**Checked on every write,** which is refused if it breaks them: it adds readings to only one
compartment, it changes or removes no reading, amendment or sign-off, it rewrites no trip's start or
ranges, and it moves no end without recording the old one.

The thresholds for causes and trends have been tried on a simulated fleet (test/fleet.py), and not on
real trailers. test/limits.py makes the largest request of each kind, and test/attention.py times
`ATTENTION` on a year of a fleet's trips.
