# Trailer Warming Explainer

A refrigerated trailer warms up many times a day, usually for harmless reasons. This TCP server collects
the trucks' readings, and tells fleet staff how long each trip was out of range, whether a defrost, a door
or failing cooling was to blame, and which trailers are cooling more slowly each week.

## Running it

Build the server and start it:

    stet build
    export TRUCK_TOKENS=t1:example-truck-token STAFF_TOKENS=ann:example-staff-token
    tmp/main --listen 127.0.0.1:7400 --data data

Each variable is a comma-separated list of `name:token`, and a truck's name is its trailer's. Make
real tokens from 16 random bytes, and restart to change them. The protocol isn't encrypted, so keep
it on a private mobile network or behind a TLS proxy.

In another bash shell, upload six minutes as the truck, and then enter a trip and read its report as staff:

```bash
ask() { exec 3<>/dev/tcp/127.0.0.1/7400; cat >&3; timeout 1 cat <&3; }

ask <<END_OF_INPUT
TRUCK example-truck-token
BATCH t1 1 2027-01-04T09:00:00Z 6
4.0 4.0 21.5 shut running
8.6 4.0 21.5 open idle
9.4 4.0 21.5 open idle
6.5 4.0 21.6 shut running
4.8 4.0 21.6 shut running
-
END_OF_INPUT

ask <<END_OF_INPUT
STAFF example-staff-token
BEGIN t1 dairy 2027-01-04T09:00:00Z 1:2:8
END t1 dairy 2027-01-04T09:06:00Z
REPORT t1 dairy
END_OF_INPUT
```

Each request gets its `OK`, and the output ends with the report:

    OK 4
    trip dairy out_of_range out_of_range=2 missing=1 from=2027-01-04T09:00:00Z to=2027-01-04T09:06:00Z ended=yes
    compartment 1 low=2.0 high=8.0 in_range=3 too_warm=2 too_cold=0 missing=1
    cause 1 door minutes=2
    gap 1 from=2027-01-04T09:05:00Z to=2027-01-04T09:06:00Z

## The protocol

Requests and replies are lines of words. A connection begins with `TRUCK token` or `STAFF token`.
Times are RFC 3339 on a whole minute, and a period includes its start but not its end. Temperatures
are in °C, to a tenth. Compartments are numbered 1 to 8.

A truck sends `BATCH trailer compartment first-minute count`, and then a line for each of up to 1,440
consecutive minutes:

    air setpoint outdoor shut|open running|idle|off

`outdoor` may be `-`, and a line that's only `-` is a minute with no reading. `open` means open at any
time in the minute. `idle` is a unit that's on but not cooling, and `off` is one that's switched off.
The reply, `OK n`, counts the new readings, and comes once they're on disk. Batches may come in any
order, and a truck resends any that wasn't confirmed.

Staff send these. The first four reply `OK`, and the others `OK n` followed by n lines.

| Request | What it does |
|-|-|
| `BEGIN trailer trip time compartment:low:high …` | Begins a trip, with a range for each loaded compartment |
| `END trailer trip time` | Ends it |
| `AMEND trailer trip time` | Moves an ended trip's end, earlier or later |
| `SIGNOFF trailer trip accepted\|rejected\|mistake breaches [end]` | Records a decision on an ended trip |
| `TRIPS trailer [after-trip]` | Lists up to 50 trips by name, each with its verdict and minutes out of range |
| `REPORT trailer trip` | Shows one trip by compartment, with its causes and gaps, and then its amendments and sign-offs |
| `ATTENTION` | Lists every trip in the fleet that needs attention, most urgent first |
| `EPISODES trailer compartment from to` | Lists the episodes that overlap a period, each in full. `peak` is its warmest air, and `whole=no` means that one borders on a missing reading |
| `READINGS trailer compartment from to` | Lists the stored readings |
| `WORSENING [date]` | Lists the compartments that are `failing` or `slower`, worst first |
| `TREND trailer [date]` | Shows each compartment's status, and its weeks |

A rejected request changes nothing. After `ERR future`, `ERR conflict time`, `ERR missing`,
`ERR exists`, `ERR ended`, `ERR open` or `ERR changed`, the connection stays open. It's closed after
`ERR denied`, `ERR busy`, `ERR unknown`, `ERR bad part` and `ERR down`, and after a minute of silence.
After `ERR down` or no reply, a write may have been saved, and it's safe to send it again. But if someone
has amended the trip meanwhile, a resent `AMEND` may be taken as a new one, and a resent `SIGNOFF` may get
`ERR changed`, or be taken as a new one if the trip has its end back.

## What the answers mean

**A trip** is `out_of_range` if any load was too warm or too cold in any minute, whatever the cause.
Otherwise it's `incomplete` if a load's reading is missing, `in_progress` until it has ended, and only then
`stayed_cold`. Its line ends with `ended=yes`, `ended=no`, or `ended=overdue` if it's still open after
90 days. An overdue trip can be ended at a time within those days.

**An amendment** moves a trip's end, and every answer then goes by the new one. Its refusals, in order, are
`ERR future` for a time over 5 minutes ahead, `ERR missing`, `ERR open` for a trip that hasn't ended, and
`ERR bad period` unless the time is after the start by at most 90 days. Giving the present end records
nothing. `END` never moves an end, and gets `ERR ended` for any but the present one.

**A trip needs attention** for the first of these reasons that fits, however old it is:

| Reason | The trip |
|-|-|
| `overdue` | Has `ended=overdue` |
| `still_out` | Hasn't ended, and some load's latest reading within it is out of range |
| `silent` | Hasn't ended, is at least 60 minutes old, and some load has no reading in its last 60 |
| `reopened` | Has a breach that its latest sign-off didn't count, from a late reading or a later end |
| `out_of_range` | Has that verdict, ended or not, and no sign-off |
| `incomplete` | Has that verdict, has ended, and has no sign-off |

    attention t1 dairy out_of_range longest=2 breaches=2 out_of_range=2 missing=1 ended=yes

`breaches` is the sum of `too_warm` and `too_cold` over its loads. `longest` is the most minutes out of
range that one load had with no reading in range between them. Lines are sorted by reason, greatest
`longest`, greatest `missing`, and then trailer and trip in ASCII order.

**A sign-off** takes a trip off that list, whatever the decision. It gives the `breaches` and the `to=` that
the person saw. It gets `ERR missing` for an unknown trip, `ERR open` for one that hasn't ended, and
`ERR changed` if either value isn't the trip's present one. Only an amended trip needs the end, and gets
`ERR changed` without it, but it's best always to name it. Any staff member may sign a trip off again, though
a repeat of their own latest decision and number records nothing unless the trip is `reopened`.

`REPORT` ends with the amendments and then the sign-offs, each oldest first. `was` is the end that was replaced:

    amended by=ann at=2027-01-04T11:00:00Z was=2027-01-04T09:30:00Z
    signoff accepted by=ann at=2027-01-04T12:00:00Z breaches=2

**An episode** is an unbroken run of minutes more than 1° above the setpoint, which at some point is
more than 2° above. Its cause is the first of these that fits:

| Cause | The evidence |
|-|-|
| `failing_cooling` | The cooling *stalled*. With the door shut and the unit on, the air fell less than 0.5° in 30 minutes of running, 45 of idling, or 120 of any mix, and was over 2° above the setpoint throughout, both ends included |
| `switched_off` | The unit was off for 10 of the episode's minutes in all, or at any time from 5 minutes before it until its highest rise |
| `setpoint_lowered` | The setpoint dropped by 1° or more as the air warmed, or in the 5 minutes before |
| `door` | The door was open in that time |
| `defrost` | The air warmed during a compressor pause of 10 minutes or more, and the episode is whole |
| `unclear` | None of those fits |

An ended trip's report takes this evidence only from before the trip's end, except that stalls and being
whole go by the full episode. Every other answer uses the full episode throughout.

**A recovery** is the time that the air takes to get cold again after a door or a defrost, so a
`switched_off` episode has none. Two are alike if they had the same trigger, and their outdoor temperatures,
setpoints and rises are in the same 2° bands. Ten alike pairs *link* two weeks. A trend shows each of the last
eight weeks that's linked to another that it shows, unless the weather *drifts*. That is, the small differences
outdoors, or in how far that is above the setpoint, would add up to 2° between it and a week that's shown.

**A compartment** is `failing` if it was stalled for 60 minutes of the last seven days. If not, it's `slower`
if there are two earlier weeks that the latest compared week exceeds by at least 13%, and the week before it by
at least 5%, both in minutes and in minutes per degree. With only three or four compared weeks, one such week
is enough, at 15% and 5%. So a partly repaired unit may stay listed. Otherwise it's `steady`, or `unknown` if
fewer than three weeks can be compared or neither of the last two is among them.

`slowdown` is the second largest of the latest week's slowdowns against the earlier ones, or the largest with
under five weeks, and is never below 0%. `latest` is that week's `ending`, or `-` if no week is shown.

## Limits

### Trips and sign-offs
- Units must log every minute. One missing minute is a gap, so a slower logger's trips are never `stayed_cold`.
- A trip's minutes after day 90 aren't counted.
- A later end doesn't reopen a signed-off trip for the missing minutes that it adds.
- A sign-off with no end is taken to be for the trip as it was ended. If its number was read before `END`,
  it may cover other breaches, so name the end.
- A person can't restate their decision after someone else's, since that's taken as a repeat, whereas a resent
  `AMEND` undoes anyone else's since.

### Causes
- A setpoint that's raised after the highest rise can be reported as `setpoint_lowered`, if the compressor has
  been idle since.
- A pause that begins just after the highest rise, or a door that opens in one, can be blamed though the air
  only fell.
- A defrost whose heat arrives only as the compressor restarts is `unclear`, and its recovery isn't timed.
- Within one episode, a report can blame what happened before its trip began, or a stall long after it ended.

### Stalls
- A defrost late in a long pull-down can count as a stall.
- A unit that settles up to 2° above its setpoint isn't listed for that, and a weak one that keeps getting
  back to within 2° may never stall.
- A dead unit isn't listed if it misses a reading or has its door opened every half hour.

### Trends
- One odd week can list a unit that has under five compared weeks.
- If two kinds of weather are linked through a week whose times changed along with the weather, the change is
  put down to the wrong weeks. That one odd week can list a sound unit, or hide a worn one.
- Recoveries are timed in whole minutes, so rounding can list a sound unit, most of all a quick one.
- The weather may drift by just under 2° across a trend, so a sound unit that slows by more than 6.3% for each
  degree outdoors can be listed. One that slows by 6% isn't, but for rounding.
- If the weather drifts too fast for three weeks to be compared, a worn unit is `unknown` unless it stalls.
- `TREND` doesn't show a unit that has never had a timed recovery or a stall, such as one that always runs 2°
  above its setpoint.

### Speed
- `ATTENTION` takes about 0.4 s for 100 trailers with a year of daily trips, and grows with both. A trip that's
  entered with an old start and left open slows it until the server counts its days, as it does every 10 seconds.
- Signing off 90 days of eight loads out of range holds up other writes for about 0.1 s, and logs that a row
  is large.

### Saved data
- After a kill, the server starts on a data file that has been cut short, without the readings that were lost.
- Days that an earlier build stored keep its stalls and recoveries, until a late reading has them redone.
- The first start on data from before `ATTENTION` counts its trips before it listens, which takes about 15 s for
  100 trailers with a year of unbroken one-load trips. Builds from before `AMEND` can't open this one's data.
- If a sign-off is from before `AMEND`, and its trip is `reopened` when it's first amended, the trip stays so
  while it has any breach, until it's signed off again.

## What's proved, and what's only tested

The proofs take the store's word for what it holds, and don't rule out a panic, which ends its request and
saves nothing of a change that it interrupts. Parsing, passing a query to the code that answers it, paging,
the text of replies and surviving a crash are only tested. The rule numbers are those in [NOTES.md](NOTES.md).

**Trips (rules 1 and 2).** It's proved that a trip's minutes out of range, its missing minutes and its verdict
are exactly what the stored readings give, so a trip with a gap never `stayed_cold`. Each compartment's counts
and gaps are exact too, and its causes and `no_episode` add up to its `too_warm`. Which cause a minute gets is
only tested.

**Uploads and episodes (rules 3 and 4).** It's proved that a batch is refused by the store only for a future
time or a conflict, that it fills only its own compartment's gaps, and that `OK n` counts its new readings once
they're saved. The same readings are stored however they're split, ordered or repeated, and each upload redoes
the daily summaries that depend on it. `EPISODES` is proved to find each episode once and in full, with its
warmest air, unless the air stays warm for 90 days beyond the period. It's only tested that the same readings
give the same replies, that a refused batch leaves nothing behind, and that enough history is read for a cause
or a summary.

**Causes (rules 9 and 15).** It's proved that a door, a setpoint, a unit that was off or a defrost is picked only
on some evidence, and that for the first three, an ended trip's report needs it from before the end. Unless the
cooling stalled, `switched_off` is picked exactly as described, and a door or a whole episode's long pause by the
highest rise is never left `unclear`. A stall needs 31 readings in a row over 2° above the setpoint. Finding the
highest rise, noticing every stall, the 45 and 120 minutes, choosing among the other causes and reporting the one
that's picked are only tested. It isn't proved that a setpoint went down, or that the evidence came while the air
was warming.

**Attention and sign-offs (rules 10 to 12).** It's proved that a trip is listed if it has a breach and no
sign-off, or a breach that its latest sign-off didn't count, even after an amendment. Its `breaches`,
`out_of_range` and `missing` there are exact. A sign-off is accepted, refused or taken as a repeat exactly as
described, is saved under its sender's name before its `OK`, and changes no reading or trip. `longest`, the
reasons, the list's order, which other trips are on it and a sign-off's time are only tested.

**Amendments (rules 13 and 14).** It's proved that an amendment is accepted or refused exactly as described, that
the old end is saved with the sender's name before its `OK`, and that it changes no reading, sign-off, start,
range or other trip. Its time is only tested, and so is that `END` never moves an end.

**Trends (rules 5, 7, 8 and 16).** It's proved that a recovery is timed only while the unit was free to cool, with
the mean outdoor temperature of those minutes, and that weeks are linked only by ten pairs whose temperatures are
under 2° apart. The recorded drift within a trend stays under 2°, a linked week is left out only for drift, and
`steady` needs a week in the last fourteen days. Putting days into weeks, finding the pairs, picking the first
weeks, and working out drift, paces and the rest of the status are only tested. So is that a worn unit is listed
and a sound one isn't, within the limits above.

**Access (rule 6).** It's proved that a truck can only add readings for its own trailer, that only staff can do
anything else, and that each request is made as whoever signed in. Nothing else touches the data but the job that
saves trips' daily counts. The token check, accepting staff's valid requests, the limit on connections, and that a
refusal tells a truck nothing of other trailers or of trips are only tested. A new kind of write needs a
claim of its own.

**Every write** is proved, and checked as it runs, to change or remove no reading, amendment or sign-off, to keep
each trip's start and ranges, and to record any end that it moves. It's also checked that it adds readings to only
one compartment.

The thresholds have been tried on a simulated fleet (test/fleet.py), and not on real trailers. To run the proofs
and the tests, use `stet prove` and `stet test --scripts`.
