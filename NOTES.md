# Notes

## What must always hold
1. Every minute out of range counts toward the trip's total, even when its cause is harmless.
2. A trip with an unfilled gap is never reported as having stayed cold throughout.
3. An episode that spans two uploads is one episode. How readings were split into batches, the order
   they came in and how often they were resent never change an answer.
4. A reading that the server has confirmed is never lost or changed.
5. A trailer isn't blamed for the weather: recoveries are compared only under similar outdoor
   temperatures, and small differences aren't allowed to add up over the weeks. README.md's
   [limits on trends](README.md#trends) say where rounding or drift can still list a sound unit.
6. A truck can only add readings for its own trailer, and only staff can read them, record or amend
   trips, or sign them off.
7. Among five or more compared weeks that are otherwise equal, one odd week never makes a unit `slower`.
   README.md's [limits on trends](README.md#trends) give the exception, which is an odd week that links
   two kinds of weather.
8. A unit is never called `steady` without a compared week in the last fourteen days.
9. A door, setpoint or switching off after a trip's end is never a cause in its report.
10. A trip with a load out of range in any minute is on the `ATTENTION` list, unless its latest sign-off
    covers that very reading. A sign-off covers only the breaches that the trip had when it showed that
    end and that number. Any other makes the trip `reopened`, even if an earlier end leaves it with no
    more breaches than were signed for.
11. A confirmed sign-off is never lost or changed, and bears the name of whoever sent it.
12. A sign-off never changes a trip's verdict or minutes.
13. Every end that a trip has had can be read from its report, with who changed it.
14. An amendment changes no reading, no other trip, and neither the start nor the ranges of its own trip.
15. A minute in which the air was no more than 2° above the setpoint never counts toward a stall.
16. A week that can be compared with one in the trend is left out only for drift.

## Other rules

### Uploads
- Readings, amendments and sign-offs are kept for good. Readings take about 4 MB a year for each
  compartment.
- A truck may learn from `OK 0` and `ERR conflict` whether a reading that it sends is the one that's stored.
  A conflict names the first minute that differs, and the truck has to resend the batch with `-` for it.
- Temperatures are from -100 to 100, and are never rounded. One line that can't be read has its whole batch
  rejected, so a truck sends `-` for a faulty sensor's minute.
- A truck may have 32 connections, and a further sign-in gets `ERR busy`. One that has lost coverage
  counts until it has been silent for a minute. Staff have no such limit.

### Times and names
- Times are from 2020 on. A reading, or a trip's start or end, may be at most 5 minutes in the future.
  A trip, or a period that's asked about, lasts at most 90 days.
- Names of trailers and trips have 1 to 64 ASCII letters, digits, `-` or `_`, and case matters.
- A sign-off or an amendment bears the name that the sender's token had in `STAFF_TOKENS` at the time.
  It's shown as it is there, even if it has a space in it.

### Trips
- A trip can begin only on a trailer that has a token. It stays listed, and can be amended or signed off,
  after that token has been taken away. Listings for an unknown trailer are empty.
- A trip can't be deleted, and only its end can be amended, so any other mistake is put right by a trip
  with a new name. Trips may overlap, and may be entered after the fact.
- Every answer counts a trip that hasn't ended until now, so a reading for the current minute or a later
  one doesn't count yet. Minutes that haven't been uploaded yet count as missing.
- A range includes both of its ends. A minute counts once in a trip's total, however many compartments
  were out of range in it.

### Episodes and recoveries
- A report gives causes only for minutes that were too warm. Those outside any episode are
  `no_episode`. Warm air that only goes past 2° after the trip's end is still in an episode, whose cause
  may be `unclear`.
- A gap ends an episode, and filling it joins the two parts. An episode is followed for about 90 days
  beyond the period that was asked for, and is `whole=no` if it goes further.
- A recovery is timed from the latest of these: when the air was furthest above the setpoint, when the
  door last shut, and the end of the last pause of 10 minutes or more.
- A recovery isn't timed if its episode borders on a gap or lasts over 24 hours, if the air was no more
  than 2° above the setpoint when the timing would start, if the unit was switched off or its setpoint
  changed while it cooled, or if there's no outdoor temperature.

### Trends
- A week is seven UTC days, and the latest ends on the date that's asked about, or today.
- Weeks join a trend one at a time, each by a link to a week that has joined, and one link is enough to
  count toward `slower`. The trend starts as a chain, in which each week is linked to the nearest earlier
  one that it can be. That's the latest chain of three or more weeks, or failing that, of two. The other
  weeks then join, newest first. Drift is added up along the links, and a week that has joined stays, so
  the one that has drifted from it is left out, even if that's the latest. If a week's links give it
  different paces, then for rule 7's sake it gets the quickest if it's one of the trend's last two weeks
  so far, and otherwise the slowest.
- A week counts as slower or faster than another only as far as its minutes and its minutes per degree
  both say so. `pace` shows just the second, so `slowdown` may be less than the paces suggest.
