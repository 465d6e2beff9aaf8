# Notes

## Open questions
- Should a week count toward `slower` if its only link is with one other week? Rule 16 says so, and the
  ticket's warm spells need it. But if that other week was odd in only some of its weather, both look slow,
  against rule 7. Six weeks of 50 minutes, ten days of 50 in other weather, and four days of 100 are `slower`.
  No alike recoveries tell that from a unit that slowed ten days sooner, so for now it's a limit in README.md.
- When a recent week has drifted 2° from an old one in the trend, which should give way? For now a week that
  has joined stays, so that an answer changes only by gaining weeks. After a warm spell, that can leave out
  the latest week.
- Should every `SIGNOFF` name its end? Someone may read an open trip, which is then ended at an earlier time
  while as many other breaches arrive. Their sign-off with no end is accepted, as the ticket asks for a trip
  that was never amended.

## What must always hold
1. Every minute out of range counts toward the trip's total, even when its cause is harmless.
2. A trip with an unfilled gap is never reported as having stayed cold throughout.
3. An episode that spans two uploads is one episode. How readings were split into batches, the order
   they came in and how often they were resent never change an answer.
4. A reading that the server has confirmed is never lost or changed.
5. A trailer isn't blamed for the weather: recoveries are compared only under similar outdoor
   temperatures, and small differences aren't allowed to add up over the weeks.
6. A truck can only add readings for its own trailer, and only staff can read them, record or amend
   trips, or sign them off.
7. Among five or more compared weeks that are otherwise equal, one odd week never makes a unit `slower`.
8. A unit is never called `steady` without a compared week in the last fourteen days.
9. A door, setpoint or switching off after a trip's end is never a cause in its report.
10. A trip with a load out of range in any minute is always on the `ATTENTION` list, unless someone
    signed it off with that very reading already counted.
11. A confirmed sign-off is never lost or changed, and bears the name of whoever sent it.
12. A sign-off never changes a trip's verdict or minutes.
13. Every end that a trip has had can be read from its report, with who changed it.
14. An amendment changes no reading, no other trip, and neither the start nor the ranges of its own trip.
15. A minute in which the air was no more than 2° above the setpoint never counts toward a stall.
16. A week that can be compared with one in the trend is left out only for drift.
17. A sign-off covers only the breaches that the trip had when it showed that end and that number.

## Other rules
- Readings, amendments and sign-offs are kept for good. Readings take about 4 MB a year for each
  compartment.
- A truck can't list its own trailer's readings, but may learn from `OK 0` and `ERR conflict` whether one
  that it sends is the one that's stored.
- A batch that contradicts a stored reading is rejected whole, and the reply names the first such
  minute. The truck has to resend it with `-` for that minute.
- A batch with a line that can't be read is rejected whole. Temperatures are from -100 to 100, and are
  never rounded, so a truck sends `-` for a faulty sensor's minute.
- A truck may have 32 connections, and a further sign-in gets `ERR busy`. One that has lost coverage
  counts until it has been silent for a minute. Staff have no such limit.
- Times are from 2020 on. A reading, or a trip's start or end, may be at most 5 minutes in the future.
- Names of trailers and trips have 1 to 64 ASCII letters, digits, `-` or `_`, and case matters.
- A trip can begin only on a trailer that has a token. Listings for an unknown trailer are empty.
- A trip can't be deleted, and only its end can be amended, so any other mistake is put right by a trip
  with a new name. Trips may overlap, and may be entered after the fact.
- A trip, or a period that's asked about, lasts at most 90 days. A trip that hasn't ended is counted
  until now, or for its first 90 days. Minutes that haven't been uploaded yet count as missing.
- A range includes both of its ends. A minute counts once in a trip's total, however many compartments
  were out of range in it.
- `ATTENTION` looks at the same minutes as `TRIPS`. So a reading for the current minute or a later one
  doesn't count yet for a trip that hasn't ended.
- A trip stays listed, and can be amended or signed off, after its trailer's token has been taken away.
- A trip is `reopened` by any breach that its latest sign-off didn't count, even if an earlier end leaves
  it with no more breaches than were signed for. Going by the number alone would break rule 10.
- A sign-off whose end is in the future gets `ERR changed`, like any other wrong end, and not `ERR future`.
- A sign-off of a `reopened` trip is always recorded, even if it repeats that person's decision and number.
- A sign-off or an amendment bears the name that the sender's token had in `STAFF_TOKENS` at the time.
  It's shown as it is there, even if it has a space in it.
- A report gives causes only for minutes that were too warm. Those outside any episode are
  `no_episode`. Warm air that only goes past 2° after the trip's end is still in an episode, whose cause
  may be `unclear`.
- A gap ends an episode, and filling it joins the two parts. An episode is followed for about 90 days
  beyond the period that was asked for, and is `whole=no` if it goes further.
- A recovery is timed from the latest of these: when the air was furthest above the setpoint, when the
  door last shut, and the end of the last pause of 10 minutes or more.
- It isn't timed if its episode borders on a gap or lasts over 24 hours, if the air was no more than 2°
  above the setpoint by then, if the unit was switched off or its setpoint changed while it cooled, or
  if there's no outdoor temperature.
- Each day's recoveries and stalls are stored, so a change to the rules that find them doesn't redo the
  days before it.
- `TREND` leaves out a compartment that has no timed recovery and no stall on any day.
- A week is seven UTC days, and the latest ends on the date that's asked about, or today. Two weeks are
  compared only if they have ten pairs of alike recoveries, and a week that can't be is passed over.
- A trend grows from a chain, in which each week is linked to the nearest earlier one that it can be. That's
  the latest chain of three or more weeks, or failing that, of two. Other weeks then join, newest first.
- Alike recoveries still differ a little outdoors. A week can't join by a link if those differences, added
  up along the links between it and any week that has joined, come to 2° or more. The same goes for how far
  the outdoors is above the setpoint.
- A week may be able to join by several links that give it different paces. For rule 7's sake, it gets the
  quickest if it's then one of the trend's last two weeks, and otherwise the slowest.
- A week counts as slower or faster than another only as far as its minutes and its minutes per degree
  both say so. `pace` shows just the second, so `slowdown` may be less than the paces suggest.
