# Trailer Warming Explainer

A TCP server that collects readings from refrigerated trailers. It cuts each compartment's history
into warming episodes, gives each a likely cause, totals each trip's minutes out of range, and lists
the trailers whose cooling is getting worse.

## Running it

    stet build
    export TRUCK_TOKENS=t1:example-truck-token STAFF_TOKENS=ann:example-staff-token
    tmp/main --listen 127.0.0.1:7400 --data data

Each variable is a comma-separated list of `name:token`, and a truck's name is its trailer's. Make
real tokens from 16 random bytes, and restart to change them. The protocol isn't encrypted, so keep
it on a private mobile network or behind a TLS proxy.

Then, in another bash shell:

```bash
ask() { exec 3<>/dev/tcp/127.0.0.1/7400; cat >&3; timeout 1 cat <&3; }

ask <<END_OF_INPUT
TRUCK example-truck-token
BATCH t1 1 2027-01-04T09:00:00Z 6
4.0 4.0 21.5 shut running
8.6 4.0 21.5 open idle
9.4 4.0 21.5 open idle
6.5 4.0 21.6 shut running
4.8 4.0 21.6 shut running
-
END_OF_INPUT

ask <<END_OF_INPUT
STAFF example-staff-token
BEGIN t1 dairy 2027-01-04T09:00:00Z 1:2:8
END t1 dairy 2027-01-04T09:06:00Z
REPORT t1 dairy
END_OF_INPUT
```

The report is:

    OK 4
    trip dairy out_of_range out_of_range=2 missing=1 from=2027-01-04T09:00:00Z to=2027-01-04T09:06:00Z ended=yes
    compartment 1 low=2.0 high=8.0 in_range=3 too_warm=2 too_cold=0 missing=1
    cause 1 door minutes=2
    gap 1 from=2027-01-04T09:05:00Z to=2027-01-04T09:06:00Z

## The protocol

Requests and replies are lines of words. A connection begins with `TRUCK token` or `STAFF token`.
Times are RFC 3339 on a whole minute, and a period includes its start but not its end. Temperatures
are in °C, to a tenth. Compartments are numbered 1 to 8.

A truck sends `BATCH trailer compartment first-minute count`, and then a line for each of up to 1,440
consecutive minutes:

    air setpoint outdoor shut|open running|idle|off

`outdoor` may be `-`, and a line that's only `-` is a minute with no reading. `open` means open at any
time in the minute. `idle` is a unit that's on but not cooling, and `off` is one that's switched off.
The reply, `OK n`, counts the new readings, and comes once they're on disk. Batches may come in any
order, and a truck resends any that wasn't confirmed.

Staff send these. The first two reply `OK`, and the others `OK n` followed by n lines.

| Request | What it does |
|-|-|
| `BEGIN trailer trip time compartment:low:high …` | Begins a trip, with a range for each loaded compartment |
| `END trailer trip time` | Ends it |
| `TRIPS trailer [after-trip]` | Lists up to 50 trips by name, each with its verdict and minutes out of range |
| `REPORT trailer trip` | Shows one trip by compartment, with its causes and gaps |
| `EPISODES trailer compartment from to` | Lists the episodes that overlap a period, each in full. `whole=no` means that one borders on a missing reading |
| `READINGS trailer compartment from to` | Lists the stored readings |
| `WORSENING [date]` | Lists the compartments that are `failing` or `slower`, worst first |
| `TREND trailer [date]` | Shows each compartment's status, and its weeks |

A rejected request changes nothing. After `ERR future`, `ERR conflict time`, `ERR missing`,
`ERR exists` or `ERR ended`, the connection stays open. It's closed after `ERR denied`, `ERR busy`,
`ERR unknown`, `ERR bad part` and `ERR down`, and after a minute of silence. After `ERR down` or no
reply, a write may have been saved, and it's always safe to send it again.

## What the answers mean

**A trip** is `out_of_range` if any load was too warm or too cold in any minute, whatever the cause.
Otherwise it's `incomplete` if any load's reading is missing, `in_progress` until it has ended, and
only then `stayed_cold`.

**An episode** is an unbroken run of minutes more than 1° above the setpoint, which at some point is
more than 2° above. Its cause is the first of these that fits:

| Cause | The evidence |
|-|-|
| `failing_cooling` | The cooling *stalled*. With the door shut and the unit on, the air fell less than 0.5° and was still over 2° above the setpoint after 30 minutes of running, 45 of idling, or 120 of any mix |
| `switched_off` | The unit was off as the air warmed, or in the 5 minutes before |
| `setpoint_lowered` | The setpoint dropped by 1° or more in that time |
| `door` | The door was open in that time |
| `defrost` | The compressor paused for 10 minutes or more, and the air was seen to recover |
| `unclear` | None of those |

**A recovery** is the time that the air takes to get cold again after a door or a defrost, per degree.
Each of the last eight weeks is compared with an earlier one, using only recoveries with the same
trigger, and with the outdoor temperature, the setpoint and the rise each in the same 2° band. A
compartment is `slower` if its latest week took 15% longer than its best, and the week before already
took 5% longer. It's `failing` if it has been stalled for 60 minutes of the last seven days. Otherwise
it's `steady`, or `unknown` if fewer than three weeks can be compared.

## What's proved, and what isn't

Proved, taking the store's word for what it holds:
- A trip's total is exactly the number of its minutes in which some load's stored reading is out of
  range, whatever the cause.
- A trip's verdict is `stayed_cold` exactly when it has ended, and every load has a stored reading in
  range for every one of its minutes.
- An accepted batch stores each of its readings, and leaves the compartment's other minutes alone.
- In the history that it's cut from, an episode is warm throughout and is never cut off while the air
  is still warm, and every minute more than 2° above the setpoint is in one. Fetching enough history
  around the period that was asked for is only tested.
- Recoveries that count as alike had the same trigger, and outdoor temperatures less than 2° apart.
  The comparison of weeks that uses this is only tested.
- The permission check lets a truck add readings for its own trailer and nothing else, and lets staff
  do anything but add readings. No request reaches the store until that check has passed.

Checked on every write, which is refused if it breaks them: a stored reading is never changed or
removed, and a trip's times and ranges are never rewritten.

The rest is only tested. That includes parsing, tokens, the text of replies, a report's breakdown,
causes, trends, that the order of uploads doesn't matter, and that confirmed batches survive a crash.
The thresholds for causes and trends have been tried on a simulated fleet (test/fleet.py), and not on
real trailers. test/limits.py makes the largest request of each kind.
