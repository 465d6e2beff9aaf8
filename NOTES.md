# Notes

## Open questions
- **Do the units report a setpoint?** SPEC.md doesn't list one, but a compartment can be frozen one
  day and chilled the next, so "warm" needs a reference. Each reading carries the setpoint, and the
  outdoor temperature is taken to be one of the "air temperatures".
- **Do the units log every minute?** This assumes so, and a single missing minute is a gap. A slower
  logger would never get a trip reported as having stayed cold.
- **Who says what a trip is?** Here staff do, with an allowed range for each loaded compartment.
- **Does too cold count as out of range?** Here it does, since freezing spoils chilled loads.

## What must always hold
1. Every minute out of range counts toward the trip's total, even when its cause is harmless.
2. A trip with an unfilled gap is never reported as having stayed cold throughout.
3. An episode that spans two uploads is one episode. How readings were split into batches, the order
   they came in and how often they were resent never change an answer.
4. A reading that the server has confirmed is never lost or changed.
5. A trailer isn't blamed for the weather: recoveries are compared only under similar outdoor
   temperatures.
6. A truck can only add readings for its own trailer, and only staff can read them or record trips.
