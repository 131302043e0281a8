# Notes

## Open questions
SPEC.md is a brief, so these are decided here until the owner says otherwise.

- **Is one offset enough of a correction?** A correction is a number that is added to a raw value.
  A station whose error depends on how firm the ball is would need a slope too.
- **What are the lab's own figures?** Firmness is taken to be in points from 0 to 1000, with two
  decimals. "Recent" is seven days, and "out of agreement" is more than 2 points from the master.
  A manager can change both.
- **Do stations ever report late?** A reading or a result is dated when it arrives. A station that
  held results back while it was offline would have them corrected as of their arrival.

## Rules that must always hold
1. A station gets a correction only when a chain of recent comparisons connects it to the master.
2. A ball is retired when it reaches its limit of compressions. Nobody is asked to measure it
   again, and no further reading of it is accepted.
3. A raw reading is never altered or lost, and neither is a result or a correction.
4. Each corrected result names the correction used, and is its raw value plus that correction.
5. Wear in a ball isn't blamed on a station, and a station's drift isn't blamed on a ball.
6. Researchers can see every result that was taken while its station was out of agreement, even
   if that was only found out afterward.
7. Only a station itself can report its readings and results.

## Other rules
- If any reading in a check-in is of an unknown or retired ball, none of them is saved.
- A station may measure a ball that it wasn't asked to. That counts, and the ball is then taken to
  be at that station.
- A result keeps the correction that it was given. It isn't corrected again when more is known.
- Nothing is corrected or assigned until there's a master. The master's own correction is 0, and
  never lapses.
- Every linked station gets a new correction after each check-in that has readings, and when the
  master or the policy changes.
- A station that's beyond the tolerance by more than its uncertainty is out of agreement, however
  large that uncertainty is.
- The service can't know that a station was adjusted until it measures a reference ball, so have
  it measure one before it takes more results.
- A comparison is planned for a station when it checks in, and has one at a time. It's asked for a
  day before the station would be doubtful or unlinked, or a quarter of `recent_hours` if that's
  less.
- A comparison that wouldn't settle a station is asked for only if it renews the chain, or takes a
  tenth off the variance.
- A comparison is dropped when it's no longer needed, after `recent_hours`, when its ball is
  retired, or when one of its stations loses its key or stops being the master.
- A lab has at most 32 stations, and 64 balls in service. A station can't be removed, and a ball's
  number can't be used again.
- A station's name is 1 to 40 lower-case letters, digits or hyphens. A sample's is 1 to 200 bytes.
- The fit uses the lab's newest 1,000 readings, and each station's latest of each ball. The fit and
  the chains use the balls in service, and the 32 that were retired last.
- A reading that's dated in the future, because the clock was set back, is left out until then.
