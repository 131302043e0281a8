# Notes

## Open questions
SPEC.md is a brief, so these are decided here until the owner says otherwise.

- **Is one offset enough of a correction?** A correction is a number that is added to a raw value.
  A station whose error depends on how firm the ball is would need a slope too.
- **What are the lab's own figures?** Firmness is taken to be in points from 0 to 1000, with two
  decimals. "Recent" is seven days, and "out of agreement" is more than 2 points from the master.
  A manager can change both.
- **Do stations ever report late?** A reading or a result is dated when it arrives. A station that
  held results back while it was offline would have them corrected as of their arrival.

## Rules that must always hold
1. A station gets a correction only when a chain of recent comparisons connects it to the master.
2. A ball is retired when it reaches its limit of compressions. Nobody is asked to measure it
   again, and no further reading of it is accepted.
3. A raw reading is never altered or lost, and neither is a result or a correction.
4. Each corrected result names the correction used, and is its raw value plus that correction.
5. Wear in a ball isn't blamed on a station, and a station's drift isn't blamed on a ball.
6. Researchers can see every result that was taken while its station was out of agreement, even
   if that was only found out afterward.
7. Only a station itself can report its readings and results.
