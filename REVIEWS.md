# Reviews

## 2027-01-08, at ecaf28a
Five bugs, all seen in the built server. The first three give wrong marks that no later reading mended.

**Tried:** odd limits, numbers, samples and filters; a stranger, a station and each role on a dozen
routes; retries across a crash; readings that race changes of limit; fast wear; and 32 stations with 64
balls, where no check-in took over 0.2 s. None of those showed a bug. Nor did 300 noisy labs of 60 days,
each with one kind of incident, on a copy whose clock could be moved. Bugs 1 to 3 came from 5,200 short
random labs, in which stations also measure balls that they weren't asked to.

**Every case starts from this lab,** with the default policy. Alpha is the master. Alpha, beta and gamma
each read balls 1 and 2 as 90, in that order, and then ball 3 is added. Limits are 200. `beta 1=96` is a
check-in in which beta reads ball 1 as 96. To *obey* is to make each reading that's asked for, as 90,
until none is.

### Bugs, worst first
1. **A sound station is blamed for another's knock, and its results are put 6 points wrong.**
   - Input: gamma takes result 1. Beta is knocked: `beta 1=96`, `beta 1=96`. Gamma gives a second
     opinion: `gamma 1=90`. Beta is put right: `alpha 2=90`, `beta 2=90`. Gamma takes result 2, of 85.
   - Right: gamma isn't out, and neither result is marked. Each of its readings equals the master's,
     and no ball has changed. Rules 8 and 9 excuse no such mark, since there's one incident, and none
     of gamma's readings is a fluke.
   - Seen: gamma is `out_of_agreement`, with the offset 5.92 and the uncertainty 1.2. Result 2 is
     corrected to 90.92, and both are marked. After obeying, gamma is back at 0, but both marks stay.
2. **Another station's fluke hides a station that was out.**
   - Input: beta is knocked, and takes a result of 91. `beta 3=96`, `beta 2=96`. Gamma has one fluke:
     `gamma 1=96`. `alpha 1=90`, `alpha 2=90`, `alpha 3=90`, `gamma 1=90`. Beta is put right:
     `beta 1=90`, `alpha 1=90`.
   - Right: the result is marked, by rules 6, 8 and 13. Two readings in a row were 6 high, and the
     master has since measured both balls. It is marked if gamma's fluke is left out.
   - Seen: it's `in_agreement` and unmarked, and nothing is asked for. It stays so after the master
     measures both balls again, and also if the lab just obeys from the fluke on.
3. **One fluke on a new ball marks a different station's results.**
   - Input: ball 3's limit is 3. Beta takes a result. `gamma 3=96` is a fluke. `beta 3=90`, `beta 3=90`,
     which retires the ball. Obey. With a limit of 200, retiring the ball by hand does the same.
   - Right: nobody is marked, by rule 9. No ball changed, and beta never differed from the master.
   - Seen: beta's result is marked. That's so even if gamma really was 6 high, and is then found out.
4. **`GET /wear` gives a wrong firmness for balls that nothing has happened to.**
   - Input: ball 1 is damaged: `beta 1=70`, `alpha 1=70`, `beta 1=70`, `alpha 1=70`. Or else beta is
     knocked: `beta 1=96`, `beta 1=96`. Or it mistypes: `beta 1=900`.
   - Right: ball 2 is 90, as in all its readings, or the reply shows that it's in doubt. By rule 5, a
     station's drift isn't blamed on a ball.
   - Seen: ball 2's `firmness` is 80, 92 or 292.5, with no sign of doubt. Its `uncertainty`, which is of
     the wear rate, stays at 0.06.
5. **Marks that are due don't appear when the ball that they wait for is retired.**
   - Input: beta takes a result, and reads balls 1 and 2 as 96. Its key is revoked. `alpha 1=90`.
     Ball 2 is retired. Alpha checks in with no readings.
   - Right: the result is marked. NOTES.md says that the marks wait for two balls, "or one if the other
     is retired".
   - Seen: it's unmarked, with no trip listed, until the lab's next reading.

### For the owner to decide
README.md or NOTES.md allows each of these. I tried them, and each could hurt a user.

Results that were taken while a station was out stay unmarked:
- **The master moves, and shows it on just one old ball.** It's knocked, and gamma takes a result.
  `gamma 1=90`, `alpha 1=84`, `alpha 3=84`, `beta 3=90`, `gamma 3=90`. Gamma is out by 6, but that result
  is unmarked, and the master isn't asked for the second reading that would show its move.
- **A station is away, and the tolerance changes or 1,000 readings pass.** Beta reads two new balls as
  96, and leaves. The tolerance goes from 2 to 1.9, and the master reads both as 90. Nothing is marked,
  though it is if the tolerance is left alone.
- **An idle station's comparison holds a ball that marks wait for.** The master isn't asked for it,
  and no trip says that marks are waiting. A comparison can last a week.

Sound results are marked for good:
- **The wrong master is chosen for a moment.** Choosing beta while it's out, and then alpha again, marks
  alpha's and gamma's results since their last checks.
- **One fluke comes while the balls are in doubt.** `beta 1=96`, `beta 1=96`, `gamma 2=84`, `alpha 2=90`,
  `alpha 1=90`. Gamma is out, its next result of 85 is corrected to 90.97, and it isn't asked to repeat.
- **A new ball is damaged before the master first measures it.** `beta 3=90` twice, `alpha 3=84` twice
  and `beta 3=84` mark beta.
- **A fluke is sent twice,** with no `Idempotency-Key`. That counts as two odd readings in a row.
- **A mistyped limit retires a damaged ball before the master has measured it.** Setting the limit back
  doesn't restore the ball, so the marks that the damage caused can't be withdrawn.

A value is wrong:
- **One mistyped reading moves the next results.** After `beta 1=900`, a result of 85 is corrected to
  -117.5. It's `doubtful`, but unmarked.
- **A revision may rest on a correction from before the knock.** A result that's 6 high is then shown as
  revised, by 0.
