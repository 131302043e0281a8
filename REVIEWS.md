# Reviews
Bugs 1 to 3 of the review at 0086355 are fixed, and so are 1 and 2 of that at ecaf28a. The rest are open.

## 2027-01-08, at 0086355
Four more bugs, all seen in the built server. The review below is of the same code.

**Tried,** where that review didn't look: labs with over 1,000 readings, changes of master, and a whole
set of old balls replaced. Those gave the bugs. None showed in these:
- Accounts, keys whose manager is removed, pages and cursors, and revisions that race or meet a crash.
- 240 random labs that four older builds saved, and this one then went on with.
- 200 random labs with extreme policies and readings.
- A journal that's altered, emptied, removed, linked, replaced while in use, or opened twice. One that's
  cut short is refused after a clean stop. After a crash it's taken for a torn write: the server starts
  without the lost records, and only logs it.
- 160 noisy labs with other policies and no incident, on a copy whose clock could be moved.

Cases are written as in the review below, and start from its lab unless they say otherwise. A *bare lab*
has the same stations and master, balls 1 and 2 with limits of 2,000, and no readings.

### Bugs, worst first
1. **After 1,000 more readings, a known incident is forgotten, and a station gets a sure but wrong offset.**
   - Input: in a bare lab, `alpha 1=90`, `alpha 2=90`, `beta 1=90`, `gamma 2=90`. Gamma takes result 1.
     Ball 2 is damaged: `alpha 2=70`, `alpha 2=70`, `beta 2=70`, and it's retired. Alpha and beta take
     turns to read ball 1 as 90, 1,000 times in all. Gamma takes result 2, of 85.
   - Right: gamma stays `doubtful` and unmarked, and is asked for a comparison, as it is after 990 such
     readings. By rules 5 and 9, a change in a ball isn't blamed on a station. The master measured the
     ball before and after the damage, and gamma's one reading equals the master's at the time.
   - Seen: gamma is `out_of_agreement`, with the offset -20 and the uncertainty 0.76, and is told to do
     `nothing`. Result 2 is corrected to 65, and both are marked. The marks stay after gamma agrees again.
   - It also hides a station that's out. After the same first four readings, the master moves: `alpha 1=84`
     and `beta 1=90` take turns. Gamma, which is now 6 high, is `doubtful` after 990 of those. After 1,002
     it's `in_agreement` with the offset 0, its next result is unmarked, and nothing is asked for.
   - Obeying doesn't prevent it all. In the first case, settle gamma by ball 1 before the 1,000 readings.
     After them it's `doubtful` again, and 85 is corrected to 69.
2. **When a knocked master is replaced, its bad results from before the knock was found stay unmarked.**
   - Input: alpha is knocked 6 low, and takes result 1, of 79. `alpha 1=84`, `alpha 2=84`, `beta 1=90`,
     `beta 2=90`, `gamma 1=90`, `gamma 2=90`. Alpha takes result 2, of 79. Beta is made the master.
     `alpha 1=84`, `alpha 2=84`, `beta 1=90`, `beta 2=90`. Obey, with alpha reading 84.
   - Right: both are marked, by rules 6 and 8. NOTES.md says that a former master "is judged like any
     other station, from its last good check on", and a reading that's 6 from every other station's is no
     good check. Both are marked if beta is made the master before result 1.
   - Seen: alpha is out by 5.99, but only result 2 is marked. Result 1 is 79, `in_agreement` and unmarked.
     Nor can it be put right: revising results 1 to 2 by readings 7 and 8 gets 409 `sound_result`.
3. **Replacing a large lab's old balls can make it refuse every reading, until the tolerance is changed.**
   - Input: a new lab has 32 stations, and 64 balls with limits of 2,500. The master reads 90, and the rest
     93. Each station reads each ball 64 times, and then balls 1 to 30 once more. All 64 are retired, and
     65 to 128 are added. Any station checks in with one reading of ball 65.
   - Right: 200, and the reading is saved. The lab is within every stated limit, and its last check-in
     before the retirements took 0.02 s.
   - Seen: 422 `over_cpu` after 1 s, at each of three stations, the master included, and again after a
     restart. So does a change of `recent_hours`. With no new readings, every chain would lapse. Setting
     the tolerance to 2.01 ended it. With 30 readings in place of 64, each check-in passed, in 0.7 s, so
     the size that fails depends on the machine.
4. **A trip is still listed for a station that has just become the master.**
   - Input: in a bare lab, `alpha 1=90`. Beta checks in with no readings, and is made the master.
   - Right: no trip. NOTES.md says that a comparison is dropped when it's no longer needed.
   - Seen: until the lab's next check-in, `GET /moves` says to carry ball 1 to beta because that's
     `unlinked`. `GET /stations` shows it `in_agreement`, with no need.

### For the owner to decide
README.md or NOTES.md allows each of these, and each could hurt a user. The last three ran on the copy
whose clock could be moved.
- **A tolerance that's mistyped for a moment marks sound results for good.** In a bare lab, `alpha 1=90`,
  `beta 1=91.5`, and beta takes a result. Setting the tolerance to 0.2, and straight back to 2, marks it.
- **Retiring many balls clears a knocked station.** `beta 1=96`, `beta 1=96`. Ball 1 is retired, and then
  32 unused ones. After `alpha 2=90`, beta is `in_agreement` with the offset 0, and nothing is asked for.
- **A revision may rest on one fluke of the master's.** Beta takes a result of 91. `beta 1=96`,
  `beta 1=96`, `alpha 1=84`, `alpha 1=90`, `alpha 1=90`, `beta 1=96`. Readings 7 and 8 both pair with the
  84, so the result is revised to 79 and not 85.
- **Setting the clock back clears a knocked station.** `beta 1=96`, `beta 1=96`, and the clock goes back an
  hour. After `alpha 2=90`, beta's next result is `in_agreement`, with the offset 0.
- **Readings from a clock that was ahead become recent when their date comes.** `beta 3=90` and
  `alpha 3=90` are dated 30 days ahead, and the clock is put right. A month later, after `gamma 2=90`, beta
  is linked and `in_agreement`, though it has measured nothing since.
- **A tight tolerance uses up the balls.** With hourly check-ins, two sound stations were asked for 4
  compressions in a week at the tolerance 2, and 68 at 1. At 0.5 it was 236, and both ended `doubtful`.

## 2027-01-08, at ecaf28a
Five bugs, all seen in the built server. The first three give wrong marks that no later reading mended.

**Tried:** odd limits, numbers, samples and filters; a stranger, a station and each role on a dozen
routes; retries across a crash; readings that race changes of limit; fast wear; and 32 stations with 64
balls, where no check-in took over 0.2 s. None of those showed a bug. Nor did 300 noisy labs of 60 days,
each with one kind of incident, on a copy whose clock could be moved. Bugs 1 to 3 came from 5,200 short
random labs, in which stations also measure balls that they weren't asked to.

**Every case starts from this lab,** with the default policy. Alpha is the master. Alpha, beta and gamma
each read balls 1 and 2 as 90, in that order, and then ball 3 is added. Limits are 200. `beta 1=96` is a
check-in in which beta reads ball 1 as 96. To *obey* is to make each reading that's asked for, as 90,
until none is.

### Bugs, worst first
1. **A sound station is blamed for another's knock, and its results are put 6 points wrong.**
   - Input: gamma takes result 1. Beta is knocked: `beta 1=96`, `beta 1=96`. Gamma gives a second
     opinion: `gamma 1=90`. Beta is put right: `alpha 2=90`, `beta 2=90`. Gamma takes result 2, of 85.
   - Right: gamma isn't out, and neither result is marked. Each of its readings equals the master's,
     and no ball has changed. Rules 8 and 9 excuse no such mark, since there's one incident, and none
     of gamma's readings is a fluke.
   - Seen: gamma is `out_of_agreement`, with the offset 5.92 and the uncertainty 1.2. Result 2 is
     corrected to 90.92, and both are marked. After obeying, gamma is back at 0, but both marks stay.
2. **Another station's fluke hides a station that was out.**
   - Input: beta is knocked, and takes a result of 91. `beta 3=96`, `beta 2=96`. Gamma has one fluke:
     `gamma 1=96`. `alpha 1=90`, `alpha 2=90`, `alpha 3=90`, `gamma 1=90`. Beta is put right:
     `beta 1=90`, `alpha 1=90`.
   - Right: the result is marked, by rules 6, 8 and 13. Two readings in a row were 6 high, and the
     master has since measured both balls. It is marked if gamma's fluke is left out.
   - Seen: it's `in_agreement` and unmarked, and nothing is asked for. It stays so after the master
     measures both balls again, and also if the lab just obeys from the fluke on.
3. **One fluke on a new ball marks a different station's results.**
   - Input: ball 3's limit is 3. Beta takes a result. `gamma 3=96` is a fluke. `beta 3=90`, `beta 3=90`,
     which retires the ball. Obey. With a limit of 200, retiring the ball by hand does the same.
   - Right: nobody is marked, by rule 9. No ball changed, and beta never differed from the master.
   - Seen: beta's result is marked. That's so even if gamma really was 6 high, and is then found out.
4. **`GET /wear` gives a wrong firmness for balls that nothing has happened to.**
   - Input: ball 1 is damaged: `beta 1=70`, `alpha 1=70`, `beta 1=70`, `alpha 1=70`. Or else beta is
     knocked: `beta 1=96`, `beta 1=96`. Or it mistypes: `beta 1=900`.
   - Right: ball 2 is 90, as in all its readings, or the reply shows that it's in doubt. By rule 5, a
     station's drift isn't blamed on a ball.
   - Seen: ball 2's `firmness` is 80, 92 or 292.5, with no sign of doubt. Its `uncertainty`, which is of
     the wear rate, stays at 0.06.
5. **Marks that are due don't appear when the ball that they wait for is retired.**
   - Input: beta takes a result, and reads balls 1 and 2 as 96. Its key is revoked. `alpha 1=90`.
     Ball 2 is retired. Alpha checks in with no readings.
   - Right: the result is marked. NOTES.md says that the marks wait for two balls, "or one if the other
     is retired".
   - Seen: it's unmarked, with no trip listed, until the lab's next reading.

### For the owner to decide
README.md or NOTES.md allows each of these. I tried them, and each could hurt a user.

Results that were taken while a station was out stay unmarked:
- **The master moves, and shows it on just one old ball.** It's knocked, and gamma takes a result.
  `gamma 1=90`, `alpha 1=84`, `alpha 3=84`, `beta 3=90`, `gamma 3=90`. Gamma is out by 6, but that result
  is unmarked, and the master isn't asked for the second reading that would show its move.
- **A station is away, and the tolerance changes or 1,000 readings pass.** Beta reads two new balls as
  96, and leaves. The tolerance goes from 2 to 1.9, and the master reads both as 90. Nothing is marked,
  though it is if the tolerance is left alone.
- **An idle station's comparison holds a ball that marks wait for.** The master isn't asked for it,
  and no trip says that marks are waiting. A comparison can last a week.

Sound results are marked for good:
- **The wrong master is chosen for a moment.** Choosing beta while it's out, and then alpha again, marks
  alpha's and gamma's results since their last checks.
- **One fluke comes while the balls are in doubt.** `beta 1=96`, `beta 1=96`, `gamma 2=84`, `alpha 2=90`,
  `alpha 1=90`. Gamma is out, its next result of 85 is corrected to 90.97, and it isn't asked to repeat.
- **A new ball is damaged before the master first measures it.** `beta 3=90` twice, `alpha 3=84` twice
  and `beta 3=84` mark beta.
- **A fluke is sent twice,** with no `Idempotency-Key`. That counts as two odd readings in a row.
- **A mistyped limit retires a damaged ball before the master has measured it.** Setting the limit back
  doesn't restore the ball, so the marks that the damage caused can't be withdrawn.

A value is wrong:
- **One mistyped reading moves the next results.** After `beta 1=900`, a result of 85 is corrected to
  -117.5. It's `doubtful`, but unmarked.
- **A revision may rest on a correction from before the knock.** A result that's 6 high is then shown as
  revised, by 0.
