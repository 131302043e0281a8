# Notes

## Open questions
- **Should a station be marked if another's fluke makes its odd readings look like damage?** It isn't,
  since rules 9 and 20 clash with rule 6 there. That happens only if all its odd balls were new, and
  the fluke was on a new ball too, or on one that nobody has measured since, or was the master's own.

## Rules that must always hold
1. A station gets a correction only when a chain of recent comparisons connects it to the master.
2. A ball is retired when it reaches its limit of compressions. Nobody is asked to measure it
   again, and no further reading of it is accepted.
3. A raw reading is never altered or lost, and neither is a result or a correction. Marking a result
   doesn't change its raw value, its corrected value, its correction or its `standing`.
4. Each corrected result names the correction used, and is its raw value plus that correction.
5. Wear in a ball isn't blamed on a station, and a station's drift isn't blamed on a ball.
6. Researchers can see every result that was taken while its station was out of agreement, even
   if that was only found out afterward, and even if the station has been put right since, or was
   the master then, or another station had a fluke.
7. Only a station itself can report its readings and results.
8. A station was out if two or more of its readings in a row were beyond the tolerance from the
   master's value for the ball, allowing for wear, and on the same side.
9. A change in the balls, or one fluke, marks nobody's results. Rule 6 comes first in these cases:
   - One reading makes a station `out_of_agreement`, as in its first comparison or one that settles a
     doubt. The marks stand even if the ball changed between the two halves of that comparison.
   - Two incidents at once mislead the service, as when a fluke bears out a damaged ball, or the
     master or the tolerance changes before the balls are shown to have changed.
   - A changed ball is retired before the master has measured it, or the master does so too late.
   - New balls change alike between a station's readings and the master's first, and no other ball is
     seen to change. That looks just like a station that was out.
10. If the master's move put a station out, its marks reach back to the master's last reading before
    the move. If the station moved, they reach back to its last good check. They also start at that
    check in these cases:
    - It came before today's master was chosen, and rule 21 doesn't apply.
    - The master's readings don't show its move. One changed reading isn't enough, and those of new
      balls don't count, so it may move unseen as its balls are being replaced.
11. The master's own results stay unmarked, until another master is chosen.
12. A marked result names a correction of its own station.
13. Once the master's readings show that a station was out, its results are marked, whether or not it
    comes back. A station that has never had a correction stays unmarked, and so does one that's made
    the master first.
14. Nobody is asked to take a ball past its limit, and a ball has one errand at a time.
15. A revised value is its raw value plus the offset of the revision that it names, and that rests on
    comparisons with the master that are recent to the result. The master and `recent_hours` are those
    of the day that the revision was made.
16. Revising a result changes nothing else about it, and no mark, standing, correction or move.
17. A revision is never removed, and never altered except by being withdrawn once.
18. Nothing but a manager's request changes a ball's limit.
19. Changing a limit alters no reading, count of compressions, correction, result, mark or revision.
20. One station's knock, or damage to a ball that the master has confirmed, doesn't put a sound station
    out of agreement, however many readings follow. Rule 9's exceptions stand, so a first comparison
    still can, if it's with a station whose knock has yet to show.
21. If a former master is found out, and its own readings show that it moved, its marks reach back to
    its last reading before the move.
22. A lab that's within the stated limits can save a reading, however long its history.

## Other rules
- If any reading in a check-in is of an unknown or retired ball, none of them is saved.
- A station may measure a ball that it wasn't asked to. That counts, and the ball is then taken to
  be at that station.
- A result keeps the correction that it was given. When more is known, a manager may revise it, and
  it then shows both values.
- A revision needn't fit the fault that it puts right. Any recent basis of the station's is taken, even
  one from before a knock or after a repair, so the manager has to choose it.
- A revision doesn't end if its results' marks are withdrawn. So a result that proves to be sound stays
  revised until a manager withdraws the revision.
- A revision's `correction` or `readings` counts as left out if it's null. Any integer can be an id, so
  0 is a `mismatch`. Two of its readings may pair with the same reading of the master's.
- A filter with an empty value, as in `?since=`, filters nothing.
- Nothing is corrected or assigned until there's a master. The master's own correction is 0, and
  never lapses.
- Every linked station gets a new correction after each check-in that has readings, and when the
  master or the policy changes.
- A station that's beyond the tolerance by more than its uncertainty is out of agreement, however
  large that uncertainty is.
- A reading that can't be judged, such as one of a ball that nobody else has measured, is no good
  check, and doesn't break a row of odd readings.
- If a station read just one new ball, twice, one reading of it by the master marks nothing, since it
  could be a fluke. The marks appear once something bears it out: the master's next reading of that
  ball, a linked station's, or the station's own.
- One station can't clear another's reading that the master's own reading of the ball contradicts.
  It can't be judged until the master measures the ball again.
- Nor can a station that's linked through another clear that one's reading, if its own offset is
  beyond the tolerance. The fault may be with either.
- A change that a station other than the master sees in a ball was a fluke, if the ball is next found as
  it was. Even before that, one changed ball doesn't excuse an odd reading of a new ball that's next to
  a reading which is odd by the master's before and after it.
- A check on a new ball stops being good if the master's first reading of that ball finds it odd, unless
  the station has had another good check by then. So a fluke that matches one of just two odd readings
  can hide a station that's put right first.
- A station that may have caused a surprising reading can't put another out of agreement, until a
  comparison finds it in agreement, or as it was before. The other stays `doubtful` until it's compared
  with somebody else, even if it really is out.
- For a ball that the master hasn't measured, its value comes by way of a linked station.
- The master has moved if two of its readings differ from its earlier ones by more than scatter and
  wear explain, away from the station. If both moved, marks reach back to the earlier start. A
  reading that differs as much the other way, as of a damaged ball, doesn't date the move.
- A late reading of a ball adds or withdraws marks only while the readings that it bears on are among
  the lab's newest 1,000, and the master and the tolerance are still the same. A master that's
  chosen again, after readings under another, counts as a new one. Readings that had yet to be judged
  when either changed, or when they grew that old, wait for their station's next good check.
- So a new master or tolerance, or 1,000 later readings, ends the inquiry into a station that's away.
  If the master only measures the odd balls after that, the station stays unmarked until it comes back.
- The marks of a station that hasn't come back wait for the master to measure the balls of two odd
  readings, or one if the other is retired. They can't be withdrawn if the station's last correction
  was by an earlier master or tolerance.
- Marks that came from the standing `out_of_agreement` are only withdrawn for a change in the balls that
  may have come before that finding, and not if the station agrees by another master or a wider tolerance.
- If a ball changes by as much as a station had been out, before the master has measured it again,
  that station's marks are withdrawn.
- A master that moves, and is moved back before another station is found out of agreement with it,
  marks nobody.
- A former master is judged like any other station, from its last good check on. So the results that
  it took as the master, after that check, can be marked, and stay so if it's chosen again. A reading
  that it made after moving is no good check, unless today's master bears it out.
- A change in a former master's readings isn't a move if today's master saw it in the same ball, or if
  the former one went on reading other balls as before. Marks reach back over at most five moves.
- Marks are decided as readings arrive, and not for a lab's whole past. In data from a build that had
  no rules 8 to 10, those apply from each station's last good check on.
- The service can't know that a station was adjusted until it measures a reference ball, so have
  it measure one before it takes more results.
- A comparison is planned for a station when it checks in, and has one at a time. It's asked for a
  day before the station would be doubtful or unlinked, or a quarter of `recent_hours` if that's
  less.
- A comparison that wouldn't settle a station is asked for only if it renews the chain, or takes a
  tenth off the variance.
- A comparison is dropped when it's no longer needed, after `recent_hours`, when its ball is
  retired or has too few compressions left for it, or when one of its stations loses its key or stops
  being the master. A new one may still be planned with a master that has no key.
- When two or more of a station's readings in a row are odd or can't be judged, the master is asked
  for each of those balls that's in service and that it hasn't measured since. The request waits
  while a comparison holds the ball. It ends when the master measures the ball, the ball is retired,
  or a late reading could no longer add or withdraw marks.
- The master is asked for the odd balls even of a station that's already `out_of_agreement`, which can
  cost one more compression at each comparison.
- A new comparison may take a ball that the master is asked for. If several stations' marks wait for
  one ball, its trip names the first of them by name.
- A new limit that's no more than a ball's count retires it at once. The ball keeps its count, which
  may so be above its limit.
- No limit brings a retired ball back. The new limit is recorded, and the ball keeps its `retired_at`.
- A comparison that a new limit leaves too few compressions for is dropped, with its trip. Another is
  planned when its station next checks in.
- A ball with one compression left stays in service. It's listed as spent unless somebody is asked to
  measure it.
- A lab has at most 32 stations, and 64 balls in service. A station can't be removed, and a ball's
  number can't be used again.
- A station's name is 1 to 40 lower-case letters, digits or hyphens. A sample's is 1 to 200 bytes.
- The fit forgets no reading because of its age. A new master or policy refits the lab's newest 1,000
  to 1,250, and the older ones stay as they were fitted. In data from an older build, the fit takes in
  10,000 old readings at each check-in that has readings, and may miss an incident until it has caught up.
- The chains use the balls in service, and the 32 that were retired last. So does the fit, which also
  keeps what it has learned from any ball's older readings. Marks also rest on a station's readings of
  up to 64 balls that were retired earlier, if the master has measured them.
- Of a station's readings between two good checks, the first and last 200 are judged, and any among the
  lab's newest 4,000. Odd ones in between only mark it if the master confirmed them in time.
, because the clock was set back, is left out of the chains until
  then, and out of the fit unless over 1,000 have followed it. A revision goes only by how far a
  reading's time is from its results'.
