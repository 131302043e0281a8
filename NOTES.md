# Notes
README.md explains the terms that are used here, and lists the known wrong answers under "Limits".

## Rules that must always hold

### Readings and results
1. A raw reading is never altered or lost, and neither is a result or a correction. A result keeps its
   raw value, its corrected value, its correction and its `standing`, even if it's marked or revised.
2. Only a station itself can report its readings and results.

### Corrections
3. A station gets a correction only when a chain of recent comparisons connects it to the master.
4. Each corrected result names the correction used, and is its raw value plus that correction.

### Balls
5. A ball is retired when it reaches its limit of compressions, and no further reading of it is
   accepted. Nobody is asked to measure a retired ball, or to take one past its limit. A ball has one
   errand at a time.
6. Nothing but a manager's request changes a ball's limit, and that alters no reading, count of
   compressions, correction, result, mark or revision.

### Marks
7. Researchers can see every result that was taken while its station was out of agreement, even if that
   was only found out afterward. Once the master's readings show that it was out, its results are
   marked, even if it has been put right since, never comes back, or was the master then, or another
   station had a fluke. It stays unmarked in these cases:
   - It has never had a correction, or it's made the master first.
   - Another station's fluke makes its odd readings look like damage, so that rule 9 comes first. That
     happens only if all its odd balls were new, and the fluke was on a new ball too, or on one that
     nobody has measured since, or was the master's own.
   - A fluke on a new ball matches one of its two odd readings, and it's put right and has another good
     check before the master measures that ball.
8. A station was out if two or more of its readings in a row were beyond the tolerance from the
   master's value for the ball, allowing for wear, and on the same side.
9. A station's drift isn't blamed on a ball, and a sound station isn't blamed for anything else. Wear,
   any other change in the balls, or one fluke marks nobody's results. Another station's knock, or damage
   to a ball that the master has confirmed, doesn't put a sound station out of agreement, however many
   readings follow. Rule 7 comes first in these cases:
   - One reading makes a station `out_of_agreement`, as in its first comparison or one that settles a
     doubt. The marks stand even if the ball changed between the two halves of that comparison, or if
     a first comparison was with a station whose knock had yet to show.
   - Two incidents at once mislead the service, as when a fluke bears out a damaged ball, or the
     master or the tolerance changes before the balls are shown to have changed.
   - A changed ball is retired before the master has measured it, or the master does so too late.
   - New balls change alike between a station's readings and the master's first, and no other ball is
     seen to change. That looks just like a station that was out.
10. If a master's move put a station out, that station's marks reach back to the master's last reading
    before the move. So do the master's own, if it's replaced and then found out. Otherwise marks reach
    back to the station's last good check. They also start at that check in these cases:
    - It came before today's master was chosen, and the station isn't a former master that moved.
    - The master's own readings don't show its move. One changed reading isn't enough, and those of new
      balls don't count, so it may move unseen as its balls are being replaced.
11. The master's own results stay unmarked, until another master is chosen.
12. A marked result names a correction of its own station.

### Revisions
13. A revised value is its raw value plus the offset of the revision that it names, and that rests on
    comparisons with the master that are recent to the result. The master and `recent_hours` are those
    of the day that the revision was made.
14. A revision is never removed, and never altered except by being withdrawn once. It changes no mark,
    standing, correction or trip.

### A long history
15. A lab that's within the stated limits can save a reading, however long its history.

## Other rules

### Requests and sizes
- A lab has at most 32 stations, and 64 balls in service. A station can't be removed, and a ball's
  number can't be used again.
- A station's name is 1 to 40 lower-case letters, digits or hyphens. A sample's is 1 to 200 bytes.
- If any reading in a check-in is of an unknown or retired ball, none of them is saved.
- A filter with an empty value, as in `?since=`, filters nothing.

### Balls
- A station may measure a ball that it wasn't asked to. That counts, and the ball is then taken to
  be at that station.
- A retired ball keeps its `retired_at`, even if it's retired again or given a new limit. The new limit
  is recorded, and the ball's count may be above it.

### Corrections and standings
- Nothing is corrected or assigned until there's a master.
- Every linked station gets a new correction after each check-in that has readings, and when the
  master or the policy changes.
- A station that's beyond the tolerance by more than its uncertainty is out of agreement, however
  large that uncertainty is.
- A station that may have caused a surprising reading can't put another out of agreement, until a
  comparison finds it in agreement, or as it was before. The other stays `doubtful` until it's compared
  with somebody else, even if it really is out.
- The service can't know that a station was adjusted until it measures a reference ball, so have
  it measure one before it takes more results.

### Which readings are used
- The fit forgets no reading because of its age. A new master or policy refits the lab's newest 1,000
  to 1,250, and the older ones stay as they were fitted. In data from an older build, the fit takes in
  10,000 old readings at each check-in that has readings, and may miss an incident until it has caught up.
- The chains use the balls in service, and the 32 that were retired last. So does the fit, which also
  keeps what it has learned from any ball's older readings. Marks also rest on a station's readings of
  up to 64 balls that were retired earlier, if the master has measured them.
- Of a station's readings between two good checks, the first and last 200 are judged, and any among the
  lab's newest 4,000. Odd ones in between only mark it if the master confirmed them in time.
- Marks are decided as readings arrive, and not for a lab's whole past. In data from a build that didn't
  judge odd readings, rules 8 to 10 apply from each station's last good check on.
- A reading that's dated in the future, because the clock was set back, is left out of the chains until
  then, and out of the fit unless over 1,000 have followed it. A revision goes only by how far a
  reading's time is from its results'.

### Comparisons
- A comparison is planned for a station when it checks in, and it has one at a time. It's asked for a
  day before the station would be doubtful or unlinked, or a quarter of `recent_hours` if that's less.
- A comparison that wouldn't settle a station is asked for only if it renews the chain, or takes a
  tenth off the variance.
- A comparison is dropped, with its trip, when it's no longer needed, after `recent_hours`, when its ball
  is retired or has too few compressions left for it, or when one of its stations loses its key or stops
  being the master. Another may be planned when its station next checks in, even with a master that has
  no key.

### Requests to the master
- When two or more of a station's readings in a row are odd or can't be judged, the master is asked
  for each of those balls that's in service and that it hasn't measured since. The request ends when the
  master measures the ball, the ball is retired, or a late reading could no longer add or withdraw marks.
- The master is asked for the odd balls even of a station that's already `out_of_agreement`, which can
  cost one more compression at each comparison.
- A new comparison may take a ball that the master is asked for, and the request waits while a comparison
  holds the ball.
- If several stations' marks wait for one ball, its trip names the first of them by name.

### Judging a reading
- A reading that can't be judged, such as one of a ball that nobody else has measured, is no good
  check, and doesn't break a row of odd readings.
- For a ball that the master hasn't measured, its value comes by way of a linked station.
- If a station read just one new ball, twice, its marks wait until something bears out the master's
  first reading of that ball: the master's next, a linked station's, or the station's own.
- One station can't clear another's reading that the master's own reading of the ball contradicts.
  It can't be judged until the master measures the ball again.
- Nor can a station that's linked through another clear that one's reading, if its own offset is
  beyond the tolerance. The fault may be with either.
- A change that a station other than the master sees in a ball was a fluke, if the ball is next found as
  it was. Even before that, one changed ball doesn't excuse an odd reading of a new ball that's next to
  a reading which is odd by the master's before and after it.
- A check on a new ball stops being good if the master's first reading of that ball finds it odd, unless
  the station has had another good check by then.

### A master's move
- The master has moved if two of its readings differ from its earlier ones by more than scatter and
  wear explain, away from the station. If both moved, marks reach back to the earlier start. A
  reading that differs as much the other way, as of a damaged ball, doesn't date the move.
- A master that moves, and is moved back before another station is found out of agreement with it,
  marks nobody.
- A former master is judged like any other station, from its last good check on. So the results that
  it took as the master, after that check, can be marked, and stay so if it's chosen again. A reading
  that it made after moving is no good check, unless today's master bears it out.
- A change in a former master's readings isn't a move if today's master saw it in the same ball, or if
  the former one went on reading other balls as before. Marks reach back over at most five moves.

### Marks that come late, or are withdrawn
- A late reading of a ball adds or withdraws marks only while the readings that it bears on are among
  the lab's newest 1,000, and the master and the tolerance are still the same. A master that's
  chosen again, after readings under another, counts as a new one. Readings that hadn't been judged by
  then wait for their station's next good check, so one that's away stays unmarked until it comes back.
- The marks of a station that hasn't come back wait for the master to measure the balls of two odd
  readings, or one if the other is retired. They can't be withdrawn if the station's last correction
  was by an earlier master or tolerance.
- Marks that came from the standing `out_of_agreement` are only withdrawn for a change in the balls that
  may have come before that finding, and not if the station agrees by another master or a wider tolerance.
- If a ball changes by as much as a station had been out, before the master has measured it again,
  that station's marks are withdrawn.

### Revisions
- A revision needn't fit the fault that it puts right. Any recent basis of the station's is taken, even
  one from before a knock or after a repair, so the manager has to choose it.
- A revision's `correction` or `readings` counts as left out if it's null. Any integer can be an id, so
  0 is a `mismatch`. Two of its readings may pair with the same reading of the master's.
