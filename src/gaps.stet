// Finds the times when a station was out, and was put right or taken away before any correction
// could say so.
//
// A gap is a stretch of a station's readings in which none was within the tolerance. It runs from
// one good reading to the next, and the station was out if two in a row were odd on the same side.
import server/store
import ./ball_changes { Outcome }
import ./mark_rules
import ./onset { Fault }
import ./results { Result }
import ./state { State }
import ./survey { Survey }
import ./validity
import ./verdict { Verdict }
import ./verdicts

// Hindsight can change the marks that rest on a reading until the lab has made this many more.
pub const readings_until_settled = 1000

// A gap's key is its station, and the id of the good reading before it. Its other ids are of
// readings too, but for `correction` and `last_result`.
pub data Gap {
  until: Int,  // the good reading after it, or its own last if it hasn't ended
  has_ended: Bool,
  out_from: Int?,            // how far back its marks reach, if the station was out
  correction: Int,           // the station's latest when `out_from` was decided
  awaited: List<Int>,        // the balls whose next readings may decide otherwise
  judged_at: Int,            // the lab's latest reading at the time
  last_result: Int? = none,  // if the station was still out at `until`, how far its marks go on
}

fn Gap.was_out(self) -> Bool { @out_from is not none }

// Whether its marks start before the result.
fn Gap.reaches(self, taken: Result) -> Bool {
  @out_from is some(from) and from <= taken.last_reading
}

fn Gap.reach_back(edit self, reading: Int) { @out_from = @out_from.map(from => min(from, reading)) }

pub data GapIndexes { out_until: store.Index<(Text, Int)>, last_result: store.Index<(Text, Int)> }

pub GapIndexes is store.Indexes<(Text, Int), Gap> {
  fn add_keys(edit self, key: (Text, Int), gap: Gap) {
    if gap.was_out() { @out_until.add((key.0, gap.until)) }
    if gap.last_result is some(id) { @last_result.add((key.0, id)) }
  }
}

spec fn changes_only(after: State, before: State, station: Text) -> Bool {
  every key: (Text, Int) {
    key.0 == station or after.gaps.row(key) == before.gaps.row(key)
  }
}

spec fn keeps_all(after: State, before: State) -> Bool {
  every key: (Text, Int) {
    mark_rules.gap_stands(before.gaps.row(key), after.gaps.row(key))
  }
}

pub spec fn keeps_ends_in_time(after: State, before: State) -> Bool {
  if validity.has_readings_by_id(before) and validity.gaps_end_in_time(before) {
    validity.gaps_end_in_time(after)
  }
}

spec fn is_unsettled(state: State, key: (Text, Int)) -> Bool {
  gap = state.gaps.row(key) else return true
  not mark_rules.is_settled(gap, state.corrections.row(gap.correction), state)
}

pub spec fn keeps_settled(after: State, before: State, station: Text) -> Bool {
  every start: Int {
    key = (station, start)
    is_unsettled(before, key) or mark_rules.gap_stands(before.gaps.row(key), after.gaps.row(key))
  }
}

// Judges the station's readings from its last good check through a later one. `correction` is the
// id of its latest.
pub fn judge_new(
  edit state: State,
  survey: Survey,
  station: Str,
  last_good_check: Int,
  through: Int,
  correction: Int,
) {
  proved require validity.is_correction_of(state, correction, station)

  claim keeps_settled(state, old state, station)
  claim changes_only(state, old state, station)
  claim keeps_ends_in_time(state, old state)

  judged = last_judged(state, station, last_good_check)
  if start_of_unended(state, station) is some(start) {
    judge_again(edit state, survey, station, start, max(judged, through), correction)
  } else if judged < through {
    judge(edit state, survey, station, judged, through, correction)
  }
}

// A station may never have another good check. So if the master has shown it out since its last,
// this judges its readings that far.
pub fn judge_unchecked(edit state: State, survey: Survey, station: Str, correction: Int) {
  proved require validity.is_correction_of(state, correction, station)

  claim keeps_settled(state, old state, station)
  claim changes_only(state, old state, station)
  claim keeps_ends_in_time(state, old state)
  claim if validity.marks_name_own_corrections(old state) {
    validity.marks_name_own_corrections(state)
  }

  found = unjudged_stretches(state, survey, station)
  shown = found.last_where(stretch => is_shown_out(state, stretch)) else return
  check = onset.trusted_check(state, survey, station, state.last_good_check(station), :unchecked)
  judge_new(edit state, survey, station, check, shown.until, correction)
}

// The stretches of the station's readings that no good check or gap has dealt with, starting with
// any gap that they'd continue. Like a settled gap, readings are left out if they're old, or came
// before today's master or tolerance.
fn unjudged_stretches(state: State, survey: Survey, station: Str) -> List<Stretch> {
  too_old = max(
    state.readings.size() - readings_until_settled,
    max(state.master_since, state.tolerance_since),
  )
  check = onset.trusted_check(state, survey, station, state.last_good_check(station), :unchecked)
  judged = max(too_old, last_judged(state, station, check))
  of_station = state.readings.all_with_key(it => it.station, station)
  latest = of_station.after(judged).reversed().limit(1).keys().first() else return []
  from = start_of_unended(state, station) else judged
  stretches(from, verdicts.judge(state, survey, station, from, latest))
}

// The balls that the master should measure, since that could add or withdraw the station's marks.
// They may repeat, and some may be retired.
pub fn unconfirmed_balls(state: State, survey: Survey, station: Str) -> List<Int> {
  var balls = List<Int>()
  for stretch in unjudged_stretches(state, survey, station) {
    if stretch.verdicts.size < 2 { continue }
    balls.append(stretch.verdicts.filter(it => not it.is_confirmed()).map(it => it.ball))
  }

  for row in state.gaps.all().under(station).reversed() {
    if not is_revisable(state, row.value()) { break }
    balls.append(unconfirmed_in(state, survey, row.key(), row.value()))
  }

  balls
}

// The gap's balls that the master hasn't measured since, unless it has just one reading.
fn unconfirmed_in(state: State, survey: Survey, key: (Text, Int), gap: Gap) -> List<Int> {
  (station, start) = key
  end = if gap.has_ended { gap.until - 1 } else { gap.until }
  own = state.readings.all_with_key(it => it.station, station).after(start).through(end)
  if own.limit(2).count() < 2 { return [] }
  gap.awaited.filter(ball => {
    last = state.reading_through(station, ball, end) else panic("a gap has a reading of each")
    state.reading_after(survey.master, ball, last.id) is none
  })
}

// The station's latest gap, and the good reading before it.
fn latest_gap(state: State, station: Str) -> (Int, Gap)? {
  ((_, start), gap) = try state.gaps.all().under(station).reversed().limit(1).to_list().first()
  (start, gap)
}

// The id of the last of the station's readings to have been judged.
fn last_judged(state: State, station: Str, last_good_check: Int) -> Int {
  (_, gap) = latest_gap(state, station) else return last_good_check
  max(gap.until, last_good_check)
}

// A station may leave while it's out, or seem to agree at a check that doesn't bear that out, as
// when the ball is in doubt. Its latest gap then hasn't ended, and this returns the good reading
// before that.
pub fn start_of_unended(state: State, station: Str) -> Int? {
  claim if result is some(start) { is_unsettled(state, (station, start)) }

  (start, gap) = try latest_gap(state, station)
  if not gap.has_ended and is_revisable(state, gap) { start } else { none }
}

// Whether the gap leaves its station out, with no good check since. If its last reading seemed to
// be one, it counts as such once the station is corrected by another master or tolerance.
fn goes_on(state: State, station: Str, gap: Gap) -> Bool {
  check = state.last_good_check(station)
  gap.was_out()
    and not gap.has_ended
    and (check < gap.until or check == gap.until and not is_superseded(state, station, gap))
}

// Whether the station's last correction is by another master or tolerance than the gap's.
fn is_superseded(state: State, station: Str, gap: Gap) -> Bool {
  id = state.last_correction(station) else panic("a station with a gap has had a correction")
  last = state.corrections.get(id) else panic("a correction is never removed")
  decided = state.corrections.get(gap.correction) else panic("a correction is never removed")
  last.master != decided.master or last.policy.tolerance != decided.policy.tolerance
}

spec fn only_go_on(after: State, before: State, station: Text) -> Bool {
  every key: (Text, Int) {
    after.gaps.row(key) == before.gaps.row(key)
      or key.0 == station
        and before.gaps.row(key) is some(was)
        and mark_rules.gap_only_goes_on(was, after.gaps.row(key), after.results.size())
  }
}

// Each of the station's gaps that goes on takes in the result that the station has just saved.
pub fn note_result(edit state: State, station: Str) {
  if state.master == station { return }
  id = state.results.size()
  for key in keys_going_on(state, station) {
    invariant only_go_on(state, old state, station)

    _ = state.gaps.update(key, gap => { gap.last_result = id })
  }
}

fn keys_going_on(state: State, station: Str) -> List<(Text, Int)> {
  claim every key in result {
    key.0 == station and state.gaps.row(key)?.last_result is not none
  }

  var keys = List<(Text, Int)>()
  for row in state.gaps.all_by(it => it.last_result).under(station).reversed() {
    if not goes_on(state, station, row.value()) { break }
    keys.push(row.key())
  }

  keys
}

// Judges each of the station's gaps again, if there's news of the balls that it awaits.
// `correction` is the id of its latest.
pub fn revise(edit state: State, survey: Survey, station: Str, correction: Int) {
  proved require validity.is_correction_of(state, correction, station)

  claim keeps_settled(state, old state, station)
  claim changes_only(state, old state, station)
  claim keeps_ends_in_time(state, old state)
  claim if validity.marks_name_own_corrections(old state) {
    validity.marks_name_own_corrections(state)
  }

  for (from, gap) in reverse gaps_with_news(state, survey, station) {
    judge_again(edit state, survey, station, from, gap.until, correction)
  }
}

// Returns each with the good reading before it, latest first.
fn gaps_with_news(state: State, survey: Survey, station: Str) -> List<(Int, Gap)> {
  claim every (start, gap) in result { state.gaps.row((station, start)) == gap }
  claim every (start, _) in result { is_unsettled(state, (station, start)) }

  var due = List<(Int, Gap)>()
  for row in state.gaps.all().under(station).reversed() {
    gap = row.value()
    if not is_revisable(state, gap) { break }
    if has_news(state, survey, station, gap) { due.push((row.key().1, gap)) }
  }

  due
}

// Whether a reading since the station's gap was judged may overturn it.
fn has_news(state: State, survey: Survey, station: Str, gap: Gap) -> Bool {
  if gap.awaited.is_empty() { return false }
  telling = if gap.was_out() { Outcome.changed } else { Outcome.fluke }
  changes = ball_changes.seen_by_others(state, survey.fit, station)
  if changes.has_since(telling, gap.judged_at) { return true }

  // The station's own readings can clear it, by showing a change in a ball. They can only convict
  // it by bearing out one of the master's.
  survey.recent.any(reading => {
    reading.id > gap.judged_at
      and gap.awaited.has(reading.ball)
      and (gap.was_out()
        or reading.station != station
        or state.reading_through(survey.master, reading.ball, reading.id) is not none)
  })
}

// A gap stands once enough readings have followed it, and isn't judged by a later master or
// tolerance. A master that's chosen again counts as a later one.
fn is_revisable(state: State, gap: Gap) -> Bool {
  decided = state.corrections.get(gap.correction) else panic("a correction is never removed")
  gap.until > state.readings.size() - readings_until_settled
    and gap.judged_at >= state.master_since
    and state.master == decided.master
    and decided.policy.tolerance == state.policy.tolerance
}

// Replaces the station's gap that starts at `from`.
fn judge_again(
  edit state: State,
  survey: Survey,
  station: Str,
  from: Int,
  through: Int,
  correction: Int,
) {
  replaced = state.gaps.get((station, from))
  state.gaps.remove((station, from))
  judge(edit state, survey, station, from, through, correction, replaced)
}

// Adds the station's gaps between two of its readings, where it has none.
fn judge(
  edit state: State,
  survey: Survey,
  station: Str,
  from: Int,
  through: Int,
  correction: Int,
  replaced: Gap? = none,
) {
  claim keeps_all(state, old state) and changes_only(state, old state, station)
  claim keeps_ends_in_time(state, old state)
  claim if names_own_corrections(old state, station, correction, replaced) {
    validity.marks_name_own_corrections(state)
  }

  for stretch in stretches(from, verdicts.judge(state, survey, station, from, through)) {
    gap = gap_of(state, survey, station, stretch, from, replaced, correction)
    may_be_out = not gap.has_ended or stretch.verdicts.size >= 2 and not gap.awaited.is_empty()
    if gap.was_out() or may_be_out { state.gaps.insert((station, stretch.from), gap) }
    if gap.out_from is some(reach) { widen_earlier(edit state, station, stretch.from, reach) }
  }
}

spec fn names_own_corrections(state: State, station: Text, id: Int, replaced: Gap?) -> Bool {
  validity.marks_name_own_corrections(state)
    and validity.is_correction_of(state, id, station)
    and if replaced is some(gap) { validity.is_correction_of(state, gap.correction, station) }
}

// `start` is where the gap that it replaces started, if there was one.
fn gap_of(
  state: State,
  survey: Survey,
  station: Str,
  stretch: Stretch,
  start: Int,
  replaced: Gap?,
  correction: Int,
) -> Gap {
  claim result.correction == correction or replaced?.correction == result.correction

  fault = fault_in(station, stretch)
  var gap = Gap {
    until: stretch.until,
    has_ended: stretch.has_ended,
    out_from: fault.map(found => onset.start_of_marks(state, survey, found)),
    correction,
    awaited: Set.of(stretch.verdicts.filter(it => not it.is_final()).map(it => it.ball)).keys(),
    judged_at: state.readings.size(),
  }

  if goes_on(state, station, gap) { gap.last_result = state.results.size() }

  // A mark that stays keeps its correction, and what a move of the master added to it.
  if gap.was_out()
      and replaced is some(earlier)
      and earlier.out_from is some(reach)
      and stretch.from < earlier.until {
    gap.correction = earlier.correction
    if reach < start { gap.reach_back(reach) }
  }

  // A later gap may reach back past this one.
  if next_out(state, station, gap.until) is some((_, later)) and later.out_from is some(reach) {
    gap.reach_back(reach)
  }

  gap
}

// A move of the master may reach back past the gaps before this reading, or into one.
fn widen_earlier(edit state: State, station: Str, reading: Int, reach: Int) {
  claim keeps_all(state, old state) and changes_only(state, old state, station)
  claim keeps_ends_in_time(state, old state)
  claim if validity.marks_name_own_corrections(old state) {
    validity.marks_name_own_corrections(state)
  }

  ended_since = state.gaps.all_by(it => it.out_until).after((station, reach))
  for key in ended_since.through((station, reading)).keys() {
    _ = state.gaps.update(key, earlier => earlier.reach_back(reach))
  }
}

data Stretch { from: Int, until: Int, has_ended: Bool, verdicts: List<Verdict> }

// Splits the verdicts at each good reading. `from` is the id of the good one before them all.
fn stretches(from: Int, judged: [Verdict]) -> List<Stretch> {
  claim every stretch in result { judged.any(verdict => verdict.reading == stretch.until) }

  var found = List<Stretch>(), start = from, since = List<Verdict>()
  for verdict in judged {
    if verdict.side is not :within {
      since.push(verdict)
      continue
    }

    found.push(Stretch { from: start, until: verdict.reading, has_ended: true, verdicts: since })
    (start, since) = (verdict.reading, [])
  }

  if since.last() is some(last) {
    found.push(Stretch { from: start, until: last.reading, has_ended: false, verdicts: since })
  }

  found
}

// A lone odd reading may be a fluke, or of the wrong ball. So may a lone one of the master's.
fn is_more_than_a_fluke(run: [Verdict]) -> Bool {
  if run.size < 2 { return false }
  lone = run[0].rests_only_on() else return true
  run.any(it => it.rests_only_on() != lone)
}

// A reading that's unclear shows nothing either way, so it doesn't part its neighbors.
fn Stretch.odd_runs(self) -> List<List<Verdict>> {
  odd = @verdicts.filter(verdict => verdict.side.is_odd())
  odd.chunks_by(verdict => verdict.side).map(run => copy run)
}

// Whether the master has shown the station out by measuring the balls since. It can't measure a
// retired one, so the others speak for that.
fn is_shown_out(state: State, stretch: Stretch) -> Bool {
  stretch.odd_runs().any(run => {
    decided = run.filter(it => it.is_confirmed() or not state.is_in_service(it.ball))
    decided.any(it => it.is_confirmed()) and is_more_than_a_fluke(decided)
  })
}

fn fault_in(station: Str, stretch: Stretch) -> Fault? {
  run = try stretch.odd_runs().first_where(alike => is_more_than_a_fluke(alike))
  Fault {
    station,
    good_check: stretch.from,
    out_by: run[1].reading,
    reads_high: run[1].side is :high,
  }
}

// The first of the station's gaps in which it was out, of those that end after this reading.
fn next_out(state: State, station: Str, reading: Int) -> ((Text, Int), Gap)? {
  claim if result is some((key, gap)) {
    state.gaps.row(key) == gap and key.0 == station and reading < gap.until
  }

  of_station = state.gaps.all_by(it => it.out_until).under(station)
  of_station.after((station, reading)).limit(1).to_list().first()
}

// The first of the station's gaps whose marks went on, of those that did so as far as this result.
fn next_going_on(state: State, station: Str, id: Int) -> ((Text, Int), Gap)? {
  claim if result is some((key, gap)) {
    state.gaps.row(key) == gap and key.0 == station and gap.last_result is some(last) and id <= last
  }

  of_station = state.gaps.all_by(it => it.last_result).under(station)
  of_station.from((station, id)).limit(1).to_list().first()
}

// If the result, which has this id, was taken in a gap in which its station was out, returns that
// gap's correction.
pub fn shown_out_by(state: State, id: Int, taken: Result) -> Int? {
  // A station's gaps start in the order that they end, so only the next to end can matter.
  if next_out(state, taken.station, taken.last_reading) is some((_, gap)) and gap.reaches(taken) {
    return gap.correction
  }

  (_, gap) = try next_going_on(state, taken.station, id)
  if gap.reaches(taken) { gap.correction } else { none }
}
