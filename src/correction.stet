// What to add to a station's raw values, and whether the station agrees with the master.
import json { Json }
import ./chain { Chain, Window }
import ./gaussian { Estimate }
import ./policy { Policy }
import ./reading { Points }

// A station is `unlinked` if it has no correction, and `doubtful` if its correction is too
// uncertain to say whether it agrees.
pub type Standing = in_agreement | out_of_agreement | doubtful | unlinked
pub Standing is Json

// A correction is never edited, so it has all that's needed to judge it later.
pub data Correction {
  station: Text,
  master: Text,
  issued_at: Moment,
  offset: Points,
  uncertainty: Points,     // two standard deviations, when it was issued
  doubtful_from: Moment?,  // when drift makes it too uncertain, which for the master is never
  chain: Chain,
  policy: Policy,
}

pub fn Correction.new(
  station: Str,
  master: Str,
  take chain: Chain,
  offset: Estimate,
  policy: Policy,
  now: Moment,
) -> Correction {
  is_master = station == master
  Correction {
    station,
    master,
    issued_at: now,
    offset: if is_master { 0 } else { gaussian.rounded(offset.mean) },
    uncertainty: if is_master { 0 } else { gaussian.rounded(offset.uncertainty()) },
    doubtful_from: if is_master { none } else { now + settled_for(offset.variance, policy) },
    chain,
    policy,
  }
}

// How long an offset with this variance will stay settled, which means that its uncertainty is
// under half of the tolerance. Both the station and the master drift meanwhile. No chain outlasts
// the window, so this looks no further.
pub fn settled_for(variance: F64, policy: Policy) -> Duration {
  room = (F64(policy.tolerance) / 4.0).powi(2) - variance
  if room <= 0.0 { return 0s }
  days = room / (2.0 * F64(policy.daily_drift).powi(2))
  seconds = (days * 86_400.0).to_int() else panic("a policy's ranges keep this under 1e14")
  min(Duration.from_seconds(seconds), policy.window_length())
}

// Whether it changes no value, and never lapses or becomes doubtful, as the master's own must.
pub fn Correction.is_neutral(self) -> Bool {
  @offset == 0 and @uncertainty == 0 and @doubtful_from is none and @chain.links.is_empty()
}

// A correction lapses with the oldest reading in its chain.
pub fn Correction.is_in_force(self, now: Moment) -> Bool {
  @chain.is_recent(Window { now, length: @policy.window_length() })
}

pub fn Correction.lapses_at(self) -> Moment? { (try @chain.oldest()) + @policy.window_length() }

// Whether it finds its station out of agreement, at least at first.
pub spec fn Correction.shows_out(self) -> Bool {
  excess = (if @offset < 0 { -@offset } else { @offset }) - @policy.tolerance
  is_doubtful = @doubtful_from is some(from) and from <= @issued_at
  excess > @uncertainty or excess > 0 and not is_doubtful
}

pub fn Correction.standing(self, now: Moment) -> Standing {
  claim (result is :unlinked) == not @is_in_force(now)
  claim if @is_neutral() { result is :in_agreement }
  claim if result is :out_of_agreement { @shows_out() }

  // Nobody is told that a station agrees when it's further out than the tolerance.
  claim if result is :in_agreement { -@policy.tolerance <= @offset <= @policy.tolerance }

  // Nor that it disagrees when it's within the tolerance.
  claim if result is :out_of_agreement and @uncertainty >= 0 { @offset.abs() > @policy.tolerance }

  excess = @offset.abs() - @policy.tolerance
  if not @is_in_force(now) { return :unlinked }
  if excess > @uncertainty { return :out_of_agreement }

  // Setting the clock back mustn't settle a correction that was doubtful from the start.
  if @doubtful_from is some(from) and max(now, @issued_at) >= from { return :doubtful }
  if excess > 0 { :out_of_agreement } else { :in_agreement }
}
