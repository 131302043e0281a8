// The rules on how corrections are issued, and on which one a station holds.
import server/saved_state { Tx }
import /src/chain { Window }
import /src/state { State }
import /src/validity

pub fn enforce_issued(before: State, after: State, edit tx: Tx) {
  State { master, policy, readings, corrections, .. } = after

  corrections_are_fixed = corrections.all_old_rows(before.corrections, _ => false)
  kept_corrections_are_fixed =
    tx.keeps_rule("a correction is never altered or removed", corrections_are_fixed)
  proved require kept_corrections_are_fixed

  window = Window { now: tx.now, length: policy.window_length() }
  is_linked = corrections.all_changes(before.corrections, (_, _, later) => {
    correction = later else return true
    master == correction.master
      and correction.policy == policy
      and correction.chain.connects(correction.master, correction.station)
      and correction.chain.is_recent(window)
  })

  kept_is_linked =
    tx.keeps_rule("a correction needs a chain of recent comparisons to the master", is_linked)
  proved require kept_is_linked

  has_stored_links = corrections.all_new_values(
    before.corrections,
    correction => correction.chain,
    chain => {
      chain.links.all(
        link => readings.get(link.near.id) == link.near and readings.get(link.far.id) == link.far
      )
    },
  )

  tx.guard_rule("a chain is made of stored readings", has_stored_links)

  if not tx.skips_proof {
    proved require if validity.has_readings_by_id(before) { has_stored_links }
  }
}

pub fn enforce_held(before: State, after: State, edit tx: Tx) {
  State { master, policy, stations, readings, corrections, .. } = after

  // A station holds each correction that's issued for it, and can't be given an older one.
  holds_latest = corrections.all_changes(before.corrections, (id, _, later) => {
    correction = later else return true
    stations.get(correction.station)?.correction == id
  })
    and stations.all_changes(before.stations, (name, earlier, later) => {
      id = later?.correction else return true
      earlier?.correction == id
        or not before.corrections.has(id) and corrections.get(id)?.station == name
    })

  kept_holds_latest = tx.keeps_rule("a station holds only its latest correction", holds_latest)
  proved require kept_holds_latest

  has_news = master != before.master
    or master is not none and (policy != before.policy or readings.size() != before.readings.size())
  is_renewed = not has_news or stations.all().keys().all(name => {
    id = stations.get(name)?.correction else return true
    not before.corrections.has(id)
  })

  kept_is_renewed =
    tx.keeps_rule("no correction outlasts a new reading, master or policy", is_renewed)
  proved require kept_is_renewed

  master_is_true = if master is some(name) and stations.get(name) is some(station) {
    is_unchanged =
      master == before.master and station.correction == before.stations.get(name)?.correction
    is_unchanged or station.correction is some(id) and corrections.get(id)?.is_neutral() == true
  } else {
    true
  }

  kept_master_is_true =
    tx.keeps_rule("the master's correction is 0, and never lapses", master_is_true)
  proved require kept_master_is_true

  if not tx.skips_proof {
    proved require if validity.holds_current_corrections(before) {
      validity.holds_current_corrections(after)
    }
  }
}
