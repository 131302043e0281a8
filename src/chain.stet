// Links stations to the master through balls that they have both measured lately.
import json { Json }
import ./reading { Reading }

// The time in which a reading counts as recent, which ends at `now`.
pub data Window { now: Moment, length: Duration }

// A reading from the future was made while the clock was wrong, so its age isn't known.
pub fn Window.has(self, reading: Reading) -> Bool {
  claim result == (reading.taken_at <= @now and @now - reading.taken_at < @length)

  0s <= @now - reading.taken_at < @length
}

// Two stations' readings of one ball. In a chain, `near` is the one that's closer to the master.
pub data Comparison { near: Reading, far: Reading }
pub Comparison is Json

fn Comparison.oldest(self) -> Moment { min(@near.taken_at, @far.taken_at) }

// The comparisons that lead from the master to a station. The master's own is empty.
pub data Chain { links: List<Comparison> = [] }

// The time of the chain's oldest reading, which is the first that will stop being recent.
pub fn Chain.oldest(self) -> Moment? { @links.map(link => link.oldest()).min() }

pub fn Chain.is_recent(self, window: Window) -> Bool {
  @links.all(link => window.has(link.near) and window.has(link.far))
}

pub fn Chain.connects(self, master: Str, station: Str) -> Bool {
  last = @links.last() else return station == master
  @links[0].near.station == master
    and last.far.station == station
    and @links.all(link => link.near.ball == link.far.ball)
    and every i in 1..@links.size { @links[i - 1].far.station == @links[i].near.station }
}

pub spec fn Comparison.is_from(self, readings: [Reading]) -> Bool {
  readings.has(@near) and readings.has(@far)
}

// Returns a chain for each station that has one. Of a station's chains, it's one that will stay
// recent the longest. The work grows with the square of each ball's readings, so pass just the
// latest from each station.
pub fn find_chains(master: Str, readings: [Reading], window: Window) -> Map<Text, Chain> {
  claim result.get(master) is some(own) and own.links.is_empty()
  claim every station, chain in result {
    chain.connects(master, station) and chain.is_recent(window)
  }

  claim every _, chain in result {
    every link in chain.links { link.is_from(readings) }
  }

  comparisons = newest_comparisons(readings, window)
  var chains = Map<Text, Chain>()
  chains[master] = Chain {}
  loop {
    invariant chains.get(master) is some(own) and own.links.is_empty()
    invariant every station, chain in chains {
      chain.connects(master, station) and chain.is_recent(window)
    }

    invariant every _, chain in chains {
      every link in chain.links { link.is_from(readings) }
    }

    link = next_link(chains, comparisons, window.now) else return chains
    base = chains.get(link.near.station) else panic("a link starts at a station that has a chain")
    chains[link.far.station] = Chain { links: base.links + [link] }
  }
}

// As in Dijkstra's algorithm, picks the comparison that gives a new station the best chain: the one
// whose oldest reading is newest, and then the shortest.
fn next_link(chains: Map<Text, Chain>, comparisons: [Comparison], now: Moment) -> Comparison? {
  claim if result is some(link) { comparisons.has(link) and not chains.has(link.far.station) }

  var best: Comparison? = none, best_rank = (now, 0)
  for link in comparisons {
    if chains.has(link.far.station) { continue }
    base = chains.get(link.near.station) else continue
    rank = (min(base.oldest() else now, link.oldest()), -base.links.size)
    if best is none or rank > best_rank { (best, best_rank) = (some(link), rank) }
  }

  best
}

// Returns the newest recent comparison of each pair of stations, in both directions.
fn newest_comparisons(readings: [Reading], window: Window) -> List<Comparison> {
  claim every link in result { is_sound(link, readings, window) }

  var newest = Map<(Text, Text), Comparison>()
  by_ball = readings.filter(reading => window.has(reading)).group_by(reading => reading.ball)
  for _, of_ball in by_ball {
    invariant every _, link in newest { is_sound(link, readings, window) }

    for near in of_ball {
      invariant every _, link in newest { is_sound(link, readings, window) }

      for far in of_ball {
        invariant every _, link in newest { is_sound(link, readings, window) }

        if near.station == far.station { continue }
        candidate = Comparison { near, far }
        pair = (near.station, far.station)
        if newest.get(pair) is some(known) and known.oldest() >= candidate.oldest() { continue }
        newest[pair] = candidate
      }
    }
  }

  newest.values()
}

spec fn is_sound(link: Comparison, readings: [Reading], window: Window) -> Bool {
  link.is_from(readings)
    and link.near.ball == link.far.ball
    and window.has(link.near)
    and window.has(link.far)
}
