const week = Window { now: Moment.epoch() + 1000h, length: 168h }

fn seen(station: Str, ball: Int, ago: Duration) -> Reading {
  Reading { id: 1, station, ball, compression: 1, firmness: 90, taken_at: week.now - ago }
}

// The balls by which the station is linked to the master, whose name is "0".
fn balls_to(station: Str, readings: [Reading]) -> List<Int>? {
  chains = find_chains("0", readings, week)
  (try chains.get(station)).links.map(link => Int(link.far.ball))
}

test "the master needs no comparison, and other stations do" {
  expect balls_to("0", []) == some([])
  expect balls_to("b", [seen("0", 1, 1h), seen("b", 2, 1h)]) is none
  expect balls_to("b", [seen("b", 1, 1h), seen("c", 1, 1h)]) is none
}

test "a chain may pass through other stations" {
  readings = [seen("c", 2, 1h), seen("0", 1, 4h), seen("b", 2, 2h), seen("b", 1, 3h)]
  expect balls_to("c", readings) == some([1, 2])
}

test "both readings of a comparison have to be recent" {
  expect balls_to("b", [seen("0", 1, 168h - 1ms), seen("b", 1, 0s)]) == some([1])
  expect balls_to("b", [seen("0", 1, 168h), seen("b", 1, 0s)]) is none
  expect balls_to("b", [seen("0", 1, 0s), seen("b", 1, 168h)]) is none
  expect balls_to("b", [seen("0", 1, 0s), seen("b", 1, -1ms)]) is none
}

test "a fresh chain is preferred to a short one" {
  direct = [seen("0", 3, 100h), seen("c", 3, 1h)]
  roundabout = [seen("0", 1, 4h), seen("b", 1, 3h), seen("b", 2, 2h), seen("c", 2, 1h)]
  expect balls_to("c", direct[..] + roundabout) == some([1, 2])
}

type Few = Int where 0 <= it <= 4
type DaysAgo = Int where -1 <= it <= 8
data Drawn { station: Few, ball: Few, days_ago: DaysAgo }

// A slow model: the stations that readings from the last `days` days join to station 0.
fn reached(drawn: [Drawn], days: Int) -> Set<Int> {
  recent = drawn.filter(each => 0 <= each.days_ago <= days)
  var stations = Set<Int>.of([0])
  for _ in recent {
    for a in recent {
      for b in recent {
        if a.ball == b.ball and stations.has(a.station) { stations.add(b.station) }
      }
    }
  }

  stations
}

test "every station that can be linked is, by a chain that lasts longest" (drawn: List<Drawn>) {
  readings = drawn.map(each => seen("{each.station}", each.ball + 1, 24h * each.days_ago))
  chains = find_chains("0", readings, week)
  for station in 1..=4 {
    days_needed = [0, 1, 2, 3, 4, 5, 6].first_where(days => reached(drawn, days).has(station))
    expect chains.get("{station}")?.oldest() == days_needed.map(days => week.now - 24h * days)
  }

  for _, chain in chains {
    expect chain.links.all(link => readings.has(link.near) and readings.has(link.far))
  }
}
