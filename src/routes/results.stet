// The routes by which stations report results, and researchers read them.
import error
import json { Json }
import server/http { Created, Reply, Request, Response, SignedIn }
import server/verbs { Verbs }
import /src/correction { Standing }
import /src/reading { Firmness, Points }
import /src/results { Corrected, Result, SampleName }
import /src/revisions { Revised }
import /src/roles { StationCaller }
import /src/spells
import /src/state { State, database }
import ./paging { Page, PageSize }

pub fn add_routes(edit router: http.Router<Text>) {
  router.with(roles.for_stations, group => group.write("POST /results", report))
  router.read("GET /results", list)
  router.read("GET /results/:id", show)
}

// `standing` is what was known at the time. `out_of_agreement` also has what was found out later,
// and `shown_by` is the correction that found it.
data ResultView {
  id: Int,
  station: Text,
  sample: Text,
  raw: Points,
  corrected: Corrected?,
  revised: Revised?,
  standing: Standing,
  out_of_agreement: Bool,
  shown_by: Int?,
  taken_at: Moment,
}

ResultView is Json { writes_null = true }

fn view(state: State, id: Int, taken: Result) -> ResultView {
  Result { station, sample, raw, corrected, standing, taken_at, .. } = taken
  shown_by = spells.shown_out_by(state, id, taken)
  out_of_agreement = shown_by is not none
  revised = revisions.revised(state, id, taken)
  ResultView {
    id,
    station,
    sample,
    raw,
    corrected,
    revised,
    standing,
    out_of_agreement,
    shown_by,
    taken_at,
  }
}

data NewResult is Json { sample: SampleName, firmness: Firmness }

fn report(station: StationCaller, request: Request, new: NewResult) -> Response {
  database.write(request, station.caller, (state, tx) => {
    name = station.name_in(tx)
    (id, taken) = results.record(edit state, name, new.sample, new.firmness, tx.now)
    Created(view(state, id, taken)).respond()
  })
}

fn show(_: SignedIn<Text>, id: Int) -> ResultView {
  state = database.state()
  view(state, id, error.found(state.results.get(id)))
}

data Wanted is http.Query {
  station: Text?,
  sample: Text?,
  standing: Standing?,
  out_of_agreement: Bool?,
  revised: Bool?,
  since: Moment?,
  until: Moment?,
  from: Text = "",
  limit: PageSize = 100,
}

// Marks and revisions have to be looked up, so those come last, and only if they're asked about.
fn Wanted.has(self, state: State, id: Int, taken: Result) -> Bool {
  if @station is some(name) and name != taken.station { return false }
  if @sample is some(name) and name != taken.sample { return false }
  if @standing is some(standing) and standing != taken.standing { return false }
  if @since is some(since) and taken.taken_at < since { return false }
  if @until is some(until) and taken.taken_at >= until { return false }
  (@out_of_agreement is none
      or @out_of_agreement == (spells.shown_out_by(state, id, taken) is not none))
    and (@revised is none or @revised == (revisions.revised(state, id, taken) is not none))
}

fn list(_: SignedIn<Text>, request: Request, wanted: Wanted) -> Page<ResultView> {
  database.read(request, state => {
    paging.of(state.results.all().reversed().page(wanted.from, wanted.limit, (id, taken) => {
      if wanted.has(state, id, taken) { view(state, id, taken) } else { none }
    }))
  })
}
