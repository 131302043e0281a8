// The routes by which managers revise results, and researchers see why.
import error
import json { Json }
import server/http { Created, Reply, Request, Response, SignedIn }
import server/saved_state { Tx }
import server/verbs { Verbs }
import /src/chain { Comparison }
import /src/reading { Points }
import /src/revision { Reason, Revision, Signature }
import /src/revisions { Basis, Proposal, ReadingIds }
import /src/roles { Manager }
import /src/state { database }
import ./paging { Page, PageSize }

pub fn add_routes(edit router: http.Router<Text>) {
  router.write("POST /revisions", make)
  router.write("POST /revisions/:id/withdraw", withdraw)
  router.read("GET /revisions", list)
  router.read("GET /revisions/:id", show)
}

data RevisionView {
  id: Int,
  station: Text,
  master: Text,
  first: Int,
  last: Int,
  results: Int,
  offset: Points,
  correction: Int?,
  comparisons: List<Comparison>,
  reason: Text,
  by: Text,
  made_at: Moment,
  withdrawn: Signature?,
}

RevisionView is Json { writes_null = true }

fn view(id: Int, revision: Revision) -> RevisionView {
  RevisionView {
    id,
    station: revision.station,
    master: revision.master,
    first: revision.first,
    last: revision.last,
    results: revision.results,
    offset: revision.offset,
    correction: revision.correction,
    comparisons: revision.comparisons,
    reason: revision.made.reason,
    by: revision.made.by,
    made_at: revision.made.at,
    withdrawn: revision.withdrawn,
  }
}

fn sign(tx: Tx, reason: Reason) -> Signature {
  member = tx.members.get(tx.user_id) else fail error.forbidden()
  Signature { reason, by: member.name, at: tx.now }
}

data NewRevision { first: Int, last: Int, reason: Reason, correction: Int?, readings: ReadingIds? }
NewRevision is Json

fn NewRevision.proposal(self) -> Proposal {
  if @first > @last { fail error.bad_request("first can't be above last") }
  basis: Basis = match (@correction, @readings) {
    (some(id), none) => :correction(id)
    (none, some(ids)) => :readings(ids)
    else => fail error.bad_request("give either a correction or readings")
  }

  Proposal { first: @first, last: @last, basis }
}

fn make(caller: Manager, request: Request, new: NewRevision) -> Response {
  proposal = new.proposal()
  database.write(request, caller, (state, tx) => {
    (id, revision) = revisions.make(edit state, proposal, sign(tx, new.reason))
    Created(view(id, revision)).respond()
  })
}

data Withdrawal is Json { reason: Reason }

fn withdraw(caller: Manager, request: Request, id: Int, sent: Withdrawal) -> Response {
  database.write(request, caller, (state, tx) => {
    http.json_of(200, view(id, revisions.withdraw(edit state, id, sign(tx, sent.reason))))
  })
}

fn show(_: SignedIn<Text>, id: Int) -> RevisionView {
  view(id, error.found(database.state().revisions.get(id)))
}

data Wanted is http.Query { station: Text?, from: Text = "", limit: PageSize = 100 }

fn list(_: SignedIn<Text>, request: Request, wanted: Wanted) -> Page<RevisionView> {
  database.read(request, state => {
    paging.of(state.revisions.all().reversed().page(wanted.from, wanted.limit, (id, revision) => {
      if wanted.station is some(name) and name != revision.station { return none }
      view(id, revision)
    }))
  })
}
