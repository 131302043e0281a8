// People's accounts. Nobody joins by themselves, and the first admin comes from the environment.
import server/http { Anyone, NoLimit, Request, Response }
import server/members
import server/verbs { Verbs }
import /src/state { database }

pub fn add_routes(edit router: http.Router<Text>) {
  // These hash a password, so they get a longer time limit.
  router.with(members.slow, group => { group.write("POST /login", log_in) })
}

// server/members limits the rate of guesses itself.
fn log_in(_: Anyone<NoLimit>, request: Request) -> Response {
  members.log_in_by_name(request, database)
}
