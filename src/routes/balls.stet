// The routes for reference balls.
import error
import json { Json }
import server/http { Created, Reply, Request, Response }
import server/verbs { Verbs }
import /src/ball { Ball, BallNumber, CompressionLimit }
import /src/roles { Manager }
import /src/state { database }

pub fn add_routes(edit router: http.Router<Text>) { router.write("POST /balls", add) }

data BallView is Json { number: Int, compression_limit: Int, compressions: Int }

fn view(number: Int, ball: Ball) -> BallView {
  BallView { number, compression_limit: ball.compression_limit, compressions: ball.compressions }
}

data NewBall is Json { number: BallNumber, compression_limit: CompressionLimit }

fn add(caller: Manager, request: Request, new: NewBall) -> Response {
  database.write(request, caller, (state, _) => {
    if state.balls.has(new.number) {
      fail error.conflict("ball {new.number} already exists", code: "taken")
    }

    ball = Ball { compression_limit: new.compression_limit }
    state.balls.insert(new.number, ball)
    Created(view(new.number, ball)).respond()
  })
}
