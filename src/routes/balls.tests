import server/scenarios { anonymous, kill, start }
import /src/scenes { add_ball, logged_in, with_server }

with scenarios

test "a ball's number is given out once, even after a crash" {
  with_server(() => {
    admin = logged_in("admin")
    expect add_ball(anonymous(), 7).status() == 401
    expect add_ball(admin, 7, limit: 0).status() == 400
    expect add_ball(admin, 7).int_at("compressions") == 0

    kill()
    start([])
    expect add_ball(admin, 7).text_at("error") == "taken"
  })
}
