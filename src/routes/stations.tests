import server/scenarios
import /src/scenes { add_station, choose_master, logged_in, with_key, with_server }

with scenarios

test "a station's name is plain, and is given out once" {
  with_server(() => {
    admin = logged_in("admin")
    expect admin.post("/stations", `{"name":"bay-1"}`).status() == 201
    expect admin.post("/stations", `{"name":"bay-1"}`).text_at("error") == "taken"
    expect admin.post("/stations", `{"name":"Bay 1"}`).status() == 400
  })
}

test "a lab has at most 32 stations" {
  with_server(() => {
    admin = logged_in("admin")
    for number in 1..=32 { _ = add_station(admin, "bay-{number}") }
    expect admin.post("/stations", `{"name":"bay-33"}`).text_at("error") == "too_many_stations"
  })
}

test "a station has one key at a time, which is no use on people's routes" {
  with_server(() => {
    admin = logged_in("admin")
    first = add_station(admin, "alpha")
    expect first.get("/station").text_at("name") == "alpha"
    expect first.get("/stations").status() == 401
    expect admin.get("/station").status() == 401

    second = with_key("alpha", admin.post("/stations/alpha/key", ""))
    expect first.get("/station").status() == 401
    expect second.get("/station").status() == 200

    expect admin.delete("/stations/alpha/key").status() == 204
    expect second.get("/station").status() == 401
  })
}

test "one station is the master" {
  with_server(() => {
    admin = logged_in("admin")
    (alpha, beta) = (add_station(admin, "alpha"), add_station(admin, "beta"))
    expect choose_master(admin, "gamma").status() == 404
    expect choose_master(admin, "alpha").status() == 200
    expect choose_master(admin, "beta").status() == 200
    expect alpha.get("/station").json_at("is_master") == "false"
    expect beta.get("/station").json_at("is_master") == "true"
  })
}
