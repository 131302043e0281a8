import server/scenarios { anonymous }
import /src/scenes { add_member, hire, logged_in, with_server }

with scenarios

test "only a manager adds members, and never above their own role" {
  with_server(() => {
    manager = hire(logged_in("admin"), "meg", "manager")
    technician = hire(manager, "tom", "technician")
    expect add_member(technician, "ray", "researcher").status() == 403
    expect add_member(manager, "ada", "admin").status() == 403
    expect add_member(manager, "tom", "researcher").status() == 409
    expect manager.get("/members").int_at("members.size") == 3
  })
}

test "a member who is removed is shut out" {
  with_server(() => {
    admin = logged_in("admin")
    id = add_member(admin, "meg", "manager").text_at("id")
    manager = logged_in("meg")
    expect admin.delete("/members/{id}").status() == 204
    expect manager.get("/members").status() == 401
    expect admin.delete("/members/{id}").status() == 404
  })
}

test "a member can replace the password that they were given" {
  with_server(() => {
    researcher = hire(logged_in("admin"), "ray", "researcher")
    change = `{"password":"ray's password","new_password":"known only to ray"}`
    expect researcher.post("/password", change).text_at("role") == "researcher"
    expect anonymous().post("/login", `{"name":"ray","password":"ray's password"}`).status() == 401
    expect anonymous().post("/login", `{"name":"ray","password":"known only to ray"}`).status()
      == 200
  })
}

test "logging out ends just that session" {
  with_server(() => {
    (first, second) = (logged_in("admin"), logged_in("admin"))
    _ = first.post("/logout", "")
    expect first.get("/results").status() == 401
    expect second.get("/results").status() == 200
  })
}
