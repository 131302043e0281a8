// How the scripts start the built server and call it.
import exec
import json { Json }
import settings
import web

data SentReading is Json { ball: Int, firmness: Int }

pub fn start() -> exec.Child {
  program = settings.program("PROGRAM") else panic("PROGRAM isn't set")
  options = exec.Start {
    output: :pipe,
    error: :inherit,
    env: [
      exec.Variable { name: "ADMIN_NAME", value: "admin" },
      exec.Variable { name: "ADMIN_PASSWORD", value: "a long password" },
    ],
    overrides: exec.any_environment(),
  }

  :started(server) = exec.start(program, options) else panic("the server didn't start")
  if Exec.stream(server, :output)?.next() is none { panic("the server didn't start") }
  server
}

pub fn client(token: Str) -> web.Client {
  url = settings.url("URL") else panic("URL isn't set")
  web.Client { site: web.site(url), auth: web.bearer_from_secret(copy token, url) }
}

pub fn send(api: web.Client, method: Str, path: Url, body: Str) -> json.Doc {
  started = Clock.monotonic()
  request = web.Request { method, body: :bytes("application/json", body) }
  reply = json.parse(api.request(path, request).body)
  if Clock.monotonic() - started > 100ms {
    Console.print("{method} of {body.size} bytes: {Clock.monotonic() - started}")
  }

  reply
}

pub fn fetch(api: web.Client, path: Url) -> json.Doc { json.parse(api.get(path).body) }

pub fn log_in() -> web.Client {
  url = settings.url("URL") else panic("URL isn't set")
  login = `{"name":"admin","password":"a long password"}`
  client(send(web.Client { site: web.site(url) }, "POST", "/login", login).at("token").text())
}

// Returns their keys. The first, bay-0, is made the master.
pub fn add_stations(admin: web.Client, count: Int) -> List<Text> {
  var keys = List<Text>()
  for number in 0..count {
    added = send(admin, "POST", "/stations", json.object().put("name", "bay-{number}").finish())
    keys.push(added.at("key").text())
  }

  _ = send(admin, "PUT", "/master", `{"station":"bay-0"}`)
  keys
}

pub fn add_balls(admin: web.Client, numbers: [Int], limit: Int) {
  for ball in numbers {
    new = json.object().put("number", ball).put("compression_limit", limit)
    _ = send(admin, "POST", "/balls", new.finish())
  }
}

pub fn measure(station: web.Client, balls: [Int], firmness: fn(Int) -> Int) -> json.Doc {
  readings = balls.map(ball => SentReading { ball, firmness: firmness(ball) })
  send(station, "POST", "/check-ins", json.object().put("readings", readings).finish())
}
