// What the scripts share. Each runs in an empty folder, with the program's path in PROGRAM, a free
// port in PORT, and its address in URL.
import exec
import json
import settings
import web

const scoring: Str = embed "../examples/scoring.json"
const habits: Str = `{"minutes_to_work":30,"minutes_home":30,"bedtime":"23:00","wake_time":"07:00"}`
const password: Str = "a long password"
pub const largest_batch = 2_000

// Starts the server, and waits until it says that it's ready.
pub fn start() -> exec.Child {
  program = settings.program("PROGRAM") else panic("PROGRAM isn't set")
  options = exec.Start {
    output: :pipe,
    error: :inherit,
    overrides: exec.any_environment(),
    settings: [
      exec.EnvVar { name: "MANAGER_NAME", value: "meg" },
      exec.EnvVar { name: "MANAGER_PASSWORD", value: "a long password" },
    ],
  }

  :started(server) = exec.start(program, options) else panic("the server didn't start")
  if Exec.stream(server, :output)?.next() is none { panic("the server didn't start") }
  server
}

pub fn call(client: web.Client, method: Str, path: Url, body: Str) -> json.Doc {
  json.parse(
    client.request(path, web.Request { method, body: :bytes("application/json", body) }).body
  )
}

// `route` is "/join" or "/login".
pub fn sign_in(route: Url, name: Str) -> web.Client {
  url = settings.url("URL") else panic("URL isn't set")
  var client = web.Client { site: web.site(url) }
  login = json.object().put("name", name).put("password", password).finish()
  token = call(client, "POST", route, login).at("token").text()
  client.auth = web.bearer_from_secret(copy token, url)
  client
}

// A shift of 8 hours and a handover, which starts `hour` hours after midnight, `day` days from now.
pub fn add(forecaster: Str, today: Moment, day: Int, hour: Int, desk: Str = "taf") -> Text {
  begins = today + 24h * day + 1h * hour
  json.object()
    .put("type", "add")
    .put("desk", desk)
    .put("forecaster", forecaster)
    .put("start", begins)
    .put("end", begins + 495m)
    .finish()
}

pub fn batch(changes: [Text]) -> Text { `{"changes":[` + changes.join(",") + "]}" }

// Sets the tables and the desks, and returns the manager's client.
pub fn open_office(desks: [Str]) -> web.Client {
  meg = sign_in("/login", "meg")

  // In UTC, the scores are the same whichever season this runs in.
  _ = call(meg, "PUT", "/scoring", scoring.replace("Europe/London", "UTC"))
  for desk in desks {
    _ = call(meg, "PUT", "/desks/{desk}", `{"handover_minutes":15}`)
  }

  meg
}

// Adds a forecaster with the usual habits, and returns their id.
pub fn enroll(meg: web.Client, name: Str, desks: [Str]) -> Text {
  client = sign_in("/join", name)
  enrollment = json.object().put("name", name).put("desks", desks).finish()
  id = call(meg, "POST", "/forecasters", enrollment).at("id").text()
  _ = call(client, "PUT", "/me/habits", habits)
  id
}
