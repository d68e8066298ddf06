// Tries the built server with real sockets and files, on ten years of roster that's sent in the
// largest batches allowed. It runs in an empty folder, with the program's path in PROGRAM, a free
// port in PORT, and its address in URL.
import exec
import json
import settings
import web

const scoring: Str = embed "../examples/scoring.json"
const habits: Str = `{"minutes_to_work":30,"minutes_home":30,"bedtime":"23:00","wake_time":"07:00"}`
const password: Str = "a long password"
const largest_batch = 2_000

// Starts the server, and waits until it says that it's ready.
fn start() -> exec.Child {
  program = settings.program("PROGRAM") else panic("PROGRAM isn't set")
  options = exec.Start {
    output: :pipe,
    error: :inherit,
    overrides: exec.any_environment(),
    settings: [
      exec.EnvVar { name: "MANAGER_NAME", value: "meg" },
      exec.EnvVar { name: "MANAGER_PASSWORD", value: "a long password" },
    ],
  }

  :started(server) = exec.start(program, options) else panic("the server didn't start")
  if Exec.stream(server, :output)?.next() is none { panic("the server didn't start") }
  server
}

fn call(client: web.Client, method: Str, path: Url, body: Str) -> json.Doc {
  json.parse(
    client.request(path, web.Request { method, body: :bytes("application/json", body) }).body
  )
}

// `route` is "/join" or "/login".
fn sign_in(route: Url, name: Str) -> web.Client {
  url = settings.url("URL") else panic("URL isn't set")
  var client = web.Client { site: web.site(url) }
  login = json.object().put("name", name).put("password", password).finish()
  token = call(client, "POST", route, login).at("token").text()
  client.auth = web.bearer_from_secret(copy token, url)
  client
}

// A shift of 8 hours and a handover, which starts `hour` hours after midnight, `day` days from now.
fn add(forecaster: Str, today: Moment, day: Int, hour: Int) -> Text {
  begins = today + 24h * day + 1h * hour
  json.object()
    .put("type", "add")
    .put("desk", "taf")
    .put("forecaster", forecaster)
    .put("start", begins)
    .put("end", begins + 495m)
    .finish()
}

fn batch(changes: [Text]) -> Text { `{"changes":[` + changes.join(",") + "]}" }

// The largest proposal has 20 swaps, which come to 40 edits. Fay and Gus have no other shifts.
fn propose_the_most_edits(meg: web.Client, fay_id: Str, gus_id: Str, today: Moment) {
  swaps = List.filled_by(20, week => {
    pair = [add(fay_id, today, 7 * week + 1, 9), add(gus_id, today, 7 * week + 2, 9)]
    added = call(meg, "POST", "/roster", batch(pair))
    ids = [0, 1].map(at => added.at("edits").item(at).at("after").at("id").text())
    json.object().put("type", "swap").put("shift", ids[0]).put("other", ids[1]).finish()
  })

  fay = sign_in("/login", "fay")
  seen = call(fay, "POST", "/assessments", batch(swaps))
  form = `{"changes":[` + swaps.join(",") + `],"edits":` + seen.at("edits").json() + "}"
  id = call(fay, "POST", "/proposals", form).at("id").text()
  agreed = call(sign_in("/login", "gus"), "POST", "/proposals/{id}/consent", "")
  if agreed.at("status").text() != "confirmed" { panic("twenty swaps weren't confirmed") }
}

fn main() {
  var server = start()
  meg = sign_in("/login", "meg")

  // In UTC, the scores are the same whichever season this runs in.
  _ = call(meg, "PUT", "/scoring", scoring.replace("Europe/London", "UTC"))
  _ = call(meg, "PUT", "/desks/taf", `{"handover_minutes":15}`)

  var ids = List<Text>()
  for name in ["ann", "bo", "cy", "di", "ed", "fay", "gus"] {
    client = sign_in("/join", name)
    enrollment = json.object().put("name", name).put("desks", ["taf"]).finish()
    ids.push(call(meg, "POST", "/forecasters", enrollment).at("id").text())
    _ = call(client, "PUT", "/me/habits", habits)
  }

  // Each of the first five works two earlies, two lates and two nights, and then has four days off.
  today = Clock.now().round_down(24h)
  var roster = List<Text>()
  for day in -2_920..730 {
    for slot in 0..3 {
      roster.push(add(ids[(day.floor_div(2) - slot).floor_mod(5)], today, day, 6 + 8 * slot))
    }
  }

  for part in roster.chunks(largest_batch) { _ = call(meg, "POST", "/roster", batch(part)) }
  if meg.get("/alerts").body != `{"alerts":[]}`.bytes { panic("the usual roster is too tiring") }
  if meg.get("/desks/taf/gaps?days=729").body != `{"gaps":[]}`.bytes { panic("it has a gap") }

  // Ann's nights are on days 14 and 15. A third is within the limit, and a fourth isn't.
  ann = sign_in("/login", "ann")
  third = call(ann, "POST", "/proposals", batch([add(ids[0], today, 16, 22)]))
  if third.at("status").text() != "confirmed" { panic("a third night wasn't confirmed") }

  // The fourth is only too tiring if the third is really on the disk.
  _ = exec.stop(server, :kill, 0s)
  server = start()
  fourth = call(ann, "POST", "/assessments", batch([add(ids[0], today, 17, 22)]))
  if fourth.at("problems").item(0).at("type").text() != "too_tiring" {
    panic("a fourth night passed")
  }

  mended = `{"changes":` + fourth.at("suggestions").item(0).at("changes").json() + "}"
  _ = call(ann, "POST", "/proposals", mended)
  propose_the_most_edits(meg, ids[5], ids[6], today)
  if exec.stop(server, :term, 10s) is not :exited(0) { panic("the server didn't stop cleanly") }
}
