// These tests run the real server on a simulated network, disk and clock, which starts on Monday
// 2027-03-01 just after 09:00 UTC.
import json
import server/access_test { Customer }
import server/request_search
import server/scenarios { TestClient, anonymous, as_user }

fn with_server(scene: fn()) {
  scenarios.run(main, settings: ["MANAGER_NAME=meg", "MANAGER_PASSWORD=meg password"], scene)
}

fn sign_up(name: Str) -> TestClient {
  as_user(name).with_login(anonymous().post("/join", "name={name}&password={name}+password", :form))
}

fn log_in(name: Str) -> TestClient {
  as_user(name)
    .with_login(anonymous().post("/login", "name={name}&password={name}+password", :form))
}

const usual_habits: Str =
  `{"minutes_to_work":30,"minutes_home":30,"bedtime":"23:00","wake_time":"07:00"}`

data Person { id: Text, client: TestClient }

// Adds a forecaster who is qualified for the desk "taf", and has entered their habits.
fn enroll(meg: TestClient, name: Str) -> Person {
  client = sign_up(name)
  id = meg.post("/forecasters", json.object().put("name", name).put("desks", ["taf"]).finish())
    .text_at("id")
  expect client.put("/me/habits", usual_habits).status() == 200
  Person { id, client }
}

data Office { meg: TestClient, ann: Person, bo: Person, cy: Person }

fn with_office(scene: fn(Office)) {
  with_server(() => {
    meg = log_in("meg")
    expect meg.put("/desks/taf", `{"handover_minutes":15}`).status() == 200
    scene(Office { meg, ann: enroll(meg, "ann"), bo: enroll(meg, "bo"), cy: enroll(meg, "cy") })
  })
}

// ## Desks

test "only the manager sets up a desk" with scenarios {
  with_server(() => {
    (meg, desk) = (log_in("meg"), `{"handover_minutes":15}`)
    expect meg.put("/desks/taf", desk).int_at("handover_minutes") == 15
    expect meg.put("/desks/taf", `{"handover_minutes":-1}`).status() == 400
    expect sign_up("ann").put("/desks/taf", desk).status() == 403
    expect anonymous().put("/desks/taf", desk).status() == 401
  })
}

// ## Forecasters

test "an account sees nothing until it's enrolled, or after it's removed" with scenarios {
  with_server(() => {
    (meg, ann) = (log_in("meg"), sign_up("ann"))
    expect ann.get("/forecasters").text_at("error") == "not_enrolled"
    expect ann.put("/me/habits", usual_habits).status() == 403
    expect meg.post("/forecasters", `{"name":"bo","desks":[]}`).text_at("error")
      == "unknown_account"
    expect meg.post("/forecasters", `{"name":"ann","desks":["x"]}`).text_at("error")
      == "unknown_desk"

    id = meg.post("/forecasters", `{"name":"ann","desks":[]}`).text_at("id")
    expect meg.post("/forecasters", `{"name":"ann","desks":[]}`).status() == 409
    expect ann.get("/forecasters").text_at("forecasters.0.id") == id
    expect ann.put("/me/habits", usual_habits).status() == 200

    expect meg.delete("/forecasters/{id}").status() == 204
    expect ann.get("/forecasters").status() == 403
    expect meg.get("/forecasters/{id}/habits").status() == 404
  })
}

test "only a forecaster and the manager see their habits" with scenarios {
  with_office(office => {
    path = "/forecasters/{office.ann.id}/habits"
    expect office.ann.client.get(path).body == usual_habits
    expect office.meg.get(path).body == usual_habits
    expect office.bo.client.get(path).status() == 403
  })
}

test "sleeping hours that can't be meant are refused" with scenarios {
  with_office(office => {
    for bedtime in ["11:00", "07:00", "06:00", "25:00"] {
      habits = usual_habits.replace("23:00", bedtime)
      expect office.ann.client.put("/me/habits", habits).status() == 400
    }
  })
}

// ## Every route

// The next two tests find each route by themselves, and copy the requests that are made here.
fn set_up_customer(name: Str) -> Customer {
  meg = log_in("meg")
  expect meg.put("/desks/taf", `{"handover_minutes":15}`).status() == 200
  (one, spare) = (enroll(meg, name), enroll(meg, "{name}-spare"))
  expect meg.put("/forecasters/{one.id}/desks", `{"desks":["taf"]}`).status() == 200
  Customer {
    people: [one.client],
    staff: [meg],
    staff_only: ["PUT /desks/:code", "POST PUT DELETE /forecasters/*"],
    refused: [(sign_up("{name}-outsider"), "/* except /join /login /logout /healthz")],
    leavers: [(spare.client, meg.new_request("DELETE", "/forecasters/{spare.id}", ""))],
  }
}

// There's one office, whose people share the roster.
test "each route refuses those who may not use it" with scenarios {
  set_time_limit(5m)
  access_test.run(with_server, set_up_customer, [:shared("/*")])
}

test "no sequence of requests breaks a rule" (seed: request_search.Seed) with scenarios {
  request_search.run(with_server, seed, set_up_customer)
}
