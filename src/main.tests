// These tests run the real server on a simulated network, disk and clock, which starts on Monday
// 2027-03-01 just after 09:00 UTC.
import server/access_test { Customer }
import server/request_search
import server/scenarios { TestClient, anonymous, as_user }

fn with_server(scene: fn()) {
  scenarios.run(main, settings: ["MANAGER_NAME=meg", "MANAGER_PASSWORD=meg password"], scene)
}

fn sign_up(name: Str) -> TestClient {
  as_user(name).with_login(anonymous().post("/join", "name={name}&password={name}+password", :form))
}

fn log_in(name: Str) -> TestClient {
  as_user(name)
    .with_login(anonymous().post("/login", "name={name}&password={name}+password", :form))
}

// ## Desks

test "only the manager sets up a desk" with scenarios {
  with_server(() => {
    (meg, desk) = (log_in("meg"), `{"handover_minutes":15}`)
    expect meg.put("/desks/taf", desk).int_at("handover_minutes") == 15
    expect meg.put("/desks/taf", `{"handover_minutes":-1}`).status() == 400
    expect sign_up("ann").put("/desks/taf", desk).status() == 403
    expect anonymous().put("/desks/taf", desk).status() == 401
  })
}

// ## Every route

// The next two tests find each route by themselves, and copy the requests that are made here.
fn set_up_customer(name: Str) -> Customer {
  meg = log_in("meg")
  forecaster = sign_up(name)
  expect meg.put("/desks/{name}", `{"handover_minutes":15}`).status() == 200
  Customer { people: [forecaster], staff: [meg], staff_only: ["PUT /desks/:code"] }
}

// There's one office, whose people share the roster.
test "each route refuses those who may not use it" with scenarios {
  set_time_limit(5m)
  access_test.run(with_server, set_up_customer, [:shared("/*")])
}

test "no sequence of requests breaks a rule" (seed: request_search.Seed) with scenarios {
  request_search.run(with_server, seed, set_up_customer)
}
