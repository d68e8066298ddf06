// The tests that try every route of the running server. Those on one subject are in scenes/, along
// with the helpers that they all share.
import server/access_test { Customer }
import server/request_search
import server/scenarios
import ./scenes/helpers {
  enroll_account, give, log_in, Office, open_office, qualify, restart_with_manager, retime,
  roster_night, sign_up, swap,
}

pub fn with_server(scene: fn()) {
  scenarios.run(main, settings: ["MANAGER_NAME=meg", "MANAGER_PASSWORD=meg password"], scene)
}

const office_routes: Str = "/* except /join /login /logout /healthz"

// The tests below find each route by themselves, and copy the requests that are made here.
fn set_up_customer(name: Str) -> Customer {
  Office { meg, ann: one, bo: other, cy: spare } = open_office(prefix: "{name}-")

  // The spare is qualified for nothing, since someone who holds a shift can't be removed.
  qualify(meg, spare, [])

  // One proposal is confirmed, one is declined, and one is left open.
  (mine, theirs) = (roster_night(meg, one, 2), roster_night(meg, other, 9))
  expect one.client.get("/shifts/{mine}/options").status() == 200
  expect one.assess([swap(mine, theirs)]).status() == 200
  expect one.agree(other.propose([swap(mine, theirs)]).text_at("id")).status() == 200
  offer = one.propose_seen([give(theirs, other)], one.edits_for([give(theirs, other)]))
  expect one.decline(offer.text_at("id")).status() == 200
  expect other.propose([give(mine, one), retime(mine, "end", "03T07:00")]).status() == 201
  expect spare.client.get("/forecasters/{spare.id}/habits").status() == 200
  for person in [one, spare] {
    expect person.go_away("20T00:00", "21T00:00").status() == 201
  }

  Customer {
    people: [one.client],
    staff: [meg],
    staff_only: [
      "PUT /desks/:code",
      "POST /roster",
      "PUT /scoring",
      "GET /alerts",
      "POST PUT DELETE /forecasters/* except /forecasters/:id/away",
    ],
    refused: [(sign_up("{name}-outsider"), office_routes)],
    leavers: [(spare.client, meg.new_request("DELETE", "/forecasters/{spare.id}", ""))],
  }
}

// There's one office, whose people share the roster.
test "each route refuses those who may not use it" with scenarios {
  set_time_limit(5m)
  access_test.run(with_server, set_up_customer, [:shared("/*")])
}

// Kim was the manager, and then Lee, who is also a forecaster.
fn with_former_managers(scene: fn()) {
  scenarios.run(main, autostart: false, () => {
    for name in ["kim", "lee"] { restart_with_manager(name) }
    lee = log_in("lee")
    _ = enroll_account(lee, lee, desks: [])
    restart_with_manager("meg")
    scene()
  })
}

fn set_up_former_managers(name: Str) -> Customer {
  var customer = set_up_customer(name)
  customer.people.push(log_in("lee"))
  customer.refused.push((log_in("kim"), office_routes))
  customer
}

test "each route refuses a former manager as it would anyone else" with scenarios {
  set_time_limit(5m)
  access_test.run(with_former_managers, set_up_former_managers, [:shared("/*")])
}

test "no sequence of requests breaks a rule" (seed: request_search.Seed) with scenarios {
  set_time_limit(5m)
  request_search.run(with_server, seed, set_up_customer)
}
