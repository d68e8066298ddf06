// Desks, forecasters and scores, as the manager sets them up and the office reads them.
import json
import server/scenarios { anonymous, wait }
import ../main { with_server }
import ../samples { example_scoring, example_tables }
import ./helpers {
  enroll_account, log_in, march, Office, roster_night, roster_shift, set_tables, sign_up,
  usual_habits, utc_tables, with_office,
}

with scenarios

// ## Desks

test "only the manager sets up a desk" {
  with_server(() => {
    (meg, desk) = (log_in("meg"), `{"handover_minutes":15}`)
    expect meg.put("/desks/taf", desk).int_at("handover_minutes") == 15
    expect meg.put("/desks/taf", `{"handover_minutes":-1}`).status() == 400
    expect sign_up("ann").put("/desks/taf", desk).status() == 403
    expect anonymous().put("/desks/taf", desk).status() == 401
  })
}

// ## Forecasters

test "an account sees nothing until it's enrolled, or after it's removed" {
  with_server(() => {
    (meg, ann) = (log_in("meg"), sign_up("ann"))
    expect ann.get("/forecasters").text_at("error") == "not_enrolled"
    expect ann.put("/me/habits", usual_habits).status() == 403
    expect meg.post("/forecasters", `{"name":"bo","desks":[]}`).text_at("error")
      == "unknown_account"
    expect meg.post("/forecasters", `{"name":"ann","desks":["x"]}`).text_at("error")
      == "unknown_desk"

    id = meg.post("/forecasters", `{"name":"ann","desks":[]}`).text_at("id")
    expect meg.post("/forecasters", `{"name":"ann","desks":[]}`).status() == 409
    expect ann.get("/forecasters").text_at("forecasters.0.id") == id
    expect ann.put("/me/habits", usual_habits).status() == 200

    expect meg.delete("/forecasters/{id}").status() == 204
    expect ann.get("/forecasters").status() == 403
    expect meg.get("/forecasters/{id}/habits").status() == 404
  })
}

test "a removed forecaster's habits can't be had back by repeating a request" {
  with_office(office => {
    ann = office.ann.client.with_header("idempotency-key", "once")
    expect ann.put("/me/habits", usual_habits).contains("bedtime")
    expect office.meg.delete("/forecasters/{office.ann.id}").status() == 204
    expect not ann.put("/me/habits", usual_habits).contains("bedtime")
  })
}

test "only a forecaster and the manager see their habits" {
  with_office(office => {
    path = "/forecasters/{office.ann.id}/habits"
    expect office.ann.client.get(path).body == usual_habits
    expect office.meg.get(path).body == usual_habits
    expect office.bo.client.get(path).status() == 403
  })
}

test "sleeping hours that can't be meant are refused" {
  with_office(office => {
    for bedtime in ["11:00", "07:00", "06:00", "25:00"] {
      habits = usual_habits.replace("23:00", bedtime)
      expect office.ann.client.put("/me/habits", habits).status() == 400
    }
  })
}

// ## Scoring

test "the manager's tables are checked, and every forecaster can read them" {
  with_office(office => {
    expect office.meg.put("/scoring", example_scoring).status() == 200
    for (good, bad) in [("Europe/London", "Europe/Lundy"), ("90, 80,", "90,"), ("80", "101")] {
      expect office.meg.put("/scoring", example_scoring.replace(good, bad)).status() == 400
    }

    expect office.ann.client.get("/scoring").body == json.encode(example_tables())
  })
}

// London's clocks go forward on the 28th, so this shift starts at 07:00 there.
test "a shift is scored by the hours of the tables' time zone" {
  with_office(office => {
    Office { meg, ann, .. } = office
    _ = roster_shift(meg, ann, "29T06:00", "29T14:00")
    for (tables, points) in [(utc_tables(), 2), (example_tables(), 0)] {
      set_tables(meg, tables)
      expect meg.get("/forecasters/{ann.id}/outlook").int_at("shifts.0.points.hour") == points
    }
  })
}

test "an outlook counts past shifts, and is private" {
  with_office(office => {
    Office { meg, ann, bo, .. } = office
    for day in 1..=3 { _ = roster_night(meg, ann, day) }
    wait(48h)
    path = "/forecasters/{ann.id}/outlook"
    shown = ann.client.get(path)
    expect shown.int_at("shifts.size") == 1 and shown.int_at("shifts.0.score") == 9
    expect shown.int_at("shifts.0.sleep_minutes") == 333
    expect shown.int_at("shifts.0.shortfall_before_minutes") == 294
    expect shown.int_at("shifts.0.shortfall_after_minutes") == 774
    expect shown.int_at("shifts.0.stretch_minutes") == 555
    expect shown.json_at("shifts.0.starts_recovered") == "false"
    expect shown.json_at("shifts.0.points") == `{"shortfall":6,"stretch":0,"hour":3}`
    expect meg.get("{path}?from={march("01T00:00")}").int_at("shifts.size") == 3
    expect bo.client.get(path).status() == 403
  })
}

test "the manager is alerted when a longer commute makes a roster too tiring" {
  with_office(office => {
    Office { meg, ann, .. } = office
    nights = [2, 3, 4].map(day => roster_night(meg, ann, day))
    expect meg.get("/alerts").int_at("alerts.size") == 0

    ann.set_commute(90)
    di = enroll_account(meg, sign_up("di"), desks: [])
    alerts = meg.get("/alerts")
    expect alerts.int_at("alerts.size") == 2
    expect alerts.contains(`"type":"too_tiring","shift":{"id":"` + nights[2])
    expect alerts.contains(`"type":"habits_missing","forecaster":"` + di.id)
  })
}

test "an alert has the score, and lasts until the shift is over" {
  with_office(office => {
    _ = roster_shift(office.meg, office.ann, "01T07:00", "01T22:00")
    expect office.meg.get("/alerts").int_at("alerts.0.score") == 11
    wait(13h)
    expect office.meg.get("/alerts").int_at("alerts.size") == 0
  })
}
