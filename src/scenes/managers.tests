// Replacing the manager.
import random
import server/scenarios { TestClient, anonymous, start }
import ./helpers {
  add, batch, enroll_account, give, log_in, Office, record_away, restart_with_manager, retime,
  roster_night, roster_shift, usual_habits, with_office,
}

with scenarios

// The statuses of four requests that would all work for the manager, and for nobody else but Ann.
fn Office.try_managing(self, client: TestClient, day: Int) -> List<Int> {
  replies = [
    client.get("/forecasters/{@ann.id}/habits"),
    client.get("/roster"),
    client.get("/alerts"),
    client.post("/roster", batch([add(@bo, "{day}T09:00", "{day}T17:00")])),
  ]

  replies.map(reply => Int(reply.status()))
}

test "a new manager replaces the old one for good, tokens included" {
  with_office(office => {
    _ = roster_shift(office.meg, office.ann, "11T09:00", "11T17:00")
    roster = office.meg.get("/roster").body
    restart_with_manager("max")
    new_manager = log_in("max")
    expect new_manager.get("/forecasters/{office.ann.id}/habits").body == usual_habits
    expect new_manager.get("/roster").body == roster

    for at, name in ["max", "meg", "ann", ""] {
      if at > 0 { restart_with_manager(name) }
      for meg in [office.meg, log_in("meg")] {
        expect office.try_managing(meg, 20 + at) == [403, 403, 403, 403]
      }

      expect office.try_managing(log_in("ann"), 20 + at) == [200, 200, 403, 403]
      expect office.try_managing(new_manager, 20 + at) == [200, 200, 200, 200]
    }
  })
}

test "a start whose password is refused or empty makes no new manager" {
  with_office(office => {
    for password in ["short", ""] {
      start(["MANAGER_NAME=max", "MANAGER_PASSWORD={password}"])
      expect office.meg.get("/alerts").status() == 200
      expect anonymous().post("/login", "name=max&password={password}", :form).status() == 401
    }
  })
}

test "a former manager who is enrolled remains a forecaster" {
  with_office(office => {
    meg = enroll_account(office.meg, office.meg)
    meg.set_habits(usual_habits)
    hers = roster_shift(office.meg, meg, "11T09:00", "11T17:00")
    restart_with_manager("max")

    expect meg.client.get("/roster?forecaster={meg.id}").text_at("shifts.0.id") == hers
    expect meg.client.get("/forecasters/{meg.id}/habits").body == usual_habits
    expect meg.propose([retime(hers, "end", "11T18:00")]).text_at("status") == "confirmed"
    expect office.try_managing(meg.client, 20) == [403, 200, 403, 403]
  })
}

test "whatever the starts, only the last manager whom one made has any of a manager's rights" {
  set_time_limit(2m)
  for seed in 0..8 {
    with_office(office => {
      Office { meg, ann, bo, .. } = office
      night = roster_night(meg, ann, 2)
      offer = ann.propose([give(night, bo)]).text_at("id")
      private: List<Text> = [
        "/alerts",
        "/forecasters/{ann.id}/habits",
        "/forecasters/{ann.id}/outlook",
        "/proposals/{offer}",
        "/shifts/{night}/options",
      ]

      // Each keeps the token that they first got. Cy has never been a manager.
      var rng = random.new(u64(seed)), manager = copy meg
      var accounts: List<TestClient> = [office.cy.client, meg]
      for _ in 0..6 {
        name = ["", "cy", "meg", "max", "kim", "lee"][rng.below(6)]
        if rng.below(2) == 0 { scenarios.power_loss() }
        restart_with_manager(name)
        if name != "" and not accounts.any(one => one.name == name) {
          manager = log_in(name)
          accounts.push(manager)
          if rng.below(2) == 0 { _ = enroll_account(manager, manager) }
        }

        for client in accounts {
          is_manager = client.name == manager.name
          for path in private { expect (client.get(path).status() == 200) == is_manager }

          // A former manager can't even have this repeated.
          repeater = client.with_header("idempotency-key", "once")
          expect (record_away(repeater, ann, "20T00:00", "21T00:00").status() == 201) == is_manager
        }
      }
    })
  }
}
