// Changing a shift that's about to start.
import server/scenarios { Reply, wait }
import ./helpers {
  batch, describe_problems, drop, enroll_account, give, is_refused_for, items_at, Office, retime,
  roster_shift, sign_up, with_office,
}

with scenarios

// Whether it's refused just because it's too late for this shift, which is given as JSON.
fn is_refused_as_too_late(reply: Reply, shift: Str) -> Bool {
  is_refused_for(reply, [too_late(shift)])
}

fn too_late(shift: Str) -> Text { `{"type":"too_late","shift":` + shift + "}" }

// It's 09:00, and Ann travels an hour. The scene is given the id of her shift, which Bo covers too.
fn with_shift_soon(start: Str, end: Str, scene: fn(Office, Text)) {
  with_office(office => {
    office.ann.set_commute(60)
    _ = roster_shift(office.meg, office.bo, "01T08:30", end)
    scene(office, roster_shift(office.meg, office.ann, start, end))
  })
}

test "once I'm due to have left, I can move my shift's end, and only the manager its start" {
  with_shift_soon("01T09:22", "01T17:22", (office, a) => {
    Office { meg, ann, .. } = office
    (was, later) = (meg.get("/roster").json_at("shifts.1"), retime(a, "start", "01T11:07"))
    for change in [later, drop(a)] {
      expect is_refused_as_too_late(ann.propose([change]), was)
      expect ann.assess([change]).json_at("problems") == "[{too_late(was)}]"
    }

    expect ann.propose([retime(a, "end", "01T16:22")]).text_at("status") == "confirmed"
    expect meg.post("/roster", batch([later])).status() == 200
  })
}

test "it's too late from the very minute that I'm due to leave" {
  for (start, is_in_time) in [("00", false), ("01", true), ("05", true)] {
    with_shift_soon("01T10:{start}", "01T18:{start}", (office, a) => {
      was = office.meg.get("/roster").json_at("shifts.1")
      reply = office.ann.propose([retime(a, "start", "01T11:50")])
      if is_in_time {
        expect reply.text_at("status") == "confirmed"
      } else {
        expect is_refused_as_too_late(reply, was)
      }
    })
  }
}

// Staying until 01:00 is too tiring for Ann, unless she starts later.
test "no later start is suggested once I'm due to have left" {
  for (commute, suggested) in [(21, 1), (22, 0)] {
    with_shift_soon("01T09:22", "01T17:22", (office, a) => {
      office.ann.set_commute(commute)
      refused = office.ann.propose([retime(a, "end", "02T01:00")])
      expect describe_problems(refused, "problems", []) == ["too_tiring on {a}"]
      expect refused.int_at("suggestions.size") == suggested
    })
  }
}

test "a shift doesn't go to someone who can't get there in time" {
  with_office(office => {
    Office { meg, ann, bo, cy } = office
    cy.set_commute(120)
    a = roster_shift(meg, ann, "01T10:30", "01T18:30")
    hers = meg.get("/roster").json_at("shifts.0")
    (as_bos, as_cys) = (hers.replace(ann.id, bo.id), hers.replace(ann.id, cy.id))
    offered = ann.client.get("/shifts/{a}/options")
    expect offered.int_at("options.size") == 1 and offered.text_at("options.0.name") == "bo"
    expect offered.int_at("ruled_out.size") == 1 and offered.text_at("ruled_out.0.name") == "cy"
    expect offered.json_at("ruled_out.0.problems") == "[{too_late(as_cys)}]"
    expect is_refused_as_too_late(ann.propose([give(a, cy)]), as_cys)

    offer = ann.propose([give(a, bo)])
    expect offer.status() == 201
    id = offer.text_at("id")
    bo.set_commute(120)
    expect is_refused_as_too_late(bo.agree(id), as_bos)
    expect bo.client.get("/proposals/{id}").text_at("status") == "pending"

    // Once Ann is due to have left too, the shift is shown as it was.
    wait(1h)
    expect is_refused_as_too_late(bo.agree(id), hers)
    expect meg.post("/roster", batch([give(a, cy)])).status() == 200
  })
}

test "once I'm due to have left, my shift has no options, and every colleague is ruled out" {
  with_office(office => {
    Office { meg, ann, .. } = office
    a = roster_shift(meg, ann, "01T09:20", "01T17:20")
    hers = meg.get("/roster").json_at("shifts.0")
    offered = ann.client.get("/shifts/{a}/options")
    expect offered.int_at("options.size") == 0 and offered.int_at("ruled_out.size") == 2
    for at, name in ["bo", "cy"] {
      expect offered.text_at("ruled_out.{at}.name") == name
      expect items_at(offered, "ruled_out.{at}.problems") == [too_late(hers)]
    }
  })
}

test "it isn't too late for someone until they've entered their habits" {
  with_office(office => {
    Office { meg, ann, .. } = office
    di = enroll_account(meg, sign_up("di"))
    gift = [give(roster_shift(meg, ann, "01T09:40", "01T17:40"), di)]
    assessed = ann.assess(gift)
    expect assessed.int_at("problems.size") == 1
    expect assessed.text_at("problems.0.type") == "habits_missing"

    di.set_commute(60)
    as_dis = meg.get("/roster").json_at("shifts.0").replace(ann.id, di.id)
    expect items_at(ann.assess(gift), "problems") == [too_late(as_dis)]
  })
}
