// These tests run the real server on a simulated network, disk and clock, which starts on Monday
// 2027-03-01 just after 09:00 UTC.
import json
import random { Rng }
import tasks
import server/access_test { Customer }
import server/request_search
import server/scenarios { Reply, TestClient, anonymous, set_disk_fault, wait }
import server/two_worlds
import ./samples { by_stretch_alone, example_scoring, example_tables }
import ./scoring { Tables }
import ./scenes/helpers {
  items_at, kill_and_restart, suggested_changes, time_on, enroll_account, qualify, set_desk,
  set_tables, utc_tables, Office, Person, add, batch, batch_with, describe_problems, drop, enroll,
  give, is_refused_as_away, is_refused_as_outdated, is_refused_for, leave_early, log_in, march,
  night_owl_habits, open_office, period, periods_in, record_away, restart_with_manager, retime,
  roster_night, roster_shift, sign_up, swap, two_day_shifts, uncovered, usual_habits, with_office,
}

pub fn with_server(scene: fn()) {
  scenarios.run(main, settings: ["MANAGER_NAME=meg", "MANAGER_PASSWORD=meg password"], scene)
}

// ## Desks

test "only the manager sets up a desk" with scenarios {
  with_server(() => {
    (meg, desk) = (log_in("meg"), `{"handover_minutes":15}`)
    expect meg.put("/desks/taf", desk).int_at("handover_minutes") == 15
    expect meg.put("/desks/taf", `{"handover_minutes":-1}`).status() == 400
    expect sign_up("ann").put("/desks/taf", desk).status() == 403
    expect anonymous().put("/desks/taf", desk).status() == 401
  })
}

// ## Forecasters

test "an account sees nothing until it's enrolled, or after it's removed" with scenarios {
  with_server(() => {
    (meg, ann) = (log_in("meg"), sign_up("ann"))
    expect ann.get("/forecasters").text_at("error") == "not_enrolled"
    expect ann.put("/me/habits", usual_habits).status() == 403
    expect meg.post("/forecasters", `{"name":"bo","desks":[]}`).text_at("error")
      == "unknown_account"
    expect meg.post("/forecasters", `{"name":"ann","desks":["x"]}`).text_at("error")
      == "unknown_desk"

    id = meg.post("/forecasters", `{"name":"ann","desks":[]}`).text_at("id")
    expect meg.post("/forecasters", `{"name":"ann","desks":[]}`).status() == 409
    expect ann.get("/forecasters").text_at("forecasters.0.id") == id
    expect ann.put("/me/habits", usual_habits).status() == 200

    expect meg.delete("/forecasters/{id}").status() == 204
    expect ann.get("/forecasters").status() == 403
    expect meg.get("/forecasters/{id}/habits").status() == 404
  })
}

test "a removed forecaster's habits can't be had back by repeating a request" with scenarios {
  with_office(office => {
    ann = office.ann.client.with_header("idempotency-key", "once")
    expect ann.put("/me/habits", usual_habits).contains("bedtime")
    expect office.meg.delete("/forecasters/{office.ann.id}").status() == 204
    expect not ann.put("/me/habits", usual_habits).contains("bedtime")
  })
}

test "only a forecaster and the manager see their habits" with scenarios {
  with_office(office => {
    path = "/forecasters/{office.ann.id}/habits"
    expect office.ann.client.get(path).body == usual_habits
    expect office.meg.get(path).body == usual_habits
    expect office.bo.client.get(path).status() == 403
  })
}

test "sleeping hours that can't be meant are refused" with scenarios {
  with_office(office => {
    for bedtime in ["11:00", "07:00", "06:00", "25:00"] {
      habits = usual_habits.replace("23:00", bedtime)
      expect office.ann.client.put("/me/habits", habits).status() == 400
    }
  })
}

// ## The roster

test "the manager's changes apply in order, and everyone in the office sees them" with scenarios {
  with_office(office => {
    Office { meg, ann, bo, cy } = office
    late = roster_shift(meg, bo, "02T14:00", "02T22:15")
    early = roster_shift(meg, ann, "02T06:00", "02T14:15")
    spare = roster_shift(meg, cy, "02T09:00", "02T12:00")
    changes = [swap(early, late), give(late, cy), retime(late, "end", "02T23:00"), drop(spare)]
    expect ann.client.post("/roster", batch(changes)).status() == 403
    expect meg.post("/roster", batch(changes)).int_at("edits.size") == 3

    listed = ann.client.get("/roster")
    expect listed.int_at("shifts.size") == 2
    expect listed.text_at("shifts.0.forecaster") == bo.id
    expect listed.text_at("shifts.1.forecaster") == cy.id
    expect listed.text_at("shifts.1.end") == march("02T23:00")
    expect ann.client.get("/roster?forecaster={cy.id}").text_at("shifts.0.id") == late
    expect ann.client.get("/roster?from={march("02T14:15")}").text_at("shifts.0.id") == late
    expect ann.client.get("/roster?desk=sigmet").int_at("shifts.size") == 0
  })
}

test "a batch with a senseless change saves nothing" with scenarios {
  with_office(office => {
    Office { meg, ann, .. } = office
    good = add(ann, "02T06:00", "02T14:00")
    senseless = [
      (add(ann, "03T14:00", "03T06:00"), "bad_length"),
      (add(ann, "03T06:00", "04T06:01"), "bad_length"),
      (good.replace("2027-", "2072-"), "too_far_ahead"),
      (add(ann, "02T06:00", "02T14:00", "sigmet"), "unknown_desk"),
      (good.replace(ann.id, "nobody"), "unknown_forecaster"),
      (drop("nothing"), "unknown_shift"),
    ]

    for (change, code) in senseless {
      expect meg.post("/roster", batch([good, change])).text_at("error") == code
    }

    expect meg.get("/roster").int_at("shifts.size") == 0
    id = roster_shift(meg, ann, "02T06:00", "02T14:00")
    expect meg.post("/roster", batch([give(id, ann)])).text_at("error") == "no_change"
  })
}

test "nobody is rostered without their qualification, or twice at once" with scenarios {
  with_office(office => {
    Office { meg, ann, bo, .. } = office
    id = roster_shift(meg, ann, "02T06:00", "03T06:00")
    twice = meg.post("/roster", batch([add(ann, "03T05:59", "03T14:00")]))
    expect twice.status() == 422 and twice.text_at("problems.0.type") == "double_booked"
    expect twice.text_at("problems.0.other.id") == id

    qualify(meg, bo, [])
    expect meg.post("/roster", batch([give(id, bo)])).text_at("problems.0.type") == "not_qualified"
  })
}

test "a qualification lasts until the forecaster's last shift is over" with scenarios {
  with_office(office => {
    Office { meg, ann, .. } = office
    id = roster_shift(meg, ann, "01T08:00", "01T10:00")
    expect meg.put("/forecasters/{ann.id}/desks", `{"desks":[]}`).text_at("problems.0.shift.id")
      == id
    expect meg.delete("/forecasters/{ann.id}").text_at("problems.0.shift.id") == id
    wait(1h)
    expect meg.delete("/forecasters/{ann.id}").status() == 204
  })
}

// ## Cover

test "a desk is covered only once the handover is over" with scenarios {
  with_office(office => {
    Office { meg, ann, bo, cy } = office
    _ = roster_shift(meg, ann, "01T06:00", "01T14:15")
    _ = roster_shift(meg, bo, "01T14:00", "01T22:00")
    _ = roster_shift(meg, cy, "01T22:00", "02T12:00")
    gaps = ann.client.get("/desks/taf/gaps?days=1")
    expect gaps.int_at("gaps.size") == 1
    expect gaps.text_at("gaps.0.from") == march("01T22:00")
    expect gaps.text_at("gaps.0.to") == march("01T22:15")
  })
}

test "not even the manager can take away a minute of cover" with scenarios {
  with_office(office => {
    Office { meg, ann, bo, .. } = office
    early = roster_shift(meg, ann, "02T06:00", "02T14:15")
    late = roster_shift(meg, bo, "02T14:00", "02T22:15")
    refused = meg.post("/roster", batch([retime(late, "start", "02T14:01")]))
    expect refused.json_at("problems")
      == `[{"type":"uncovered","desk":"taf","from":"2027-03-02T14:15:00Z","to":"2027-03-02T14:16:00Z"}]`
    expect meg.post("/roster", batch([drop(early)])).status() == 422
    expect meg.put("/desks/taf", `{"handover_minutes":16}`).status() == 422
    expect meg.get("/desks").int_at("desks.0.handover_minutes") == 15

    stays_on = [retime(late, "start", "02T15:00"), retime(early, "end", "02T15:15")]
    expect meg.post("/roster", batch(stays_on)).status() == 200
  })
}

test "cover that's past can be corrected, and another desk's is no substitute" with scenarios {
  with_office(office => {
    Office { meg, ann, bo, .. } = office
    set_desk(meg, "sigmet", handover_minutes: 0)
    qualify(meg, bo, ["sigmet"])
    _ = roster_shift(meg, bo, "01T06:00", "01T14:00", "sigmet")

    id = roster_shift(meg, ann, "01T06:00", "01T14:00")
    expect meg.post("/roster", batch([retime(id, "start", "01T08:00")])).status() == 200
    expect meg.post("/roster", batch([drop(id)])).text_at("problems.0.from") == march("01T09:00")
  })
}

test "minutes that two shifts both cover are one gap" with scenarios {
  with_office(office => {
    Office { meg, ann, cy, .. } = office
    (a, _) = two_day_shifts(office)
    cys = roster_shift(meg, cy, "11T09:10", "11T17:00")
    handovers = [uncovered("11T09:15", "11T09:30"), uncovered("13T09:15", "13T09:30")]
    expect is_refused_for(meg.put("/desks/taf", `{"handover_minutes":30}`), handovers)

    (both, gap) = ([drop(a), drop(cys)], uncovered("11T09:15", "11T17:00"))
    expect is_refused_for(meg.post("/roster", batch(both)), [gap])
    expect is_refused_for(ann.propose(both), [gap])
    expect ann.assess(both).json_at("problems") == "[{gap}]"
  })
}

test "gaps that touch are one, and the rest come in order of time" with scenarios {
  with_office(office => {
    Office { meg, cy, .. } = office
    (a, b) = two_day_shifts(office)
    cys = roster_shift(meg, cy, "11T16:45", "11T21:00")
    gaps = [uncovered("11T09:15", "11T21:00"), uncovered("13T09:15", "13T17:00")]
    expect is_refused_for(meg.post("/roster", batch([drop(cys), drop(a)])), gaps[..1])
    expect is_refused_for(meg.post("/roster", batch([drop(b), drop(cys), drop(a)])), gaps)
  })
}

test "taking away a forecaster or their desk is refused with the cover that it would cost"
    with scenarios {
  with_office(office => {
    Office { meg, ann, cy, .. } = office
    _ = two_day_shifts(office)
    _ = roster_shift(meg, cy, "11T12:00", "11T21:00")
    path = "/forecasters/{ann.id}"
    for refused in [meg.delete(path), meg.put("{path}/desks", `{"desks":[]}`)] {
      expect refused.text_at("problems.0.type") == "not_qualified"
      expect is_refused_for(refused, [
        refused.json_at("problems.0"),
        uncovered("11T09:15", "11T12:15"),
      ])
    }
  })
}

// A shift on the 11th, in quarter hours since midnight.
data Duty { id: Text, desk: Text, holder: Text, start: Int, end: Int }

fn quarter(count: Int) -> Text { time_on(11, 15 * count) }

// Goes through the day a quarter hour at a time. Each handover takes one, or two once it's
// `longer`.
fn plainly_lost(before: [Duty], after: [Duty], desk: Str, longer: Str) -> List<Text> {
  handover = if desk == longer { 2 } else { 1 }
  var gaps = List<Text>(), since: Int? = none
  for at in 0..96 {
    is_lost = before.any(one => one.desk == desk and one.start + 1 <= at < one.end)
      and not after.any(one => one.desk == desk and one.start + handover <= at < one.end)
    if is_lost and since is none { since = at }
    if not is_lost and since.take() is some(from) {
      gaps.push(uncovered(quarter(from), quarter(at), desk))
    }
  }

  gaps
}

// Ann, Bo and Cy each get three short shifts in one morning, on either of two desks.
fn crowded_morning(office: Office, edit rng: Rng) -> List<Duty> {
  Office { meg, ann, bo, cy } = office
  set_desk(meg, "sigmet")
  var duties = List<Duty>()
  for person in [ann, bo, cy] {
    qualify(meg, person, ["sigmet", "taf"])
    var end = 24
    for _ in 0..3 {
      (desk, start) = (if rng.below(3) == 0 { "sigmet" } else { "taf" }, end + rng.below(3))
      end = start + 1 + rng.below(6)
      id = roster_shift(meg, person, quarter(start), quarter(end), desk)
      duties.push(Duty { id, desk, holder: person.id, start, end })
    }
  }

  duties
}

test "whatever is refused, its gaps are the stretches of cover that each desk would lose"
    with scenarios {
  set_time_limit(2m)
  for seed in 0..90 {
    with_office(office => {
      Office { meg, ann, .. } = office
      var rng = random.new(u64(seed))
      before = crowded_morning(office, edit rng)

      // Ann's first shift is dropped, and each of the others is dropped, cut short or left alone.
      var changes: List<Text> = [drop(before[0].id)], edited = List<Duty>()
      for one in before[1..] {
        end = one.start + rng.below(one.end - one.start + 1)
        changes.push(
          if end == one.start { drop(one.id) } else { retime(one.id, "end", quarter(end)) }
        )
        edited.push(Duty { ..one, end })
      }

      rng.shuffle(edit changes)
      (reply, after, longer) = match seed % 6 {
        0 => (meg.post("/roster", batch(changes)), edited, "")
        1 => (ann.propose(changes), edited, "")
        2 => (ann.assess(changes), edited, "")
        3 => (meg.put("/desks/taf", `{"handover_minutes":30}`), copy before, "taf")
        4 => (meg.delete("/forecasters/{ann.id}"), before.filter(one => one.holder != ann.id), "")
        else => (
          meg.put("/forecasters/{ann.id}/desks", `{"desks":["sigmet"]}`),
          before.filter(one => one.holder != ann.id or one.desk == "sigmet"),
          "",
        )
      }

      problems: List<Text> = if reply.contains(`"problems"`) {
        items_at(reply, "problems")
      } else {
        []
      }

      for desk in ["sigmet", "taf"] {
        expect problems.filter(one => one.starts_with(`{"type":"uncovered","desk":"` + desk))
          == plainly_lost(before, after, desk, longer)
      }
    })
  }
}

// ## Scoring

test "the manager's tables are checked, and every forecaster can read them" with scenarios {
  with_office(office => {
    expect office.meg.put("/scoring", example_scoring).status() == 200
    for (good, bad) in [("Europe/London", "Europe/Lundy"), ("90, 80,", "90,"), ("80", "101")] {
      expect office.meg.put("/scoring", example_scoring.replace(good, bad)).status() == 400
    }

    expect office.ann.client.get("/scoring").body == json.encode(example_tables())
  })
}

// London's clocks go forward on the 28th, so this shift starts at 07:00 there.
test "a shift is scored by the hours of the tables' time zone" with scenarios {
  with_office(office => {
    Office { meg, ann, .. } = office
    _ = roster_shift(meg, ann, "29T06:00", "29T14:00")
    for (tables, points) in [(utc_tables(), 2), (example_tables(), 0)] {
      set_tables(meg, tables)
      expect meg.get("/forecasters/{ann.id}/outlook").int_at("shifts.0.points.hour") == points
    }
  })
}

test "an outlook counts past shifts, and is private" with scenarios {
  with_office(office => {
    Office { meg, ann, bo, .. } = office
    for day in 1..=3 { _ = roster_night(meg, ann, day) }
    wait(48h)
    path = "/forecasters/{ann.id}/outlook"
    shown = ann.client.get(path)
    expect shown.int_at("shifts.size") == 1 and shown.int_at("shifts.0.score") == 9
    expect shown.int_at("shifts.0.sleep_minutes") == 333
    expect shown.int_at("shifts.0.shortfall_before_minutes") == 294
    expect shown.int_at("shifts.0.shortfall_after_minutes") == 774
    expect shown.int_at("shifts.0.stretch_minutes") == 555
    expect shown.json_at("shifts.0.starts_recovered") == "false"
    expect shown.json_at("shifts.0.points") == `{"shortfall":6,"stretch":0,"hour":3}`
    expect meg.get("{path}?from={march("01T00:00")}").int_at("shifts.size") == 3
    expect bo.client.get(path).status() == 403
  })
}

test "the manager is alerted when a longer commute makes a roster too tiring" with scenarios {
  with_office(office => {
    Office { meg, ann, .. } = office
    nights = [2, 3, 4].map(day => roster_night(meg, ann, day))
    expect meg.get("/alerts").int_at("alerts.size") == 0

    ann.set_commute(90)
    di = enroll_account(meg, sign_up("di"), desks: [])
    alerts = meg.get("/alerts")
    expect alerts.int_at("alerts.size") == 2
    expect alerts.contains(`"type":"too_tiring","shift":{"id":"` + nights[2])
    expect alerts.contains(`"type":"habits_missing","forecaster":"` + di.id)
  })
}

test "an alert has the score, and lasts until the shift is over" with scenarios {
  with_office(office => {
    _ = roster_shift(office.meg, office.ann, "01T07:00", "01T22:00")
    expect office.meg.get("/alerts").int_at("alerts.0.score") == 11
    wait(13h)
    expect office.meg.get("/alerts").int_at("alerts.size") == 0
  })
}

// ## Assessments

// Ann works three nights from the 3rd, and one on the 20th. Bo works the night of the 2nd. Returns
// their swap of those two single nights, and the id of the last of Ann's three.
fn tiring_swap(office: Office) -> (Text, Text) {
  Office { meg, ann, bo, .. } = office
  nights = [3, 4, 5, 20].map(day => roster_night(meg, ann, day))
  (swap(nights[3], roster_night(meg, bo, 2)), nights[2])
}

test "an assessment names the shift that becomes too tiring, and shows only the asker's scores"
    with scenarios {
  with_office(office => {
    Office { meg, ann, bo, cy } = office
    (change, last_night) = tiring_swap(office)
    roster = meg.get("/roster").body
    for (client, shown, has_score) in [
      (ann.client, 4, true),
      (bo.client, 1, false),
      (meg, 5, true),
    ] {
      assessed = client.post("/assessments", batch([change]))
      expect assessed.json_at("acceptable") == "false" and assessed.int_at("problems.size") == 1
      expect assessed.text_at("problems.0.shift.id") == last_night
      expect assessed.int_at("outlook.size") == shown
      expect assessed.json_at("problems").contains(`"score":11`) == has_score
    }

    expect cy.assess([change]).text_at("error") == "not_a_party"
    expect meg.get("/roster").body == roster
  })
}

test "nothing is judged until the manager has set the tables" with scenarios {
  with_office(has_tables: false, office => {
    extra = add(office.ann, "02T09:00", "02T17:00")
    expect office.ann.assess([extra]).text_at("error") == "no_scoring"
  })
}

// ## Proposals

test "a swap waits for the other forecaster, and nobody can answer for them" with scenarios {
  with_office(office => {
    Office { meg, ann, bo, cy } = office
    change = swap(roster_night(meg, ann, 2), roster_night(meg, bo, 9))
    expect cy.propose([change]).status() == 403
    id = ann.propose([change]).text_at("id")
    expect ann.agree(id).text_at("status") == "pending"
    expect cy.agree(id).status() == 404 and cy.decline(id).status() == 404
    expect meg.post("/proposals/{id}/consent", "").status() == 403
    expect office.holders() == [ann.id, bo.id]

    expect bo.agree(id).text_at("status") == "confirmed"
    expect office.holders() == [bo.id, ann.id]
    expect ann.decline(id).text_at("error") == "closed"
  })
}

// The proofs are about the edits that are saved. This is about the ones that are shown.
test "a party is shown exactly what they're asked to agree to, and gets exactly that"
    with scenarios {
  with_office(office => {
    Office { meg, ann, bo, .. } = office
    night = roster_night(meg, ann, 2)
    was = meg.get("/roster").json_at("shifts.0")
    id = ann.propose([give(night, bo), retime(night, "end", "03T07:00")]).text_at("id")
    shown = bo.client.get("/proposals/{id}")
    expect shown.int_at("edits.size") == 1 and shown.json_at("edits.0.before") == was
    expect shown.json_at("edits.0.after") == was.replace(ann.id, bo.id).replace("06:15", "07:00")
    expect shown.int_at("consents.size") == 1 and shown.text_at("consents.0") == ann.id

    expect bo.agree(id).status() == 200
    expect meg.get("/roster").json_at("shifts.0") == shown.json_at("edits.0.after")
  })
}

test "no kind of change can be assessed or proposed by someone who isn't in it" with scenarios {
  with_office(office => {
    Office { meg, ann, bo, cy } = office
    (one, other) = (roster_night(meg, ann, 2), roster_night(meg, bo, 9))
    changes = [
      swap(one, other),
      give(one, bo),
      retime(one, "end", "03T07:00"),
      drop(one),
      leave_early(one, "03T02:00", bo),
      add(ann, "20T09:00", "20T17:00"),
    ]
    for change in changes {
      for path in ["/assessments", "/proposals"] {
        expect cy.client.post(path, batch([change])).text_at("error") == "not_a_party"
      }
    }
  })
}

test "an extra shift is confirmed at once, until it's too tiring" with scenarios {
  with_office(office => {
    nights = [2, 3, 4, 5].map(day => office.ann.propose([
      add(office.ann, "0{day}T22:00", "0{day + 1}T06:15"),
    ]))
    expect nights[..3].all(reply => reply.text_at("status") == "confirmed")
    expect nights[3].status() == 422 and nights[3].int_at("problems.0.score") == 11
    expect office.holders().size == 3
  })
}

test "a refusal comes with a suggestion that can be proposed as it is" with scenarios {
  with_office(office => {
    Office { meg, ann, bo, .. } = office
    (change, last_night) = tiring_swap(office)
    refused = ann.propose([change])
    expect refused.status() == 422 and refused.text_at("error") == "refused"
    expect refused.text_at("problems.0.shift.id") == last_night
    expect refused.text_at("suggestions.0.fixes.0.type") == "rest_day"
    expect refused.text_at("suggestions.0.fixes.0.covered_by") == bo.id
    expect ann.client.get("/proposals").int_at("proposals.size") == 0

    mended = ann.propose(suggested_changes(refused))
    expect bo.agree(mended.text_at("id")).text_at("status") == "confirmed"
    expect office.holders() == [ann.id, ann.id, ann.id, bo.id, bo.id]
    expect meg.get("/alerts").int_at("alerts.size") == 0
  })
}

test "a later start needs the consent of whoever stays on" with scenarios {
  with_office(office => {
    Office { meg, ann, bo, cy } = office
    _ = roster_shift(meg, cy, "02T23:45", "03T06:15")
    id = bo.propose([give(roster_shift(meg, bo, "03T06:00", "03T14:15"), ann)]).text_at("id")
    _ = roster_shift(meg, ann, "02T16:00", "03T00:00")
    refused = ann.agree(id)
    expect refused.text_at("suggestions.0.fixes.0.start") == march("03T07:00")

    mended = ann.propose(suggested_changes(refused)).text_at("id")
    expect bo.agree(mended).text_at("status") == "pending"
    expect cy.agree(mended).text_at("status") == "confirmed"
    expect meg.get("/roster").text_at("shifts.1.end") == march("03T07:15")
  })
}

test "a refused consent names an added shift as the proposal does" with scenarios {
  with_office(office => {
    Office { meg, ann, bo, .. } = office
    offer = ann.propose([add(ann, "20T09:00", "20T17:00"), add(bo, "05T22:00", "06T06:15")])
    for day in [2, 3, 4] { _ = roster_night(meg, bo, day) }
    refused = bo.agree(offer.text_at("id"))
    expect refused.json_at("problems.0.shift") == offer.json_at("edits.1.after")
    expect refused.json_at("suggestions.0.fixes.0.shift") == offer.json_at("edits.1.after")
  })
}

// Giving Cy her own shift changes nothing, so Bo is never shown it.
test "a refused consent suggests nothing that was hidden in the proposal" with scenarios {
  with_office(office => {
    Office { meg, ann, bo, cy } = office
    cys = roster_shift(meg, cy, "20T09:00", "20T17:00")
    id = ann.propose([give(roster_night(meg, ann, 5), bo), give(cys, cy)]).text_at("id")
    expect meg.post("/roster", batch([give(cys, bo)])).status() == 200
    for day in [2, 3, 4] { _ = roster_night(meg, bo, day) }
    refused = bo.agree(id)
    expect refused.text_at("problems.0.type") == "too_tiring"
    expect not refused.contains(cys)
  })
}

// With so few people and shifts, a change often does nothing, or does something only later.
fn Office.any_change(self, shifts: [Text], edit rng: Rng) -> Text {
  person = [@ann, @bo, @cy][rng.below(3)]
  (one, other, day) =
    (shifts[rng.below(shifts.size)], shifts[rng.below(shifts.size)], 20 + rng.below(5))
  match rng.below(5) {
    0 => add(person, "{day}T09:00", "{day}T17:00")
    1 => swap(one, other)
    else => give(one, person)
  }
}

test "whatever has happened since, a refused consent is about the edits that were shown"
    with scenarios {
  set_time_limit(2m)
  for seed in 0..30 {
    with_office(office => {
      Office { meg, ann, bo, cy } = office
      var rng = random.new(u64(seed))
      shifts = [roster_night(meg, bo, 9), roster_night(meg, cy, 16)]
      more = List.filled_by(1 + rng.below(2), _ => office.any_change(shifts, edit rng))
      offer = ann.propose([give(roster_night(meg, ann, 2), bo)] + more)
      if offer.status() != 201 { return }

      is_changed = meg.post("/roster", batch([office.any_change(shifts, edit rng)])).status() == 200
      set_tables(meg, Tables { ..utc_tables(), limit: 6 })
      id = offer.text_at("id")
      refused = bo.agree(id)
      is_outdated = bo.client.get("/proposals/{id}").json_at("outdated") == "true"
      expect refused.status() == if is_outdated { 409 } else { 422 }
      if not is_changed or refused.contains(`"suggestions"`) {
        expect refused.json_at("edits") == offer.json_at("edits")
      }
    })
  }
}

test "either party can call a swap off" with scenarios {
  with_office(office => {
    Office { meg, ann, bo, .. } = office
    night = roster_night(meg, ann, 2)
    for party in [ann, bo] {
      id = ann.propose([give(night, bo)]).text_at("id")
      expect party.decline(id).text_at("status") == "declined"
      expect bo.agree(id).text_at("error") == "closed"
    }
  })
}

test "consent is refused if things have changed since the proposal" with scenarios {
  with_office(office => {
    Office { meg, ann, bo, .. } = office
    night = roster_night(meg, ann, 2)
    id = ann.propose([give(night, bo)]).text_at("id")

    set_tables(meg, Tables { ..utc_tables(), limit: 6 })
    expect bo.agree(id).text_at("problems.0.type") == "too_tiring"
    set_tables(meg, utc_tables())
    wait(37h)
    expect bo.agree(id).text_at("problems.0.type") == "already_started"
    expect meg.post("/roster", batch([retime(night, "end", "03T07:00")])).status() == 200
    expect bo.agree(id).text_at("error") == "outdated"
    expect bo.client.get("/proposals/{id}").json_at("outdated") == "true"
    expect office.holders() == [ann.id]
  })
}

test "a forecaster who has been removed can't see, answer or gain from their proposal"
    with scenarios {
  with_office(office => {
    Office { meg, ann, bo, .. } = office
    id = bo.propose([give(roster_night(meg, ann, 2), bo)]).text_at("id")
    expect meg.delete("/forecasters/{bo.id}").status() == 204
    expect bo.client.get("/proposals/{id}").status() == 403 and bo.agree(id).status() == 403
    expect is_refused_as_outdated(ann.agree(id))
    expect office.holders() == [ann.id]
  })
}

test "a proposal is shown to its parties and the manager, newest first" with scenarios {
  with_office(office => {
    Office { meg, ann, bo, cy } = office
    offer = ann.propose([give(roster_night(meg, ann, 2), bo)]).text_at("id")
    extra = ann.propose([add(ann, "09T09:00", "09T17:00")]).text_at("id")
    for client in [ann.client, meg] {
      expect client.get("/proposals").text_at("proposals.0.id") == extra
      expect client.get("/proposals?status=pending").text_at("proposals.0.id") == offer
    }

    expect bo.client.get("/proposals").int_at("proposals.size") == 1
    expect bo.client.get("/proposals/{offer}").text_at("edits.0.after.forecaster") == bo.id
    expect cy.client.get("/proposals").int_at("proposals.size") == 0
    expect cy.client.get("/proposals/{offer}").status() == 404
  })
}

test "a forecaster makes at most 200 proposals in a day" with scenarios {
  with_office(office => {
    change = give(roster_night(office.meg, office.ann, 9), office.bo)
    for _ in 0..200 { expect office.ann.propose([change]).status() == 201 }
    expect office.ann.propose([change]).status() == 429
    expect office.bo.propose([change]).status() == 201
    second_page = office.meg.get("/proposals").text_at("next")
    expect office.meg.get("/proposals?cursor={second_page}").int_at("proposals.size") == 100
    wait(25h)
    expect office.ann.propose([change]).status() == 201
  })
}

// ## Outdated proposals

test "an offer stays outdated when its shift comes back, but can be made afresh" with scenarios {
  with_office(office => {
    Office { ann, bo, cy, .. } = office
    (a, _) = two_day_shifts(office)
    id = ann.propose([give(a, bo)]).text_at("id")
    expect cy.agree(ann.propose([give(a, cy)]).text_at("id")).text_at("status") == "confirmed"
    expect ann.agree(cy.propose([give(a, ann)]).text_at("id")).text_at("status") == "confirmed"
    kill_and_restart()

    shown = bo.client.get("/proposals/{id}")
    expect shown.text_at("status") == "pending" and shown.json_at("outdated") == "true"
    expect is_refused_as_outdated(bo.agree(id))
    expect office.holders() == [ann.id, bo.id]
    expect bo.agree(ann.propose([give(a, bo)]).text_at("id")).text_at("status") == "confirmed"
  })
}

test "the manager's changes outdate an offer for good, and it can still be declined"
    with scenarios {
  with_office(office => {
    Office { meg, ann, bo, cy } = office
    (a, _) = two_day_shifts(office)
    id = ann.propose([give(a, bo)]).text_at("id")
    for holder in [cy, ann] {
      expect meg.post("/roster", batch([give(a, holder)])).status() == 200
    }

    expect is_refused_as_outdated(bo.agree(id))

    declined = ann.decline(id)
    expect declined.status() == 200 and declined.text_at("status") == "declined"
    expect declined.json_at("outdated") == "false" and bo.agree(id).text_at("error") == "closed"
  })
}

test "removing a party outdates an offer, even if they're enrolled again" with scenarios {
  with_office(office => {
    Office { meg, ann, bo, cy } = office
    (a, _) = two_day_shifts(office)
    id = cy.propose([give(a, cy)]).text_at("id")
    expect meg.delete("/forecasters/{cy.id}").status() == 204
    expect ann.client.get("/proposals/{id}").json_at("outdated") == "true"

    _ = enroll_account(meg, cy.client)
    cy.set_habits(usual_habits)
    expect is_refused_as_outdated(ann.agree(id))
    expect office.holders() == [ann.id, bo.id]
    expect ann.agree(cy.propose([give(a, cy)]).text_at("id")).text_at("status") == "confirmed"
  })
}

test "an offer outlasts other shifts' changes, new habits and a batch that undoes itself"
    with scenarios {
  with_office(office => {
    Office { meg, ann, bo, cy } = office
    (a, b) = two_day_shifts(office)
    id = ann.propose([give(a, bo)]).text_at("id")
    changes = [give(a, cy), give(a, ann), retime(b, "end", "13T18:00")]
    expect meg.post("/roster", batch(changes)).status() == 200
    bo.set_commute(40)
    expect bo.client.get("/proposals/{id}").json_at("outdated") == "false"
    expect bo.agree(id).text_at("status") == "confirmed"
  })
}

test "a new proposal isn't outdated, even if it names someone who has left" with scenarios {
  with_office(office => {
    Office { meg, ann, cy, .. } = office
    worked = roster_shift(meg, cy, "01T00:00", "01T08:00")
    expect meg.delete("/forecasters/{cy.id}").status() == 204
    expect ann.propose([give(worked, ann)]).text_at("problems.0.type") == "already_started"
  })
}

// Makes a request that may change one of the shifts, or who is enrolled, or something else. Only Cy
// is ever removed, and she's left without habits if she's enrolled again.
fn Office.do_anything(self, shifts: [Text], edit rng: Rng) {
  (one, other) = (shifts[rng.below(shifts.size)], shifts[rng.below(shifts.size)])
  (person, taker) = ([@ann, @bo][rng.below(2)], [@ann, @bo][rng.below(2)])
  match rng.below(9) {
    0 => _ = @meg.post("/roster", batch([give(one, person), give(other, taker)]))
    1 => _ = @meg.post("/roster", batch([swap(one, other)]))
    2 => {
      offer = person.propose([give(one, taker)])
      if offer.status() == 201 { _ = taker.agree(offer.text_at("id")) }
    }
    3 => _ = @meg.delete("/forecasters/{@cy.id}")
    4 => _ = @meg.post("/forecasters", `{"name":"cy","desks":["taf"]}`)
    5 => _ = @meg.put("/forecasters/{@cy.id}/desks", `{"desks":[]}`)
    6 => person.set_commute(rng.below(60))
    7 => set_tables(@meg, example_tables())
    else => kill_and_restart()
  }
}

// The proofs are about what's saved. This only goes by what the office is shown after each step.
test "whatever happens, an offer is outdated from the first change to its shift or its parties"
    with scenarios {
  set_time_limit(2m)
  for seed in 0..20 {
    with_office(office => {
      Office { meg, ann, bo, cy } = office
      var rng = random.new(u64(seed)), is_shift_changed = false, is_cy_removed = false
      (a, b) = two_day_shifts(office)
      (to_bo, to_cy) =
        (ann.propose([give(a, bo)]).text_at("id"), ann.propose([give(a, cy)]).text_at("id"))
      for _ in 0..10 {
        office.do_anything([a, b], edit rng)
        if office.holders()[0] != ann.id { is_shift_changed = true }
        if not meg.get("/forecasters").contains(cy.id) { is_cy_removed = true }
        expect meg.get("/proposals/{to_bo}").json_at("outdated") == "{is_shift_changed}"
        expect meg.get("/proposals/{to_cy}").json_at("outdated")
          == "{is_shift_changed or is_cy_removed}"
      }

      expect bo.agree(to_bo).status() == if is_shift_changed { 409 } else { 200 }
    })
  }
}

// ## Proposing the edits that were seen

test "a proposer who sends what they saw isn't bound to a shift that has grown since"
    with scenarios {
  with_office(office => {
    Office { ann, bo, .. } = office
    (a, b) = two_day_shifts(office)
    seen = ann.edits_for([swap(a, b)])
    expect bo.propose([retime(b, "end", "13T21:00")]).text_at("status") == "confirmed"
    expect is_refused_as_outdated(ann.propose_seen([swap(a, b)], seen))
    expect ann.client.get("/proposals").int_at("proposals.size") == 0

    offer = ann.propose_seen([swap(a, b)], ann.edits_for([swap(a, b)]))
    expect offer.status() == 201 and offer.text_at("status") == "pending"
  })
}

test "the edits may be in any order, with any id for an added shift, but each has to be there once"
    with scenarios {
  with_office(office => {
    Office { ann, bo, .. } = office
    (a, b) = two_day_shifts(office)
    set_desk(office.meg, "sigmet")
    changes = [give(a, bo), add(ann, "15T09:00", "15T17:00")]
    [given, added] = ann.edits_for(changes) else panic("there are two changes")
    expect added.contains(`"id":"new-1"`)
    for same in [added, added.replace("new-1", a), added.replace("09:00:00Z", "10:00:00+01:00")] {
      offer = ann.propose_seen(changes, [same, given])
      expect offer.status() == 201 and offer.text_at("status") == "pending"
    }

    others: List<List<Text>> = [
      [given],
      [],
      [given, given],
      [given, added, added],
      [given.replace(a, b), added],
      [given.replace(`"after":{"id":"` + a, `"after":{"id":"` + b), added],
      ann.edits_for([changes[0], add(ann, "15T09:00", "15T17:00", "sigmet")]),
      [given, added.replace(ann.id, bo.id)],
      [given, added.replace("17:00", "17:01")],
    ]

    for other in others {
      expect is_refused_as_outdated(ann.propose_seen(changes, other))
    }
  })
}

test "malformed edits get 400, and an assessment takes none" with scenarios {
  with_office(office => {
    Office { ann, bo, .. } = office
    (a, _) = two_day_shifts(office)
    changes = [give(a, bo)]
    seen = "[" + ann.edits_for(changes)[0] + "]"
    malformed: List<Text> = [
      "null",
      "7",
      "[null]",
      `[{}]`,
      `[{"before":null,"after":null}]`,
      seen.replace(`"desk":"taf",`, ""),
      seen.replace("17:00:00Z", "teatime"),
      seen.replace(`"before"`, `"earlier"`),
    ]

    for edits in malformed {
      expect ann.client.post("/proposals", batch_with(changes, edits)).status() == 400
    }

    expect ann.client.post("/assessments", batch_with(changes, seen)).status() == 400
    expect ann.client.post("/proposals", batch_with(changes, seen)).status() == 201

    // In a change, a null is the same as leaving the field out.
    later = retime(a, "end", "11T18:00").replace(`"end"`, `"start":null,"end"`)
    expect ann.propose([later]).status() == 201
  })
}

test "the edits are compared after the 400s and 403s, and before the judge" with scenarios {
  with_office(office => {
    Office { ann, bo, cy, .. } = office
    (a, _) = two_day_shifts(office)
    expect ann.propose_seen([drop("nothing")], []).text_at("error") == "unknown_shift"
    expect ann.propose_seen([give(a, ann)], []).text_at("error") == "no_change"
    expect cy.propose_seen([give(a, bo)], []).text_at("error") == "not_a_party"
    expect sign_up("di").post("/proposals", batch_with([give(a, bo)], "[]")).status() == 403
    expect is_refused_as_outdated(ann.propose_seen([drop(a)], []))
    refused = ann.propose_seen([drop(a)], ann.edits_for([drop(a)]))
    expect refused.status() == 422 and refused.body == ann.propose([drop(a)]).body
  })
}

// The seed is fixed, so that the counts can show that both answers were reached.
test "whatever has happened since, a proposal is saved with the edits that were seen or not at all"
    with scenarios {
  set_time_limit(2m)
  with_office(office => {
    Office { meg, ann, bo, cy } = office
    var rng = random.new(1), saved = 0, outdated = 0
    shifts = [roster_night(meg, bo, 9), roster_night(meg, cy, 16)]
    night = roster_night(meg, ann, 2)
    for _ in 0..150 {
      var changes = List.filled_by(1 + rng.below(3), _ => office.any_change(shifts, edit rng))
      changes.push(if rng.below(4) == 0 { drop(night) } else { give(night, bo) })
      seen = ann.edits_for(changes)
      meanwhile = [
        give(shifts[rng.below(2)], [ann, bo, cy][rng.below(3)]),
        retime(shifts[0], "end", "10T06:{15 + rng.below(2)}"),
      ]

      _ = meg.post("/roster", batch([meanwhile[rng.below(2)]]))
      var shuffled = copy seen
      rng.shuffle(edit shuffled)
      newest = ann.client.get("/proposals").json_at("proposals")
      reply = ann.propose_seen(changes, shuffled)
      if ann.edits_for(changes).sorted() != seen.sorted() {
        expect is_refused_as_outdated(reply)
        expect ann.client.get("/proposals").json_at("proposals") == newest
        outdated += 1
      } else if reply.status() == 201 {
        expect reply.json_at("edits").replace(reply.text_at("id"), "new")
          == "[" + ann.edits_for(changes).join(",") + "]"
        saved += 1
      } else {
        expect reply.status() == 422 and reply.body == ann.propose(changes).body
      }
    }

    expect saved >= 25 and outdated >= 25
  })
}

// The second is refused, and a refusal is explained after its write is over.
test "a proposal that races a change to its shift is answered about the edits that were seen"
    with scenarios {
  with_office(office => {
    Office { ann, bo, cy, .. } = office
    (a, b) = two_day_shifts(office)
    (change, status) = each((swap(a, b), 201), (drop(b), 422))
    changes = [add(ann, "15T09:00", "15T17:00"), change]
    seen = ann.edits_for(changes)

    // With a pause, Ann's refusal waits for Cy's write to be saved, and Bo's is saved along with
    // it.
    pause = each(0ms, 5ms)
    set_disk_fault(:slow(50ms))
    replies = simulate(only: [], () => tasks.map_index(3, i => {
      wait(pause * i)
      match i {
        0 => cy.client.put("/me/habits", night_owl_habits)
        1 => ann.propose_seen(changes, seen)
        else => bo.propose([retime(b, "end", "13T21:00")])
      }
    }))

    expect replies[2].text_at("status") == "confirmed"
    expect replies[1].status() == status or is_refused_as_outdated(replies[1])
    expect not replies[1].contains("13T21:00")
  })
}

// ## Time away

test "the office sees the periods that aren't over, in order of start, even after a restart"
    with scenarios {
  with_office(office => {
    Office { meg, ann, bo, cy } = office
    later = ann.go_away("12T00:00", "13T00:00")
    expect later.status() == 201
    expect later.body
      == json.object()
        .put("id", later.text_at("id"))
        .put("forecaster", ann.id)
        .put("from", march("12T00:00"))
        .put("to", march("13T00:00"))
        .finish()

    overlapping = ann.go_away("11T00:00", "14T00:00").body
    begun = record_away(meg, bo, "01T00:00", "01T09:01").body
    over = bo.go_away("01T01:00", "01T09:00").body
    expect periods_in(cy.client.get("/away")) == [begun, overlapping, later.body]
    kill_and_restart()

    expect periods_in(meg.get("/away?from={march("01T08:59")}&forecaster={bo.id}")) == [begun, over]
    expect periods_in(meg.get("/away?from={march("13T00:00")}")) == [overlapping]
    expect sign_up("di").get("/away").status() == 403
  })
}

test "only a forecaster and the manager record or delete their time away" with scenarios {
  with_office(office => {
    Office { meg, ann, bo, .. } = office
    expect record_away(bo.client, ann, "11T00:00", "12T00:00").status() == 403
    expect record_away(meg, Person { ..ann, id: "nobody" }, "11T00:00", "12T00:00").status() == 404
    for (recorder, deleter) in [(ann.client, meg), (meg, ann.client)] {
      id = record_away(recorder, ann, "11T00:00", "12T00:00").text_at("id")
      expect bo.client.delete("/away/{id}").status() == 403
      expect deleter.delete("/away/{id}").status() == 204
      expect deleter.delete("/away/{id}").status() == 404
    }

    expect meg.get("/away").body == `{"away":[],"next":null}`
  })
}

test "a period lasts from a minute to 366 days, and starts within two years" with scenarios {
  with_office(office => {
    path = "/forecasters/{office.ann.id}/away"
    for (from, to, status) in [
      ("2027-03-11T00:00:00Z", "2027-03-11T00:00:00Z", 400),
      ("2027-03-11T00:01:00Z", "2027-03-11T00:00:00Z", 400),
      ("2027-03-11T00:00:00Z", "2027-03-11T00:01:00Z", 201),
      ("2027-03-11T00:00:00Z", "2027-03-11T00:01:30Z", 400),
      ("2026-03-01T00:00:00Z", "2027-03-02T00:00:00Z", 201),
      ("2026-03-01T00:00:00Z", "2027-03-02T00:01:00Z", 400),
      ("2026-03-01T00:00:00Z", "2027-03-03T00:00:00Z", 400),
      ("2029-03-01T09:00:00Z", "2030-03-01T00:00:00Z", 201),
      ("2029-03-01T09:01:00Z", "2030-03-01T00:00:00Z", 400),
      ("2000-01-01T00:00:00Z", "2000-01-02T00:00:00Z", 201),
    ] {
      expect office.ann.client.post(path, period(from, to)).status() == status
    }

    expect office.meg.get("/away?from={march("01T23:59")}").int_at("away.size") == 3
  })
}

test "a forecaster has at most 100 periods that aren't over" with scenarios {
  with_office(office => {
    Office { meg, ann, bo, .. } = office
    expect ann.go_away("01T00:00", "01T10:00").status() == 201
    for _ in 0..99 { expect ann.go_away("11T00:00", "12T00:00").status() == 201 }
    for client in [ann.client, meg] {
      refused = record_away(client, ann, "20T00:00", "21T00:00")
      expect refused.status() == 409 and refused.text_at("error") == "too_many_periods"
    }

    expect ann.go_away("01T00:00", "01T09:00").status() == 201
    expect bo.go_away("20T00:00", "21T00:00").status() == 201
    wait(1h)
    expect ann.go_away("20T00:00", "21T00:00").status() == 201
    expect ann.go_away("20T00:00", "21T00:00").status() == 409
  })
}

test "a forecaster has at most 2,000 periods in all, even if they're over" with scenarios {
  set_time_limit(2m)
  with_office(office => {
    Office { meg, ann, bo, .. } = office
    ids = List.filled_by(2_000, _ => bo.go_away("01T00:00", "01T01:00").text_at("id"))
    for client in [bo.client, meg] {
      for (from, to) in [("01T02:00", "01T03:00"), ("20T00:00", "21T00:00")] {
        refused = record_away(client, bo, from, to)
        expect refused.status() == 409 and refused.text_at("error") == "too_many_periods"
      }
    }

    expect ann.go_away("01T02:00", "01T03:00").status() == 201
    expect bo.client.delete("/away/{ids[0]}").status() == 204

    // He and the manager both ask for the last place.
    statuses = tasks.map_index(2, i => {
      record_away([bo.client, meg][i], bo, "20T00:00", "21T00:00").status()
    })

    expect statuses.sorted() == [201, 409]
  })
}

test "a long list of periods comes in pages" with scenarios {
  set_time_limit(2m)
  with_office(office => {
    ids = List.filled_by(501, _ => office.ann.go_away("01T00:00", "01T01:00").text_at("id"))
    path = "/away?from={march("01T00:00")}"
    first = office.bo.client.get(path)
    expect first.int_at("away.size") == 500 and first.text_at("away.499.id") == ids[499]
    second = office.bo.client.get("{path}&cursor={first.text_at("next")}")
    expect second.text_at("away.0.id") == ids[500] and second.json_at("next") == "null"
  })
}

test "removing a forecaster deletes their periods, and nobody else's" with scenarios {
  with_office(office => {
    Office { meg, ann, bo, .. } = office
    for (from, to) in [("01T00:00", "01T01:00"), ("30T00:00", "31T00:00")] {
      expect ann.go_away(from, to).status() == 201
    }

    his = bo.go_away("30T00:00", "31T00:00").body
    expect meg.delete("/forecasters/{ann.id}").status() == 204
    expect ann.go_away("30T00:00", "31T00:00").status() == 403
    _ = enroll_account(meg, ann.client)
    expect periods_in(meg.get("/away?from={march("01T00:00")}")) == [his]
  })
}

test "a period is refused for each shift that it overlaps, even one that's over" with scenarios {
  with_office(office => {
    Office { meg, ann, .. } = office
    (a, _) = two_day_shifts(office)
    worked = roster_shift(meg, ann, "01T00:00", "01T08:00")
    night = roster_night(meg, ann, 5)
    for client in [ann.client, meg] {
      refused = record_away(client, ann, "01T07:59", "11T09:01")
      expect is_refused_as_away(refused, [worked, night, a])
    }

    expect is_refused_as_away(ann.go_away("01T08:00", "11T09:00"), [night])
    expect meg.get("/away").int_at("away.size") == 0
    expect ann.go_away("06T06:15", "11T09:00").status() == 201
  })
}

test "no kind of change leaves someone a shift while they're away, whoever asks" with scenarios {
  with_office(office => {
    Office { meg, ann, bo, .. } = office
    (a, b) = two_day_shifts(office)
    id = bo.go_away("11T16:59", "13T09:00").text_at("id")
    changes = [
      give(a, bo),
      swap(a, b),
      retime(b, "start", "13T08:59"),
      add(bo, "12T09:00", "12T17:00"),
    ]
    for change in changes {
      for reply in [
        meg.post("/roster", batch([change])),
        bo.propose([change]),
        bo.assess([change]),
      ] {
        expect reply.int_at("problems.size") == 1 and reply.text_at("problems.0.type") == "away"
        expect reply.text_at("problems.0.shift.forecaster") == bo.id
      }
    }

    expect office.holders() == [ann.id, bo.id]
    expect meg.delete("/away/{id}").status() == 204
    expect meg.post("/roster", batch([give(a, bo)])).status() == 200
  })
}

test "for sleep, time away is ordinary free time" with scenarios {
  with_office(office => {
    Office { meg, ann, .. } = office
    for day in [2, 3, 5] { _ = roster_night(meg, ann, day) }
    path = "/forecasters/{ann.id}/outlook"
    scored = meg.get(path).body
    expect ann.go_away("04T06:15", "05T22:00").status() == 201
    expect meg.get(path).body == scored
  })
}

test "time away blocks a consent, but leaves the proposal open" with scenarios {
  with_office(office => {
    Office { meg, ann, .. } = office
    (a, _) = two_day_shifts(office)
    di = enroll(meg, "di")
    id = ann.propose([give(a, di)]).text_at("id")
    away = record_away(meg, di, "11T00:00", "12T00:00").text_at("id")
    kill_and_restart()

    shown = di.client.get("/proposals/{id}")
    expect shown.text_at("status") == "pending" and shown.json_at("outdated") == "false"
    expect is_refused_as_away(di.agree(id), [a])
    expect di.client.delete("/away/{away}").status() == 204
    expect di.agree(id).text_at("status") == "confirmed"
  })
}

test "a shift may touch time away, and has one problem however many periods it overlaps"
    with scenarios {
  with_office(office => {
    (meg, di) = (office.meg, enroll(office.meg, "di"))
    expect di.go_away("15T17:00", "16T00:00").status() == 201
    expect di.go_away("15T17:30", "17T00:00").status() == 201
    id = roster_shift(meg, di, "15T09:00", "15T17:00")
    expect is_refused_as_away(di.propose([retime(id, "end", "15T18:00")]), [id])
  })
}

test "a rest day passes over colleagues who are away, until there's nobody left" with scenarios {
  with_office(office => {
    Office { meg, ann, bo, cy } = office
    di = enroll(meg, "di")
    _ = enroll(meg, "ed", desks: [])
    nights = [22, 23, 24].map(day => roster_night(meg, ann, day))
    for person in [bo, cy] {
      expect person.go_away("21T00:00", "26T00:00").status() == 201
    }

    extra = [add(ann, "21T22:00", "22T06:15")]
    assessed = ann.assess(extra)
    expect describe_problems(assessed, "problems", []) == ["too_tiring on {nights[2]}"]
    expect assessed.int_at("problems.0.score") == 11 and assessed.int_at("suggestions.size") == 2
    expect assessed.text_at("suggestions.0.fixes.0.shift.id") == "new-0"
    expect assessed.text_at("suggestions.0.fixes.0.start") == march("22T01:45")
    expect assessed.text_at("suggestions.1.fixes.0.date") == "2027-03-24"
    expect assessed.text_at("suggestions.1.fixes.0.covered_by") == di.id

    expect di.go_away("21T00:00", "26T00:00").status() == 201
    expect ann.assess(extra).json_at("suggestions") == "[{assessed.json_at("suggestions.0")}]"
  })
}

// ## Who can take a shift

// The office with a second desk, and two more people. Di is qualified for "taf", and Ed for
// "sigmet" alone. Each of `a`, `b`, `c` and `e` is the id of the shift that's held by the person
// with that initial.
data Week { office: Office, di: Person, a: Text, b: Text, c: Text, e: Text }

fn with_week(scene: fn(Week)) {
  with_office(office => {
    meg = office.meg
    (a, b) = two_day_shifts(office)
    set_desk(meg, "sigmet")
    (di, ed) = (enroll(meg, "di"), enroll(meg, "ed", ["sigmet"]))
    e = roster_shift(meg, ed, "12T09:00", "12T17:00", "sigmet")
    scene(Week { office, di, a, b, c: roster_night(meg, office.cy, 10), e })
  })
}

fn Week.letters(self) -> List<(Text, Text)> { [(@a, "A"), (@b, "B"), (@c, "C"), (@e, "E")] }

fn Week.ask(self, query: Str = "") -> Reply {
  @office.ann.client.get("/shifts/{@a}/options{query}")
}

// Each of the options that Ann is given for A, in a few words.
fn Week.options(self, query: Str = "") -> List<Text> {
  reply = @ask(query)
  List.filled_by(reply.int_at("options.size"), i => {
    if reply.text_at("options.{i}.type") == "give" {
      return "give to {reply.text_at("options.{i}.name")}"
    }

    other = reply.text_at("options.{i}.changes.0.other")
    "swap with {@letters().first_where(letter => letter.0 == other)?.1 else other}"
  })
}

fn Week.ruled_out(self) -> List<Text> {
  reply = @ask()
  List.filled_by(reply.int_at("ruled_out.size"), i => {
    problems = describe_problems(reply, "ruled_out.{i}.problems", @letters())
    "{reply.text_at("ruled_out.{i}.name")}: {problems.join(", ")}"
  })
}

const every_option: List<Text> = ["give to di", "give to bo", "swap with C", "swap with B"]

test "a shift's options come in order, and can be proposed as they are" with scenarios {
  with_week(week => {
    Office { meg, ann, cy, .. } = week.office
    Week { a, .. } = week
    expect week.options() == every_option
    expect week.ruled_out()
      == ["cy: too_tiring on A", "ed: not_qualified on A, {uncovered("11T09:15", "11T17:00")}"]

    (hers, megs) = (week.ask(), meg.get("/shifts/{a}/options"))
    expect not hers.contains("score") and megs.int_at("ruled_out.0.problems.0.score") == 17
    expect megs.body.replace(`"score":17,`, "") == hers.body
    expect hers.text_at("ruled_out.0.forecaster") == cy.id
    expect hers.text_at("options.2.forecaster") == cy.id and hers.text_at("options.2.name") == "cy"
    expect meg.get("/proposals").int_at("proposals.size") == 0

    offer = ann.propose_seen(items_at(hers, "options.2.changes"), items_at(hers, "options.2.edits"))
    expect offer.status() == 201
    expect cy.agree(offer.text_at("id")).text_at("status") == "confirmed"
  })
}

test "the window is 1 to 14 days either way, with its ends, and 7 by default" with scenarios {
  with_week(week => {
    Office { meg, bo, .. } = week.office
    expect week.options("?days=2") == every_option
    expect week.options("?days=1") == ["give to bo", "give to di", "swap with C"]
    for days in ["0", "15", "-1", "1.5", "week", ""] {
      expect week.ask("?days={days}").status() == 400
    }

    inside = roster_shift(meg, bo, "04T09:00", "04T17:00")
    outside = roster_shift(meg, bo, "18T09:01", "18T17:00")
    expect week.options() == every_option + ["swap with {inside}"]
    expect week.options("?days=14") == every_option + ["swap with {inside}", "swap with {outside}"]
  })
}

test "only the holder and the manager get options, and only before the shift starts"
    with scenarios {
  with_week(week => {
    Office { meg, bo, .. } = week.office
    Week { di, a, .. } = week
    expect bo.client.get("/shifts/{a}/options").status() == 403
    expect bo.client.get("/shifts/nothing/options").status() == 404

    yesterday = add(di, "01T09:00", "01T17:00").replace("03-01", "02-28")
    worked = meg.post("/roster", batch([yesterday])).text_at("edits.0.after.id")
    for id in [worked, roster_shift(meg, di, "01T09:00", "01T17:00")] {
      refused = di.client.get("/shifts/{id}/options")
      expect refused.status() == 422 and refused.text_at("error") == "already_started"
      expect describe_problems(refused, "problems", []) == ["already_started on {id}"]
    }
  })
}

test "there are no options until the manager has set the tables" with scenarios {
  with_office(has_tables: false, office => {
    Office { meg, ann, .. } = office
    refused = ann.client.get("/shifts/{roster_night(meg, ann, 2)}/options")
    expect refused.status() == 409 and refused.text_at("error") == "no_scoring"
  })
}

test "a colleague who is away for a minute of the shift is ruled out" with scenarios {
  with_week(week => {
    Office { meg, .. } = week.office
    Week { di, a, .. } = week
    others = week.ruled_out()
    away = di.go_away("11T16:59", "12T00:00")
    expect away.status() == 201
    expect week.options() == ["give to bo", "swap with C", "swap with B"]
    expect week.ruled_out() == [others[0], "di: away on A", others[1]]
    expect is_refused_as_away(meg.post("/roster", batch([give(a, di)])), [a])

    expect meg.delete("/away/{away.text_at("id")}").status() == 204
    expect record_away(meg, di, "11T17:00", "12T00:00").status() == 201
    expect week.options() == every_option
  })
}

test "a day off is had by handing its shift on first" with scenarios {
  with_week(week => {
    Office { ann, bo, .. } = week.office
    Week { di, a, .. } = week
    expect is_refused_as_away(ann.go_away("11T00:00", "12T00:00"), [a])
    expect ann.client.get("/away").int_at("away.size") == 0
    other_day = ann.go_away("13T00:00", "14T00:00")
    expect week.options() == ["give to di", "give to bo", "swap with C"]

    expect di.agree(ann.propose([give(a, di)]).text_at("id")).text_at("status") == "confirmed"
    day_off = ann.go_away("11T00:00", "12T00:00")
    expect day_off.status() == 201
    expect periods_in(bo.client.get("/away")) == [day_off.body, other_day.body]
  })
}

// ## Leaving early

// Ann works from 09:00 to 17:00 on the 11th, and the scene is given that shift's id. Cy works the
// night before.
fn with_day_to_leave(handover_minutes: Int, scene: fn(Office, Text)) {
  with_office(handover_minutes, office => {
    Office { meg, ann, cy, .. } = office
    _ = roster_shift(meg, cy, "10T22:00", "11T06:00")
    scene(office, roster_shift(meg, ann, "11T09:00", "11T17:00"))
  })
}

// The shift at this path of the reply, in a few words.
fn Office.describe_shift(self, reply: Reply, path: Str) -> Text {
  holder = reply.text_at("{path}.forecaster")
  names = [(@ann.id, "ann"), (@bo.id, "bo"), (@cy.id, "cy")]
  (start, end) = (reply.text_at("{path}.start"), reply.text_at("{path}.end"))
  "{names.first_where(name => name.0 == holder)?.1 else holder} {start[11..16]}-{end[11..16]}"
}

// The shifts that come after Cy's night.
fn Office.day_shifts(self) -> List<Text> {
  listed = @meg.get("/roster?from={march("11T06:00")}")
  List.filled_by(listed.int_at("shifts.size"), i => @describe_shift(listed, "shifts.{i}"))
}

test "leaving early comes to two edits, and frees the rest of the shift" with scenarios {
  with_day_to_leave(0, (office, a) => {
    Office { ann, bo, .. } = office
    changes = [leave_early(a, "11T14:00", bo)]
    assessed = ann.assess(changes)
    expect assessed.json_at("acceptable") == "true" and assessed.int_at("edits.size") == 2
    expect assessed.json_at("parties") == json.encode([ann.id, bo.id])
    expect assessed.text_at("edits.0.after.id") == a
    expect office.describe_shift(assessed, "edits.0.after") == "ann 09:00-14:00"
    expect assessed.json_at("edits.1.before") == "null"
    expect office.describe_shift(assessed, "edits.1.after") == "bo 14:00-17:00"

    offer = ann.propose_seen(changes, ann.edits_for(changes))
    expect offer.status() == 201
    expect bo.agree(offer.text_at("id")).text_at("status") == "confirmed"
    kill_and_restart()

    expect office.day_shifts() == ["ann 09:00-14:00", "bo 14:00-17:00"]
    expect ann.go_away("11T14:00", "11T17:00").status() == 201
  })
}

test "the colleague may propose to take over, but nobody else may" with scenarios {
  with_day_to_leave(0, (office, a) => {
    Office { ann, bo, cy, .. } = office
    change = leave_early(a, "11T14:00", bo)
    offer = bo.propose([change])
    expect offer.status() == 201 and cy.propose([change]).status() == 403
    expect office.day_shifts() == ["ann 09:00-17:00"]
    expect ann.agree(offer.text_at("id")).text_at("status") == "confirmed"
    expect office.day_shifts() == ["ann 09:00-14:00", "bo 14:00-17:00"]
  })
}

test "a shift is left to someone else, at least 15 minutes from either end" with scenarios {
  with_day_to_leave(0, (office, a) => {
    Office { ann, bo, .. } = office
    for at in ["11T09:15", "11T16:45"] {
      assessed = ann.assess([leave_early(a, at, bo)])
      expect assessed.json_at("acceptable") == "true"
    }

    good = leave_early(a, "11T14:00", bo)
    for (change, code) in [
      (leave_early(a, "11T09:14", bo), "bad_length"),
      (leave_early(a, "11T16:46", bo), "bad_length"),
      (leave_early(a, "11T17:00", bo), "bad_length"),
      (good.replace(bo.id, ann.id), "same_forecaster"),
      (good.replace(a, "nothing"), "unknown_shift"),
      (good.replace(bo.id, "nobody"), "unknown_forecaster"),
    ] {
      refused = ann.assess([change])
      expect refused.status() == 400 and refused.text_at("error") == code
    }

    expect ann.propose([good.replace("14:00:00", "14:00:30")]).status() == 400
  })
}

test "a colleague who would be too tired to take over gets suggestions that work" with scenarios {
  with_day_to_leave(0, (office, a) => {
    Office { meg, ann, cy, .. } = office
    change = leave_early(a, "11T12:00", cy)
    refused = ann.propose([change])
    expect refused.status() == 422 and not refused.json_at("problems").contains("score")
    expect describe_problems(refused, "problems", []) == ["too_tiring on new-0"]
    expect office.describe_shift(refused, "problems.0.shift") == "cy 12:00-17:00"
    expect meg.post("/assessments", batch([change])).int_at("problems.0.score") == 16

    mended = List.filled_by(refused.int_at("suggestions.size"), i => suggested_changes(refused, i))
    for changes in mended { expect ann.assess(changes).json_at("acceptable") == "true" }
    expect ann.assess([leave_early(a, "11T13:00", cy)]).json_at("acceptable") == "true"

    expect refused.text_at("suggestions.0.fixes.0.start") == march("11T13:00")
    expect refused.text_at("suggestions.0.fixes.0.covered_by") == ann.id
    expect cy.agree(ann.propose(mended[0]).text_at("id")).status() == 200
    expect office.day_shifts() == ["ann 09:00-13:00", "cy 13:00-17:00"]
  })
}

test "whoever stays on for a later start may hold a shift that the same list adds" with scenarios {
  with_day_to_leave(0, (office, a) => {
    Office { ann, bo, cy, .. } = office
    changes = each<List<Text>>(
      [leave_early(a, "11T12:00", cy), leave_early(a, "11T10:00", bo)],
      [
        retime(a, "end", "11T10:00"),
        add(cy, "11T12:00", "11T17:00"),
        add(bo, "11T10:00", "11T12:00"),
      ],
    )

    refused = ann.propose(changes)
    expect refused.status() == 422 and refused.int_at("problems.size") == 1
    expect refused.text_at("problems.0.type") == "too_tiring"
    expect office.describe_shift(refused, "problems.0.shift") == "cy 12:00-17:00"
    expect refused.text_at("suggestions.0.fixes.0.type") == "later_start"
    expect refused.text_at("suggestions.0.fixes.0.start") == march("11T13:00")
    expect refused.text_at("suggestions.0.fixes.0.covered_by") == bo.id

    id = ann.propose(suggested_changes(refused)).text_at("id")
    expect bo.agree(id).status() == 200 and cy.agree(id).text_at("status") == "confirmed"
    expect office.day_shifts() == ["ann 09:00-10:00", "bo 10:00-13:00", "cy 13:00-17:00"]
  })
}

test "a colleague who is away for part of the rest can't be left it, whoever asks" with scenarios {
  with_day_to_leave(0, (office, a) => {
    Office { meg, ann, bo, .. } = office
    expect bo.go_away("11T16:00", "11T18:00").status() == 201
    change = leave_early(a, "11T14:00", bo)
    for refused in [ann.propose([change]), meg.post("/roster", batch([change]))] {
      expect refused.status() == 422 and refused.int_at("problems.size") == 1
      expect refused.text_at("problems.0.type") == "away"
      expect office.describe_shift(refused, "problems.0.shift") == "bo 14:00-17:00"
    }

    expect office.day_shifts() == ["ann 09:00-17:00"]
  })
}

test "leaving early sees the shift as earlier changes left it" with scenarios {
  with_day_to_leave(0, (office, a) => {
    Office { ann, bo, cy, .. } = office
    (to_cy, to_bo) = (leave_early(a, "11T14:00", cy), leave_early(a, "11T11:00", bo))
    expect ann.propose([to_bo, to_cy]).status() == 400
    expect ann.propose([give(a, bo), to_bo]).text_at("error") == "same_forecaster"

    id = ann.propose([to_cy, to_bo]).text_at("id")
    expect bo.agree(id).text_at("status") == "pending"
    expect cy.agree(id).text_at("status") == "confirmed"
    expect office.day_shifts() == ["ann 09:00-11:00", "bo 11:00-14:00", "cy 14:00-17:00"]
  })
}

test "only the manager lets someone leave a shift that has started" with scenarios {
  with_day_to_leave(0, (office, _) => {
    Office { meg, ann, bo, .. } = office
    begun = roster_shift(meg, ann, "01T07:00", "01T15:00")
    change = leave_early(begun, "01T11:00", bo)
    refused = ann.propose([change])
    expect refused.status() == 422
    expect describe_problems(refused, "problems", []) == ["already_started on {begun}"]

    expect meg.post("/roster", batch([change])).status() == 200
    listed = meg.get("/roster")
    expect office.describe_shift(listed, "shifts.0") == "ann 07:00-11:00"
    expect office.describe_shift(listed, "shifts.1") == "bo 11:00-15:00"
  })
}

test "the colleague comes in for the handover, but not before the shift starts" with scenarios {
  for (at, his) in [
    ("14:00", "13:30"),
    ("16:45", "16:15"),
    ("09:31", "09:01"),
    ("09:15", "09:00"),
  ] {
    with_day_to_leave(30, (office, a) => {
      Office { ann, bo, .. } = office
      expect ann.propose([leave_early(a, "11T16:46", bo)]).status() == 400

      id = ann.propose([leave_early(a, "11T{at}", bo)]).text_at("id")
      expect bo.agree(id).text_at("status") == "confirmed"
      expect office.day_shifts() == ["ann 09:00-{at}", "bo {his}-17:00"]
      expect ann.go_away("11T{at}", "11T17:00").status() == 201
    })
  }
}

test "the colleague has to be free for the handover too" with scenarios {
  with_day_to_leave(30, (office, a) => {
    Office { meg, ann, bo, .. } = office
    _ = roster_shift(meg, bo, "11T10:00", "11T14:00")
    expect describe_problems(ann.propose([leave_early(a, "11T14:29", bo)]), "problems", [])
      == ["double_booked on new-0"]
    expect ann.propose([leave_early(a, "11T14:30", bo)]).status() == 201
  })
}

test "a pending offer keeps its times when the handover changes" with scenarios {
  with_office(office => {
    Office { meg, ann, bo, cy } = office

    // Cy is on duty already, and stays long enough for the handover to be lengthened.
    _ = roster_shift(meg, cy, "01T08:00", "01T10:30")
    changes = [leave_early(roster_shift(meg, ann, "01T10:00", "01T17:00"), "01T14:00", bo)]
    (seen, id) = (ann.edits_for(changes), ann.propose(changes).text_at("id"))
    set_desk(meg, "taf", handover_minutes: 30)
    expect is_refused_as_outdated(ann.propose_seen(changes, seen))
    expect is_refused_for(bo.agree(id), [uncovered("01T14:00", "01T14:15")])

    set_desk(meg, "taf", handover_minutes: 0)
    expect bo.agree(id).text_at("status") == "confirmed"
    expect office.describe_shift(meg.get("/roster"), "shifts.2") == "bo 13:45-17:00"
  })
}

// Bo relieves Ann at 17:00 on the 11th, after a 15-minute handover, and stays until `end`. The
// scene is given the ids of her shift and his.
fn with_relief(end: Str, scene: fn(Office, Text, Text)) {
  with_day_to_leave(15, (office, a) => {
    scene(office, a, roster_shift(office.meg, office.bo, "11T16:45", end))
  })
}

test "my relief comes in early to finish my shift, whoever asks" with scenarios {
  with_relief("11T22:00", (office, a, b) => {
    Office { meg, ann, bo, .. } = office
    changes = [leave_early(a, "11T15:00", bo)]
    assessed = ann.assess(changes)
    expect assessed.json_at("acceptable") == "true" and assessed.int_at("edits.size") == 2
    expect ann.edits_for(changes)
      == ann.edits_for([retime(a, "end", "11T15:00"), retime(b, "start", "11T14:45")])

    if each(true, false) {
      expect bo.agree(ann.propose(changes).text_at("id")).text_at("status") == "confirmed"
    } else {
      expect meg.post("/roster", batch(changes)).status() == 200
    }

    expect office.day_shifts() == ["ann 09:00-15:00", "bo 14:45-22:00"]
    expect meg.get("/roster?forecaster={bo.id}").text_at("shifts.0.id") == b
    gaps = meg.get("/desks/taf/gaps")
    expect gaps.text_at("gaps.1.to") == march("11T09:15")
    expect gaps.text_at("gaps.2.from") == march("11T22:00")
  })
}

test "my relief can't come in while he's away" with scenarios {
  with_relief("11T22:00", (office, a, b) => {
    expect office.bo.go_away("11T14:00", "11T14:50").status() == 201
    expect is_refused_as_away(office.ann.propose([leave_early(a, "11T15:00", office.bo)]), [b])
  })
}

test "a relief who would be too tired is offered a later start, while I stay on" with scenarios {
  with_relief("12T02:00", (office, a, b) => {
    Office { ann, bo, .. } = office
    refused = ann.propose([leave_early(a, "11T10:00", bo)])
    expect refused.status() == 422
    expect describe_problems(refused, "problems", []) == ["too_tiring on {b}"]
    expect refused.text_at("suggestions.0.fixes.0.type") == "later_start"

    expect bo.agree(ann.propose(suggested_changes(refused)).text_at("id")).status() == 200
    expect office.day_shifts() == ["ann 09:00-12:30", "bo 12:15-02:00"]
  })
}

test "a colleague who starts as I end is no relief, and gets a new shift" with scenarios {
  with_day_to_leave(0, (office, a) => {
    Office { meg, ann, bo, .. } = office
    _ = roster_shift(meg, bo, "11T17:00", "11T22:00")
    expect bo.agree(ann.propose([leave_early(a, "11T15:00", bo)]).text_at("id")).status() == 200
    expect office.day_shifts() == ["ann 09:00-15:00", "bo 15:00-17:00", "bo 17:00-22:00"]
  })
}

test "a colleague who is due on another desk is no relief either" with scenarios {
  with_day_to_leave(15, (office, a) => {
    Office { meg, ann, bo, .. } = office
    set_desk(meg, "sigmet")
    qualify(meg, bo, ["sigmet", "taf"])
    _ = roster_shift(meg, bo, "11T16:45", "11T22:00", "sigmet")
    expect describe_problems(ann.propose([leave_early(a, "11T15:00", bo)]), "problems", [])
      == ["double_booked on new-0"]
  })
}

// ## Short notice

// Whether it's refused just because it's too late for this shift, which is given as JSON.
fn is_refused_as_too_late(reply: Reply, shift: Str) -> Bool {
  is_refused_for(reply, [too_late(shift)])
}

fn too_late(shift: Str) -> Text { `{"type":"too_late","shift":` + shift + "}" }

// It's 09:00, and Ann travels an hour. The scene is given the id of her shift, which Bo covers too.
fn with_shift_soon(start: Str, end: Str, scene: fn(Office, Text)) {
  with_office(office => {
    office.ann.set_commute(60)
    _ = roster_shift(office.meg, office.bo, "01T08:30", end)
    scene(office, roster_shift(office.meg, office.ann, start, end))
  })
}

test "once I'm due to have left, I can move my shift's end, and only the manager its start"
    with scenarios {
  with_shift_soon("01T09:22", "01T17:22", (office, a) => {
    Office { meg, ann, .. } = office
    (was, later) = (meg.get("/roster").json_at("shifts.1"), retime(a, "start", "01T11:07"))
    for change in [later, drop(a)] {
      expect is_refused_as_too_late(ann.propose([change]), was)
      expect ann.assess([change]).json_at("problems") == "[{too_late(was)}]"
    }

    expect ann.propose([retime(a, "end", "01T16:22")]).text_at("status") == "confirmed"
    expect meg.post("/roster", batch([later])).status() == 200
  })
}

test "it's too late from the very minute that I'm due to leave" with scenarios {
  for (start, is_in_time) in [("00", false), ("01", true), ("05", true)] {
    with_shift_soon("01T10:{start}", "01T18:{start}", (office, a) => {
      was = office.meg.get("/roster").json_at("shifts.1")
      reply = office.ann.propose([retime(a, "start", "01T11:50")])
      if is_in_time {
        expect reply.text_at("status") == "confirmed"
      } else {
        expect is_refused_as_too_late(reply, was)
      }
    })
  }
}

// Staying until 01:00 is too tiring for Ann, unless she starts later.
test "no later start is suggested once I'm due to have left" with scenarios {
  for (commute, suggested) in [(21, 1), (22, 0)] {
    with_shift_soon("01T09:22", "01T17:22", (office, a) => {
      office.ann.set_commute(commute)
      refused = office.ann.propose([retime(a, "end", "02T01:00")])
      expect describe_problems(refused, "problems", []) == ["too_tiring on {a}"]
      expect refused.int_at("suggestions.size") == suggested
    })
  }
}

test "a shift doesn't go to someone who can't get there in time" with scenarios {
  with_office(office => {
    Office { meg, ann, bo, cy } = office
    cy.set_commute(120)
    a = roster_shift(meg, ann, "01T10:30", "01T18:30")
    hers = meg.get("/roster").json_at("shifts.0")
    (as_bos, as_cys) = (hers.replace(ann.id, bo.id), hers.replace(ann.id, cy.id))
    offered = ann.client.get("/shifts/{a}/options")
    expect offered.int_at("options.size") == 1 and offered.text_at("options.0.name") == "bo"
    expect offered.int_at("ruled_out.size") == 1 and offered.text_at("ruled_out.0.name") == "cy"
    expect offered.json_at("ruled_out.0.problems") == "[{too_late(as_cys)}]"
    expect is_refused_as_too_late(ann.propose([give(a, cy)]), as_cys)

    offer = ann.propose([give(a, bo)])
    expect offer.status() == 201
    id = offer.text_at("id")
    bo.set_commute(120)
    expect is_refused_as_too_late(bo.agree(id), as_bos)
    expect bo.client.get("/proposals/{id}").text_at("status") == "pending"

    // Once Ann is due to have left too, the shift is shown as it was.
    wait(1h)
    expect is_refused_as_too_late(bo.agree(id), hers)
    expect meg.post("/roster", batch([give(a, cy)])).status() == 200
  })
}

// ## Replacing the manager

// The statuses of four requests that would all work for the manager, and for nobody else but Ann.
fn Office.try_managing(self, client: TestClient, day: Int) -> List<Int> {
  replies = [
    client.get("/forecasters/{@ann.id}/habits"),
    client.get("/roster"),
    client.get("/alerts"),
    client.post("/roster", batch([add(@bo, "{day}T09:00", "{day}T17:00")])),
  ]

  replies.map(reply => Int(reply.status()))
}

test "a new manager replaces the old one for good, tokens included" with scenarios {
  with_office(office => {
    _ = roster_shift(office.meg, office.ann, "11T09:00", "11T17:00")
    roster = office.meg.get("/roster").body
    restart_with_manager("max")
    new_manager = log_in("max")
    expect new_manager.get("/forecasters/{office.ann.id}/habits").body == usual_habits
    expect new_manager.get("/roster").body == roster

    for at, name in ["max", "meg", "ann", ""] {
      if at > 0 { restart_with_manager(name) }
      for meg in [office.meg, log_in("meg")] {
        expect office.try_managing(meg, 20 + at) == [403, 403, 403, 403]
      }

      expect office.try_managing(log_in("ann"), 20 + at) == [200, 200, 403, 403]
      expect office.try_managing(new_manager, 20 + at) == [200, 200, 200, 200]
    }
  })
}

test "a former manager who is enrolled remains a forecaster" with scenarios {
  with_office(office => {
    meg = enroll_account(office.meg, office.meg)
    meg.set_habits(usual_habits)
    hers = roster_shift(office.meg, meg, "11T09:00", "11T17:00")
    restart_with_manager("max")

    expect meg.client.get("/roster?forecaster={meg.id}").text_at("shifts.0.id") == hers
    expect meg.client.get("/forecasters/{meg.id}/habits").body == usual_habits
    expect meg.propose([retime(hers, "end", "11T18:00")]).text_at("status") == "confirmed"
    expect office.try_managing(meg.client, 20) == [403, 200, 403, 403]
  })
}

test "whatever the starts, only the last manager whom one made has any of a manager's rights"
    with scenarios {
  set_time_limit(2m)
  for seed in 0..8 {
    with_office(office => {
      Office { meg, ann, bo, .. } = office
      night = roster_night(meg, ann, 2)
      offer = ann.propose([give(night, bo)]).text_at("id")
      private: List<Text> = [
        "/alerts",
        "/forecasters/{ann.id}/habits",
        "/forecasters/{ann.id}/outlook",
        "/proposals/{offer}",
        "/shifts/{night}/options",
      ]

      // Each keeps the token that they first got. Cy has never been a manager.
      var rng = random.new(u64(seed)), manager = copy meg
      var accounts: List<TestClient> = [office.cy.client, meg]
      for _ in 0..6 {
        name = ["", "cy", "meg", "max", "kim", "lee"][rng.below(6)]
        if rng.below(2) == 0 { scenarios.power_loss() }
        restart_with_manager(name)
        if name != "" and not accounts.any(one => one.name == name) {
          manager = log_in(name)
          accounts.push(manager)
          if rng.below(2) == 0 { _ = enroll_account(manager, manager) }
        }

        for client in accounts {
          is_manager = client.name == manager.name
          for path in private { expect (client.get(path).status() == 200) == is_manager }

          // A former manager can't even have this repeated.
          repeater = client.with_header("idempotency-key", "once")
          expect (record_away(repeater, ann, "20T00:00", "21T00:00").status() == 201) == is_manager
        }
      }
    })
  }
}

// ## What a colleague can learn

// Bo's two sets of habits have the same round trip, so these tables give the same yes or no for
// both, with different scores. Ann and Cy then try every route.
test "no reply tells a colleague more than which shifts are too tiring" with scenarios {
  set_time_limit(5m)
  two_worlds.run(with_server, worlds => {
    Office { meg, ann, bo, cy } = open_office()
    set_tables(meg, by_stretch_alone())
    _ = worlds.secretly_either(
      owner: bo.client,
      outsiders: [ann.client, cy.client],
      () => bo.client.put("/me/habits", usual_habits),
      () => bo.client.put("/me/habits", night_owl_habits),
    )

    (first, second) = (roster_night(meg, ann, 2), roster_night(meg, ann, 9))
    expect bo.agree(ann.propose([give(first, bo)]).text_at("id")).status() == 200
    offer = bo.propose([give(second, bo)]).text_at("id")
    _ = roster_shift(meg, bo, "09T19:00", "09T22:00")
    _ = roster_shift(meg, cy, "09T12:00", "09T19:15")
    expect ann.go_away("20T00:00", "21T00:00").status() == 201
    expect ann.client.get("/shifts/{second}/options").text_at("ruled_out.0.forecaster") == bo.id

    // Each of these is too tiring for Bo, unless he starts later and Cy stays on.
    for reply in [ann.propose([give(second, bo)]), ann.agree(offer)] {
      expect reply.text_at("problems.0.shift.forecaster") == bo.id
      expect reply.int_at("suggestions.size") > 0
    }
  })
}

// This isn't in that scene, since two_worlds would then try too many variations of it to finish.
test "nor does an assessment that a colleague asks for" with scenarios {
  with_office(office => {
    Office { meg, ann, bo, cy } = office
    set_tables(meg, by_stretch_alone())
    _ = roster_shift(meg, bo, "09T19:00", "09T22:00")
    _ = roster_shift(meg, cy, "09T12:00", "09T19:15")
    offer = [give(roster_night(meg, ann, 9), bo)]
    before = [ann, bo].map(asker => asker.assess(offer))
    bo.set_habits(night_owl_habits)
    after = [ann, bo].map(asker => asker.assess(offer))

    expect before[0].body == after[0].body and before[0].int_at("suggestions.size") > 0
    expect before[1].int_at("problems.0.score") != after[1].int_at("problems.0.score")
  })
}

test "nor does a refusal at short notice say how late it is" with scenarios {
  with_office(office => {
    Office { meg, ann, bo, .. } = office
    a = roster_shift(meg, ann, "01T10:30", "01T14:30")
    replies = [90, 200].map(commute => {
      bo.set_commute(commute)
      ann.propose([give(a, bo)]).body + ann.client.get("/shifts/{a}/options").body
    })

    expect replies[0] == replies[1] and replies[0].count("too_late") == 2
  })
}

// README.md and NOTES.md warn of this. If it's ever stopped, they should say so.
test "but a colleague who keeps asking can work out a round trip, and leaves no trace"
    with scenarios {
  with_office(office => {
    Office { ann, bo, .. } = office
    habits = `{"minutes_to_work":47,"minutes_home":42,"bedtime":"23:00","wake_time":"07:00"}`
    bo.set_habits(habits)

    // In the example's tables, a stretch of 960 minutes is over the limit by itself.
    var fits = 700, too_long = 960
    while too_long - fits > 1 {
      length = (fits + too_long) / 2
      made_up = add(bo, "02T07:00", time_on(2, 7 * 60 + length))
      reply = ann.assess([add(ann, "09T09:00", "09T09:15"), made_up])
      if reply.json_at("acceptable") == "true" { fits = length } else { too_long = length }
    }

    expect 960 - too_long == 47 + 42
    expect bo.client.get("/proposals").int_at("proposals.size") == 0
  })
}

// README.md warns of this too. Each made-up shift that's too late shows that he needs that long.
test "two assessments give away the time that a colleague takes to get to work" with scenarios {
  with_office(office => {
    Office { ann, bo, .. } = office
    for commute in [0, 47, 360] {
      bo.set_commute(commute)
      var at_least = 0
      for step in [20, 1] {
        made_up = List.filled_by(19, i => {
          add(bo, time_on(1, 9 * 60 + at_least + step * (i + 1)), "01T17:00")
        })

        reply = ann.assess(made_up + [add(ann, "09T09:00", "09T09:15")])
        at_least += step * reply.body.count(`"too_late"`)
      }

      expect at_least == commute
    }
  })
}

// ## Races and failures

// Each `simulate(only: [])` runs many times, with the server's tasks in another order.
test "of two swaps that are only too tiring together, just one is confirmed" with scenarios {
  with_office(office => {
    Office { meg, ann, bo, cy } = office
    for day in [3, 4] { _ = roster_night(meg, ann, day) }
    offers = [(bo, 2), (cy, 5)].map(((giver, day)) => {
      giver.propose([give(roster_night(meg, giver, day), ann)]).text_at("id")
    })

    statuses = simulate(only: [], () => tasks.map_index(2, i => ann.agree(offers[i]).status()))
    expect statuses.sorted() == [200, 422]
    expect meg.get("/alerts").int_at("alerts.size") == 0
  })
}

test "a shift that's offered to two people goes to one" with scenarios {
  with_office(office => {
    night = roster_night(office.meg, office.ann, 2)
    takers = [office.bo, office.cy]
    offers = takers.map(taker => office.ann.propose([give(night, taker)]).text_at("id"))
    statuses =
      simulate(only: [], () => tasks.map_index(2, i => takers[i].agree(offers[i]).status()))
    expect statuses.sorted() == [200, 409]
    expect office.holders() == [takers[if statuses[0] == 200 { 0 } else { 1 }].id]
  })
}

test "two people who cover for each other can't both drop out" with scenarios {
  with_office(office => {
    pair = [office.ann, office.bo]
    nights = pair.map(person => roster_night(office.meg, person, 2))
    statuses =
      simulate(only: [], () => tasks.map_index(2, i => pair[i].propose([drop(nights[i])]).status()))
    expect statuses.sorted() == [201, 422]
  })
}

test "of a period and two ways to roster someone during it, just one is saved" with scenarios {
  with_office(office => {
    Office { meg, ann, bo, .. } = office
    (a, b) = two_day_shifts(office)
    id = ann.propose([give(a, bo)]).text_at("id")
    statuses = simulate(only: [], () => tasks.map_index(3, i => match i {
      0 => bo.go_away("11T00:00", "12T00:00").status()
      1 => bo.agree(id).status()
      else => meg.post("/roster", batch([add(bo, "11T12:00", "11T20:00")])).status()
    }))

    expect statuses is [201, 422, 422] | [422, 200, 422] | [422, 422, 200]
    is_away = meg.get("/away").int_at("away.size") == 1
    expect is_away == (statuses[0] == 201)
    expect is_away == (meg.get("/roster?forecaster={bo.id}").text_at("shifts.0.id") == b)
  })
}

// A refusal is explained after its write is over, so the manager's change may come in between.
test "a refusal still gives its reason if the roster changes as it's made" with scenarios {
  with_office(office => {
    Office { meg, ann, bo, cy } = office
    offered = roster_night(meg, ann, 5)
    id = ann.propose([give(offered, bo)]).text_at("id")
    nights = [2, 3, 4].map(day => roster_night(meg, bo, day))

    // One makes it acceptable, and the other makes it outdated.
    (moved, status_after) = each((nights[1], 200), (offered, 409))
    replies = simulate(only: [], () => tasks.map_index(2, i => {
      if i == 0 { bo.agree(id) } else { meg.post("/roster", batch([give(moved, cy)])) }
    }))

    expect replies[1].status() == 200
    if replies[0].status() != status_after {
      expect replies[0].status() == 422 and replies[0].text_at("problems.0.shift.id") == offered
      expect not replies[0].json_at("problems").contains(cy.id)
      expect bo.client.get("/proposals/{id}").text_at("status") == "pending"
    }
  })
}

// This runs with each fault in turn, such as a crash, a power loss or a full disk.
test "whatever fails, a swap is made whole or not at all, and a retry makes it once"
    with scenarios {
  with_office(office => {
    Office { meg, ann, bo, .. } = office
    id = ann.propose([swap(roster_night(meg, ann, 2), roster_night(meg, bo, 9))]).text_at("id")
    retrier = Person { ..bo, client: bo.client.with_header("idempotency-key", "once") }
    reply = simulate(() => retrier.agree(id))

    is_confirmed = ann.client.get("/proposals/{id}").text_at("status") == "confirmed"
    if reply.end is :status(200) { expect is_confirmed }
    expect office.holders() == if is_confirmed { [bo.id, ann.id] } else { [ann.id, bo.id] }
    expect retrier.agree(id).text_at("status") == "confirmed"
    expect office.holders() == [bo.id, ann.id]
  })
}

// ## Every route

const office_routes: Str = "/* except /join /login /logout /healthz"

// The tests below find each route by themselves, and copy the requests that are made here.
fn set_up_customer(name: Str) -> Customer {
  Office { meg, ann: one, bo: other, cy: spare } = open_office(prefix: "{name}-")

  // The spare is qualified for nothing, since someone who holds a shift can't be removed.
  qualify(meg, spare, [])

  // One proposal is confirmed, one is declined, and one is left open.
  (mine, theirs) = (roster_night(meg, one, 2), roster_night(meg, other, 9))
  expect one.client.get("/shifts/{mine}/options").status() == 200
  expect one.assess([swap(mine, theirs)]).status() == 200
  expect one.agree(other.propose([swap(mine, theirs)]).text_at("id")).status() == 200
  offer = one.propose_seen([give(theirs, other)], one.edits_for([give(theirs, other)]))
  expect one.decline(offer.text_at("id")).status() == 200
  expect other.propose([give(mine, one), retime(mine, "end", "03T07:00")]).status() == 201
  expect spare.client.get("/forecasters/{spare.id}/habits").status() == 200
  for person in [one, spare] {
    expect person.go_away("20T00:00", "21T00:00").status() == 201
  }

  Customer {
    people: [one.client],
    staff: [meg],
    staff_only: [
      "PUT /desks/:code",
      "POST /roster",
      "PUT /scoring",
      "GET /alerts",
      "POST PUT DELETE /forecasters/* except /forecasters/:id/away",
    ],
    refused: [(sign_up("{name}-outsider"), office_routes)],
    leavers: [(spare.client, meg.new_request("DELETE", "/forecasters/{spare.id}", ""))],
  }
}

// There's one office, whose people share the roster.
test "each route refuses those who may not use it" with scenarios {
  set_time_limit(5m)
  access_test.run(with_server, set_up_customer, [:shared("/*")])
}

// Kim was the manager, and then Lee, who is also a forecaster.
fn with_former_managers(scene: fn()) {
  scenarios.run(main, autostart: false, () => {
    for name in ["kim", "lee"] { restart_with_manager(name) }
    lee = log_in("lee")
    _ = enroll_account(lee, lee, desks: [])
    restart_with_manager("meg")
    scene()
  })
}

fn set_up_former_managers(name: Str) -> Customer {
  var customer = set_up_customer(name)
  customer.people.push(log_in("lee"))
  customer.refused.push((log_in("kim"), office_routes))
  customer
}

test "each route refuses a former manager as it would anyone else" with scenarios {
  set_time_limit(5m)
  access_test.run(with_former_managers, set_up_former_managers, [:shared("/*")])
}

test "no sequence of requests breaks a rule" (seed: request_search.Seed) with scenarios {
  set_time_limit(5m)
  request_search.run(with_server, seed, set_up_customer)
}
