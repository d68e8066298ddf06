// Assessing changes, proposing them and answering a proposal.
import random
import server/scenarios { wait }
import ../scoring { Tables }
import ./helpers {
  add, batch, drop, give, is_refused_as_outdated, leave_early, march, Office, retime, roster_night,
  roster_shift, set_tables, suggested_changes, swap, utc_tables, with_office,
}

with scenarios

// ## Assessments

// Ann works three nights from the 3rd, and one on the 20th. Bo works the night of the 2nd. Returns
// their swap of those two single nights, and the id of the last of Ann's three.
fn tiring_swap(office: Office) -> (Text, Text) {
  Office { meg, ann, bo, .. } = office
  nights = [3, 4, 5, 20].map(day => roster_night(meg, ann, day))
  (swap(nights[3], roster_night(meg, bo, 2)), nights[2])
}

test "an assessment names the shift that becomes too tiring, and shows only the asker's scores" {
  with_office(office => {
    Office { meg, ann, bo, cy } = office
    (change, last_night) = tiring_swap(office)
    roster = meg.get("/roster").body
    for (client, shown, has_score) in [
      (ann.client, 4, true),
      (bo.client, 1, false),
      (meg, 5, true),
    ] {
      assessed = client.post("/assessments", batch([change]))
      expect assessed.json_at("acceptable") == "false" and assessed.int_at("problems.size") == 1
      expect assessed.text_at("problems.0.shift.id") == last_night
      expect assessed.int_at("outlook.size") == shown
      expect assessed.json_at("problems").contains(`"score":11`) == has_score
    }

    expect cy.assess([change]).text_at("error") == "not_a_party"
    expect meg.get("/roster").body == roster
  })
}

test "nothing is judged until the manager has set the tables" {
  with_office(has_tables: false, office => {
    extra = add(office.ann, "02T09:00", "02T17:00")
    expect office.ann.assess([extra]).text_at("error") == "no_scoring"
  })
}

// ## Proposals

test "a swap waits for the other forecaster, and nobody can answer for them" {
  with_office(office => {
    Office { meg, ann, bo, cy } = office
    change = swap(roster_night(meg, ann, 2), roster_night(meg, bo, 9))
    expect cy.propose([change]).status() == 403
    id = ann.propose([change]).text_at("id")
    expect ann.agree(id).text_at("status") == "pending"
    expect cy.agree(id).status() == 404 and cy.decline(id).status() == 404
    expect meg.post("/proposals/{id}/consent", "").status() == 403
    expect office.holders() == [ann.id, bo.id]

    expect bo.agree(id).text_at("status") == "confirmed"
    expect office.holders() == [bo.id, ann.id]
    expect ann.decline(id).text_at("error") == "closed"
  })
}

// The proofs are about the edits that are saved. This is about the ones that are shown.
test "a party is shown exactly what they're asked to agree to, and gets exactly that" {
  with_office(office => {
    Office { meg, ann, bo, .. } = office
    night = roster_night(meg, ann, 2)
    was = meg.get("/roster").json_at("shifts.0")
    id = ann.propose([give(night, bo), retime(night, "end", "03T07:00")]).text_at("id")
    shown = bo.client.get("/proposals/{id}")
    expect shown.int_at("edits.size") == 1 and shown.json_at("edits.0.before") == was
    expect shown.json_at("edits.0.after") == was.replace(ann.id, bo.id).replace("06:15", "07:00")
    expect shown.int_at("consents.size") == 1 and shown.text_at("consents.0") == ann.id

    expect bo.agree(id).status() == 200
    expect meg.get("/roster").json_at("shifts.0") == shown.json_at("edits.0.after")
  })
}

test "no kind of change can be assessed or proposed by someone who isn't in it" {
  with_office(office => {
    Office { meg, ann, bo, cy } = office
    (one, other) = (roster_night(meg, ann, 2), roster_night(meg, bo, 9))
    changes = [
      swap(one, other),
      give(one, bo),
      retime(one, "end", "03T07:00"),
      drop(one),
      leave_early(one, "03T02:00", bo),
      add(ann, "20T09:00", "20T17:00"),
    ]
    for change in changes {
      for path in ["/assessments", "/proposals"] {
        expect cy.client.post(path, batch([change])).text_at("error") == "not_a_party"
      }
    }
  })
}

test "an extra shift is confirmed at once, until it's too tiring" {
  with_office(office => {
    nights = [2, 3, 4, 5].map(day => office.ann.propose([
      add(office.ann, "0{day}T22:00", "0{day + 1}T06:15"),
    ]))
    expect nights[..3].all(reply => reply.text_at("status") == "confirmed")
    expect nights[3].status() == 422 and nights[3].int_at("problems.0.score") == 11
    expect office.holders().size == 3
  })
}

test "a refusal comes with a suggestion that can be proposed as it is" {
  with_office(office => {
    Office { meg, ann, bo, .. } = office
    (change, last_night) = tiring_swap(office)
    refused = ann.propose([change])
    expect refused.status() == 422 and refused.text_at("error") == "refused"
    expect refused.text_at("problems.0.shift.id") == last_night
    expect refused.text_at("suggestions.0.fixes.0.type") == "rest_day"
    expect refused.text_at("suggestions.0.fixes.0.covered_by") == bo.id
    expect ann.client.get("/proposals").int_at("proposals.size") == 0

    mended = ann.propose(suggested_changes(refused))
    expect bo.agree(mended.text_at("id")).text_at("status") == "confirmed"
    expect office.holders() == [ann.id, ann.id, ann.id, bo.id, bo.id]
    expect meg.get("/alerts").int_at("alerts.size") == 0
  })
}

test "a suggestion is left out if it would need more than 20 changes" {
  with_office(office => {
    Office { meg, ann, bo, .. } = office
    for day in [12, 13, 14] { _ = roster_night(meg, ann, day) }
    var changes: List<Text> = [add(ann, "11T22:00", "12T06:15")]
    for day in 21..=38 { changes.push(add(bo, "{day}T09:00", "{day}T17:00")) }
    both = ann.assess(changes)
    expect both.int_at("suggestions.size") == 2
    expect both.text_at("suggestions.0.fixes.0.type") == "later_start"
    expect both.text_at("suggestions.0.fixes.0.start") == march("12T01:45")
    expect both.text_at("suggestions.1.fixes.0.type") == "rest_day"
    expect suggested_changes(both, 0).size == 19 and suggested_changes(both, 1).size == 20

    one = ann.assess(changes + [add(bo, "39T09:00", "39T17:00")])
    expect one.int_at("suggestions.size") == 1 and suggested_changes(one).size == 20
    expect one.json_at("suggestions.0.fixes") == both.json_at("suggestions.0.fixes")
  })
}

test "a later start needs the consent of whoever stays on" {
  with_office(office => {
    Office { meg, ann, bo, cy } = office
    _ = roster_shift(meg, cy, "02T23:45", "03T06:15")
    id = bo.propose([give(roster_shift(meg, bo, "03T06:00", "03T14:15"), ann)]).text_at("id")
    _ = roster_shift(meg, ann, "02T16:00", "03T00:00")
    refused = ann.agree(id)
    expect refused.text_at("suggestions.0.fixes.0.start") == march("03T07:00")

    mended = ann.propose(suggested_changes(refused)).text_at("id")
    expect bo.agree(mended).text_at("status") == "pending"
    expect cy.agree(mended).text_at("status") == "confirmed"
    expect meg.get("/roster").text_at("shifts.1.end") == march("03T07:15")
  })
}

test "a refused consent names an added shift as the proposal does" {
  with_office(office => {
    Office { meg, ann, bo, .. } = office
    offer = ann.propose([add(ann, "20T09:00", "20T17:00"), add(bo, "05T22:00", "06T06:15")])
    for day in [2, 3, 4] { _ = roster_night(meg, bo, day) }
    refused = bo.agree(offer.text_at("id"))
    expect refused.json_at("problems.0.shift") == offer.json_at("edits.1.after")
    expect refused.json_at("suggestions.0.fixes.0.shift") == offer.json_at("edits.1.after")
  })
}

// Giving Cy her own shift changes nothing, so Bo is never shown it.
test "a refused consent suggests nothing that was hidden in the proposal" {
  with_office(office => {
    Office { meg, ann, bo, cy } = office
    cys = roster_shift(meg, cy, "20T09:00", "20T17:00")
    id = ann.propose([give(roster_night(meg, ann, 5), bo), give(cys, cy)]).text_at("id")
    expect meg.post("/roster", batch([give(cys, bo)])).status() == 200
    for day in [2, 3, 4] { _ = roster_night(meg, bo, day) }
    refused = bo.agree(id)
    expect refused.text_at("problems.0.type") == "too_tiring"
    expect not refused.contains(cys)
  })
}

test "whatever has happened since, a refused consent is about the edits that were shown" {
  set_time_limit(2m)
  for seed in 0..30 {
    with_office(office => {
      Office { meg, ann, bo, cy } = office
      var rng = random.new(u64(seed))
      shifts = [roster_night(meg, bo, 9), roster_night(meg, cy, 16)]
      more = List.filled_by(1 + rng.below(2), _ => office.any_change(shifts, edit rng))
      offer = ann.propose([give(roster_night(meg, ann, 2), bo)] + more)
      if offer.status() != 201 { return }

      is_changed = meg.post("/roster", batch([office.any_change(shifts, edit rng)])).status() == 200
      set_tables(meg, Tables { ..utc_tables(), limit: 6 })
      id = offer.text_at("id")
      refused = bo.agree(id)
      is_outdated = bo.client.get("/proposals/{id}").json_at("outdated") == "true"
      expect refused.status() == if is_outdated { 409 } else { 422 }
      if not is_changed or refused.contains(`"suggestions"`) {
        expect refused.json_at("edits") == offer.json_at("edits")
      }
    })
  }
}

test "either party can call a swap off" {
  with_office(office => {
    Office { meg, ann, bo, .. } = office
    night = roster_night(meg, ann, 2)
    for party in [ann, bo] {
      id = ann.propose([give(night, bo)]).text_at("id")
      expect party.decline(id).text_at("status") == "declined"
      expect bo.agree(id).text_at("error") == "closed"
    }
  })
}

test "consent is refused if things have changed since the proposal" {
  with_office(office => {
    Office { meg, ann, bo, .. } = office
    night = roster_night(meg, ann, 2)
    id = ann.propose([give(night, bo)]).text_at("id")

    set_tables(meg, Tables { ..utc_tables(), limit: 6 })
    expect bo.agree(id).text_at("problems.0.type") == "too_tiring"
    set_tables(meg, utc_tables())
    wait(37h)
    expect bo.agree(id).text_at("problems.0.type") == "already_started"
    expect meg.post("/roster", batch([retime(night, "end", "03T07:00")])).status() == 200
    expect bo.agree(id).text_at("error") == "outdated"
    expect bo.client.get("/proposals/{id}").json_at("outdated") == "true"
    expect office.holders() == [ann.id]
  })
}

test "a forecaster who has been removed can't see, answer or gain from their proposal" {
  with_office(office => {
    Office { meg, ann, bo, .. } = office
    id = bo.propose([give(roster_night(meg, ann, 2), bo)]).text_at("id")
    expect meg.delete("/forecasters/{bo.id}").status() == 204
    expect bo.client.get("/proposals/{id}").status() == 403 and bo.agree(id).status() == 403
    expect is_refused_as_outdated(ann.agree(id))
    expect office.holders() == [ann.id]
  })
}

test "a proposal is shown to its parties and the manager, newest first" {
  with_office(office => {
    Office { meg, ann, bo, cy } = office
    offer = ann.propose([give(roster_night(meg, ann, 2), bo)]).text_at("id")
    extra = ann.propose([add(ann, "09T09:00", "09T17:00")]).text_at("id")
    for client in [ann.client, meg] {
      expect client.get("/proposals").text_at("proposals.0.id") == extra
      expect client.get("/proposals?status=pending").text_at("proposals.0.id") == offer
    }

    expect bo.client.get("/proposals").int_at("proposals.size") == 1
    expect bo.client.get("/proposals/{offer}").text_at("edits.0.after.forecaster") == bo.id
    expect cy.client.get("/proposals").int_at("proposals.size") == 0
    expect cy.client.get("/proposals/{offer}").status() == 404
  })
}

test "a forecaster makes at most 200 proposals in a day" {
  with_office(office => {
    change = give(roster_night(office.meg, office.ann, 9), office.bo)
    for _ in 0..200 { expect office.ann.propose([change]).status() == 201 }
    expect office.ann.propose([change]).status() == 429
    expect office.bo.propose([change]).status() == 201
    second_page = office.meg.get("/proposals").text_at("next")
    expect office.meg.get("/proposals?cursor={second_page}").int_at("proposals.size") == 100
    wait(25h)
    expect office.ann.propose([change]).status() == 201
  })
}
