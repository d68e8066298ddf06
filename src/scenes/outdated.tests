// What happens when the roster changes after someone has seen a proposal's edits.
import random { Rng }
import tasks
import server/scenarios { set_disk_fault, wait }
import ../samples { example_tables }
import ./helpers {
  add, batch, batch_with, drop, enroll_account, give, is_refused_as_outdated, kill_and_restart,
  night_owl_habits, Office, retime, roster_night, roster_shift, set_desk, set_tables, sign_up, swap,
  two_day_shifts, usual_habits, with_office,
}

with scenarios

// ## Outdated proposals

// Makes a request that may change one of the shifts, or who is enrolled, or something else. Only Cy
// is ever removed, and she's left without habits if she's enrolled again.
fn Office.do_anything(self, shifts: [Text], edit rng: Rng) {
  (one, other) = (shifts[rng.below(shifts.size)], shifts[rng.below(shifts.size)])
  (person, taker) = ([@ann, @bo][rng.below(2)], [@ann, @bo][rng.below(2)])
  match rng.below(9) {
    0 => _ = @meg.post("/roster", batch([give(one, person), give(other, taker)]))
    1 => _ = @meg.post("/roster", batch([swap(one, other)]))
    2 => {
      offer = person.propose([give(one, taker)])
      if offer.status() == 201 { _ = taker.agree(offer.text_at("id")) }
    }
    3 => _ = @meg.delete("/forecasters/{@cy.id}")
    4 => _ = @meg.post("/forecasters", `{"name":"cy","desks":["taf"]}`)
    5 => _ = @meg.put("/forecasters/{@cy.id}/desks", `{"desks":[]}`)
    6 => person.set_commute(rng.below(60))
    7 => set_tables(@meg, example_tables())
    else => kill_and_restart()
  }
}

test "an offer stays outdated when its shift comes back, but can be made afresh" {
  with_office(office => {
    Office { ann, bo, cy, .. } = office
    (a, _) = two_day_shifts(office)
    id = ann.propose([give(a, bo)]).text_at("id")
    expect cy.agree(ann.propose([give(a, cy)]).text_at("id")).text_at("status") == "confirmed"
    expect ann.agree(cy.propose([give(a, ann)]).text_at("id")).text_at("status") == "confirmed"
    kill_and_restart()

    shown = bo.client.get("/proposals/{id}")
    expect shown.text_at("status") == "pending" and shown.json_at("outdated") == "true"
    expect is_refused_as_outdated(bo.agree(id))
    expect office.holders() == [ann.id, bo.id]
    expect bo.agree(ann.propose([give(a, bo)]).text_at("id")).text_at("status") == "confirmed"
  })
}

test "the manager's changes outdate an offer for good, and it can still be declined" {
  with_office(office => {
    Office { meg, ann, bo, cy } = office
    (a, _) = two_day_shifts(office)
    id = ann.propose([give(a, bo)]).text_at("id")
    for holder in [cy, ann] {
      expect meg.post("/roster", batch([give(a, holder)])).status() == 200
    }

    expect is_refused_as_outdated(bo.agree(id))

    declined = ann.decline(id)
    expect declined.status() == 200 and declined.text_at("status") == "declined"
    expect declined.json_at("outdated") == "false" and bo.agree(id).text_at("error") == "closed"
  })
}

test "removing a party outdates an offer, even if they're enrolled again" {
  with_office(office => {
    Office { meg, ann, bo, cy } = office
    (a, _) = two_day_shifts(office)
    id = cy.propose([give(a, cy)]).text_at("id")
    expect meg.delete("/forecasters/{cy.id}").status() == 204
    expect ann.client.get("/proposals/{id}").json_at("outdated") == "true"

    _ = enroll_account(meg, cy.client)
    cy.set_habits(usual_habits)
    expect is_refused_as_outdated(ann.agree(id))
    expect office.holders() == [ann.id, bo.id]
    expect ann.agree(cy.propose([give(a, cy)]).text_at("id")).text_at("status") == "confirmed"
  })
}

test "an offer outlasts other shifts' changes, new habits and a batch that undoes itself" {
  with_office(office => {
    Office { meg, ann, bo, cy } = office
    (a, b) = two_day_shifts(office)
    id = ann.propose([give(a, bo)]).text_at("id")
    changes = [give(a, cy), give(a, ann), retime(b, "end", "13T18:00")]
    expect meg.post("/roster", batch(changes)).status() == 200
    bo.set_commute(40)
    expect bo.client.get("/proposals/{id}").json_at("outdated") == "false"
    expect bo.agree(id).text_at("status") == "confirmed"
  })
}

test "a new proposal isn't outdated, even if it names someone who has left" {
  with_office(office => {
    Office { meg, ann, cy, .. } = office
    worked = roster_shift(meg, cy, "01T00:00", "01T08:00")
    expect meg.delete("/forecasters/{cy.id}").status() == 204
    expect ann.propose([give(worked, ann)]).text_at("problems.0.type") == "already_started"
  })
}

// The proofs are about what's saved. This only goes by what the office is shown after each step.
test "whatever happens, an offer is outdated from the first change to its shift or its parties" {
  set_time_limit(2m)
  for seed in 0..20 {
    with_office(office => {
      Office { meg, ann, bo, cy } = office
      var rng = random.new(u64(seed)), is_shift_changed = false, is_cy_removed = false
      (a, b) = two_day_shifts(office)
      (to_bo, to_cy) =
        (ann.propose([give(a, bo)]).text_at("id"), ann.propose([give(a, cy)]).text_at("id"))
      for _ in 0..10 {
        office.do_anything([a, b], edit rng)
        if office.holders()[0] != ann.id { is_shift_changed = true }
        if not meg.get("/forecasters").contains(cy.id) { is_cy_removed = true }
        expect meg.get("/proposals/{to_bo}").json_at("outdated") == "{is_shift_changed}"
        expect meg.get("/proposals/{to_cy}").json_at("outdated")
          == "{is_shift_changed or is_cy_removed}"
      }

      expect bo.agree(to_bo).status() == if is_shift_changed { 409 } else { 200 }
    })
  }
}

// ## Proposing the edits that were seen

test "a proposer who sends what they saw isn't bound to a shift that has grown since" {
  with_office(office => {
    Office { ann, bo, .. } = office
    (a, b) = two_day_shifts(office)
    seen = ann.edits_for([swap(a, b)])
    expect bo.propose([retime(b, "end", "13T21:00")]).text_at("status") == "confirmed"
    expect is_refused_as_outdated(ann.propose_seen([swap(a, b)], seen))
    expect ann.client.get("/proposals").int_at("proposals.size") == 0

    offer = ann.propose_seen([swap(a, b)], ann.edits_for([swap(a, b)]))
    expect offer.status() == 201 and offer.text_at("status") == "pending"
  })
}

test "the edits may be in any order, with any id for an added shift, but each has to be there once" {
  with_office(office => {
    Office { ann, bo, .. } = office
    (a, b) = two_day_shifts(office)
    set_desk(office.meg, "sigmet")
    changes = [give(a, bo), add(ann, "15T09:00", "15T17:00")]
    [given, added] = ann.edits_for(changes) else panic("there are two changes")
    expect added.contains(`"id":"new-1"`)
    for same in [added, added.replace("new-1", a), added.replace("09:00:00Z", "10:00:00+01:00")] {
      offer = ann.propose_seen(changes, [same, given])
      expect offer.status() == 201 and offer.text_at("status") == "pending"
    }

    others: List<List<Text>> = [
      [given],
      [],
      [given, given],
      [given, added, added],
      [given.replace(a, b), added],
      [given.replace(`"after":{"id":"` + a, `"after":{"id":"` + b), added],
      ann.edits_for([changes[0], add(ann, "15T09:00", "15T17:00", "sigmet")]),
      [given, added.replace(ann.id, bo.id)],
      [given, added.replace("17:00", "17:01")],
    ]

    for other in others {
      expect is_refused_as_outdated(ann.propose_seen(changes, other))
    }
  })
}

test "malformed edits get 400, and an assessment takes none" {
  with_office(office => {
    Office { ann, bo, .. } = office
    (a, _) = two_day_shifts(office)
    changes = [give(a, bo)]
    seen = "[" + ann.edits_for(changes)[0] + "]"
    malformed: List<Text> = [
      "null",
      "7",
      "[null]",
      `[{}]`,
      `[{"before":null,"after":null}]`,
      seen.replace(`"desk":"taf",`, ""),
      seen.replace("17:00:00Z", "teatime"),
      seen.replace(`"before"`, `"earlier"`),
    ]

    for edits in malformed {
      expect ann.client.post("/proposals", batch_with(changes, edits)).status() == 400
    }

    expect ann.client.post("/assessments", batch_with(changes, seen)).status() == 400
    expect ann.client.post("/proposals", batch_with(changes, seen)).status() == 201

    // In a change, a null is the same as leaving the field out.
    later = retime(a, "end", "11T18:00").replace(`"end"`, `"start":null,"end"`)
    expect ann.propose([later]).status() == 201
  })
}

test "the edits are compared after the 400s and 403s, and before the judge" {
  with_office(office => {
    Office { ann, bo, cy, .. } = office
    (a, _) = two_day_shifts(office)
    expect ann.propose_seen([drop("nothing")], []).text_at("error") == "unknown_shift"
    expect ann.propose_seen([give(a, ann)], []).text_at("error") == "no_change"
    expect cy.propose_seen([give(a, bo)], []).text_at("error") == "not_a_party"
    expect sign_up("di").post("/proposals", batch_with([give(a, bo)], "[]")).status() == 403
    expect is_refused_as_outdated(ann.propose_seen([drop(a)], []))
    refused = ann.propose_seen([drop(a)], ann.edits_for([drop(a)]))
    expect refused.status() == 422 and refused.body == ann.propose([drop(a)]).body
  })
}

// The seed is fixed, so that the counts can show that both answers were reached.
test "whatever has happened since, a proposal is saved with the edits that were seen or not at all" {
  set_time_limit(2m)
  with_office(office => {
    Office { meg, ann, bo, cy } = office
    var rng = random.new(1), saved = 0, outdated = 0
    shifts = [roster_night(meg, bo, 9), roster_night(meg, cy, 16)]
    night = roster_night(meg, ann, 2)
    for _ in 0..150 {
      var changes = List.filled_by(1 + rng.below(3), _ => office.any_change(shifts, edit rng))
      changes.push(if rng.below(4) == 0 { drop(night) } else { give(night, bo) })
      seen = ann.edits_for(changes)
      meanwhile = [
        give(shifts[rng.below(2)], [ann, bo, cy][rng.below(3)]),
        retime(shifts[0], "end", "10T06:{15 + rng.below(2)}"),
      ]

      _ = meg.post("/roster", batch([meanwhile[rng.below(2)]]))
      var shuffled = copy seen
      rng.shuffle(edit shuffled)
      newest = ann.client.get("/proposals").json_at("proposals")
      reply = ann.propose_seen(changes, shuffled)
      if ann.edits_for(changes).sorted() != seen.sorted() {
        expect is_refused_as_outdated(reply)
        expect ann.client.get("/proposals").json_at("proposals") == newest
        outdated += 1
      } else if reply.status() == 201 {
        expect reply.json_at("edits").replace(reply.text_at("id"), "new")
          == "[" + ann.edits_for(changes).join(",") + "]"
        saved += 1
      } else {
        expect reply.status() == 422 and reply.body == ann.propose(changes).body
      }
    }

    expect saved >= 25 and outdated >= 25
  })
}

// The second is refused, and a refusal is explained after its write is over.
test "a proposal that races a change to its shift is answered about the edits that were seen" {
  with_office(office => {
    Office { ann, bo, cy, .. } = office
    (a, b) = two_day_shifts(office)
    (change, status) = each((swap(a, b), 201), (drop(b), 422))
    changes = [add(ann, "15T09:00", "15T17:00"), change]
    seen = ann.edits_for(changes)

    // With a pause, Ann's refusal waits for Cy's write to be saved, and Bo's is saved along with
    // it.
    pause = each(0ms, 5ms)
    set_disk_fault(:slow(50ms))
    replies = simulate(only: [], () => tasks.map_index(3, i => {
      wait(pause * i)
      match i {
        0 => cy.client.put("/me/habits", night_owl_habits)
        1 => ann.propose_seen(changes, seen)
        else => bo.propose([retime(b, "end", "13T21:00")])
      }
    }))

    expect replies[2].text_at("status") == "confirmed"
    expect replies[1].status() == status or is_refused_as_outdated(replies[1])
    expect not replies[1].contains("13T21:00")
  })
}
