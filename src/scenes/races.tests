// Requests that come at the same time, and faults that strike during one.
import tasks
import server/scenarios
import ./helpers {
  add, batch, drop, give, Office, Person, roster_night, swap, two_day_shifts, with_office,
}

with scenarios

// Each `simulate(only: [])` runs many times, with the server's tasks in another order.
test "of two swaps that are only too tiring together, just one is confirmed" {
  with_office(office => {
    Office { meg, ann, bo, cy } = office
    for day in [3, 4] { _ = roster_night(meg, ann, day) }
    offers = [(bo, 2), (cy, 5)].map(((giver, day)) => {
      giver.propose([give(roster_night(meg, giver, day), ann)]).text_at("id")
    })

    statuses = simulate(only: [], () => tasks.map_index(2, i => ann.agree(offers[i]).status()))
    expect statuses.sorted() == [200, 422]
    expect meg.get("/alerts").int_at("alerts.size") == 0
  })
}

test "a shift that's offered to two people goes to one" {
  with_office(office => {
    night = roster_night(office.meg, office.ann, 2)
    takers = [office.bo, office.cy]
    offers = takers.map(taker => office.ann.propose([give(night, taker)]).text_at("id"))
    statuses =
      simulate(only: [], () => tasks.map_index(2, i => takers[i].agree(offers[i]).status()))
    expect statuses.sorted() == [200, 409]
    expect office.holders() == [takers[if statuses[0] == 200 { 0 } else { 1 }].id]
  })
}

test "two people who cover for each other can't both drop out" {
  with_office(office => {
    pair = [office.ann, office.bo]
    nights = pair.map(person => roster_night(office.meg, person, 2))
    statuses =
      simulate(only: [], () => tasks.map_index(2, i => pair[i].propose([drop(nights[i])]).status()))
    expect statuses.sorted() == [201, 422]
  })
}

test "of a period and two ways to roster someone during it, just one is saved" {
  with_office(office => {
    Office { meg, ann, bo, .. } = office
    (a, b) = two_day_shifts(office)
    id = ann.propose([give(a, bo)]).text_at("id")
    statuses = simulate(only: [], () => tasks.map_index(3, i => match i {
      0 => bo.go_away("11T00:00", "12T00:00").status()
      1 => bo.agree(id).status()
      else => meg.post("/roster", batch([add(bo, "11T12:00", "11T20:00")])).status()
    }))

    expect statuses is [201, 422, 422] | [422, 200, 422] | [422, 422, 200]
    is_away = meg.get("/away").int_at("away.size") == 1
    expect is_away == (statuses[0] == 201)
    expect is_away == (meg.get("/roster?forecaster={bo.id}").text_at("shifts.0.id") == b)
  })
}

// A refusal is explained after its write is over, so the manager's change may come in between.
test "a refusal still gives its reason if the roster changes as it's made" {
  with_office(office => {
    Office { meg, ann, bo, cy } = office
    offered = roster_night(meg, ann, 5)
    id = ann.propose([give(offered, bo)]).text_at("id")
    nights = [2, 3, 4].map(day => roster_night(meg, bo, day))

    // One makes it acceptable, and the other makes it outdated.
    (moved, status_after) = each((nights[1], 200), (offered, 409))
    replies = simulate(only: [], () => tasks.map_index(2, i => {
      if i == 0 { bo.agree(id) } else { meg.post("/roster", batch([give(moved, cy)])) }
    }))

    expect replies[1].status() == 200
    if replies[0].status() != status_after {
      expect replies[0].status() == 422 and replies[0].text_at("problems.0.shift.id") == offered
      expect not replies[0].json_at("problems").contains(cy.id)
      expect bo.client.get("/proposals/{id}").text_at("status") == "pending"
    }
  })
}

// This runs with each fault in turn, such as a crash, a power loss or a full disk.
test "whatever fails, a swap is made whole or not at all, and a retry makes it once" {
  with_office(office => {
    Office { meg, ann, bo, .. } = office
    id = ann.propose([swap(roster_night(meg, ann, 2), roster_night(meg, bo, 9))]).text_at("id")
    retrier = Person { ..bo, client: bo.client.with_header("idempotency-key", "once") }
    reply = simulate(() => retrier.agree(id))

    is_confirmed = ann.client.get("/proposals/{id}").text_at("status") == "confirmed"
    if reply.end is :status(200) { expect is_confirmed }
    expect office.holders() == if is_confirmed { [bo.id, ann.id] } else { [ann.id, bo.id] }
    expect retrier.agree(id).text_at("status") == "confirmed"
    expect office.holders() == [bo.id, ann.id]
  })
}
