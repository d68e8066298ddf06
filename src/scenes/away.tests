// Recording time away, and keeping shifts out of it.
import json
import tasks
import server/scenarios { wait }
import ./helpers {
  add, batch, describe_problems, enroll, enroll_account, give, is_refused_as_away, kill_and_restart,
  march, Office, period, periods_in, Person, record_away, retime, roster_night, roster_shift,
  sign_up, swap, two_day_shifts, with_office,
}

with scenarios

test "the office sees the periods that aren't over, in order of start, even after a restart" {
  with_office(office => {
    Office { meg, ann, bo, cy } = office
    later = ann.go_away("12T00:00", "13T00:00")
    expect later.status() == 201
    expect later.body
      == json.object()
        .put("id", later.text_at("id"))
        .put("forecaster", ann.id)
        .put("from", march("12T00:00"))
        .put("to", march("13T00:00"))
        .finish()

    overlapping = ann.go_away("11T00:00", "14T00:00").body
    begun = record_away(meg, bo, "01T00:00", "01T09:01").body
    over = bo.go_away("01T01:00", "01T09:00").body
    expect periods_in(cy.client.get("/away")) == [begun, overlapping, later.body]
    kill_and_restart()

    expect periods_in(meg.get("/away?from={march("01T08:59")}&forecaster={bo.id}")) == [begun, over]
    expect periods_in(meg.get("/away?from={march("13T00:00")}")) == [overlapping]
    expect sign_up("di").get("/away").status() == 403
  })
}

test "only a forecaster and the manager record or delete their time away" {
  with_office(office => {
    Office { meg, ann, bo, .. } = office
    expect record_away(bo.client, ann, "11T00:00", "12T00:00").status() == 403
    expect record_away(meg, Person { ..ann, id: "nobody" }, "11T00:00", "12T00:00").status() == 404
    for (recorder, deleter) in [(ann.client, meg), (meg, ann.client)] {
      id = record_away(recorder, ann, "11T00:00", "12T00:00").text_at("id")
      expect bo.client.delete("/away/{id}").status() == 403
      expect deleter.delete("/away/{id}").status() == 204
      expect deleter.delete("/away/{id}").status() == 404
    }

    expect meg.get("/away").body == `{"away":[],"next":null}`
  })
}

test "a period lasts from a minute to 366 days, and starts within two years" {
  with_office(office => {
    path = "/forecasters/{office.ann.id}/away"
    for (from, to, status) in [
      ("2027-03-11T00:00:00Z", "2027-03-11T00:00:00Z", 400),
      ("2027-03-11T00:01:00Z", "2027-03-11T00:00:00Z", 400),
      ("2027-03-11T00:00:00Z", "2027-03-11T00:01:00Z", 201),
      ("2027-03-11T00:00:00Z", "2027-03-11T00:01:30Z", 400),
      ("2026-03-01T00:00:00Z", "2027-03-02T00:00:00Z", 201),
      ("2026-03-01T00:00:00Z", "2027-03-02T00:01:00Z", 400),
      ("2026-03-01T00:00:00Z", "2027-03-03T00:00:00Z", 400),
      ("2029-03-01T09:00:00Z", "2030-03-01T00:00:00Z", 201),
      ("2029-03-01T09:01:00Z", "2030-03-01T00:00:00Z", 400),
      ("2000-01-01T00:00:00Z", "2000-01-02T00:00:00Z", 201),
    ] {
      expect office.ann.client.post(path, period(from, to)).status() == status
    }

    expect office.meg.get("/away?from={march("01T23:59")}").int_at("away.size") == 3
  })
}

test "a forecaster has at most 100 periods that aren't over" {
  with_office(office => {
    Office { meg, ann, bo, .. } = office
    expect ann.go_away("01T00:00", "01T10:00").status() == 201
    for _ in 0..99 { expect ann.go_away("11T00:00", "12T00:00").status() == 201 }
    for client in [ann.client, meg] {
      refused = record_away(client, ann, "20T00:00", "21T00:00")
      expect refused.status() == 409 and refused.text_at("error") == "too_many_periods"
    }

    expect ann.go_away("01T00:00", "01T09:00").status() == 201
    expect bo.go_away("20T00:00", "21T00:00").status() == 201
    wait(1h)
    expect ann.go_away("20T00:00", "21T00:00").status() == 201
    expect ann.go_away("20T00:00", "21T00:00").status() == 409
  })
}

test "a forecaster has at most 2,000 periods in all, even if they're over" {
  set_time_limit(2m)
  with_office(office => {
    Office { meg, ann, bo, .. } = office
    ids = List.filled_by(2_000, _ => bo.go_away("01T00:00", "01T01:00").text_at("id"))
    for client in [bo.client, meg] {
      for (from, to) in [("01T02:00", "01T03:00"), ("20T00:00", "21T00:00")] {
        refused = record_away(client, bo, from, to)
        expect refused.status() == 409 and refused.text_at("error") == "too_many_periods"
      }
    }

    expect ann.go_away("01T02:00", "01T03:00").status() == 201
    expect bo.client.delete("/away/{ids[0]}").status() == 204

    // He and the manager both ask for the last place.
    statuses = tasks.map_index(2, i => {
      record_away([bo.client, meg][i], bo, "20T00:00", "21T00:00").status()
    })

    expect statuses.sorted() == [201, 409]
  })
}

test "too many periods is the answer before any shift that the new one overlaps" {
  with_office(office => {
    Office { meg, ann, .. } = office
    a = roster_shift(meg, ann, "11T09:00", "11T17:00")
    ids = List.filled_by(100, _ => ann.go_away("21T00:00", "22T00:00").text_at("id"))
    refused = ann.go_away("11T00:00", "12T00:00")
    expect refused.status() == 409 and refused.text_at("error") == "too_many_periods"
    expect ann.client.delete("/away/{ids[0]}").status() == 204
    expect is_refused_as_away(ann.go_away("11T00:00", "12T00:00"), [a])
  })
}

test "a long list of periods comes in pages" {
  set_time_limit(2m)
  with_office(office => {
    ids = List.filled_by(501, _ => office.ann.go_away("01T00:00", "01T01:00").text_at("id"))
    path = "/away?from={march("01T00:00")}"
    first = office.bo.client.get(path)
    expect first.int_at("away.size") == 500 and first.text_at("away.499.id") == ids[499]
    second = office.bo.client.get("{path}&cursor={first.text_at("next")}")
    expect second.text_at("away.0.id") == ids[500] and second.json_at("next") == "null"
  })
}

test "removing a forecaster deletes their periods, and nobody else's" {
  with_office(office => {
    Office { meg, ann, bo, .. } = office
    for (from, to) in [("01T00:00", "01T01:00"), ("30T00:00", "31T00:00")] {
      expect ann.go_away(from, to).status() == 201
    }

    his = bo.go_away("30T00:00", "31T00:00").body
    expect meg.delete("/forecasters/{ann.id}").status() == 204
    expect ann.go_away("30T00:00", "31T00:00").status() == 403
    _ = enroll_account(meg, ann.client)
    expect periods_in(meg.get("/away?from={march("01T00:00")}")) == [his]
  })
}

test "a period is refused for each shift that it overlaps, even one that's over" {
  with_office(office => {
    Office { meg, ann, .. } = office
    (a, _) = two_day_shifts(office)
    worked = roster_shift(meg, ann, "01T00:00", "01T08:00")
    night = roster_night(meg, ann, 5)
    for client in [ann.client, meg] {
      refused = record_away(client, ann, "01T07:59", "11T09:01")
      expect is_refused_as_away(refused, [worked, night, a])
    }

    expect is_refused_as_away(ann.go_away("01T08:00", "11T09:00"), [night])
    expect meg.get("/away").int_at("away.size") == 0
    expect ann.go_away("06T06:15", "11T09:00").status() == 201
  })
}

test "no kind of change leaves someone a shift while they're away, whoever asks" {
  with_office(office => {
    Office { meg, ann, bo, .. } = office
    (a, b) = two_day_shifts(office)
    id = bo.go_away("11T16:59", "13T09:00").text_at("id")
    changes = [
      give(a, bo),
      swap(a, b),
      retime(b, "start", "13T08:59"),
      add(bo, "12T09:00", "12T17:00"),
    ]
    for change in changes {
      for reply in [
        meg.post("/roster", batch([change])),
        bo.propose([change]),
        bo.assess([change]),
      ] {
        expect reply.int_at("problems.size") == 1 and reply.text_at("problems.0.type") == "away"
        expect reply.text_at("problems.0.shift.forecaster") == bo.id
      }
    }

    expect office.holders() == [ann.id, bo.id]
    expect meg.delete("/away/{id}").status() == 204
    expect meg.post("/roster", batch([give(a, bo)])).status() == 200
  })
}

test "for sleep, time away is ordinary free time" {
  with_office(office => {
    Office { meg, ann, .. } = office
    for day in [2, 3, 5] { _ = roster_night(meg, ann, day) }
    path = "/forecasters/{ann.id}/outlook"
    scored = meg.get(path).body
    expect ann.go_away("04T06:15", "05T22:00").status() == 201
    expect meg.get(path).body == scored
  })
}

test "time away blocks a consent, but leaves the proposal open" {
  with_office(office => {
    Office { meg, ann, .. } = office
    (a, _) = two_day_shifts(office)
    di = enroll(meg, "di")
    id = ann.propose([give(a, di)]).text_at("id")
    away = record_away(meg, di, "11T00:00", "12T00:00").text_at("id")
    kill_and_restart()

    shown = di.client.get("/proposals/{id}")
    expect shown.text_at("status") == "pending" and shown.json_at("outdated") == "false"
    expect is_refused_as_away(di.agree(id), [a])
    expect di.client.delete("/away/{away}").status() == 204
    expect di.agree(id).text_at("status") == "confirmed"
  })
}

test "a shift may touch time away, and has one problem however many periods it overlaps" {
  with_office(office => {
    (meg, di) = (office.meg, enroll(office.meg, "di"))
    expect di.go_away("15T17:00", "16T00:00").status() == 201
    expect di.go_away("15T17:30", "17T00:00").status() == 201
    id = roster_shift(meg, di, "15T09:00", "15T17:00")
    expect is_refused_as_away(di.propose([retime(id, "end", "15T18:00")]), [id])
  })
}

test "a rest day passes over colleagues who are away, until there's nobody left" {
  with_office(office => {
    Office { meg, ann, bo, cy } = office
    di = enroll(meg, "di")
    _ = enroll(meg, "ed", desks: [])
    nights = [22, 23, 24].map(day => roster_night(meg, ann, day))
    for person in [bo, cy] {
      expect person.go_away("21T00:00", "26T00:00").status() == 201
    }

    extra = [add(ann, "21T22:00", "22T06:15")]
    assessed = ann.assess(extra)
    expect describe_problems(assessed, "problems", []) == ["too_tiring on {nights[2]}"]
    expect assessed.int_at("problems.0.score") == 11 and assessed.int_at("suggestions.size") == 2
    expect assessed.text_at("suggestions.0.fixes.0.shift.id") == "new-0"
    expect assessed.text_at("suggestions.0.fixes.0.start") == march("22T01:45")
    expect assessed.text_at("suggestions.1.fixes.0.date") == "2027-03-24"
    expect assessed.text_at("suggestions.1.fixes.0.covered_by") == di.id

    expect di.go_away("21T00:00", "26T00:00").status() == 201
    expect ann.assess(extra).json_at("suggestions") == "[{assessed.json_at("suggestions.0")}]"
  })
}
