// These tests run the real server on a simulated network, disk and clock, which starts on Monday
// 2027-03-01 just after 09:00 UTC.
import json
import random
import tasks
import server/access_test { Customer }
import server/request_search
import server/scenarios { Reply, TestClient, wait }
import server/two_worlds
import ./samples { by_stretch_alone }
import ./scenes/helpers {
  add, batch, describe_problems, drop, enroll, enroll_account, give, is_refused_as_away,
  is_refused_as_outdated, is_refused_for, items_at, kill_and_restart, leave_early, log_in, march,
  night_owl_habits, Office, open_office, period, periods_in, Person, qualify, record_away,
  restart_with_manager, retime, roster_night, roster_shift, set_desk, set_tables, sign_up,
  suggested_changes, swap, time_on, two_day_shifts, uncovered, usual_habits, with_office,
}

pub fn with_server(scene: fn()) {
  scenarios.run(main, settings: ["MANAGER_NAME=meg", "MANAGER_PASSWORD=meg password"], scene)
}

// ## Time away

test "the office sees the periods that aren't over, in order of start, even after a restart"
    with scenarios {
  with_office(office => {
    Office { meg, ann, bo, cy } = office
    later = ann.go_away("12T00:00", "13T00:00")
    expect later.status() == 201
    expect later.body
      == json.object()
        .put("id", later.text_at("id"))
        .put("forecaster", ann.id)
        .put("from", march("12T00:00"))
        .put("to", march("13T00:00"))
        .finish()

    overlapping = ann.go_away("11T00:00", "14T00:00").body
    begun = record_away(meg, bo, "01T00:00", "01T09:01").body
    over = bo.go_away("01T01:00", "01T09:00").body
    expect periods_in(cy.client.get("/away")) == [begun, overlapping, later.body]
    kill_and_restart()

    expect periods_in(meg.get("/away?from={march("01T08:59")}&forecaster={bo.id}")) == [begun, over]
    expect periods_in(meg.get("/away?from={march("13T00:00")}")) == [overlapping]
    expect sign_up("di").get("/away").status() == 403
  })
}

test "only a forecaster and the manager record or delete their time away" with scenarios {
  with_office(office => {
    Office { meg, ann, bo, .. } = office
    expect record_away(bo.client, ann, "11T00:00", "12T00:00").status() == 403
    expect record_away(meg, Person { ..ann, id: "nobody" }, "11T00:00", "12T00:00").status() == 404
    for (recorder, deleter) in [(ann.client, meg), (meg, ann.client)] {
      id = record_away(recorder, ann, "11T00:00", "12T00:00").text_at("id")
      expect bo.client.delete("/away/{id}").status() == 403
      expect deleter.delete("/away/{id}").status() == 204
      expect deleter.delete("/away/{id}").status() == 404
    }

    expect meg.get("/away").body == `{"away":[],"next":null}`
  })
}

test "a period lasts from a minute to 366 days, and starts within two years" with scenarios {
  with_office(office => {
    path = "/forecasters/{office.ann.id}/away"
    for (from, to, status) in [
      ("2027-03-11T00:00:00Z", "2027-03-11T00:00:00Z", 400),
      ("2027-03-11T00:01:00Z", "2027-03-11T00:00:00Z", 400),
      ("2027-03-11T00:00:00Z", "2027-03-11T00:01:00Z", 201),
      ("2027-03-11T00:00:00Z", "2027-03-11T00:01:30Z", 400),
      ("2026-03-01T00:00:00Z", "2027-03-02T00:00:00Z", 201),
      ("2026-03-01T00:00:00Z", "2027-03-02T00:01:00Z", 400),
      ("2026-03-01T00:00:00Z", "2027-03-03T00:00:00Z", 400),
      ("2029-03-01T09:00:00Z", "2030-03-01T00:00:00Z", 201),
      ("2029-03-01T09:01:00Z", "2030-03-01T00:00:00Z", 400),
      ("2000-01-01T00:00:00Z", "2000-01-02T00:00:00Z", 201),
    ] {
      expect office.ann.client.post(path, period(from, to)).status() == status
    }

    expect office.meg.get("/away?from={march("01T23:59")}").int_at("away.size") == 3
  })
}

test "a forecaster has at most 100 periods that aren't over" with scenarios {
  with_office(office => {
    Office { meg, ann, bo, .. } = office
    expect ann.go_away("01T00:00", "01T10:00").status() == 201
    for _ in 0..99 { expect ann.go_away("11T00:00", "12T00:00").status() == 201 }
    for client in [ann.client, meg] {
      refused = record_away(client, ann, "20T00:00", "21T00:00")
      expect refused.status() == 409 and refused.text_at("error") == "too_many_periods"
    }

    expect ann.go_away("01T00:00", "01T09:00").status() == 201
    expect bo.go_away("20T00:00", "21T00:00").status() == 201
    wait(1h)
    expect ann.go_away("20T00:00", "21T00:00").status() == 201
    expect ann.go_away("20T00:00", "21T00:00").status() == 409
  })
}

test "a forecaster has at most 2,000 periods in all, even if they're over" with scenarios {
  set_time_limit(2m)
  with_office(office => {
    Office { meg, ann, bo, .. } = office
    ids = List.filled_by(2_000, _ => bo.go_away("01T00:00", "01T01:00").text_at("id"))
    for client in [bo.client, meg] {
      for (from, to) in [("01T02:00", "01T03:00"), ("20T00:00", "21T00:00")] {
        refused = record_away(client, bo, from, to)
        expect refused.status() == 409 and refused.text_at("error") == "too_many_periods"
      }
    }

    expect ann.go_away("01T02:00", "01T03:00").status() == 201
    expect bo.client.delete("/away/{ids[0]}").status() == 204

    // He and the manager both ask for the last place.
    statuses = tasks.map_index(2, i => {
      record_away([bo.client, meg][i], bo, "20T00:00", "21T00:00").status()
    })

    expect statuses.sorted() == [201, 409]
  })
}

test "a long list of periods comes in pages" with scenarios {
  set_time_limit(2m)
  with_office(office => {
    ids = List.filled_by(501, _ => office.ann.go_away("01T00:00", "01T01:00").text_at("id"))
    path = "/away?from={march("01T00:00")}"
    first = office.bo.client.get(path)
    expect first.int_at("away.size") == 500 and first.text_at("away.499.id") == ids[499]
    second = office.bo.client.get("{path}&cursor={first.text_at("next")}")
    expect second.text_at("away.0.id") == ids[500] and second.json_at("next") == "null"
  })
}

test "removing a forecaster deletes their periods, and nobody else's" with scenarios {
  with_office(office => {
    Office { meg, ann, bo, .. } = office
    for (from, to) in [("01T00:00", "01T01:00"), ("30T00:00", "31T00:00")] {
      expect ann.go_away(from, to).status() == 201
    }

    his = bo.go_away("30T00:00", "31T00:00").body
    expect meg.delete("/forecasters/{ann.id}").status() == 204
    expect ann.go_away("30T00:00", "31T00:00").status() == 403
    _ = enroll_account(meg, ann.client)
    expect periods_in(meg.get("/away?from={march("01T00:00")}")) == [his]
  })
}

test "a period is refused for each shift that it overlaps, even one that's over" with scenarios {
  with_office(office => {
    Office { meg, ann, .. } = office
    (a, _) = two_day_shifts(office)
    worked = roster_shift(meg, ann, "01T00:00", "01T08:00")
    night = roster_night(meg, ann, 5)
    for client in [ann.client, meg] {
      refused = record_away(client, ann, "01T07:59", "11T09:01")
      expect is_refused_as_away(refused, [worked, night, a])
    }

    expect is_refused_as_away(ann.go_away("01T08:00", "11T09:00"), [night])
    expect meg.get("/away").int_at("away.size") == 0
    expect ann.go_away("06T06:15", "11T09:00").status() == 201
  })
}

test "no kind of change leaves someone a shift while they're away, whoever asks" with scenarios {
  with_office(office => {
    Office { meg, ann, bo, .. } = office
    (a, b) = two_day_shifts(office)
    id = bo.go_away("11T16:59", "13T09:00").text_at("id")
    changes = [
      give(a, bo),
      swap(a, b),
      retime(b, "start", "13T08:59"),
      add(bo, "12T09:00", "12T17:00"),
    ]
    for change in changes {
      for reply in [
        meg.post("/roster", batch([change])),
        bo.propose([change]),
        bo.assess([change]),
      ] {
        expect reply.int_at("problems.size") == 1 and reply.text_at("problems.0.type") == "away"
        expect reply.text_at("problems.0.shift.forecaster") == bo.id
      }
    }

    expect office.holders() == [ann.id, bo.id]
    expect meg.delete("/away/{id}").status() == 204
    expect meg.post("/roster", batch([give(a, bo)])).status() == 200
  })
}

test "for sleep, time away is ordinary free time" with scenarios {
  with_office(office => {
    Office { meg, ann, .. } = office
    for day in [2, 3, 5] { _ = roster_night(meg, ann, day) }
    path = "/forecasters/{ann.id}/outlook"
    scored = meg.get(path).body
    expect ann.go_away("04T06:15", "05T22:00").status() == 201
    expect meg.get(path).body == scored
  })
}

test "time away blocks a consent, but leaves the proposal open" with scenarios {
  with_office(office => {
    Office { meg, ann, .. } = office
    (a, _) = two_day_shifts(office)
    di = enroll(meg, "di")
    id = ann.propose([give(a, di)]).text_at("id")
    away = record_away(meg, di, "11T00:00", "12T00:00").text_at("id")
    kill_and_restart()

    shown = di.client.get("/proposals/{id}")
    expect shown.text_at("status") == "pending" and shown.json_at("outdated") == "false"
    expect is_refused_as_away(di.agree(id), [a])
    expect di.client.delete("/away/{away}").status() == 204
    expect di.agree(id).text_at("status") == "confirmed"
  })
}

test "a shift may touch time away, and has one problem however many periods it overlaps"
    with scenarios {
  with_office(office => {
    (meg, di) = (office.meg, enroll(office.meg, "di"))
    expect di.go_away("15T17:00", "16T00:00").status() == 201
    expect di.go_away("15T17:30", "17T00:00").status() == 201
    id = roster_shift(meg, di, "15T09:00", "15T17:00")
    expect is_refused_as_away(di.propose([retime(id, "end", "15T18:00")]), [id])
  })
}

test "a rest day passes over colleagues who are away, until there's nobody left" with scenarios {
  with_office(office => {
    Office { meg, ann, bo, cy } = office
    di = enroll(meg, "di")
    _ = enroll(meg, "ed", desks: [])
    nights = [22, 23, 24].map(day => roster_night(meg, ann, day))
    for person in [bo, cy] {
      expect person.go_away("21T00:00", "26T00:00").status() == 201
    }

    extra = [add(ann, "21T22:00", "22T06:15")]
    assessed = ann.assess(extra)
    expect describe_problems(assessed, "problems", []) == ["too_tiring on {nights[2]}"]
    expect assessed.int_at("problems.0.score") == 11 and assessed.int_at("suggestions.size") == 2
    expect assessed.text_at("suggestions.0.fixes.0.shift.id") == "new-0"
    expect assessed.text_at("suggestions.0.fixes.0.start") == march("22T01:45")
    expect assessed.text_at("suggestions.1.fixes.0.date") == "2027-03-24"
    expect assessed.text_at("suggestions.1.fixes.0.covered_by") == di.id

    expect di.go_away("21T00:00", "26T00:00").status() == 201
    expect ann.assess(extra).json_at("suggestions") == "[{assessed.json_at("suggestions.0")}]"
  })
}

// ## Who can take a shift

// The office with a second desk, and two more people. Di is qualified for "taf", and Ed for
// "sigmet" alone. Each of `a`, `b`, `c` and `e` is the id of the shift that's held by the person
// with that initial.
data Week { office: Office, di: Person, a: Text, b: Text, c: Text, e: Text }

fn with_week(scene: fn(Week)) {
  with_office(office => {
    meg = office.meg
    (a, b) = two_day_shifts(office)
    set_desk(meg, "sigmet")
    (di, ed) = (enroll(meg, "di"), enroll(meg, "ed", ["sigmet"]))
    e = roster_shift(meg, ed, "12T09:00", "12T17:00", "sigmet")
    scene(Week { office, di, a, b, c: roster_night(meg, office.cy, 10), e })
  })
}

fn Week.letters(self) -> List<(Text, Text)> { [(@a, "A"), (@b, "B"), (@c, "C"), (@e, "E")] }

fn Week.ask(self, query: Str = "") -> Reply {
  @office.ann.client.get("/shifts/{@a}/options{query}")
}

// Each of the options that Ann is given for A, in a few words.
fn Week.options(self, query: Str = "") -> List<Text> {
  reply = @ask(query)
  List.filled_by(reply.int_at("options.size"), i => {
    if reply.text_at("options.{i}.type") == "give" {
      return "give to {reply.text_at("options.{i}.name")}"
    }

    other = reply.text_at("options.{i}.changes.0.other")
    "swap with {@letters().first_where(letter => letter.0 == other)?.1 else other}"
  })
}

fn Week.ruled_out(self) -> List<Text> {
  reply = @ask()
  List.filled_by(reply.int_at("ruled_out.size"), i => {
    problems = describe_problems(reply, "ruled_out.{i}.problems", @letters())
    "{reply.text_at("ruled_out.{i}.name")}: {problems.join(", ")}"
  })
}

const every_option: List<Text> = ["give to di", "give to bo", "swap with C", "swap with B"]

test "a shift's options come in order, and can be proposed as they are" with scenarios {
  with_week(week => {
    Office { meg, ann, cy, .. } = week.office
    Week { a, .. } = week
    expect week.options() == every_option
    expect week.ruled_out()
      == ["cy: too_tiring on A", "ed: not_qualified on A, {uncovered("11T09:15", "11T17:00")}"]

    (hers, megs) = (week.ask(), meg.get("/shifts/{a}/options"))
    expect not hers.contains("score") and megs.int_at("ruled_out.0.problems.0.score") == 17
    expect megs.body.replace(`"score":17,`, "") == hers.body
    expect hers.text_at("ruled_out.0.forecaster") == cy.id
    expect hers.text_at("options.2.forecaster") == cy.id and hers.text_at("options.2.name") == "cy"
    expect meg.get("/proposals").int_at("proposals.size") == 0

    offer = ann.propose_seen(items_at(hers, "options.2.changes"), items_at(hers, "options.2.edits"))
    expect offer.status() == 201
    expect cy.agree(offer.text_at("id")).text_at("status") == "confirmed"
  })
}

test "the window is 1 to 14 days either way, with its ends, and 7 by default" with scenarios {
  with_week(week => {
    Office { meg, bo, .. } = week.office
    expect week.options("?days=2") == every_option
    expect week.options("?days=1") == ["give to bo", "give to di", "swap with C"]
    for days in ["0", "15", "-1", "1.5", "week", ""] {
      expect week.ask("?days={days}").status() == 400
    }

    inside = roster_shift(meg, bo, "04T09:00", "04T17:00")
    outside = roster_shift(meg, bo, "18T09:01", "18T17:00")
    expect week.options() == every_option + ["swap with {inside}"]
    expect week.options("?days=14") == every_option + ["swap with {inside}", "swap with {outside}"]
  })
}

test "only the holder and the manager get options, and only before the shift starts"
    with scenarios {
  with_week(week => {
    Office { meg, bo, .. } = week.office
    Week { di, a, .. } = week
    expect bo.client.get("/shifts/{a}/options").status() == 403
    expect bo.client.get("/shifts/nothing/options").status() == 404

    yesterday = add(di, "01T09:00", "01T17:00").replace("03-01", "02-28")
    worked = meg.post("/roster", batch([yesterday])).text_at("edits.0.after.id")
    for id in [worked, roster_shift(meg, di, "01T09:00", "01T17:00")] {
      refused = di.client.get("/shifts/{id}/options")
      expect refused.status() == 422 and refused.text_at("error") == "already_started"
      expect describe_problems(refused, "problems", []) == ["already_started on {id}"]
    }
  })
}

test "there are no options until the manager has set the tables" with scenarios {
  with_office(has_tables: false, office => {
    Office { meg, ann, .. } = office
    refused = ann.client.get("/shifts/{roster_night(meg, ann, 2)}/options")
    expect refused.status() == 409 and refused.text_at("error") == "no_scoring"
  })
}

test "a colleague who is away for a minute of the shift is ruled out" with scenarios {
  with_week(week => {
    Office { meg, .. } = week.office
    Week { di, a, .. } = week
    others = week.ruled_out()
    away = di.go_away("11T16:59", "12T00:00")
    expect away.status() == 201
    expect week.options() == ["give to bo", "swap with C", "swap with B"]
    expect week.ruled_out() == [others[0], "di: away on A", others[1]]
    expect is_refused_as_away(meg.post("/roster", batch([give(a, di)])), [a])

    expect meg.delete("/away/{away.text_at("id")}").status() == 204
    expect record_away(meg, di, "11T17:00", "12T00:00").status() == 201
    expect week.options() == every_option
  })
}

test "a day off is had by handing its shift on first" with scenarios {
  with_week(week => {
    Office { ann, bo, .. } = week.office
    Week { di, a, .. } = week
    expect is_refused_as_away(ann.go_away("11T00:00", "12T00:00"), [a])
    expect ann.client.get("/away").int_at("away.size") == 0
    other_day = ann.go_away("13T00:00", "14T00:00")
    expect week.options() == ["give to di", "give to bo", "swap with C"]

    expect di.agree(ann.propose([give(a, di)]).text_at("id")).text_at("status") == "confirmed"
    day_off = ann.go_away("11T00:00", "12T00:00")
    expect day_off.status() == 201
    expect periods_in(bo.client.get("/away")) == [day_off.body, other_day.body]
  })
}

// ## Leaving early

// Ann works from 09:00 to 17:00 on the 11th, and the scene is given that shift's id. Cy works the
// night before.
fn with_day_to_leave(handover_minutes: Int, scene: fn(Office, Text)) {
  with_office(handover_minutes, office => {
    Office { meg, ann, cy, .. } = office
    _ = roster_shift(meg, cy, "10T22:00", "11T06:00")
    scene(office, roster_shift(meg, ann, "11T09:00", "11T17:00"))
  })
}

// The shift at this path of the reply, in a few words.
fn Office.describe_shift(self, reply: Reply, path: Str) -> Text {
  holder = reply.text_at("{path}.forecaster")
  names = [(@ann.id, "ann"), (@bo.id, "bo"), (@cy.id, "cy")]
  (start, end) = (reply.text_at("{path}.start"), reply.text_at("{path}.end"))
  "{names.first_where(name => name.0 == holder)?.1 else holder} {start[11..16]}-{end[11..16]}"
}

// The shifts that come after Cy's night.
fn Office.day_shifts(self) -> List<Text> {
  listed = @meg.get("/roster?from={march("11T06:00")}")
  List.filled_by(listed.int_at("shifts.size"), i => @describe_shift(listed, "shifts.{i}"))
}

test "leaving early comes to two edits, and frees the rest of the shift" with scenarios {
  with_day_to_leave(0, (office, a) => {
    Office { ann, bo, .. } = office
    changes = [leave_early(a, "11T14:00", bo)]
    assessed = ann.assess(changes)
    expect assessed.json_at("acceptable") == "true" and assessed.int_at("edits.size") == 2
    expect assessed.json_at("parties") == json.encode([ann.id, bo.id])
    expect assessed.text_at("edits.0.after.id") == a
    expect office.describe_shift(assessed, "edits.0.after") == "ann 09:00-14:00"
    expect assessed.json_at("edits.1.before") == "null"
    expect office.describe_shift(assessed, "edits.1.after") == "bo 14:00-17:00"

    offer = ann.propose_seen(changes, ann.edits_for(changes))
    expect offer.status() == 201
    expect bo.agree(offer.text_at("id")).text_at("status") == "confirmed"
    kill_and_restart()

    expect office.day_shifts() == ["ann 09:00-14:00", "bo 14:00-17:00"]
    expect ann.go_away("11T14:00", "11T17:00").status() == 201
  })
}

test "the colleague may propose to take over, but nobody else may" with scenarios {
  with_day_to_leave(0, (office, a) => {
    Office { ann, bo, cy, .. } = office
    change = leave_early(a, "11T14:00", bo)
    offer = bo.propose([change])
    expect offer.status() == 201 and cy.propose([change]).status() == 403
    expect office.day_shifts() == ["ann 09:00-17:00"]
    expect ann.agree(offer.text_at("id")).text_at("status") == "confirmed"
    expect office.day_shifts() == ["ann 09:00-14:00", "bo 14:00-17:00"]
  })
}

test "a shift is left to someone else, at least 15 minutes from either end" with scenarios {
  with_day_to_leave(0, (office, a) => {
    Office { ann, bo, .. } = office
    for at in ["11T09:15", "11T16:45"] {
      assessed = ann.assess([leave_early(a, at, bo)])
      expect assessed.json_at("acceptable") == "true"
    }

    good = leave_early(a, "11T14:00", bo)
    for (change, code) in [
      (leave_early(a, "11T09:14", bo), "bad_length"),
      (leave_early(a, "11T16:46", bo), "bad_length"),
      (leave_early(a, "11T17:00", bo), "bad_length"),
      (good.replace(bo.id, ann.id), "same_forecaster"),
      (good.replace(a, "nothing"), "unknown_shift"),
      (good.replace(bo.id, "nobody"), "unknown_forecaster"),
    ] {
      refused = ann.assess([change])
      expect refused.status() == 400 and refused.text_at("error") == code
    }

    expect ann.propose([good.replace("14:00:00", "14:00:30")]).status() == 400
  })
}

test "a colleague who would be too tired to take over gets suggestions that work" with scenarios {
  with_day_to_leave(0, (office, a) => {
    Office { meg, ann, cy, .. } = office
    change = leave_early(a, "11T12:00", cy)
    refused = ann.propose([change])
    expect refused.status() == 422 and not refused.json_at("problems").contains("score")
    expect describe_problems(refused, "problems", []) == ["too_tiring on new-0"]
    expect office.describe_shift(refused, "problems.0.shift") == "cy 12:00-17:00"
    expect meg.post("/assessments", batch([change])).int_at("problems.0.score") == 16

    mended = List.filled_by(refused.int_at("suggestions.size"), i => suggested_changes(refused, i))
    for changes in mended { expect ann.assess(changes).json_at("acceptable") == "true" }
    expect ann.assess([leave_early(a, "11T13:00", cy)]).json_at("acceptable") == "true"

    expect refused.text_at("suggestions.0.fixes.0.start") == march("11T13:00")
    expect refused.text_at("suggestions.0.fixes.0.covered_by") == ann.id
    expect cy.agree(ann.propose(mended[0]).text_at("id")).status() == 200
    expect office.day_shifts() == ["ann 09:00-13:00", "cy 13:00-17:00"]
  })
}

test "whoever stays on for a later start may hold a shift that the same list adds" with scenarios {
  with_day_to_leave(0, (office, a) => {
    Office { ann, bo, cy, .. } = office
    changes = each<List<Text>>(
      [leave_early(a, "11T12:00", cy), leave_early(a, "11T10:00", bo)],
      [
        retime(a, "end", "11T10:00"),
        add(cy, "11T12:00", "11T17:00"),
        add(bo, "11T10:00", "11T12:00"),
      ],
    )

    refused = ann.propose(changes)
    expect refused.status() == 422 and refused.int_at("problems.size") == 1
    expect refused.text_at("problems.0.type") == "too_tiring"
    expect office.describe_shift(refused, "problems.0.shift") == "cy 12:00-17:00"
    expect refused.text_at("suggestions.0.fixes.0.type") == "later_start"
    expect refused.text_at("suggestions.0.fixes.0.start") == march("11T13:00")
    expect refused.text_at("suggestions.0.fixes.0.covered_by") == bo.id

    id = ann.propose(suggested_changes(refused)).text_at("id")
    expect bo.agree(id).status() == 200 and cy.agree(id).text_at("status") == "confirmed"
    expect office.day_shifts() == ["ann 09:00-10:00", "bo 10:00-13:00", "cy 13:00-17:00"]
  })
}

test "a colleague who is away for part of the rest can't be left it, whoever asks" with scenarios {
  with_day_to_leave(0, (office, a) => {
    Office { meg, ann, bo, .. } = office
    expect bo.go_away("11T16:00", "11T18:00").status() == 201
    change = leave_early(a, "11T14:00", bo)
    for refused in [ann.propose([change]), meg.post("/roster", batch([change]))] {
      expect refused.status() == 422 and refused.int_at("problems.size") == 1
      expect refused.text_at("problems.0.type") == "away"
      expect office.describe_shift(refused, "problems.0.shift") == "bo 14:00-17:00"
    }

    expect office.day_shifts() == ["ann 09:00-17:00"]
  })
}

test "leaving early sees the shift as earlier changes left it" with scenarios {
  with_day_to_leave(0, (office, a) => {
    Office { ann, bo, cy, .. } = office
    (to_cy, to_bo) = (leave_early(a, "11T14:00", cy), leave_early(a, "11T11:00", bo))
    expect ann.propose([to_bo, to_cy]).status() == 400
    expect ann.propose([give(a, bo), to_bo]).text_at("error") == "same_forecaster"

    id = ann.propose([to_cy, to_bo]).text_at("id")
    expect bo.agree(id).text_at("status") == "pending"
    expect cy.agree(id).text_at("status") == "confirmed"
    expect office.day_shifts() == ["ann 09:00-11:00", "bo 11:00-14:00", "cy 14:00-17:00"]
  })
}

test "only the manager lets someone leave a shift that has started" with scenarios {
  with_day_to_leave(0, (office, _) => {
    Office { meg, ann, bo, .. } = office
    begun = roster_shift(meg, ann, "01T07:00", "01T15:00")
    change = leave_early(begun, "01T11:00", bo)
    refused = ann.propose([change])
    expect refused.status() == 422
    expect describe_problems(refused, "problems", []) == ["already_started on {begun}"]

    expect meg.post("/roster", batch([change])).status() == 200
    listed = meg.get("/roster")
    expect office.describe_shift(listed, "shifts.0") == "ann 07:00-11:00"
    expect office.describe_shift(listed, "shifts.1") == "bo 11:00-15:00"
  })
}

test "the colleague comes in for the handover, but not before the shift starts" with scenarios {
  for (at, his) in [
    ("14:00", "13:30"),
    ("16:45", "16:15"),
    ("09:31", "09:01"),
    ("09:15", "09:00"),
  ] {
    with_day_to_leave(30, (office, a) => {
      Office { ann, bo, .. } = office
      expect ann.propose([leave_early(a, "11T16:46", bo)]).status() == 400

      id = ann.propose([leave_early(a, "11T{at}", bo)]).text_at("id")
      expect bo.agree(id).text_at("status") == "confirmed"
      expect office.day_shifts() == ["ann 09:00-{at}", "bo {his}-17:00"]
      expect ann.go_away("11T{at}", "11T17:00").status() == 201
    })
  }
}

test "the colleague has to be free for the handover too" with scenarios {
  with_day_to_leave(30, (office, a) => {
    Office { meg, ann, bo, .. } = office
    _ = roster_shift(meg, bo, "11T10:00", "11T14:00")
    expect describe_problems(ann.propose([leave_early(a, "11T14:29", bo)]), "problems", [])
      == ["double_booked on new-0"]
    expect ann.propose([leave_early(a, "11T14:30", bo)]).status() == 201
  })
}

test "a pending offer keeps its times when the handover changes" with scenarios {
  with_office(office => {
    Office { meg, ann, bo, cy } = office

    // Cy is on duty already, and stays long enough for the handover to be lengthened.
    _ = roster_shift(meg, cy, "01T08:00", "01T10:30")
    changes = [leave_early(roster_shift(meg, ann, "01T10:00", "01T17:00"), "01T14:00", bo)]
    (seen, id) = (ann.edits_for(changes), ann.propose(changes).text_at("id"))
    set_desk(meg, "taf", handover_minutes: 30)
    expect is_refused_as_outdated(ann.propose_seen(changes, seen))
    expect is_refused_for(bo.agree(id), [uncovered("01T14:00", "01T14:15")])

    set_desk(meg, "taf", handover_minutes: 0)
    expect bo.agree(id).text_at("status") == "confirmed"
    expect office.describe_shift(meg.get("/roster"), "shifts.2") == "bo 13:45-17:00"
  })
}

// Bo relieves Ann at 17:00 on the 11th, after a 15-minute handover, and stays until `end`. The
// scene is given the ids of her shift and his.
fn with_relief(end: Str, scene: fn(Office, Text, Text)) {
  with_day_to_leave(15, (office, a) => {
    scene(office, a, roster_shift(office.meg, office.bo, "11T16:45", end))
  })
}

test "my relief comes in early to finish my shift, whoever asks" with scenarios {
  with_relief("11T22:00", (office, a, b) => {
    Office { meg, ann, bo, .. } = office
    changes = [leave_early(a, "11T15:00", bo)]
    assessed = ann.assess(changes)
    expect assessed.json_at("acceptable") == "true" and assessed.int_at("edits.size") == 2
    expect ann.edits_for(changes)
      == ann.edits_for([retime(a, "end", "11T15:00"), retime(b, "start", "11T14:45")])

    if each(true, false) {
      expect bo.agree(ann.propose(changes).text_at("id")).text_at("status") == "confirmed"
    } else {
      expect meg.post("/roster", batch(changes)).status() == 200
    }

    expect office.day_shifts() == ["ann 09:00-15:00", "bo 14:45-22:00"]
    expect meg.get("/roster?forecaster={bo.id}").text_at("shifts.0.id") == b
    gaps = meg.get("/desks/taf/gaps")
    expect gaps.text_at("gaps.1.to") == march("11T09:15")
    expect gaps.text_at("gaps.2.from") == march("11T22:00")
  })
}

test "my relief can't come in while he's away" with scenarios {
  with_relief("11T22:00", (office, a, b) => {
    expect office.bo.go_away("11T14:00", "11T14:50").status() == 201
    expect is_refused_as_away(office.ann.propose([leave_early(a, "11T15:00", office.bo)]), [b])
  })
}

test "a relief who would be too tired is offered a later start, while I stay on" with scenarios {
  with_relief("12T02:00", (office, a, b) => {
    Office { ann, bo, .. } = office
    refused = ann.propose([leave_early(a, "11T10:00", bo)])
    expect refused.status() == 422
    expect describe_problems(refused, "problems", []) == ["too_tiring on {b}"]
    expect refused.text_at("suggestions.0.fixes.0.type") == "later_start"

    expect bo.agree(ann.propose(suggested_changes(refused)).text_at("id")).status() == 200
    expect office.day_shifts() == ["ann 09:00-12:30", "bo 12:15-02:00"]
  })
}

test "a colleague who starts as I end is no relief, and gets a new shift" with scenarios {
  with_day_to_leave(0, (office, a) => {
    Office { meg, ann, bo, .. } = office
    _ = roster_shift(meg, bo, "11T17:00", "11T22:00")
    expect bo.agree(ann.propose([leave_early(a, "11T15:00", bo)]).text_at("id")).status() == 200
    expect office.day_shifts() == ["ann 09:00-15:00", "bo 15:00-17:00", "bo 17:00-22:00"]
  })
}

test "a colleague who is due on another desk is no relief either" with scenarios {
  with_day_to_leave(15, (office, a) => {
    Office { meg, ann, bo, .. } = office
    set_desk(meg, "sigmet")
    qualify(meg, bo, ["sigmet", "taf"])
    _ = roster_shift(meg, bo, "11T16:45", "11T22:00", "sigmet")
    expect describe_problems(ann.propose([leave_early(a, "11T15:00", bo)]), "problems", [])
      == ["double_booked on new-0"]
  })
}

// ## Short notice

// Whether it's refused just because it's too late for this shift, which is given as JSON.
fn is_refused_as_too_late(reply: Reply, shift: Str) -> Bool {
  is_refused_for(reply, [too_late(shift)])
}

fn too_late(shift: Str) -> Text { `{"type":"too_late","shift":` + shift + "}" }

// It's 09:00, and Ann travels an hour. The scene is given the id of her shift, which Bo covers too.
fn with_shift_soon(start: Str, end: Str, scene: fn(Office, Text)) {
  with_office(office => {
    office.ann.set_commute(60)
    _ = roster_shift(office.meg, office.bo, "01T08:30", end)
    scene(office, roster_shift(office.meg, office.ann, start, end))
  })
}

test "once I'm due to have left, I can move my shift's end, and only the manager its start"
    with scenarios {
  with_shift_soon("01T09:22", "01T17:22", (office, a) => {
    Office { meg, ann, .. } = office
    (was, later) = (meg.get("/roster").json_at("shifts.1"), retime(a, "start", "01T11:07"))
    for change in [later, drop(a)] {
      expect is_refused_as_too_late(ann.propose([change]), was)
      expect ann.assess([change]).json_at("problems") == "[{too_late(was)}]"
    }

    expect ann.propose([retime(a, "end", "01T16:22")]).text_at("status") == "confirmed"
    expect meg.post("/roster", batch([later])).status() == 200
  })
}

test "it's too late from the very minute that I'm due to leave" with scenarios {
  for (start, is_in_time) in [("00", false), ("01", true), ("05", true)] {
    with_shift_soon("01T10:{start}", "01T18:{start}", (office, a) => {
      was = office.meg.get("/roster").json_at("shifts.1")
      reply = office.ann.propose([retime(a, "start", "01T11:50")])
      if is_in_time {
        expect reply.text_at("status") == "confirmed"
      } else {
        expect is_refused_as_too_late(reply, was)
      }
    })
  }
}

// Staying until 01:00 is too tiring for Ann, unless she starts later.
test "no later start is suggested once I'm due to have left" with scenarios {
  for (commute, suggested) in [(21, 1), (22, 0)] {
    with_shift_soon("01T09:22", "01T17:22", (office, a) => {
      office.ann.set_commute(commute)
      refused = office.ann.propose([retime(a, "end", "02T01:00")])
      expect describe_problems(refused, "problems", []) == ["too_tiring on {a}"]
      expect refused.int_at("suggestions.size") == suggested
    })
  }
}

test "a shift doesn't go to someone who can't get there in time" with scenarios {
  with_office(office => {
    Office { meg, ann, bo, cy } = office
    cy.set_commute(120)
    a = roster_shift(meg, ann, "01T10:30", "01T18:30")
    hers = meg.get("/roster").json_at("shifts.0")
    (as_bos, as_cys) = (hers.replace(ann.id, bo.id), hers.replace(ann.id, cy.id))
    offered = ann.client.get("/shifts/{a}/options")
    expect offered.int_at("options.size") == 1 and offered.text_at("options.0.name") == "bo"
    expect offered.int_at("ruled_out.size") == 1 and offered.text_at("ruled_out.0.name") == "cy"
    expect offered.json_at("ruled_out.0.problems") == "[{too_late(as_cys)}]"
    expect is_refused_as_too_late(ann.propose([give(a, cy)]), as_cys)

    offer = ann.propose([give(a, bo)])
    expect offer.status() == 201
    id = offer.text_at("id")
    bo.set_commute(120)
    expect is_refused_as_too_late(bo.agree(id), as_bos)
    expect bo.client.get("/proposals/{id}").text_at("status") == "pending"

    // Once Ann is due to have left too, the shift is shown as it was.
    wait(1h)
    expect is_refused_as_too_late(bo.agree(id), hers)
    expect meg.post("/roster", batch([give(a, cy)])).status() == 200
  })
}

// ## Replacing the manager

// The statuses of four requests that would all work for the manager, and for nobody else but Ann.
fn Office.try_managing(self, client: TestClient, day: Int) -> List<Int> {
  replies = [
    client.get("/forecasters/{@ann.id}/habits"),
    client.get("/roster"),
    client.get("/alerts"),
    client.post("/roster", batch([add(@bo, "{day}T09:00", "{day}T17:00")])),
  ]

  replies.map(reply => Int(reply.status()))
}

test "a new manager replaces the old one for good, tokens included" with scenarios {
  with_office(office => {
    _ = roster_shift(office.meg, office.ann, "11T09:00", "11T17:00")
    roster = office.meg.get("/roster").body
    restart_with_manager("max")
    new_manager = log_in("max")
    expect new_manager.get("/forecasters/{office.ann.id}/habits").body == usual_habits
    expect new_manager.get("/roster").body == roster

    for at, name in ["max", "meg", "ann", ""] {
      if at > 0 { restart_with_manager(name) }
      for meg in [office.meg, log_in("meg")] {
        expect office.try_managing(meg, 20 + at) == [403, 403, 403, 403]
      }

      expect office.try_managing(log_in("ann"), 20 + at) == [200, 200, 403, 403]
      expect office.try_managing(new_manager, 20 + at) == [200, 200, 200, 200]
    }
  })
}

test "a former manager who is enrolled remains a forecaster" with scenarios {
  with_office(office => {
    meg = enroll_account(office.meg, office.meg)
    meg.set_habits(usual_habits)
    hers = roster_shift(office.meg, meg, "11T09:00", "11T17:00")
    restart_with_manager("max")

    expect meg.client.get("/roster?forecaster={meg.id}").text_at("shifts.0.id") == hers
    expect meg.client.get("/forecasters/{meg.id}/habits").body == usual_habits
    expect meg.propose([retime(hers, "end", "11T18:00")]).text_at("status") == "confirmed"
    expect office.try_managing(meg.client, 20) == [403, 200, 403, 403]
  })
}

test "whatever the starts, only the last manager whom one made has any of a manager's rights"
    with scenarios {
  set_time_limit(2m)
  for seed in 0..8 {
    with_office(office => {
      Office { meg, ann, bo, .. } = office
      night = roster_night(meg, ann, 2)
      offer = ann.propose([give(night, bo)]).text_at("id")
      private: List<Text> = [
        "/alerts",
        "/forecasters/{ann.id}/habits",
        "/forecasters/{ann.id}/outlook",
        "/proposals/{offer}",
        "/shifts/{night}/options",
      ]

      // Each keeps the token that they first got. Cy has never been a manager.
      var rng = random.new(u64(seed)), manager = copy meg
      var accounts: List<TestClient> = [office.cy.client, meg]
      for _ in 0..6 {
        name = ["", "cy", "meg", "max", "kim", "lee"][rng.below(6)]
        if rng.below(2) == 0 { scenarios.power_loss() }
        restart_with_manager(name)
        if name != "" and not accounts.any(one => one.name == name) {
          manager = log_in(name)
          accounts.push(manager)
          if rng.below(2) == 0 { _ = enroll_account(manager, manager) }
        }

        for client in accounts {
          is_manager = client.name == manager.name
          for path in private { expect (client.get(path).status() == 200) == is_manager }

          // A former manager can't even have this repeated.
          repeater = client.with_header("idempotency-key", "once")
          expect (record_away(repeater, ann, "20T00:00", "21T00:00").status() == 201) == is_manager
        }
      }
    })
  }
}

// ## What a colleague can learn

// Bo's two sets of habits have the same round trip, so these tables give the same yes or no for
// both, with different scores. Ann and Cy then try every route.
test "no reply tells a colleague more than which shifts are too tiring" with scenarios {
  set_time_limit(5m)
  two_worlds.run(with_server, worlds => {
    Office { meg, ann, bo, cy } = open_office()
    set_tables(meg, by_stretch_alone())
    _ = worlds.secretly_either(
      owner: bo.client,
      outsiders: [ann.client, cy.client],
      () => bo.client.put("/me/habits", usual_habits),
      () => bo.client.put("/me/habits", night_owl_habits),
    )

    (first, second) = (roster_night(meg, ann, 2), roster_night(meg, ann, 9))
    expect bo.agree(ann.propose([give(first, bo)]).text_at("id")).status() == 200
    offer = bo.propose([give(second, bo)]).text_at("id")
    _ = roster_shift(meg, bo, "09T19:00", "09T22:00")
    _ = roster_shift(meg, cy, "09T12:00", "09T19:15")
    expect ann.go_away("20T00:00", "21T00:00").status() == 201
    expect ann.client.get("/shifts/{second}/options").text_at("ruled_out.0.forecaster") == bo.id

    // Each of these is too tiring for Bo, unless he starts later and Cy stays on.
    for reply in [ann.propose([give(second, bo)]), ann.agree(offer)] {
      expect reply.text_at("problems.0.shift.forecaster") == bo.id
      expect reply.int_at("suggestions.size") > 0
    }
  })
}

// This isn't in that scene, since two_worlds would then try too many variations of it to finish.
test "nor does an assessment that a colleague asks for" with scenarios {
  with_office(office => {
    Office { meg, ann, bo, cy } = office
    set_tables(meg, by_stretch_alone())
    _ = roster_shift(meg, bo, "09T19:00", "09T22:00")
    _ = roster_shift(meg, cy, "09T12:00", "09T19:15")
    offer = [give(roster_night(meg, ann, 9), bo)]
    before = [ann, bo].map(asker => asker.assess(offer))
    bo.set_habits(night_owl_habits)
    after = [ann, bo].map(asker => asker.assess(offer))

    expect before[0].body == after[0].body and before[0].int_at("suggestions.size") > 0
    expect before[1].int_at("problems.0.score") != after[1].int_at("problems.0.score")
  })
}

test "nor does a refusal at short notice say how late it is" with scenarios {
  with_office(office => {
    Office { meg, ann, bo, .. } = office
    a = roster_shift(meg, ann, "01T10:30", "01T14:30")
    replies = [90, 200].map(commute => {
      bo.set_commute(commute)
      ann.propose([give(a, bo)]).body + ann.client.get("/shifts/{a}/options").body
    })

    expect replies[0] == replies[1] and replies[0].count("too_late") == 2
  })
}

// README.md and NOTES.md warn of this. If it's ever stopped, they should say so.
test "but a colleague who keeps asking can work out a round trip, and leaves no trace"
    with scenarios {
  with_office(office => {
    Office { ann, bo, .. } = office
    habits = `{"minutes_to_work":47,"minutes_home":42,"bedtime":"23:00","wake_time":"07:00"}`
    bo.set_habits(habits)

    // In the example's tables, a stretch of 960 minutes is over the limit by itself.
    var fits = 700, too_long = 960
    while too_long - fits > 1 {
      length = (fits + too_long) / 2
      made_up = add(bo, "02T07:00", time_on(2, 7 * 60 + length))
      reply = ann.assess([add(ann, "09T09:00", "09T09:15"), made_up])
      if reply.json_at("acceptable") == "true" { fits = length } else { too_long = length }
    }

    expect 960 - too_long == 47 + 42
    expect bo.client.get("/proposals").int_at("proposals.size") == 0
  })
}

// README.md warns of this too. Each made-up shift that's too late shows that he needs that long.
test "two assessments give away the time that a colleague takes to get to work" with scenarios {
  with_office(office => {
    Office { ann, bo, .. } = office
    for commute in [0, 47, 360] {
      bo.set_commute(commute)
      var at_least = 0
      for step in [20, 1] {
        made_up = List.filled_by(19, i => {
          add(bo, time_on(1, 9 * 60 + at_least + step * (i + 1)), "01T17:00")
        })

        reply = ann.assess(made_up + [add(ann, "09T09:00", "09T09:15")])
        at_least += step * reply.body.count(`"too_late"`)
      }

      expect at_least == commute
    }
  })
}

// ## Races and failures

// Each `simulate(only: [])` runs many times, with the server's tasks in another order.
test "of two swaps that are only too tiring together, just one is confirmed" with scenarios {
  with_office(office => {
    Office { meg, ann, bo, cy } = office
    for day in [3, 4] { _ = roster_night(meg, ann, day) }
    offers = [(bo, 2), (cy, 5)].map(((giver, day)) => {
      giver.propose([give(roster_night(meg, giver, day), ann)]).text_at("id")
    })

    statuses = simulate(only: [], () => tasks.map_index(2, i => ann.agree(offers[i]).status()))
    expect statuses.sorted() == [200, 422]
    expect meg.get("/alerts").int_at("alerts.size") == 0
  })
}

test "a shift that's offered to two people goes to one" with scenarios {
  with_office(office => {
    night = roster_night(office.meg, office.ann, 2)
    takers = [office.bo, office.cy]
    offers = takers.map(taker => office.ann.propose([give(night, taker)]).text_at("id"))
    statuses =
      simulate(only: [], () => tasks.map_index(2, i => takers[i].agree(offers[i]).status()))
    expect statuses.sorted() == [200, 409]
    expect office.holders() == [takers[if statuses[0] == 200 { 0 } else { 1 }].id]
  })
}

test "two people who cover for each other can't both drop out" with scenarios {
  with_office(office => {
    pair = [office.ann, office.bo]
    nights = pair.map(person => roster_night(office.meg, person, 2))
    statuses =
      simulate(only: [], () => tasks.map_index(2, i => pair[i].propose([drop(nights[i])]).status()))
    expect statuses.sorted() == [201, 422]
  })
}

test "of a period and two ways to roster someone during it, just one is saved" with scenarios {
  with_office(office => {
    Office { meg, ann, bo, .. } = office
    (a, b) = two_day_shifts(office)
    id = ann.propose([give(a, bo)]).text_at("id")
    statuses = simulate(only: [], () => tasks.map_index(3, i => match i {
      0 => bo.go_away("11T00:00", "12T00:00").status()
      1 => bo.agree(id).status()
      else => meg.post("/roster", batch([add(bo, "11T12:00", "11T20:00")])).status()
    }))

    expect statuses is [201, 422, 422] | [422, 200, 422] | [422, 422, 200]
    is_away = meg.get("/away").int_at("away.size") == 1
    expect is_away == (statuses[0] == 201)
    expect is_away == (meg.get("/roster?forecaster={bo.id}").text_at("shifts.0.id") == b)
  })
}

// A refusal is explained after its write is over, so the manager's change may come in between.
test "a refusal still gives its reason if the roster changes as it's made" with scenarios {
  with_office(office => {
    Office { meg, ann, bo, cy } = office
    offered = roster_night(meg, ann, 5)
    id = ann.propose([give(offered, bo)]).text_at("id")
    nights = [2, 3, 4].map(day => roster_night(meg, bo, day))

    // One makes it acceptable, and the other makes it outdated.
    (moved, status_after) = each((nights[1], 200), (offered, 409))
    replies = simulate(only: [], () => tasks.map_index(2, i => {
      if i == 0 { bo.agree(id) } else { meg.post("/roster", batch([give(moved, cy)])) }
    }))

    expect replies[1].status() == 200
    if replies[0].status() != status_after {
      expect replies[0].status() == 422 and replies[0].text_at("problems.0.shift.id") == offered
      expect not replies[0].json_at("problems").contains(cy.id)
      expect bo.client.get("/proposals/{id}").text_at("status") == "pending"
    }
  })
}

// This runs with each fault in turn, such as a crash, a power loss or a full disk.
test "whatever fails, a swap is made whole or not at all, and a retry makes it once"
    with scenarios {
  with_office(office => {
    Office { meg, ann, bo, .. } = office
    id = ann.propose([swap(roster_night(meg, ann, 2), roster_night(meg, bo, 9))]).text_at("id")
    retrier = Person { ..bo, client: bo.client.with_header("idempotency-key", "once") }
    reply = simulate(() => retrier.agree(id))

    is_confirmed = ann.client.get("/proposals/{id}").text_at("status") == "confirmed"
    if reply.end is :status(200) { expect is_confirmed }
    expect office.holders() == if is_confirmed { [bo.id, ann.id] } else { [ann.id, bo.id] }
    expect retrier.agree(id).text_at("status") == "confirmed"
    expect office.holders() == [bo.id, ann.id]
  })
}

// ## Every route

const office_routes: Str = "/* except /join /login /logout /healthz"

// The tests below find each route by themselves, and copy the requests that are made here.
fn set_up_customer(name: Str) -> Customer {
  Office { meg, ann: one, bo: other, cy: spare } = open_office(prefix: "{name}-")

  // The spare is qualified for nothing, since someone who holds a shift can't be removed.
  qualify(meg, spare, [])

  // One proposal is confirmed, one is declined, and one is left open.
  (mine, theirs) = (roster_night(meg, one, 2), roster_night(meg, other, 9))
  expect one.client.get("/shifts/{mine}/options").status() == 200
  expect one.assess([swap(mine, theirs)]).status() == 200
  expect one.agree(other.propose([swap(mine, theirs)]).text_at("id")).status() == 200
  offer = one.propose_seen([give(theirs, other)], one.edits_for([give(theirs, other)]))
  expect one.decline(offer.text_at("id")).status() == 200
  expect other.propose([give(mine, one), retime(mine, "end", "03T07:00")]).status() == 201
  expect spare.client.get("/forecasters/{spare.id}/habits").status() == 200
  for person in [one, spare] {
    expect person.go_away("20T00:00", "21T00:00").status() == 201
  }

  Customer {
    people: [one.client],
    staff: [meg],
    staff_only: [
      "PUT /desks/:code",
      "POST /roster",
      "PUT /scoring",
      "GET /alerts",
      "POST PUT DELETE /forecasters/* except /forecasters/:id/away",
    ],
    refused: [(sign_up("{name}-outsider"), office_routes)],
    leavers: [(spare.client, meg.new_request("DELETE", "/forecasters/{spare.id}", ""))],
  }
}

// There's one office, whose people share the roster.
test "each route refuses those who may not use it" with scenarios {
  set_time_limit(5m)
  access_test.run(with_server, set_up_customer, [:shared("/*")])
}

// Kim was the manager, and then Lee, who is also a forecaster.
fn with_former_managers(scene: fn()) {
  scenarios.run(main, autostart: false, () => {
    for name in ["kim", "lee"] { restart_with_manager(name) }
    lee = log_in("lee")
    _ = enroll_account(lee, lee, desks: [])
    restart_with_manager("meg")
    scene()
  })
}

fn set_up_former_managers(name: Str) -> Customer {
  var customer = set_up_customer(name)
  customer.people.push(log_in("lee"))
  customer.refused.push((log_in("kim"), office_routes))
  customer
}

test "each route refuses a former manager as it would anyone else" with scenarios {
  set_time_limit(5m)
  access_test.run(with_former_managers, set_up_former_managers, [:shared("/*")])
}

test "no sequence of requests breaks a rule" (seed: request_search.Seed) with scenarios {
  set_time_limit(5m)
  request_search.run(with_server, seed, set_up_customer)
}
