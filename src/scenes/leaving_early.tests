// Leaving the rest of a shift to a colleague.
import json
import server/scenarios { Reply }
import ./helpers {
  add, batch, describe_problems, give, is_refused_as_away, is_refused_as_outdated, is_refused_for,
  kill_and_restart, leave_early, march, Office, qualify, retime, roster_shift, set_desk,
  suggested_changes, uncovered, with_office,
}

with scenarios

// Ann works from 09:00 to 17:00 on the 11th, and the scene is given that shift's id. Cy works the
// night before.
fn with_day_to_leave(handover_minutes: Int, scene: fn(Office, Text)) {
  with_office(handover_minutes, office => {
    Office { meg, ann, cy, .. } = office
    _ = roster_shift(meg, cy, "10T22:00", "11T06:00")
    scene(office, roster_shift(meg, ann, "11T09:00", "11T17:00"))
  })
}

// The shift at this path of the reply, in a few words.
fn Office.describe_shift(self, reply: Reply, path: Str) -> Text {
  holder = reply.text_at("{path}.forecaster")
  names = [(@ann.id, "ann"), (@bo.id, "bo"), (@cy.id, "cy")]
  (start, end) = (reply.text_at("{path}.start"), reply.text_at("{path}.end"))
  "{names.first_where(name => name.0 == holder)?.1 else holder} {start[11..16]}-{end[11..16]}"
}

// The shifts that come after Cy's night.
fn Office.day_shifts(self) -> List<Text> {
  listed = @meg.get("/roster?from={march("11T06:00")}")
  List.filled_by(listed.int_at("shifts.size"), i => @describe_shift(listed, "shifts.{i}"))
}

// Bo relieves Ann at 17:00 on the 11th, after a 15-minute handover, and stays until `end`. The
// scene is given the ids of her shift and his.
fn with_relief(end: Str, scene: fn(Office, Text, Text)) {
  with_day_to_leave(15, (office, a) => {
    scene(office, a, roster_shift(office.meg, office.bo, "11T16:45", end))
  })
}

test "leaving early comes to two edits, and frees the rest of the shift" {
  with_day_to_leave(0, (office, a) => {
    Office { ann, bo, .. } = office
    changes = [leave_early(a, "11T14:00", bo)]
    assessed = ann.assess(changes)
    expect assessed.json_at("acceptable") == "true" and assessed.int_at("edits.size") == 2
    expect assessed.json_at("parties") == json.encode([ann.id, bo.id])
    expect assessed.text_at("edits.0.after.id") == a
    expect office.describe_shift(assessed, "edits.0.after") == "ann 09:00-14:00"
    expect assessed.json_at("edits.1.before") == "null"
    expect office.describe_shift(assessed, "edits.1.after") == "bo 14:00-17:00"

    offer = ann.propose_seen(changes, ann.edits_for(changes))
    expect offer.status() == 201
    expect bo.agree(offer.text_at("id")).text_at("status") == "confirmed"
    kill_and_restart()

    expect office.day_shifts() == ["ann 09:00-14:00", "bo 14:00-17:00"]
    expect ann.go_away("11T14:00", "11T17:00").status() == 201
  })
}

test "the colleague may propose to take over, but nobody else may" {
  with_day_to_leave(0, (office, a) => {
    Office { ann, bo, cy, .. } = office
    change = leave_early(a, "11T14:00", bo)
    offer = bo.propose([change])
    expect offer.status() == 201 and cy.propose([change]).status() == 403
    expect office.day_shifts() == ["ann 09:00-17:00"]
    expect ann.agree(offer.text_at("id")).text_at("status") == "confirmed"
    expect office.day_shifts() == ["ann 09:00-14:00", "bo 14:00-17:00"]
  })
}

test "a shift is left to someone else, at least 15 minutes from either end" {
  with_day_to_leave(0, (office, a) => {
    Office { ann, bo, .. } = office
    for at in ["11T09:15", "11T16:45"] {
      assessed = ann.assess([leave_early(a, at, bo)])
      expect assessed.json_at("acceptable") == "true"
    }

    good = leave_early(a, "11T14:00", bo)
    for (change, code) in [
      (leave_early(a, "11T09:14", bo), "bad_length"),
      (leave_early(a, "11T16:46", bo), "bad_length"),
      (leave_early(a, "11T17:00", bo), "bad_length"),
      (good.replace(bo.id, ann.id), "same_forecaster"),
      (good.replace(a, "nothing"), "unknown_shift"),
      (good.replace(bo.id, "nobody"), "unknown_forecaster"),
    ] {
      refused = ann.assess([change])
      expect refused.status() == 400 and refused.text_at("error") == code
    }

    expect ann.propose([good.replace("14:00:00", "14:00:30")]).status() == 400
  })
}

test "a colleague who would be too tired to take over gets suggestions that work" {
  with_day_to_leave(0, (office, a) => {
    Office { meg, ann, cy, .. } = office
    change = leave_early(a, "11T12:00", cy)
    refused = ann.propose([change])
    expect refused.status() == 422 and not refused.json_at("problems").contains("score")
    expect describe_problems(refused, "problems", []) == ["too_tiring on new-0"]
    expect office.describe_shift(refused, "problems.0.shift") == "cy 12:00-17:00"
    expect meg.post("/assessments", batch([change])).int_at("problems.0.score") == 16

    mended = List.filled_by(refused.int_at("suggestions.size"), i => suggested_changes(refused, i))
    for changes in mended { expect ann.assess(changes).json_at("acceptable") == "true" }
    expect ann.assess([leave_early(a, "11T13:00", cy)]).json_at("acceptable") == "true"

    expect refused.text_at("suggestions.0.fixes.0.start") == march("11T13:00")
    expect refused.text_at("suggestions.0.fixes.0.covered_by") == ann.id
    expect cy.agree(ann.propose(mended[0]).text_at("id")).status() == 200
    expect office.day_shifts() == ["ann 09:00-13:00", "cy 13:00-17:00"]
  })
}

test "whoever stays on for a later start may hold a shift that the same list adds" {
  with_day_to_leave(0, (office, a) => {
    Office { ann, bo, cy, .. } = office
    changes = each<List<Text>>(
      [leave_early(a, "11T12:00", cy), leave_early(a, "11T10:00", bo)],
      [
        retime(a, "end", "11T10:00"),
        add(cy, "11T12:00", "11T17:00"),
        add(bo, "11T10:00", "11T12:00"),
      ],
    )

    refused = ann.propose(changes)
    expect refused.status() == 422 and refused.int_at("problems.size") == 1
    expect refused.text_at("problems.0.type") == "too_tiring"
    expect office.describe_shift(refused, "problems.0.shift") == "cy 12:00-17:00"
    expect refused.text_at("suggestions.0.fixes.0.type") == "later_start"
    expect refused.text_at("suggestions.0.fixes.0.start") == march("11T13:00")
    expect refused.text_at("suggestions.0.fixes.0.covered_by") == bo.id

    id = ann.propose(suggested_changes(refused)).text_at("id")
    expect bo.agree(id).status() == 200 and cy.agree(id).text_at("status") == "confirmed"
    expect office.day_shifts() == ["ann 09:00-10:00", "bo 10:00-13:00", "cy 13:00-17:00"]
  })
}

test "a suggestion writes leaving early as other changes only to move the colleague's new shift" {
  with_day_to_leave(0, (office, a) => {
    Office { meg, ann, bo, cy } = office
    night = meg.get("/roster?forecaster={cy.id}").text_at("shifts.0.id")
    leaving: List<Text> = [leave_early(a, "11T12:00", cy), leave_early(a, "11T10:00", bo)]
    assessed = ann.assess(leaving)
    expect suggested_changes(assessed, 0) == [
      add(cy, "11T13:00", "11T17:00"),
      add(bo, "11T10:00", "11T13:00"),
      retime(a, "end", "11T10:00"),
    ]
    expect suggested_changes(assessed, 1) == leaving + [give(night, ann)]
  })
}

test "a colleague who is away for part of the rest can't be left it, whoever asks" {
  with_day_to_leave(0, (office, a) => {
    Office { meg, ann, bo, .. } = office
    expect bo.go_away("11T16:00", "11T18:00").status() == 201
    change = leave_early(a, "11T14:00", bo)
    for refused in [ann.propose([change]), meg.post("/roster", batch([change]))] {
      expect refused.status() == 422 and refused.int_at("problems.size") == 1
      expect refused.text_at("problems.0.type") == "away"
      expect office.describe_shift(refused, "problems.0.shift") == "bo 14:00-17:00"
    }

    expect office.day_shifts() == ["ann 09:00-17:00"]
  })
}

test "leaving early sees the shift as earlier changes left it" {
  with_day_to_leave(0, (office, a) => {
    Office { ann, bo, cy, .. } = office
    (to_cy, to_bo) = (leave_early(a, "11T14:00", cy), leave_early(a, "11T11:00", bo))
    expect ann.propose([to_bo, to_cy]).status() == 400
    expect ann.propose([give(a, bo), to_bo]).text_at("error") == "same_forecaster"

    id = ann.propose([to_cy, to_bo]).text_at("id")
    expect bo.agree(id).text_at("status") == "pending"
    expect cy.agree(id).text_at("status") == "confirmed"
    expect office.day_shifts() == ["ann 09:00-11:00", "bo 11:00-14:00", "cy 14:00-17:00"]
  })
}

test "only the manager lets someone leave a shift that has started" {
  with_day_to_leave(0, (office, _) => {
    Office { meg, ann, bo, .. } = office
    begun = roster_shift(meg, ann, "01T07:00", "01T15:00")
    change = leave_early(begun, "01T11:00", bo)
    refused = ann.propose([change])
    expect refused.status() == 422
    expect describe_problems(refused, "problems", []) == ["already_started on {begun}"]

    expect meg.post("/roster", batch([change])).status() == 200
    listed = meg.get("/roster")
    expect office.describe_shift(listed, "shifts.0") == "ann 07:00-11:00"
    expect office.describe_shift(listed, "shifts.1") == "bo 11:00-15:00"
  })
}

test "when the manager sends someone home at once, the handover is dated in the past" {
  with_office(office => {
    Office { meg, ann, bo, .. } = office
    begun = roster_shift(meg, ann, "01T07:00", "01T15:00")
    made = meg.post("/roster", batch([leave_early(begun, "01T09:00", bo)]))
    expect made.status() == 200
    expect office.describe_shift(made, "edits.1.after") == "bo 08:45-15:00"
  })
}

test "the colleague comes in for the handover, but not before the shift starts" {
  for (at, his) in [
    ("14:00", "13:30"),
    ("16:45", "16:15"),
    ("09:31", "09:01"),
    ("09:15", "09:00"),
  ] {
    with_day_to_leave(30, (office, a) => {
      Office { ann, bo, .. } = office
      expect ann.propose([leave_early(a, "11T16:46", bo)]).status() == 400

      id = ann.propose([leave_early(a, "11T{at}", bo)]).text_at("id")
      expect bo.agree(id).text_at("status") == "confirmed"
      expect office.day_shifts() == ["ann 09:00-{at}", "bo {his}-17:00"]
      expect ann.go_away("11T{at}", "11T17:00").status() == 201
    })
  }
}

test "the colleague has to be free for the handover too" {
  with_day_to_leave(30, (office, a) => {
    Office { meg, ann, bo, .. } = office
    _ = roster_shift(meg, bo, "11T10:00", "11T14:00")
    expect describe_problems(ann.propose([leave_early(a, "11T14:29", bo)]), "problems", [])
      == ["double_booked on new-0"]
    expect ann.propose([leave_early(a, "11T14:30", bo)]).status() == 201
  })
}

test "a pending offer keeps its times when the handover changes" {
  with_office(office => {
    Office { meg, ann, bo, cy } = office

    // Cy is on duty already, and stays long enough for the handover to be lengthened.
    _ = roster_shift(meg, cy, "01T08:00", "01T10:30")
    changes = [leave_early(roster_shift(meg, ann, "01T10:00", "01T17:00"), "01T14:00", bo)]
    (seen, id) = (ann.edits_for(changes), ann.propose(changes).text_at("id"))
    set_desk(meg, "taf", handover_minutes: 30)
    expect is_refused_as_outdated(ann.propose_seen(changes, seen))
    expect is_refused_for(bo.agree(id), [uncovered("01T14:00", "01T14:15")])

    set_desk(meg, "taf", handover_minutes: 0)
    expect bo.agree(id).text_at("status") == "confirmed"
    expect office.describe_shift(meg.get("/roster"), "shifts.2") == "bo 13:45-17:00"
  })
}

test "my relief comes in early to finish my shift, whoever asks" {
  with_relief("11T22:00", (office, a, b) => {
    Office { meg, ann, bo, .. } = office
    changes = [leave_early(a, "11T15:00", bo)]
    assessed = ann.assess(changes)
    expect assessed.json_at("acceptable") == "true" and assessed.int_at("edits.size") == 2
    expect ann.edits_for(changes)
      == ann.edits_for([retime(a, "end", "11T15:00"), retime(b, "start", "11T14:45")])

    if each(true, false) {
      expect bo.agree(ann.propose(changes).text_at("id")).text_at("status") == "confirmed"
    } else {
      expect meg.post("/roster", batch(changes)).status() == 200
    }

    expect office.day_shifts() == ["ann 09:00-15:00", "bo 14:45-22:00"]
    expect meg.get("/roster?forecaster={bo.id}").text_at("shifts.0.id") == b
    gaps = meg.get("/desks/taf/gaps")
    expect gaps.text_at("gaps.1.to") == march("11T09:15")
    expect gaps.text_at("gaps.2.from") == march("11T22:00")
  })
}

test "my relief can't come in while he's away" {
  with_relief("11T22:00", (office, a, b) => {
    expect office.bo.go_away("11T14:00", "11T14:50").status() == 201
    expect is_refused_as_away(office.ann.propose([leave_early(a, "11T15:00", office.bo)]), [b])
  })
}

test "a relief who would be too tired is offered a later start, while I stay on" {
  with_relief("12T02:00", (office, a, b) => {
    Office { ann, bo, .. } = office
    refused = ann.propose([leave_early(a, "11T10:00", bo)])
    expect refused.status() == 422
    expect describe_problems(refused, "problems", []) == ["too_tiring on {b}"]
    expect refused.text_at("suggestions.0.fixes.0.type") == "later_start"

    expect bo.agree(ann.propose(suggested_changes(refused)).text_at("id")).status() == 200
    expect office.day_shifts() == ["ann 09:00-12:30", "bo 12:15-02:00"]
  })
}

test "a colleague who starts as I end is no relief, and gets a new shift" {
  with_day_to_leave(0, (office, a) => {
    Office { meg, ann, bo, .. } = office
    _ = roster_shift(meg, bo, "11T17:00", "11T22:00")
    expect bo.agree(ann.propose([leave_early(a, "11T15:00", bo)]).text_at("id")).status() == 200
    expect office.day_shifts() == ["ann 09:00-15:00", "bo 15:00-17:00", "bo 17:00-22:00"]
  })
}

test "a colleague who is due on another desk is no relief either" {
  with_day_to_leave(15, (office, a) => {
    Office { meg, ann, bo, .. } = office
    set_desk(meg, "sigmet")
    qualify(meg, bo, ["sigmet", "taf"])
    _ = roster_shift(meg, bo, "11T16:45", "11T22:00", "sigmet")
    expect describe_problems(ann.propose([leave_early(a, "11T15:00", bo)]), "problems", [])
      == ["double_booked on new-0"]
  })
}
