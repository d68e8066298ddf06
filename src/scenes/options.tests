// Asking who can take a shift.
import server/scenarios { Reply }
import ./helpers {
  batch, describe_problems, enroll, give, is_refused_as_away, items_at, Office, periods_in, Person,
  record_away, roster_night, roster_shift, set_desk, two_day_shifts, uncovered, with_office,
}

with scenarios

// The office with a second desk, and two more people. Di is qualified for "taf", and Ed for
// "sigmet" alone. Each of `a`, `b`, `c` and `e` is the id of the shift that's held by the person
// with that initial.
data Week { office: Office, di: Person, a: Text, b: Text, c: Text, e: Text }

fn with_week(scene: fn(Week)) {
  with_office(office => {
    meg = office.meg
    (a, b) = two_day_shifts(office)
    set_desk(meg, "sigmet")
    (di, ed) = (enroll(meg, "di"), enroll(meg, "ed", ["sigmet"]))
    e = roster_shift(meg, ed, "12T09:00", "12T17:00", "sigmet")
    scene(Week { office, di, a, b, c: roster_night(meg, office.cy, 10), e })
  })
}

fn Week.letters(self) -> List<(Text, Text)> { [(@a, "A"), (@b, "B"), (@c, "C"), (@e, "E")] }

fn Week.ask(self, query: Str = "") -> Reply {
  @office.ann.client.get("/shifts/{@a}/options{query}")
}

// Each of the options that Ann is given for A, in a few words.
fn Week.options(self, query: Str = "") -> List<Text> {
  reply = @ask(query)
  List.filled_by(reply.int_at("options.size"), i => {
    if reply.text_at("options.{i}.type") == "give" {
      return "give to {reply.text_at("options.{i}.name")}"
    }

    other = reply.text_at("options.{i}.changes.0.other")
    "swap with {@letters().first_where(letter => letter.0 == other)?.1 else other}"
  })
}

fn Week.ruled_out(self) -> List<Text> {
  reply = @ask()
  List.filled_by(reply.int_at("ruled_out.size"), i => {
    problems = describe_problems(reply, "ruled_out.{i}.problems", @letters())
    "{reply.text_at("ruled_out.{i}.name")}: {problems.join(", ")}"
  })
}

const every_option: List<Text> = ["give to di", "give to bo", "swap with C", "swap with B"]

test "a shift's options come in order, and can be proposed as they are" {
  with_week(week => {
    Office { meg, ann, cy, .. } = week.office
    a = week.a
    expect week.options() == every_option
    expect week.ruled_out()
      == ["cy: too_tiring on A", "ed: not_qualified on A, {uncovered("11T09:15", "11T17:00")}"]

    (hers, megs) = (week.ask(), meg.get("/shifts/{a}/options"))
    expect not hers.contains("score") and megs.int_at("ruled_out.0.problems.0.score") == 17
    expect megs.body.replace(`"score":17,`, "") == hers.body
    expect hers.text_at("ruled_out.0.forecaster") == cy.id
    expect hers.text_at("options.2.forecaster") == cy.id and hers.text_at("options.2.name") == "cy"
    expect meg.get("/proposals").int_at("proposals.size") == 0

    offer = ann.propose_seen(items_at(hers, "options.2.changes"), items_at(hers, "options.2.edits"))
    expect offer.status() == 201
    expect cy.agree(offer.text_at("id")).text_at("status") == "confirmed"
  })
}

test "names are in order without regard to case, and accented letters come after z" {
  with_office(office => {
    Office { meg, ann, .. } = office
    for name in ["Zed", "Émile", "al"] { _ = enroll(meg, name) }
    reply = ann.client.get("/shifts/{roster_shift(meg, ann, "11T09:00", "11T17:00")}/options")
    offered = List.filled_by(reply.int_at("options.size"), i => {
      "{reply.text_at("options.{i}.type")} {reply.text_at("options.{i}.name")}"
    })

    expect offered == ["give al", "give bo", "give cy", "give Zed", "give Émile"]
  })
}

test "the window is 1 to 14 days either way, with its ends, and 7 by default" {
  with_week(week => {
    Office { meg, bo, .. } = week.office
    expect week.options("?days=2") == every_option
    expect week.options("?days=1") == ["give to bo", "give to di", "swap with C"]
    for days in ["0", "15", "-1", "1.5", "week", ""] {
      expect week.ask("?days={days}").status() == 400
    }

    inside = roster_shift(meg, bo, "04T09:00", "04T17:00")
    outside = roster_shift(meg, bo, "18T09:01", "18T17:00")
    expect week.options() == every_option + ["swap with {inside}"]
    expect week.options("?days=14") == every_option + ["swap with {inside}", "swap with {outside}"]
  })
}

test "only the holder and the manager get options, and only before the shift starts" {
  with_week(week => {
    Office { meg, bo, .. } = week.office
    Week { di, a, .. } = week
    expect bo.client.get("/shifts/{a}/options").status() == 403
    expect bo.client.get("/shifts/nothing/options").status() == 404

    worked = roster_shift(meg, di, "00T09:00", "00T17:00")
    for id in [worked, roster_shift(meg, di, "01T09:00", "01T17:00")] {
      refused = di.client.get("/shifts/{id}/options")
      expect refused.status() == 422 and refused.text_at("error") == "already_started"
      expect describe_problems(refused, "problems", []) == ["already_started on {id}"]
    }
  })
}

test "there are no options until the manager has set the tables" {
  with_office(has_tables: false, office => {
    Office { meg, ann, .. } = office
    refused = ann.client.get("/shifts/{roster_night(meg, ann, 2)}/options")
    expect refused.status() == 409 and refused.text_at("error") == "no_scoring"
  })
}

test "a colleague who is away for a minute of the shift is ruled out" {
  with_week(week => {
    meg = week.office.meg
    Week { di, a, .. } = week
    others = week.ruled_out()
    away = di.go_away("11T16:59", "12T00:00")
    expect away.status() == 201
    expect week.options() == ["give to bo", "swap with C", "swap with B"]
    expect week.ruled_out() == [others[0], "di: away on A", others[1]]
    expect is_refused_as_away(meg.post("/roster", batch([give(a, di)])), [a])

    expect meg.delete("/away/{away.text_at("id")}").status() == 204
    expect record_away(meg, di, "11T17:00", "12T00:00").status() == 201
    expect week.options() == every_option
  })
}

test "a day off is had by handing its shift on first" {
  with_week(week => {
    Office { ann, bo, .. } = week.office
    Week { di, a, .. } = week
    expect is_refused_as_away(ann.go_away("11T00:00", "12T00:00"), [a])
    expect ann.client.get("/away").int_at("away.size") == 0
    other_day = ann.go_away("13T00:00", "14T00:00")
    expect week.options() == ["give to di", "give to bo", "swap with C"]

    expect di.agree(ann.propose([give(a, di)]).text_at("id")).text_at("status") == "confirmed"
    day_off = ann.go_away("11T00:00", "12T00:00")
    expect day_off.status() == 201
    expect periods_in(bo.client.get("/away")) == [day_off.body, other_day.body]
  })
}
