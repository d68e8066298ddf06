// The manager's changes to the roster, and the cover that no change may take away.
import random { Rng }
import server/scenarios { wait }
import ./helpers {
  add, batch, drop, give, is_refused_for, items_at, march, Office, qualify, retime, roster_shift,
  set_desk, swap, time_on, two_day_shifts, uncovered, with_office,
}

with scenarios

// ## The roster

test "the manager's changes apply in order, and everyone in the office sees them" {
  with_office(office => {
    Office { meg, ann, bo, cy } = office
    late = roster_shift(meg, bo, "02T14:00", "02T22:15")
    early = roster_shift(meg, ann, "02T06:00", "02T14:15")
    spare = roster_shift(meg, cy, "02T09:00", "02T12:00")
    changes = [swap(early, late), give(late, cy), retime(late, "end", "02T23:00"), drop(spare)]
    expect ann.client.post("/roster", batch(changes)).status() == 403
    expect meg.post("/roster", batch(changes)).int_at("edits.size") == 3

    listed = ann.client.get("/roster")
    expect listed.int_at("shifts.size") == 2
    expect listed.text_at("shifts.0.forecaster") == bo.id
    expect listed.text_at("shifts.1.forecaster") == cy.id
    expect listed.text_at("shifts.1.end") == march("02T23:00")
    expect ann.client.get("/roster?forecaster={cy.id}").text_at("shifts.0.id") == late
    expect ann.client.get("/roster?from={march("02T14:15")}").text_at("shifts.0.id") == late
    expect ann.client.get("/roster?desk=sigmet").int_at("shifts.size") == 0
  })
}

test "a batch with a senseless change saves nothing" {
  with_office(office => {
    Office { meg, ann, .. } = office
    good = add(ann, "02T06:00", "02T14:00")
    senseless = [
      (add(ann, "03T14:00", "03T06:00"), "bad_length"),
      (add(ann, "03T06:00", "04T06:01"), "bad_length"),
      (good.replace("2027-", "2072-"), "too_far_ahead"),
      (add(ann, "02T06:00", "02T14:00", "sigmet"), "unknown_desk"),
      (good.replace(ann.id, "nobody"), "unknown_forecaster"),
      (drop("nothing"), "unknown_shift"),
    ]

    for (change, code) in senseless {
      expect meg.post("/roster", batch([good, change])).text_at("error") == code
    }

    expect meg.get("/roster").int_at("shifts.size") == 0
    id = roster_shift(meg, ann, "02T06:00", "02T14:00")
    expect meg.post("/roster", batch([give(id, ann)])).text_at("error") == "no_change"
  })
}

test "nobody is rostered without their qualification, or twice at once" {
  with_office(office => {
    Office { meg, ann, bo, .. } = office
    id = roster_shift(meg, ann, "02T06:00", "03T06:00")
    twice = meg.post("/roster", batch([add(ann, "03T05:59", "03T14:00")]))
    expect twice.status() == 422 and twice.text_at("problems.0.type") == "double_booked"
    expect twice.text_at("problems.0.other.id") == id

    qualify(meg, bo, [])
    expect meg.post("/roster", batch([give(id, bo)])).text_at("problems.0.type") == "not_qualified"
  })
}

test "a shift that's over needs no qualification" {
  with_office(office => {
    Office { meg, cy, .. } = office
    set_desk(meg, "sigmet")
    expect meg.post("/roster", batch([add(cy, "00T09:00", "00T17:00", "sigmet")])).status() == 200
    refused = meg.post("/roster", batch([add(cy, "11T09:00", "11T17:00", "sigmet")]))
    expect refused.status() == 422 and refused.int_at("problems.size") == 1
    expect refused.text_at("problems.0.type") == "not_qualified"
  })
}

test "a qualification lasts until the forecaster's last shift is over" {
  with_office(office => {
    Office { meg, ann, .. } = office
    id = roster_shift(meg, ann, "01T08:00", "01T10:00")
    expect meg.put("/forecasters/{ann.id}/desks", `{"desks":[]}`).text_at("problems.0.shift.id")
      == id
    expect meg.delete("/forecasters/{ann.id}").text_at("problems.0.shift.id") == id
    wait(1h)
    expect meg.delete("/forecasters/{ann.id}").status() == 204
  })
}

// ## Cover

// A shift on the 11th, in quarter hours since midnight.
data Duty { id: Text, desk: Text, holder: Text, start: Int, end: Int }

fn quarter(count: Int) -> Text { time_on(11, 15 * count) }

// Goes through the day a quarter hour at a time. Each handover takes one, or two once it's
// `longer`.
fn plainly_lost(before: [Duty], after: [Duty], desk: Str, longer: Str) -> List<Text> {
  handover = if desk == longer { 2 } else { 1 }
  var gaps = List<Text>(), since: Int? = none
  for at in 0..96 {
    is_lost = before.any(one => one.desk == desk and one.start + 1 <= at < one.end)
      and not after.any(one => one.desk == desk and one.start + handover <= at < one.end)
    if is_lost and since is none { since = at }
    if not is_lost and since.take() is some(from) {
      gaps.push(uncovered(quarter(from), quarter(at), desk))
    }
  }

  gaps
}

// Ann, Bo and Cy each get three short shifts in one morning, on either of two desks.
fn crowded_morning(office: Office, edit rng: Rng) -> List<Duty> {
  Office { meg, ann, bo, cy } = office
  set_desk(meg, "sigmet")
  var duties = List<Duty>()
  for person in [ann, bo, cy] {
    qualify(meg, person, ["sigmet", "taf"])
    var end = 24
    for _ in 0..3 {
      (desk, start) = (if rng.below(3) == 0 { "sigmet" } else { "taf" }, end + rng.below(3))
      end = start + 1 + rng.below(6)
      id = roster_shift(meg, person, quarter(start), quarter(end), desk)
      duties.push(Duty { id, desk, holder: person.id, start, end })
    }
  }

  duties
}

test "a desk is covered only once the handover is over" {
  with_office(office => {
    Office { meg, ann, bo, cy } = office
    _ = roster_shift(meg, ann, "01T06:00", "01T14:15")
    _ = roster_shift(meg, bo, "01T14:00", "01T22:00")
    _ = roster_shift(meg, cy, "01T22:00", "02T12:00")
    gaps = ann.client.get("/desks/taf/gaps?days=1")
    expect gaps.int_at("gaps.size") == 1
    expect gaps.text_at("gaps.0.from") == march("01T22:00")
    expect gaps.text_at("gaps.0.to") == march("01T22:15")
  })
}

test "not even the manager can take away a minute of cover" {
  with_office(office => {
    Office { meg, ann, bo, .. } = office
    early = roster_shift(meg, ann, "02T06:00", "02T14:15")
    late = roster_shift(meg, bo, "02T14:00", "02T22:15")
    refused = meg.post("/roster", batch([retime(late, "start", "02T14:01")]))
    expect refused.json_at("problems")
      == `[{"type":"uncovered","desk":"taf","from":"2027-03-02T14:15:00Z","to":"2027-03-02T14:16:00Z"}]`
    expect meg.post("/roster", batch([drop(early)])).status() == 422
    expect meg.put("/desks/taf", `{"handover_minutes":16}`).status() == 422
    expect meg.get("/desks").int_at("desks.0.handover_minutes") == 15

    stays_on = [retime(late, "start", "02T15:00"), retime(early, "end", "02T15:15")]
    expect meg.post("/roster", batch(stays_on)).status() == 200
  })
}

test "cover that's past can be corrected, and another desk's is no substitute" {
  with_office(office => {
    Office { meg, ann, bo, .. } = office
    set_desk(meg, "sigmet", handover_minutes: 0)
    qualify(meg, bo, ["sigmet"])
    _ = roster_shift(meg, bo, "01T06:00", "01T14:00", "sigmet")

    id = roster_shift(meg, ann, "01T06:00", "01T14:00")
    expect meg.post("/roster", batch([retime(id, "start", "01T08:00")])).status() == 200
    expect meg.post("/roster", batch([drop(id)])).text_at("problems.0.from") == march("01T09:00")
  })
}

test "minutes that two shifts both cover are one gap" {
  with_office(office => {
    Office { meg, ann, cy, .. } = office
    (a, _) = two_day_shifts(office)
    cys = roster_shift(meg, cy, "11T09:10", "11T17:00")
    handovers = [uncovered("11T09:15", "11T09:30"), uncovered("13T09:15", "13T09:30")]
    expect is_refused_for(meg.put("/desks/taf", `{"handover_minutes":30}`), handovers)

    (both, gap) = ([drop(a), drop(cys)], uncovered("11T09:15", "11T17:00"))
    expect is_refused_for(meg.post("/roster", batch(both)), [gap])
    expect is_refused_for(ann.propose(both), [gap])
    expect ann.assess(both).json_at("problems") == "[{gap}]"
  })
}

test "gaps that touch are one, and the rest come in order of time" {
  with_office(office => {
    Office { meg, cy, .. } = office
    (a, b) = two_day_shifts(office)
    cys = roster_shift(meg, cy, "11T16:45", "11T21:00")
    gaps = [uncovered("11T09:15", "11T21:00"), uncovered("13T09:15", "13T17:00")]
    expect is_refused_for(meg.post("/roster", batch([drop(cys), drop(a)])), gaps[..1])
    expect is_refused_for(meg.post("/roster", batch([drop(b), drop(cys), drop(a)])), gaps)
  })
}

test "taking away a forecaster or their desk is refused with the cover that it would cost" {
  with_office(office => {
    Office { meg, ann, cy, .. } = office
    _ = two_day_shifts(office)
    _ = roster_shift(meg, cy, "11T12:00", "11T21:00")
    path = "/forecasters/{ann.id}"
    for refused in [meg.delete(path), meg.put("{path}/desks", `{"desks":[]}`)] {
      expect refused.text_at("problems.0.type") == "not_qualified"
      expect is_refused_for(refused, [
        refused.json_at("problems.0"),
        uncovered("11T09:15", "11T12:15"),
      ])
    }
  })
}

test "whatever is refused, its gaps are the stretches of cover that each desk would lose" {
  set_time_limit(2m)
  for seed in 0..90 {
    with_office(office => {
      Office { meg, ann, .. } = office
      var rng = random.new(u64(seed))
      before = crowded_morning(office, edit rng)

      // Ann's first shift is dropped, and each of the others is dropped, cut short or left alone.
      var changes: List<Text> = [drop(before[0].id)], edited = List<Duty>()
      for one in before[1..] {
        end = one.start + rng.below(one.end - one.start + 1)
        changes.push(
          if end == one.start { drop(one.id) } else { retime(one.id, "end", quarter(end)) }
        )
        edited.push(Duty { ..one, end })
      }

      rng.shuffle(edit changes)
      (reply, after, longer) = match seed % 6 {
        0 => (meg.post("/roster", batch(changes)), edited, "")
        1 => (ann.propose(changes), edited, "")
        2 => (ann.assess(changes), edited, "")
        3 => (meg.put("/desks/taf", `{"handover_minutes":30}`), copy before, "taf")
        4 => (meg.delete("/forecasters/{ann.id}"), before.filter(one => one.holder != ann.id), "")
        else => (
          meg.put("/forecasters/{ann.id}/desks", `{"desks":["sigmet"]}`),
          before.filter(one => one.holder != ann.id or one.desk == "sigmet"),
          "",
        )
      }

      problems: List<Text> = if reply.contains(`"problems"`) {
        items_at(reply, "problems")
      } else {
        []
      }

      for desk in ["sigmet", "taf"] {
        expect problems.filter(one => one.starts_with(`{"type":"uncovered","desk":"` + desk))
          == plainly_lost(before, after, desk, longer)
      }
    })
  }
}
