// Tries the built server with real sockets and files, on ten years of roster that's sent in the
// largest batches allowed.
import exec
import json { Json }
import web
import ./harness { add, batch, call, enroll, largest_batch, open_office, sign_in, start }

// The largest proposal has 20 swaps, which come to 40 edits. Fay and Gus have no other shifts.
fn propose_the_most_edits(meg: web.Client, fay_id: Str, gus_id: Str, today: Moment) {
  swaps = List.filled_by(20, week => {
    pair = [add(fay_id, today, 7 * week + 1, 9), add(gus_id, today, 7 * week + 2, 9)]
    added = call(meg, "POST", "/roster", batch(pair))
    ids = [0, 1].map(at => added.at("edits").item(at).at("after").at("id").text())
    json.object().put("type", "swap").put("shift", ids[0]).put("other", ids[1]).finish()
  })

  fay = sign_in("/login", "fay")
  seen = call(fay, "POST", "/assessments", batch(swaps))
  form = `{"changes":[` + swaps.join(",") + `],"edits":` + seen.at("edits").json() + "}"
  id = call(fay, "POST", "/proposals", form).at("id").text()
  agreed = call(sign_in("/login", "gus"), "POST", "/proposals/{id}/consent", "")
  if agreed.at("status").text() != "confirmed" { panic("twenty swaps weren't confirmed") }
}

data Listed is Json { id: Text, forecaster: Text, end: Moment }
data Page is Json { shifts: List<Listed>, next: Text? }

fn Listed.leave_last_hour(self, to: Str) -> Text {
  json.object()
    .put("type", "leave_early")
    .put("shift", @id)
    .put("at", @end - 1h)
    .put("to", to)
    .finish()
}

fn shifts_since(meg: web.Client, from: Moment) -> List<Listed> {
  var roster = List<Listed>(), cursor = ""
  loop {
    page = json.decode<Page>(meg.get("/roster?from={from}&cursor={cursor}").body)
    roster.extend(page.shifts)
    cursor = page.next else return roster
  }
}

// In the roster's first years, each shift is followed by its relief's, so no shift is added.
fn leave_the_most_shifts_to_reliefs(meg: web.Client, today: Moment) {
  roster = shifts_since(meg, today - 24h * 2_920)
  leaving = List.filled_by(
    largest_batch,
    at => roster[2 * at].leave_last_hour(roster[2 * at + 1].forecaster),
  )
  edits = call(meg, "POST", "/roster", batch(leaving)).at("edits").json()
  if edits.count(`"before":{`) != 2 * largest_batch { panic("a relief didn't come in early") }
}

// Leaving early counts as one change, so the largest lists come to twice as many edits. Hal has no
// other shifts. Ann leaves him 20 of hers, and then the manager leaves him 2,000 of the others'.
fn leave_the_most_shifts(meg: web.Client, ann: web.Client, ids: [Text], today: Moment) {
  hal_id = enroll(meg, "hal", ["taf"])
  roster = shifts_since(meg, today - 24h * 365)
  anns = roster
    .filter(shift => shift.forecaster == ids[0])
    .last_items(20)
    .map(shift => shift.leave_last_hour(hal_id))
  id = call(ann, "POST", "/proposals", batch(anns)).at("id").text()
  agreed = call(sign_in("/login", "hal"), "POST", "/proposals/{id}/consent", "")
  if agreed.at("status").text() != "confirmed" { panic("Ann couldn't leave twenty shifts") }

  others = roster
    .filter(shift => ids[1..5].has(shift.forecaster))
    .last_items(largest_batch)
    .map(shift => shift.leave_last_hour(hal_id))
  made = call(meg, "POST", "/roster", batch(others))
  if made.at("edits").items().count() != 2 * largest_batch { panic("an edit was left out") }
}

fn main() {
  var server = start()
  meg = open_office(["taf"])
  ids = ["ann", "bo", "cy", "di", "ed", "fay", "gus"].map(name => enroll(meg, name, ["taf"]))

  // Each of the first five works two earlies, two lates and two nights, and then has four days off.
  today = Clock.now().round_down(24h)
  var roster = List<Text>()
  for day in -2_920..730 {
    for slot in 0..3 {
      roster.push(add(ids[(day.floor_div(2) - slot).floor_mod(5)], today, day, 6 + 8 * slot))
    }
  }

  for part in roster.chunks(largest_batch) { _ = call(meg, "POST", "/roster", batch(part)) }
  if meg.get("/alerts").body != `{"alerts":[]}`.bytes { panic("the usual roster is too tiring") }
  if meg.get("/desks/taf/gaps?days=729").body != `{"gaps":[]}`.bytes { panic("it has a gap") }

  // Ann's nights are on days 14 and 15. A third is within the limit, and a fourth isn't.
  ann = sign_in("/login", "ann")
  third = call(ann, "POST", "/proposals", batch([add(ids[0], today, 16, 22)]))
  if third.at("status").text() != "confirmed" { panic("a third night wasn't confirmed") }

  // The fourth is only too tiring if the third is really on the disk.
  _ = exec.stop(server, :kill, 0s)
  server = start()
  fourth = call(ann, "POST", "/assessments", batch([add(ids[0], today, 17, 22)]))
  if fourth.at("problems").item(0).at("type").text() != "too_tiring" {
    panic("a fourth night passed")
  }

  mended = `{"changes":` + fourth.at("suggestions").item(0).at("changes").json() + "}"
  _ = call(ann, "POST", "/proposals", mended)
  propose_the_most_edits(meg, ids[5], ids[6], today)
  leave_the_most_shifts(meg, ann, ids, today)
  leave_the_most_shifts_to_reliefs(meg, today)
  if exec.stop(server, :term, 10s) is not :exited(0) { panic("the server didn't stop cleanly") }
}
