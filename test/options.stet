// Times a shift's options in the built server, with 30 forecasters, four desks, a year's roster and
// the widest window. Everyone also has as many periods away as they may.
import exec
import json
import ./harness { add, batch, call, enroll, largest_batch, open_office, sign_in, start }

const desks: [Str] = ["taf", "sigmet", "metar", "volcanic"]

fn main() {
  var server = start()
  meg = open_office(desks)
  ids = List.filled_by(30, n => enroll(meg, "person-{n}", desks))

  // Each works two nights, two lates and two earlies, and then has nine days off.
  today = Clock.now().round_down(24h)
  var roster = List<Text>()
  for day in 0..365 {
    for slot in 0..12 {
      holder = ids[(slot - 4 * (day / 2)).floor_mod(30)]
      roster.push(add(holder, today, day, 6 + 8 * (slot / 4), desks[slot % 4]))
    }
  }

  for part in roster.chunks(largest_batch) { _ = call(meg, "POST", "/roster", batch(part)) }
  for id in ids {
    for day in 366..466 {
      from = today + 24h * day
      period = json.object().put("from", from).put("to", from + 24h * 366).finish()
      _ = call(meg, "POST", "/forecasters/{id}/away", period)
    }
  }

  midyear = json.parse(meg.get("/roster?forecaster={ids[0]}&from={today + 24h * 180}").body)
  (holder, shift) = (sign_in("/login", "person-0"), midyear.at("shifts").item(0).at("id").text())
  asked_at = Clock.monotonic()
  reply = json.parse(holder.get("/shifts/{shift}/options?days=14").body)
  took = Clock.monotonic() - asked_at
  if took > 2s { panic("the options took {took}") }

  options = reply.at("options").items().list()
  gifts = options.count(option => option.at("type").text() == "give")
  if gifts + reply.at("ruled_out").items().count() != 29 { panic("a colleague was left out") }
  if options.size < gifts + 100 { panic("too few swaps passed") }

  last = options[options.size - 1]
  form = `{"changes":` + last.at("changes").json() + `,"edits":` + last.at("edits").json() + "}"
  _ = call(holder, "POST", "/proposals", form)
  if exec.stop(server, :term, 10s) is not :exited(0) { panic("the server didn't stop cleanly") }
}
