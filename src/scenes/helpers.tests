// The helpers that the tests of the running server share. The server's network, disk and clock are
// simulated, and the clock starts on Monday 2027-03-01 just after 09:00 UTC.
import json
import random { Rng }
import server/scenarios { Reply, TestClient, anonymous, as_user, kill, start }
import ../clock { minutes_per_day, Time }
import ../main { with_server }
import ../samples { example_tables }
import ../scoring { Tables }

// ## The server and its accounts

pub fn sign_up(name: Str) -> TestClient {
  as_user(name).with_login(anonymous().post("/join", "name={name}&password={name}+password", :form))
}

pub fn log_in(name: Str) -> TestClient {
  as_user(name)
    .with_login(anonymous().post("/login", "name={name}&password={name}+password", :form))
}

pub fn kill_and_restart() {
  kill()
  start([])
}

// If the name is empty, MANAGER_NAME isn't set.
pub fn restart_with_manager(name: Str) {
  password: Text = "MANAGER_PASSWORD={name} password"
  if name == "" { start([password]) } else { start(["MANAGER_NAME={name}", password]) }
}

// ## The office and its people

pub data Person { id: Text, client: TestClient }

pub data Office { meg: TestClient, ann: Person, bo: Person, cy: Person }

// The example's tables, but in UTC, so that the times in a test are the office's own.
pub fn utc_tables() -> Tables { Tables { ..example_tables(), time_zone: "UTC" } }

// Meg manages the desk "taf", for which Ann, Bo and Cy are qualified. A `prefix` goes before their
// names, so that this can be called again on the same server.
pub fn open_office(
  handover_minutes: Int = 15,
  has_tables: Bool = true,
  prefix: Str = "",
) -> Office {
  meg = log_in("meg")
  set_desk(meg, "taf", handover_minutes)
  if has_tables { set_tables(meg, utc_tables()) }
  Office {
    meg,
    ann: enroll(meg, "{prefix}ann"),
    bo: enroll(meg, "{prefix}bo"),
    cy: enroll(meg, "{prefix}cy"),
  }
}

pub fn with_office(handover_minutes: Int = 15, has_tables: Bool = true, scene: fn(Office)) {
  with_server(() => scene(open_office(handover_minutes, has_tables)))
}

pub fn set_desk(meg: TestClient, code: Str, handover_minutes: Int = 15) {
  desk = json.object().put("handover_minutes", handover_minutes).finish()
  expect meg.put("/desks/{code}", desk).status() == 200
}

pub fn set_tables(meg: TestClient, tables: Tables) {
  expect meg.put("/scoring", json.encode(tables)).status() == 200
}

// Adds a forecaster who has entered the usual habits.
pub fn enroll(meg: TestClient, name: Str, desks: [Str] = ["taf"]) -> Person {
  person = enroll_account(meg, sign_up(name), desks)
  person.set_habits(usual_habits)
  person
}

// Makes a forecaster, with no habits yet, of someone who already has an account.
pub fn enroll_account(meg: TestClient, account: TestClient, desks: [Str] = ["taf"]) -> Person {
  enrollment = json.object().put("name", account.name).put("desks", desks).finish()
  enrolled = meg.post("/forecasters", enrollment)
  expect enrolled.status() == 201
  Person { id: enrolled.text_at("id"), client: account }
}

pub fn qualify(meg: TestClient, person: Person, desks: [Str]) {
  qualifications = json.object().put("desks", desks).finish()
  expect meg.put("/forecasters/{person.id}/desks", qualifications).status() == 200
}

pub const usual_habits: Str =
  `{"minutes_to_work":30,"minutes_home":30,"bedtime":"23:00","wake_time":"07:00"}`

pub const night_owl_habits: Str =
  `{"minutes_to_work":50,"minutes_home":10,"bedtime":"03:00","wake_time":"12:00"}`

pub fn Person.set_habits(self, habits: Str) {
  expect @client.put("/me/habits", habits).status() == 200
}

// Gives them the usual habits, with a commute of this many minutes each way.
pub fn Person.set_commute(self, minutes: Int) {
  @set_habits(usual_habits.replace(":30,", ":{minutes},"))
}

// ## Changes, as JSON

// A time in March 2027, where `at` is the day and the time in UTC, such as "02T06:00". Day 00 is
// the last of February, and those after 31 run on into April.
pub fn march(at: Str) -> Text {
  day = at[..2].to_int() else panic("it starts with a day")
  "{Time(samples.march("01{at[2..]}") + (day - 1) * minutes_per_day)}"
}

// The day and the time that `march` takes, for this many minutes after midnight.
pub fn time_on(day: Int, minutes: Int) -> Text {
  "{day.zero_pad(2)}T{(minutes / 60).zero_pad(2)}:{(minutes % 60).zero_pad(2)}"
}

pub fn add(person: Person, start: Str, end: Str, desk: Str = "taf") -> Text {
  json.object()
    .put("type", "add")
    .put("desk", desk)
    .put("forecaster", person.id)
    .put("start", march(start))
    .put("end", march(end))
    .finish()
}

pub fn swap(shift: Str, other: Str) -> Text {
  json.object().put("type", "swap").put("shift", shift).put("other", other).finish()
}

pub fn give(shift: Str, to: Person) -> Text {
  json.object().put("type", "give").put("shift", shift).put("to", to.id).finish()
}

// `side` is "start" or "end".
pub fn retime(shift: Str, side: Str, at: Str) -> Text {
  json.object().put("type", "retime").put("shift", shift).put(side, march(at)).finish()
}

pub fn drop(shift: Str) -> Text {
  json.object().put("type", "drop").put("shift", shift).finish()
}

pub fn leave_early(shift: Str, at: Str, to: Person) -> Text {
  json.object()
    .put("type", "leave_early")
    .put("shift", shift)
    .put("at", march(at))
    .put("to", to.id)
    .finish()
}

// Draws a change to one of these shifts, or adds one. With so few people and shifts, it often does
// nothing, or does something only later.
pub fn Office.any_change(self, shifts: [Text], edit rng: Rng) -> Text {
  person = [@ann, @bo, @cy][rng.below(3)]
  (one, other, day) =
    (shifts[rng.below(shifts.size)], shifts[rng.below(shifts.size)], 20 + rng.below(5))
  match rng.below(5) {
    0 => add(person, "{day}T09:00", "{day}T17:00")
    1 => swap(one, other)
    else => give(one, person)
  }
}

pub fn batch(changes: [Text]) -> Text { `{"changes":[` + changes.join(",") + "]}" }

pub fn batch_with(changes: [Text], edits: Str) -> Text {
  `{"changes":[` + changes.join(",") + `],"edits":` + edits + "}"
}

// ## The roster

// Has the manager add a shift, and returns its id.
pub fn roster_shift(
  meg: TestClient,
  person: Person,
  start: Str,
  end: Str,
  desk: Str = "taf",
) -> Text {
  meg.post("/roster", batch([add(person, start, end, desk)])).text_at("edits.0.after.id")
}

// The same for a shift from 22:00 on that day of March to 06:15 on the next.
pub fn roster_night(meg: TestClient, person: Person, day: Int) -> Text {
  roster_shift(meg, person, "{day.zero_pad(2)}T22:00", "{(day + 1).zero_pad(2)}T06:15")
}

// Ann works from 09:00 to 17:00 on the 11th, and Bo on the 13th. Returns the ids of those shifts.
pub fn two_day_shifts(office: Office) -> (Text, Text) {
  Office { meg, ann, bo, .. } = office
  (roster_shift(meg, ann, "11T09:00", "11T17:00"), roster_shift(meg, bo, "13T09:00", "13T17:00"))
}

// Who has each shift, in order of time.
pub fn Office.holders(self) -> List<Text> {
  listed = @meg.get("/roster")
  List.filled_by(listed.int_at("shifts.size"), i => listed.text_at("shifts.{i}.forecaster"))
}

// ## Requests

pub fn Person.assess(self, changes: [Text]) -> Reply {
  @client.post("/assessments", batch(changes))
}

// The edits that the changes come to, each as JSON.
pub fn Person.edits_for(self, changes: [Text]) -> List<Text> { items_at(@assess(changes), "edits") }

pub fn Person.propose(self, changes: [Text]) -> Reply { @client.post("/proposals", batch(changes)) }

pub fn Person.propose_seen(self, changes: [Text], edits: [Text]) -> Reply {
  @client.post("/proposals", batch_with(changes, "[" + edits.join(",") + "]"))
}

pub fn Person.agree(self, id: Str) -> Reply { @client.post("/proposals/{id}/consent", "") }

pub fn Person.decline(self, id: Str) -> Reply { @client.post("/proposals/{id}/decline", "") }

pub fn period(from: Str, to: Str) -> Text { json.object().put("from", from).put("to", to).finish() }

// Has the client record that the person is away between two times in March.
pub fn record_away(client: TestClient, person: Person, from: Str, to: Str) -> Reply {
  client.post("/forecasters/{person.id}/away", period(march(from), march(to)))
}

pub fn Person.go_away(self, from: Str, to: Str) -> Reply { record_away(@client, self, from, to) }

// ## Replies

// Each item of the list at this path of the reply, as JSON.
pub fn items_at(reply: Reply, path: Str) -> List<Text> {
  List.filled_by(reply.int_at("{path}.size"), i => reply.json_at("{path}.{i}"))
}

pub fn periods_in(page: Reply) -> List<Text> { items_at(page, "away") }

// The changes of one of the reply's suggestions, ready to assess or propose.
pub fn suggested_changes(reply: Reply, position: Int = 0) -> List<Text> {
  items_at(reply, "suggestions.{position}.changes")
}

// Each problem in a few words, where `names` has a word for each shift's id.
pub fn describe_problems(reply: Reply, path: Str, names: [(Text, Text)]) -> List<Text> {
  List.filled_by(reply.int_at("{path}.size"), i => {
    kind = reply.text_at("{path}.{i}.type")
    if kind == "uncovered" { return reply.json_at("{path}.{i}") }
    id = reply.text_at("{path}.{i}.shift.id")
    "{kind} on {names.first_where(name => name.0 == id)?.1 else id}"
  })
}

pub fn uncovered(from: Str, to: Str, desk: Str = "taf") -> Text {
  json.object()
    .put("type", "uncovered")
    .put("desk", desk)
    .put("from", march(from))
    .put("to", march(to))
    .finish()
}

pub fn is_refused_for(reply: Reply, problems: [Text]) -> Bool {
  reply.status() == 422 and reply.json_at("problems") == "[" + problems.join(",") + "]"
}

// Whether it's refused just because someone is away for these shifts.
pub fn is_refused_as_away(reply: Reply, shifts: [Text]) -> Bool {
  reply.status() == 422
    and describe_problems(reply, "problems", []) == shifts.map(id => "away on {id}")
}

pub fn is_refused_as_outdated(reply: Reply) -> Bool {
  reply.status() == 409 and reply.text_at("error") == "outdated"
}
