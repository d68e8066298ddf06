# Forecaster Swaps and Sleep

This is an HTTP service for a weather office that's staffed around the clock, where a swap that
looks harmless can leave someone exhausted three nights later. Forecasters enter their commute and
their usual sleeping hours, and propose swaps or extra shifts. The service estimates the sleep that
each roster would allow, and carries the shortfall forward. It either accepts the change, or names
the shift that becomes too tiring and suggests a later start or a rest day. It also keeps every desk
covered, knows who's away, and lists who can take a shift.

Know three things before you rely on it:

- **The sleep estimate is unvalidated.** It's this program's own, and nobody has compared it with
  measured sleep.
- **A colleague can work out your habits** by asking about made-up shifts, as "What a colleague can
  learn" explains.
- **The service doesn't know where anyone really is.** It goes by the roster and by the commutes
  that people have entered.

NOTES.md lists the rules that must always hold, and the smaller ones that this page leaves out.

## A first swap

Build the service, and start it with a name and a password for the office's manager:

    stet build
    MANAGER_NAME=meg MANAGER_PASSWORD='a long password' tmp/main

It listens on 127.0.0.1:8080 and keeps its data in data/, unless you set `HOST`, `PORT` or `DATA`.
The rest of the example runs in another shell in this folder, and needs curl, jq and GNU date. It
uses these helpers, of which `night` describes a shift from 22:00 to 06:15, some days from today:

    api() { curl -s -X "$2" "127.0.0.1:8080$3" -H "Authorization: Bearer $1" --json "${4:-}"; }
    sign_in() { curl -s "127.0.0.1:8080/$1" -d "name=$2&password=a+long+password" | jq -r .token; }
    at() { date -u -d "+$1 days" "+%FT$2:00Z"; }
    night() {
      jq -n --arg who "$1" --arg from "$(at $2 22:00)" --arg to "$(at $(($2 + 1)) 06:15)" \
        '{changes: [{type: "add", desk: "taf", forecaster: $who, start: $from, "end": $to}]}'
    }
    roster() { api $meg POST /roster "$(night $1 $2)" | jq -r '.edits[0].after.id'; }
    swap() { jq -n --arg a "$1" --arg b "$2" '{changes: [{type: "swap", shift: $a, other: $b}]}'; }

Meg sets up the scoring tables and a desk. Ann and Bo join, she enrolls them, and they enter their
habits:

    meg=$(sign_in login meg) ann=$(sign_in join ann) bo=$(sign_in join bo)
    api $meg PUT /scoring "$(jq '.time_zone = "UTC"' examples/scoring.json)"
    api $meg PUT /desks/taf '{"handover_minutes": 15}'
    ann_id=$(api $meg POST /forecasters '{"name": "ann", "desks": ["taf"]}' | jq -r .id)
    bo_id=$(api $meg POST /forecasters '{"name": "bo", "desks": ["taf"]}' | jq -r .id)
    habits='{"minutes_to_work": 30, "minutes_home": 30, "bedtime": "23:00", "wake_time": "07:00"}'
    api $ann PUT /me/habits "$habits"
    api $bo PUT /me/habits "$habits"

Meg gives Ann the nights of days 3, 4, 5 and 20, and Bo those of days 2 and 12:

    for day in 3 4 5; do roster $ann_id $day; done
    ann_20=$(roster $ann_id 20) bo_2=$(roster $bo_id 2) bo_12=$(roster $bo_id 12)

Ann proposes to swap her night on day 20 for Bo's on day 2. That's refused, because her shift three
nights later would score 11 against a limit of 10. The reply suggests a rest day for her on day 5,
with Bo working that night:

    refusal=$(api $ann POST /proposals "$(swap $ann_20 $bo_2)")
    jq '.problems[0] | .type, .score' <<< "$refusal"     # "too_tiring" and 11
    jq '.suggestions[0].fixes[0].type' <<< "$refusal"    # "rest_day"

She could propose that suggestion's `changes`, but tries his night on day 12 instead. This time she
has the swap assessed first, and proposes it along with the `edits` that she was shown. Proposing
counts as her consent, and the shifts change hands once Bo has given his:

    changes=$(swap $ann_20 $bo_12)
    seen=$(api $ann POST /assessments "$changes" | jq .edits)
    offer=$(api $ann POST /proposals "$(jq ".edits = $seen" <<< "$changes")" | jq -r .id)
    api $bo GET /proposals/$offer | jq .status             # "pending"
    api $bo POST /proposals/$offer/consent | jq .status    # "confirmed"

## How a roster is judged

A proposal is a list of *changes*, such as a swap. Those come to some *edits*, which are its shifts
as they were and as they would be. A *party* is anyone whose shifts would change. A proposal is
confirmed once every party has consented to its edits, and it's judged again at each consent. A
consent that's refused isn't saved, and the proposal stays open.

Every party has to have entered their habits, and to stay within the limit until they've recovered.
That's worked out from the manager's scoring tables, so nothing is judged until those are set. The
numbers in examples/scoring.json only illustrate them. Hours of the day are in their `time_zone`,
and a table by the hour has 24 entries, starting at midnight.

- **Sleep.** Nobody sleeps from `minutes_to_get_ready` before leaving home until
  `minutes_to_wind_down` after getting back. Any other minute of their usual hours is slept, and
  each one that isn't adds to their *shortfall*. They're taken to be rested before their first shift
  on record.
- **Catching up.** A free minute outside their usual hours pays back the share of a minute that's in
  `catch_up_percent_by_hour`. From one bedtime to the next, they can make up that night's loss and
  at most `recovery_minutes_per_day` more.
- **A shift's score** adds `shortfall_points` for the shortfall after it, `stretch_points` for the
  time from leaving home until getting back, and the highest of `points_by_hour` while on duty in
  that stretch. Time at home that's under `shortest_break_minutes` doesn't end a stretch. So unless
  that's 0, cutting a shift in two gains nothing. A score may equal `limit`, but not pass it.
- **Bands.** `shortfall_points` and `stretch_points` are lists of bands, in any order. A band is
  reached at its `from_minutes`. The `points` that count are the highest of any band that's reached,
  or 0 if none is, so bands don't add up. In the example, a shortfall of 239 minutes scores 1, and
  one of 240 scores 2.
- **Recovery.** Each party's shifts are checked from each change until they get up for one with no
  shortfall, after a full break.

A change also has to keep to these rules:

- **Cover.** No desk may lose a minute of cover that's still to come. A shift covers its desk from
  the end of the handover until the shift ends, so whoever comes on has to overlap the shift before
  by the desk's handover minutes.
- **Staffing.** Whoever holds a shift has to be qualified for its desk, and can't be on another
  shift or away for any minute of it.
- **Notice.** A shift can't be changed or added once it has started. Except to move its end, it's
  already too late once whoever has it, or would get it, is due to have left home.

The manager's own changes to the roster, even a swap, need no consent, and are bound only by cover
and staffing. `GET /alerts` shows the manager each coming shift that's over the limit.

A refusal is a 422 whose `problems` are `too_tiring`, `habits_missing`, `uncovered`,
`not_qualified`, `double_booked`, `away`, `already_started` or `too_late`. Each of its `suggestions`
has `fixes`, which say what would help, and `changes`, which can be proposed as they are. A
colleague who has to stay on or take a shift becomes a party.

## A day off

In the same shell, Ann wants day 12 off after all. Her request is refused, and names the shift
that's in the way. She asks who can take it, and proposes the first option, which gives it to Bo.
Once he has agreed, the day is hers:

    day_off=$(jq -n --arg from $(at 12 00:00) --arg to $(at 13 00:00) '{from: $from, to: $to}')
    shift=$(api $ann POST /forecasters/$ann_id/away "$day_off" | jq -r '.problems[0].shift.id')
    option=$(api $ann GET /shifts/$shift/options | jq '.options[0] | {changes, edits}')
    offer=$(api $ann POST /proposals "$option" | jq -r .id)
    api $bo POST /proposals/$offer/consent | jq .status    # "confirmed"
    api $ann POST /forecasters/$ann_id/away "$day_off"
    api $bo GET /away | jq '.away | length'                # 1

## Routes

| Route | Who | What |
|-|-|-|
| `POST /join`, `/login`, `/logout` | anyone | `{name, password}` gives a bearer token |
| `PUT /scoring` | manager | The scoring tables, as in examples/scoring.json |
| `PUT /desks/:code` | manager | `{handover_minutes}` |
| `POST /forecasters` | manager | Enrolls an account: `{name, desks}` |
| `PUT /forecasters/:id/desks` | manager | What they're qualified for: `{desks}` |
| `DELETE /forecasters/:id` | manager | Removes them from the office, with their time away |
| `POST /roster` | manager | Makes up to 2,000 `{changes}`, all or none |
| `GET /alerts` | manager | Coming shifts that are over the limit, and who has no habits |
| `GET /scoring`, `/desks`, `/forecasters` | the office | What the manager has set up |
| `GET /roster?from&desk&forecaster&cursor` | the office | Shifts that end after `from`, or now |
| `GET /desks/:code/gaps?days` | the office | Times ahead that have no cover |
| `PUT /me/habits` | forecaster | Their commute and usual sleeping hours |
| `GET /forecasters/:id/habits`, `/outlook?from` | they, manager | The outlook scores each shift |
| `POST /forecasters/:id/away` | they, manager | Records a period away: `{from, to}` |
| `DELETE /away/:id` | they, manager | Deletes a period |
| `GET /away?from&forecaster&cursor` | the office | Periods that end after `from`, or now |
| `GET /shifts/:id/options?days` | holder, manager | Who can take the shift. It saves nothing |
| `POST /assessments` | party, manager | Judges `{changes}`, and saves nothing |
| `POST /proposals` | party | Proposes `{changes}`, or more safely `{changes, edits}` |
| `POST /proposals/:id/consent`, `/decline` | party | The last consent confirms it |
| `GET /proposals?status&cursor`, `/proposals/:id` | party, manager | Pending, confirmed or declined |

Times are in RFC 3339. A list's `next` is the `cursor` for its next page. If the manager's batch
runs out of time, nothing is saved, and it can be sent in parts. A change is one of these:

    {"type": "swap", "shift": ID, "other": ID}
    {"type": "add", "desk": CODE, "forecaster": ID, "start": TIME, "end": TIME}
    {"type": "give", "shift": ID, "to": FORECASTER_ID}
    {"type": "retime", "shift": ID, "start": TIME, "end": TIME}     (either may be left out)
    {"type": "drop", "shift": ID}
    {"type": "leave_early", "shift": ID, "at": TIME, "to": FORECASTER_ID}

## The details

### Sending the edits that you saw
Changes name shifts by id, and to propose is to consent. So without `edits`, you agree to those
shifts as they are when your request arrives. If a colleague has just lengthened theirs, they can
consent at once, and you'll have to work it. **So send the `edits` that you saw,** as Ann does.

If the changes now come to any other edits, the reply is 409 `outdated` and nothing is saved, so
assess them again. The order of the edits doesn't matter, nor does the id of a shift that's being
added. An empty list matches nothing, and malformed `edits` get 400. They're compared after the
other 400s and the 403s, and before the proposal is judged. A suggestion has edits of its own, which
you get by assessing its `changes`.

### Outdated proposals
A pending proposal becomes `outdated` for good as soon as anyone, the manager included, changes one
of its shifts, or one of its parties is removed. Nothing else outdates it. A consent to it gets 409
`outdated`, but it stays `pending` until a party declines it, and the same changes may be proposed
afresh.

### Lost cover
A refusal or an assessment has one `uncovered` problem for each unbroken stretch of cover that a
desk would lose, in order of time for each desk. Gaps that overlap or touch are one.

### Short notice
You're *due to leave* at your shift's start less your `minutes_to_work`. An edit that gives you a
shift, takes it from you or moves its start is refused if you were, or would be, due to leave at or
before the present minute. It gets one `too_late` problem, whose `shift` is as it was if that's too
late, or else as it would be. An edit that's `already_started` doesn't get this too. The rule
applies to assessments, proposals, each consent, options and suggestions, but not to the manager's
`POST /roster`, or to an edit that only moves a shift's end.

### Leaving early
With `leave_early`, the shift ends at `at`, and the colleague in `to` gets a new one on the same
desk until it would have ended. Theirs starts the desk's handover minutes before `at`, so that they
can take over then, but no earlier than the shift itself. `at` has to be at least 15 minutes from
each end of the shift, and `to` can't be its holder. Only the manager can do it to a shift that has
started.

If the colleague is your *relief*, they come in early instead. That's when they have a shift on that
desk that starts after they'd have to come in, starts before yours ends, and ends no earlier than
yours. It keeps its id and end, and starts when the new one would have. If it would then last over
24 hours, the reply is 400. Their shift counts as earlier changes in the list left it, but one that
the list adds doesn't count.

### A shift's options
The reply is `{options, ruled_out}`. The *window* is every shift that starts within `days` times 24
hours of this one's start, either way, ends included. `days` is 1 to 14, and 7 by default. An option
is `{type, forecaster, name, changes, edits}`, and there's one for each of these that an assessment
would accept now:

1. `give`: a colleague takes the shift. Whoever has the fewest minutes of shifts in the window comes
   first, then by name.
2. `swap`: it's swapped for a colleague's shift in the window, on any desk. The nearest start comes
   first, then the earlier, then by name.

`ruled_out` has `{forecaster, name, problems}` for each colleague who can't simply be given the
shift, in order of name, with the problems that an assessment would show you. They may still have a
swap. A shift that has started gets 422 `already_started`.

### Time away
A period lasts from one minute to 366 days, and starts within two years or in the past. Periods may
overlap, and no reason is recorded. A forecaster has at most 100 that aren't over, and 2,000 in all.
Another gets 409 `too_many_periods`, whoever asks. Those that are over are kept until someone
deletes them. For sleep, time away is ordinary free time.

Nobody holds a shift that shares a minute with their time away. The two may touch, and the commute
doesn't count. So a period gets one `away` problem for each shift that it overlaps, and those have
to be handed on first, by the manager if it's for sickness. A change gets one for each shift that it
would leave with someone who's away. That binds the manager too, who can delete the period first.
Time away outdates no proposal, though it may block a consent.

### Accounts and the manager
Anyone may join, but sees nothing until the manager enrolls them. A name goes to whoever takes it
first, so the manager should ask each person which one is theirs. No password can be changed or
reset.

To replace the manager, or a manager's lost password, restart with a `MANAGER_NAME` that nobody has,
and a `MANAGER_PASSWORD` for it. Every earlier manager becomes an ordinary account for good,
existing tokens included. If they're enrolled, they remain a forecaster. A start with no name, or
one that's already taken, changes nobody's rights or password. Nor does one whose password is
missing or refused. The service runs anyway, so check that the new manager can log in and read
`/alerts`. Earlier releases kept every manager, and those all stay until a start makes a new one.

## What a colleague can learn

Only you and the manager are shown your habits, your sleep and your scores. So a `too_tiring`
problem about a colleague has no `score`, and a `too_late` has no commute or leaving time. But any
forecaster can ask about any roster for you, by adding a small shift of their own to it, and the
reply tells them:

- whether you've entered your habits
- which of your shifts would be over the limit, from the change until you've recovered
- whether you'd be due to have left already for each shift that it gives you, takes away or moves
- through its suggestions, the same yes or no for other rosters, even if you weren't in the proposal

A shift's options give the same yes or no for each gift and swap of it, which its holder could have
assessed one by one.

**That's enough to work your habits out.** Made-up shifts that start soon give your
`minutes_to_work` exactly in two requests, and so when you leave home for any shift. With the
example's tables, varying the length of a made-up shift gives your round trip to the minute in about
ten. Varying its time narrows down your sleeping hours. Assessments and refused proposals aren't
saved, so you wouldn't know.

## What's proved, and what isn't

`stet prove --thorough` checks the proofs, and `stet test --thorough --scripts` runs the tests. Here
*the judge* is the code that accepts or refuses a proposal.

**These are proved for every route,** and checked again on each write, which isn't saved if it fails:
- Unless the manager makes it, no shift changes except as a confirmed proposal said, with the
  consent of whoever had that shift and whoever gets it. Nobody consents for someone else, a
  proposal's edits never change, and all of them are made together.
- A proposal is confirmed only if it isn't outdated, and the judge accepts it then.
- Only the manager changes or adds a shift that has started.
- Only the manager changes who has a shift or when it starts, adds it or drops it, if its holder was
  or would be due to have left already, by the commute that they have then.
- No desk loses qualified cover for a minute still to come, handover included.
- Nobody is put in two places at once, or left with a shift to work that they aren't qualified for.
- Nobody holds a shift that shares a minute with their time away, whichever was saved first.
- Only the manager changes desks, tables and qualifications, and only a forecaster sets their
  habits. Only they and the manager record or delete their time away.

**These are also proved for every route:**
- A pending proposal is outdated exactly when one of its shifts has changed, or one of its parties
  has been removed, since it was made. An early release kept no record of a change or a removal that
  was then undone, so those outdate nothing.
- Only those who are enrolled have periods away.

**The rest is proved of the code that works out each answer, and not of the routes.** It's only
tested that a route takes every valid request, asks that code the right question, and saves or sends
its answer unchanged. That includes an assessment's `acceptable` and `problems`, and the sleep and
scores that you're shown.

*Proposing*
- If you send `edits`, your proposal has each of those edits and no other.
- A consent to an open, up-to-date proposal that the judge accepts is saved, and the last one
  confirms it.
- A valid `leave_early`, alone in its list, comes to just two edits. Your shift ends at exactly
  `at`, and your colleague's starts as described above. If they're your relief, it's that shift,
  with its id and end. Otherwise it's a new one, which ends when yours would have. So nobody else's
  shifts change, and they stay no later than either of you was due to. If they're qualified, the
  desk loses no cover, with the handover that it has when you ask. The judge may still refuse it, as
  it does if they're due on another desk before your shift ends.

*Judging*
- The judge accepts a proposal exactly when none of its shifts has started, it keeps to the rules
  above on short notice, cover, qualifications, one place at a time and time away, and each party
  has habits and is within the limit from each of their changes until they've recovered. It names
  every shift in that time that's over the limit, and no other.
- When a change to shifts, a handover or a forecaster would lose cover, the gaps list every lost
  minute once, and no other. Each desk's are in order of time, and don't touch.
- The sleep, the shortfall, each part of the score and recovery are exactly as "How a roster is
  judged" says, minute by minute and across changes of the clocks. Whether real people sleep like
  that hasn't been checked.
- The sleep between two shifts is never more than the time at home. Where someone's shifts don't
  overlap, each minute of commuting or duty in their usual hours adds a minute to their shortfall,
  and only sleep takes from it, to within a minute's rounding for each shift.

*Suggestions and options*
- The judge accepts every suggestion, on the same roster at the same minute, and everyone who was in
  the original is still in it. That's checked on every call, since the search asks the judge about
  each one. It may miss a fix that exists.
- If the search for a shift's options ends without an error, they're exactly the gifts, and the
  swaps in its window, that the judge accepts, and each shows its edits. A colleague is ruled out
  exactly if the judge refuses the gift.

*Privacy*
- Assessments, options and the judge's refusals show nobody's score or sleep but your own, unless
  you're the manager. That only you and the manager can read your habits and outlook is only tested.

The proofs say nothing of a request that panics or runs out of time. They trust the libraries for
sign-in, time zones and the store. The one for `leave_early` takes it that the new shift's id isn't
in use. Those for sleep take it that the store lists no shift twice, which is tested.

**These are only tested:**
- That an `add`, `swap`, `give`, `retime` or `drop`, or any list of several changes, comes to the
  edits that you meant, and that the other parties are shown the edits that were saved.
- That a suggestion is confirmed once it's sent as JSON and agreed to, and that its `fixes` describe
  its `changes`.
- That where one person is too tired, the search finds the fixes that a plain search would, within
  the bounds in NOTES.md.
- That more work never rests someone who's too tired, which that search relies on.
- That a `leave_early` gets the suggestions that a `retime` and an `add` would, or two `retime`s for
  a relief, on generated rosters.
- That a refused consent is explained in terms of the edits that the parties were shown, and a
  refused proposal in terms of any that its proposer sent.
- The options' order and names, that none comes twice, and that `ruled_out` has an assessment's
  problems. Those are compared with an assessment of every gift and swap, on generated rosters.
- That the options come within two seconds, with 30 forecasters, four desks, a year's roster and
  `days=14`.
- Which `away` and `too_late` problems a refusal lists, the limits on periods, and that a valid
  period is saved.
- That the same duty gets the same score, however it's cut into shifts.
- Turning the machine's time into minutes, finding the zone that `time_zone` names, and turning an
  edit into what's shown of it. The proofs use the same code for those as the program does.
- That an accepted change puts no shift at all over the limit, even after recovery, on generated
  rosters.
- That a colleague learns no more than is listed above. The tests compare replies for different
  habits that get the same yes or no. They don't compare how long a reply takes.
- That a proposal is shown as outdated when it is, and still is after a restart.
- That a replaced manager can do no more than any other account.
- Who may use each route, what the lists and alerts show, simultaneous requests, crashes and disk
  faults, and ten years of roster.
