// The first tests hold an assessment to what README.md says that a colleague can learn. Each asks
// the same thing in two offices, which differ only in the habits of those who aren't asking. The
// seeds are fixed, so that the counts can show that the telling cases were reached.
import random { Rng }
import ./access
import ./clock { WallTime }
import ./samples { by_stretch_alone, march, random_habits, random_office, random_proposal, team }
import ./shifts { Edit }
import ./sleep { Habits }

// The office, with what `change` makes of everyone's habits but the asker's.
fn with_other_habits(state: State, asker: Str, change: fn(Habits) -> Habits) -> State {
  var other = copy state
  for name in team {
    if name == asker { continue }
    other.habits.put(name, change(state.habits.get(name) else panic("the team have habits")))
  }

  other
}

pub fn with_same_round_trips(state: State, asker: Str, edit rng: Rng) -> State {
  with_other_habits(
    state,
    asker,
    habits => random_habits(edit rng, habits.minutes_to_work + habits.minutes_home),
  )
}

pub fn as_json(state: State, viewer: Viewer, proposed: [Change], now: Minute) -> Text {
  json.encode(assessment(state, viewer, proposed, "new", now))
}

fn ask(state: State, asker: Str, proposed: [Change]) -> Assessment {
  assessment(state, access.as_forecaster(asker), proposed, "new", march("01T09:00"))
}

// Each party's scores, from their changes until they've recovered.
fn scores(state: State, edits: [Edit]) -> List<(Text, Int)> {
  judge.parties(edits).flat_map(person => {
    roster = outlook.of(state.edited(edits), person, outlook.tables_of(state))
      else panic("they have habits")
    judge.followed(roster, edits, person).map(scored => (scored.id, scored.score()))
  })
}

fn too_tiring(state: State, edits: [Edit]) -> List<(Text, Int)> {
  limit = outlook.tables_of(state).limit
  scores(state, edits).filter(((_, score)) => score > limit)
}

test "but for its suggestions, it tells nothing of a colleague but which shifts are too tiring" {
  var with_hidden_scores = 0
  for seed in 0..1_000 {
    var rng = random.new(u64(seed))
    state = random_office(edit rng)
    proposed = random_proposal(state, edit rng)
    edits = changes.resolve(state, proposed, "new", march("01T09:00")) catch _ { continue }
    asker = judge.parties(edits)[0]
    other = with_other_habits(state, asker, habits => Habits {
      ..habits,
      minutes_to_work: rng.below(70),
      minutes_home: rng.below(70),
      bedtime: WallTime { minute: 22 * 60 + rng.below(120) },
    })

    (here, there) = (too_tiring(state, edits), too_tiring(other, edits))
    if here.map(one => one.0) != there.map(one => one.0) { continue }
    if here != there { with_hidden_scores += 1 }
    replies = [state, other].map(office => json.encode(Assessment {
      ..ask(office, asker, proposed),
      suggestions: [],
    }))

    expect replies[0] == replies[1]
  }

  expect with_hidden_scores >= 25
}

test "its suggestions tell nothing but which other rosters would be too tiring" {
  var with_suggestions = 0
  for seed in 0..1_000 {
    var rng = random.new(u64(seed))
    var state = random_office(edit rng)
    state.scoring = by_stretch_alone()
    proposed = random_proposal(state, edit rng)
    edits = changes.resolve(state, proposed, "new", march("01T09:00")) catch _ { continue }
    asker = judge.parties(edits)[0]
    other = with_same_round_trips(state, asker, edit rng)
    reply = ask(state, asker, proposed)
    expect json.encode(reply) == json.encode(ask(other, asker, proposed))
    if reply.suggestions.any(one => one.parties.size > 1) { with_suggestions += 1 }
  }

  expect with_suggestions >= 25
}

test "a proposer's edits may be in any order and with any added ids, but a consent's are as saved" {
  (state, now) = (samples.office_with([samples.night(2)]), samples.present)
  proposed = [samples.give("0", "bo"), samples.extra(samples.night(9))]
  edits = changes.resolve(state, proposed, "p", now)
  saved = Proposal { proposer: "ann", made_at: Moment.epoch(), changes: proposed, edits }
  shown = edits.map(one => one.view())
  renamed = changes.resolve(state, proposed, "q", now).map(one => one.view())
  (found, is_seen, is_saved) = each<(List<EditView>, Bool, Bool)>(
    (shown, true, true),
    (shown.reversed(), true, false),
    (renamed, true, false),
    ([shown[0]], false, false),
  )

  expect Attempt.proposal(proposed, none).is_about(found)
  expect Attempt.proposal(proposed, shown).is_about(found) == is_seen
  expect Attempt.consent("p", saved).is_about(found) == is_saved
}
