// What a colleague can learn of someone's habits, and what they can't.
import server/scenarios
import server/two_worlds
import ../main { with_server }
import ../samples { by_stretch_alone }
import ./helpers {
  add, give, night_owl_habits, Office, open_office, roster_night, roster_shift, set_tables, time_on,
  usual_habits, with_office,
}

with scenarios

// Bo's two sets of habits have the same round trip, so these tables give the same yes or no for
// both, with different scores. Ann and Cy then try every route.
test "no reply tells a colleague more than which shifts are too tiring" {
  set_time_limit(5m)
  two_worlds.run(with_server, worlds => {
    Office { meg, ann, bo, cy } = open_office()
    set_tables(meg, by_stretch_alone())
    _ = worlds.secretly_either(
      owner: bo.client,
      outsiders: [ann.client, cy.client],
      () => bo.client.put("/me/habits", usual_habits),
      () => bo.client.put("/me/habits", night_owl_habits),
    )

    (first, second) = (roster_night(meg, ann, 2), roster_night(meg, ann, 9))
    expect bo.agree(ann.propose([give(first, bo)]).text_at("id")).status() == 200
    offer = bo.propose([give(second, bo)]).text_at("id")
    _ = roster_shift(meg, bo, "09T19:00", "09T22:00")
    _ = roster_shift(meg, cy, "09T12:00", "09T19:15")
    expect ann.go_away("20T00:00", "21T00:00").status() == 201
    expect ann.client.get("/shifts/{second}/options").text_at("ruled_out.0.forecaster") == bo.id

    // Each of these is too tiring for Bo, unless he starts later and Cy stays on.
    for reply in [ann.propose([give(second, bo)]), ann.agree(offer)] {
      expect reply.text_at("problems.0.shift.forecaster") == bo.id
      expect reply.int_at("suggestions.size") > 0
    }
  })
}

// This isn't in the test above, since two_worlds would then try too many variations of it to
// finish.
test "an assessment tells a colleague no more than which shifts are too tiring" {
  with_office(office => {
    Office { meg, ann, bo, cy } = office
    set_tables(meg, by_stretch_alone())
    _ = roster_shift(meg, bo, "09T19:00", "09T22:00")
    _ = roster_shift(meg, cy, "09T12:00", "09T19:15")
    offer = [give(roster_night(meg, ann, 9), bo)]
    before = [ann, bo].map(asker => asker.assess(offer))
    bo.set_habits(night_owl_habits)
    after = [ann, bo].map(asker => asker.assess(offer))

    expect before[0].body == after[0].body and before[0].int_at("suggestions.size") > 0
    expect before[1].int_at("problems.0.score") != after[1].int_at("problems.0.score")
  })
}

test "a refusal at short notice doesn't say how late it is" {
  with_office(office => {
    Office { meg, ann, bo, .. } = office
    a = roster_shift(meg, ann, "01T10:30", "01T14:30")
    replies = [90, 200].map(commute => {
      bo.set_commute(commute)
      ann.propose([give(a, bo)]).body + ann.client.get("/shifts/{a}/options").body
    })

    expect replies[0] == replies[1] and replies[0].count("too_late") == 2
  })
}

// README.md and NOTES.md warn of this. If it's ever stopped, they should say so.
test "a colleague who keeps asking can work out a round trip, and leaves no trace" {
  with_office(office => {
    Office { ann, bo, .. } = office
    habits = `{"minutes_to_work":47,"minutes_home":42,"bedtime":"23:00","wake_time":"07:00"}`
    bo.set_habits(habits)

    // In the example's tables, a stretch of 960 minutes is over the limit by itself.
    var fits = 700, too_long = 960
    while too_long - fits > 1 {
      length = (fits + too_long) / 2
      made_up = add(bo, "02T07:00", time_on(2, 7 * 60 + length))
      reply = ann.assess([add(ann, "09T09:00", "09T09:15"), made_up])
      if reply.json_at("acceptable") == "true" { fits = length } else { too_long = length }
    }

    expect 960 - too_long == 47 + 42
    expect bo.client.get("/proposals").int_at("proposals.size") == 0
  })
}

// README.md warns of this too. Each made-up shift that's too late shows that he needs that long.
test "two assessments give away the time that a colleague takes to get to work" {
  with_office(office => {
    Office { ann, bo, .. } = office
    for commute in [0, 47, 360] {
      bo.set_commute(commute)
      var at_least = 0
      for step in [20, 1] {
        made_up = List.filled_by(19, i => {
          add(bo, time_on(1, 9 * 60 + at_least + step * (i + 1)), "01T17:00")
        })

        reply = ann.assess(made_up + [add(ann, "09T09:00", "09T09:15")])
        at_least += step * reply.body.count(`"too_late"`)
      }

      expect at_least == commute
    }
  })
}
